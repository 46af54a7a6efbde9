// Reads ticket prices. Amounts in different currencies are never converted or mixed.
import ./names

pub type Money = Decimal(2)
pub type Amount = Money where it >= 0

// The currency is a code such as EUR, or "$" for some kind of dollar, or empty if nobody said.
pub data Price { currency: Text, amount: Amount }
Price is Ordered

// Longer signs come before the ones that they end with.
const signs: [(Str, Str); 15] = [
  ("US$", "USD"),
  ("S$", "SGD"),
  ("HK$", "HKD"),
  ("CA$", "CAD"),
  ("C$", "CAD"),
  ("AU$", "AUD"),
  ("A$", "AUD"),
  ("NZ$", "NZD"),
  ("MX$", "MXN"),
  ("R$", "BRL"),
  ("€", "EUR"),
  ("£", "GBP"),
  ("¥", "JPY"),
  ("₹", "INR"),
  ("$", "$"),
]

const dollar_codes = "USD CAD AUD NZD MXN SGD HKD ARS CLP COP"

const other_codes =
  "EUR GBP JPY CHF SEK NOK DKK ISK PLN CZK HUF RON TRY BRL ZAR INR CNY KRW ILS AED"

fn is_dollar(currency: Str) -> Bool { dollar_codes.words().has(currency) }

// Returns the currency that a text names, such as "25 EUR" or "€25".
fn currency_in(text: Str) -> Text? {
  upper = text.upper_ascii()
  for word in upper.split_in(non_letters) {
    if is_dollar(word) or other_codes.words().has(word) { return word }
  }

  (try signs.first_where(sign => has_sign(upper, sign.0))).1
}

// The A in "GA$25" is no part of a sign.
fn has_sign(text: Str, sign: Str) -> Bool {
  (before, some(_)) = text.cut_text(sign) else return false
  not (sign.bytes[0].is_letter() and before.bytes.last() is some(byte) and byte.is_letter())
}

const non_letters = ascii_set_where(c => c is not 'A'..='Z')
const digits = ascii_set("0123456789")
const number_chars = ascii_set("0123456789.,")

// Reads a price such as "25", "$25.00", "20,50 €" or "Free". Of "$25 - $40" or "$25 + $3 fee" it
// takes the first amount, unless a range starts at zero. `stated` is the feed's own word for the
// currency, and may be empty.
pub fn parse(text: Str, stated: Str) -> Price? {
  price = try parse_first(text, stated)
  if price.amount > 0 { return price }
  range = text.replace("–", "-").replace(" to ", "-")
  top = parse_first(range.cut('-').1 else "", stated) else return price
  Price { ..price, amount: top.amount }
}

fn parse_first(text: Str, stated: Str) -> Price? {
  start = text.find_in(digits) else {
    if not says_free(names.words_of(text)) { return none }
    return Price { currency: "", amount: 0 }
  }

  number = text[start..text.skip(start, number_chars)].trim_suffix(",")
  (before, rest) = (text[..start].trim(), text[start + number.size..])
  if before.ends_with("-") or before.starts_with("-") or before.ends_with(".") { return none }
  if continues_number(rest) { return none }

  // Without this, "2 for $30" and "21+" would be prices.
  is_bare = names.key_of(before) is "" | "from" and can_follow_amount(rest.trim_prefix(","))
  if currency_in(before) is none and not is_bare { return none }

  written = currency_beside(before, rest)
  column = if stated.is_empty() {
    none
  } else {
    some(currency_in(stated) else stated.upper_ascii())
  }

  is_open = written is "" | "$" or (column == "CNY" and text.contains("¥"))
  currency = if is_open { column else written } else { written }
  Price { currency, amount: try parse_amount(number) }
}

// "Kids free" and "not free" don't.
fn says_free(words: [Text]) -> Bool {
  words.has("free") and not names.has_any_phrase(words, "not, kids, children, members, students")
}

// Whether what follows some digits is more of their number, as in "1 250", "1'250" or "1.5k".
fn continues_number(rest: Str) -> Bool {
  match rest.char_list() {
    ['k' | 'K'] | ['k' | 'K', ' ' | '-' | '+', ..] => true
    [' ' | '\u{a0}' | '\u{202f}' | '\'' | '’', a, b, c, ..] =>
      [a, b, c].all(each => each.is_digit())
    else => false
  }
}

// Returns the currency of an amount between these texts. One that's further on only fills in what
// the nearest leaves open, as in "$25 - $40 CAD".
fn currency_beside(before: Str, after: Str) -> Text {
  next = after.words().first() else ""
  further = currency_in(after) else ""
  nearest = currency_in("{before} {if next.find_in(digits) is none { next } else { "" }}")
    else return further
  if nearest == "$" and is_dollar(further) { further } else { nearest }
}

fn can_follow_amount(text: Str) -> Bool {
  first = text.words().first() else return true
  first == "to"
    or ["-", "–", "/"].any(mark => first.starts_with(mark))
    or (currency_in(first) is not none and not first.bytes[0].is_digit())
}

// A point or a comma marks the cents if one or two digits end the number after it, and otherwise
// it has to separate thousands.
fn parse_amount(number: Str) -> Amount? {
  var groups = number.replace(",", ".").split('.').map(group => copy group)
  has_cents = groups.size > 1 and groups[groups.size - 1].size is 1 | 2
  cents = if has_cents { try groups.pop() } else { "0" }
  if groups[1..].any(group => group.size != 3) { return none }
  Amount.of(try Money.read("{groups.join("")}.{cents}"))
}

// What a city's feeds mean by a bare number, and by "$".
pub data LocalCurrency { bare: Text, dollar: Text }

// Each is taken to be the one that the city's other prices name most often.
pub fn LocalCurrency.new(prices: [Price]) -> LocalCurrency {
  named = prices.map(price => copy price.currency).filter(currency => currency != "")
  dollar = names.commonest(named.filter(currency => is_dollar(currency))) else "$"
  bare = names.commonest(named.map(currency => if currency == "$" { dollar } else { currency }))
  LocalCurrency { bare: bare else "", dollar }
}

fn LocalCurrency.meaning_of(self, currency: Str) -> Text {
  match currency {
    "" => @bare
    "$" => @dollar
    else => currency
  }
}

// Returns the lowest price in each currency. It leaves out zeros, which feeds also write for a
// price that they don't know.
pub fn LocalCurrency.cheapest(self, prices: [Price]) -> List<Price> {
  claim @are_cheapest(result, prices)

  var paid = prices
    .filter(price => price.amount > 0)
    .map(price => Price { currency: @meaning_of(price.currency), amount: price.amount })

  lowest_of_each(paid)
}

// Whether `chosen` has, for each currency that anything is paid in, the lowest amount that's asked.
pub spec fn LocalCurrency.are_cheapest(self, chosen: [Price], prices: [Price]) -> Bool {
  (every price in chosen { @is_asked(price, prices) })
    and (every asked in prices {
      asked.amount == 0 or any price in chosen {
        price.currency == @meaning_of(asked.currency) and price.amount <= asked.amount
      }
    })
    and has_each_currency_once(chosen)
}

spec fn LocalCurrency.is_asked(self, price: Price, prices: [Price]) -> Bool {
  price.amount > 0 and any asked in prices {
    asked.amount == price.amount and @meaning_of(asked.currency) == price.currency
  }
}

spec fn has_each_currency_once(prices: [Price]) -> Bool {
  every j in 0..prices.size {
    every i in 0..j { prices[i].currency != prices[j].currency }
  }
}

fn lowest_of_each(take prices: List<Price>) -> List<Price> {
  claim every price in result { (old prices).has(price) }
  claim every asked in old prices {
    any price in result {
      price.currency == asked.currency and price.amount <= asked.amount
    }
  }

  claim has_each_currency_once(result)

  prices.sort()
  prices.dedup_by(price => copy price.currency)
  prices
}

pub spec fn is_middle(typical: Money, amounts: [Amount]) -> Bool {
  2 * amounts.count(amount => amount <= typical) >= amounts.size
    and 2 * amounts.count(amount => amount >= typical) >= amounts.size
}

// Returns the middle amount, or halfway between the middle two.
pub fn median(amounts: [Amount]) -> Amount {
  require amounts.size > 0

  // At least half of them are no higher, and at least half are no lower. So a typical price is
  // never outside the prices that were asked.
  claim is_middle(result, amounts)

  sorted = amounts.sorted()
  (low, high) = (sorted[(sorted.size - 1) / 2], sorted[sorted.size / 2])
  low + (high - low).div(2, :half_up)
}
