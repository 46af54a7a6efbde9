fn price(text: Str, stated: Str) -> Text {
  found = parse(text, stated) else return "refused"
  "{found.currency} {found.amount}"
}

test price {
  "25", ""                   => " 25.00"
  "25.5", "usd"              => "USD 25.50"
  "$25", ""                  => "$ 25.00"
  "$25", "CAD"               => "CAD 25.00"
  "CA$25", ""                => "CAD 25.00"
  "£18", "EUR"               => "GBP 18.00"
  "20,50 €", ""              => "EUR 20.50"
  "1.250,00 EUR", ""         => "EUR 1250.00"
  "$1,250", ""               => "$ 1250.00"
  "From $25 - $40", ""       => "$ 25.00"
  "25-40 €", ""              => "EUR 25.00"
  "$25 + $3 fee", ""         => "$ 25.00"
  "$20, $25 at the door", "" => "$ 20.00"
  "400", "THB"               => "THB 400.00"
  "Free entry", "USD"        => " 0.00"
  "2 for $30", ""            => "refused"
  "21+", ""                  => "refused"
  "-5", ""                   => "refused"
  "-$5", ""                  => "refused"
  "1 250 EUR", ""            => "refused"
  "€1 250,00", ""            => "refused"
  "CHF 1'250", ""            => "refused"
  "$1.5k", ""                => "refused"
  "$25 18+", ""              => "$ 25.00"
  "$25 (£20)", ""            => "$ 25.00"
  "$25 - $40 CAD", ""        => "CAD 25.00"
  "$20 / $25 CAD", ""        => "CAD 20.00"
  "GA$25", ""                => "$ 25.00"
  "HK$300", ""               => "HKD 300.00"
  "¥300", "CNY"              => "CNY 300.00"
  "$0 - $40", ""             => "$ 40.00"
  "Kids free", ""            => "refused"
  "Admission is free", ""    => " 0.00"
  "1,2,3", ""                => "refused"
  "99999999999999999999", "" => "refused"
  "ask", ""                  => "refused"
}

test "any amount that's printed reads back" (amount: Amount) {
  expect parse("€{amount}", "") == Price { currency: "EUR", amount }
}

test "no text makes the reader panic" (text: Text, stated: Text) {
  _ = parse(text, stated)
  _ = parse("1{text}", stated)
}

test "the median ignores an outlier, and splits the middle two" {
  expect median([30, 900, 20]) == 30
  expect median([25, 20]) == 22.50
  expect median([0.01, 0.02]) == 0.02
}

test "a price is never read as another amount, or in another currency" (amount: Amount) {
  mark = each("", ",", " ", "\u{a0}", "\u{202f}", "'", "’")
  number = amount.text().with_commas().replace(",", mark)
  (form, currency) =
    each(("$_", "$"), ("€_", "EUR"), ("_ €", "EUR"), ("CHF _", "CHF"), ("$_ CAD", "CAD"))
  remark = each("", " (£20)", " / 30 SEK", ", try the box office")
  found = parse("{form.replace("_", number)}{remark}", "")
  is_plain = mark is "" | "," or amount < 1000
  expect found == if is_plain { some(Price { currency, amount }) } else { none }
}
