// Decides what a listing sells: a way into a show, or something that's sold beside one.
import ./asides
import ./names { has_any_phrase }
import ./units
import ./when

pub table Kind   | label: Str {
  concert        | "concert"
  festival       | "festival day"
  day_pass       | "festival day pass"
  multi_day_pass | "multi-day pass"
  parking        | "parking"
  upgrade        | "upgrade"
}

// Whether it's a ticket to one show.
pub fn Kind.is_admission(self) -> Bool {
  match self {
    :concert | :festival | :day_pass => true
    :multi_day_pass | :parking | :upgrade => false
  }
}

// README.md gives these words too.
const upgrades = """
  upgrade, upgrades, add on, addon, add ons, vip, meet and greet, meet greet, m and g, fast lane,
  fast pass, skip the line, early entry, lounge access, lounge pass, club access, soundcheck,
  sound check, merch bundle, package, hospitality, camping pass, camping only, shuttle, locker rental,
  lawn chair, not a concert ticket, not an event ticket, not a ticket, ticket not included,
  tickets not included, no ticket included, no admission, does not include, voucher,
  premium seating, premium seats, pre show party, preshow party, blanket rental
  """

const several = "two three four five six seven eight nine ten multi both"
const one_day = "1 day, 1day, one day, single day, day pass, day passes, day ticket, day wristband"
const passes = "pass, passes, wristband, wristbands"
const tickets = "ticket, tickets, ga, admission"

// `label` is the feed's own word for the type of listing, and may be empty. It can't make a concert
// of a parking pass, since many feeds call everything a concert.
pub fn kind_of(title: Str, label: Str, venue: Str, is_festival: Bool) -> Kind {
  place = words_in(venue)
  segments = asides.Segments(title).subject.map(segment => without_venue(words_in(segment), place))
    + [words_in(label)]

  if segments.any(words => sells_parking(words)) or is_parking_lot(place) { return :parking }
  if segments.any(words => has_any_phrase(words, upgrades)) { return :upgrade }
  if sells_suite(segments) { return :upgrade }
  if pass_of(segments) is some(pass) { return pass }
  if is_festival { :festival } else { :concert }
}

// "Park + Ride" and "Park-n-Ride" have the same words as "Park & Ride". A comma is an "and" too.
fn words_in(text: Str) -> List<Text> {
  // Only its hyphen shows that the number in "June 3-Day Pass" is no date, so that's one word.
  var marked = text.lower_ascii()
  if marked.contains("-day") {
    for count in 2..=9 { marked = marked.replace("{count}-day", "{count}day") }
  }

  words = names.words_of(marked.replace("+", "&").replace(",", "&").replace("@", " at "))
  asides.without_caveats(words.map(word => if word == "n" { "and" } else { copy word }))
}

// "Night Hawks at the VIP Lounge" isn't an upgrade, if that's where they play.
fn without_venue(words: [Text], place: [Text]) -> List<Text> {
  name = place[Int(place.first() == "the")..]
  if name.is_empty() { return copy words }
  for at in 0..words.size {
    if words[at..].first_items(name.size) != name { continue }
    before = words[..at - Int(words.get(at - 1) == "the")]
    after = words[at + name.size..]

    // A pass for a garage often gives that as its venue.
    stands_alone = before.is_empty() and after is [] | ["presents", ..] and not sells_parking(name)
    if before.last() == "at" or stands_alone { return before + after }
  }

  copy words
}

// Any mention of parking counts, apart from a concert's "free parking" and a name such as the
// Parking Lot Prophets.
fn sells_parking(words: [Text]) -> Bool {
  for at, word in words {
    if word != "parking" { continue }
    (before, after) = (words[..at], words[at + 1..])
    if not is_perk(before, after) and not is_name(before, after) { return true }
  }

  has_any_phrase(words, "car park, park and ride, valet")
}

// These two take the words around "parking". A perk begins its phrase, unlike "Home Free Parking".
fn is_perk(before: [Text], after: [Text]) -> Bool {
  after.first() == "included"
    or before.last() == "includes"
    or before is ["free" | "no"]
    or (before is [.., link, "free" | "no"] and before_perks.words().has(link))
}

const before_perks = "and with w plus includes including incl entry admission show concert"

// Unlike a lot's name, an act's has a "the", a plural or a word for music.
fn is_name(before: [Text], after: [Text]) -> Bool {
  ["lot", next, ..] = after else return false
  if next.size <= 2 or next.bytes.any(byte => byte.is_digit()) { return false }
  if has_any_phrase([next], lots) { return false }
  before.last() == "the"
    or next.ends_with("s")
    or next is "band" | "party" | "concert" | "show" | "jam" | "tour" | "fest" | "festival"
}

const lots = """
  {passes}, {tickets}, permit, permits, access, spaces, spots, reservations, only, for, north, south,
  east, west, red, blue, green, gold
  """

// The word has to stand alone after the act's name, since "Bach Cello Suites" is a concert.
fn sells_suite(segments: [List<Text>]) -> Bool {
  segments[1..].any(words => words is ["suite" | "suites"])
}

fn is_parking_lot(place: [Text]) -> Bool {
  place.last() == "parking" or names.has_phrase(place, "parking lots")
}

fn pass_of(segments: [List<Text>]) -> Kind? {
  words = segments.flat_map(segment => segment)
  weekdays = count_weekdays(words)
  is_pass = has_any_phrase(words, passes)
  is_festival = units.names_festival(words)

  // "Vampire Weekend Tickets" and "Joe Pass" are concerts, so each rule needs two signs of a pass.
  spans_days = segments.any(segment => sells_several_days(segment, is_festival))
  is_ticket = is_pass or (is_festival and has_any_phrase(words, tickets))
  if spans_days or (is_ticket and weekdays >= 2) { return :multi_day_pass }
  if is_pass and (is_festival or words.has("only")) and (weekdays == 1 or numbers_one_day(words)) {
    return :day_pass
  }

  if has_weekday_pass(words) or has_any_phrase(words, "day pass, day passes") { return :day_pass }
  if is_festival and has_any_phrase(words, one_day) { return :day_pass }
  if is_festival and is_pass { :multi_day_pass } else { none }
}

// The first in "Sun Fest Saturday Ticket" is only part of the name.
fn count_weekdays(words: [Text]) -> Int {
  name_end = words.find_where(word => units.names_festival([word])) else 0
  after_name = words[name_end..].count(word => when.is_weekday(word))
  if after_name > 0 { after_name } else { words.count(word => when.is_weekday(word)) }
}

fn sells_several_days(words: [Text], is_festival: Bool) -> Bool {
  for at, word in words {
    rest = words[at + 1..]
    is_count = ends_in_several_days(words[..at + 1])
    if not is_count and (word is not "weekend" | "season" or has_weekday_pass(rest)) { continue }
    if has_any_phrase(rest, passes) { return true }

    // A bare "weekend" or "season" is as likely to be in a name, and so is "Nine Days".
    is_sure = if is_count {
      not word.ends_with("s")
        or (is_festival and not rest.is_empty())
        or words.get(at - 1) is some("all" | "both")
    } else {
      before = words[..at].filter(each => each != "and")
      is_festival and (before.is_empty() or units.names_festival(before.last_items(1)))
    }

    if is_sure and is_only_ticket(rest) { return true }
  }

  false
}

// The "and" is the sign in "GA+".
fn is_only_ticket(words: [Text]) -> Bool {
  words.all(
    word => has_any_phrase([word], tickets) or word is "general" | "and" or when.is_year(word)
  )
}

// As "3 day", "3day", "two nights" and "all days" do, and "March 15 day" doesn't.
fn ends_in_several_days(words: [Text]) -> Bool {
  match words {
    [.., "all", "days"] => true
    [.., month, _, "day" | "night"] if when.month_of(month) is not none => false
    [.., count, "day" | "days" | "night" | "nights"] => is_several(count)
    [.., last] => last.strip_suffix("day") is some(count) and is_several(count)
    [] => false
  }
}

// A larger number is a year, or part of a name.
const max_days = 31

fn is_several(count: Str) -> Bool {
  several.words().has(count) or (count.parse_digits(10) is some(days) and 2 <= days <= max_days)
}

// As "Day 2 Pass" does, and "Day 1 & 2 Pass" doesn't.
fn numbers_one_day(words: [Text]) -> Bool {
  at = words.find("day") else return false
  words[at + 1..].count(word => word.parse_digits(10) is some(day) and day <= max_days) == 1
}

fn has_weekday_pass(words: [Text]) -> Bool {
  at = words.find_where(word => has_any_phrase([word], passes)) else return false
  words.get(at - 1) is some(before) and when.is_weekday(before)
}
