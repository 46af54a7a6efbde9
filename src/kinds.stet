// Decides what a listing sells: a way into a show, or something that's sold beside one.
import ./bills
import ./names { has_any_phrase }
import ./when

pub table Kind   | label: Str {
  concert        | "concert"
  festival       | "festival day"
  day_pass       | "festival day pass"
  multi_day_pass | "multi-day pass"
  parking        | "parking"
  upgrade        | "upgrade"
}

// Whether it's a ticket to one show.
pub fn Kind.is_admission(self) -> Bool {
  match self {
    :concert | :festival | :day_pass => true
    :multi_day_pass | :parking | :upgrade => false
  }
}

// README.md gives these words too.
const upgrades = """
  upgrade, upgrades, add on, addon, add ons, vip, meet and greet, meet greet, m and g, fast lane,
  fast pass, skip the line, early entry, lounge access, lounge pass, club access, soundcheck,
  sound check, merch bundle, package, hospitality, camping pass, camping only, shuttle, locker rental,
  lawn chair, not a concert ticket, not an event ticket, not a ticket, ticket not included,
  tickets not included, no ticket included, no admission, does not include, voucher,
  premium seating, premium seats, pre show party, preshow party, blanket rental
  """

const several_days = """
  2 day, 3 day, 4 day, 5 day, 2day, 3day, 4day, two day, three day, four day, five day, multi day,
  multiday, all days, both days, 2 night, 3 night, two night, three night, weekend, season
  """

const one_day = "1 day, one day, single day, day pass, day passes, day ticket"
const passes = "pass, passes, wristband, wristbands"

// The "and" is the sign in "GA+".
const tickets = "ticket, tickets, ga, admission, and"

// `label` is the feed's own word for the type of listing, and may be empty. It can't make a concert
// of a parking pass, since many feeds call everything a concert.
pub fn kind_of(title: Str, label: Str, venue: Str, is_festival: Bool) -> Kind {
  place = words_in(venue)
  segments = bills.Segments(title).subject.map(segment => without_venue(words_in(segment), place))
    + [words_in(label)]

  if segments.any(words => sells_parking(words)) or is_parking_lot(place) { return :parking }
  if segments.any(words => has_any_phrase(words, upgrades)) { return :upgrade }
  if sells_suite(segments) { return :upgrade }
  if pass_of(segments) is some(pass) { return pass }
  if is_festival { :festival } else { :concert }
}

// "Park + Ride" and "Park-n-Ride" have the same words as "Park & Ride". A comma is an "and" too.
fn words_in(text: Str) -> List<Text> {
  names.words_of(text.replace("+", "&").replace(",", "&").replace("@", " at "))
    .map(word => if word == "n" { "and" } else { copy word })
}

// "Night Hawks at the VIP Lounge" isn't an upgrade, if that's where they play.
fn without_venue(words: [Text], place: [Text]) -> List<Text> {
  name = place[Int(place.first() == "the")..]
  if name.is_empty() { return copy words }
  for at in 0..words.size {
    if words[at..].first_items(name.size) != name { continue }
    before = words[..at - Int(words.get(at - 1) == "the")]
    after = words[at + name.size..]

    // A pass for a garage often gives that as its venue.
    stands_alone = before.is_empty() and after is [] | ["presents", ..] and not sells_parking(name)
    if before.last() == "at" or stands_alone { return before + after }
  }

  copy words
}

// Any mention of parking counts, apart from a concert's "free parking" and a name such as the
// Parking Lot Prophets.
fn sells_parking(words: [Text]) -> Bool {
  for at, word in words {
    if word != "parking" { continue }
    (before, after) = (words[..at], words[at + 1..])
    if not is_perk(before, after) and not is_name(before, after) { return true }
  }

  has_any_phrase(words, "car park, park and ride, valet")
}

// These two take the words around "parking". A perk begins its phrase, unlike "Home Free Parking".
fn is_perk(before: [Text], after: [Text]) -> Bool {
  after.first() == "included"
    or before.last() == "includes"
    or before is ["free" | "no"]
    or (before is [.., link, "free" | "no"] and before_perks.words().has(link))
}

const before_perks = "and with w plus includes including incl entry admission show concert"

// Unlike a lot's name, an act's has a "the", a plural or a word for music.
fn is_name(before: [Text], after: [Text]) -> Bool {
  ["lot", next, ..] = after else return false
  if next.size <= 2 or next.bytes.any(byte => byte.is_digit()) { return false }
  if has_any_phrase([next], lots) { return false }
  before.last() == "the"
    or next.ends_with("s")
    or next is "band" | "party" | "concert" | "show" | "jam" | "tour" | "fest" | "festival"
}

const lots = """
  {passes}, {tickets}, permit, permits, access, spaces, spots, reservations, only, for, north, south,
  east, west, red, blue, green, gold
  """

// The word has to stand alone after the act's name, since "Bach Cello Suites" is a concert.
fn sells_suite(segments: [List<Text>]) -> Bool {
  segments[1..].any(words => words is ["suite" | "suites"])
}

fn is_parking_lot(place: [Text]) -> Bool {
  place.last() == "parking" or names.has_phrase(place, "parking lots")
}

fn pass_of(segments: [List<Text>]) -> Kind? {
  words = segments.flat_map(segment => segment)
  weekdays = words.count(word => when.is_weekday(word))
  is_pass = has_any_phrase(words, passes)
  is_festival = bills.names_festival(words)

  // "Vampire Weekend Tickets" and "Joe Pass" are concerts, so each rule needs two signs of a pass.
  spans_days = segments.any(segment => sells_several_days(segment, is_festival))
  if spans_days or (is_pass and weekdays >= 2) { return :multi_day_pass }
  if is_pass and (is_festival or words.has("only")) and weekdays == 1 { return :day_pass }
  if has_weekday_pass(words) or has_any_phrase(words, "day pass, day passes") { return :day_pass }
  if is_festival and has_any_phrase(words, one_day) { return :day_pass }
  if is_festival and is_pass { :multi_day_pass } else { none }
}

fn sells_several_days(words: [Text], is_festival: Bool) -> Bool {
  for phrase in several_days.split(',').map(each => each.trim()) {
    at = names.find_phrase(words, phrase) else continue
    rest = words[at + phrase.words().count()..]
    if has_any_phrase(rest, passes) { return true }

    // A bare "weekend" or "season" is as likely to be in a name.
    is_count = phrase is not "weekend" | "season"
    follows_festival = is_festival and (at == 0 or bills.names_festival([copy words[at - 1]]))
    if (is_count or follows_festival) and rest.all(word => has_any_phrase([word], tickets)) {
      return true
    }
  }

  false
}

fn has_weekday_pass(words: [Text]) -> Bool {
  at = words.find_where(word => has_any_phrase([word], passes)) else return false
  words.get(at - 1) is some(before) and when.is_weekday(before)
}
