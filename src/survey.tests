// Makes up a true calendar, has feeds list it in their own ways, and checks that it's recovered.
import random
import ./calendar { Period }
import ./digest
import ./report
import ./samples { Doors, HalfHour, Source, time_cell }

type Town = austin | dallas
type Spelling = plain | shouted | presented | toured | mistyped
type Says = show_time | door_time | no_time
type Extra = parking | upgrade

table Act | title: Str    | typo: Str   | opener: Str {
  hawks   | "Night Hawks" | "Nighthawk" | "Luna Vega"
  ruiz    | "Ana Ruíz"    | "Anna Ruiz" | "Paper Lanterns"
}

// The truth is the act, the town, the day and whether it's the late show.
data Row {
  source: Source,
  act: Act,
  town: Town,
  is_saturday: Bool,
  is_late: Bool,
  spelling: Spelling,
  says: Says,
  extra: Extra?,
}

fn title_of(row: Row) -> Text {
  name = match row.spelling {
    :plain => "The {row.act.title} w/ {row.act.opener}"
    :shouted => row.act.title.upper_ascii()
    :presented => "KUTX presents {row.act.title}"
    :toured => "{row.act.title} - World Tour 2027 (18+)"
    :mistyped => row.act.typo
  }

  if row.extra is some(extra) { "{name} {extra.name}" } else { name }
}

fn line_of(row: Row) -> Text {
  hour = if row.is_late { 22 } else { 19 }
  time = match row.says {
    :show_time => "{hour}:00"
    :door_time => "{hour - 13}pm"
    :no_time => ""
  }

  venue = if row.source == :venue { "The Paramount Theatre" } else { "Paramount" }
  city = if row.source == :band { "{row.town.name} TX" } else { row.town.name }
  price = if row.extra is none { 20 + Int(row.source) } else { 1 }
  "{title_of(row)},{venue},{city},2027-03-0{5 + Int(row.is_saturday)},{time},{row.source.name},{price}\n"
}

fn feeds_of(rows: [Row]) -> List<Feed> {
  Source.all.map(source => Feed {
    name: source.name,
    text: "title,venue,city,date,time,genre,price\n"
      + rows.filter(row => row.source == source).map(row => line_of(row)).join(""),
  })
}

// An engagement has a show for each performance that's listed with a time, and at least one.
fn true_count(rows: [Row]) -> Int {
  var count = 0
  tickets = rows.filter(row => row.extra is none)
  for _, group in tickets.group_by(row => (row.act, row.town, row.is_saturday)) {
    count += max(1, Set.of(group.filter(row => row.says != :no_time).map(row => row.is_late)).size)
  }

  count
}

fn digest_of(given: [Feed]) -> digest.Digest { digest.of(of(given), Period {}, 2) }

test "the true shows are counted, however the feeds list them" (rows: List<Row>) {
  found = digest_of(feeds_of(rows))
  expect found.shows == true_count(rows)
  expect found.listings.total == rows.size
  expect found.listings.parking + found.listings.upgrades
    == rows.count(row => row.extra is not none)
  expect found.cities.all(city => city.prices.all(range => range.lowest >= 20))
  for town in Town.all {
    shows = found.cities.filter(city => city.city == town.name).sum(city => city.shows)
    expect shows == true_count(rows.filter(row => row.town == town))
  }
}

test "every breakdown adds up to the total" (rows: List<Row>) {
  found = digest_of(feeds_of(rows))
  expect found.genres.sum(each => each.shows) == found.shows
  expect found.weeks.sum(each => each.shows) == found.shows
  expect found.feeds.sum(each => each.listings) == rows.size
  for city in found.cities {
    expect city.genres.sum(each => each.shows) == city.shows
    expect city.weeks.sum(each => each.shows) == city.shows
    expect city.nights.sum(each => each.shows) == city.shows
  }
}

// Unlike the rows above, these are meant to be hard to tell apart, and have no right answer.
table Muddle      | cells: Str {
  plain           | "Muse,Mohawk"
  billed          | "Muse w/ Luna Vega,Mohawk Indoor"
  opener          | "Luna Vega,TBA"
  elsewhere       | "Muse,Antone's"
  early           | "Muse (Early Show),Mohawk"
  late            | "Muse (Late Show),"
  canceled        | "Muse CANCELED,Mohawk"
  put_off         | "Muse moved to March 6,Mohawk"
  put_far_off     | "Muse (rescheduled to March 7),Mohawk"
  brought_forward | "Luna Vega (rescheduled from March 6),Mohawk"
  pass            | "Mohawk Fest Friday Pass,Mohawk"
  parking         | "Muse Parking,Mohawk"
  muse_set        | "Lolla: Muse,Mohawk"
  vega_set        | "Lolla: Luna Vega,Mohawk"
  moved_set       | "Lolla: Iron Owls moved to March 6,TBA"
}

data Muddled {
  source: Source,
  muddle: Muddle,
  is_saturday: Bool,
  start: HalfHour?,
  doors: Doors = :unsaid,
}

fn muddled_feeds(rows: [Muddled]) -> List<Feed> {
  Source.all.map(source => {
    lines = rows.filter(row => row.source == source).map(row => {
      time = row.start.map(half => time_cell(half, row.doors)) else ""
      "{row.muddle.cells},Austin,2027-03-0{5 + Int(row.is_saturday)},{time},{row.muddle.name}\n"
    })

    Feed { name: source.name, text: "title,venue,city,date,time,genre\n{lines.join("")}" }
  })
}

test "the order of the feeds, and of their rows, changes nothing" (rows: List<Muddled>) {
  forward = digest_of(muddled_feeds(rows))
  backward = digest_of(muddled_feeds(rows.reversed()).reversed())
  expect forward == backward
  expect report.write(forward, 5) == report.write(backward, 5)
}

test "each row ends up in exactly one place" (rows: List<Muddled>) {
  found = of(muddled_feeds(rows)).market
  placed =
    found.shows.flat_map(show => show.listings) + found.set_aside.map(each => copy each.listing)
  expect placed.size == rows.size
  expect Set.of(placed.map(listing => (copy listing.feed, listing.line))).size == rows.size
}

test "notices that tie are settled the same way in either order" {
  rows: List<Muddled> = [
    Muddled { source: :band, muddle: :put_off, is_saturday: false, start: none },
    Muddled { source: :venue, muddle: :put_far_off, is_saturday: false, start: 0 },
    Muddled { source: :band, muddle: :put_off, is_saturday: false, start: 0 },
    Muddled { source: :band, muddle: :put_off, is_saturday: false, start: 3 },
  ]
  expect digest_of(muddled_feeds(rows)) == digest_of(muddled_feeds(rows.reversed()))
}

// Each row is a title, a time, a price and a type, at one venue on one night.
fn night_feed(name: Str, rows: [Text]) -> Feed {
  lines = rows.map(row => "Mohawk,Austin,2027-03-05,{row}\n")
  Feed { name, text: "venue,city,date,title,time,price,type\n{lines.join("")}" }
}

// A date column's day, and its time if it has one.
data Slot { is_saturday: Bool, start: HalfHour? }

type Change = unchanged | to(Slot) | from(Slot)

// Unlike a Muddled row, this may give a new time as well as a new date, and a column of support.
data Shifted { row: Muddled, change: Change, has_support: Bool }

fn slot_cell(slot: Slot) -> Text {
  time = slot.start.map(half => " {time_cell(half, :unsaid)}") else ""
  "2027-03-0{5 + Int(slot.is_saturday)}{time}"
}

fn shifted_feeds(rows: [Shifted]) -> List<Feed> {
  Source.all.map(source => {
    lines = rows.filter(each => each.row.source == source).map(each => {
      row = each.row
      time = row.start.map(half => time_cell(half, row.doors)) else ""
      dates = match each.change {
        :unchanged => ","
        :to(slot) => "{slot_cell(slot)},"
        :from(slot) => ",{slot_cell(slot)}"
      }

      support = if each.has_support { "Luna Vega; Muse" } else { "" }
      "{row.muddle.cells},Austin,2027-03-0{5 + Int(row.is_saturday)},{time},{dates},{support},{row.muddle.name}\n"
    })

    headings = "title,venue,city,date,time,new date,old date,support,genre"
    Feed { name: source.name, text: "{headings}\n{lines.join("")}" }
  })
}

test "no shuffle of the rows changes the digest, whatever times the notices give" (
  rows: List<Shifted>,
  seed: u64,
) {
  var shuffled = copy rows, rng = random.new(seed)
  rng.shuffle(edit shuffled)
  expect digest_of(shifted_feeds(shuffled)) == digest_of(shifted_feeds(rows))
}

test "rows that differ only in the times that they first gave are settled the same way in any order" {
  at_seven = Slot { is_saturday: false, start: 0 }
  rows = [
    (Source.promoter, Muddle.early, some(3), Change.unchanged),
    (:promoter, :early, some(0), :unchanged),
    (:band, :early, none, :to(at_seven)),
    (:promoter, :plain, none, :from(at_seven)),
    (:venue, :put_off, some(2), :unchanged),
  ].map(((source, muddle, start, change)) => Shifted {
    row: Muddled { source, muddle, is_saturday: false, start: start.map(half => half) },
    change,
    has_support: false,
  })

  first = each(0..rows.size)
  turned = (rows[first..] + rows[..first]).reversed()
  expect digest_of(shifted_feeds(turned)) == digest_of(shifted_feeds(rows))
}

type HoursApart = Int where 2 <= it <= 4

test "two sets that one feed lists stay two, whatever the other rows say" (
  rows: List<Shifted>,
  hours: HoursApart,
) {
  sets = night_feed("hall", ["Muse,19:00", "Muse,{19 + hours}:00"])
  for show in of(shifted_feeds(rows) + [sets]).market.shows {
    expect show.listings.count(listing => listing.feed == "hall") <= 1
  }
}

test "a pass and a concert with the same doors are settled the same way in either order" {
  rows: List<Text> = [
    "Lolla - Muse moved to March 7,Doors 6pm",
    "Lolla Friday Pass moved to March 6,Doors 6pm",
  ]
  other = night_feed("b", ["Lolla,8pm"])
  expect samples.printed_shows([night_feed("a", rows), other])
    == samples.printed_shows([night_feed("a", rows.reversed()), other])
}

test "the order of a festival's rows changes nothing, whichever have only the doors" {
  titles: List<Text> = ["Lolla", "Lolla - Muse", "Lolla: Low", "Lolla Friday Pass"]
  rows = titles.flat_map(title => ["", " moved to March 6", " moved to March 7"].flat_map(move => [
    "{title}{move},Doors 6pm",
    "{title}{move},8pm",
  ]))

  other = night_feed("b", ["{each(titles)},8pm"])
  for at, first in rows {
    for second in rows[..at] {
      expect samples.printed_shows([night_feed("a", [first, second]), other])
        == samples.printed_shows([night_feed("a", [second, first]), other])
    }
  }
}
