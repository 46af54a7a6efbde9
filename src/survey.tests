// Makes up a true calendar, has feeds list it in their own ways, and checks that it's recovered.
import ./calendar { Period }
import ./digest
import ./samples { Source }

type Town = austin | dallas
type Spelling = plain | shouted | presented | toured | mistyped
type Says = show_time | door_time | no_time
type Extra = parking | upgrade

table Act | title: Str    | typo: Str   | opener: Str {
  hawks   | "Night Hawks" | "Nighthawk" | "Luna Vega"
  ruiz    | "Ana Ruíz"    | "Anna Ruiz" | "Paper Lanterns"
}

// The truth is the act, the town, the day and whether it's the late show.
data Row {
  source: Source,
  act: Act,
  town: Town,
  is_saturday: Bool,
  is_late: Bool,
  spelling: Spelling,
  says: Says,
  extra: Extra?,
}

fn title_of(row: Row) -> Text {
  name = match row.spelling {
    :plain => "The {row.act.title} w/ {row.act.opener}"
    :shouted => row.act.title.upper_ascii()
    :presented => "KUTX presents {row.act.title}"
    :toured => "{row.act.title} - World Tour 2027 (18+)"
    :mistyped => row.act.typo
  }

  if row.extra is some(extra) { "{name} {extra.name}" } else { name }
}

fn cells_of(row: Row) -> List<Text> {
  hour = if row.is_late { 22 } else { 19 }
  time = match row.says {
    :show_time => "{hour}:00"
    :door_time => "{hour - 13}pm"
    :no_time => ""
  }

  venue = if row.source == :venue { "The Paramount Theatre" } else { "Paramount" }
  city = if row.source == :band { "{row.town.name} TX" } else { row.town.name }
  price = if row.extra is none { 20 + Int(row.source) } else { 1 }
  day = "0{5 + Int(row.is_saturday)}"
  [row.source.name, title_of(row), venue, city, day, time, row.source.name, "{price}"]
}

fn digest_of(rows: [Row]) -> digest.Digest {
  columns = "feed | title | venue | city | date | time | genre | price"
  digest.of(of(samples.feeds_by_source(columns, rows.map(row => cells_of(row)))), Period {}, 2)
}

// An engagement has a show for each performance that's listed with a time, and at least one.
fn true_count(rows: [Row]) -> Int {
  var count = 0
  tickets = rows.filter(row => row.extra is none)
  for _, group in tickets.group_by(row => (row.act, row.town, row.is_saturday)) {
    count += max(1, Set.of(group.filter(row => row.says != :no_time).map(row => row.is_late)).size)
  }

  count
}

test "the true shows are counted, however the feeds list them" (rows: List<Row>) {
  found = digest_of(rows)
  expect found.shows == true_count(rows)
  expect found.listings.total == rows.size
  expect found.listings.parking + found.listings.upgrades
    == rows.count(row => row.extra is not none)
  expect found.cities.all(city => city.prices.all(range => range.lowest >= 20))
  for town in Town.all {
    shows = found.cities.filter(city => city.city == town.name).sum(city => city.shows)
    expect shows == true_count(rows.filter(row => row.town == town))
  }
}

test "every breakdown adds up to the total" (rows: List<Row>) {
  found = digest_of(rows)
  expect found.genres.sum(each => each.shows) == found.shows
  expect found.weeks.sum(each => each.shows) == found.shows
  expect found.feeds.sum(each => each.listings) == rows.size
  for city in found.cities {
    expect city.genres.sum(each => each.shows) == city.shows
    expect city.weeks.sum(each => each.shows) == city.shows
    expect city.nights.sum(each => each.shows) == city.shows
  }
}
