// Draws rows that are hard to tell apart and have no right answer, and checks the rules that hold
// whatever they say, above all that their order changes nothing.
import random
import ./calendar { Period }
import ./digest { Digest }
import ./feeds { Feed }
import ./report
import ./samples { Doors, HalfHour, Source, time_cell }
import ./survey

table Muddle      | title: Str                             | venue: Str {
  plain           | "Muse"                                 | "Mohawk"
  billed          | "Muse w/ Luna Vega"                    | "Mohawk Indoor"
  opener          | "Luna Vega"                            | "TBA"
  elsewhere       | "Muse"                                 | "Antone's"
  early           | "Muse (Early Show)"                    | "Mohawk"
  late            | "Muse (Late Show)"                     | ""
  canceled        | "Muse CANCELED"                        | "Mohawk"
  put_off         | "Muse moved to March 6"                | "Mohawk"
  put_far_off     | "Muse (rescheduled to March 7)"        | "Mohawk"
  brought_forward | "Luna Vega (rescheduled from March 6)" | "Mohawk"
  pass            | "Mohawk Fest Friday Pass"              | "Mohawk"
  parking         | "Muse Parking"                         | "Mohawk"
  muse_set        | "Lolla: Muse"                          | "Mohawk"
  vega_set        | "Lolla: Luna Vega"                     | "Mohawk"
  moved_set       | "Lolla: Iron Owls moved to March 6"    | "TBA"
}

data Muddled {
  source: Source,
  muddle: Muddle,
  is_saturday: Bool,
  start: HalfHour?,
  doors: Doors = :unsaid,
}

const columns = "feed | title | venue | date | time | genre"

fn Muddled.cells(self) -> List<Text> {
  time = @start.map(half => time_cell(half, @doors)) else ""
  [@source.name, @muddle.title, @muddle.venue, "0{5 + Int(@is_saturday)}", time, @muddle.name]
}

fn muddled_feeds(rows: [Muddled]) -> List<Feed> {
  samples.feeds_by_source(columns, rows.map(row => row.cells()))
}

fn digest_of(given: [Feed]) -> Digest { digest.of(survey.of(given), Period {}, 2) }

test "the order of the feeds, and of their rows, changes nothing" (rows: List<Muddled>) {
  forward = digest_of(muddled_feeds(rows))
  backward = digest_of(muddled_feeds(rows.reversed()).reversed())
  expect forward == backward
  expect report.write(forward, 5) == report.write(backward, 5)
}

test "each row ends up in exactly one place" (rows: List<Muddled>) {
  placed = samples.listings_in(survey.of(muddled_feeds(rows)).market)
  expect placed.map(listing => samples.position_of(listing)) == List.filled_by(rows.size, at => at)
}

test "notices that tie are settled the same way in either order" {
  rows: List<Muddled> = [
    Muddled { source: :band, muddle: :put_off, is_saturday: false, start: none },
    Muddled { source: :venue, muddle: :put_far_off, is_saturday: false, start: 0 },
    Muddled { source: :band, muddle: :put_off, is_saturday: false, start: 0 },
    Muddled { source: :band, muddle: :put_off, is_saturday: false, start: 3 },
  ]
  expect digest_of(muddled_feeds(rows)) == digest_of(muddled_feeds(rows.reversed()))
}

// A date column's day, and its time if it has one.
data Slot { is_saturday: Bool, start: HalfHour? }

type Change = unchanged | to(Slot) | from(Slot)

// Unlike a Muddled row, this may give a new time as well as a new date, and a column of support.
data Shifted { row: Muddled, change: Change, has_support: Bool }

fn slot_cell(slot: Slot) -> Text {
  time = slot.start.map(half => " {time_cell(half, :unsaid)}") else ""
  "0{5 + Int(slot.is_saturday)}{time}"
}

fn Shifted.cells(self) -> List<Text> {
  new_date = if @change is :to(slot) { slot_cell(slot) } else { "" }
  old_date = if @change is :from(slot) { slot_cell(slot) } else { "" }
  @row.cells() + [new_date, old_date, if @has_support { "Luna Vega; Muse" } else { "" }]
}

fn shifted_feeds(rows: [Shifted]) -> List<Feed> {
  all = rows.map(row => row.cells())
  samples.feeds_by_source("{columns} | new date | old date | support", all)
}

test "no shuffle of the rows changes the digest, whatever times the notices give" (
  rows: List<Shifted>,
  seed: u64,
) {
  var shuffled = copy rows, rng = random.new(seed)
  rng.shuffle(edit shuffled)
  expect digest_of(shifted_feeds(shuffled)) == digest_of(shifted_feeds(rows))
}

test "rows that differ only in the times that they first gave are settled the same way in any order" {
  at_seven = Slot { is_saturday: false, start: 0 }
  rows = [
    (Source.promoter, Muddle.early, some(3), Change.unchanged),
    (:promoter, :early, some(0), :unchanged),
    (:band, :early, none, :to(at_seven)),
    (:promoter, :plain, none, :from(at_seven)),
    (:venue, :put_off, some(2), :unchanged),
  ].map(((source, muddle, start, change)) => Shifted {
    row: Muddled { source, muddle, is_saturday: false, start: start.map(half => half) },
    change,
    has_support: false,
  })

  first = each(0..rows.size)
  turned = (rows[first..] + rows[..first]).reversed()
  expect digest_of(shifted_feeds(turned)) == digest_of(shifted_feeds(rows))
}

type HoursApart = Int where 2 <= it <= 4

test "two performances that one feed lists stay two, whatever the other rows say" (
  rows: List<Shifted>,
  hours: HoursApart,
) {
  hall = samples.feeds_of("feed | time", ["hall | 19:00", "hall | {19 + hours}:00"])
  for show in survey.of(shifted_feeds(rows) + hall).market.shows {
    expect show.listings.count(listing => listing.feed == "hall") <= 1
  }
}

fn shows_of(rows: [Text]) -> Text {
  samples.printed_shows(samples.feeds_of("feed | title | time", rows))
}

test "a pass and a concert with the same doors are settled the same way in either order" {
  rows: List<Text> = [
    "a | Lolla - Muse moved to March 7 | Doors 6pm",
    "a | Lolla Friday Pass moved to March 6 | Doors 6pm",
    "b | Lolla | 8pm",
  ]
  expect shows_of(rows) == shows_of(rows.reversed())
}

test "the order of a festival's rows changes nothing, whichever have only the doors" {
  titles: List<Text> = ["Lolla", "Lolla - Muse", "Lolla: Low", "Lolla Friday Pass"]
  rows = titles.flat_map(title => ["", " moved to March 6", " moved to March 7"].flat_map(move => [
    "a | {title}{move} | Doors 6pm",
    "a | {title}{move} | 8pm",
  ]))

  other = "b | {each(titles)} | 8pm"
  for at, first in rows {
    for second in rows[..at] {
      expect shows_of([first, second, other]) == shows_of([second, first, other])
    }
  }
}
