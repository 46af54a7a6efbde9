// Draws the sets that one feed lists under one heading, and then what other feeds say of each. The
// shows that are found have to be those sets, each with just its own rows.
import random
import ./notices { Status }
import ./samples
import ./when

table Act | title: Str        | typo: Str {
  ruiz    | "Ana Ruiz"        | "ANA RUÍZ"
  owls    | "The Iron Owls"   | "Iron Owl"
  muse    | "Muse"            | "MUSE"
  chains  | "Alice in Chains" | "Alice in Chain"
}

table Heading | title: Str {
  bare        | "Lollapalooza"
  festival    | "Riverside Fest"
  staged      | "Summer Series: Main Stage"
}

// The underscore is the act, and the star is the heading.
table Style | title: Str {
  same      | "*: _"
  alone     | "_"
  dashed    | "* - _"
  reversed  | "_ (*)"
  placed    | "_ at *"
  nicknamed | "Lolla: _"
  supported | "*: _ w/ Luna Vega"
}

table Fate  | cell: Str          | day: Int | status: Status {
  on        | ""                 | 5        | :on
  canceled  | "canceled"         | 5        | :canceled
  postponed | "postponed"        | 5        | :postponed
  put_off   | "moved to March 6" | 6        | :on
  forward   | "moved to March 4" | 4        | :on
}

type Slip = Int where -45 <= it <= 45
type Gap = Int where 1 <= it <= 100

// The doors open at 15:00 for every set, and the last starts before midnight.
type Says = time(Slip) | doors | no_time

data Row { is_bands: Bool, style: Style, is_mistyped: Bool, says: Says, knows: Bool }
type Rows = List<Row> where it.size <= 3

// It starts `gap` minutes after the one before. If no other row knows its fate, its own says it.
data Booking { gap: Gap, fate: Fate, rows: Rows }
type Bookings = List<Booking> where 2 <= it.size <= 4

data Written { row: Text, act: Act }

fn written(heading: Heading, bookings: [Booking]) -> List<Written> {
  var found = List<Written>(), start = 16 * 60
  for at, Booking { gap, fate, rows } in bookings {
    act = Act.all[at]
    start += gap
    status = if rows.any(row => row.knows) { "" } else { fate.cell }
    time = "Doors 15:00 / Show {when.clock_text(start)}"
    found.push(Written { row: "park | {heading.title}: {act.title} | {time} | {status}", act })

    // A notice's own time replaces the set's and its doors, which then only reach three hours.
    outlasts_doors = fate.day != 5
      and rows.any(
        row => row.knows and row.says is :time(slip) and slip != 0 and start + slip > 18 * 60
      )

    for index, row in rows {
      name = if row.is_mistyped { act.typo } else { act.title }
      title = row.style.title.replace("*", heading.title).replace("_", name)
      cell = match row.says {
        :time(slip) => when.clock_text(start + slip)
        :doors => if outlasts_doors { "" } else { "Doors 15:00" }
        :no_time => ""
      }

      // A feed that had one act twice, over an hour apart, would mean two sets.
      feed = "{if row.is_bands { "band" } else { "seller" }} {index}"
      news = if row.knows { fate.cell } else { "" }
      found.push(Written { row: "{feed} | {title} | {cell} | {news}", act })
    }
  }

  found
}

test "each set is one show with its own rows and its own fate, however close the others are" (
  heading: Heading,
  bookings: Bookings,
  seed: u32,
) {
  var rows = written(heading, bookings), rng = random.new(seed)
  rng.shuffle(edit rows)
  columns = "feed | title | time | status | venue=Grant Park"
  found = samples.shows_of(columns, rows.map(each => copy each.row)).map(show => {
    acts = show.listings.map(listing => rows[samples.position_of(listing)].act.name)
    "{samples.day_of(show)} {show.status.name} {acts}"
  })

  expected = List.filled_by(bookings.size, at => {
    Booking { fate, rows: own, .. } = bookings[at]
    "{fate.day} {fate.status.name} {List.filled(own.size + 1, Act.all[at].name)}"
  })

  expect found.sorted() == expected.sorted()
}
