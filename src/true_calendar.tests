// Draws a true calendar first, and then the rows that feeds write about it. The shows that are
// found have to be the true ones, each with just its own rows. What's expected is worked out from
// the drawing alone.
import ./calendar { Period }
import ./digest
import ./feeds { Feed }
import ./notices { Status }
import ./samples { Source }
import ./survey

type Town = austin | dallas

table Act | title: Str    | typo: Str   | opener: Str {
  hawks   | "Night Hawks" | "Nighthawk" | "Luna Vega"
  ruiz    | "Ana Ruíz"    | "Anna Ruiz" | "Paper Lanterns"
}

// What comes before and after the support act, in a title that names both.
table Billing | before: Str                | after: Str {
  plain       | " w/ "                     | ""
  bracketed   | " (with "                  | ")"
  added       | " [+ "                     | "]"
  guest       | " - with special guest "   | ""
  labeled     | " | Support: "             | ""
  after_tour  | " World Tour with "        | ""
  tour_guests | " Tour - Special Guests: " | ""
}

// The last two name only the support act, which in the last has dropped out.
type Spelling = billed | shouted | presented | toured | mistyped | opener | opener_off
type Says = show_time | door_time | no_time
type Dollars = Int where 0 <= it <= 5

// A show that moves goes by `first` days, and then perhaps by `second` more.
table Fate        | first: Int | second: Int | status: Status {
  on              | 0          | 0           | :on
  canceled        | 0          | 0           | :canceled
  postponed       | 0          | 0           | :postponed
  put_off         | 14         | 0           | :on
  brought_forward | -3         | 0           | :on
  put_off_twice   | 7          | 7           | :on
  moved_then_off  | 14         | 0           | :canceled
}

// What a row says beyond the first announcement. With :latest it has only the newest date.
type News = stale | latest | new_date | first_new_date | old_date | in_title

data Row { source: Source, spelling: Spelling, says: Says, news: News, price: Dollars? }
type Rows = List<Row> where it.size <= 3

// The announcer lists the acts and the time, and says what has become of the performance.
data Performance { fate: Fate, announcer: Source, rows: Rows }

// If the performances are close, they're 90 minutes apart. Only a feed that lists both can tell
// that they're two, so the early one's announcer announces both, and nobody gives the time of the
// doors. While the performances stay on one night, it's enough that the early one's announcer names
// both acts.
data Booking {
  act: Act,
  billing: Billing,
  town: Town,
  is_saturday: Bool,
  early: Performance,
  late: Performance?,
  are_close: Bool,
  is_billed_once: Bool,
}

type Bookings = List<Booking> where it.size <= 3

table Ticket | title: Str                           | time: Str {
  day        | "Riverside Music Festival"           | "15:00"
  day_pass   | "Riverside Fest - Single Day Ticket" | "11:00"
  weekend    | "Riverside Festival 3-Day Pass"      | "11:00"
  parking    | "Riverside Festival Parking"         | "10:00"
  owls       | "Riverside Fest: Iron Owls"          | "20:00"
  low        | "Low at Riverside Fest"              | "20:30"
}

// `notice` is what a concert's row says of that concert. The festival itself always goes ahead.
data FestivalRow {
  source: Source,
  ticket: Ticket,
  town: Town,
  is_saturday: Bool,
  hides_venue: Bool,
  notice: Status,
  price: Dollars?,
}

type FestivalRows = List<FestivalRow> where it.size <= 6

const columns = "feed | price | title | venue | city | time | date | new date | old date | status"

// A row's `cells` from its title on, and the true show that it belongs to, if any.
data Written { source: Source, cells: List<Text>, price: Dollars?, show: TrueShow? }

data TrueShow { name: Text, town: Town, day: Int, status: Status }

fn date_text(day: Int) -> Text { "2027-03-{day.zero_pad(2)}" }

fn title_of(act: Act, billing: Billing, spelling: Spelling) -> Text {
  match spelling {
    :billed => "The {act.title}{billing.before}{act.opener}{billing.after}"
    :shouted => act.title.upper_ascii()
    :presented => "KUTX presents {act.title}"
    :toured => "{act.title} - World Tour 2027 (18+)"
    :mistyped => act.typo
    :opener => act.opener
    :opener_off => "{act.opener} - CANCELED"
  }
}

fn cells_of(booking: Booking, fate: Fate, start: Int, row: Row) -> List<Text> {
  time = match row.says {
    :no_time => ""
    :door_time if not booking.are_close => "{start / 60 - 13}pm"
    else => "{start / 60}:{(start % 60).zero_pad(2)}"
  }

  venue = if row.source == :venue { "The Paramount Theatre" } else { "Paramount" }
  city = if row.source == :band { "{booking.town.name} TX" } else { booking.town.name }
  day = 5 + Int(booking.is_saturday)
  last = day + fate.first + fate.second
  (was, between, now) = (date_text(day), date_text(day + fate.first), date_text(last))
  dates: List<Text> = match row.news {
    _ if last == day => [was, "", ""]
    :stale | :in_title => [was, "", ""]
    :latest => [now, "", ""]
    :new_date => [if fate.second == 0 { was } else { between }, now, ""]
    :first_new_date => [was, between, ""]
    :old_date => [now, "", was]
  }

  remark = if row.news == :in_title and last != day { " (moved to March {last})" } else { "" }
  status = if row.news == :stale or fate.status == :on { "" } else { fate.status.name }
  title = title_of(booking.act, booking.billing, row.spelling)
  ["{title}{remark}", venue, city, time] + dates + [status]
}

fn written_booking(booking: Booking) -> List<Written> {
  var performances: List<(Int, Performance)> = [(19 * 60, booking.early)], found = List<Written>()
  if booking.late is some(late) {
    close = (20 * 60 + 30, Performance { ..late, announcer: booking.early.announcer })
    performances.push(if booking.are_close { close } else { (22 * 60, late) })
  }

  for (start, Performance { fate, announcer, rows }) in performances {
    show = TrueShow {
      name: "{booking.act.name} {start}",
      town: booking.town,
      day: 5 + Int(booking.is_saturday) + fate.first + fate.second,
      status: fate.status,
    }

    steps: List<News> = if fate.second == 0 { [:new_date] } else { [:first_new_date, :new_date] }
    is_beside_early = start > 19 * 60 and fate.first == 0 and booking.early.fate.first == 0
    announcements = steps.map(news => Row {
      source: announcer,
      spelling: if booking.is_billed_once and is_beside_early { :shouted } else { :billed },
      says: :show_time,
      news,
      price: none,
    })

    for drawn in announcements + rows {
      // If the performances' fates differ, a row without a time would have no right answer.
      is_shared = performances.all(((_, other)) => other.fate == fate)
      row = Row {
        ..drawn,
        says: if is_shared or drawn.says != :no_time { drawn.says } else { :show_time },
      }

      is_vague = row.says == :no_time and performances.size > 1
      found.push(Written {
        source: row.source,
        cells: cells_of(booking, fate, start, row),
        price: row.price,
        show: if is_vague { none } else { show },
      })
    }
  }

  found
}

// What has become of one of that day's concerts, if it's listed. Any feed can call it off.
fn fate_of(concert: Ticket, row: FestivalRow, all: [FestivalRow]) -> Status? {
  all
    .filter(
      other => (other.ticket, other.town, other.is_saturday) == (concert, row.town, row.is_saturday)
    )
    .map(other => other.notice)
    .max_by(notice => Int(notice))
}

fn written_festival(row: FestivalRow, all: [FestivalRow]) -> Written {
  day = 5 + Int(row.is_saturday)
  has_concerts = [Ticket.owls, :low].any(concert => fate_of(concert, row, all) == Status.on)
  is_concert = row.ticket is :owls | :low
  status = if is_concert and fate_of(row.ticket, row, all) is some(fate) { fate } else { Status.on }
  notice = if is_concert { row.notice.name } else { "" }

  name: Str? = match row.ticket {
    :day | :day_pass => if has_concerts { none } else { "festival" }
    :weekend | :parking => none
    :owls | :low => row.ticket.name
  }

  // Nobody could tell where the festival is unless one of that day's rows for it says so.
  is_placed = all.any(
    other => other.ticket is :day | :day_pass
      and not other.hides_venue
      and (other.town, other.is_saturday) == (row.town, row.is_saturday)
  )

  venue = if row.hides_venue and is_placed and row.ticket is :day | :day_pass {
    "TBA"
  } else {
    "Zilker Park"
  }

  Written {
    source: row.source,
    cells: [
      row.ticket.title,
      venue,
      row.town.name,
      row.ticket.time,
      date_text(day),
      "",
      "",
      notice,
    ],
    price: row.price,
    show: name.map(each => TrueShow { name: each, town: row.town, day, status }),
  }
}

// A booking that's drawn twice is taken once.
fn written(bookings: [Booking], festival: [FestivalRow]) -> List<Written> {
  distinct = Map.of(bookings, each => ((each.act, each.town, each.is_saturday), copy each)).values()
  distinct.flat_map(each => written_booking(each))
    + festival.map(each => written_festival(each, festival))
}

fn feeds_of(rows: [Written]) -> List<Feed> {
  samples.feeds_by_source(columns, rows.map(row => {
    [row.source.name, row.price.map(dollars => "{dollars} USD") else ""] + row.cells
  }))
}

// The positions of each true show's rows.
fn true_shows(rows: [Written]) -> Map<TrueShow, List<Int>> {
  var shows = Map<TrueShow, List<Int>>()
  for at, row in rows {
    if row.show is some(show) { shows.get_or_insert(show, []).push(at) }
  }

  shows
}

test "each true show is found once, on its date, with its own rows and no others" (
  bookings: Bookings,
  festival: FestivalRows,
) {
  rows = written(bookings, festival)
  found = survey.of(feeds_of(rows))
  expect found.problems.is_empty()

  described = found.market.shows.map(show => {
    own = show.listings.map(listing => samples.position_of(listing)).sorted()
    "{show.city()} {show.night()} {show.status.name} {own}"
  })

  expected = true_shows(rows)
    .map((show, own) => "{show.town.name} {date_text(show.day)} {show.status.name} {own}")
  expect described.sorted() == expected.sorted()
}

test "the digest has the true shows' totals and prices, and what each feed adds" (
  bookings: Bookings,
  festival: FestivalRows,
) {
  rows = written(bookings, festival)
  found = digest.of(survey.of(feeds_of(rows)), Period {}, 2)
  all = true_shows(rows).map((show, own) => (copy show, own.map(at => copy rows[at])))
  counted = all.filter(((show, _)) => show.status == :on)
  expect found.shows == counted.size
  expect found.canceled_shows == all.count(((show, _)) => show.status == :canceled)
  expect found.postponed_shows == all.count(((show, _)) => show.status == :postponed)

  for feed in found.feeds {
    is_own = Source.all.map(source => source.name == feed.feed)
    expect feed.listings == rows.count(row => is_own[Int(row.source)])
    expect feed.shows == counted.count(((_, own)) => own.any(row => is_own[Int(row.source)]))
    expect feed.only_here == counted.count(((_, own)) => own.all(row => is_own[Int(row.source)]))
  }

  for city in found.cities {
    asked = counted
      .filter(((show, _)) => show.town.name == city.city)
      .map(((_, own)) => own.filter_map(row => row.price))
    paid = asked.filter_map(prices => prices.filter(dollars => dollars > 0).min()).sorted()
    expect city.shows == asked.size
    expect city.free_shows == asked.count(prices => prices.max() == 0)
    expect city.prices.size == Int(not paid.is_empty())
    for range in city.prices {
      twice_median = paid[(paid.size - 1) / 2] + paid[paid.size / 2]
      expect range.shows == paid.size
      expect "{range.lowest} {range.highest}" == "{paid[0]}.00 {paid[paid.size - 1]}.00"
      expect "{range.typical + range.typical}" == "{twice_median}.00"
    }
  }
}
