// Builds the feeds for the tests of the rules, and describes what comes of them.
//
// A test names its columns as a feed heads them, as in "feed | title | time=8pm | date", and writes
// each row the same way, as in "a | Muse". A row may leave out its last cells, which are then what
// follows the "=", or else the usual ones. A date may be just a day of March, as in "05 22:00".
import ./calendar { Period }
import ./correction_file { Correction }
import ./feeds { Feed }
import ./listings { Listing }
import ./market { Market }
import ./names
import ./show_list
import ./shows { Show }
import ./survey
import ./when

// These are a feed's required columns.
const usual: Map<Text, Text> =
  Map.of_pairs([("title", "Muse"), ("venue", "Mohawk"), ("city", "Austin"), ("date", "05")])

fn cells_of(row: Str) -> List<Text> { row.split('|').map(cell => copy cell.trim()) }

// Returns each heading, and the cell for a row that leaves it out.
fn columns_of(columns: Str) -> List<(Text, Text)> {
  named: List<(Text, Text)> = cells_of(columns).map(column => {
    (heading, given) = column.cut('=')
    (copy heading, if given is some(cell) { copy cell } else { copy (usual.get(heading) else "") })
  })

  others = usual.map((heading, cell) => (copy heading, copy cell))
  named + others.filter(((heading, _)) => not named.any(column => column.0 == heading))
}

fn line_of(columns: [(Text, Text)], cells: [Text]) -> Text {
  written = List.filled_by(columns.size, at => {
    (heading, left_out) = columns[at]
    cell = cells.get(at) else left_out
    is_day = heading.ends_with("date") and not cell.is_empty() and not cell.has('-')
    if is_day { "\"2027-03-{cell}\"" } else { "\"{cell}\"" }
  })

  written.join(",")
}

// Takes each row as its cells. If the first column is "feed", another feed's row leaves a blank
// line, so that a listing's line tells which of all the rows it is.
pub fn feed_of(name: Str, columns: Str, rows: [List<Text>]) -> Feed {
  all = columns_of(columns)
  lines = rows.map(row => if all[0].0 != "feed" or row[0] == name { line_of(all, row) } else { "" })
  Feed { name, text: "{all.map(column => copy column.0).join(",")}\n{lines.join("\n")}" }
}

// Unless the first column is "feed", each row has a feed to itself.
pub fn feeds_of(columns: Str, rows: [Text]) -> List<Feed> {
  if not columns.starts_with("feed") {
    return feeds_of("feed | {columns}", List.filled_by(rows.size, at => "{at} | {rows[at]}"))
  }

  cells = rows.map(row => cells_of(row))
  Set.of(cells.map(row => copy row[0])).keys().map(name => feed_of(name, columns, cells))
}

// The feeds that drawn rows come from.
pub type Source = venue | promoter | band

// Each row's first cell is its source's name. A source that has no rows still has a feed.
pub fn feeds_by_source(columns: Str, rows: [List<Text>]) -> List<Feed> {
  Source.all.map(source => feed_of(source.name, columns, rows))
}

pub type HalfHour = Int where 0 <= it <= 7

// What a time cell says about the doors. With :before, they open so many half hours earlier.
pub type Doors = unsaid | only | before(HalfHour)

// Writes a time that's so many half hours after 19:00.
pub fn time_cell(start: Int, doors: Doors) -> Text {
  time = when.clock_text(19 * 60 + 30 * start)
  match doors {
    :unsaid => time
    :only => "Doors {time}"
    :before(wait) => "Doors {time_cell(start - wait, :unsaid)} / Show {time}"
  }
}

// Takes the rows of a file of corrections, with bars for its line breaks.
pub fn corrections_of(fixes: Str) -> List<Correction> {
  correction_file.read("kind,name,for,city,night\n{fixes.replace("|", "\n")}")
}

pub fn market_of(columns: Str, rows: [Text], fixes: Str = "") -> Market {
  survey.of(feeds_of(columns, rows), corrections_of(fixes)).market
}

pub fn shows_of(columns: Str, rows: [Text]) -> List<Show> { market_of(columns, rows).shows }

pub fn counted_in(market: Market) -> List<Show> { market.shows.filter(show => show.status == :on) }

// Returns the listings of its shows and those that are set aside, in the order of their rows.
pub fn listings_in(market: Market) -> List<Listing> {
  set_aside = market.set_aside.map(each => copy each.listing)
  (market.shows.flat_map(show => show.listings) + set_aside).sorted_by(listing => listing.line)
}

// Writes each show's rows, night and status, as in "1+3 5 on, 2 2027-04-02 canceled".
pub fn outline_of(columns: Str, rows: [Text]) -> Text {
  shows_of(columns, rows)
    .map(show => "{numbers_of(show.listings)} {day_of(show)} {show.status.name}")
    .sorted()
    .join(", ")
}

// Returns what `--format shows` prints.
pub fn printed_shows(given: [Feed]) -> Text {
  show_list.write(calendar.entries_of(survey.of(given).market.shows, Period {}))
}

// Writes the show's day of March, or else its whole date.
pub fn day_of(show: Show) -> Text {
  night = show.night()
  if night.year == 2027 and night.month == 3 { "{night.day}" } else { "{night}" }
}

pub fn time_of(show: Show) -> Text { show.start().map(start => when.clock_text(start)) else "-" }

// Returns the position of the listing's row, from 0.
pub fn position_of(listing: Listing) -> Int { listing.line - 2 }

// Writes the numbers of the listings' rows, from 1, as in "1+3".
pub fn numbers_of(listings: [Listing]) -> Text {
  listings.map(listing => position_of(listing) + 1).sorted().map(number => "{number}").join("+")
}

// Reads the rows, in order, for a test of just one of the later steps.
pub fn night_of(rows: [Text]) -> List<Listing> {
  given = feeds_of("feed | title | time | venue", rows)
  listings = given.flat_map(feed => feeds.read(feed).listings)
  if listings.size != rows.size { panic("a bad sample") }
  listings.sorted_by(listing => listing.line)
}

const readme: [u8] = embed "../README.md"

// Returns the words that README.md lists after a label in bold.
pub fn words_in_readme(label: Str) -> List<Text> {
  text = names.tidy(readme.utf8_lossy())
  after = text.cut_text("**{label}:**").1 else panic("README.md has that label")
  after.cut('.').0.split(',').map(word => copy word.trim())
}
