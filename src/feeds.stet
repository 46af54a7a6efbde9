// Reads a feed's CSV into listings.
import csv
import ./bills { Bill }
import ./corrections { Corrections, Wording }
import ./genres
import ./kinds { Kind }
import ./listings { Former, Listing, Showtime }
import ./names
import ./notices { Status }
import ./one_night
import ./prices { Price }
import ./sheets
import ./sittings { Sitting }
import ./titles
import ./venues { Venue }
import ./when { Dial, Stamp, Times, When }

pub data Feed { name: Text, text: Text }
pub Feed is Ordered

// The whole feed can't be used.
pub data Unreadable { feed: Text, message: Text }

// Something is wrong with one row. Either the row was skipped, or a cell of it was ignored.
pub data Problem { feed: Text, line: Size, message: Text, is_skipped: Bool }

pub data Contents { listings: List<Listing> = [], problems: List<Problem> = [] }

// A column is found by the first of its headings that the feed has.
table Column | headings: Str                                   | is_required: Bool = false {
  title      | "title,event,event name,name,artist,headliner"  | true
  venue      | "venue,venue name"                              | true
  city       | "city,venue city,town"                          | true
  date       | "date,event date,start date,datetime,starts at" | true
  time       | "time,show time,start time,doors"               | false
  doors      | "doors"                                         | false
  support    | "support,support acts,openers"                  | false
  kind       | "type,ticket type,listing type,kind"            | false
  status     | "status,event status"                           | false
  new_date   | "new date,rescheduled to,postponed to,rescheduled date" | false
  old_date   | "original date,old date,previous date,rescheduled from,postponed from" | false
  genre      | "genre,genres"                                  | false
  price      | "price,min price,price min,ticket price"        | false
  currency   | "currency"                                      | false
}

// `positions` has an item for each Column.
data Row { cells: [Text], positions: [Size?], dial: Dial }

// A cell that says "TBA" or the like reads as empty.
fn Row.get(self, column: Column) -> Str {
  cell = @as_written(column)
  if names.is_unstated(cell) { "" } else { cell }
}

fn Row.as_written(self, column: Column) -> Str {
  at = @positions[Int(column)] else return ""
  (@cells.get(at) else "").trim()
}

pub fn read(feed: Feed, fixes: Corrections? = none) -> Contents {
  claim if succeeds { one_night.are_waiting(result.listings, fixes) }

  separator = csv.guess_separator(feed.text)
  text = csv.repair(feed.text, separator, sheets.leniency)
  read_rows(feed.name, text, separator, fixes) catch csv.ParseError(e) {
    fail Unreadable { feed: feed.name, message: "{e}" }
  }
}

// How many rows became a listing, or were reported as skipped.
spec fn Contents.row_count(self) -> Int {
  @listings.size + @problems.count(each => each.is_skipped)
}

// How many rows of the CSV text have anything in them.
spec fn filled_rows(text: [u8], separator: u8) -> Int {
  csv.table_of(text, separator).count(row => not is_blank_row(row))
}

spec fn is_blank_row(row: [List<u8>]) -> Bool {
  every cell in row {
    every c in utf8_chars(cell) { is_blank_char(c) }
  }
}

fn read_rows(feed: Str, text: Str, separator: csv.Separator, fixes: Corrections?) -> Contents {
  // Each row after the header that isn't blank is a listing or is reported as skipped, and not
  // both.
  claim if succeeds {
    result.row_count()
      == csv.table_of(csv.reader(text, separator).remaining(), separator)[1..]
        .count(row => not is_blank_row(row))
  }

  claim if succeeds { one_night.are_waiting(result.listings, fixes) }

  var reader = csv.reader(text, separator)
  if not reader.next() { fail Unreadable { feed, message: "there's no header row" } }

  headings = reader.row.map(cell => names.key_of(cell))
  positions = Column.all.map(column => position_of(column, headings))
  for column in Column.all {
    if column.is_required and positions[Int(column)] is none {
      fail Unreadable { feed, message: "there's no {column.name} column" }
    }
  }

  dial = dial_of(csv.reader(text, separator), positions, headings.size)
  var contents = Contents {}
  spec total = filled_rows(reader.remaining(), separator)
  spec var rest = reader.remaining()
  while reader.next() {
    invariant rest == reader.remaining()
      and reader.separator_byte() == separator
      and not reader.is_exact()
    invariant contents.row_count() + filled_rows(rest, separator) == total
    invariant one_night.are_waiting(contents.listings, fixes)

    spec cells = csv.table_of(rest, separator)[0]
    prove reader.row.size == cells.size
      and every at in 0..cells.size { reader.row[at].bytes == cells[at] }
    prove filled_rows(rest, separator)
      == Int(not is_blank_row(cells)) + filled_rows(reader.remaining(), separator)
    spec rest = reader.remaining()
    if reader.row.all(cell => cell.is_blank()) { continue }
    row = Row { cells: reader.row, positions, dial }
    contents.add(feed, reader.line, row, headings.size, fixes)
  }

  contents
}

fn Contents.add(edit self, feed: Str, line: Size, row: Row, width: Size, fixes: Corrections?) {
  claim @row_count() == (old self).row_count() + 1
  claim if one_night.are_waiting(old @listings, fixes) { one_night.are_waiting(@listings, fixes) }

  // A usable row is never skipped, and no earlier listing is lost.
  claim (old @listings).is_prefix_of(@listings)
  claim if row.is_usable(width) {
    @listings.size == old @listings.size + 1
      and @listings[@listings.size - 1].feed == feed
      and @listings[@listings.size - 1].line == line
  }

  var ignored = List<Text>()
  listing = read_listing(feed, line, row, width, fixes, edit ignored) catch BadRow(bad) {
    @problems.push(Problem { feed, line, message: bad.message, is_skipped: true })
    return
  }

  @listings.push(listing)
  @problems.append(ignored.map(message => Problem { feed, line, message, is_skipped: false }))
}

// Whether it fits its header, and has a title, a city and a date after the calendar's first.
spec fn Row.is_usable(self, width: Size) -> Bool {
  not sheets.overflows(@cells, width)
    and not names.tidy(@get(:title)).is_empty()
    and not names.key_of(names.tidy(@get(:city)).cut(',').0).is_empty()
    and @has_date()
}

spec fn Row.has_date(self) -> Bool {
  when.parse_stamp(@get(:date)) is some(stamp) and stamp.date.plus_days(-1) is not none
}

// One time by the 24-hour clock, in any row, shows that the feed's "10:30" is in the morning.
fn dial_of(take reader: csv.Reader, positions: [Size?], width: Size) -> Dial {
  while reader.next() {
    row = Row { cells: reader.row, positions, dial: :in_12_hour_feed }
    if sheets.overflows(row.cells, width) { continue }
    if [Column.time, :doors].any(column => when.uses_24_hours(row.as_written(column))) {
      return :in_24_hour_feed
    }
  }

  :in_12_hour_feed
}

fn position_of(column: Column, headings: [Text]) -> Size? {
  try column.headings.split(',').filter_map(heading => headings.find(heading)).first()
}

// Whatever the corrections, the listing has the row's own title, is an extra just if the row's own
// words make it one, and has any mark as early or late that they give.
spec fn Row.is_kept_by(self, listing: Listing) -> Bool {
  listing.title == names.tidy(@get(:title))
    and (if kinds.kind_of(listing.title, @get(:kind), @get(:venue), false) returns kind {
      if kind.is_admission() { listing.kind.is_admission() } else { listing.kind == kind }
    })
    and if sittings.parse(listing.title) returns some(mark) { listing.sitting == mark }
}

data BadRow { message: Text }

// A cell that the listing can do without is described in `ignored`, and the rest is still used.
fn read_listing(
  feed: Str,
  line: Size,
  row: Row,
  width: Size,
  fixes: Corrections?,
  edit ignored: List<Text>,
) -> Listing {
  claim if row.is_usable(width) { succeeds }
  claim if succeeds { result.feed == feed and result.line == line }
  claim if succeeds { row.is_kept_by(result) }
  claim if succeeds and one_night.has_nights(fixes) { result.own_site() is not none }

  if sheets.overflows(row.cells, width) {
    fail BadRow { message: sheets.describe_overflow(row.cells, width) }
  }

  title = names.tidy(row.get(:title))
  if title.is_empty() { fail BadRow { message: "it has no title" } }
  city = names.tidy(row.get(:city))
  if names.key_of(city.cut(',').0).is_empty() { fail BadRow { message: "it has no city" } }

  Schedule { at, status, former } = read_schedule(title, row, edit ignored)
  var wording = Wording { title, support: row.get(:support), venue: row.as_written(:venue), city }
  venue_status = one_night.first_status(wording, fixes)
  if fixes is some(given) { wording = given.rewrite(wording) }
  bill = Bill(wording.title, wording.support, listings.is_notice(status, former))
  kind = kind_of(row, title, wording.title, bill.is_festival, at)

  // A pass is good all day, whenever its feed says that the gates open.
  is_all_day = kind == :day_pass
  Listing {
    feed,
    line,
    title,
    corrected_title: if wording.title == title { none } else { wording.title },
    bill,
    kind,
    city: wording.city,
    venue: Venue(wording.venue),
    venue_status,
    night: at.night,
    start: if is_all_day { none } else { at.start },
    doors: if is_all_day { none } else { at.doors },
    sitting: sitting_of(title, wording.title),
    status,
    listed: if is_all_day { [] } else { showtimes_of(at, former) },
    former,
    genre: genres.parse(row.get(:genre)),
    price: read_price(row, edit ignored),
  }
}

// What's an extra goes by the title as it was `written`.
fn kind_of(row: Row, written: Str, corrected: Str, is_festival: Bool, at: When) -> Kind {
  given = kinds.kind_of(written, row.get(:kind), row.get(:venue), is_festival)
  if corrected == written or not given.is_admission() { return given }
  kind = kinds.kind_of(corrected, row.get(:kind), row.get(:venue), is_festival)

  // A pass loses its time, which could join two performances. So the feed has to call it one, and
  // all that a correction can add is that it's a festival's.
  is_made_up = kind == :day_pass
    and at.start is not none
    and kinds.kind_of("Festival: {written}", row.get(:kind), row.get(:venue), true) == :festival
  if kind.is_admission() and not is_made_up { kind } else { given }
}

// If "Muse Early" and "Muse Late" lost their marks on becoming "Muse", they'd be one show.
fn sitting_of(written: Str, corrected: Str) -> Sitting? {
  given = sittings.parse(written)
  if corrected == written or given is not none { given } else { sittings.parse(corrected) }
}

fn showtimes_of(at: When, former: [Former]) -> List<Showtime> {
  given = [(at, false)] + former.filter(each => each.is_time_given).map(each => (each.at, true))
  given.filter_map(((each, is_old)) => Showtime {
    night: each.night,
    start: try each.start,
    is_old,
  })
}

data Schedule { at: When, status: Status, former: List<Former> }

fn read_schedule(title: Str, row: Row, edit ignored: List<Text>) -> Schedule {
  claim if row.has_date() { succeeds }

  bad_date = BadRow { message: "can't read the date \"{row.as_written(:date)}\"" }
  stamp = when.parse_stamp(row.get(:date)) else fail bad_date
  elsewhere = stamp.times() else times_in_title(title, row.dial)
  given = with_doors_column(read_times(row, edit ignored) else elsewhere, row)
  times = given.map(own => own.with_show(elsewhere))
  listed = when.night_of(stamp, times) else fail bad_date

  notice = notices.parse(title, row.get(:status), stamp.date)
  if notice.has_bad_date { ignored.push("can't read a date in the title or the status") }
  new_date = read_other_date(row.get(:new_date), notice.to, edit ignored)
  old_date = read_other_date(row.get(:old_date), notice.from, edit ignored)
  var at = listed
  var former: List<Former> = [Former { at: listed, is_time_given: true }]
  if new_date is some(to) { at = other_night(to, times, edit ignored) else listed }
  if old_date is some(from) and other_night(from, times, edit ignored) is some(was) {
    former.push(Former { at: was, is_time_given: from.clock is not none })
  }

  former.retain(each => each.at != at)
  is_undated = notice.is_undated or names.is_unannounced(names.words_of(row.as_written(:new_date)))
  has_new_date = new_date is not none or not (former.is_empty() or is_undated)
  status = if notice.status == :postponed and has_new_date { Status.on } else { notice.status }
  Schedule { at, status, former }
}

fn other_night(other: Stamp, own: Times?, edit ignored: List<Text>) -> When? {
  night = when.night_of(other, times_on(other, own))
  if night is none { ignored.push("can't read the date \"{other.date}\"") }
  night
}

// The listing's own times, doors and all, hold on another date unless that gives a different one.
fn times_on(other: Stamp, own: Times?) -> Times? {
  if other.clock is none or other.clock == own?.start { own } else { other.times() }
}

// The column's date is preferred to one in the title.
fn read_other_date(cell: Str, in_title: Stamp?, edit ignored: List<Text>) -> Stamp? {
  if when.parse_stamp(cell) is some(stamp) { return stamp }
  if not cell.is_empty() { ignored.push("can't read the date \"{cell}\"") }
  in_title
}

fn read_times(row: Row, edit ignored: List<Text>) -> Times? {
  cell = row.get(:time)
  if cell.is_empty() { return none }
  times = when.parse_times(cell, row.dial)
  if times is none { ignored.push("can't read the time \"{cell}\"") }
  times
}

// A column that's headed "doors" is also the time column, if the feed has no other.
fn with_doors_column(given: Times?, row: Row) -> Times? {
  cell = when.parse_times(row.get(:doors), row.dial) else return given
  doors = cell.doors else cell.start
  is_time_column = row.positions[Int(Column.doors)] == row.positions[Int(Column.time)]
  if given is some(times) and not is_time_column { return times.with_doors(doors) }
  Times { start: cell.start, doors }
}

// Finds the time in "Night Hawks (10pm show)" or "Night Hawks 19:30". It has to have a digit, since
// Midnight is a band, and can't be all of the title's first segment or look like a date.
fn times_in_title(title: Str, dial: Dial) -> Times? {
  for at, segment in titles.segments_of(title) {
    text = segment.lower_ascii().replace(".m.", "m").replace(" pm", "pm").replace(" am", "am")
    before_support = text.cut_text(" w/").0.cut_text(" with ").0
    last = time_at_end(text, at == 0) else time_at_end(before_support, at == 0) else continue

    // Only a later segment can give the doors, since "The Doors 8pm" doesn't.
    whole = if at > 0 { when.parse_times(segment, dial) } else { none }
    if (whole else when.parse_times(last, dial)) is some(times) { return times }
  }

  none
}

// Returns the last word, or the one before "show", if it looks like a time. 2PM alone is a band.
fn time_at_end(text: Str, begins_title: Bool) -> Text? {
  words = text.words().list()
  if begins_title and words.size == 1 { return none }
  word = try words.last_where(each => each is not "show" | "set" | "performance")
  if word.bytes[0].is_digit() and (word.contains(":") or word.ends_with("m")) {
    copy word
  } else {
    none
  }
}

fn read_price(row: Row, edit ignored: List<Text>) -> Price? {
  cell = row.get(:price)
  if cell.is_empty() or names.key_of(cell) == "sold out" { return none }
  price = prices.parse(cell, row.get(:currency))
  if price is none { ignored.push("can't read the price \"{cell}\"") }
  price
}
