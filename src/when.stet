// Reads dates and times as feeds write them. All of them are local to the venue.
import time { Date }
import ./names
import ./time_labels { Labeled, filler }

const minutes_per_day = 24 * 60

// A show that starts before five in the morning belongs to the night before.
const dawn = 5 * 60

// When a show starts, in minutes since its date began. Half past midnight is 24:30.
pub type Minute = Int where dawn <= it < minutes_per_day + dawn

// A time on the clock, in minutes since midnight.
pub type ClockTime = Int where 0 <= it < minutes_per_day

// Where a time was found. If it has no am or pm and no leading zero, an hour from 1 up to
// `last_evening_hour` is in the evening.
pub table Dial    | last_evening_hour: Int {
  in_date         | 0
  in_24_hour_feed | 9
  in_12_hour_feed | 11
}

// `doors` is before `start`, or equal to it if the doors are all that's known.
pub data When { night: Date, start: Minute?, doors: Minute? = none }

// What's in a cell for a time. Its `doors` are like a When's.
pub data Times { start: ClockTime, doors: ClockTime? = none }

// Adds the doors to a show's time, unless they don't open before it.
pub fn Times.with_doors(self, doors: ClockTime?) -> Times {
  is_before = doors is some(clock) and minute_of_night(clock) < minute_of_night(@start)
  if is_before { Times { start: @start, doors } } else { self }
}

// Where only the doors are known, takes a later time from `other` as the show's.
pub fn Times.with_show(self, other: Times?) -> Times {
  show = other else return self
  both = Times { start: show.start }.with_doors(@doors)
  if @doors == @start and show.doors != show.start and both.doors is not none { both } else { self }
}

// What's in a cell for a date, which may have a time too.
pub data Stamp { date: Date, clock: ClockTime? }

pub fn Stamp.times(self) -> Times? { Times { start: try @clock } }

// Returns the night that a date and a time fall in, or none if that's before the calendar begins.
// Midnight itself is taken to end its date, as it does on a poster. If the doors open before
// midnight the date is theirs, unless it's stamped with a time after midnight.
pub fn night_of(stamp: Stamp, times: Times?) -> When? {
  date = stamp.date
  Times { start, doors } = times else return When { night: date, start: none }
  is_doors_date = doors is some(opens) and opens >= dawn and (stamp.clock else opens) >= dawn
  night = if 0 < start < dawn and not is_doors_date { try date.plus_days(-1) } else { date }
  When { night, start: minute_of_night(start), doors: doors.map(clock => minute_of_night(clock)) }
}

fn minute_of_night(clock: ClockTime) -> Minute {
  if clock < dawn { clock + minutes_per_day } else { clock }
}

pub fn clock_text(start: Minute) -> Text {
  "{(start / 60 % 24).zero_pad(2)}:{(start % 60).zero_pad(2)}"
}

// Reads a date such as "2027-03-05", "Fri, March 5th, 2027" or "2027-03-05T20:00:00-06:00".
// It refuses 03/05/2027, which is in March or in May, and a time in UTC, whose night isn't known.
pub fn parse_stamp(text: Str) -> Stamp? {
  if date_of_words(names.words_of(text)) is some(date) { return Stamp { date, clock: none } }

  date = try Date.parse(try text.bytes.slice(0, 10))
  rest = text[10..]
  with_offset = try (rest.strip_prefix("T") else rest.strip_prefix(" "))
  clock = try parse_one_clock(with_offset.cut('+').0.cut('-').0, :in_date)

  // Databases pad a date that has no time with 00:00.
  Stamp { date, clock: if clock == 0 { none } else { clock } }
}

// Reads a date's year, month and day from words as `names.words_of` returns them.
pub fn date_of_words(words: [Text]) -> Date? {
  starts_with_weekday = words.first() is some(word) and is_weekday(word)
  [a, b, c] = words[Int(starts_with_weekday)..] else return none
  if a.size == 4 and a.parse_digits(10) is some(year) {
    return Date.of(year, try b.parse_digits(10), try c.parse_digits(10))
  }

  if c.size != 4 { return none }
  year = try c.parse_digits(10)
  if month_of(a) is some(month) { return Date.of(year, month, try day_of(b)) }
  Date.of(year, try month_of(b), try day_of(a))
}

const weekdays: [Str; 7] = [
  "monday", "tuesday", "wednesday", "thursday", "friday", "saturday", "sunday",
]

pub fn is_weekday(word: Str) -> Bool { weekdays.any(name => abbreviates(word, name)) }

pub fn month_of(word: Str) -> Int? {
  1 + (try time.month_names.find_where(name => abbreviates(word, name.lower_ascii())))
}

pub fn is_year(word: Str) -> Bool {
  word.parse_digits(10) is some(number) and 2000 <= number < 2100
}

fn abbreviates(word: Str, name: Str) -> Bool { word.size >= 3 and name.starts_with(word) }

fn day_of(word: Str) -> Int? {
  word.trim_suffix("st").trim_suffix("nd").trim_suffix("rd").trim_suffix("th").parse_digits(10)
}

// Reads a cell such as "20:00", "8pm" or "Doors 7 PM / Show 8 PM".
pub fn parse_times(text: Str, dial: Dial) -> Times? {
  Labeled { show, doors } = Labeled(text)
  start = try parse_start(show, dial)
  opens = match doors {
    :unsaid => return Times { start }
    :only => return Times { start, doors: start }
    :first_in(part) => copy clock_words(part).first()
    :last_in(part) => copy clock_words(part).last()
  }

  Times { start }.with_doors(parse_one_clock(opens else "", dial))
}

// Reads one time in lower case, or the start of a range.
fn parse_start(lower: Str, dial: Dial) -> ClockTime? {
  range = lower.replace("–", "-")
  (first, last) = range.cut('-')
  start = first.trim_chars(filler).trim_prefix("at")
  guess = try parse_one_clock(start, dial)
  end_text = last else return guess
  if start.contains("m") or not end_text.contains("m") { return guess }

  // The end of "9:00 - 11:30am" leaves nothing to guess, as it's at most twelve hours later.
  end = parse_one_clock(end_text.trim_chars(filler), dial) else return guess
  morning = parse_one_clock("{start}am", dial) else return guess
  if morning < end <= morning + 12 * 60 { morning } else { morning + 12 * 60 }
}

// Whether a cell has an hour from 13 to 23, or a leading zero, with no am or pm.
pub fn uses_24_hours(cell: Str) -> Bool {
  clock_words(names.tidy(cell).lower_ascii()).any(
    word => not word.ends_with("m")
      and (word.starts_with("0")
        or parse_one_clock(word, :in_date) is some(clock) and clock >= 13 * 60)
  )
}

// Returns the words of a text in lower case that are times, each with its am or pm.
fn clock_words(lower: Str) -> List<Text> {
  joined = lower.replace(".m", "m").replace(" am", "am").replace(" pm", "pm").replace("–", "-")
  joined.split_in(between_clocks)
    .map(word => copy word[word.find_in(digit) else 0..].trim_suffix("."))
    .filter(word => parse_one_clock(word, :in_date) is not none)
}

const between_clocks = ascii_set(" ,;/|&()[]-")
const digit = ascii_set_where(c => c.is_digit())

fn parse_one_clock(text: Str, dial: Dial) -> ClockTime? {
  compact = text.lower_ascii().replace(" ", "").replace(".m.", "m").replace(".m", "m")
  if compact == "noon" { return 12 * 60 }
  if compact == "midnight" or compact == "24:00" { return 0 }

  is_pm = compact.ends_with("pm")
  has_half = is_pm or compact.ends_with("am")
  digits = compact.trim_suffix("pm").trim_suffix("am").replace(".", ":").replace("h", ":")
  (hour_digits, rest) = digits.cut(':')
  hour = try hour_digits.parse_digits(10)
  minute = try minute_of(rest else "")
  if has_half {
    if not (1 <= hour <= 12) { return none }
    return (hour % 12 + if is_pm { 12 } else { 0 }) * 60 + minute
  }

  if rest is none or hour > 23 { return none }

  // A concert at "8:00" is in the evening, and one at "08:00" or "8h00" is in the morning.
  is_morning = hour_digits.starts_with("0") or (hour < 10 and compact.contains("h"))
  is_evening = not is_morning and hour <= dial.last_evening_hour
  (hour + if is_evening { 12 } else { 0 }) * 60 + minute
}

type MinuteOfHour = Int where 0 <= it < 60

// Reads what follows the hour, and ignores any seconds.
fn minute_of(text: Str) -> MinuteOfHour? {
  if text.is_empty() { return 0 }
  digits = text.cut(':').0
  if digits.size != 2 or not text.bytes.all(byte => byte.is_digit() or byte == ':') { return none }
  MinuteOfHour.of(try digits.parse_digits(10))
}
