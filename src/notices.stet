// Reads what a title or a status cell says about a show that's off, or on another date.
import time { Date }
import ./asides
import ./names { has_any_phrase }
import ./when { Stamp }

// A :postponed show has no new date yet.
pub type Status = on | postponed | canceled

// `is_undated` means that it says that the new date isn't known yet.
pub data Notice { status: Status, from: Stamp?, to: Stamp?, is_undated: Bool, has_bad_date: Bool }

const leaving = """
  postponed to, postponed until, postponed till, rescheduled to, rescheduled for, moved to, new date
  """

const arriving =
  "postponed from, rescheduled from, moved from, originally, originally scheduled for"

// A date without a year is taken to move the show later, unless it's only this much earlier.
const max_days_sooner = 31

// `date` is the one that the listing has.
pub fn parse(title: Str, status: Str, date: Date) -> Notice {
  text = "{asides.without_support_notices(title)} {status}"
  words = names.words_of(text)
  origins = words_after(words, arriving)
  targets = words_after(words, leaving) + origins.filter_map(origin => after_origin(origin))
  to = targets
    .flat_map(target => guesses_of(target, date))
    .first_where(each => time.days_between(date, each.at.date) >= -max_days_sooner or each.has_year)
  from = origins
    .flat_map(origin => guesses_of(origin, date).reversed())
    .first_where(each => time.days_between(each.at.date, date) >= -max_days_sooner or each.has_year)
  is_undated = to is none and awaits_date(words)

  // "Postponed from" another date means that the listing already has the new one.
  has_arrived = names.has_phrase(words, "postponed from") and from?.at.date != date
  Notice {
    status: status_of(words, is_undated, has_arrived),
    from: from?.at,
    to: to?.at,
    is_undated,
    has_bad_date: (origins + targets).any(
      rest => looks_like_date(rest, text) and guesses_of(rest, date).is_empty()
    ),
  }
}

// "Rescheduled" by itself means that the listing already has the new date.
fn status_of(words: [Text], is_undated: Bool, has_arrived: Bool) -> Status {
  if has_any_phrase(words, "canceled, cancelled, eventcancelled") { return :canceled }
  is_off = has_any_phrase(words, "postponed, eventpostponed, rescheduled to, to be rescheduled")
  if is_undated or (is_off and not has_arrived) { :postponed } else { :on }
}

fn awaits_date(words: [Text]) -> Bool {
  words_after(words, "new date, a date").any(rest => names.is_unannounced(rest))
}

// Returns what follows each of the phrases that's there, without the small words around a date.
fn words_after(words: [Text], phrases: Str) -> List<List<Text>> {
  phrases.split(',').filter_map(phrase => {
    at = try names.find_phrase(words, phrase.trim())
    words[at + phrase.words().count()..].filter(
      word => word is not "the" | "of" | "is" and not when.is_weekday(word)
    )
  })
}

// Returns the second date's words in "March 5, 2027 to April 2".
fn after_origin(origin: [Text]) -> List<Text>? {
  at = try origin.first_items(4).find_where(word => word is "to" | "until")
  copy origin[at + 1..]
}

data Guess { at: Stamp, has_year: Bool }

// Returns the date that the words begin with. If it has no year, it's returned in each of the three
// years around `near`.
fn guesses_of(words: [Text], near: Date) -> List<Guess> {
  if when.date_of_words(words.first_items(3)) is some(date) {
    return [Guess { at: stamp_of(date, words[3..]), has_year: true }]
  }

  [near.year - 1, near.year, near.year + 1]
    .filter_map(year => when.date_of_words(words.first_items(2) + ["{year}"]))
    .map(date => Guess { at: stamp_of(date, words[2..]), has_year: false })
}

// The words `after` a date may give it a time, as in "at 10:30 pm".
fn stamp_of(date: Date, after: [Text]) -> Stamp {
  clock = match after {
    ["at", hour, minute, "am" | "pm", ..] => "{hour}:{minute}{after[3]}"
    ["at", hour, "am" | "pm", ..] => "{hour}{after[2]}"
    ["at", hour, ..] if hour.ends_with("m") => "{hour}"
    ["at", hour, minute, ..] if minute.ends_with("m") => "{hour}:{minute}"
    else => ""
  }

  Stamp { date, clock: when.parse_times(clock, :in_date)?.start }
}

// Whether words from `text` begin as "April 31" or "4/2" does. "9:30 Club" doesn't.
fn looks_like_date(words: [Text], text: Str) -> Bool {
  [a, b, ..] = words else return false
  match (a.bytes[0].is_digit(), b.bytes[0].is_digit()) {
    (true, true) => ["/", "-", "."].any(mark => text.contains("{a}{mark}{b}"))
    (true, false) => when.month_of(b) is not none
    (false, true) => when.month_of(a) is not none
    (false, false) => false
  }
}
