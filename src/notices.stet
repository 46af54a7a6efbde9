// Reads what a title or a status cell says about a show that's off, or on another date.
import time { Date }
import ./names { has_any_phrase }
import ./when

// A :postponed show has no new date yet.
pub type Status = on | postponed | canceled

pub data Notice { status: Status, from: Date? = none, to: Date? = none }

const leaving = "postponed to, postponed until, rescheduled to, rescheduled for, moved to, new date"
const arriving = "postponed from, rescheduled from, moved from, originally"

// A date without a year is taken to move the show later, unless it's only this much earlier.
const max_days_sooner = 31

// `date` is the one that the listing has.
pub fn parse(title: Str, status: Str, date: Date) -> Notice {
  words = names.words_of("{title} {status}")
  to = dates_after(words, leaving, date)
    .first_where(each => time.days_between(date, each.date) >= -max_days_sooner or each.has_year)
  from = dates_after(words, arriving, date)
    .last_where(each => time.days_between(each.date, date) >= -max_days_sooner or each.has_year)
  Notice { status: status_of(words), from: from?.date, to: to?.date }
}

// "Rescheduled" by itself means that the listing already has the new date.
fn status_of(words: [Text]) -> Status {
  if has_any_phrase(words, "canceled, cancelled, eventcancelled") { return :canceled }
  is_off = has_any_phrase(words, "postponed, eventpostponed, rescheduled to, to be rescheduled")
  if is_off and not names.has_phrase(words, "postponed from") { :postponed } else { :on }
}

data Guess { date: Date, has_year: Bool }

// Returns the date that follows one of the phrases. If it has no year, it's returned in each of the
// three years around `near`.
fn dates_after(words: [Text], phrases: Str, near: Date) -> List<Guess> {
  for phrase in phrases.split(',') {
    at = names.find_phrase(words, phrase.trim()) else continue
    after = words[at + phrase.words().count()..]
    rest = after[Int(after.first() is some(word) and when.is_weekday(word))..]
    if when.date_of_words(rest.first_items(3)) is some(date) {
      return [Guess { date, has_year: true }]
    }

    years = [near.year - 1, near.year, near.year + 1]
    dates = years.filter_map(year => when.date_of_words(rest.first_items(2) + ["{year}"]))
    if not dates.is_empty() { return dates.map(date => Guess { date, has_year: false }) }
  }

  []
}
