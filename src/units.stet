// Cuts a title's parts into units, at the words that stand between acts.
import ./asides
import ./names

// A run of words that may name an act.
pub data Unit { words: List<Text>, begins_segment: Bool, is_support: Bool }

// These stand between acts or beside them. A phrase comes before any that's a part of it.
const dividers = """
  an evening with, a night with, with, w, featuring, feat, ft, plus, supporting, opening for, vs,
  very special guests, very special guest, special guests, special guest, support from, support,
  guests, friends, tba, sold out, all ages, general admission, ga, tickets, ticket, canceled,
  cancelled, postponed, rescheduled, early show, late show, early set, late set, first set,
  second set, 1st set, 2nd set, first show, second show, 1st show, 2nd show,
  early performance, late performance, matinee, single day, 1 day,
  one day, day pass, day ticket
  """

const divider_phrases: List<List<Text>> =
  dividers.split(',').map(phrase => phrase.words().map(word => copy word))

// The dividers that bill the next name as support, even across a colon.
const support_dividers: [Str; 10] = [
  "with",
  "w",
  "plus",
  "very special guests",
  "very special guest",
  "special guests",
  "special guest",
  "support from",
  "support",
  "guests",
]

pub fn units_of(segments: [Text]) -> List<Unit> {
  units_in(segments, segments.map(segment => words_in(segment)))
}

// `parts` has the words to read for each segment.
pub fn units_in(segments: [Text], parts: [List<Text>]) -> List<Unit> {
  var units = List<Unit>(), is_support = false
  for at, segment in segments {
    first = units.size
    if first > 0 and segment.starts_with("+") { is_support = true }
    for run in split_at_dividers(headliner_first(asides.without_credits(parts[at]))) {
      words = with_n_as_and(without_place(run.words))
      if not names.without_articles(words).is_empty() {
        units.push(Unit { words, begins_segment: units.size == first, is_support })
        is_support = false
      }

      if support_dividers.has(run.divider) { is_support = true }
    }
  }

  units
}

// Commas and the like become "and".
pub fn words_in(segment: Str) -> List<Text> {
  var text = segment.replace("w/", " with ").replace("W/", " with ").replace("@", " at ")
  for mark in ["+", ",", "/", ";"] { text = text.replace(mark, " and ") }
  asides.without_caveats(names.act_words_of(text))
}

// Turns a support act's "Luna Vega opening for Muse" around.
fn headliner_first(words: [Text]) -> List<Text> {
  at = names.find_phrase(words, "opening for") else words.find("supporting") else return copy words
  words[at..] + ["with"] + words[..at]
}

// Some words, and the divider that ends them, if any.
data Run { words: List<Text>, divider: Text = "" }

fn split_at_dividers(words: [Text]) -> List<Run> {
  var runs = List<Run>(), start = 0, at = 0
  while at < words.size {
    rest = words[at..]
    if divider_phrases.first_where(each => rest.first_items(each.size) == each[..])
        is some(phrase) {
      runs.push(Run { words: words[start..at], divider: phrase.join(" ") })
      at += phrase.size
      start = at
    } else {
      at += 1
    }
  }

  runs.push(Run { words: words[start..] })
  runs
}

// Drops the end of "Muse at the Forum" or "Muse live in Austin", but keeps "At the Gates".
fn without_place(unit: [Text]) -> List<Text> {
  if unit.is_empty() { return [] }
  kept = unit[1..].find_where(word => word is "at" | "live") else unit.size - 1
  copy unit[..kept + 1]
}

// The N in "Guns N' Roses" is "and", but the one in "Muse, N Sync" begins a name.
pub fn with_n_as_and(take unit: List<Text>) -> List<Text> {
  for at in 1..unit.size - 1 {
    if unit[at] == "n" and unit[at - 1] != "and" and unit[at + 1] != "and" { unit[at] = "and" }
  }

  unit
}

// The Budapest Festival Orchestra is an act.
pub fn names_festival(words: [Text]) -> Bool {
  at = words.find_where(word => word is "festival" | "fest") else return false
  not ensembles.words().has(words.get(at + 1) else "")
}

const ensembles = "orchestra chamber symphony chorus choir singers strings ensemble"
