// Takes out the words in a title that name no act. There are five kinds, which a bill takes out in
// this order. The first two are README.md's "remarks", which mark no extra either, so kinds.stet
// takes those out too.
//
// 1. A whole later part, if it's an offer, as in "Muse (VIP sold out)", or says that the support
//    act is off. An offer may still name a support act, a time or a notice. The other names
//    nothing, and is the only kind that notices.stet overlooks.
// 2. A caveat, such as "parking not included", wherever it stands.
// 3. A festival's asides, such as "due to weather" and "rain or shine". In any other title these
//    may be a band, so its bill keeps them as acts, and says which they are in `possible_asides`.
// 4. The credits around a part's acts: a presenter before them, or a postscript after.
// 5. A note, such as "Day 2", which is what's left between dividers if no word could be a name.
import ./names
import ./titles
import ./when

// The `subject` is the parts that say what's being sold.
pub data Segments { subject: List<Text> = [], offers: List<Text> = [] }

pub fn Segments.new(title: Str) -> Segments {
  var found = Segments {}
  for at, part in take titles.parts_of(title) {
    words: List<Text> = if at > 0 { names.words_of(part.text) } else { [] }
    if words is [.., "available"] or (part.is_bracketed and words is [.., "sold", "out"]) {
      found.offers.push(part.text)
    } else if not is_about_support(words) {
      found.subject.push(part.text)
    }
  }

  found
}

// The show goes on in "Muse (support act cancelled)".
pub fn without_support_notices(title: Str) -> Text {
  segments = titles.segments_of(title)
  [first, _, ..] = segments else return copy title
  ([first] + segments[1..].filter(each => not is_about_support(names.words_of(each)))).join(" ")
}

// Whether the words say only that the support act is off.
fn is_about_support(words: [Text]) -> Bool {
  if not words.any(word => says_off(word)) { return false }
  subject =
    words.filter(word => not says_off(word) and word is not "the" | "is" | "was" | "has" | "been")
  subject.join(" ") is "support" | "support act" | "opener" | "opening act"
}

fn says_off(word: Str) -> Bool { word is "canceled" | "cancelled" | "postponed" }

// These only say what a ticket leaves out, or who may come, wherever they stand.
const caveats: [Str; 3] = ["parking not included", "does not include parking", "no admission under"]

pub fn without_caveats(take words: List<Text>) -> List<Text> {
  for caveat in caveats {
    while names.find_phrase(words, caveat) is some(at) {
      end = at + caveat.words().count()
      has_age =
        caveat.ends_with("under") and words.get(end) is some(age) and age.bytes[0].is_digit()
      words.remove_range(at, end + Int(has_age))
    }
  }

  words
}

// `parts` has the words of each part of a title. `is_notice` means that its row says that the show
// is off or has moved, which the title itself may not.
pub fn without_festival_asides(parts: [List<Text>], is_notice: Bool) -> List<List<Text>> {
  has_reason = is_notice or parts.any(words => words.any(word => is_notice_word(word)))
  var kept = List<List<Text>>(), is_after_notice = false
  for part in parts {
    words = if has_reason { without_reason(part) } else { part[..] }
    var own = List<Text>(), at = 0
    while at < words.size {
      size = aside_size(words[at..], is_after_notice)
      if size == 0 { own.push(words[at]) }
      if is_notice_word(words[at]) { is_after_notice = true }
      at += max(size, 1)
    }

    kept.push(own)
  }

  kept
}

fn is_notice_word(word: Str) -> Bool {
  word is "canceled" | "cancelled" | "postponed" | "rescheduled" | "moved"
}

const reasons: [Str; 2] = ["due to", "because of"]

fn without_reason(words: [Text]) -> [Text] {
  words[..reasons.filter_map(reason => names.find_phrase(words, reason)).min() else words.size]
}

// How many of the first words are an aside.
fn aside_size(words: [Text], is_after_notice: Bool) -> Size {
  match words {
    ["event", next, ..] if is_notice_word(next) => 1
    ["indefinitely", ..] if is_after_notice => 1
    ["until", "further", "notice", ..] if is_after_notice => 3
    ["rain", "or", "shine", "music" | "festival" | "fest", ..] => 0  // That's the festival's name.
    ["rain", "or", "shine", ..] => 3
    else => 0
  }
}

// What comes before one of these is the presenter.
const presenting: [Str; 3] = ["presents", "present", "pres"]

// What comes after one of these is a place or a date, and not an act.
const postscripts: [Str; 12] = [
  "presented by", "moved to", "moved from", "postponed to", "postponed until", "postponed from",
  "rescheduled to", "rescheduled for", "rescheduled from", "new date", "originally", "in concert",
]

pub fn without_credits(words: [Text]) -> [Text] {
  rest = without_banner(without_presenter(words))
  ends = postscripts.filter_map(phrase => names.find_phrase(rest, phrase))
  rest[..ends.min() else rest.size]
}

// Nobody presents anything in "Past and Present".
fn without_presenter(words: [Text]) -> [Text] {
  at = words.find_last_where(word => presenting.has(word)) else return words
  if not words[..at].last_items(2).has("past") { return words[at + 1..] }
  earlier = words[..at].find_last_where(word => presenting.has(word)) else return words
  words[earlier + 1..]
}

// What follows is an act in "NEW DATE Muse", but not in "new date April 2" or "new date TBA".
fn without_banner(words: [Text]) -> [Text] {
  if words is not ["new", "date", ..] { return words }
  rest = words[2..]
  is_postscript =
    rest.first_items(3).any(word => word.bytes[0].is_digit() or word is "added" | "announced")
  if is_postscript or names.is_unannounced(rest) { words } else { rest }
}

// A name that's made only of these, of weekdays and of numbers is a note, as "Day 2" is.
const note_words =
  "early late show set performance night day doors pm am over pass passes only live"

pub fn is_note(unit: [Text]) -> Bool {
  // A number by itself is a band, such as 311, unless it's a year.
  if unit.filter(word => word != "the") is [word] and word.parse_digits(10) is not none {
    return when.is_year(word)
  }

  names.without_articles(unit)
    .all(word => note_words.words().has(word) or when.is_weekday(word) or is_number_or_time(word))
}

pub fn is_number_or_time(word: Str) -> Bool {
  word.trim_suffix("pm").trim_suffix("am").parse_digits(10) is not none
}
