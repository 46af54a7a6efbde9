// Compares names as people spell them, whatever their case, accents, punctuation and small typos.
import text_search
import unicode

// A shorter word is too often one letter away from another real name, as Muse is from Mute.
const min_word_for_typo = 5
const min_joined_for_typo = 8

// Returns the words of a text, in lower case and without accents. Apostrophes are dropped, so that
// "Joe's" is "joes", "V.I.P." is "vip", and "&" is "and".
pub fn words_of(text: Str) -> List<Text> {
  var spaced = ""
  for c in folded(text).chars {
    if c == '&' {
      spaced.add(" and ")
    } else if is_word_char(c) {
      spaced.push_char(c)
    } else if c is not '\'' | '`' and not unicode.is_default_ignorable(c) {
      spaced.push(' ')
    }
  }

  var words = List<Text>()
  for word in spaced.words() { words.push(word) }
  words
}

fn folded(text: Str) -> Text {
  if text.has('.') { text_search.fold(with_initials_joined(text)) } else { text_search.fold(text) }
}

// Joins the letters of "N.W.A" and "W. C. Clark", but not those of "w. K. Flay".
pub fn with_initials_joined(text: Str) -> Text {
  chars = text.char_list()
  var joined = ""
  for at, c in chars {
    is_tight = c == '.' and is_initial_at(chars, at - 1) and is_initial_at(chars, at + 1)
    is_spaced = begins_spaced_initials(chars, at - 1) or begins_spaced_initials(chars, at - 2)
    if not is_tight and not is_spaced { joined.push_char(c) }
  }

  joined
}

fn begins_spaced_initials(chars: [Char], at: Int) -> Bool {
  is_initial_at(chars, at)
    and chars[at..] is [first, '.', ' ', second, '.', ..]
    and unicode.is_letter(second)
    and (first is 'a'..='z') == (second is 'a'..='z')
}

fn is_initial_at(chars: [Char], at: Int) -> Bool {
  is_letter_at(chars, at) and not is_letter_at(chars, at - 1) and not is_letter_at(chars, at + 1)
}

// Like `words_of`, but reads the signs in "Ke$ha" and "P!nk" as the letters that they stand for.
pub fn act_words_of(text: Str) -> List<Text> {
  if not text.has('$') and not text.has('!') { return words_of(text) }
  var chars = folded(text).char_list()

  // Going each way reaches all of a run, as in "Bada$$". The one in "US$20" is a price's.
  for at in 0..chars.size {
    is_price = chars.get(at + 1) is some(next) and next.is_digit()
    if chars[at] == '$' and is_letter_at(chars, at - 1) and not is_price { chars[at] = 's' }
  }

  for at in reverse 0..chars.size {
    if chars[at] == '$' and is_letter_at(chars, at + 1) { chars[at] = 's' }
  }

  var spelled = ""
  for at, c in chars {
    is_i = c == '!' and is_letter_at(chars, at - 1) and is_letter_at(chars, at + 1)
    spelled.push_char(if is_i { 'i' } else { c })
  }

  words_of(spelled)
}

fn is_letter_at(chars: [Char], at: Int) -> Bool {
  chars.get(at) is some(c) and unicode.is_letter(c)
}

// Many scripts write their vowels as marks, which aren't letters.
pub fn is_word_char(c: Char) -> Bool {
  unicode.is_letter(c) or unicode.is_digit(c) or unicode.category(c).label.starts_with("M")
}

pub fn without_articles(words: [Text]) -> List<Text> {
  words.filter(word => word is not "the" | "and")
}

// Returns one spelling for all the ways to punctuate a text.
pub fn key_of(text: Str) -> Text { words_of(text).join(" ") }

// Returns one spelling for a name, whatever its case, accents, punctuation and "the". Spaces and
// "and" count as punctuation, since "Hi-Fi" is "Hi Fi" and "&" is "and".
pub fn exact_key(name: Str) -> Text {
  key = without_articles(words_of(name)).join("")
  if key.is_empty() { tidy(name).lower_ascii() } else { key }
}

// Returns a text on one line, with single spaces between its words.
pub fn tidy(text: Str) -> Text { unicode.words(text).join(" ") }

pub const unannounced = "tba, tbc, tbd, to be announced, to be confirmed, to be determined"

// Whether the words begin with "TBA" or the like.
pub fn is_unannounced(words: [Text]) -> Bool {
  unannounced.split(',').any(phrase => find_phrase(words, phrase.trim()) == 0)
}

// Whether a cell is blank, or only says that it isn't known.
pub fn is_unstated(cell: Str) -> Bool {
  tidy(cell).lower_ascii() is "" | "-" | "?" | "n/a" | "null" | "tba" | "tbc" | "tbd" | "unknown"
}

// Returns where a phrase, which is given as a key, first stands among the words.
pub fn find_phrase(words: [Text], phrase: Str) -> Size? {
  for start, word in words {
    if phrase.starts_with(word) and starts_with_phrase(words[start..], phrase) { return start }
  }

  none
}

fn starts_with_phrase(words: [Text], phrase: Str) -> Bool {
  for at, word in phrase.words() {
    if words.get(at) != word { return false }
  }

  true
}

pub fn has_phrase(words: [Text], phrase: Str) -> Bool { find_phrase(words, phrase) is not none }

// `phrases` has commas between them.
pub fn has_any_phrase(words: [Text], phrases: Str) -> Bool {
  phrases.split(',').any(phrase => has_phrase(words, phrase.trim()))
}

pub fn is_same_word(a: Str, b: Str) -> Bool { a == b or is_typo(a, b, min_word_for_typo) }

// `joined` is the words with nothing between them.
pub type Name { pub readonly words: List<Text>, pub readonly joined: Text }
pub Name is Ordered

pub fn Name.new(take words: List<Text>) -> Name { Name { joined: words.join(""), words } }

// Whether the two are spellings of one name, as "Nighthawks" and "Night Hawks" are.
pub fn Name.is_same(self, other: Name) -> Bool {
  if @joined == other.joined { return true }
  if @words.size == other.words.size and is_same_word_by_word(@words, other.words) { return true }
  is_typo(@joined, other.joined, min_joined_for_typo)
    and tiny_words(@words) == tiny_words(other.words)
}

// Whether a name of so many words and bytes could be the same. A character has up to four bytes.
pub fn Name.could_be(self, words: Int, bytes: Int) -> Bool {
  words == @words.size or (bytes - @joined.size).abs() <= 4
}

// Whether it's too long to be a spelling of the other, which has at most one slip in each word.
pub fn Name.is_longer_than(self, other: Name) -> Bool {
  @joined.size > other.joined.size + 4 * other.words.size
}

// Two spellings of a name have one of these in common, even if one goes on with more words. A word
// with a typo has at least four characters, so a name's first four have at most one slip.
pub fn Name.beginnings(self) -> List<Text> {
  size = min_word_for_typo - 1
  var found = List<Text>(), so_far = ""
  for word in @words {
    so_far.add(word)
    if so_far.char_count() >= size {
      chars = so_far.char_list()[..size].map(c => "{c}")
      return found + List.filled_by(size, at => (chars[..at] + chars[at + 1..]).join(""))
    }

    found.push(so_far)
  }

  found
}

// The B in "Ensemble B" and the II in "Part II" aren't slips of the finger.
fn tiny_words(words: [Text]) -> List<Text> { words.filter(word => word.size <= 2) }

fn is_same_word_by_word(a: [Text], b: [Text]) -> Bool {
  for at, word in a {
    if not is_same_word(word, b[at]) { return false }
  }

  true
}

// Numbers are never typos, since Symphony 5 isn't Symphony 9. Every two venues of a night are
// compared, so the cheap tests come first.
fn is_typo(a: Str, b: Str, min_chars: Int) -> Bool {
  (here, there) = differing_parts(a.bytes, b.bytes)
  could_be_slip(here)
    and could_be_slip(there)
    and max(a.char_count(), b.char_count()) >= min_chars
    and is_one_slip(a.char_list(), b.char_list())
}

// Whether at most one character was added, dropped or changed, or two neighbors were swapped.
fn is_one_slip(a: [Char], b: [Char]) -> Bool {
  (here, there) = differing_parts(a, b)
  (here.size <= 1 and there.size <= 1) or (here is [x, y] and there is [p, q] and x == q and y == p)
}

// Returns what's left of each, without the start and the end that they share.
fn differing_parts<T: Equal>(a: [T], b: [T]) -> ([T], [T]) {
  shorter = min(a.size, b.size)
  var start = 0, end = 0
  while start < shorter and a[start] == b[start] { start += 1 }
  while start + end < shorter and a[a.size - 1 - end] == b[b.size - 1 - end] { end += 1 }
  (a[start..a.size - end], b[start..b.size - end])
}

// One slip touches at most two characters, each of up to four bytes.
fn could_be_slip(part: [u8]) -> Bool {
  part.size <= (if part.is_ascii() { 2 } else { 8 }) and not part.any(byte => byte.is_digit())
}

// Returns the commonest text. A tie goes to one that's in neither capitals nor lower case alone,
// and then to the alphabet, so the order of the texts doesn't matter.
pub fn commonest(texts: [Text]) -> Text? {
  var counts = Map<Text, Int>()
  for text in texts { counts.increment(text) }
  ranked = counts.map((text, count) => (-count, is_one_case(text), copy text))
  (try ranked.min()).2
}

fn is_one_case(text: Str) -> Bool { text == text.upper_ascii() or text == text.lower_ascii() }
