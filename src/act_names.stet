// Finds given acts in a title or a list of support acts, by their whole names.
import unicode
import ./acts
import ./asides
import ./bills { Bill }
import ./names
import ./titles
import ./units { Unit, names_festival, units_of, words_in }
import ./when

// A word, or a sign by itself, from byte `start` of its text to `end`. `key` is empty if it's
// ignored.
data Token { start: Size, end: Size, key: Text }

fn tokens_of(text: Str) -> List<Token> {
  var tokens = List<Token>(), at = 0, is_in_word = false
  for c in text.chars {
    end = at + c.utf8_size()
    if is_in_word and is_in_words(c) {
      tokens[tokens.size - 1].end = end
    } else if not c.is_space() {
      tokens.push(Token { start: at, end, key: "" })
    }

    is_in_word = is_in_words(c)
    at = end
  }

  for edit token in tokens {
    token.key = names.without_articles(names.act_words_of(text[token.start..token.end])).join("")
  }

  tokens
}

fn is_in_words(c: Char) -> Bool {
  names.is_word_char(c)
    or c is '\'' | '’' | '‘' | '`' | '$' | '!'
    or unicode.is_default_ignorable(c)
}

// The N in "Guns N' Roses" is "and". A name such as "!!!" or "The The" has only its spelling.
fn key_of_run(text: Str, run: [Token]) -> Text {
  words = run.filter(token => not token.key.is_empty())
  if words.is_empty() {
    return run.map(token => text[token.start..token.end].lower_ascii()).join("")
  }

  var key = ""
  for at, word in words {
    if word.key != "n" or at == 0 or at == words.size - 1 { key.add(word.key) }
  }

  key
}

// This changes nothing in how a title is read.
fn plain(text: Str) -> Text { names.with_initials_joined(names.tidy(text)) }

// Like `names.exact_key`, but reads "Ke$ha" and "Guns N' Roses" as a bill does.
pub fn key_of(name: Str) -> Text {
  text = plain(name)
  key_of_run(text, tokens_of(text))
}

// The acts to look for. `beginnings` has every prefix of their keys, so that a search can end
// early.
pub type Roster { keys: Set<Text>, beginnings: Set<Text> }

pub fn Roster.new(keys: [Text]) -> Roster {
  beginnings =
    keys.flat_map(key => List.filled_by(key.size + 1, size => copy key.first_bytes(size)))
  Roster { keys: Set.of(keys), beginnings: Set.of(beginnings) }
}

// Returns each run of words that spells one of the names, in order, and the longer before the
// shorter.
fn Roster.runs_in(self, text: Str) -> List<Token> {
  tokens = tokens_of(text)

  // If the name is all of the text, any signs around it are its own.
  whole = Token { start: 0, end: text.size, key: key_of_run(text, tokens) }
  var found = [whole].filter(run => @keys.has(run.key))
  for first, token in tokens {
    start = token.start
    can_begin = not token.key.is_empty() or is_prefix(text[start..token.end].lower_ascii())
    var has_word = false
    for last in first..tokens.size {
      is_word = not tokens[last].key.is_empty()
      if is_word and not can_begin { break }
      if has_word and not is_word { continue }
      has_word = is_word
      key = key_of_run(text, tokens[first..=last])
      if @keys.has(key) { found.push(Token { start, end: tokens[last].end, key }) }

      // A prefix and a last N leave the key once another word follows.
      if not is_prefix(key) and not @beginnings.has(key.trim_suffix("n")) { break }
    }
  }

  found.sorted_by(run => (run.start, -run.end))
}

// It's ignored, but is replaced along with the name that it begins.
fn is_prefix(lower: Str) -> Bool { lower is "the" | "@" }

// Returns the text with each of the acts called by its `new_name`, which is given the act's key.
pub fn Roster.rename_in(self, written: Str, new_name: fn(Str) -> Text?) -> Text {
  if @keys.is_empty() { return copy written }
  text = plain(written)
  var renamed = "", done = 0
  for run in @runs_in(text) {
    if run.start < done { continue }
    name = new_name(run.key) else continue
    before = renamed + text[done..run.start]
    if is_whole_act(before, text[run.start..run.end], text[run.end..]) {
      renamed = before + name
      done = run.end
    }
  }

  if done == 0 { copy written } else { renamed + text[done..] }
}

// Returns the keys of those of the acts that headline the title.
pub fn Roster.headliners_of(self, title: Str) -> List<Text> {
  if @keys.is_empty() { return [] }
  text = plain(title)
  @runs_in(text)
    .filter(run => is_headliner(text[..run.start], text[run.start..run.end], text[run.end..]))
    .map(run => copy run.key)
}

// A name may have any words in it, as "Sleeping with Sirens" does. So to see where it stands, a
// title is read with this word in its place.
const stand_in = "qzxstandinxzq"

// Whether `name` is all of an act's name, in a title that has it between `before` and `after`.
pub fn is_whole_act(before: Str, name: Str, after: Str) -> Bool {
  all = units_of(titles.segments_of("{before}{stand_in}{after}"))
  own = all.first_where(unit => unit.words.has(stand_in)) else return false

  // Thursday is a band in "Thursday w/ Cursive", but not in "Thursday: Cursive".
  if not own.is_support
      and all.any(unit => unit != own and not unit.is_support and names_performer(unit))
      and looks_like_note(name) {
    return false
  }

  own.words.split_where(word => word == "and").any(part => {
    words = names.without_articles(part)
    words.first() == stand_in and ends_name(words[1..], after)
  })
}

// Whether such an act heads the bill, or a part of the title, as Muse does in "Summer Series:
// Muse". A festival doesn't headline its concerts.
fn is_headliner(before: Str, name: Str, after: Str) -> Bool {
  (bill, own) = (Bill("{before}{stand_in}{after}", ""), acts.act_of([stand_in]))
  is_guest = words_in(before).last() is some("featuring" | "feat" | "ft")
  is_whole_act(before, name, after)
    and (bill.has_headliner(own) or (not is_guest and bill.has_lead(own)))
    and (not Bill(name, "").is_festival
      or not units_of(titles.segments_of("{before}{name}{after}"))
        .any(unit => names_performer(unit)))
}

fn names_performer(unit: Unit) -> Bool {
  not asides.is_note(unit.words) and not names_festival(unit.words) and not unit.words.has("tour")
}

fn looks_like_note(name: Str) -> Bool {
  not names.without_articles(words_in(name)).is_empty()
    and units_of(titles.segments_of(name)).all(unit => asides.is_note(unit.words))
}

// Whether the words that follow a name, which begin the text `after` it, are no part of it.
fn ends_name(words: [Text], after: Str) -> Bool {
  first = words.first() else return true
  if words.has("tribute") or acts.group_words.words().has(first) { return false }

  // The number in "Maroon 5" is in the name, unlike those in "18+", "19:30" and "8 pm".
  if first.parse_digits(10) is not none and not when.is_year(first) {
    (_, rest) = after.cut_text(first)
    return rest?.get(0) is some('+' | ':') or words.get(1) is some("am" | "pm")
  }

  acts.is_description(first)
    or words.all(word => acts.is_suffix(word))
    or (words.size > 1 and asides.is_note(words))
    or words.any(word => word is "tour" | "release" | "anniversary")
}
