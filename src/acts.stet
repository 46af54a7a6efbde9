// Reads a unit of a title as one act or several, and decides whether two acts are the same.
import ./asides
import ./names { Name }
import ./units { Unit }
import ./when

// `runs_on` means that the name seems to run on into something else, as in "Muse Drones Tour".
pub data Act { name: Name, runs_on: Bool }
pub Act is Ordered

// Feeds add these to the end of a name, or leave them off.
const suffixes = "live tour world {group_words} pass passes only"
pub const group_words = "band trio quartet quintet music festival fest"

// These are seldom in an act's own name.
const descriptions = "{show_words} early late in x pm"
pub const show_words = "tour concert show release anniversary acoustic seats seated"

// Returns the whole unit as one act, and then each of its parts as another.
pub fn readings_of(unit: Unit) -> List<Act> {
  parts = unit.words.split_where(word => word == "and").filter(part => not asides.is_note(part))
  var acts: List<Act> = [act_of(unit.words)]
  for part in parts { acts.push_unique(act_of(part)) }
  acts
}

// Returns the readings that could head a bill: the whole unit, and its first part.
pub fn heads_of(unit: Unit) -> List<Act> {
  var heads = readings_of(unit)
  heads.truncate(2)
  heads
}

pub fn act_of(unit: [Text]) -> Act {
  var words = names.without_articles(unit)
  while words.size > 1 and is_suffix(words[words.size - 1]) { words.truncate(words.size - 1) }
  Act { name: Name(words), runs_on: unit.any(word => is_description(word)) }
}

pub fn is_description(word: Str) -> Bool {
  descriptions.words().has(word) or asides.is_number_or_time(word)
}

pub fn is_suffix(word: Str) -> Bool {
  when.is_year(word) or suffixes.words().has(word) or when.is_weekday(word)
}

pub fn Act.is_same(self, other: Act) -> Bool {
  @name.is_same(other.name) or @is_short_for(other) or other.is_short_for(self)
}

// "Ana Ruiz" is short for "Ana Ruiz Experience", but "Low" isn't for "Low Cut Connie".
pub fn Act.is_short_for(self, longer: Act) -> Bool {
  if @name.words.size < 2 and not longer.runs_on { return false }
  words = longer.name.words
  var length = 0
  for size in 1..words.size {
    length += words[size - 1].size
    if @name.could_be(size, length) and @name.is_same(Name(copy words[..size])) {
      return not words[size..].has("tribute")
    }
  }

  false
}

pub fn Act.is_within(self, acts: [Act]) -> Bool {
  acts.any(each => each.name.joined.contains(@name.joined))
}

pub fn keys_of(acts: [Act]) -> List<Text> {
  Set.of(acts.flat_map(act => act.name.beginnings())).keys()
}
