// Compares the names of venues within one city.
import ./names

// `core` is the words that tell it from other venues. Both lists are empty if the feed doesn't say
// where the show is.
pub type Venue { pub readonly name: Text, words: List<Text>, core: List<Text> }
Venue is Ordered

const generic_words = """
  theater hall club arena center auditorium ballroom amphitheater stadium bar pub lounge tavern cafe
  room music concert jazz live venue
  """

table usual_spelling(word: Str) -> Str? {
  "theatre"      => "theater"
  "amphitheatre" => "amphitheater"
  "centre"       => "center"
  "ctr"          => "center"
  "aud"          => "auditorium"
  "sq"           => "square"
  "saint"        => "st"
  "street"       => "st"
  else           => none
}

pub fn Venue.new(name: Str) -> Venue {
  if names.is_unstated(name) { return Venue { name: "", words: [], core: [] } }
  written = names.words_of(name)
    .filter(word => word is not "the" | "and" | "at" | "of")
    .map(word => copy (usual_spelling(word) else word))
  words: List<Text> = if written.is_empty() { [name.lower_ascii()] } else { written }
  core = words.filter(word => not generic_words.words().has(word))
  Venue { name: names.tidy(name), words, core: if core.is_empty() { words } else { core } }
}

pub fn Venue.is_known(self) -> Bool { not @words.is_empty() }

// The same for the commonest differences in spelling, but not for all that `resembles` allows.
pub fn Venue.key(self) -> Text { @core.join("") }

// Whether the two may be one place. An unknown venue may be any.
pub fn Venue.resembles(self, other: Venue) -> Bool {
  @is_short_for(other)
    or other.is_short_for(self)
    or names.is_same_name(@core, other.core)
    or names.is_same_name(@words, other.words)
}

// As "Fillmore" is for "The Fillmore Auditorium", and "MSG" for "Madison Square Garden".
fn Venue.is_short_for(self, longer: Venue) -> Bool {
  if @core.all(word => longer.has_word(word)) { return true }
  @core is [initials]
    and initials.size == longer.words.size
    and initials.size >= 2
    and initials.bytes == longer.words.filter_map(word => word.get(0))[..]
}

fn Venue.has_word(self, word: Str) -> Bool { @words.any(own => names.is_same_word(own, word)) }

// Whether the two are surely different places. "Blue Note NYC" and "Blue Note Upstairs" aren't,
// though it takes a third listing, at "Blue Note", to bring them together.
pub fn Venue.differs_from(self, other: Venue) -> Bool {
  @name != other.name
    and not @resembles(other)
    and not @core.any(word => other.core.any(theirs => names.is_same_word(word, theirs)))
}
