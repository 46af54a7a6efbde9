// Compares the names of venues within one city.
import ./names { Name }

// `core` is the words that tell it from other venues. It and `full` are empty if the feed doesn't
// say where the show is.
pub type Venue { pub readonly name: Text, full: Name, core: Name }
Venue is Ordered

const generic_words = """
  theater hall club arena center auditorium ballroom amphitheater stadium bar pub lounge tavern cafe
  room music concert jazz live venue at of
  """

table usual_spelling(word: Str) -> Str? {
  "theatre"      => "theater"
  "amphitheatre" => "amphitheater"
  "centre"       => "center"
  "ctr"          => "center"
  "aud"          => "auditorium"
  "sq"           => "square"
  "saint"        => "st"
  "street"       => "st"
  else           => none
}

pub fn Venue.new(name: Str) -> Venue {
  all = names.words_of(name)
  if names.is_unstated(name) or is_unannounced(all) {
    return Venue { name: "", full: Name([]), core: Name([]) }
  }

  written =
    all.filter(word => word is not "the" | "and").map(word => copy (usual_spelling(word) else word))
  words: List<Text> = if written.is_empty() { [name.lower_ascii()] } else { written }
  core = words.filter(word => not generic_words.words().has(word))
  Venue {
    name: names.tidy(name),
    full: Name(words),
    core: Name(if core.is_empty() { words } else { core }),
  }
}

// As "Venue TBA" is. TBA Brooklyn is a club.
fn is_unannounced(words: [Text]) -> Bool {
  key = words.filter(word => word is not "venue" | "location").join(" ")
  names.unannounced.split(',').any(phrase => phrase.trim() == key)
}

pub fn Venue.is_known(self) -> Bool { not @full.words.is_empty() }

// The same for the commonest differences in spelling, but not for all that `resembles` allows.
pub fn Venue.key(self) -> Text { @core.joined }

// Whether the two may be one place. An unknown venue may be any.
pub fn Venue.resembles(self, other: Venue) -> Bool {
  @is_short_for(other)
    or other.is_short_for(self)
    or @core.is_same(other.core)
    or @full.is_same(other.full)
}

// As "Fillmore" is for "The Fillmore Auditorium", and "MSG" for "Madison Square Garden".
fn Venue.is_short_for(self, longer: Venue) -> Bool {
  @core.words.all(word => longer.has_word(word)) or @has_initials_of(longer)
}

fn Venue.has_initials_of(self, longer: Venue) -> Bool {
  @core.words is [initials]
    and initials.size == longer.full.words.size
    and initials.size >= 2
    and initials.bytes == longer.full.words.filter_map(word => word.get(0))[..]
}

fn Venue.has_word(self, word: Str) -> Bool { @full.words.any(own => names.is_same_word(own, word)) }

// Whether one's name has every word of the other's, even those such as "theater". With no act in
// common, it takes that much to say that they're on the same grounds.
pub fn Venue.shares_grounds(self, other: Venue) -> Bool {
  @is_named_in(other) or other.is_named_in(self) or @full.is_same(other.full)
}

fn Venue.is_named_in(self, longer: Venue) -> Bool {
  has_core = @core.is_same(longer.core)
  @has_initials_of(longer)
    or @full.words.all(word => longer.has_word(word) or (has_core and @core.words.has(word)))
}

// Whether the two are surely different places. "Blue Note NYC" and "Blue Note Upstairs" aren't,
// though it takes a third listing, at "Blue Note", to bring them together.
pub fn Venue.differs_from(self, other: Venue) -> Bool {
  @name != other.name
    and not @resembles(other)
    and not @core.words.any(
      word => other.core.words.any(theirs => names.is_same_word(word, theirs))
    )
}
