// Reads which of a night's performances a title says that it's for.
import ./names
import ./titles
import ./when { Minute }

pub type Sitting = matinee | early | late

// Whether a show that starts then could be called this.
pub fn Sitting.allows(self, start: Minute) -> Bool {
  match self {
    :matinee => start < 17 * 60
    :early => start <= 21 * 60
    :late => start >= 20 * 60
  }
}

table phrases(sitting: Sitting) -> Str {
  :matinee => "matinee"
  :early   => "early show, early set, early performance, first set, 1st set, first show, 1st show"
  :late    => "late show, late set, late performance, late night show, second set, 2nd set, second show, 2nd show"
}

// A title that names several, as "Early & Late Show" does, names none. Nor does "Second
// show added", which is usually on another night.
pub fn parse(title: Str) -> Sitting? {
  segments = titles.segments_of(title).map(segment => names.words_of(segment.replace("/", "&")))
  if segments.any(words => names.has_any_phrase(words, "early and late, set 1 and 2, show added")) {
    return none
  }

  named = Sitting.all.filter(each => segments.any(words => is_named(each, words)))
  hinted = Sitting.all.filter(each => segments.any(words => is_hinted(each, words)))
  [sitting] = (if named.is_empty() { hinted } else { named }) else return none
  sitting
}

fn is_named(sitting: Sitting, words: [Text]) -> Bool {
  if names.has_phrase(words, "set 1") { return sitting == :early }
  if names.has_phrase(words, "set 2") { return sitting == :late }
  (words is [word] and word == sitting.name) or names.has_any_phrase(words, phrases(sitting))
}

// The last word marks "Ana Ruiz Early", but not "Never Too Late".
fn is_hinted(sitting: Sitting, words: [Text]) -> Bool {
  words.last() == sitting.name and not names.has_any_phrase(words.last_items(2), name_endings)
}

const name_endings = "too early, too late, john early"

test parse {
  "Ana Ruiz (Early Show)"          => :early
  "LATE SHOW: Ana Ruiz"            => :late
  "Ana Ruiz - Late"                => :late
  "Ana Ruiz Early"                 => :early
  "Ana Ruiz - Second Show"         => :late
  "Ana Ruiz - Second Show Added"   => none
  "Ana Ruiz Matinée"               => :matinee
  "Ana Ruiz, 2nd set"              => :late
  "Ana Ruiz - Early & Late Show"   => none
  "The Early November"             => none
  "The Early November - Late Show" => :late
}
