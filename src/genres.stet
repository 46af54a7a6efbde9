// Gives each genre one name.
import ./names

table usual_name(key: Str) -> Str? {
  "rap" or "hiphop" or "hip hop and rap"   => "hip hop"
  "r and b" or "rnb" or "rhythm and blues" => "r&b"
  "edm" or "dance" or "electronica"        => "electronic"
  "rock and roll" or "rock n roll"         => "rock"
  "heavy metal"                            => "metal"
  "singer" or "singer songwriter"          => "singer-songwriter"
  else                                     => none
}

const separators = ascii_set("/,;|")

// Of several genres, as in "Hip-Hop/Rap", the first one counts.
pub fn parse(cell: Str) -> Text? {
  if names.is_unstated(cell) { return none }
  key = names.key_of(cell[..cell.find_in(separators) else cell.size])
  if key is "" | "other" | "undefined" | "music" | "concert" { return none }
  copy (usual_name(key) else key)
}

test parse {
  "ROCK"              => "rock"
  "Hip-Hop/Rap"       => "hip hop"
  "R&B / Soul"        => "r&b"
  "Singer/Songwriter" => "singer-songwriter"
  "Other"             => none
  "n/a"               => none
}
