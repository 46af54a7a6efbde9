test key_of {
  "  Sigur  RÓS! "  => "sigur ros"
  "Joe’s Pub"       => "joes pub"
  "Simon&Garfunkel" => "simon and garfunkel"
  "Hip-Hop/Rap"     => "hip hop rap"
  "東京事変"        => "東京事変"
  "!!!"             => ""
}

fn are_same(a: Str, b: Str) -> Bool { Name(words_of(a)).is_same(Name(words_of(b))) }

test are_same {
  "Night Hawks", "NIGHTHAWKS" => true
  "Night Hawks", "Nighthawk"  => true
  "Radiohead", "Radiohed"     => true
  "Radiohead", "Raidohead"    => true
  "Ana Ruiz", "Anna Ruiz"     => true
  "Аквариум", "Аквариун"      => true
  "R.E.M.", "REM"             => true
  "Radiohead", "Rudiohard"    => false
  "Radiohead", "Radioheadaa"  => false
  "Muse", "Mute"              => false
  "Ensemble A", "Ensemble B"  => false
  "Ensemble", "Ensemble B"    => false
  "Blink182", "Blink183"      => false
  "Night Hawks", "Night Owls" => false
  "दिल", "दाल"                => false
}

test "it doesn't matter which name comes first" (a: Text, b: Text) {
  expect are_same(a, b) == are_same(b, a)
  expect are_same(a, a)
}

test "the commonest spelling wins, and then one in mixed case" {
  expect commonest(["austin", "Austin", "austin"]) == "austin"
  expect commonest(["AUSTIN", "austin", "Austin"]) == "Austin"
  expect commonest([]) is none
}
