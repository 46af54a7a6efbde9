// A scope is a city, a region and a day of March, with commas between them. Any may be empty.
fn scope_of(text: Str) -> Scope {
  cells = text.split(',').list()
  night = if cells[2].to_int() is some(day) { Date.of(2027, 3, day) } else { none }
  Scope { city: cells[0], region: cells[1], night }
}

// Each rule is a name, what it stands for and a scope, with spaces between them, and bars between
// the rules. Returns what A becomes, or why the rules are refused.
fn end_of_chain(text: Str, place: Str) -> Text {
  var rules = List<Rule>()
  for at, rule in text.split('|').list() {
    [from, to, scope] = rule.words().list() else panic("a bad sample")
    to_name = Spelling { text: to, key: to }
    rules.push(Rule { line: at + 1, from, scope: scope_of(scope), to: to_name })
  }

  renames = Renames(rules) catch e { return "{e.lines}: {e.message}" }
  renames.follow("A", scope_of(place))?.rule.to.text else "A"
}

test end_of_chain {
  "A B ,,5", "waco,,5"                          => "B"
  "A B ,,5", "waco,,6"                          => "A"
  "A B ,,5", "waco,,"                           => "A"
  "A B waco,TX,|A C ,,5", "waco,TX,5"           => "C"
  "A B waco,TX,|A C ,,5", "waco,TX,6"           => "B"
  "A B waco,,5|A C ,,5", "waco,TX,5"            => "B"
  "A B waco,,5|A C ,,5", "dallas,TX,5"          => "C"
  "A B waco,,5|A C waco,TX,5", "waco,TX,5"      => "C"
  "A B ,,|B C ,,5|C D waco,,|B E ,,", "waco,,5" => "D"
  "A B ,,|A A ,,5", "waco,,5"                   => "A"
  "A B ,,5|A C ,,6|B A ,,6", "waco,,5"          => "B"
  "A B ,,5|A B ,,5", "waco,,5"                  => "B"
  "A B waco,,5|B A dallas,,", "waco,,5"         => "B"
  "A B ,,5|B A waco,,|B C ,,5", "waco,,5"       => "C"
}

test "rows that disagree on one night are refused" {
  expect end_of_chain("A B ,,5|A C ,,5", ",,") == "[1, 2]: one name is corrected in two ways"
}

test "a circle on one night is refused, whichever of its rows have the night and the place" {
  (first, second) = each(
    (",,5", ",,5"),
    (",,5", ",,"),
    (",,5", "waco,,"),
    (",,5", "waco,,5"),
    ("waco,,5", "waco,TX,"),
  )
  rules = each("A B {first}|B A {second}", "A B {second}|B A {first}")
  expect end_of_chain(rules, ",,") == "[1, 2]: these go round in a circle"
}
