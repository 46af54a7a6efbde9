// Bars stand for line breaks.
fn outcome_of(text: Str) -> Text {
  rows = read(text.replace("|", "\n")) catch e { return e.describe("f") }
  rows.map(row => "{row.line} {row.kind.name} {row.name}={row.stands_for}").join("; ")
}

test outcome_of {
  "kind,name,for"                           => ""
  "kind,name,for||,,|venue,A,B,"            => "4 venue A=B"
  "\u{feff}For;Why;NAME;Kind|B;;A  A;Venue" => "2 venue A A=B"
  ""                                        => "f: there's no header row"
  "kind,name,city|venue,A,B"                => "f, line 1: there's no \"for\" column"
  "kind,name,for|venue,A,B|hall,A,B"        => "f, line 3: the kind \"hall\" is unknown"
  "kind,name,for|venue, ,B"                 => "f, line 2: its \"name\" is empty"
  "kind,name,for|venue,A"                   => "f, line 2: its \"for\" is empty"
  "kind,name,for|venue,A,B, C"              => "f, line 2: it has 4 cells, and the header has 3"
  "kind,name,for,city|city,A,B,C"           => "f, line 2: a city can't be limited to a city"
  "kind,name,for|city,A,TBA"                => "f, line 2: \"TBA\" is no city"
}

expect outcome_of("kind,name,for|venue,\"A,B").starts_with("f, line 2: ")

test "any text is read or refused" (text: Text) { _ = outcome_of("kind,name,for,city|{text}") }

test "a night is a real date, in just one form" {
  expect read("kind,name,for,Night\nvenue,A,B, 2028-02-29 \nvenue,A,B, \nact,A,B")
      .map(row => row.night)
    == [Date.of(2028, 2, 29), none, none]
  night = each("2027-02-29", "2027-3-5", "5 March 2027", "03/05/2027", "2027-03-05T20:00", "TBA")
  expect outcome_of("kind,name,for,night|venue,A,B,{night}")
    == "f, line 2: the night \"{night}\" isn't a date as YYYY-MM-DD"
}

test "only a venue's row may have a night" {
  expect outcome_of("kind,name,for,night|{each("act", "city", "opener")},A,B,2027-03-05")
    == "f, line 2: only a venue can be limited to a night"
}
