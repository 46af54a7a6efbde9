fn are_alike(a: Str, b: Str) -> Bool { Bill(a, "").resembles(Bill(b, "")) }

const spellings: List<Text> = [
  "The Night Hawks",
  "NIGHTHAWKS",
  "Night Hawks w/ Luna Vega",
  "Luna Vega opening for The Night Hawks",
  "Night Hawks + Luna Vega + special guests",
  "KUTX Presents: The Night Hawks",
  "Night Hawks presented by KUTX",
  "An Evening with the Night Hawks",
  "Night Hawks: The Midnight Sun Tour",
  "The Midnight Sun Tour - Night Hawks",
  "Night Hawks Midnight Sun Tour 2027",
  "KUTX and C3 present Night Hawks",
  "NEW DATE Night Hawks w/ Luna Vega",
  "New Date: Night Hawks",
  "SOLD OUT Night Hawks (18+)",
  "Night Hawks Live at the Mohawk",
  "Riverside Festival: Night Hawks",
  "Night Hawks - Late Show",
  "Night Hawks POSTPONED to April 2, 2027",
]

test "the ways to write one act all resemble each other" {
  expect are_alike(each(spellings), each(spellings))
}

test "a tour's name isn't taken for a presenter's credit" {
  tour = "Night Hawks {each("Past, Present & Future", "Past Present Future")} Tour"
  expect are_alike("{each("", "KUTX presents ")}{tour}", "Night Hawks")
}

test are_alike {
  "Luna Vega", "Night Hawks with Luna Vega"            => true
  "Florence + the Machine", "Florence and The Machine" => true
  "Earth, Wind & Fire", "Earth Wind and Fire"          => true
  "Tom Petty", "Tom Petty & the Heartbreakers"         => true
  "AC/DC", "ACDC"                                      => true
  "Muse", "Muse Drones Tour"                           => true
  "Muse", "Muse Live in Austin"                        => true
  "Muse", "Muse Album Release Show"                    => true
  "Muse", "Muse Past and Present Tour"                 => true
  "Muse", "NEW DATE! Muse"                             => true
  "New date April 2: Muse", "New date April 2: Iron Owls" => false
  "Muse", "Muse 18+"                                   => true
  "Muse", "Muse US$20"                                 => true
  "Panic! At the Disco", "Panic at the Disco"          => true
  "L!ve", "Live"                                       => true
  "T.N.T.", "TNT"                                      => true
  "W.A.S.P.", "WASP"                                   => true
  "N.W.A.", "NWA"                                      => true
  "Andrew W.K.", "Andrew WK"                           => true
  "W. C. Clark", "W.C. Clark"                          => true
  "K. Flay", "Muse w. K. Flay"                         => true
  "NSYNC", "KUTX presents N Sync"                      => true
  "NSYNC", "Muse, N Sync"                              => true
  "Muse", "Muse in Austin"                             => true
  "Luna Vega", "Muse (w/ Luna Vega, seats available)"  => true
  "Muse", "KUTX presents: Muse tickets available"      => true
  "Thursday", "Thursday w/ Cursive"                    => true
  "Thursday: Muse", "Thursday: Cursive"                => false
  "Ana Ruiz Trio", "Ana Ruiz Quartet"                  => true
  "!!!", "!!! (Sold Out)"                              => true
  "The 1975", "1975 - Late Show"                       => true
  "The 1975", "The 1975 with Luna Vega"                => true
  "311", "311 - Unity Tour"                            => true
  "The The", "THE THE"                                 => true
  "Riverside Music Festival 2027", "Riverside Fest - Saturday Pass" => true
  "Riverside Festival", "Riverside Festival - Day 2"   => true
  "Night Hawks with Luna Vega", "Iron Owls with Luna Vega" => false
  "KUTX presents Night Hawks", "KUTX presents Iron Owls" => false
  "An Evening with Ana Ruiz", "An Evening with Luna Vega" => false
  "(18+) Night Hawks", "(18+) Iron Owls"               => false
  "Riverside Fest: Night Hawks", "Riverside Fest: Iron Owls" => false
  "Night Hawks - World Tour", "Iron Owls - World Tour" => false
  "Low", "Low Cut Connie"                              => false
  "Pink Floyd", "Pink Floyd Tribute"                   => false
  "Symphony No. 5", "Symphony No. 9"                   => false
  "!!!", "???"                                         => false
}

test "a feed's own list of support acts is on the bill" {
  expect Bill("Night Hawks", "Iron Owls; Luna Vega").resembles(Bill("Luna Vega", ""))
}

test "a bill is a festival only if it names no act" {
  expect Bill("Riverside Festival - Day 2", "").is_festival
  expect not Bill("Riverside Festival: Night Hawks", "").is_festival
}

test "any title resembles itself, and the order of two doesn't matter" (a: Text, b: Text) {
  expect are_alike(a, a)
  expect are_alike(a, b) == are_alike(b, a)
}

// The words are short, so that a name can't get by as a typo.
table Word | plain: Str | styled: Str {
  pink     | "Pink"     | "P!nk"
  sign     | "Sign"     | "$ign"
  asap     | "ASAP"     | "A$AP"
  boys     | "Boys"     | "Boy$"
  bass     | "Bass"     | "Ba$$"
  elise    | "Éisé"     | "É!$é"
  wham     | "Wham"     | "Wham!"
  owl      | "Owl"      | "OWL"
}

table Link | plain: Str | styled: Str {
  space    | " "        | " "
  bare     | " and "    | " n "
  clipped  | " and "    | " N' "
  quoted   | " & "      | " ’n’ "
  hyphened | " and "    | "-N-"
}

type Rest = List<(Link, Word)> where it.size <= 2

test "a styled name makes the same bill as the plain one, wherever it stands" (
  first: Word,
  rest: Rest,
) {
  plain = "{first.plain}{rest.map(((link, word)) => "{link.plain}{word.plain}").join("")}"
  styled = "{first.styled}{rest.map(((link, word)) => "{link.styled}{word.styled}").join("")}"
  for title in ["_", "KUTX presents _ - World Tour", "Muse w/ _ (18+)", "_ live at the Mohawk"] {
    expect Bill(title.replace("_", styled), "") == Bill(title.replace("_", plain), "")
  }

  expect Bill("Muse", styled) == Bill("Muse", plain)
}

test "initials make the same bill with or without their points" {
  (first, second) = (Char(u8(each(65..=90))), each('A', 'N', 'W', 'X'))
  dotted = each("{first}.{second}.", "{first}.{second}", "{first}. {second}.")
  for title in ["_", "Andrew _", "_ Clark", "Muse w/ _ (18+)"] {
    expect Bill(title.replace("_", dotted), "") == Bill(title.replace("_", "{first}{second}"), "")
  }
}

test "an ensemble that's named after a festival is an act, wherever it stands" {
  act = "Riverside Festival {each("Orchestra", "Chamber Orchestra", "Chorus", "Choir", "Strings")}"
  title = each("_", "_: Mahler 5", "_ with Ana Ruiz", "Blues Fest - _").replace("_", act)
  expect not Bill(title, "").is_festival and are_alike(title, act)
}

test "words that name no act in a festival's notice may be a name elsewhere" {
  expect not Bill("Riverside Fest: Because of Ghosts", "").is_festival
  expect not Bill("Riverside Fest: Until Further Notice", "").is_festival
  expect not Bill("Muse - canceled due to a festival", "").resembles(Bill("Riverside Fest", ""))
  expect are_alike("Rain or Shine", "Muse w/ Rain or Shine")
  expect are_alike("Rain or Shine Fest", "Rain or Shine Music Festival - Canceled")
  expect are_alike("Main Event", "The Main Event Canceled")
  expect are_alike("Main Event", "Riverside Fest: The Main Event - Canceled")
}
