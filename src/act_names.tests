// Renames the acts, which have bars between them, as X1, X2 and so on.
fn renamed(acts: Str, title: Str) -> Text {
  keys = acts.split('|').map(name => key_of(name))
  Roster(keys).rename_in(title, key => "X{1 + (try keys.find(key))}")
}

const whole: List<Text> = [
  "_",
  "KUTX presents _ (18+)",
  "An Evening with _",
  "Muse w/_",
  "Muse feat._, Luna Vega",
  "_ & Luna Vega",
  "_ opening for Muse",
  "Summer Series: _",
  "Riverside Fest – _",
  "_ Drones Tour 2027",
  "_ Live at the Mohawk",
  "_ 18+",
  "_ 19:30",
  "_ 8 PM",
  "_ Late",
  "CANCELED _",
  "_ moved to April 2",
  "_ Friday Pass",
  "_ Day 2",
  "Muse (w/ _, seats available)",
  "\"_\" - World Tour",
]

const spellings: List<(Text, Text)> = [
  ("21 Pilots", "21 PILOTS"),
  ("Night Hawks", "The Níghthawks"),
  ("The Owls", "Owls"),
  ("Panic at the Disco", "Panic! At The Disco"),
  ("Sleeping with Sirens", "Sleeping With Sirens"),
  ("Earth Wind and Fire", "Earth, Wind & Fire"),
  ("ACDC", "AC/DC"),
  ("Guns & Roses", "Guns N’ Roses"),
  ("TNT", "T.N.T"),
  ("NSYNC", "N Sync"),
  ("Kesha", "Ke$ha"),
  ("Ana Ruiz Trio", "ana ruiz trio"),
  ("!!!", "!!!"),
  ("†††", "†††"),
  ("The The", "THE THE"),
  ("311", "311"),
  ("Кино", "КИНО"),
]

test "an act is renamed wherever a title can name it, however it's punctuated" {
  (title, (name, spelled)) = (each(whole), each(spellings))
  expect renamed(name, title.replace("_", spelled)) == title.replace("_", "X1")
}

test "a presenter, a place or a part of a longer name is no act" {
  title = each(
    "Muse presents Iron Owls",
    "Iron Owls at Muse",
    "Iron Owls presented by Muse",
    "Muse Tribute",
    "Muse Tribute Tour",
    "A Tribute to Muse",
    "Muse Trio",
    "Muse Band Tour",
    "Muse 5",
    "Muse Night",
    "Tenth Muse",
    "Muses",
    "Muse's",
    "Muse Cut Connie 8pm",
    "Mose",
  )
  expect renamed("Muse", title) == title
}

test renamed {
  "@.a", "@.a"                                     => "X1"
  "@onefive", "@onefive @ Mohawk"                  => "X1 @ Mohawk"
  "Muse|Luna Vega", "Muse + Luna Vega + Muse"      => "X1 + X2 + X1"
  "Simon|Simon & Garfunkel", "Simon and Garfunkel" => "X2"
  "Simon & Garfunkel|Garfunkel & Oates", "Simon & Garfunkel & Oates" => "X1 & Oates"
  "Thursday", "Thursday w/ Cursive"                => "X1 w/ Cursive"
  "Thursday", "Cursive w/ Thursday"                => "Cursive w/ X1"
  "Thursday", "Thursday - Full Collapse Tour"      => "X1 - Full Collapse Tour"
  "Thursday", "Thursday: Cursive"                  => "Thursday: Cursive"
  "Live", "Muse (Live)"                            => "Muse (Live)"
}

test "any name is found in a title that's just that name" (name: Text) {
  if not names.tidy(name).is_empty() {
    expect Roster([key_of(name)]).rename_in(name, _ => "X").contains("X")
  }
}
