fn are_alike(a: Str, b: Str) -> Bool { Venue(a).resembles(Venue(b)) }

test are_alike {
  "The Fillmore", "Fillmore Auditorium"             => true
  "Paramount Theatre", "PARAMOUNT THEATER - Austin" => true
  "Stubb's", "Stubbs Waller Creek Amphitheater"     => true
  "MSG", "Madison Square Garden"                    => true
  "Blue Note Jazz Club", "Bluenote"                 => true
  "Music Hall", "Austin Music Hall"                 => true
  "AT&T Stadium", "ATT Stadium"                     => true
  "HOB", "House of Blues"                           => true
  "Mohawk", "Mohwak"                                => true
  "TBA", "Mohawk"                                   => true
  "Venue TBA", "Mohawk"                             => true
  "To be announced", "Mohawk"                       => true
  "TBA Brooklyn", "Mohawk"                          => false
  "", "Mohawk"                                      => true
  "Paramount Theatre", "State Theatre"              => false
  "Hall A", "Hall B"                                => false
  "Red Lion", "Red Rocks"                           => false
}

test "venues differ only if they have no telling word in common" {
  expect Venue("Paramount Theatre").differs_from(Venue("State Theatre"))
  expect not Venue("Blue Note NYC").differs_from(Venue("Blue Note Upstairs"))
  expect not Venue("TBA").differs_from(Venue("Mohawk"))
}

test "the order of two venues doesn't matter" (a: Text, b: Text) {
  expect are_alike(a, a)
  expect are_alike(a, b) == are_alike(b, a)
  expect Venue(a).differs_from(Venue(b)) == Venue(b).differs_from(Venue(a))
}

test "no way to say that the venue will be announced names a place" {
  phrase = each("TBA", "T.B.A.", "tbc", "TBD", "To Be Announced", "to be confirmed")
  expect not Venue(each("_", "(_)", "Venue _", "Location: _").replace("_", phrase)).is_known()
}

fn share_grounds(a: Str, b: Str) -> Bool { Venue(a).shares_grounds(Venue(b)) }

test share_grounds {
  "Zilker Park", "Zilker Park Main Stage" => true
  "Zilkerpark", "Zilker Park"             => true
  "Blue Note Jazz Club", "Bluenote"       => true
  "GGP", "Golden Gate Park"               => true
  "Madison Square Garden", "MSG Theater"  => true
  "Birds Hill Park", "Park Theatre"       => false
  "Moody Center", "Moody Theater"         => false
}
