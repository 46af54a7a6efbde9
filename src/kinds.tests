import ./bills
import ./samples

fn kind(title: Str) -> Kind {
  kind_of(title, "", "Mohawk", bills.Bill(title, "").is_festival)
}

test kind {
  "Night Hawks"                                => :concert
  "PARKING PASSES ONLY Night Hawks"            => :parking
  "Parking: Night Hawks"                       => :parking
  "Premier Parking Night Hawks"                => :parking
  "Night Hawks - Parking Lot B"                => :parking
  "Night Hawks Parking Lot 101"                => :parking
  "Night Hawks - Parking Lot Orange"           => :parking
  "Home Free Parking Pass"                     => :parking
  "Night Hawks Parking Lot Pass"               => :parking
  "Night Hawks (VIP Parking)"                  => :parking
  "Riverside Fest 3-Day Parking Pass"          => :parking
  "Night Hawks Park & Ride"                    => :parking
  "Parking Available - Night Hawks"            => :parking
  "Night Hawks - VIP Package (available)"      => :upgrade
  "Night Hawks Shuttle"                        => :upgrade
  "Night Hawks - Hospitality Package"          => :upgrade
  "Night Hawks VIP Upgrade"                    => :upgrade
  "Night Hawks V.I.P. Experience"              => :upgrade
  "Night Hawks Park-n-Ride"                    => :parking
  "Night Hawks Park + Ride"                    => :parking
  "Night Hawks Meet & Greet"                   => :upgrade
  "Fast Lane Access - Night Hawks"             => :upgrade
  "Night Hawks Terrace (NOT A CONCERT TICKET)" => :upgrade
  "Riverside Festival Camping Pass"            => :upgrade
  "Riverside Festival"                         => :festival
  "Riverside Festival - Day 2"                 => :festival
  "Riverside Festival - Saturday Pass"         => :day_pass
  "Riverside Festival Single Day Ticket"       => :day_pass
  "Sun Fest Saturday Ticket"                   => :festival
  "Riverside Fest March 15 Day Pass"           => :day_pass
  "Riverside Festival, Weekend"                => :multi_day_pass
  "Riverside Fest June 3-Day Pass"             => :multi_day_pass
  "Lollapalooza Friday Pass"                   => :day_pass
  "Lollapalooza 1-Day Pass"                    => :day_pass
  "Riverside Festival 3-Day Pass"              => :multi_day_pass
  "Riverside Festival Pass"                    => :multi_day_pass
  "Riverside Festival (Fri-Sun Pass)"          => :multi_day_pass
  "Riverside Festival - Weekend Ticket"        => :multi_day_pass
  "Riverside Festival Weekend"                 => :multi_day_pass
  "Lollapalooza Weekend Pass"                  => :multi_day_pass
  "Lollapalooza - 4 Day GA+"                   => :multi_day_pass
  "Lollapalooza 4-Day General Admission"       => :multi_day_pass
  "Riverside Festival 10-Day Pass"             => :multi_day_pass
  "Riverside Festival Fri + Sat Ticket"        => :multi_day_pass
  "Riverside Festival - Day 2 Pass"            => :day_pass
  "Riverside Festival Weekend 1 Friday Pass"   => :day_pass
  "Riverside Festival 2027 Day Pass"           => :day_pass
  "Lollapalooza - 4 Day GA"                    => :multi_day_pass
}

test "a name that only sounds like an extra is a concert" {
  title = each(
    "Parking Lot Prophets",
    "Night Hawks w/ Parking Lot Prophets",
    "Night Hawks Parking Lot Party",
    "The Parking Lot Experiment",
    "Night Hawks (free parking)",
    "Night Hawks, free parking",
    "Night Hawks with free parking pass",
    "Linkin Park",
    "Joe Pass",
    "Vampire Weekend Tickets",
    "Riverside Fest: Vampire Weekend",
    "Three Days Grace",
    "Nine Days Tickets",
    "Riverside Fest: Nine Days",
    "Night Hawks - Two Nights",
    "Three Day Threshold",
    "Green Day Tickets",
    "The VIPs",
    "Bach Cello Suites",
    "Bach: Cello Suites",
    "Suite: Judy Blue Eyes",
    "Holst - Suite No. 1",
  )
  expect kind(title) == :concert
}

test "the feed's label can mark an extra, but can't unmark one" {
  expect kind_of("Night Hawks", "Parking", "Mohawk", false) == :parking
  expect kind_of("Night Hawks", "add-on", "Mohawk", false) == :upgrade
  expect kind_of("Riverside", "festival_pass", "Zilker Park", false) == :multi_day_pass
  expect kind_of("Night Hawks (VIP available)", "VIP available", "Mohawk", false) == :upgrade
  expect kind_of("Night Hawks Parking", "Concert", "Mohawk", false) == :parking
}

test "the venue's name is no part of what's sold, unless it's the parking lot" {
  expect kind_of("Night Hawks at the VIP Lounge", "", "The VIP Lounge", false) == :concert
  expect kind_of("Night Hawks", "", "Moody Center Parking Lots", false) == :parking
}

test "whatever the act is called, its parking pass and its upgrade aren't admission" (act: Text) {
  expect not kind("{act} - {each("Parking Pass", "VIP Upgrade")}").is_admission()
  expect not kind("{each("PARKING", "Upgrade")}: {act}").is_admission()
}

test "README.md gives every word that marks an upgrade, and no other" {
  expect samples.words_in_readme("Upgrade").map(word => names.key_of(word)).sorted()
    == upgrades.split(',').map(word => copy word.trim()).sorted()
}

test "parking is parking, whatever the lot and the act are called" (number: u16) {
  lot = each(
    "",
    " Pass",
    " Lot {number}",
    " Lot G{number}",
    " Lot Orange",
    " Lot Access",
    " Lot Spaces",
  )
  act = each("Muse", "Home Free", "Dr. No", "The Strokes")
  expect kind("{act}{each(" ", " - ")}Parking{lot}") == :parking
  expect kind("Parking{lot}: {act}") == :parking
}

test "a concert at a venue called Soundcheck is a concert" {
  expect kind_of("Muse @ Soundcheck", "", "Soundcheck", false) == :concert
  expect kind_of("Muse at Parking Lot B", "", "The Park", false) == :parking
}

test "wherever a title names its venue, it sells what it would without it" {
  venue = each("Soundcheck", "The VIP Lounge", "Hospitality Hall", "The Park", "Mohawk")
  name = each(copy venue, venue.trim_prefix("The ").upper_ascii())
  sold = each("Muse", "Muse VIP Package", "Muse Soundcheck Party", "Muse at Parking Lot B")
  title =
    each("_ at {name}", "_ @ {name}", "_ - {name}", "_ ({name})", "{name}: _", "{name} presents _")
  expect kind_of(title.replace("_", sold), "", venue, false) == kind(sold)
}

test "a label marks an extra, and a garage is for parking, whatever the venue is called" {
  expect kind_of("Muse", "soundcheck", "Soundcheck", false) == :upgrade
  expect kind_of("Muse - Parking Garage B", "", "Parking Garage B", false) == :parking
}

test "a festival's ticket is for one show just if it's for one day" {
  days = each(1..=14)
  ticket = each("Pass", "Wristband", "Tickets", "GA", "General Admission", "Ticket 2027")
  festival = each(
    "Riverside Festival ",
    "Riverside Fest, ",
    "Riverside Fest 2027 - ",
    "Riverside Fest Weekend 2: ",
  )
  span = each("{days}-Day", "{days} Day", "{days}DAY", days.with_noun("Day", "Days"))
  expect kind("{festival}{span} {ticket}").is_admission() == (days == 1)
  expect kind("{festival}{each("Day {days}", "Friday", "March {days} Day")} {ticket}")
    .is_admission()
  expect not kind("{festival}Friday & Saturday {ticket}").is_admission()
}
