import ./correction_file
import ./feeds { Feed }
import ./listings { Listing }
import ./survey

// Bars stand for line breaks, here and in the listings.
fn rows_of(fixes: Str) -> List<Correction> {
  correction_file.read("kind,name,for,city\n{fixes.replace("|", "\n")}")
}

// Each listing is a title, a venue and a city, and then any time and support.
fn feed_of(listings: Str) -> Feed {
  lines = listings.split('|').map(line => "2027-03-05,{line}\n")
  Feed { name: "a", text: "date,title,venue,city,time,support\n{lines.join("")}" }
}

fn corrected(fixes: Str, listings: Str) -> List<Listing> {
  market = survey.of([feed_of(listings)], rows_of(fixes)).market
  (
    market.shows.flat_map(show => show.listings) + market.set_aside.map(each => copy each.listing)
  ).sorted_by(listing => listing.line)
}

fn venue_after(fixes: Str, venue: Str) -> Text {
  corrected(fixes, "Muse,{venue},Austin")[0].venue.name
}

test venue_after {
  "venue,ACL Live,Moody", "the a.c.l. LÍVE!"    => "Moody"
  "venue,Bar & Grill,Moody", "Bar and Grill"    => "Moody"
  "venue,Hi-Fi,Moody", "HiFi"                   => "Moody"
  "venue,ACL Live,Moody", "ACL"                 => "ACL"
  "venue,ACL Live,Moody", "ACL Live Rooftop"    => "ACL Live Rooftop"
  "venue,Paramount,Moody", "Paramont"           => "Paramont"
  "venue,MOHAWK,The Mohawk", "mohawk"           => "The Mohawk"
  "venue,B,C|venue,A,B|venue,A,B", "A"          => "C"
  "venue,A,mohawk|venue,Mohawk,The Mohawk", "A" => "The Mohawk"
  "venue,Secret,TBA", "Secret"                  => ""
  "venue,TBA,Moody", "TBA"                      => "Moody"
  "venue,The,Moody|venue,!!!,Moody", ""         => ""
}

fn refusal_of(fixes: Str) -> Text {
  _ = corrected(fixes, "Muse,Mohawk,Austin") catch correction_file.Invalid(e) {
    return e.describe("f")
  }

  ""
}

test refusal_of {
  "venue,A,B|venue,a,C"                     => "f, line 2, line 3: one name is corrected in two ways"
  "venue,A,B|venue,A,The B"                 => "f, line 2, line 3: one name is corrected in two ways"
  "venue,X,A|venue,A,B|venue,B,the a"       => "f, line 3, line 4: these go round in a circle"
  "venue,A,C|venue,B,C|venue,C,D|venue,D,d" => ""
}

test "what's an extra goes by the venue that the feed wrote" {
  fixes = "venue,Moody Parking,Moody|venue,VIP Lounge,Garage Parking"
  found = corrected(fixes, "Muse,Moody Parking,Austin|Muse at the VIP Lounge,VIP Lounge,Austin")
  expect found.map(listing => listing.kind) == [:parking, :concert]
}
