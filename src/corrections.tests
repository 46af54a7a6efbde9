import ./correction_file
import ./listings { Listing }
import ./market { Market }
import ./samples

// The rows are all one feed's.
fn market_after(fixes: Str, columns: Str, rows: [Text]) -> Market {
  samples.market_of("feed | {columns}", rows.map(row => "a | {row}"), fixes)
}

fn corrected(fixes: Str, rows: [Text]) -> List<Listing> {
  samples.listings_in(market_after(fixes, "title | venue | city", rows))
}

fn venue_after(fixes: Str, venue: Str) -> Text {
  corrected(fixes, ["Muse | {venue}"])[0].venue.name
}

test venue_after {
  "venue,ACL Live,Moody", "the a.c.l. LÍVE!"    => "Moody"
  "venue,Bar & Grill,Moody", "Bar and Grill"    => "Moody"
  "venue,Hi-Fi,Moody", "HiFi"                   => "Moody"
  "venue,ACL Live,Moody", "ACL"                 => "ACL"
  "venue,ACL Live,Moody", "ACL Live Rooftop"    => "ACL Live Rooftop"
  "venue,Paramount,Moody", "Paramont"           => "Paramont"
  "venue,MOHAWK,The Mohawk", "mohawk"           => "The Mohawk"
  "venue,B,C|venue,A,B|venue,A,B", "A"          => "C"
  "venue,A,mohawk|venue,Mohawk,The Mohawk", "A" => "The Mohawk"
  "venue,Secret,TBA", "Secret"                  => ""
  "venue,TBA,Moody", "TBA"                      => "Moody"
  "venue,The,Moody|venue,!!!,Moody", ""         => ""
}

// Writes what each of the cities becomes, and its venue, which is Annex unless that's corrected.
fn places_after(fixes: Str, towns: Str) -> Text {
  corrected(fixes, towns.split('|').map(city => "Muse | Annex | {city}"))
    .map(each => "{each.city}:{each.venue.name}".replace(":Annex", ""))
    .join("|")
}

test "a city with no region matches in any, and one with a region only in that" {
  expect places_after("city,Brooklyn,New York", "BROOKLYN|Brooklyn NY|Brooklyn New York|Brooklin")
    == "New York|New York|New York|Brooklin"
  expect places_after("city,Hollywood CA,LA", "Hollywood California|Hollywood, FL|Hollywood")
    == "Los Angeles|Hollywood|Hollywood"
  expect places_after("city,\"Leith, UK\",Edinburgh", "Leith, Scotland") == "Edinburgh"
  expect places_after("city,A TX,B|city,A,C", "A, Texas|A, OK|A") == "B|C|C"
}

test "a short form or a part of a city's name doesn't match" {
  expect places_after("city,New York,X|city,Port,X", "NYC|Port Washington")
    == "New York|Port Washington"
}

test "a corrected city keeps its region only if it's listed there" {
  expect places_after("city,Hoboken,New York", "Hoboken, NJ|New York, NY") == "New York|New York"
  expect places_after(
    "city,PDX,Portland|city,PORTLAND,Portland",
    "PDX, OR|PORTLAND, OR|portland, ME",
  ) == "Portland, OR|Portland, OR|Portland, ME"
  expect places_after("city,Kansas City KS,Kansas City", "Kansas City, KS|Kansas City, MO")
    == "Kansas City|Kansas City"
  expect places_after("city,Portland,Portland OR", "Portland|Portland, ME") == "Portland|Portland"
  expect places_after("city,A,B TX|city,B TX,C", "A, OK|B, OK") == "C|B"
}

test "the row that's limited to the corrected city wins, at each step of a chain" {
  fixes = "venue,Annex,A|venue,Annex,B,Portland|venue,Annex,C,Portland OR|city,PDX,Portland OR"
  expect places_after(fixes, "Waco|Portland|Portland, Oregon|PDX")
    == "Waco:A|Portland:B|Portland:C|Portland:C"
  expect places_after("venue,Annex,A|venue,A,B,New York", "Waco|NYC") == "Waco:A|New York:B"
  expect places_after("venue,Annex,A|venue,Annex,Annex,Waco", "Waco") == "Waco"
  expect places_after("venue,Annex,A,Brooklyn|city,Brooklyn,New York", "Brooklyn") == "New York"
  expect places_after("venue,Annex,A,Waco Texas|venue,Annex,B,-", "Waco, TX|Waco") == "Waco:A|Waco"
}

fn refusal_of(fixes: Str) -> Text {
  _ = corrected(fixes, ["Muse"]) catch correction_file.Invalid(e) { return e.describe("f") }

  ""
}

test refusal_of {
  "act,A,B|act,a,The B|venue,A,C|city,B,A"  => ""
  "act,A,B|act,B,A"                         => "f, line 2, line 3: these go round in a circle"
  "venue,A,B,NYC|venue,A,C,New York"        => "f, line 2, line 3: one name is corrected in two ways"
  "city,A TX,B|city,\"A, Texas\",C"         => "f, line 2, line 3: one name is corrected in two ways"
  "venue,A,B,Waco|venue,B,A"                => "f, line 2, line 3: these go round in a circle"
  "city,A,B|city,B TX,A TX"                 => "f, line 2, line 3: these go round in a circle"
  "venue,A,B,Waco|venue,B,A,Dallas"         => ""
  "city,A,B TX|city,A,\"B, Texas\""         => ""
  "venue,A,B|venue,a,C"                     => "f, line 2, line 3: one name is corrected in two ways"
  "venue,A,B|venue,A,The B"                 => "f, line 2, line 3: one name is corrected in two ways"
  "venue,X,A|venue,A,B|venue,B,the a"       => "f, line 3, line 4: these go round in a circle"
  "venue,A,C|venue,B,C|venue,C,D|venue,D,d" => ""
}

test "what's an extra goes by the venue that the feed wrote" {
  fixes = "venue,Moody Parking,Moody|venue,VIP Lounge,Garage Parking"
  found = corrected(fixes, ["Muse | Moody Parking", "Muse at the VIP Lounge | VIP Lounge"])
  expect found.map(listing => listing.kind) == [:parking, :concert]
}

// Writes the rows of each show that's counted.
fn shows_after(fixes: Str, rows: [Text]) -> Text {
  counted = samples.counted_in(market_after(fixes, "title | time | support", rows))
  counted.map(show => samples.numbers_of(show.listings)).sorted().join(" ")
}

test "an act is corrected once, to the end of its chain, and only in its row's city" {
  expect shows_after("act,Ye,Yeezy|act,Kanye,Ye,Austin", ["Kanye", "Ye", "Muse w/ Yeezy"])
    == "1+2+3"
  expect shows_after("act,Kanye,Ye,Dallas", ["Kanye", "Ye"]) == "1 2"
  expect shows_after("act,Kanye West,Ye", ["Kanye", "Kanye Wests", "Ye"]) == "1 2 3"
}

test "no correction makes an extra a show, or a show an extra" {
  extra = each("Muse Parking", "Muse VIP", "Muse 3-Day Pass", "Muse - Suites")
  expect shows_after("act,{extra},Muse", [extra]) == ""
  expect shows_after("act,Muse,{extra}", ["Muse"]) == "1"
}

test "no correction joins an early and a late performance" {
  (early, late) = each(
    ("Muse Early", "Muse Late"),
    ("Muse (Early Show)", "Muse (Late Show)"),
    ("Muse 7pm", "Muse 10pm"),
  )
  act = each("Muse", "Muse Late", "Muse - Early & Late", "Day Pass")
  expect shows_after("act,{early},{act}|act,{late},{act}", [early, late]) == "1 2"
}

test "no correction undoes a notice" {
  expect shows_after("act,Muse Canceled,Muse", ["Muse Canceled", "Muse"]) == ""
}

test "a corrected name can be a festival's" {
  found = corrected("act,ACL,Zilker Fest|act,Fest,Muse", [
    "ACL | Zilker",
    "ACL - Single Day | Zilker",
    "Fest",
  ])
  expect found.map(listing => listing.kind) == [:festival, :day_pass, :concert]
}

test "an opener joins each listing that its headliner heads, and no other" {
  fixes = "opener,Luna Vega,Muse"
  own = each(
    "KUTX presents MUSE",
    "Muse w/ Panic! at the Disco",
    "Summer Series: Muse",
    "Muse Drones Tour",
  )
  other = each(
    "Iron Owls w/ Muse",
    "Iron Owls & Muse",
    "Iron Owls (feat. Muse)",
    "Muse opening for Iron Owls",
    "Muse Tribute",
    "Iron Owls | | Muse",
  )
  expect shows_after(fixes, [own, "Luna Vega"]) == "1+2"
  expect shows_after(fixes, [other, "Luna Vega"]) == "1 2"
}

test shows_after {
  "opener,Ye,Zilker Fest", ["Zilker Fest - World Tour", "Ye"]                => "1+2"
  "opener,Ye,Muse", ["Muse | | Panic! at the Disco", "Ye"]                   => "1+2"
  "opener,Luna Vega,Muse,Dallas", ["Muse", "Luna Vega"]                      => "1 2"
  "opener,Luna Vega,Muse|opener,Ye,Muse,Austin", ["Muse", "Luna Vega", "Ye"] => "1+2+3"
  "opener,Luna Vega,Muse|opener,Ye,Luna Vega", ["Muse", "Ye"]                => "1 2"
  "opener,Luna Vega,Muse|opener,Muse,Luna Vega", ["Muse", "Luna Vega"]       => "1+2"
  "opener,Luna Vega,Muse", ["Muse | 7pm", "Muse | 8:30pm", "Luna Vega"]      => "1 2"
  "opener,Kanye,MVSE|act,Kanye,Ye|act,MVSE,Muse,Austin", ["Muse", "Ye"]      => "1+2"
  "opener,Ye,MVSE|act,MVSE,Muse,Dallas", ["Muse", "Ye"]                      => "1 2"
  "opener,Ye,Zilker Fest", ["Zilker Fest: Muse", "Ye"]                       => "1 2"
}

test "an opener goes on the feed's own list of support acts, as it would by hand" {
  pass = "Zilker Fest - Single Day | | Muse; Ye"
  expect shows_after("opener,Ye,Muse", [pass, "Muse CANCELED | | Zilker Fest"])
    == shows_after("", [pass, "Muse CANCELED | | Zilker Fest; Ye"])
}
