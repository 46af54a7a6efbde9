import ./samples

// Each place is a city and a venue, with a slash between them.
fn settled_names(places: [Str]) -> Text {
  mentions =
    places.map(place => Mention { city: place.cut('/').0, venue: place.cut('/').1 else "" })
  settled = settle(mentions)
  mentions.map(mention => copy (settled.get(mention) else "missing")).join("; ")
}

test "spellings of one city get one name" {
  expect settled_names(["Austin, TX/a", "AUSTIN/b", "Austin, Texas, USA/c", "Austin TX/d"])
    == "Austin; Austin; Austin; Austin"
  expect settled_names(["St. Louis/a", "Saint Louis/a", "St. Louis, USA/b"])
    == "St. Louis; St. Louis; St. Louis"
  expect settled_names(["NYC", "New York City", "New York, NY"]) == "New York; New York; New York"
}

test "cities in two states stay apart, even with a venue of the same name" {
  expect settled_names(["Portland, OR/state", "Portland, Maine/state", "Portland/state"])
    == "Portland, OR; Portland, ME; Portland"
}

test "a city with no region goes by its venue" {
  expect settled_names(["Portland, OR/crystal", "Portland, ME/state", "Portland/crystal"])
    == "Portland, OR; Portland, ME; Portland, OR"
}

test "other regions are one city if they share a venue" {
  expect settled_names(["Berlin, DE/lido", "Berlin, Germany/lido"]) == "Berlin; Berlin"
  expect settled_names(["Paris, FR/olympia", "Paris, France/olympia", "Paris, TX/grand"])
    == "Paris, FR; Paris, FR; Paris, TX"
}

test "every mention gets a name, whatever their order" (mentions: List<Mention>) {
  settled = settle(mentions)
  expect mentions.all(mention => settled.has(mention))
  expect settled == settle(mentions.reversed())
}

test "any two ways to write a city and its state are one city, and another state's is not" {
  (name, code, state) = each(
    ("Austin", "TX", "Texas"),
    ("Santa Fe", "NM", "New Mexico"),
    ("Charleston", "WV", "West Virginia"),
    ("Washington", "DC", "D.C."),
  )
  region = each(copy code, code.lower_ascii(), copy state)
  written = each(", _", " _", " (_)", " - _", ", _ 78701", ", _ 78701-1234", ", _ USA", " _, USA")
  city = "{name}{written.replace("_", region)}"
  expect settled_names(["{name}, {code}/a", "{city}/b", "{name}/c"]) == "{name}; {name}; {name}"
  expect settled_names(["{name}, ME/a", "{city}/a"]) == "{name}, ME; {name}, {code}"
}

test "a city's last word is only a region if what's left is a city that's listed" {
  expect settled_names(["Toronto, ON/a", "Toronto ON/b"]) == "Toronto; Toronto"
  expect settled_names(["Port Washington", "Washington", "Miami", "Miami Beach"])
    == "Port Washington; Washington; Miami; Miami Beach"
}

const british_regions: List<Text> = [
  "UK", "U.K.", "gb", "United Kingdom", "Great Britain", "England", "SCOTLAND", "Wales",
  "Northern Ireland",
]

test "any two ways to say that a town is British are one city, and one abroad is not" {
  written = each(", _", " _", " (_)", " - _", ", _ NP20 1GA", ", _, UK", ", Gwent, _")
  city = "Newport{written.replace("_", each(british_regions))}"
  other = "Newport, {each(british_regions)}"
  expect settled_names(["{city}/a", "{other}/b", "Newport/c"]) == "Newport; Newport; Newport"
  expect settled_names(["{city}/a", "Newport/c"]) == "Newport; Newport"
  expect settled_names(["{city}/a", "Newport, RI/b"]) == "Newport, UK; Newport, RI"
}

test "a region that only has a British name in it is another" {
  region = each("Ireland", "New South Wales", "New England")
  expect settled_names(["Newport, UK/a", "Newport, {region}/b"])
    == "Newport, UK; Newport, {region.upper_ascii()}"
}

type Land = britain | new_hampshire | vermont | canada | unknown

// A region as it's written, and the land that this is sure to be in.
table Region | text: Str       | land: Land {
  uk         | "UK"            | :britain
  england    | "Kent, England" | :britain
  nh         | "NH"            | :new_hampshire
  hampshire  | "New Hampshire" | :new_hampshire
  vermont    | "VT 05254"      | :vermont
  alberta    | "AB"            | :canada
  ontario    | "on N6A 1A1"    | :canada
  quebec     | "QC, Canada"    | :canada
  yukon      | "YT Canada"     | :canada
  county     | "Lancashire"    | :unknown
  province   | "Ontario"       | :unknown
  last       | "Zeeland"       | :unknown
}

fn are_two_lands(a: Land, b: Land) -> Bool {
  states: [Land; 2] = [:new_hampshire, :vermont]
  a != b
    and ((a == :britain and b != :unknown)
      or (b == :britain and a != :unknown)
      or (states.has(a) and states.has(b)))
}

test "two lands are two cities, whatever venues they share with each other or with a third" (
  drawn: List<(Region, Bool)>,
) {
  mentions = drawn.map(((region, is_palace)) => Mention {
    city: "Manchester, {region.text}",
    venue: if is_palace { "Palace Theatre" } else { "Grand" },
  })

  settled = settle(mentions)
  for i, (a, _) in drawn {
    for j, (b, _) in drawn {
      if are_two_lands(a.land, b.land) {
        expect settled.get(mentions[i]) != settled.get(mentions[j])
      }
    }
  }
}

test "the UK is apart from each province's code, and joins any other region by a venue" {
  code = each("AB BC MB NB NL NS NT NU ON PE QC SK YT".words().list())
  expect settled_names(["London, UK/a", "London, {code}/a"]) == "London, UK; London, {code}"
  (one, other) = each(("UK", "Middlesex"), ("ON", "Canada"), ("ON", "QC"), ("ON", "OH"))
  expect settled_names(["London, {one}/a", "London, {other}/a"]) == "London; London"
}

// Each row is a listing for Muse. Returns the shows' cities.
fn cities_in(rows: [Text]) -> List<Text> {
  samples.shows_of("city | venue", rows).map(show => copy show.city())
}

test "a concert counts once, however its city's state is written" {
  city = each("Austin, TX 78701", "Austin Texas", "Austin (TX)")
  expect cities_in(["Austin, TX | Stubb's", "{city} | Stubbs Waller Creek"]) == ["Austin"]
}

test "a plain Portland goes by its venue, however that's spelled" {
  expect cities_in([
    "Portland, OR | McMenamins Crystal Ballroom",
    "Portland | Crystal Ballroom",
    "Portland, ME | State Theatre",
  ]) == ["Portland, ME", "Portland, OR"]
}
