// Gives each city one name, so that "Austin, TX" and "AUSTIN" are counted together, while the two
// Portlands are counted apart.
import ./names
import ./venues { Venue }

// A city as one listing writes it, and the name of that listing's venue.
pub data Mention { city: Text, venue: Text }

// `region` is a state's code, or UK, or what else follows the name, or empty. `name` is the same as
// `written`, unless that's a short form.
data Reading { mention: Mention, written: Text, name: Text, region: Text }

const states = """
  al alabama, ak alaska, az arizona, ar arkansas, ca california, co colorado, ct connecticut,
  de delaware, dc d c, fl florida, ga georgia, hi hawaii, id idaho, il illinois, in indiana,
  ia iowa, ks kansas, ky kentucky, la louisiana, me maine, md maryland, ma massachusetts,
  mi michigan, mn minnesota, ms mississippi, mo missouri, mt montana, ne nebraska, nv nevada,
  nh new hampshire, nj new jersey, nm new mexico, ny new york, nc north carolina, nd north dakota,
  oh ohio, ok oklahoma, or oregon, pa pennsylvania, ri rhode island, sc south carolina,
  sd south dakota, tn tennessee, tx texas, ut utah, vt vermont, va virginia, wa washington,
  wv west virginia, wi wisconsin, wy wyoming
  """

fn state_code(key: Str) -> Text? {
  entry =
    try states.split(',').first_where(each => key == each.trim()[..2] or key == each.trim()[3..])
  entry.trim()[..2].upper_ascii()
}

table full_name(key: Str) -> Str? {
  "nyc" or "new york city" => "New York"
  "la" or "l a"            => "Los Angeles"
  "sf"                     => "San Francisco"
  else                     => none
}

table full_word(word: Str) -> Str? {
  "st" => "saint"
  "ft" => "fort"
  "mt" => "mount"
  else => none
}

fn read(mention: Mention, name: Str, after: Str) -> Reading {
  Reading {
    mention,
    written: names.tidy(name),
    name: full_name(names.key_of(name)) else names.tidy(name),
    region: region_of(after),
  }
}

const british: [Str; 8] = [
  "uk", "gb", "united kingdom", "great britain", "england", "scotland", "wales", "northern ireland",
]

// Britain is one region, even after a county.
fn region_of(text: Str) -> Text {
  if text.split(',').any(part => british.has(region_key(part))) { return "UK" }
  key = region_key(text.cut(',').0)
  if key is "" | "united states" { "" } else { state_code(key) else key.upper_ascii() }
}

// A postcode is no part of a region, and nor is the USA.
fn region_key(text: Str) -> Text {
  names.words_of(text)
    .filter(word => word is not "us" | "usa" and not word.bytes.any(byte => byte.is_digit()))
    .join(" ")
}

const before_region = ascii_set(" (-")

// Finds a region that no comma sets off, as in "Austin Texas" or "Toronto (ON)". What's left has to
// be a city that's `listed`, by its key, since Port Washington isn't in Washington.
fn with_hidden_region(reading: Reading, listed: Map<Text, List<Reading>>) -> Reading {
  if reading.region != "" { return reading }
  words = reading.name.words().list()
  for size in 1..words.size {
    name = words[..size].join(" ")
    split = read(reading.mention, name.trim_chars(before_region), words[size..].join(" "))
    namesakes = listed.get(key_of(split.name)) else continue
    is_known = is_state(split.region) or split.region == "UK"
    if is_known or namesakes.any(each => each.region == split.region) { return split }
  }

  reading
}

fn split_off_region(city: Str) -> (Str, Str) {
  if city.cut(',') is (name, some(region)) { return (name, region) }
  if city.cut_last(' ') is (name, some(last)) and state_code(last.lower_ascii()) == last {
    return (name, last)
  }

  (city, "")
}

fn key_of(name: Str) -> Text {
  names.words_of(name).map(word => copy (full_word(word) else word)).join("")
}

// Names with one key are counted as one city, unless their regions differ. It's never empty.
pub fn usual_key(name: Str) -> Text {
  key = key_of(full_name(names.key_of(name)) else name)
  if key.is_empty() { "?" } else { key }
}

fn reading_of(mention: Mention) -> Reading {
  (name, after) = split_off_region(mention.city)
  read(mention, name, after)
}

// A city's name as it was written, and a region like a Reading's.
pub data Place { name: Text, region: Text }

// Parts each city from its region. One that's only `sought` doesn't show "Port Washington" to be a
// Port, unless it gives a region itself.
pub fn places_of(listed: [Text], sought: [Text]) -> Map<Text, Place> {
  all = (listed + sought).map(city => reading_of(Mention { city, venue: "" }))
  sure = all[..listed.size] + all[listed.size..].filter(reading => reading.region != "")
  known = sure.group_by(reading => key_of(reading.name))
  Map.of(all, reading => {
    split = with_hidden_region(reading, known)
    (copy reading.mention.city, Place { name: split.written, region: split.region })
  })
}

// Returns the name to show for each mention. A region is added only where it tells cities apart.
pub fn settle(mentions: [Mention]) -> Map<Mention, Text> {
  var settled = Map<Mention, Text>()
  written = Set.of(mentions).keys().map(mention => reading_of(mention))
  listed = written.group_by(reading => key_of(reading.name))
  readings = written.map(reading => with_hidden_region(reading, listed))
  for _, namesakes in readings.group_by(reading => key_of(reading.name)) {
    name = names.commonest(namesakes.map(each => copy each.name)) else panic("no group is empty")
    cities = tell_apart(namesakes)
    for reading in namesakes {
      city = if cities.size > 1 { city_of(reading, cities) } else { none }
      settled[reading.mention] = if city is some(at) {
        "{name}, {cities[at].regions[0]}"
      } else {
        name
      }
    }
  }

  settled
}

// One of the cities that share a name.
data City { regions: List<Text>, venues: List<Venue>, venue_keys: Set<Text> }

// Regions such as FR and France are one city if they share a venue, unless they're surely two.
fn tell_apart(namesakes: [Reading]) -> List<City> {
  var cities = List<City>()
  with_region = namesakes.filter(each => each.region != "").sorted_by(each => copy each.region)
  for run in with_region.chunks_by(each => copy each.region) {
    region = run[0].region
    places = run.map(each => Venue(each.mention.venue)).filter(venue => venue.is_known())
    venue_keys = Set.of(places.map(venue => venue.key()))
    known = cities.find_where(
      city => city.venue_keys.has_any(venue_keys)
        and not city.regions.any(other => are_two_cities(region, other))
    )
    if known is some(at) {
      cities[at].regions.push(region)
      cities[at].venues.append(places)
      cities[at].venue_keys.add_all(venue_keys)
    } else {
      cities.push(City { regions: [region], venues: places, venue_keys })
    }
  }

  cities
}

fn are_two_cities(a: Str, b: Str) -> Bool {
  match (a, b) {
    ("UK", other) | (other, "UK") => is_state(other) or is_province(other)
    else => is_state(a) and is_state(b)
  }
}

const provinces = "AB BC MB NB NL NS NT NU ON PE QC SK YT"

fn is_province(region: Str) -> Bool { provinces.words().has(region.trim_suffix(" CANADA")) }

fn is_state(region: Str) -> Bool { state_code(region.lower_ascii()) is not none }

// A plain "Portland" is the one that has its venue, if just one does. An exact name comes first.
fn city_of(reading: Reading, cities: [City]) -> Size? {
  if reading.region != "" {
    return cities.find_where(city => city.regions.has(reading.region))
  }

  venue = Venue(reading.mention.venue)
  if not venue.is_known() { return none }
  all = List.filled_by(cities.size, at => at)
  exact = all.filter(at => cities[at].venue_keys.has(venue.key()))
  alike = all.filter(at => cities[at].venues.any(each => each.resembles(venue)))
  [only] = (if exact.is_empty() { alike } else { exact }) else return none
  only
}
