// Gives each city one name, so that "Austin, TX" and "AUSTIN" are counted together, while the two
// Portlands are counted apart.
import ./names

// A city as one listing writes it, and the key of that listing's venue.
pub data Mention { city: Text, venue: Text }

// `region` is a state's code, or what else follows the name, or empty.
data Reading { mention: Mention, name: Text, region: Text }

const states = """
  al alabama, ak alaska, az arizona, ar arkansas, ca california, co colorado, ct connecticut,
  de delaware, dc d c, fl florida, ga georgia, hi hawaii, id idaho, il illinois, in indiana,
  ia iowa, ks kansas, ky kentucky, la louisiana, me maine, md maryland, ma massachusetts,
  mi michigan, mn minnesota, ms mississippi, mo missouri, mt montana, ne nebraska, nv nevada,
  nh new hampshire, nj new jersey, nm new mexico, ny new york, nc north carolina, nd north dakota,
  oh ohio, ok oklahoma, or oregon, pa pennsylvania, ri rhode island, sc south carolina,
  sd south dakota, tn tennessee, tx texas, ut utah, vt vermont, va virginia, wa washington,
  wv west virginia, wi wisconsin, wy wyoming
  """

fn state_code(key: Str) -> Text? {
  entry =
    try states.split(',').first_where(each => key == each.trim()[..2] or key == each.trim()[3..])
  entry.trim()[..2].upper_ascii()
}

table full_name(key: Str) -> Str? {
  "nyc" or "new york city" => "New York"
  "la" or "l a"            => "Los Angeles"
  "sf"                     => "San Francisco"
  else                     => none
}

table full_word(word: Str) -> Str? {
  "st" => "saint"
  "ft" => "fort"
  "mt" => "mount"
  else => none
}

fn read(mention: Mention) -> Reading {
  (name, after) = split_off_region(mention.city)
  key = names.key_of(after.cut(',').0)
  region = if key is "us" | "usa" | "united states" {
    ""
  } else {
    state_code(key) else key.upper_ascii()
  }

  Reading { mention, name: full_name(names.key_of(name)) else names.tidy(name), region }
}

fn split_off_region(city: Str) -> (Str, Str) {
  if city.cut(',') is (name, some(region)) { return (name, region) }
  if city.cut_last(' ') is (name, some(last)) and state_code(last.lower_ascii()) == last {
    return (name, last)
  }

  (city, "")
}

fn key_of(name: Str) -> Text {
  names.words_of(name).map(word => copy (full_word(word) else word)).join("")
}

// Returns the name to show for each mention. A region is added only where it tells cities apart.
pub fn settle(mentions: [Mention]) -> Map<Mention, Text> {
  var settled = Map<Mention, Text>()
  readings = Set.of(mentions).keys().map(mention => read(mention))
  for _, namesakes in readings.group_by(reading => key_of(reading.name)) {
    name = names.commonest(namesakes.map(each => copy each.name)) else panic("no group is empty")
    cities = tell_apart(namesakes)
    for reading in namesakes {
      city = if cities.size > 1 { city_of(reading, cities) } else { none }
      settled[reading.mention] = if city is some(at) {
        "{name}, {cities[at].regions[0]}"
      } else {
        name
      }
    }
  }

  settled
}

// One of the cities that share a name.
data City { regions: List<Text>, venues: Set<Text> }

// Two states are two cities. Other regions, such as UK and England, are one if they share a venue.
fn tell_apart(namesakes: [Reading]) -> List<City> {
  var cities = List<City>()
  with_region = namesakes.filter(each => each.region != "").sorted_by(each => copy each.region)
  for run in with_region.chunks_by(each => copy each.region) {
    region = run[0].region
    venues = Set.of(run.map(each => copy each.mention.venue).filter(venue => venue != ""))
    known = cities.find_where(
      city => city.venues.has_any(venues)
        and not (is_state(region) and city.regions.any(other => is_state(other)))
    )
    if known is some(at) {
      cities[at].regions.push(region)
      cities[at].venues.add_all(venues)
    } else {
      cities.push(City { regions: [region], venues })
    }
  }

  cities
}

fn is_state(region: Str) -> Bool { state_code(region.lower_ascii()) is not none }

// A plain "Portland" is the one that has its venue, if just one does.
fn city_of(reading: Reading, cities: [City]) -> Size? {
  if reading.region != "" {
    return cities.find_where(city => city.regions.has(reading.region))
  }

  if cities.count(city => city.venues.has(reading.mention.venue)) != 1 { return none }
  cities.find_where(city => city.venues.has(reading.mention.venue))
}
