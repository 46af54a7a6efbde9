// Writes a digest for people to read.
import printf
import time { Date }
import unicode { Align }
import ./activity { City, Count, Gap, PriceRange, Week }
import ./digest { Digest }
import ./prices { Money }

// `top` is how many busy nights, and how many runs of empty nights, to list for each city.
pub fn write(digest: Digest, top: Int) -> Text {
  var parts: List<Text> = [summary_of(digest), listings_of(digest), feeds_of(digest)]
  if digest.cities.size > 1 {
    parts.append([cities_of(digest), genres_of(digest), weeks_of(digest.weeks)])
  }

  for city in digest.cities { parts.append(parts_of_city(city, digest.crowd, top)) }
  parts.join("\n")
}

// `alignments` has a letter for each column, which is r if it's aligned to the right.
fn table_of(headings: Str, alignments: Str, rows: [List<Text>]) -> Text {
  header = headings.split('|').map(heading => copy heading)
  sides = alignments.bytes.map(letter => if letter == 'r' { Align.right } else { Align.left })
  unicode.format_table([header] + rows, sides).lines().map(line => "  {line.trim_end()}\n").join("")
}

fn summary_of(digest: Digest) -> Text {
  period = match (digest.from, digest.to) {
    (some(from), some(to)) => ", {from} to {to}"
    (some(from), none) => ", from {from}"
    (none, some(to)) => ", up to {to}"
    (none, none) => ""
  }

  cities = digest.cities.size.with_noun("city", "cities")
  rescheduled = digest.rescheduled_shows.with_commas()
  (postponed, canceled) =
    (digest.postponed_shows.with_commas(), digest.canceled_shows.with_commas())
  """
    CONCERT MARKET DIGEST{period}
    {shows_text(digest.shows)} in {cities}, including {rescheduled} rescheduled.
    Not counted: {postponed} postponed with no new date, and {canceled} canceled.

    """
}

fn shows_text(count: Int) -> Text { count.with_noun("show", "shows") }

fn listings_of(digest: Digest) -> Text {
  all = digest.listings
  rows: List<(Str, Int)> = [
    ("merged into shows", all.in_shows),
    ("for shows that are off", all.called_off),
    ("parking", all.parking),
    ("upgrades", all.upgrades),
    ("festival passes", all.festival_passes),
    ("fit several shows", all.undecided),
  ]
  table_of("Listings|{all.total.with_commas()}", "lr", rows
    .filter(row => row.1 > 0)
    .map(row => [copy row.0, row.1.with_commas()]))
}

fn feeds_of(digest: Digest) -> Text {
  rows: List<List<Text>> = digest.feeds.map(each => [
    each.feed,
    each.listings.with_commas(),
    each.shows.with_commas(),
    each.only_here.with_commas(),
    each.skipped_rows.with_commas(),
  ])
  table_of("Feed|Listings|Shows|Only here|Bad rows", "lrrrr", rows)
}

fn cities_of(digest: Digest) -> Text {
  rows: List<List<Text>> = digest.cities.map(city => [
    city.city,
    city.shows.with_commas(),
    crowded_count(city).with_commas(),
    empty_count(city).with_commas(),
    prices_text(city.prices),
  ])
  table_of("City|Shows|Crowded nights|Empty nights|Typical price", "lrrrl", rows)
}

fn crowded_count(city: City) -> Int { city.nights.count(night => night.is_crowded) }
fn empty_count(city: City) -> Int { city.empty_nights.sum(gap => gap.nights) }

fn genres_of(digest: Digest) -> Text {
  table_of("Genre|Shows", "lr", digest.genres.map(each => [each.name, each.shows.with_commas()]))
}

fn weeks_of(weeks: [Week]) -> Text {
  rows: List<List<Text>> =
    weeks.map(each => ["{each.week}", each.shows.with_commas(), mix_text(each.genres)])
  table_of("Week of|Shows|Genres", "lrl", rows)
}

const max_genres_on_line = 4

fn mix_text(genres: [Count]) -> Text {
  named = genres.first_items(max_genres_on_line)
  others = genres[named.size..].sum(each => each.shows)
  text = named.map(each => "{each.name} {each.shows.with_commas()}").join(", ")
  if others > 0 { "{text}, others {others.with_commas()}" } else { text }
}

fn parts_of_city(city: City, crowd: Int, top: Int) -> List<Text> {
  name = printf.replace_control_chars(unicode.upper(city.city))
  price = if city.prices.is_empty() { "" } else { ", typically {prices_text(city.prices)}" }
  genres: List<List<Text>> = city.genres.map(each => [
    each.genre,
    each.shows.with_commas(),
    each.crowded_nights.size.with_commas(),
    each.free_shows.with_commas(),
    prices_text(each.prices),
  ])

  [
    "{name}: {shows_text(city.shows)}{price}\n",
    table_of("Genre|Shows|Crowded nights|Free|Typical price", "lrrrl", genres),
    weeks_of(city.weeks),
    busy_nights_of(city, crowd, top),
    empty_nights_of(city, top),
  ]
}

fn prices_text(ranges: [PriceRange]) -> Text {
  if ranges.is_empty() { return "-" }
  ranges.map(range => range_text(range)).join("; ")
}

fn range_text(range: PriceRange) -> Text {
  currency = printf.replace_control_chars(range.currency)
  typical = "{currency}{if currency is "" | "$" { "" } else { " " }}{amount_text(range.typical)}"
  if range.lowest == range.highest { return typical }
  "{typical} ({amount_text(range.lowest)} to {amount_text(range.highest)})"
}

fn amount_text(amount: Money) -> Text { amount.text().with_commas().trim_suffix(".00") }

fn busy_nights_of(city: City, crowd: Int, top: Int) -> Text {
  ranked = city.nights.sorted_by(each => (-each.shows, each.night))
  rows: List<List<Text>> = ranked.first_items(top).map(each => [
    night_text(each.night),
    each.shows.with_commas(),
    if each.is_crowded { "yes" } else { "" },
    mix_text(each.genres),
  ])
  crowded = crowded_count(city).with_noun("night is", "nights are")
  "  {crowded} crowded, with {crowd} or more shows.\n"
    + table_of("Busiest nights|Shows|Crowded|Genres", "lrll", rows)
}

fn empty_nights_of(city: City, top: Int) -> Text {
  empty = empty_count(city)
  nights = (empty + city.nights.size).with_noun("night", "nights")
  heading = "  {empty.with_commas()} of {nights} {if empty == 1 { "is" } else { "are" }} empty.\n"
  if empty == 0 { return heading }

  ranked = city.empty_nights.sorted_by(gap => (-gap.nights, gap.from))
  rows: List<List<Text>> =
    ranked.first_items(top).map(gap => [gap_text(gap), gap.nights.with_commas()])
  heading + table_of("Longest gaps|Nights", "lr", rows)
}

fn gap_text(gap: Gap) -> Text {
  if gap.nights == 1 {
    night_text(gap.from)
  } else {
    "{night_text(gap.from)} to {night_text(gap.to)}"
  }
}

const weekdays: [Str; 7] = ["Mon", "Tue", "Wed", "Thu", "Fri", "Sat", "Sun"]

fn night_text(night: Date) -> Text { "{weekdays[night.weekday() - 1]} {night}" }
