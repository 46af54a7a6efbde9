// Counts a city's shows by genre, week and night, and finds their typical prices.
import time { Date }
import ./calendar { Entry }
import ./prices { Amount, Money }

pub data Count { name: Text, shows: Int }

// `week` is its Monday.
pub data Week { week: Date, shows: Int, genres: List<Count> }

pub data Night { night: Date, shows: Int, is_crowded: Bool, genres: List<Count> }

// Nights in a row that have no show.
pub data Gap { from: Date, to: Date, nights: Int }

// `shows` is how many have a price in this currency. The typical price is their median.
pub data PriceRange { currency: Text, shows: Int, lowest: Money, typical: Money, highest: Money }

// `crowded_nights` are those that this genre crowds by itself.
pub data Genre {
  genre: Text,
  shows: Int,
  free_shows: Int,
  prices: List<PriceRange>,
  crowded_nights: List<Date>,
}

pub data City {
  city: Text,
  shows: Int,
  free_shows: Int,
  prices: List<PriceRange>,
  genres: List<Genre>,
  weeks: List<Week>,
  nights: List<Night>,
  empty_nights: List<Gap>,
}

// The entries are one city's, between `from` and `to`. A night is crowded if it has `crowd` shows.
pub fn of_city(city: Str, entries: [Entry], from: Date, to: Date, crowd: Int) -> City {
  claim result.city == city and result.shows == entries.size and describes(result, entries)

  nights = nights_of(entries, crowd)
  City {
    city,
    shows: entries.size,
    free_shows: entries.count(entry => entry.is_free),
    prices: price_ranges(entries),
    genres: genres_in_city(entries, crowd),
    weeks: weeks_of(entries),
    nights,
    empty_nights: gaps_between(nights.map(each => each.night), from, to),
  }
}

// Whether the city's counts and prices are those of the entries, and its breakdowns add up.
pub spec fn describes(city: City, entries: [Entry]) -> Bool {
  opaque
  city.shows == entries.size
    and city.free_shows == entries.count(entry => entry.is_free)
    and are_ranges_of(city.prices, entries)
    and (every each in city.genres {
      describes_genre(each, entries.filter(entry => entry.genre == each.genre))
    })
    and city.genres.sum(each => each.shows) == entries.size
    and city.weeks.sum(each => each.shows) == entries.size
    and city.nights.sum(each => each.shows) == entries.size
}

spec fn describes_genre(genre: Genre, entries: [Entry]) -> Bool {
  genre.shows == entries.size
    and genre.free_shows == entries.count(entry => entry.is_free)
    and are_ranges_of(genre.prices, entries)
}

fn genres_in_city(entries: [Entry], crowd: Int) -> List<Genre> {
  claim result.sum(each => each.shows) == entries.size
  claim every each in result {
    describes_genre(each, entries.filter(entry => entry.genre == each.genre))
  }

  var genres = grouped(entries, entry => copy entry.genre).map((genre, group) => Genre {
    genre,
    shows: group.size,
    free_shows: group.count(entry => entry.is_free),
    prices: price_ranges(group),
    crowded_nights: nights_of(group, crowd).filter(each => each.is_crowded).map(each => each.night),
  })

  genres.sort_by(each => (-each.shows, each.genre[..]))
  genres
}

// This is `group_by`, with the fact that a breakdown's total relies on.
pub fn grouped<K: Key + Copy>(entries: [Entry], key: fn(Entry) -> K) -> Map<K, List<Entry>> {
  claim result.entry_list().sum(group => group.value.size) == entries.size
  claim every name, group in result { group == entries.filter(entry => key(entry) == name) }

  groups = entries.group_by(key)
  proof sum_by_groups(entries, key, groups, _ => 1)
  groups
}

// The commonest comes first.
pub fn genres_of(entries: [Entry]) -> List<Count> {
  claim result.sum(each => each.shows) == entries.size

  var counts = grouped(entries, entry => copy entry.genre)
    .map((name, group) => Count { name, shows: group.size })
  counts.sort_by(count => (-count.shows, count.name[..]))
  counts
}

pub fn weeks_of(entries: [Entry]) -> List<Week> {
  claim result.sum(each => each.shows) == entries.size

  var weeks = grouped(entries, entry => entry.night.monday())
    .map((week, group) => Week { week, shows: group.size, genres: genres_of(group) })
  weeks.sort_by(each => each.week)
  weeks
}

fn nights_of(entries: [Entry], crowd: Int) -> List<Night> {
  claim result.sum(each => each.shows) == entries.size

  var nights = grouped(entries, entry => entry.night).map((night, group) => Night {
    night,
    shows: group.size,
    is_crowded: group.size >= crowd,
    genres: genres_of(group),
  })

  nights.sort_by(each => each.night)
  nights
}

// `busy` is in order, and within the period.
fn gaps_between(busy: [Date], from: Date, to: Date) -> List<Gap> {
  var gaps = List<Gap>(), first = Int(from.day_number())
  for next in busy.map(night => Int(night.day_number())) + [to.day_number() + 1] {
    if next > first {
      (start, end) = (Date.from_day_number(first), Date.from_day_number(next - 1))
      gaps.push(Gap { from: start, to: end, nights: next - first })
    }

    first = next + 1
  }

  gaps
}

// Whether there's a range for each currency that the entries' prices are in, made from just those.
spec fn are_ranges_of(ranges: [PriceRange], entries: [Entry]) -> Bool {
  all = entries.flat_map(entry => entry.prices)
  (every price in all {
    any range in ranges { range.currency == price.currency }
  })
    and every range in ranges {
      is_range_of(
        range,
        all.filter(price => price.currency == range.currency).map(price => price.amount),
      )
    }
}

spec fn is_range_of(range: PriceRange, amounts: [Amount]) -> Bool {
  range.shows == amounts.size
    and (any amount in amounts { amount == range.lowest })
    and (any amount in amounts { amount == range.highest })
    and (every amount in amounts { range.lowest <= amount <= range.highest })
    and prices.is_middle(range.typical, amounts)
}

// The commonest currency comes first.
fn price_ranges(entries: [Entry]) -> List<PriceRange> {
  claim are_ranges_of(result, entries)

  all = entries.flat_map(entry => entry.prices)
  var ranges = all
    .group_by(price => copy price.currency)
    .map((currency, group) => range_of(currency, group.map(price => price.amount)))
  ranges.sort_by(range => (-range.shows, range.currency[..]))
  ranges
}

fn range_of(currency: Str, amounts: [Amount]) -> PriceRange {
  claim result.currency == currency and is_range_of(result, amounts)

  (some(lowest), some(highest)) = (amounts.min(), amounts.max()) else panic("no group is empty")
  PriceRange { currency, shows: amounts.size, lowest, typical: prices.median(amounts), highest }
}
