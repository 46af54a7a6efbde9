// The numbers that editors get, for one period.
import json { Json }
import time { Date }
import ./activity { City, Count, Week }
import ./calendar { Entry, Period }
import ./listings { Listing }
import ./notices { Status }
import ./survey { Survey }

// What became of the period's listings. Each is in one of the counts that follow `total`.
pub data Outcomes {
  total: Int = 0,
  in_shows: Int = 0,
  called_off: Int = 0,
  parking: Int = 0,
  upgrades: Int = 0,
  festival_passes: Int = 0,
  undecided: Int = 0,
}

// `only_here` is the shows that no other feed lists. A skipped row may be from any period.
pub data Contribution {
  feed: Text,
  listings: Int = 0,
  shows: Int = 0,
  only_here: Int = 0,
  skipped_rows: Int = 0,
}

// `from` and `to` are the period's, or else the first and last nights that have a show.
// `shows` leaves out the postponed and canceled ones, and includes the rescheduled.
pub data Digest {
  from: Date?,
  to: Date?,
  crowd: Int,
  shows: Int,
  rescheduled_shows: Int,
  postponed_shows: Int,
  canceled_shows: Int,
  listings: Outcomes,
  feeds: List<Contribution>,
  genres: List<Count>,
  weeks: List<Week>,
  cities: List<City>,
}

pub Digest is Json { writes_null = true }

// A night is crowded if it has at least `crowd` shows.
pub fn of(found: Survey, period: Period, crowd: Int) -> Digest {
  claim result.cities.sum(each => each.shows) == result.shows
  claim result.genres.sum(each => each.shows) == result.shows
  claim result.weeks.sum(each => each.shows) == result.shows

  // The total is the shows in the period that are going ahead.
  claim result.shows
    == found.market.shows.count(show => show.status == :on and period.has(show.night()))

  // Each city's counts and prices are those of its own shows.
  claim every each in result.cities {
    activity.describes(
      each,
      calendar.entries_of(found.market.shows, period).filter(entry => entry.city == each.city),
    )
  }

  entries = calendar.entries_of(found.market.shows, period)
  nights = entries.map(entry => entry.night)
  (from, to) = (period.from else nights.min(), period.to else nights.max())
  Digest {
    from,
    to,
    crowd,
    shows: entries.size,
    rescheduled_shows: entries.count(entry => entry.is_rescheduled),
    postponed_shows: count_shows(found, period, :postponed),
    canceled_shows: count_shows(found, period, :canceled),
    listings: outcomes_of(found, period),
    feeds: contributions_of(found, period, entries),
    genres: activity.genres_of(entries),
    weeks: activity.weeks_of(entries),
    cities: cities_of(entries, from, to, crowd),
  }
}

fn count_shows(found: Survey, period: Period, status: Status) -> Int {
  found.market.shows.count(show => show.status == status and period.has(show.night()))
}

// The busiest comes first.
fn cities_of(entries: [Entry], from: Date?, to: Date?, crowd: Int) -> List<City> {
  claim result.sum(each => each.shows) == entries.size
  claim every each in result {
    activity.describes(each, entries.filter(entry => entry.city == each.city))
  }

  var cities = activity.grouped(entries, entry => copy entry.city).map((city, group) => {
    (some(first), some(last)) = (from, to) else panic("a show gives the period both its ends")
    activity.of_city(city, group, first, last, crowd)
  })

  cities.sort_by(each => (-each.shows, each.city[..]))
  cities
}

fn outcomes_of(found: Survey, period: Period) -> Outcomes {
  var all = Outcomes {}
  for show in found.market.shows {
    if not period.has(show.night()) { continue }
    all.total += show.listings.size
    if show.status == :on {
      all.in_shows += show.listings.size
    } else {
      all.called_off += show.listings.size
    }
  }

  for each in found.market.set_aside {
    if not period.has(each.listing.night) { continue }
    all.total += 1
    match (each.reason, each.listing.kind) {
      (:undecided, _) => all.undecided += 1
      (:extra, :parking) => all.parking += 1
      (:extra, :upgrade) => all.upgrades += 1
      (:extra | :festival_cover, _) => all.festival_passes += 1
    }
  }

  all
}

// The feed that adds the most comes first.
fn contributions_of(found: Survey, period: Period, entries: [Entry]) -> List<Contribution> {
  var feeds = Map.of(found.feeds, feed => (copy feed, Contribution { feed }))
  for show in found.market.shows {
    for listing in show.listings { add_listing(edit feeds, listing, period) }
  }

  for each in found.market.set_aside { add_listing(edit feeds, each.listing, period) }
  for problem in found.problems {
    if problem.is_skipped { contribution(edit feeds, problem.feed).skipped_rows += 1 }
  }

  for entry in entries {
    for feed in entry.feeds { contribution(edit feeds, feed).shows += 1 }
    if entry.feeds is [only] { contribution(edit feeds, only).only_here += 1 }
  }

  feeds.values().sorted_by(each => (-each.only_here, -each.shows, each.feed[..]))
}

fn add_listing(edit feeds: Map<Text, Contribution>, listing: Listing, period: Period) {
  if period.has(listing.night) { contribution(edit feeds, listing.feed).listings += 1 }
}

fn contribution(edit feeds: Map<Text, Contribution>, feed: Str) -> edit Contribution {
  feeds.get(feed) else panic("the survey names every feed")
}
