// The numbers that editors get, for one period.
import json { Json }
import time { Date }
import ./activity { City, Count, Week }
import ./calendar { Entry, Period }
import ./listings { Listing }
import ./notices { Status }
import ./shows { Show }
import ./survey { Survey }

// What became of the period's listings. Each is in one of the counts that follow `total`.
pub data Outcomes {
  total: Int = 0,
  in_shows: Int = 0,
  called_off: Int = 0,
  parking: Int = 0,
  upgrades: Int = 0,
  festival_passes: Int = 0,
  undecided: Int = 0,
}

// `only_here` is the shows that no other feed lists. A skipped row may be from any period.
pub data Contribution {
  feed: Text,
  listings: Int = 0,
  shows: Int = 0,
  only_here: Int = 0,
  skipped_rows: Int = 0,
}

// `from` and `to` are the period's, or else the first and last nights that have a show.
// `shows` leaves out the postponed and canceled ones, and includes the rescheduled.
pub data Digest {
  from: Date?,
  to: Date?,
  crowd: Int,
  shows: Int,
  rescheduled_shows: Int,
  postponed_shows: Int,
  canceled_shows: Int,
  listings: Outcomes,
  feeds: List<Contribution>,
  genres: List<Count>,
  weeks: List<Week>,
  cities: List<City>,
}

pub Digest is Json { writes_null = true }

// A night is crowded if it has at least `crowd` shows.
pub fn of(found: Survey, period: Period, crowd: Int) -> Digest {
  claim result.cities.sum(each => each.shows) == result.shows
  claim result.genres.sum(each => each.shows) == result.shows
  claim result.weeks.sum(each => each.shows) == result.shows

  // The total is the shows in the period that are going ahead.
  claim result.shows
    == found.market.shows.count(show => show.status == :on and period.has(show.night()))

  // Each city's counts and prices are those of its own shows.
  claim every each in result.cities {
    activity.describes(
      each,
      calendar.entries_of(found.market.shows, period).filter(entry => entry.city == each.city),
    )
  }

  // A feed alone adds the counted shows whose listings are all its own.
  claim every feed in found.feeds {
    any each in result.feeds { each.feed == feed }
  }

  claim every each in result.feeds {
    is_credited(each, found.market.shows.filter(show => calendar.is_counted(show, period)))
  }

  entries = calendar.entries_of(found.market.shows, period)
  nights = entries.map(entry => entry.night)
  feeds = contributions_of(found, period, entries)
  spec counted = found.market.shows.filter(show => calendar.is_counted(show, period))
  prove every each in feeds { is_credited(each, counted) } by {
    credit_carries_over(each, entries, counted)
  }

  (from, to) = (period.from else nights.min(), period.to else nights.max())
  Digest {
    from,
    to,
    crowd,
    shows: entries.size,
    rescheduled_shows: entries.count(entry => entry.is_rescheduled),
    postponed_shows: count_shows(found, period, :postponed),
    canceled_shows: count_shows(found, period, :canceled),
    listings: outcomes_of(found, period),
    feeds,
    genres: activity.genres_of(entries),
    weeks: activity.weeks_of(entries),
    cities: cities_of(entries, from, to, crowd),
  }
}

spec fn is_credited(credit: Contribution, counted: [Show]) -> Bool {
  credit.shows
      == counted.count(show => any listing in show.listings { listing.feed == credit.feed })
    and credit.only_here
      == counted.count(show => every listing in show.listings { listing.feed == credit.feed })
}

spec fn is_tallied(credit: Contribution, entries: [Entry]) -> Bool {
  credit.shows == entries.sum(entry => entry.feeds.count_of(credit.feed))
    and credit.only_here == entries.count(entry => entry.feeds == [credit.feed])
}

proof fn credit_carries_over(credit: Contribution, entries: [Entry], counted: [Show]) {
  require calendar.are_entries_of(entries, counted) and is_tallied(credit, entries)
  claim is_credited(credit, counted)

  prove every at in 0..entries.size {
    entries[at].feeds.count_of(credit.feed)
        == Int(any listing in counted[at].listings { listing.feed == credit.feed })
      and (entries[at].feeds == [credit.feed])
        == (every listing in counted[at].listings { listing.feed == credit.feed })
  } by {
    is_alone_in(credit.feed, entries[at], counted[at])
  }
}

proof fn is_alone_in(feed: Text, entry: Entry, show: Show) {
  require calendar.is_entry_of(entry, show)
  claim entry.feeds.count_of(feed) == Int(any listing in show.listings { listing.feed == feed })
  claim (entry.feeds == [feed]) == (every listing in show.listings { listing.feed == feed })

  prove every listing in show.listings {
    entry.feeds.count_of(listing.feed) == 1 and entry.feeds.has(listing.feed)
  }

  prove every each in entry.feeds {
    entry.feeds.count_of(each) == 1 and any listing in show.listings { listing.feed == each }
  }
}

fn count_shows(found: Survey, period: Period, status: Status) -> Int {
  found.market.shows.count(show => show.status == status and period.has(show.night()))
}

// The busiest comes first.
fn cities_of(entries: [Entry], from: Date?, to: Date?, crowd: Int) -> List<City> {
  claim result.sum(each => each.shows) == entries.size
  claim every each in result {
    activity.describes(each, entries.filter(entry => entry.city == each.city))
  }

  var cities = activity.grouped(entries, entry => copy entry.city).map((city, group) => {
    (some(first), some(last)) = (from, to) else panic("a show gives the period both its ends")
    activity.of_city(city, group, first, last, crowd)
  })

  cities.sort_by(each => (-each.shows, each.city[..]))
  cities
}

fn outcomes_of(found: Survey, period: Period) -> Outcomes {
  var all = Outcomes {}
  for show in found.market.shows {
    if not period.has(show.night()) { continue }
    all.total += show.listings.size
    if show.status == :on {
      all.in_shows += show.listings.size
    } else {
      all.called_off += show.listings.size
    }
  }

  for each in found.market.set_aside {
    if not period.has(each.listing.night) { continue }
    all.total += 1
    match (each.reason, each.listing.kind) {
      (:undecided, _) => all.undecided += 1
      (:extra, :parking) => all.parking += 1
      (:extra, :upgrade) => all.upgrades += 1
      (:extra | :festival_cover, _) => all.festival_passes += 1
    }
  }

  all
}

// The feed that adds the most comes first.
fn contributions_of(found: Survey, period: Period, entries: [Entry]) -> List<Contribution> {
  claim every feed in found.feeds {
    any each in result { each.feed == feed }
  }

  claim every each in result { is_tallied(each, entries) }

  var listings = Map<Text, Int>(), skipped = Map<Text, Int>()
  for show in found.market.shows {
    for listing in show.listings { add_listing(edit listings, listing, period) }
  }

  for each in found.market.set_aside { add_listing(edit listings, each.listing, period) }
  for problem in found.problems {
    if problem.is_skipped { skipped.increment(problem.feed) }
  }

  var shows = Map<Text, Int>(), only_here = Map<Text, Int>()
  for done, entry in entries {
    invariant every feed: Text {
      (shows.get(feed) else 0) == entries[..done].sum(each => each.feeds.count_of(feed))
    }

    invariant every feed: Text {
      (only_here.get(feed) else 0) == entries[..done].count(each => each.feeds == [feed])
    }

    count_each(edit shows, entry.feeds)
    if entry.feeds is [only] { only_here.get_or_insert(only, 0) += 1 }
  }

  var feeds = found.feeds.map(feed => Contribution {
    feed,
    listings: listings.get(feed) else 0,
    shows: shows.get(feed) else 0,
    only_here: only_here.get(feed) else 0,
    skipped_rows: skipped.get(feed) else 0,
  })

  feeds.sort_by(each => (-each.only_here, -each.shows, each.feed[..]))
  feeds
}

fn add_listing(edit counts: Map<Text, Int>, listing: Listing, period: Period) {
  if period.has(listing.night) { counts.increment(listing.feed) }
}

fn count_each(edit counts: Map<Text, Int>, feeds: [Text]) {
  claim every feed: Text {
    (counts.get(feed) else 0) == ((old counts).get(feed) else 0) + feeds.count_of(feed)
  }

  for done, name in feeds {
    invariant every feed: Text {
      (counts.get(feed) else 0) == ((old counts).get(feed) else 0) + feeds[..done].count_of(feed)
    }

    counts.get_or_insert(name, 0) += 1
  }
}
