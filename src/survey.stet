// Takes the feeds all the way from their text to a market of shows.
import time { Date }
import ./cities { Mention }
import ./correction_file { Correction }
import ./corrections { Corrections }
import ./doors
import ./feeds { Contents, Feed, Problem }
import ./lineups
import ./listings { Listing }
import ./market { Market }
import ./moves
import ./one_night

pub data Survey { feeds: List<Text>, market: Market, problems: List<Problem> }

pub fn of(given: [Feed], rows: [Correction] = []) -> Survey {
  claim if succeeds {
    corrections_for(given.sorted(), rows) returns fixes
      and read_all(given.sorted(), fixes) returns contents
      and accounts_for(result.market, contents.listings, fixes)
  }

  of_sorted(given.sorted(), rows)
}

// Whether the market has each of the listings once, in a show or set aside, and nothing else.
spec fn accounts_for(found: Market, listings: [Listing], fixes: Corrections?) -> Bool {
  any settled: List<Listing> {
    are_kept(listings, settled)
      and are_corrected(listings, settled, fixes)
      and every each: Listing { market.times_placed(found, each) == settled.count_of(each) }
  }
}

spec fn are_kept(was: [Listing], now: [Listing]) -> Bool {
  now.size == was.size and every at, listing in now { is_kept(was[at], listing, was) }
}

// Only its city's name, date, times, status and sets may change. So it keeps its feed, line,
// kind and price, its mark as early or late, and the times that its row gave. It keeps its date and
// status too, unless a notice names that date. Its venue may only change if it has a site.
spec fn is_kept(was: Listing, now: Listing, listings: [Listing]) -> Bool {
  own_venue = if was.site is none { was.own_venue } else { now.own_venue }
  moves.is_rescheduling(Listing { ..was, city: now.city, own_venue }, now)
    and ((now.night == was.night and now.status == was.status) or is_named(was.night, listings))
}

// If any row has a night, each listing is printed with the venue that its own feed gave, as that's
// corrected on the night that's printed with it.
spec fn are_corrected(was: [Listing], now: [Listing], fixes: Corrections?) -> Bool {
  if fixes is some(given) and not given.nights.is_empty() {
    now.size == was.size and every at, listing in now {
      was[at].site is some(site) and one_night.is_printed_as(listing, site.value, given)
    }
  } else {
    true
  }
}

spec fn is_named(night: Date, listings: [Listing]) -> Bool {
  any notice in listings {
    any former in notice.former { night == former.at.night or night == notice.night }
  }
}

// The order of the feeds changes nothing, so it changes nothing that's made from a survey.
pub proof fn order_is_ignored(given: [Feed], shuffled: [Feed], rows: [Correction]) {
  require is_permutation(given, shuffled)

  claim if of(given, rows) returns found { of(shuffled, rows) == found }

  prove given.sorted() == shuffled.sorted()
}

fn of_sorted(sorted: [Feed], rows: [Correction]) -> Survey {
  claim if succeeds {
    corrections_for(sorted, rows) returns fixes
      and read_all(sorted, fixes) returns contents
      and accounts_for(result.market, contents.listings, fixes)
  }

  fixes = corrections_for(sorted, rows)
  Contents { listings, problems } = take read_all(sorted, fixes)
  all = settle(listings, fixes)
  found = market.merge(all)
  Survey { feeds: sorted.map(feed => copy feed.name), market: found, problems }
}

// Corrections need to know all of the cities first, so they take a second reading.
fn corrections_for(given: [Feed], rows: [Correction]) -> Corrections? {
  if rows.is_empty() { return none }
  listed = Set.of(read_all(given, none).listings.map(listing => copy listing.city)).keys()
  Corrections(rows, listed)
}

fn read_all(given: [Feed], fixes: Corrections?) -> Contents {
  claim if succeeds {
    result.listings == given.flat_map(feed => listings_in(feed, fixes) else [])
  }

  var all = Contents {}
  for feed in given {
    Contents { listings, problems } = feeds.read(feed, fixes)
    all.listings.append(listings)
    all.problems.append(problems)
  }

  all
}

spec fn listings_in(feed: Feed, fixes: Corrections?) -> List<Listing>? {
  if feeds.read(feed, fixes) returns contents { contents.listings } else { none }
}

fn settle(take all: List<Listing>, fixes: Corrections?) -> List<Listing> {
  claim are_kept(old all, result) and are_corrected(old all, result, fixes)

  if fixes is some(given) and not given.nights.is_empty() {
    place_by_night(edit all, given)
  } else {
    settle_cities(edit all)
    lineups.settle(edit all, needs_move: true)
    moves.follow(edit all)
  }

  lineups.settle(edit all)
  doors.settle(edit all)
  all
}

// Postponements need the cities, and decide the nights. Those decide the venues, which tell the two
// Portlands apart, so the cities are settled a second time.
fn place_by_night(edit all: List<Listing>, fixes: Corrections) {
  claim are_kept(old all, all) and are_corrected(old all, all, fixes)

  written = all.map(listing => (copy listing.city, copy listing.site))
  settle_cities(edit all)
  lineups.settle(edit all, needs_move: true)
  moves.follow(edit all, fixes)
  for at, edit listing in all {
    (city, site) = written[at]
    listing.city = city
    one_night.settle(edit listing, (site else panic("some row has a night")).value, fixes)
  }

  settle_cities(edit all)
}

fn settle_cities(edit all: List<Listing>) {
  claim all.size == (old all).size
  claim every at, listing in all { listing == Listing { ..(old all)[at], city: listing.city } }

  settled = cities.settle(all.map(listing => mention_in(listing)))
  for edit listing in all {
    listing.city = settled.get(mention_in(listing)) else panic("every mention is settled")
  }
}

fn mention_in(listing: Listing) -> Mention {
  Mention { city: listing.city, venue: listing.venue.name }
}
