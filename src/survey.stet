// Takes the feeds all the way from their text to a market of shows.
import ./correction_file { Correction }
import ./corrections { Corrections }
import ./feeds { Contents, Feed, Problem }
import ./listings { Listing }
import ./market { Market }
import ./one_night
import ./settling

pub data Survey { feeds: List<Text>, market: Market, problems: List<Problem> }

pub fn of(given: [Feed], rows: [Correction] = []) -> Survey {
  claim if succeeds {
    corrections_for(given.sorted(), rows) returns fixes
      and read_all(given.sorted(), fixes) returns contents
      and accounts_for(result.market, contents.listings, fixes)
  }

  of_sorted(given.sorted(), rows)
}

// Whether the market has each of the listings once, in a show or set aside, and nothing else.
spec fn accounts_for(found: Market, listings: [Listing], fixes: Corrections?) -> Bool {
  any settled: List<Listing> {
    settling.are_kept(listings, settled)
      and settling.are_corrected(listings, settled, fixes)
      and every each: Listing { market.times_placed(found, each) == settled.count_of(each) }
  }
}

// The order of the feeds changes nothing, so it changes nothing that's made from a survey.
pub proof fn order_is_ignored(given: [Feed], shuffled: [Feed], rows: [Correction]) {
  require is_permutation(given, shuffled)

  claim if of(given, rows) returns found { of(shuffled, rows) == found }

  prove given.sorted() == shuffled.sorted()
}

fn of_sorted(sorted: [Feed], rows: [Correction]) -> Survey {
  claim if succeeds {
    corrections_for(sorted, rows) returns fixes
      and read_all(sorted, fixes) returns contents
      and accounts_for(result.market, contents.listings, fixes)
  }

  fixes = corrections_for(sorted, rows)
  Contents { listings, problems } = take read_all(sorted, fixes)
  all = settling.settle(listings, fixes)
  found = market.merge(all)
  Survey { feeds: sorted.map(feed => copy feed.name), market: found, problems }
}

// Corrections need to know all of the cities first, so they take a second reading.
fn corrections_for(given: [Feed], rows: [Correction]) -> Corrections? {
  if rows.is_empty() { return none }
  listed = Set.of(read_all(given, none).listings.map(listing => copy listing.city)).keys()
  Corrections(rows, listed)
}

fn read_all(given: [Feed], fixes: Corrections?) -> Contents {
  claim if succeeds {
    result.listings == given.flat_map(feed => listings_in(feed, fixes) else [])
  }

  claim if succeeds { one_night.are_waiting(result.listings, fixes) }

  var all = Contents {}
  for feed in given {
    Contents { listings, problems } = feeds.read(feed, fixes)
    all.listings.append(listings)
    all.problems.append(problems)
  }

  all
}

spec fn listings_in(feed: Feed, fixes: Corrections?) -> List<Listing>? {
  if feeds.read(feed, fixes) returns contents { contents.listings } else { none }
}
