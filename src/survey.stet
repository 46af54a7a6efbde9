// Takes the feeds all the way from their text to a market of shows.
import ./cities { Mention }
import ./doors
import ./feeds { Feed, Problem }
import ./listings { Listing }
import ./market { Market }
import ./moves

pub data Survey { feeds: List<Text>, market: Market, problems: List<Problem> }

pub fn of(given: [Feed]) -> Survey { of_sorted(given.sorted()) }

// The order of the feeds changes nothing, so it changes nothing that's made from a survey.
pub proof fn order_is_ignored(given: [Feed], shuffled: [Feed]) {
  require is_permutation(given, shuffled)

  claim if of(given) returns found { of(shuffled) == found }

  prove given.sorted() == shuffled.sorted()
}

fn of_sorted(sorted: [Feed]) -> Survey {
  var all = List<Listing>(), problems = List<Problem>()
  for feed in sorted {
    feeds.Contents { listings, problems: found } = feeds.read(feed)
    all.append(listings)
    problems.append(found)
  }

  settle_cities(edit all)
  moves.follow(edit all)
  doors.settle(edit all)
  Survey { feeds: sorted.map(feed => copy feed.name), market: market.merge(all), problems }
}

fn settle_cities(edit all: List<Listing>) {
  settled = cities.settle(all.map(listing => mention_in(listing)))
  for edit listing in all {
    listing.city = settled.get(mention_in(listing)) else panic("every mention is settled")
  }
}

fn mention_in(listing: Listing) -> Mention {
  Mention { city: listing.city, venue: listing.venue.key() }
}
