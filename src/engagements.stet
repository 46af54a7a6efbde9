// Gathers listings into engagements. An engagement is one bill at one venue on one night, however
// many times it's performed there.
import graph { UnionFind }
import ./listings { Listing }

pub fn gather(take listings: List<Listing>) -> List<List<Listing>> {
  // Each listing is in exactly one engagement.
  claim every listing: Listing {
    result.sum(group => group.count_of(listing)) == (old listings).count_of(listing)
  }

  claim every group in result {
    every listing in group { (old listings).has(listing) }
  }

  labels = labels_of(listings)
  var groups = List.filled(listings.size, List<Listing>())
  for at, listing in take listings {
    invariant every each: Listing {
      groups.sum(group => group.count_of(each)) == (old listings)[..at].count_of(each)
    }

    invariant every group in groups {
      every each in group { (old listings).has(each) }
    }

    groups[labels[at]].push(listing)
  }

  groups.retain(group => not group.is_empty())
  groups
}

// Returns, for each listing, the position of one that stands for its engagement. Resemblance
// carries over, so a headliner's listing and its support act's are joined by one that names both.
pub fn labels_of(listings: [Listing]) -> List<Size> {
  var joined = UnionFind.new()
  positions = List.filled_by(listings.size, at => at)
  for _, night in positions.group_by(at => (copy listings[at].city, listings[at].night)) {
    venues = night
      .group_by(at => copy listings[at].venue.name)
      .map((_, here) => join_repeats(listings, here, edit joined))

    for index, here in venues {
      for there in venues[..=index] {
        if not listings[here[0]].venue.resembles(listings[there[0]].venue) { continue }
        join_alike(listings, here, there, edit joined)
      }
    }
  }

  joined.labels(listings.size)
}

// Joins the listings that have the very same bill, and returns one of each, so that a feed with a
// row for every seat doesn't have to be compared row by row.
fn join_repeats(listings: [Listing], positions: [Int], edit joined: UnionFind) -> List<Int> {
  var firsts = List<Int>()
  for _, repeats in positions.group_by(at => copy listings[at].bill) {
    for at in repeats { _ = joined.union(repeats[0], at) }
    firsts.push(repeats[0])
  }

  firsts
}

fn join_alike(listings: [Listing], here: [Int], there: [Int], edit joined: UnionFind) {
  for a in here {
    for b in there {
      if joined.find(a) != joined.find(b) and listings[a].bill.resembles(listings[b].bill) {
        _ = joined.union(a, b)
      }
    }
  }
}
