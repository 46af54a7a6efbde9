// Finds each listing's engagement, by joining the alike listings of each night.
import graph { UnionFind }
import ./engagements { are_alike, are_chained, are_linked, is_night, share_night }
import ./listings { Listing }

// Returns, for each listing, the position of one that stands for its engagement. Resemblance
// carries over, so a headliner's listing and its support act's are joined by one that names both.
pub fn labels_of(listings: [Listing]) -> List<Size> {
  claim result.size == listings.size
  claim every a in 0..listings.size {
    every b in 0..listings.size {
      (if are_alike(listings[a], listings[b]) { result[a] == result[b] })
        and (if result[a] == result[b] { are_chained(listings[a], listings[b], listings) })
    }
  }

  var joined = UnionFind.new()
  nights = engagements.nights_in(listings)
  for done, night in nights {
    invariant is_sound(joined, listings)
    invariant every at in 0..done { has_joined(joined, listings, nights[at], nights[at]) }

    join_night(listings, night, edit joined)
  }

  joined.labels(listings.size)
}

spec fn are_joined(joined: UnionFind, a: Int, b: Int) -> Bool {
  joined.smallest_in_set(a) == joined.smallest_in_set(b)
}

// Whether all that was joined before still is.
spec fn extends(now: UnionFind, before: UnionFind) -> Bool {
  every a: Int {
    every b: Int {
      if are_joined(before, a, b) { are_joined(now, a, b) }
    }
  }
}

spec fn is_sound(joined: UnionFind, listings: [Listing]) -> Bool {
  every a in 0..listings.size {
    every b in 0..listings.size {
      if are_joined(joined, a, b) { are_chained(listings[a], listings[b], listings) }
    }
  }
}

spec fn has_joined(joined: UnionFind, listings: [Listing], here: [Int], there: [Int]) -> Bool {
  every a in here {
    every b in there {
      if 0 <= a < listings.size and 0 <= b < listings.size and are_alike(listings[a], listings[b]) {
        are_joined(joined, a, b)
      }
    }
  }
}

fn join_night(listings: [Listing], night: [Int], edit joined: UnionFind) {
  proved require is_night(listings, night) and is_sound(joined, listings)
  claim is_sound(joined, listings) and extends(joined, old joined)
  claim has_joined(joined, listings, night, night)

  groups = night.group_by(at => copy listings[at].venue).values()
  prove every group in groups {
    group.size > 0 and every at in group {
      night.has(at) and listings[at].venue == listings[group[0]].venue
    }
  }

  prove every at in night {
    any group in groups { group.has(at) }
  }

  var venues = List<List<Int>>()
  for done, group in groups {
    invariant venues.size == done

    venues.push(join_repeats(listings, group, edit joined))
  }

  prove every at in night {
    any here in venues {
      any first in here { is_repeat(joined, listings, first, at) }
    }
  }

  join_venues(listings, night, venues, edit joined)
}

// Whether the two positions are joined, and have the very same bill, venue and night.
spec fn is_repeat(joined: UnionFind, listings: [Listing], a: Int, b: Int) -> Bool {
  0 <= a < listings.size
    and 0 <= b < listings.size
    and are_joined(joined, a, b)
    and listings[a].bill == listings[b].bill
    and listings[a].venue == listings[b].venue
    and share_night(listings[a], listings[b])
}

spec fn stand_for(joined: UnionFind, listings: [Listing], firsts: [Int], positions: [Int]) -> Bool {
  (every first in firsts { positions.has(first) }) and every at in positions {
    any first in firsts { is_repeat(joined, listings, first, at) }
  }
}

// Joins the listings that have the very same bill, and returns one of each, so that a feed with a
// row for every seat doesn't have to be compared row by row.
fn join_repeats(listings: [Listing], positions: [Int], edit joined: UnionFind) -> List<Int> {
  proved require is_night(listings, positions) and is_sound(joined, listings)
  proved require every a in positions {
    every b in positions { listings[a].venue == listings[b].venue }
  }

  claim is_sound(joined, listings) and extends(joined, old joined)
  claim stand_for(joined, listings, result, positions)

  var firsts = List<Int>()
  bills = positions.group_by(at => copy listings[at].bill).values()
  prove every repeats in bills {
    repeats.size > 0 and every at in repeats {
      positions.has(at) and listings[at].bill == listings[repeats[0]].bill
    }
  }

  prove every at in positions {
    any repeats in bills { repeats.has(at) }
  }

  for done, repeats in bills {
    invariant firsts.size == done and every index in 0..done { firsts[index] == bills[index][0] }
    invariant every each in bills[..done] {
      every at in each { are_joined(joined, each[0], at) }
    }

    join_all(listings, repeats, edit joined)
    firsts.push(repeats[0])
  }

  firsts
}

fn join_all(listings: [Listing], positions: [Int], edit joined: UnionFind) {
  proved require every at in positions {
    0 <= at < listings.size
      and 0 <= positions[0] < listings.size
      and listings[at].bill == listings[positions[0]].bill
      and listings[at].venue == listings[positions[0]].venue
  }

  proved require is_night(listings, positions) and is_sound(joined, listings)
  claim is_sound(joined, listings) and extends(joined, old joined)
  claim every at in positions { are_joined(joined, positions[0], at) }

  for at in positions { join(listings, positions[0], at, edit joined) }
}

fn join_venues(listings: [Listing], night: [Int], venues: [List<Int>], edit joined: UnionFind) {
  proved require is_night(listings, night) and is_sound(joined, listings)
  proved require every here in venues {
    here.size > 0 and every at in here {
      night.has(at) and listings[at].venue == listings[here[0]].venue
    }
  }

  claim is_sound(joined, listings) and extends(joined, old joined)
  claim every i in 0..venues.size {
    every j in 0..=i { has_joined(joined, listings, venues[i], venues[j]) }
  }

  for index, here in venues {
    // Each pair of the venues so far has been compared.
    invariant every i in 0..index {
      every j in 0..=i { has_joined(joined, listings, venues[i], venues[j]) }
    }

    spec before = joined
    for done, there in venues[..=index] {
      invariant is_sound(joined, listings) and extends(joined, before)
      invariant every j in 0..done { has_joined(joined, listings, here, venues[j]) }

      if not listings[here[0]].venue.resembles(listings[there[0]].venue) { continue }
      join_alike(listings, here, there, edit joined)
    }
  }
}

fn join_alike(listings: [Listing], here: [Int], there: [Int], edit joined: UnionFind) {
  proved require is_sound(joined, listings)
  proved require every a in here {
    every b in there {
      0 <= a < listings.size
        and 0 <= b < listings.size
        and share_night(listings[a], listings[b])
        and listings[a].venue.resembles(listings[b].venue)
    }
  }

  claim is_sound(joined, listings) and extends(joined, old joined)
  claim has_joined(joined, listings, here, there)

  for done, a in here {
    invariant is_sound(joined, listings) and extends(joined, old joined)
    invariant has_joined(joined, listings, here[..done], there)

    spec before = joined
    for tried, b in there {
      invariant is_sound(joined, listings) and extends(joined, before)
      invariant every each in there[..tried] {
        if are_alike(listings[a], listings[each]) { are_joined(joined, a, each) }
      }

      if joined.find(a) != joined.find(b) and listings[a].bill.resembles(listings[b].bill) {
        join(listings, a, b, edit joined)
      }
    }
  }
}

fn join(_listings: [Listing], a: Int, b: Int, edit joined: UnionFind) {
  proved require is_sound(joined, _listings)
  proved require 0 <= a < _listings.size
    and 0 <= b < _listings.size
    and are_linked(_listings[a], _listings[b])
  claim is_sound(joined, _listings) and extends(joined, old joined) and are_joined(joined, a, b)

  _ = joined.union(a, b)
}
