// Gathers listings into engagements. An engagement is one bill at one venue on one night, however
// many times it's performed there.
import ./labels { labels_of }
import ./listings { CityNight, Listing }

pub fn share_night(a: Listing, b: Listing) -> Bool { a.city == b.city and a.night == b.night }

// Whether they have one city and night, their venues' names are alike, and one's headliner is on
// the other's bill.
pub fn are_alike(a: Listing, b: Listing) -> Bool {
  share_night(a, b)
    and a.venue.resembles(b.venue)
    and b.venue.resembles(a.venue)
    and (a.bill.has_headliner_of(b.bill) or b.bill.has_headliner_of(a.bill))
}

// Like `are_alike`, but without relying on a name to resemble itself or to be compared both ways.
pub spec fn are_linked(a: Listing, b: Listing) -> Bool {
  opaque
  share_night(a, b)
    and ((a.venue == b.venue and a.bill == b.bill)
      or (a.venue.resembles(b.venue) and a.bill.resembles(b.bill)))
}

// Whether nothing in `part` is alike to any of the other listings.
pub spec fn stands_alone(part: [Listing], listings: [Listing]) -> Bool {
  every a in listings {
    every b in listings {
      if are_linked(a, b) { part.has(a) == part.has(b) }
    }
  }
}

// Whether the group is of one night, and a chain of alike listings joins any two of it. So it's
// never on both sides of a line that no likeness crosses.
pub spec fn hangs_together(group: [Listing], listings: [Listing]) -> Bool {
  every a in group {
    every b in group { are_chained(a, b, listings) }
  }
}

pub spec fn are_chained(a: Listing, b: Listing, listings: [Listing]) -> Bool {
  share_night(a, b) and every part: List<Listing> {
    if stands_alone(part, listings) { part.has(a) == part.has(b) }
  }
}

pub fn gather(take listings: List<Listing>) -> List<List<Listing>> {
  // Each listing is in exactly one engagement.
  claim every listing: Listing {
    result.sum(group => group.count_of(listing)) == (old listings).count_of(listing)
  }

  claim every group in result {
    every listing in group { (old listings).has(listing) }
  }

  // Alike listings are in the same one.
  claim every j in 0..result.size {
    every i in 0..j { are_unlike(result[i], result[j]) }
  }

  // Nothing else is.
  claim every group in result { hangs_together(group, old listings) }

  labels = labels_of(listings)
  var groups = List.filled(listings.size, List<Listing>())
  for at, listing in take listings {
    invariant every each: Listing {
      groups.sum(group => group.count_of(each)) == (old listings)[..at].count_of(each)
    }

    invariant every label, group in groups {
      every each in group {
        any from in 0..at { labels[from] == label and (old listings)[from] == each }
      }
    }

    groups[labels[at]].push(listing)
  }

  prove every j in 0..groups.size {
    every i in 0..j { are_unlike(groups[i], groups[j]) }
  }

  prove every group in groups { hangs_together(group, old listings) }
  groups.retain(group => not group.is_empty())
  groups
}

pub spec fn are_unlike(one: [Listing], other: [Listing]) -> Bool {
  every a in one {
    every b in other { not are_alike(a, b) }
  }
}

// Like `gather`, but returns the positions of each engagement's listings.
pub fn positions_of(listings: [Listing]) -> List<List<Int>> {
  claim every group in result { is_engagement(listings, group) }
  claim every at in 0..listings.size {
    any group in result { group.has(at) }
  }

  labels = labels_of(listings)
  var groups = Map<Size, List<Int>>()
  for at, label in labels {
    invariant every key, group in groups {
      every each in group { 0 <= each < at and labels[each] == key }
    }

    invariant every each in 0..at { groups.get(labels[each]) is some(group) and group.has(each) }

    groups.get_or_insert(label, []).push(at)
  }

  groups.values()
}

pub spec fn is_engagement(listings: [Listing], group: [Int]) -> Bool {
  (every at in group { 0 <= at < listings.size })
    and (every a in group {
      every b in group { are_chained(listings[a], listings[b], listings) }
    })
    and every a in group {
      every b in 0..listings.size {
        if are_alike(listings[a], listings[b]) { group.has(b) }
      }
    }
}

// Returns the positions of the listings of each city and night.
pub fn nights_in(listings: [Listing]) -> List<List<Int>> {
  claim every night in result { is_night(listings, night) }
  claim every a in 0..listings.size {
    every b in 0..listings.size {
      if share_night(listings[a], listings[b]) {
        any night in result { night.has(a) and night.has(b) }
      }
    }
  }

  var groups = Map<CityNight, List<Int>>()
  for at, listing in listings {
    invariant every key, group in groups {
      every each in group { 0 <= each < at and listings[each].city_night() == key }
    }

    invariant every each in 0..at {
      groups.get(listings[each].city_night()) is some(group) and group.has(each)
    }

    groups.get_or_insert(listing.city_night(), []).push(at)
  }

  groups.values()
}

// Whether they're the positions of listings of one night.
pub spec fn is_night(listings: [Listing], positions: [Int]) -> Bool {
  (every at in positions { 0 <= at < listings.size }) and every a in positions {
    every b in positions { share_night(listings[a], listings[b]) }
  }
}
