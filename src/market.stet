// Decides what becomes of each listing: it's part of one show, or it's set aside for a reason.
import time { Date }
import ./bills { Bill }
import ./engagements
import ./listings { Listing }
import ./shows { Show }
import ./venues { Venue }

// - :extra isn't a ticket to one show.
// - :festival_cover is for a festival day whose concerts are listed themselves.
// - :undecided fits several shows equally well.
pub type Reason = extra | festival_cover | undecided

pub data SetAside { listing: Listing, reason: Reason }

// The shows are in order of night, city and time.
pub data Market { shows: List<Show> = [], set_aside: List<SetAside> = [] }

spec fn times_placed(market: Market, listing: Listing) -> Int {
  shows.times_in(market.shows, listing)
    + market.set_aside.count(each => identical(each.listing, listing))
}

pub fn merge(take listings: List<Listing>) -> Market {
  // Each listing is in one show or is set aside, and never both. Nothing else is in either.
  claim every listing: Listing {
    times_placed(result, listing) == (old listings).count_of(listing)
  }

  // A concert's listing is only left out if it's undecided.
  claim every each in result.set_aside {
    if each.listing.kind == :concert { each.reason == :undecided }
  }

  var market = Market {}, tickets = List<Listing>()
  stages = stages_of(listings)
  covered = covered_festivals(listings, stages)
  for done, listing in take listings {
    invariant every each: Listing {
      times_placed(market, each) + tickets.count_of(each) == (old listings)[..done].count_of(each)
    }

    invariant every each in tickets { each.kind.is_admission() }

    if not listing.kind.is_admission() {
      market.set_aside.push(SetAside { listing, reason: :extra })
    } else if is_festival_cover(listing, stages) or is_covered_elsewhere(listing, covered) {
      market.set_aside.push(SetAside { listing, reason: :festival_cover })
    } else {
      tickets.push(listing)
    }
  }

  groups = engagements.gather(tickets)
  spec all_groups = groups
  for done, engagement in take groups {
    invariant every each: Listing {
      times_placed(market, each) + all_groups[done..].sum(group => group.count_of(each))
        == (old listings).count_of(each)
    }

    shows.Split { shows: found, undecided } = shows.split(engagement)
    market.shows.append(found)
    market.set_aside.append(undecided.map(listing => SetAside { listing, reason: :undecided }))
  }

  market.shows.sort_by(
    show => (show.night(), show.city(), show.start() else 0, show.title(), show.venue() else "")
  )
  market
}

// The venues that have a concert, for each city and night.
type Stages = Map<(Text, Date), Set<Venue>>

fn stages_of(listings: [Listing]) -> Stages {
  var stages: Stages = Map()
  for listing in listings {
    if listing.kind != :concert or not listing.venue.is_known() { continue }
    _ = stages.get_or_insert((copy listing.city, listing.night), Set()).add(listing.venue)
  }

  stages
}

// Counting a festival's day as well as its concerts would count the same music twice.
fn is_festival_cover(listing: Listing, stages: Stages) -> Bool {
  if listing.kind == :concert or not listing.venue.is_known() { return false }
  stages.get((copy listing.city, listing.night)) is some(busy)
    and busy.any(venue => venue.resembles(listing.venue))
}

// The festivals whose own concerts are listed, for each city and night.
type Festivals = Map<(Text, Date), Set<Bill>>

fn covered_festivals(listings: [Listing], stages: Stages) -> Festivals {
  var covered: Festivals = Map()
  for listing in listings {
    if not listing.kind.is_admission() or not is_festival_cover(listing, stages) { continue }
    _ = covered.get_or_insert((copy listing.city, listing.night), Set()).add(listing.bill)
  }

  covered
}

// A festival's listing without a venue goes the way of those that have one.
fn is_covered_elsewhere(listing: Listing, covered: Festivals) -> Bool {
  if listing.kind == :concert or listing.venue.is_known() { return false }
  covered.get((copy listing.city, listing.night)) is some(bills)
    and bills.any(bill => bill.resembles(listing.bill))
}
