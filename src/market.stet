// Decides what becomes of each listing: it's part of one show, or it's set aside for a reason.
import time { Date }
import ./engagements
import ./listings { Listing }
import ./shows { Show }
import ./venues { Venue }

// - :extra isn't a ticket to one show.
// - :festival_cover is for a festival day whose concerts are listed themselves.
// - :undecided fits several shows equally well.
pub type Reason = extra | festival_cover | undecided

pub data SetAside { listing: Listing, reason: Reason }

// The shows are in order of night, city and time.
pub data Market { shows: List<Show> = [], set_aside: List<SetAside> = [] }

pub fn merge(take listings: List<Listing>) -> Market {
  var market = Market {}, tickets = List<Listing>()
  stages = stages_of(listings)
  for listing in take listings {
    if not listing.kind.is_admission() {
      market.set_aside.push(SetAside { listing, reason: :extra })
    } else if is_festival_cover(listing, stages) {
      market.set_aside.push(SetAside { listing, reason: :festival_cover })
    } else {
      tickets.push(listing)
    }
  }

  for engagement in take engagements.gather(tickets) {
    shows.Split { shows: found, undecided } = shows.split(engagement)
    market.shows.append(found)
    for listing in take undecided {
      market.set_aside.push(SetAside { listing, reason: :undecided })
    }
  }

  market.shows.sort_by(
    show => (show.night(), show.city(), show.start() else 0, show.title(), show.venue() else "")
  )
  market
}

// The venues that have a concert, for each city and night.
type Stages = Map<(Text, Date), Set<Venue>>

fn stages_of(listings: [Listing]) -> Stages {
  var stages: Stages = Map()
  for listing in listings {
    if listing.kind != :concert or not listing.venue.is_known() { continue }
    _ = stages.get_or_insert((copy listing.city, listing.night), Set()).add(listing.venue)
  }

  stages
}

// Counting a festival's day as well as its concerts would count the same music twice.
fn is_festival_cover(listing: Listing, stages: Stages) -> Bool {
  if listing.kind == :concert or not listing.venue.is_known() { return false }
  stages.get((copy listing.city, listing.night)) is some(busy)
    and busy.any(venue => venue.resembles(listing.venue))
}
