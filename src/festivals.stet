// Decides which of a festival's days give way to their own concerts. Counting both would count the
// same music twice.
import ./bills { Bill }
import ./engagements
import ./listings { CityNight, Listing }
import ./market
import ./venues { Venue }

// The concerts that may stand in for a festival's day, and the days that they do.
pub type Cover { stages: Stages, covered: Festivals }

pub fn Cover.new(listings: [Listing]) -> Cover {
  stages = stages_of(listings)
  Cover { covered: covered_festivals(listings, stages), stages }
}

// Whether concerts are counted in place of this ticket's day.
pub fn Cover.has(self, listing: Listing) -> Bool {
  claim if result { listing.kind != :concert }

  is_covered(listing, @stages) or is_covered_elsewhere(listing, @covered, @stages)
}

// A concert that goes ahead, by all that its listings call it and its venue.
data Stage { titles: Set<Text>, venues: Set<Venue> }

// Those of each city and night that has a festival.
type Stages = Map<CityNight, List<Stage>>

fn stages_of(listings: [Listing]) -> Stages {
  var stages: Stages = Map()
  for night in engagements.nights_in(listings) {
    if not night.any(at => listings[at].kind is :festival | :day_pass) { continue }
    concerts = night.map(at => copy listings[at]).filter(each => each.kind == :concert)
    stages[listings[night[0]].city_night()] = going_ahead(concerts)
  }

  stages
}

// Any feed may call a concert off, so it takes all of the night's to know.
fn going_ahead(take concerts: List<Listing>) -> List<Stage> {
  proved require every each in concerts { each.kind == :concert }

  found = market.split_all(concerts)
  found.shows.filter(show => show.status == :on).map(show => {
    // An undecided listing may be the only one that gives the venue.
    unplaced = show.listings.filter(each => not each.venue.is_known())
    hints = found.undecided.filter(each => unplaced.any(own => engagements.are_alike(own, each)))
    all = show.listings + hints
    Stage {
      titles: Set.of(all.map(each => copy each.title_as_read())),
      venues: Set.of(all.map(each => copy each.venue).filter(venue => venue.is_known())),
    }
  })
}

fn Stage.may_be_at(self, venue: Venue) -> Bool { @venues.any(own => own.resembles(venue)) }

fn is_covered(listing: Listing, stages: Stages) -> Bool {
  if listing.kind == :concert or not listing.venue.is_known() { return false }
  stages.get(listing.city_night()) is some(busy) and busy.any(stage => stage.stands_in_for(listing))
}

fn Stage.stands_in_for(self, day: Listing) -> Bool {
  @may_be_at(day.venue)
    and (@venues.any(venue => venue.shares_grounds(day.venue))
      or @titles.any(title => day.bill.is_named_in(title)))
}

// The festivals whose own concerts stand in for them, for each city and night.
type Festivals = Map<CityNight, Set<(Bill, Venue)>>

fn covered_festivals(listings: [Listing], stages: Stages) -> Festivals {
  var covered: Festivals = Map()
  for listing in listings {
    if not listing.kind.is_admission() or not is_covered(listing, stages) { continue }
    edit own = covered.get_or_insert(listing.city_night(), Set())
    _ = own.add((listing.bill, listing.venue))
  }

  covered
}

// A festival's listing goes the way of its others, if it has no venue or one like the concert's.
fn is_covered_elsewhere(listing: Listing, covered: Festivals, stages: Stages) -> Bool {
  if listing.kind == :concert { return false }
  night = listing.city_night()
  covered.get(night) is some(days)
    and days.any(((bill, venue)) => bill.resembles(listing.bill) and venue.resembles(listing.venue))
    and stages.get(night) is some(busy)
    and busy.any(stage => stage.may_be_at(listing.venue))
}
