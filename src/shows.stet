// Splits an engagement into its performances, each of which is one show.
import time { Date }
import ./bills { Bill }
import ./clashes
import ./listings { Listing }
import ./names
import ./notices { Status }
import ./when { Minute }

pub type Show { pub readonly listings: List<Listing>, pub readonly status: Status = :on }
  claim @listings.size > 0
  // Parking, an upgrade or a pass for several days is never any part of a show.
  claim every listing in @listings { listing.kind is not :parking | :upgrade | :multi_day_pass }
  // No show has both an early and a late performance in it, whatever else it has.
  claim every a in @listings {
    every b in @listings { not clashes.is_before(a, b) }
  }
  // Nor two that one feed listed as separate sets, wherever postponements and doors have put them.
  claim every a in @listings {
    every b in @listings { not clashes.were_two_sets(a, b) }
  }

// A listing has to agree with all of a show's listings, and not just one. Otherwise a listing at
// eight would chain a show at seven to one at nine.
fn Show.admits(self, listing: Listing) -> Bool {
  @listings.all(
    own => not clashes.clash(own, listing) and not clashes.were_listed_apart(own, listing)
  )
}

// All of a show's listings have the same city and night.
pub fn Show.city(self) -> Str { @listings[0].city }
pub fn Show.night(self) -> Date { @listings[0].night }

pub fn Show.title(self) -> Text {
  @vote(listing => copy listing.title) else panic("a show has a listing, and that has a title")
}

pub fn Show.genre(self) -> Text? { @vote(listing => copy listing.genre) }

// Each feed has one vote for each answer that it gives. A support act's own listings only get a say
// if no other has an answer.
fn Show.vote(self, answer: fn(Listing) -> Text?) -> Text? {
  bills = Set.of(@listings.map(listing => copy listing.bill))
  var votes = Set<(Text, Text)>(), support_votes = Set<(Text, Text)>()
  for listing in @listings {
    vote = (copy listing.feed, answer(listing) else continue)
    is_support = bills.any(bill => listing.bill.opens_for(bill))
    _ = if is_support { support_votes.add(vote) } else { votes.add(vote) }
  }

  names.commonest((if votes.is_empty() { support_votes } else { votes }).map(vote => copy vote.1))
}

pub fn Show.venue(self) -> Text? {
  known = @listings.filter(listing => listing.venue.is_known())
  names.commonest(known.map(listing => copy listing.venue.name))
}

// The time that most of its listings give. A tie goes to the later, as the earlier is the doors'.
pub fn Show.start(self) -> Minute? {
  var votes = Map<Minute, Int>()
  for start in @listings.filter_map(listing => listing.start) { votes.increment(start) }
  (try votes.map((start, count) => (count, start)).max()).1
}

// How well a listing that the show admits fits it. Lower is better.
fn Show.distance_to(self, listing: Listing) -> (Bool, Int) {
  if listing.start is not none {
    gap = @listings.filter_map(own => clashes.minutes_apart(own, listing)).min()
    return (gap is none, gap else 0)
  }

  sitting = listing.sitting else return (false, 0)
  if @listings.any(own => own.sitting == sitting) { return (false, 0) }
  start = @start() else return (true, 0)
  (true, if sitting == :late { -start } else { start })
}

// Returns the positions of the shows that a listing fits best, among one engagement's. There are
// several if nothing in the listing tells them apart.
pub fn best_fits(shows: [Show], listing: Listing) -> List<Int> {
  claim every at in result { 0 <= at < shows.size and shows[at].admits(listing) }
  claim result.size <= shows.size

  var fits = List<Int>()
  for at, show in shows {
    if show.admits(listing) { fits.push(at) }
  }

  if fits.size <= 1 { return fits }
  distances = shows.map(show => show.distance_to(listing))
  nearest = fits.map(at => distances[at]).min()
  fits.filter(at => distances[at] == nearest)
}

// `undecided` has the listings that fit several of the shows equally well.
pub data Split { shows: List<Show> = [], undecided: List<Listing> = [] }

pub spec fn times_in(shows: [Show], listing: Listing) -> Int {
  shows.sum(show => show.listings.count_of(listing))
}

pub fn split(take engagement: List<Listing>) -> Split {
  proved require every listing in engagement { listing.kind.is_admission() }

  // Each listing is in one show or is undecided, and never both.
  claim every listing: Listing {
    times_in(result.shows, listing) + result.undecided.count_of(listing)
      == (old engagement).count_of(listing)
  }

  // Doubt is no excuse unless there are two shows to choose from.
  claim result.undecided.is_empty() or result.shows.size >= 2

  var split = Split {}
  notices = engagement.filter(listing => listing.status != :on)
  ordered = clearest_first(engagement)
  for done, listing in ordered {
    invariant every each: Listing {
      times_in(split.shows, each) + split.undecided.count_of(each) == ordered[..done].count_of(each)
    }

    match best_fits(split.shows, listing) {
      [] => split.shows.push(Show { listings: [listing] })
      [at] => split.shows[at].listings.push(listing)
      else => split.undecided.push(listing)
    }
  }

  // A notice that doesn't say which performance it means calls off each that it could.
  for notice in notices {
    for at in best_fits(split.shows, notice) { split.shows[at].call_off(notice) }
  }

  split
}

// The show goes on if it's only a support act that has dropped out.
fn Show.call_off(edit self, notice: Listing) {
  if @listings.any(own => notice.bill.opens_for(own.bill)) { return }
  if @status != :canceled { @status = notice.status }
}

// The listings that say the most set out the performances, before the vaguer ones choose among
// them.
fn clearest_first(take listings: List<Listing>) -> List<Listing> {
  claim is_permutation(result, old listings)

  var times = Map<Text, Timetable>()
  for listing in listings {
    start = listing.start else continue
    _ = times.get_or_insert(listing.feed, Map()).get_or_insert(start, Set()).add(listing.bill)
  }

  listings.sort_by(listing => {
    own: read Timetable? = times.get(listing.feed)
    (has_earlier, has_later) = if own is some(all) {
      other_sets(listing, all)
    } else {
      (false, false)
    }

    (
      (listing.start is none, not listing.venue.is_known(), not (has_earlier or has_later)),
      (listing.sitting is none, (own?.size else 0) < 2),
      (listing.start else 0, not has_earlier),
      listing.tie_break(),
    )
  })

  listings
}

// The bills that one feed lists at each time.
type Timetable = Map<Minute, Set<Bill>>

// Whether the listing's own feed has an earlier performance of its act, and whether it has a later.
fn other_sets(listing: Listing, own: Timetable) -> (Bool, Bool) {
  start = listing.start else return (false, false)
  others = own.filter_map((time, bills) => {
    is_apart = (time - start).abs() > clashes.max_minutes_apart_in_feed
    if is_apart and bills.any(bill => clashes.is_same_act(bill, listing.bill)) {
      time
    } else {
      none
    }
  })

  (others.any(time => time < start), others.any(time => time > start))
}
