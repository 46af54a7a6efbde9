// Finds the sets that one feed lists under one heading, such as "Lollapalooza: Muse" at eight and
// "Lollapalooza: Iron Owls" at seven, and marks each listing with the sets that it names.
// A set is always one act of such a lineup. One act's early and late shows are performances.
import time { Date }
import ./bills { Bill }
import ./headings { Billing }
import ./listings { CityNight, Listing, Spot }
import ./strangers
import ./when { Minute, When }

pub fn settle(edit listings: List<Listing>) {
  claim are_marked(old listings, listings)

  mark_nights(edit listings, nights_of(listings))
}

// Marks just the nights that some listing has moved from or to. Postponements need no others, and
// finding sets is slow enough that those are left until every listing is on its last night.
pub fn settle_around_moves(edit listings: List<Listing>) {
  claim are_marked(old listings, listings)

  var nights = nights_of(listings)
  nights.retain(night => night.any(visit => not listings[visit.at].former.is_empty()))
  mark_nights(edit listings, nights)
}

fn mark_nights(edit listings: List<Listing>, nights: [List<Visit>]) {
  claim are_marked(old listings, listings)

  for night in nights {
    invariant are_marked(old listings, listings)

    sets = sets_in(listings, night)
    if sets.is_empty() { continue }
    all = strangers.context_of(night.map(visit => listings[visit.at].placed(visit.time)))
    for visit in night { mark(edit listings[visit.at], sets, all) }
  }
}

// The concert's listing at `at` is on that night, or says that it was.
data Visit { at: Int, time: When }

// A notice is among its old night's too, so that it takes its set to the new one. Returns no nights
// if nothing could be a set.
fn nights_of(listings: [Listing]) -> List<List<Visit>> {
  if not listings.any(listing => may_be_set(listing)) { return [] }
  var nights = Map<CityNight, List<Visit>>()
  for at, listing in listings {
    if listing.kind != :concert { continue }
    for time in [listing.at()] + listing.former.map(former => former.at) {
      night = CityNight { city: listing.city, night: time.night }
      nights.get_or_insert(night, []).push(Visit { at, time })
    }
  }

  nights.values()
}

pub spec fn are_marked(was: [Listing], now: [Listing]) -> Bool {
  now.size == was.size and every at, listing in now { is_marked(was[at], listing) }
}

// Whether it's the same listing, but for a concert's sets.
spec fn is_marked(was: Listing, now: Listing) -> Bool {
  now == was or (was.kind == :concert and now == was.marked_as(now))
}

// Whether a listing could be a set's own. It's a quick test, and most fail it.
pub fn may_be_set(listing: Listing) -> Bool {
  not listing.listed.is_empty() and listing.title_as_read().contains(": ")
}

// An act's `row` under some heading. `spots` has each time that its feed gives the act there.
data ActsSet { row: Listing, heading: Text, act: Bill, spots: List<Spot> }

fn sets_in(listings: [Listing], night: [Visit]) -> List<ActsSet> {
  var sets = List<ActsSet>()
  candidates = night.filter(visit => may_be_set(listings[visit.at]))
  for _, own in candidates.group_by(visit => copy listings[visit.at].feed) {
    if own.all(visit => listings[visit.at].listed == listings[own[0].at].listed) { continue }

    // Rows that differ only in their seats' prices are one set.
    placed =
      own.map(visit => Listing { ..listings[visit.at].placed(visit.time), line: 0, price: none })
    rows = Set.of(placed).keys()
    for _, billed in rows.flat_map(row => sets_of(row)).group_by(set => copy set.heading) {
      sets.append(lineup_of(billed))
    }
  }

  sets
}

fn sets_of(row: Listing) -> List<ActsSet> {
  // The doors aren't a show time.
  if row.listed.any(each => each.start == row.doors) { return [] }
  is_notice = listings.is_notice(row.status, row.former)
  headings.billings_of(row.title_as_read(), is_notice).map(billing => {
    Billing { heading, act } = billing
    spots = times_of(row).map(((night, start)) => Spot { feed: row.feed, heading, night, start })
    ActsSet { row, heading, act, spots }
  })
}

// A set that has moved goes by its old time, since its new one may be another's.
fn times_of(row: Listing) -> List<(Date, Minute)> {
  first = row.listed.filter(each => each.is_old)
  (if first.is_empty() { row.listed } else { first }).map(each => (each.night, each.start))
}

// Takes one feed's rows under one heading, and returns none unless two acts have different times.
fn lineup_of(billed: [ActsSet]) -> List<ActsSet> {
  if billed.all(set => set.spots == billed[0].spots) { return [] }
  sets = billed.map(set => {
    same = billed.filter_map(each => if each.act.shares_lead(set.act) { each.spots } else { none })
    ActsSet { ..set, spots: Set.of(same.flat_map(spots => spots)).keys() }
  })

  times = Set.of(sets.map(set => set.spots.sorted()))
  if times.any(a => times.any(b => not a.any(spot => b.has(spot)))) { sets } else { [] }
}

fn mark(edit listing: Listing, sets: [ActsSet], all: [Listing]) {
  require listing.kind == :concert
  claim listing == (old listing).marked_as(listing)

  own = sets.filter(set => set.is_from(listing))
  named = named_by(listing, own, sets, all)
  if named.is_empty() { return }
  listing.sets = Set.of(listing.sets + named).keys().sorted()

  // A listing that names the act under some other heading is then alike to the set's own.
  for set in own { listing.bill.add_headliner_of(set.act) }
}

fn ActsSet.is_from(self, listing: Listing) -> Bool {
  @row.feed == listing.feed
    and @row.listed == listing.listed
    and @row.venue == listing.venue
    and @row.title_as_read() == listing.title_as_read()
}

// Returns the spots of the sets that the listing is for. It only goes by a support act, its own or
// a set's, if nothing else names one. In a lineup where it's one of the `own`, it's for no other.
fn named_by(listing: Listing, own: [ActsSet], sets: [ActsSet], all: [Listing]) -> List<Spot> {
  var starred = own.flat_map(set => set.spots), supporting = List<Spot>()
  for set in sets {
    if own.any(each => each.row.feed == set.row.feed and each.heading == set.heading) { continue }
    is_named = listing.bill.has_headliner_of(set.act)
    if not is_named and not listing.bill.opens_for(set.row.bill) { continue }
    if listing.venue.differs_from(set.row.venue) { continue }
    if strangers.at_two_places(listing, set.row, all) { continue }
    if listing.bill.stars(set.act) {
      starred.extend(set.spots)
    } else {
      supporting.extend(set.spots)
    }
  }

  if starred.is_empty() { supporting } else { starred }
}
