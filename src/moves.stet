// When one feed says that a show has moved, this moves the other feeds' stale listings after it.
import time { Date }
import ./clashes
import ./corrections { Corrections }
import ./departures { Move }
import ./engagements
import ./lineups
import ./listings { CityNight, Listing }
import ./one_night { Way }
import ./settling
import ./shows
import ./when { When }

// The listing at `at` wasn't meant by that night's moves in that direction. It isn't asked again,
// since once the late show has gone, its notice might seem to fit the early one.
data Stay { at: Int, night: Date, goes_later: Bool }

// Whether it's the same listing, but for its night and times, and a status that may be cleared. Its
// venue can only change while it's provisional. It may have been marked with its sets.
pub spec fn is_rescheduling(was: Listing, now: Listing) -> Bool {
  marked = was.marked_as(now)
  rehoused = Listing { ..marked, venue: now.venue, venue_status: now.venue_status }
  now == Listing {
    ..rehoused,
    night: now.night,
    start: now.start,
    doors: now.doors,
    status: now.status,
  }
    and (now.status == was.status or now.status == :on)
    and one_night.is_rehousing(marked, rehoused)
    and now.own_site() == was.own_site()
}

// Whether a notice in that city has it as a show's old date or its new one.
pub spec fn is_in_news(city: Text, night: Date, listings: [Listing]) -> Bool {
  any notice in listings {
    notice.city == city
      and any former in notice.former { night == former.at.night or night == notice.night }
  }
}

pub spec fn has_followed(was: Listing, now: Listing, listings: [Listing]) -> Bool {
  now == was
    or (is_rescheduling(was, now)
      and was.kind.is_admission()
      and is_in_news(was.city, was.night, listings)
      and is_in_news(was.city, now.night, listings))
}

spec fn have_followed(was: [Listing], now: [Listing]) -> Bool {
  now.size == was.size and every at, listing in now { has_followed(was[at], listing, was) }
}

pub fn follow(edit listings: List<Listing>, fixes: Corrections? = none) {
  // Every listing is kept. Only a ticket's date, times and status change, and only on the nights
  // that notices name. With a correction for one night, it may also take its notice's venue.
  claim have_followed(old listings, listings)

  var moves = Map<CityNight, List<Move>>(), residents = Map<CityNight, List<Int>>()
  for move in take moves_in(listings) {
    invariant are_filed(moves, listings)

    file(edit moves, move, proof_only(listings))
  }

  for at, listing in listings {
    invariant are_housed(residents, listings)

    residents.get_or_insert(listing.city_night(), []).push(at)
  }

  for night in moves.keys() {
    invariant have_followed(old listings, listings)
      and are_filed(moves, old listings)
      and are_housed(residents, listings)

    edit notes = moves.get(night) else panic("it's a key")
    settle_night(
      edit listings,
      residents.get(night) else [],
      edit notes,
      proof_only(old listings),
      proof_only(night),
    )
  }

  for move in take replacements(moves, listings, residents, proof_only(old listings)) {
    invariant are_filed(moves, old listings)

    file(edit moves, move, proof_only(old listings))
  }

  // A sweep follows any number of moves in its own direction. The last goes later, so feeds that
  // each point at the other's date end up at the later one.
  var stayed = Set<Stay>()
  for goes_later in [true, false, true] {
    invariant have_followed(old listings, listings)
      and are_filed(moves, old listings)
      and are_housed(residents, listings)

    var nights = moves.keys().sorted()
    if not goes_later { nights.reverse() }
    for night in nights {
      invariant have_followed(old listings, listings)
        and are_filed(moves, old listings)
        and are_housed(residents, listings)

      edit notes = moves.get(night) else panic("it's a key")
      if not notes.any(move => move.goes_later() == goes_later) { continue }
      here = residents.swap_remove(night) else continue

      // Listings may have arrived since this night was settled.
      settle_night(edit listings, here, edit notes, proof_only(old listings), proof_only(night))
      prove are_housed(residents, listings)
      move_out(edit listings, here, notes, goes_later, fixes, edit stayed)
      prove are_housed(residents, listings)
      prove have_followed(old listings, listings)
      for at in here {
        invariant are_housed(residents, listings)

        residents.get_or_insert(listings[at].city_night(), []).push(at)
      }
    }
  }
}

spec fn is_on(listing: Listing, night: CityNight) -> Bool { listing.city_night() == night }

spec fn are_housed(residents: Map<CityNight, List<Int>>, listings: [Listing]) -> Bool {
  every night, here in residents {
    every at in here { 0 <= at < listings.size and is_on(listings[at], night) }
  }
}

spec fn is_news(move: Move, given: [Listing]) -> Bool {
  is_in_news(move.trace.city, move.trace.night, given)
    and is_in_news(move.trace.city, move.to.night, given)
}

spec fn are_news_of(notes: [Move], night: CityNight, given: [Listing]) -> Bool {
  is_in_news(night.city, night.night, given)
    and every move in notes { is_on(move.trace, night) and is_news(move, given) }
}

spec fn are_filed(moves: Map<CityNight, List<Move>>, given: [Listing]) -> Bool {
  every night, notes in moves { are_news_of(notes, night, given) }
}

fn file(edit moves: Map<CityNight, List<Move>>, take move: Move, given: ProofOnly<List<Listing>>) {
  proved require are_filed(moves, given) and is_news(move, given)
  claim are_filed(moves, given)

  moves.get_or_insert(move.trace.city_night(), []).push(move)
}

// Settles the sets and doors of one night's moves and listings, which are at the positions in
// `here`.
fn settle_night(
  edit listings: List<Listing>,
  here: [Int],
  edit moves: List<Move>,
  given: ProofOnly<List<Listing>>,
  night: ProofOnly<CityNight>,
) {
  proved require have_followed(given, listings) and are_news_of(moves, night, given)
  proved require every at in here { 0 <= at < listings.size and is_on(listings[at], night) }
  claim have_followed(given, listings) and are_news_of(moves, night, given)
  claim every at, listing in listings {
    listing.city == (old listings)[at].city and listing.night == (old listings)[at].night
  }

  if here.all(at => is_settled(listings[at])) and moves.all(move => is_settled(move.trace)) {
    return
  }

  var settled = here.map(at => copy listings[at])
  settling.settle_with_traces(edit settled, edit moves)
  for index, at in here { listings[at] = settled[index] }
}

// If all of a night's listings pass this quick test, it has no doors and no sets to settle.
fn is_settled(listing: Listing) -> Bool {
  listing.doors is none and not lineups.may_be_set(listing)
}

// Rows that differ only in their seats' prices make one move, so that they aren't compared in
// pairs.
fn moves_in(listings: [Listing]) -> List<Move> {
  claim every move in result { is_news(move, listings) }

  var moves = Set<Move>()
  for listing in listings {
    if not listing.kind.is_admission() { continue }
    for former in listing.former {
      _ = moves.add(Move {
        trace: Listing { ..listing.placed(former.at), line: 0, price: none },
        is_time_given: former.is_time_given,
        to: listing.at(),
      })
    }
  }

  moves.keys()
}

// If feeds give a show two new dates, it was put off twice, so the earlier forwards to the later.
fn replacements(
  moves: Map<CityNight, List<Move>>,
  listings: [Listing],
  residents: Map<CityNight, List<Int>>,
  given: ProofOnly<List<Listing>>,
) -> List<Move> {
  proved require are_filed(moves, given)
  claim every move in result { is_news(move, given) }

  var found = List<Move>()
  for _, night in moves {
    for move in night {
      here: [Int] = residents.get(move.trace.city_night()) else []
      if replacement(move, night, listings, here) is some(forward) { found.push(forward) }
    }
  }

  found
}

// `night` has the moves from the same night, whose listings are at the positions in `here`.
fn replacement(move: Move, night: [Move], listings: [Listing], here: [Int]) -> Move? {
  claim if result is some(forward) {
    forward.trace.night == move.to.night and any other in night {
      forward.trace.city == other.trace.city and forward.to.night == other.to.night
    }
  }

  later = night.filter(other => other.to.night > move.to.night and is_same_show(move, other))
  if later.is_empty() { return none }

  // If one names another headliner, only the night's listings can say whether that's one show.
  var tickets = List<Listing>()
  bill = move.trace.bill
  if later.any(
    other => not other.trace.bill.shares_lead(bill) or other.trace.bill.adds_lead_to(bill)
  ) {
    tickets = here
      .map(at => copy listings[at])
      .filter(each => each.kind.is_admission() and engagements.are_alike(each, move.trace))
  }

  // The later notice may be for another of that night's performances, or for several.
  notes = night.filter(other => is_same_engagement(move, other))
  all = departures.context_of(tickets, notes)
  performances = departures.performances_of(tickets, notes, all)
  own = shows.best_fits(performances, move.trace, all)
  meant = later.filter(
    other => own.is_empty()
      or shows.best_fits(performances, other.trace, all).any(at => own.has(at))
  )

  last = try meant.max_by(other => other.order())
  times = if move.to.start is none { last.trace.at() } else { move.to }
  trace = last.trace.placed(When { ..times, night: move.to.night })
  to = last.target(shows.best_fits(performances, last.trace, all).size)
  Move { trace, is_time_given: true, to }
}

fn is_same_engagement(a: Move, b: Move) -> Bool {
  a.trace.bill.resembles(b.trace.bill) and a.trace.venue.resembles(b.trace.venue)
}

fn is_same_show(a: Move, b: Move) -> Bool {
  is_same_engagement(a, b) and not clashes.clash(a.trace, b.trace)
}

// Applies one night's moves in one direction to its listings, which are at the positions in `here`.
fn move_out(
  edit listings: List<Listing>,
  here: [Int],
  moves: [Move],
  goes_later: Bool,
  fixes: Corrections?,
  edit stayed: Set<Stay>,
) {
  proved require every at in here { 0 <= at < listings.size }
  claim listings.size == (old listings).size
  claim every at, listing in listings {
    listing == (old listings)[at] or (here.has(at) and has_left((old listings)[at], listing, moves))
  }

  positions = here.filter(at => listings[at].kind.is_admission())
  ways = one_night.ways_of(positions.map(at => copy listings[at]), moves, goes_later, fixes)
  for index, at in positions {
    stay = Stay { at, night: listings[at].night, goes_later }
    if ways[index] is some(way) and not stayed.has(stay) {
      move_listing(edit listings[at], way)
    } else {
      _ = stayed.add(stay)
    }
  }
}

spec fn has_left(was: Listing, now: Listing, moves: [Move]) -> Bool {
  is_rescheduling(was, now)
    and was.kind.is_admission()
    and any move in moves { now.night == move.to.night }
}

// Whatever the listing said about the old date being off is now explained.
fn move_listing(edit listing: Listing, way: Way) {
  claim listing.night == way.to.night and is_rescheduling(old listing, listing)

  if way.loan is some(loan) { one_night.borrow(edit listing, loan.value) }
  to = way.to
  if to.night != listing.night { listing.status = :on }
  listing.night = to.night
  if to.start is none or to.start == listing.start { return }
  listing.start = to.start
  listing.doors = to.doors
}
