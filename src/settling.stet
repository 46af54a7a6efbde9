// Settles what a listing's own row can't tell, before the listings are merged into shows: its
// city's name, its night, its venue on that night, its sets and its show's time.
import time { Date }
import ./cities { Mention }
import ./corrections { Corrections }
import ./departures { Move }
import ./doors
import ./lineups
import ./listings { Listing }
import ./moves
import ./one_night

pub fn settle(take all: List<Listing>, fixes: Corrections?) -> List<Listing> {
  proved require one_night.are_waiting(all, fixes)
  claim are_kept(old all, result) and are_corrected(old all, result, fixes)

  // The cities come first, since every other step compares the listings of one city and night.
  written = settle_cities(edit all)

  // A notice has to know its set before it's followed, to take that one along and no other.
  lineups.settle_around_moves(edit all)
  moves.follow(edit all, fixes)

  // Only now is each listing's night known, and so which rows for one night apply to it. The venues
  // tell the two Portlands apart, so the cities are then settled again, from what the feeds wrote.
  if fixes is some(given) and not given.nights.is_empty() {
    for at, edit listing in all {
      listing.city = written[at]
      one_night.settle(edit listing, given)
    }

    _ = settle_cities(edit all)
  }

  // These come last, since they go by the other listings that end up at the venue that night.
  settle_sets_and_doors(edit all)
  all
}

// The sets come first, so that one set's doors never take another's time.
fn settle_sets_and_doors(edit all: List<Listing>) {
  claim are_retimed(old all, all)

  lineups.settle(edit all)
  doors.settle(edit all)
}

// Does the same for one night while postponements are being followed. The traces of the shows that
// have left take part, or a notice could miss its show, or take another.
pub fn settle_with_traces(edit listings: List<Listing>, edit notes: List<Move>) {
  claim are_retimed(old listings, listings)
  claim notes.size == (old notes).size and every at, move in notes {
    is_retimed((old notes)[at].trace, move.trace) and move.to.night == (old notes)[at].to.night
  }

  size = listings.size
  listings.append(notes.map(move => copy move.trace))
  settle_sets_and_doors(edit listings)
  traces = listings.split_off(size)
  for at, edit move in notes { move = move.retraced(traces[at]) }
}

// Returns the names that the listings' cities had before.
fn settle_cities(edit all: List<Listing>) -> List<Text> {
  claim all.size == (old all).size and result.size == all.size
  claim every at, listing in all { listing == Listing { ..(old all)[at], city: listing.city } }

  settled = cities.settle(all.map(listing => mention_in(listing)))
  var before = List<Text>()
  for edit listing in all {
    city = settled.get(mention_in(listing)) else panic("every mention is settled")
    before.push(replace(edit listing.city, city))
  }

  before
}

fn mention_in(listing: Listing) -> Mention {
  Mention { city: listing.city, venue: listing.venue.name }
}

pub spec fn are_retimed(was: [Listing], now: [Listing]) -> Bool {
  now.size == was.size and every at, listing in now { is_retimed(was[at], listing) }
}

// Whether it's the same listing, but for a ticket's sets and times.
pub spec fn is_retimed(was: Listing, now: Listing) -> Bool {
  now == was
    or (was.kind.is_admission()
      and now == Listing { ..was.marked_as(now), start: now.start, doors: now.doors })
}

pub spec fn are_kept(was: [Listing], now: [Listing]) -> Bool {
  now.size == was.size and every at, listing in now { is_kept(was[at], listing, was) }
}

// Only its city's name, date, times, status and sets may change. So it keeps its feed, line,
// kind and price, its mark as early or late, and the times that its row gave. It keeps its date and
// status too, unless a notice names that date. Its venue may only change if it was provisional.
spec fn is_kept(was: Listing, now: Listing, listings: [Listing]) -> Bool {
  venue_status = if was.own_site() is none { now.venue_status } else { was.venue_status }
  moves.is_rescheduling(Listing { ..was, city: now.city }, Listing { ..now, venue_status })
    and ((now.night == was.night and now.status == was.status) or is_named(was.night, listings))
}

// If any row has a night, each listing is printed with the venue that its own feed gave, as that's
// corrected on the night that's printed with it.
pub spec fn are_corrected(was: [Listing], now: [Listing], fixes: Corrections?) -> Bool {
  if fixes is some(given) and not given.nights.is_empty() {
    now.size == was.size and every at, listing in now {
      was[at].own_site() is some(site) and one_night.is_printed_as(listing, site, given)
    }
  } else {
    true
  }
}

spec fn is_named(night: Date, listings: [Listing]) -> Bool {
  any notice in listings {
    any former in notice.former { night == former.at.night or night == notice.night }
  }
}
