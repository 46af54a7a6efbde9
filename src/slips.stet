// When one feed moves a performance to another's old time, a listing for that time could be for
// either.
import ./clashes { is_near }
import ./departures { Move }
import ./listings { Listing }
import ./strangers
import ./when { Minute }

// The performance that `move` is for goes from `from` to `to`, on its own night. Another was at
// `vacated`.
data Slip { move: Move, from: Minute, to: Minute, vacated: Minute }

// Returns one engagement's tickets, with each that already has such a new time put back at its
// performance's old one. Every notice gives an old time, so the other performance's then leaves it
// alone.
pub fn undone(tickets: [Listing], moves: [Move], all: [Listing]) -> List<Listing> {
  claim result.size == tickets.size
  claim every at, ticket in result { ticket.kind == tickets[at].kind }
  claim if every a in moves {
    every b in moves { not clashes.are_apart(a.trace, b.trace) }
  } {
    result == tickets
  }

  slips = slips_in(moves, all)
  if slips.is_empty() { return copy tickets }

  // A feed that still lists a time that no performance has now is giving the old times.
  firsts = slips.filter(slip => not slips.any(other => is_near(other.to, slip.from)))
  stale = tickets.filter(ticket => firsts.any(slip => slip.was_missed_by(ticket, all)))
  stale_feeds = Set.of(stale.map(ticket => copy ticket.feed))

  tickets.map(ticket => {
    if stale_feeds.has(ticket.feed) and not has_moved(ticket) { return copy ticket }
    slip = slips.first_where(each => each.has_brought(ticket, all)) else return copy ticket
    ticket.placed(slip.move.trace.at())
  })
}

fn slips_in(moves: [Move], all: [Listing]) -> List<Slip> {
  claim result.is_empty() or any a in moves {
    any b in moves { clashes.are_apart(a.trace, b.trace) }
  }

  var slips = List<Slip>()
  timed = moves.filter(move => move.is_time_given).sorted_by(move => move.order())
  for move in timed {
    if move.to.night != move.trace.night { continue }
    from = move.trace.start else continue
    to = move.to.start else continue
    for other in timed {
      vacated = other.trace.start else continue
      if is_near(to, vacated)
          and clashes.were_listed_apart(move.trace, other.trace)
          and not strangers.at_two_places(move.trace, other.trace, all) {
        slips.push(Slip { move, from, to, vacated })
      }
    }
  }

  slips
}

// Whether the ticket has the performance's new time, at least as nearly as the other performance's
// old one.
fn Slip.has_brought(self, ticket: Listing, all: [Listing]) -> Bool {
  start = ticket.start else return false
  is_near(start, @to) and (start - @to).abs() <= (start - @vacated).abs() and @suits(ticket, all)
}

// Whether the ticket's own row has the performance's old time, and knows of no other.
fn Slip.was_missed_by(self, ticket: Listing, all: [Listing]) -> Bool {
  [given] = ticket.listed else return false
  given.night == ticket.night
    and (is_near(given.start, @from) or ticket.start == @from)
    and @suits(ticket, all)
}

// Whether the ticket could be for this performance, but for its time.
fn Slip.suits(self, ticket: Listing, all: [Listing]) -> Bool {
  trace = @move.trace
  not clashes.clash(ticket.placed(trace.at()), trace)
    and not strangers.at_two_places(ticket, trace, all)
    and not strangers.have_two_headliners(ticket, trace, all)
}

// Whether it has had another time that night, apart from its doors'.
fn has_moved(ticket: Listing) -> Bool {
  ticket.listed.any(
    each => each.night == ticket.night and each.start != ticket.start and each.start != ticket.doors
  )
}
