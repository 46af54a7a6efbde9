// Applies the corrections that are for one night. A listing keeps its venue's usual name until
// postponements have been followed, since only then is its night known.
import time { Date }
import ./clashes
import ./corrections { Corrections, Site }
import ./departures { Move }
import ./listings { Listing }
import ./settling
import ./when { When }

// Gives the listing its venue's name on the night where it now is.
fn correct(edit listing: Listing, fixes: Corrections) {
  claim listing == Listing { ..old listing, venue: listing.venue }

  listing.venue = fixes.venue_on(listing.night, site_of(listing))
}

fn site_of(listing: Listing) -> read Site {
  (listing.site else panic("some row has a night")).value
}

// Corrects a listing that has got to its last night. It was read with the site `own`.
pub fn settle(edit listing: Listing, own: Site, fixes: Corrections) {
  claim listing == Listing { ..old listing, venue: listing.venue, own_venue: listing.own_venue }
  claim is_printed_as(listing, own, fixes)

  correct(edit listing, fixes)
  listing.own_venue = if site_of(listing) == own {
    none
  } else {
    Frozen.of(fixes.venue_on(listing.night, own).name)
  }
}

// Whether it's printed with the name that the site has on that night, wherever else it has been.
pub spec fn is_printed_as(listing: Listing, site: Site, fixes: Corrections) -> Bool {
  if fixes.venue_on(listing.night, site) returns venue { listing.printed_venue() == venue.name }
}

// Where a ticket goes. If it takes a correction to see that the `notice` is for this ticket, the
// two wouldn't be one show on the new night, so the ticket has to take the notice's venue there.
pub data Way { to: When, notice: Frozen<Listing>? = none }

// Whether it's nowhere, or else on the new date of one of the moves.
pub spec fn is_announced(way: Way?, moves: [Move]) -> Bool {
  way is none or any move in moves { way?.to.night == move.to.night }
}

// Like `departures.of_night`, but on a corrected night a notice also finds its show by that night's
// names. A ticket that leaves without them isn't that night's, so they never hold one back.
pub fn ways_of(
  tickets: [Listing],
  moves: [Move],
  goes_later: Bool,
  fixes: Corrections?,
) -> List<Way?> {
  proved require every ticket in tickets { ticket.kind.is_admission() }
  claim result.size == tickets.size and every way in result { is_announced(way, moves) }

  // No correction keeps a ticket from the date that it would have gone to, and on a night that has
  // none, nothing changes.
  spec usual_ways = departures.of_night(tickets, moves, goes_later)
  claim every at, usual in usual_ways {
    if not is_corrected(tickets, fixes) or (usual is some(to) and to.night != tickets[at].night) {
      result[at]?.to == usual and result[at]?.notice is none
    }
  }

  var ways = departures.of_night(tickets, moves, goes_later).map(way => way.map(to => Way { to }))
  given = fixes else return ways
  if not tickets.any(ticket => given.nights.has(ticket.night)) { return ways }
  for at, way in corrected_ways(tickets, moves, goes_later, given) {
    is_leaving = ways[at] is some(usual) and usual.to.night != tickets[at].night
    if not is_leaving { ways[at] = way }
  }

  ways
}

spec fn is_corrected(tickets: [Listing], fixes: Corrections?) -> Bool {
  fixes is some(given) and any ticket in tickets { given.nights.has(ticket.night) }
}

fn corrected_ways(
  tickets: [Listing],
  moves: [Move],
  goes_later: Bool,
  fixes: Corrections,
) -> List<Way?> {
  proved require every ticket in tickets { ticket.kind.is_admission() }
  claim result.size == tickets.size and every way in result { is_announced(way, moves) }

  var corrected = copy tickets, notes = copy moves
  for edit ticket in corrected { correct(edit ticket, fixes) }
  for edit note in notes { correct(edit note.trace, fixes) }
  settling.settle_with_traces(edit corrected, edit notes)
  targets = departures.of_night(corrected, notes, goes_later)

  var ways = List.filled<Way?>(tickets.size, none)
  for party in departures.parties_of(corrected, notes) {
    for at in party.positions {
      to = targets[at] else continue

      // A ticket with no venue of its own may be at any, on the new night too.
      needs_venue = to.night != tickets[at].night and tickets[at].venue.is_known()
      notice = if needs_venue {
        notice_for(corrected[at], to.night, party.moves, fixes)
      } else {
        none
      }

      ways[at] = Way { to, notice }
    }
  }

  ways
}

// Returns the notice that sends a ticket to another night, with its venue's usual name again. The
// `notes` are those of the ticket's engagement, which may have other performances and places.
fn notice_for(ticket: Listing, night: Date, notes: [Move], fixes: Corrections) -> Frozen<Listing>? {
  senders = notes.filter(note => note.to.night == night)
  sender = try senders.max_by(note => {
    fit = (note.trace.venue.resembles(ticket.venue), not clashes.tell_apart(note.trace, ticket))
    (fit, note.order(), copy site_of(note.trace))
  })

  Frozen.of(Listing { ..sender.trace, venue: fixes.venue_on(none, site_of(sender.trace)) })
}
