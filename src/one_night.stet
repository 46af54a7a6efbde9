// Applies the corrections that are for one night. A listing keeps its venue's usual name until
// postponements have been followed, since only then is its night known.
import time { Date }
import ./clashes
import ./corrections { Corrections, Site, Wording }
import ./departures { Move }
import ./listings { Listing, VenueStatus }
import ./settling
import ./venues { Venue }
import ./when { When }

// Returns the status of a row's venue as it's read. If no row has a night, its usual name is final.
pub fn first_status(written: Wording, fixes: Corrections?) -> VenueStatus {
  claim (result is :provisional(_, _)) == has_nights(fixes)

  given = fixes else return :own
  if given.nights.is_empty() { return :own }
  site = Frozen.of(given.site_of(written))
  :provisional(site, site)
}

pub spec fn has_nights(fixes: Corrections?) -> Bool {
  fixes is some(given) and not given.nights.is_empty()
}

// Whether all of their venues are provisional, if any row has a night.
pub spec fn are_waiting(listings: [Listing], fixes: Corrections?) -> Bool {
  every listing in listings {
    if has_nights(fixes) { listing.own_site() is not none }
  }
}

// Gives a provisional venue its name on the night where the listing now is.
fn correct(edit listing: Listing, fixes: Corrections) {
  claim listing == Listing { ..old listing, venue: listing.venue }

  if listing.venue_status is :provisional(_, site) {
    listing.venue = fixes.venue_on(listing.night, site.value)
  }
}

// Makes the venue final, once the listing has got to its last night.
pub fn settle(edit listing: Listing, fixes: Corrections) {
  claim is_rehousing(old listing, listing)
  claim if (old listing).own_site() is some(own) { is_printed_as(listing, own, fixes) }

  correct(edit listing, fixes)
  :provisional(own, site) = listing.venue_status else return
  listing.venue_status = if site == own {
    :own
  } else {
    :borrowed(Frozen.of(fixes.venue_on(listing.night, own.value).name))
  }
}

// Whether it's the same listing, but for a venue that was provisional.
pub spec fn is_rehousing(was: Listing, now: Listing) -> Bool {
  now == was
    or (was.own_site() is not none
      and now == Listing { ..was, venue: now.venue, venue_status: now.venue_status })
}

// Whether it's printed with the name that the site has on that night, wherever else it has been.
pub spec fn is_printed_as(listing: Listing, site: Site, fixes: Corrections) -> Bool {
  if fixes.venue_on(listing.night, site) returns venue { listing.printed_venue() == venue.name }
}

// Where a ticket goes. If it takes a correction to see that a notice is for this ticket, the two
// wouldn't be one show on the new night, so the ticket has to borrow the notice's venue there.
pub data Way { to: When, loan: Frozen<Loan>? = none }

// A notice's site, and the usual name of its venue.
pub data Loan { site: Frozen<Site>, venue: Venue }

pub fn borrow(edit listing: Listing, loan: Loan) {
  claim is_rehousing(old listing, listing) and listing.own_site() == (old listing).own_site()

  if listing.venue_status is :provisional(own, _) {
    listing.venue_status = :provisional(own, loan.site)
    listing.venue = loan.venue
  }
}

// Whether it's nowhere, or else on the new date of one of the moves.
pub spec fn is_announced(way: Way?, moves: [Move]) -> Bool {
  way is none or any move in moves { way?.to.night == move.to.night }
}

// Like `departures.of_night`, but on a corrected night a notice also finds its show by that night's
// names. A ticket that leaves without them isn't that night's, so they never hold one back.
pub fn ways_of(
  tickets: [Listing],
  moves: [Move],
  goes_later: Bool,
  fixes: Corrections?,
) -> List<Way?> {
  proved require every ticket in tickets { ticket.kind.is_admission() }
  claim result.size == tickets.size and every way in result { is_announced(way, moves) }

  // No correction keeps a ticket from the date that it would have gone to, and on a night that has
  // none, nothing changes.
  spec usual_ways = departures.of_night(tickets, moves, goes_later)
  claim every at, usual in usual_ways {
    if not is_corrected(tickets, fixes) or (usual is some(to) and to.night != tickets[at].night) {
      result[at]?.to == usual and result[at]?.loan is none
    }
  }

  var ways = departures.of_night(tickets, moves, goes_later).map(way => way.map(to => Way { to }))
  given = fixes else return ways
  if not tickets.any(ticket => given.nights.has(ticket.night)) { return ways }
  for at, way in corrected_ways(tickets, moves, goes_later, given) {
    is_leaving = ways[at] is some(usual) and usual.to.night != tickets[at].night
    if not is_leaving { ways[at] = way }
  }

  ways
}

spec fn is_corrected(tickets: [Listing], fixes: Corrections?) -> Bool {
  fixes is some(given) and any ticket in tickets { given.nights.has(ticket.night) }
}

fn corrected_ways(
  tickets: [Listing],
  moves: [Move],
  goes_later: Bool,
  fixes: Corrections,
) -> List<Way?> {
  proved require every ticket in tickets { ticket.kind.is_admission() }
  claim result.size == tickets.size and every way in result { is_announced(way, moves) }

  var corrected = copy tickets, notes = copy moves
  for edit ticket in corrected { correct(edit ticket, fixes) }
  for edit note in notes { correct(edit note.trace, fixes) }
  settling.settle_with_traces(edit corrected, edit notes)
  targets = departures.of_night(corrected, notes, goes_later)

  var ways = List.filled<Way?>(tickets.size, none)
  for party in departures.parties_of(corrected, notes) {
    for at in party.positions {
      to = targets[at] else continue

      // A ticket with no venue of its own may be at any, on the new night too.
      needs_venue = to.night != tickets[at].night and tickets[at].venue.is_known()
      loan = if needs_venue { loan_for(corrected[at], to.night, party.moves, fixes) } else { none }
      ways[at] = Way { to, loan }
    }
  }

  ways
}

// Returns the venue of the notice that sends a ticket to another night. The `notes` are those of
// the ticket's engagement, which may have other performances and places.
fn loan_for(ticket: Listing, night: Date, notes: [Move], fixes: Corrections) -> Frozen<Loan>? {
  offers = notes.filter_map(note => {
    :provisional(_, site) = note.trace.venue_status else return none
    if note.to.night != night { return none }
    fit = (note.trace.venue.resembles(ticket.venue), not clashes.tell_apart(note.trace, ticket))
    (fit, note.order(), copy site.value)
  })

  (_, _, site) = try offers.max()
  Frozen.of(Loan { site: Frozen.of(site), venue: fixes.venue_on(none, site) })
}
