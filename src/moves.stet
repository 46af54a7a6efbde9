// When one feed says that a show has moved, this moves the other feeds' stale listings after it.
import time { Date }
import ./clashes { are_apart }
import ./doors
import ./engagements { are_chained }
import ./listings { Listing, TieBreak }
import ./shows { Show }
import ./when { When }

// A forwarding note. `trace` is the moved show's listing as it would have stood on its old date.
data Move { trace: Listing, is_time_given: Bool, to: When } where trace.kind.is_admission()

// Of two moves that disagree, the greater wins. The rest of the key is there so that the order of a
// feed's rows makes no difference.
fn Move.order(self) -> ((Date, Int, Int), TieBreak, (Int, Int, Bool)) {
  (
    (@to.night, @to.start else 0, @trace.start else 0),
    @trace.tie_break(),
    (@to.doors else 0, @trace.doors else 0, @is_time_given),
  )
}

fn Move.goes_later(self) -> Bool { @to.night >= @trace.night }

// A notice that fits several performances gives none of them its time.
fn Move.target(self, performances: Int) -> When {
  if performances > 1 { When { night: @to.night, start: none } } else { @to }
}

// A city and a date.
type Night = (Text, Date)

fn night_of(listing: Listing) -> Night { (copy listing.city, listing.night) }

// The listing at `at` wasn't meant by that night's moves in that direction. It isn't asked again,
// since once the late show has gone, its notice might seem to fit the early one.
data Stay { at: Int, night: Date, goes_later: Bool }

// Whether it's the same listing, but for its night and times, and a status that may be cleared.
pub spec fn is_rescheduling(was: Listing, now: Listing) -> Bool {
  now == Listing { ..was, night: now.night, start: now.start, doors: now.doors, status: now.status }
    and (now.status == was.status or now.status == :on)
}

// Whether a notice in that city has it as a show's old date or its new one.
pub spec fn is_in_news(city: Text, night: Date, listings: [Listing]) -> Bool {
  any notice in listings {
    notice.city == city
      and any former in notice.former { night == former.at.night or night == notice.night }
  }
}

pub spec fn has_followed(was: Listing, now: Listing, listings: [Listing]) -> Bool {
  now == was
    or (is_rescheduling(was, now)
      and was.kind.is_admission()
      and is_in_news(was.city, was.night, listings)
      and is_in_news(was.city, now.night, listings))
}

spec fn have_followed(was: [Listing], now: [Listing]) -> Bool {
  now.size == was.size and every at, listing in now { has_followed(was[at], listing, was) }
}

pub fn follow(edit listings: List<Listing>) {
  // Every listing is kept. Only a ticket's date, times and status change, and only on the nights
  // that notices name.
  claim have_followed(old listings, listings)

  var moves = Map<Night, List<Move>>(), residents = Map<Night, List<Int>>()
  for move in take moves_in(listings) {
    invariant are_filed(moves, listings)

    file(edit moves, move, proof_only(listings))
  }

  for at, listing in listings {
    invariant are_housed(residents, listings)

    residents.get_or_insert(night_of(listing), []).push(at)
  }

  for night in moves.keys() {
    invariant have_followed(old listings, listings)
      and are_filed(moves, old listings)
      and are_housed(residents, listings)

    edit notes = moves.get(night) else panic("it's a key")
    settle_doors(
      edit listings,
      residents.get(night) else [],
      edit notes,
      proof_only(old listings),
      proof_only(night),
    )
  }

  for move in take replacements(moves, proof_only(old listings)) {
    invariant are_filed(moves, old listings)

    file(edit moves, move, proof_only(old listings))
  }

  // A sweep follows any number of moves in its own direction. The last goes later, so feeds that
  // each point at the other's date end up at the later one.
  var stayed = Set<Stay>()
  for goes_later in [true, false, true] {
    invariant have_followed(old listings, listings)
      and are_filed(moves, old listings)
      and are_housed(residents, listings)

    var nights = moves.keys().sorted()
    if not goes_later { nights.reverse() }
    for night in nights {
      invariant have_followed(old listings, listings)
        and are_filed(moves, old listings)
        and are_housed(residents, listings)

      edit notes = moves.get(night) else panic("it's a key")
      if not notes.any(move => move.goes_later() == goes_later) { continue }
      here = residents.swap_remove(night) else continue

      // Listings may have arrived since this night's doors were settled.
      settle_doors(edit listings, here, edit notes, proof_only(old listings), proof_only(night))
      prove are_housed(residents, listings)
      move_out(edit listings, here, notes, goes_later, edit stayed)
      prove are_housed(residents, listings)
      prove have_followed(old listings, listings)
      for at in here {
        invariant are_housed(residents, listings)

        residents.get_or_insert(night_of(listings[at]), []).push(at)
      }
    }
  }
}

spec fn is_on(listing: Listing, night: Night) -> Bool {
  listing.city == night.0 and listing.night == night.1
}

spec fn are_housed(residents: Map<Night, List<Int>>, listings: [Listing]) -> Bool {
  every night, here in residents {
    every at in here { 0 <= at < listings.size and is_on(listings[at], night) }
  }
}

spec fn is_news(move: Move, given: [Listing]) -> Bool {
  is_in_news(move.trace.city, move.trace.night, given)
    and is_in_news(move.trace.city, move.to.night, given)
}

spec fn are_news_of(notes: [Move], night: Night, given: [Listing]) -> Bool {
  is_in_news(night.0, night.1, given)
    and every move in notes { is_on(move.trace, night) and is_news(move, given) }
}

spec fn are_filed(moves: Map<Night, List<Move>>, given: [Listing]) -> Bool {
  every night, notes in moves { are_news_of(notes, night, given) }
}

fn file(edit moves: Map<Night, List<Move>>, take move: Move, given: ProofOnly<List<Listing>>) {
  proved require are_filed(moves, given) and is_news(move, given)
  claim are_filed(moves, given)

  moves.get_or_insert(night_of(move.trace), []).push(move)
}

// Settles the doors of one night's listings, which are at the positions in `here`, together with
// the traces of those that have left. Otherwise a notice at the doors' time would miss its show.
fn settle_doors(
  edit listings: List<Listing>,
  here: [Int],
  edit moves: List<Move>,
  given: ProofOnly<List<Listing>>,
  night: ProofOnly<Night>,
) {
  proved require have_followed(given, listings) and are_news_of(moves, night, given)
  proved require every at in here { 0 <= at < listings.size and is_on(listings[at], night) }
  claim have_followed(given, listings) and are_news_of(moves, night, given)
  claim every at, listing in listings {
    listing.city == (old listings)[at].city and listing.night == (old listings)[at].night
  }

  if here.all(at => listings[at].doors is none) and moves.all(move => move.trace.doors is none) {
    return
  }

  var all = here.map(at => copy listings[at]) + moves.map(move => copy move.trace)
  doors.settle(edit all)
  for index, at in here { listings[at] = all[index] }
  for index, edit move in moves {
    trace = all[here.size + index]
    keeps_its_time = move.to.start == move.trace.start
    if keeps_its_time {
      move.to = When { ..move.to, start: trace.start, doors: trace.doors }
    }

    move.trace = trace
  }
}

// Rows that differ only in their seats' prices make one move, so that they aren't compared in
// pairs.
fn moves_in(listings: [Listing]) -> List<Move> {
  claim every move in result { is_news(move, listings) }

  var moves = Set<Move>()
  for listing in listings {
    if not listing.kind.is_admission() { continue }
    for former in listing.former {
      _ = moves.add(Move {
        trace: Listing { ..listing.placed(former.at), line: 0, price: none },
        is_time_given: former.is_time_given,
        to: listing.at(),
      })
    }
  }

  moves.keys()
}

// If feeds give a show two new dates, it was put off twice, so the earlier forwards to the later.
fn replacements(moves: Map<Night, List<Move>>, given: ProofOnly<List<Listing>>) -> List<Move> {
  proved require are_filed(moves, given)
  claim every move in result { is_news(move, given) }

  var found = List<Move>()
  for _, night in moves {
    for move in night {
      later = night.filter(other => other.to.night > move.to.night and is_same_show(move, other))
      if later.is_empty() { continue }

      // The later notice may be for another of that night's performances, or for several.
      performances = performances_of([], night.filter(other => is_same_engagement(move, other)))
      own = shows.best_fits(performances, move.trace)
      meant = later.filter(
        other => own.is_empty() or shows.best_fits(performances, other.trace).any(at => own.has(at))
      )

      last = meant.max_by(other => other.order()) else continue
      times = if move.to.start is none { last.trace.at() } else { move.to }
      trace = last.trace.placed(When { ..times, night: move.to.night })
      to = last.target(shows.best_fits(performances, last.trace).size)
      found.push(Move { trace, is_time_given: true, to })
    }
  }

  found
}

fn is_same_engagement(a: Move, b: Move) -> Bool {
  a.trace.bill.resembles(b.trace.bill) and a.trace.venue.resembles(b.trace.venue)
}

fn is_same_show(a: Move, b: Move) -> Bool {
  is_same_engagement(a, b) and not clashes.clash(a.trace, b.trace)
}

// Applies one night's moves in one direction to its listings, which are at the positions in `here`.
fn move_out(
  edit listings: List<Listing>,
  here: [Int],
  moves: [Move],
  goes_later: Bool,
  edit stayed: Set<Stay>,
) {
  proved require every at in here { 0 <= at < listings.size }
  claim listings.size == (old listings).size
  claim every at, listing in listings {
    listing == (old listings)[at] or (here.has(at) and has_left((old listings)[at], listing, moves))
  }

  positions = here.filter(at => listings[at].kind.is_admission())
  ways = departures(positions.map(at => copy listings[at]), moves, goes_later)
  for index, at in positions {
    stay = Stay { at, night: listings[at].night, goes_later }
    if ways[index] is some(to) and not stayed.has(stay) {
      move_listing(edit listings[at], to)
    } else {
      _ = stayed.add(stay)
    }
  }
}

spec fn has_left(was: Listing, now: Listing, moves: [Move]) -> Bool {
  is_rescheduling(was, now)
    and was.kind.is_admission()
    and any move in moves { now.night == move.to.night }
}

// Returns where each of one night's tickets goes by its moves in one direction, if anywhere.
fn departures(tickets: [Listing], moves: [Move], goes_later: Bool) -> List<When?> {
  proved require every ticket in tickets { ticket.kind.is_admission() }
  claim result.size == tickets.size

  // A ticket only goes to a date that a notice of its own engagement gives.
  claim every at, way in result {
    has_notice(way, tickets[at], moves, with_traces(tickets, moves))
  }

  // If the notices agree, and there's one performance for them to mean, each of its tickets goes.
  claim every at, way in result {
    every move in moves {
      if is_plain(tickets[at], move, moves, with_traces(tickets, moves))
          and move.goes_later() == goes_later {
        way is some(to) and to.night == move.to.night
      }
    }
  }

  all = tickets + moves.map(move => copy move.trace)
  prove all == with_traces(tickets, moves)
  var ways = List.filled<When?>(tickets.size, none)
  groups = engagements.positions_of(all)
  for done, group in groups {
    invariant ways.size == tickets.size
    invariant every at, way in ways { has_notice(way, tickets[at], moves, all) }
    invariant every each in groups[..done] {
      every at in each {
        if 0 <= at < tickets.size { is_sent(ways[at], tickets[at], moves, all, goes_later) }
      }
    }

    members = group.filter(at => at < tickets.size)
    found = ways_in(tickets, moves, group, goes_later)
    spec before = ways
    for index, at in members {
      invariant ways.size == tickets.size
      invariant every each, way in ways {
        (way == before[each] and not members[..index].has(each))
          or (has_notice(way, tickets[each], moves, all)
            and is_sent(way, tickets[each], moves, all, goes_later))
      }

      ways[at] = found[index]
    }
  }

  ways
}

spec fn with_traces(tickets: [Listing], moves: [Move]) -> [Listing] {
  tickets + moves.map(move => move.trace)
}

spec fn has_notice(way: When?, ticket: Listing, moves: [Move], all: [Listing]) -> Bool {
  way is not some(_) or any move in moves {
    way?.night == move.to.night and are_chained(ticket, move.trace, all)
  }
}

// Whether the move is alike to the ticket, nothing in their engagement tells of a second
// performance, and none of its moves is to another date.
spec fn is_plain(ticket: Listing, move: Move, moves: [Move], all: [Listing]) -> Bool {
  engagements.are_alike(ticket, move.trace)
    and (every other in moves {
      if are_chained(ticket, other.trace, all) { other.to.night == move.to.night }
    })
    and every a in all {
      every b in all {
        if are_chained(ticket, a, all) and are_chained(ticket, b, all) { not are_apart(a, b) }
      }
    }
}

spec fn is_sent(
  way: When?,
  ticket: Listing,
  moves: [Move],
  all: [Listing],
  goes_later: Bool,
) -> Bool {
  every move in moves {
    if is_plain(ticket, move, moves, all) and move.goes_later() == goes_later {
      way is some(to) and to.night == move.to.night
    }
  }
}

// Returns the ways of the tickets in `group`, which has positions among the tickets and then the
// moves.
fn ways_in(tickets: [Listing], moves: [Move], group: [Int], goes_later: Bool) -> List<When?> {
  proved require every ticket in tickets { ticket.kind.is_admission() }
  proved require engagements.is_engagement(with_traces(tickets, moves), group)
  spec all = with_traces(tickets, moves)
  spec positions = group.filter(at => at < tickets.size)
  claim result.size == positions.size
  claim every index, way in result {
    has_notice(way, tickets[positions[index]], moves, all)
      and is_sent(way, tickets[positions[index]], moves, all, goes_later)
  }

  members = group.filter(at => at < tickets.size).map(at => copy tickets[at])
  notes = group.filter(at => at >= tickets.size).map(at => copy moves[at - tickets.size])
  prove every index, member in members {
    member == tickets[positions[index]]
      and member == all[positions[index]]
      and group.has(positions[index])
  }

  prove every note in notes {
    moves.has(note) and any at in group { all[at] == note.trace }
  }

  prove every a in members {
    every b in members { all.has(b) and are_chained(a, b, all) }
  }

  prove every a in members {
    every note in notes { all.has(note.trace) and are_chained(a, note.trace, all) }
  }

  prove every a in members {
    every at, move in moves {
      if engagements.are_alike(a, move.trace) {
        all[tickets.size + at] == move.trace and group.has(tickets.size + at) and notes.has(move)
      }
    }
  }

  ways = ways_of(members, notes, goes_later)
  prove every index, way in ways { has_notice(way, members[index], moves, all) }
  prove every a in members {
    every move in moves {
      if is_plain(a, move, moves, all) { is_one_performance(members, notes) }
    }
  }

  prove every index, way in ways { is_sent(way, members[index], moves, all, goes_later) }
  ways
}

spec fn is_one_performance(tickets: [Listing], moves: [Move]) -> Bool {
  (every a in tickets {
    every b in tickets { not are_apart(a, b) }
  })
    and (every a in tickets {
      every move in moves {
        not are_apart(a, move.trace) and not are_apart(move.trace, a)
      }
    })
    and every a in moves {
      every b in moves { not are_apart(a.trace, b.trace) }
    }
}

// Whether it's nowhere, or else on the new date of one of the moves.
spec fn is_announced(way: When?, moves: [Move]) -> Bool {
  way is none or any move in moves { way?.night == move.to.night }
}

// Returns where each of one engagement's listings goes by its moves in one direction, if anywhere.
fn ways_of(tickets: [Listing], moves: [Move], goes_later: Bool) -> List<When?> {
  proved require every ticket in tickets { ticket.kind.is_admission() }

  claim result.size == tickets.size
  claim every way in result { is_announced(way, moves) }
  claim if is_one_performance(tickets, moves)
      and (any move in moves { move.goes_later() == goes_later }) {
    every way in result { way is not none }
  }

  if tickets.is_empty() or not moves.any(move => move.goes_later() == goes_later) {
    return List.filled<When?>(tickets.size, none)
  }

  performances = performances_of(tickets, moves)
  targets = targets_of(performances, moves.filter(move => move.goes_later() == goes_later))
  opposite = targets_of(performances, moves.filter(move => move.goes_later() != goes_later))

  var ways = List<When?>()
  spec is_sure = is_one_performance(tickets, moves)
  for ticket in tickets {
    // A performance that goes the other way doesn't hold back a listing that could be either.
    fits = shows.best_fits(performances, ticket)
    prove if is_sure { fits == [0] }
    choices =
      fits.filter(at => targets[at] is not none or opposite[at] is none).map(at => targets[at])
    ways.push(common_way(choices))
  }

  ways
}

// A notice that gives its old time shows that there was a performance then, even if no feed still
// lists it. Otherwise a late show's notice could take the early show's listings along.
fn performances_of(tickets: [Listing], moves: [Move]) -> List<Show> {
  proved require every ticket in tickets { ticket.kind.is_admission() }

  claim if tickets.size > 0 and is_one_performance(tickets, moves) {
    result.size == 1
      and (every ticket in tickets { shows.agrees_with(result[0].listings, ticket) })
      and every move in moves { shows.agrees_with(result[0].listings, move.trace) }
  }

  timed = moves.filter(move => move.is_time_given and move.trace.start is not none)
  all = tickets + timed.map(move => copy move.trace)

  shows.split(all).shows
}

// A listing that could be either of two shows only goes if both do, and then takes neither's time.
fn common_way(ways: [When?]) -> When? {
  claim (result is none) == (ways.is_empty() or ways.has(none))
  claim if result is some(to) {
    any way in ways { way?.night == to.night }
  }

  if ways.has(none) { return none }
  known = ways.filter_map(way => way)
  last = try known.max_by(way => way.night)
  if known.all(way => way == last) { last } else { When { night: last.night, start: none } }
}

// Returns where each performance goes. A target has no time if the listings should keep their own.
fn targets_of(performances: [Show], moves: [Move]) -> List<When?> {
  claim result.size == performances.size
  claim every target in result { is_announced(target, moves) }
  claim if performances.size == 1
      and (any move in moves { shows.agrees_with(performances[0].listings, move.trace) }) {
    result[0] is not none
  }

  var targets = List.filled<When?>(performances.size, none)

  // A move overrides those before it, so the sure ones and the latest dates come last.
  ordered = moves.sorted_by(each => each.order())
  for move in ordered {
    if performances is [only] and has_changed_time(only, move) { targets[0] = move.to }
  }

  for done, move in ordered {
    invariant if performances.size == 1
        and (any each in ordered[..done] {
          shows.agrees_with(performances[0].listings, each.trace)
        }) {
      targets[0] is not none
    }

    fits = shows.best_fits(performances, move.trace)
    spec before = targets
    for index, at in fits {
      invariant if performances.size == 1 and (index > 0 or before[0] is not none) {
        targets[0] is not none
      }

      targets[at] = move.target(fits.size)
    }
  }

  targets
}

// A listing that gives only its old date may have had another time then. It's taken to be that
// night's one performance, unless its own feed still lists that as going ahead.
fn has_changed_time(only: Show, move: Move) -> Bool {
  not move.is_time_given
    and not only.listings.any(own => own.feed == move.trace.feed and own.status == :on)
    and shows.best_fits([only], Listing { ..move.trace, start: none }).size == 1
}

// Whatever the listing said about the old date being off is now explained.
fn move_listing(edit listing: Listing, to: When) {
  claim listing.night == to.night and is_rescheduling(old listing, listing)

  if to.night != listing.night { listing.status = :on }
  listing.night = to.night
  if to.start is none or to.start == listing.start { return }
  listing.start = to.start
  listing.doors = to.doors
}
