// Decides where one night's notices send that night's listings.
import time { Date }
import ./clashes { are_apart }
import ./engagements { are_chained }
import ./listings { Listing, TieBreak }
import ./shows { Show }
import ./slips
import ./strangers
import ./when { When }

// A forwarding note. `trace` is the moved show's listing as it would have stood on its old date.
pub data Move { trace: Listing, is_time_given: Bool, to: When } where trace.kind.is_admission()

// Of two moves that disagree, the greater wins. The rest of the key is there so that the order of a
// feed's rows makes no difference.
pub fn Move.order(self) -> ((Date, Int, Int), TieBreak, (Int, Int, Bool)) {
  (
    (@to.night, @to.start else 0, @trace.start else 0),
    @trace.tie_break(),
    (@to.doors else 0, @trace.doors else 0, @is_time_given),
  )
}

pub fn Move.goes_later(self) -> Bool { @to.night >= @trace.night }

// Takes a trace whose doors have been settled. A show that keeps its time takes the new one along.
pub fn Move.retraced(self, trace: Listing) -> Move {
  keeps_its_time = @to.start == @trace.start
  to = if keeps_its_time { When { ..@to, start: trace.start, doors: trace.doors } } else { @to }
  Move { trace, is_time_given: @is_time_given, to }
}

// A notice that fits several performances gives none of them its time.
pub fn Move.target(self, performances: Int) -> When {
  if performances > 1 { When { night: @to.night, start: none } } else { @to }
}

// One engagement's share of a night: the positions of its tickets, and its moves.
pub data Party { positions: List<Int>, moves: List<Move> }

// `group` has positions among the tickets and then the moves.
fn Party.new(group: [Int], tickets: [Listing], moves: [Move]) -> Party {
  Party {
    positions: group.filter(at => at < tickets.size),
    moves: group.filter(at => at >= tickets.size).map(at => copy moves[at - tickets.size]),
  }
}

pub fn parties_of(tickets: [Listing], moves: [Move]) -> List<Party> {
  groups_of(tickets, moves).map(group => Party(group, tickets, moves))
}

fn groups_of(tickets: [Listing], moves: [Move]) -> List<List<Int>> {
  engagements.positions_of(tickets + moves.map(move => copy move.trace))
}

// Returns where each of one night's tickets goes by its moves in one direction, if anywhere.
pub fn of_night(tickets: [Listing], moves: [Move], goes_later: Bool) -> List<When?> {
  proved require every ticket in tickets { ticket.kind.is_admission() }
  claim result.size == tickets.size

  // A ticket only goes to a date that a notice of its own engagement gives.
  claim every at, way in result {
    has_notice(way, tickets[at], moves, with_traces(tickets, moves))
  }

  // If the notices agree, and there's one performance for them to mean, each of its tickets goes.
  claim every at, way in result {
    every move in moves {
      if is_clear_move(tickets[at], move, moves, with_traces(tickets, moves))
          and move.goes_later() == goes_later {
        way is some(to) and to.night == move.to.night
      }
    }
  }

  spec all = with_traces(tickets, moves)
  var ways = List.filled<When?>(tickets.size, none)
  groups = groups_of(tickets, moves)
  for done, group in groups {
    invariant ways.size == tickets.size
    invariant every at, way in ways { has_notice(way, tickets[at], moves, all) }
    invariant every each in groups[..done] {
      every at in each {
        if 0 <= at < tickets.size { is_sent(ways[at], tickets[at], moves, all, goes_later) }
      }
    }

    members = group.filter(at => at < tickets.size)
    found = ways_in(tickets, moves, group, goes_later)
    spec before = ways
    for index, at in members {
      invariant ways.size == tickets.size
      invariant every each, way in ways {
        (way == before[each] and not members[..index].has(each))
          or (has_notice(way, tickets[each], moves, all)
            and is_sent(way, tickets[each], moves, all, goes_later))
      }

      ways[at] = found[index]
    }
  }

  ways
}

spec fn with_traces(tickets: [Listing], moves: [Move]) -> [Listing] {
  tickets + moves.map(move => move.trace)
}

spec fn has_notice(way: When?, ticket: Listing, moves: [Move], all: [Listing]) -> Bool {
  way is not some(_) or any move in moves {
    way?.night == move.to.night and are_chained(ticket, move.trace, all)
  }
}

// Whether the move is alike to the ticket, nothing in their engagement tells of a second
// performance, place or headliner, and none of its moves is to another date.
spec fn is_clear_move(ticket: Listing, move: Move, moves: [Move], all: [Listing]) -> Bool {
  engagements.are_alike(ticket, move.trace)
    and (every other in moves {
      if are_chained(ticket, other.trace, all) { other.to.night == move.to.night }
    })
    and every a in all {
      every b in all {
        if are_chained(ticket, a, all) and are_chained(ticket, b, all) {
          not are_apart(a, b) and not strangers.are_strangers(a, b, all)
        }
      }
    }
}

spec fn is_sent(
  way: When?,
  ticket: Listing,
  moves: [Move],
  all: [Listing],
  goes_later: Bool,
) -> Bool {
  every move in moves {
    if is_clear_move(ticket, move, moves, all) and move.goes_later() == goes_later {
      way is some(to) and to.night == move.to.night
    }
  }
}

// Returns the ways of the tickets in `group`, which has positions among the tickets and then the
// moves.
fn ways_in(tickets: [Listing], moves: [Move], group: [Int], goes_later: Bool) -> List<When?> {
  proved require every ticket in tickets { ticket.kind.is_admission() }
  proved require engagements.is_engagement(with_traces(tickets, moves), group)
  spec all = with_traces(tickets, moves)
  spec positions = group.filter(at => at < tickets.size)
  claim result.size == positions.size
  claim every index, way in result {
    has_notice(way, tickets[positions[index]], moves, all)
      and is_sent(way, tickets[positions[index]], moves, all, goes_later)
  }

  Party { positions: own, moves: notes } = Party(group, tickets, moves)
  members = own.map(at => copy tickets[at])
  prove every index, member in members {
    member == tickets[positions[index]]
      and member == all[positions[index]]
      and group.has(positions[index])
  }

  prove every note in notes {
    moves.has(note) and any at in group { all[at] == note.trace }
  }

  prove every a in members {
    every b in members { all.has(b) and are_chained(a, b, all) }
  }

  prove every a in members {
    every note in notes { all.has(note.trace) and are_chained(a, note.trace, all) }
  }

  prove every a in members {
    every at, move in moves {
      if engagements.are_alike(a, move.trace) {
        all[tickets.size + at] == move.trace and group.has(tickets.size + at) and notes.has(move)
      }
    }
  }

  ways = ways_of(members, notes, goes_later)
  prove every index, way in ways { has_notice(way, members[index], moves, all) }
  proof is_closed(tickets, moves, group, members, notes)
  prove every a in members {
    every move in moves {
      if is_clear_move(a, move, moves, all) { is_one_performance(members, notes) }
    }
  }

  prove every index, way in ways { is_sent(way, members[index], moves, all, goes_later) }
  ways
}

// An engagement's own listings are all that it takes to know which of them are strangers.
proof fn is_closed(
  tickets: [Listing],
  moves: [Move],
  group: [Int],
  members: [Listing],
  notes: [Move],
) {
  spec all = with_traces(tickets, moves)
  spec own = with_traces(members, notes)

  require engagements.is_engagement(all, group)
  require members == group.filter(at => at < tickets.size).map(at => tickets[at])
  require notes == group.filter(at => at >= tickets.size).map(at => moves[at - tickets.size])

  claim every a in own {
    all.has(a) and every b in own {
      are_chained(a, b, all)
        and if strangers.are_strangers(a, b, own) { strangers.are_strangers(a, b, all) }
    }
  }

  prove every at in group { own.has(all[at]) }
  prove every a in own {
    any at in group { all[at] == a }
  }

  prove every a in own {
    every each in all {
      if engagements.are_alike(a, each) { own.has(each) }
    }
  }

  prove every a in own {
    every b in own {
      if strangers.are_strangers(a, b, own) { strangers.are_strangers(a, b, all) }
    }
  } by {
    strangers.only_alike_link(a, b, own, all)
  }
}

spec fn is_one_performance(tickets: [Listing], moves: [Move]) -> Bool {
  shows.are_one(with_traces(tickets, moves), with_traces(tickets, moves))
}

// Whether it's nowhere, or else on the new date of one of the moves.
spec fn is_announced(way: When?, moves: [Move]) -> Bool {
  way is none or any move in moves { way?.night == move.to.night }
}

// Returns where each of one engagement's listings goes by its moves in one direction, if anywhere.
fn ways_of(tickets: [Listing], moves: [Move], goes_later: Bool) -> List<When?> {
  proved require every ticket in tickets { ticket.kind.is_admission() }

  claim result.size == tickets.size
  claim every way in result { is_announced(way, moves) }
  claim if is_one_performance(tickets, moves)
      and (any move in moves { move.goes_later() == goes_later }) {
    every way in result { way is not none }
  }

  if tickets.is_empty() or not moves.any(move => move.goes_later() == goes_later) {
    return List.filled<When?>(tickets.size, none)
  }

  all = context_of(tickets, moves)
  proof strangers.context_links_the_same(all, with_traces(tickets, moves))
  unslipped = slips.undone(tickets, moves, all)
  performances = performances_of(unslipped, moves, all)
  targets = targets_of(performances, moves.filter(move => move.goes_later() == goes_later), all)
  opposite = targets_of(performances, moves.filter(move => move.goes_later() != goes_later), all)

  var ways = List<When?>()
  spec is_sure = is_one_performance(tickets, moves)
  for ticket in unslipped {
    // A performance that goes the other way doesn't hold back a listing that could be either.
    fits = shows.best_fits(performances, ticket, all)
    prove if is_sure { fits == [0] }
    choices =
      fits.filter(at => targets[at] is not none or opposite[at] is none).map(at => targets[at])
    ways.push(common_way(choices))
  }

  ways
}

pub fn context_of(tickets: [Listing], moves: [Move]) -> List<Listing> {
  claim strangers.stands_for(result, with_traces(tickets, moves))

  strangers.context_of(tickets) + moves.map(move => copy move.trace)
}

// A notice that gives its old time shows that there was a performance then, even if no feed still
// lists it. Otherwise a late show's notice could take the early show's listings along.
pub fn performances_of(tickets: [Listing], moves: [Move], all: [Listing]) -> List<Show> {
  proved require every ticket in tickets { ticket.kind.is_admission() }

  claim if tickets.size > 0 and shows.are_one(with_traces(tickets, moves), all) {
    result.size == 1
      and (every ticket in tickets { shows.belongs_with(result[0].listings, ticket, all) })
      and every move in moves { shows.belongs_with(result[0].listings, move.trace, all) }
  }

  timed = moves.filter(move => move.is_time_given and move.trace.start is not none)
  shows.performances_in(tickets + timed.map(move => copy move.trace), all)
}

// A listing that could be either of two shows only goes if both do, and then takes neither's time.
fn common_way(ways: [When?]) -> When? {
  claim (result is none) == (ways.is_empty() or ways.has(none))
  claim if result is some(to) {
    any way in ways { way?.night == to.night }
  }

  if ways.has(none) { return none }
  known = ways.filter_map(way => way)
  last = try known.max_by(way => way.night)
  if known.all(way => way == last) { last } else { When { night: last.night, start: none } }
}

// Returns where each performance goes. A target has no time if the listings should keep their own.
fn targets_of(performances: [Show], moves: [Move], all: [Listing]) -> List<When?> {
  claim result.size == performances.size

  // A notice for one headliner never moves another's show.
  claim every at, target in result {
    target is none or any move in moves {
      target?.night == move.to.night
        and not strangers.is_anothers(performances[at].listings, move.trace, all)
    }
  }

  claim if performances.size == 1
      and (any move in moves {
        shows.belongs_with(performances[0].listings, move.trace, all)
      }) {
    result[0] is not none
  }

  var targets = List.filled<When?>(performances.size, none)

  // A move overrides those before it, so the sure ones and the latest dates come last.
  ordered = moves.sorted_by(each => each.order())
  for move in ordered {
    if only_performance(performances, move, all) is some(at) { targets[at] = move.to }
  }

  for done, move in ordered {
    invariant if performances.size == 1
        and (any each in ordered[..done] {
          shows.belongs_with(performances[0].listings, each.trace, all)
        }) {
      targets[0] is not none
    }

    fits = shows.meant_by(performances, move.trace, all)
    for at in fits { targets[at] = move.target(fits.size) }
  }

  targets
}

// A listing that gives only its old date may have had another time then. It's taken to be that
// night's one performance of its bill, unless its own feed still lists that as going ahead.
fn only_performance(performances: [Show], move: Move, all: [Listing]) -> Int? {
  claim if result is some(at) {
    0 <= at < performances.size
      and not strangers.is_anothers(performances[at].listings, move.trace, all)
  }

  if move.is_time_given { return none }
  own = List
    .filled_by(performances.size, at => at)
    .filter(at => is_own_bill(performances[at].listings, move.trace, all))
  [at] = own else return none
  only = performances[at]
  if only.listings.any(each => each.feed == move.trace.feed and each.status == :on) { return none }
  if shows.best_fits([only], Listing { ..move.trace, start: none }, all).is_empty() {
    none
  } else {
    at
  }
}

fn is_own_bill(listings: [Listing], trace: Listing, all: [Listing]) -> Bool {
  not strangers.has_other_headliner(listings, trace, all)
    and clashes.has_set_of(listings, trace)
    and not listings.any(own => strangers.at_two_places(own, trace, all))
}
