// Gives a listing that has the time of the doors the time of its show, if another listing knows it.
import ./bills { Bill }
import ./clashes
import ./engagements
import ./listings { Listing, Spot }
import ./strangers { at_two_places }
import ./when { Minute }

// A show starts at most this long after its doors, unless a listing gives both times.
const max_minutes_to_show = 3 * 60

pub fn settle(edit listings: List<Listing>) {
  claim listings.size == (old listings).size

  // Nothing changes but a time that was the doors, and that becomes a show time of the same night.
  claim every at, listing in listings { is_settled((old listings)[at], listing, old listings) }

  changes = changes_in(listings)
  for change in changes {
    listings[change.at].start = change.start
    listings[change.at].doors = change.doors
  }
}

pub spec fn is_settled(was: Listing, now: Listing, listings: [Listing]) -> Bool {
  now == was
    or (now == Listing { ..was, start: now.start, doors: was.start }
      and was.kind.is_admission()
      and any show in listings { is_doors_of(was, show) and now.start == show.start })
}

// Whether the listing has the very time of the show's doors and no doors of its own, or has only
// its doors, and those are the show's or at most three hours before it.
spec fn is_doors_of(listing: Listing, show: Listing) -> Bool {
  engagements.share_night(listing, show)
    and listing.start is some(doors)
    and show.start is some(start)
    and doors < start
    and if listing.doors == doors {
      show.doors == doors or start - doors <= 180
    } else {
      listing.doors is none and show.doors == doors
    }
}

// The listing at `at` has the time of the doors, for a show at `start`.
data Change { at: Int, doors: Minute, start: Minute }

spec fn is_due(change: Change, listings: [Listing]) -> Bool {
  listings.get(change.at) is some(own)
    and own.kind.is_admission()
    and own.start == change.doors
    and any show in listings { is_doors_of(own, show) and show.start == change.start }
}

fn changes_in(listings: [Listing]) -> List<Change> {
  claim every change in result { is_due(change, listings) }

  var changes = List<Change>()
  for all in engagements.nights_in(listings) {
    night = all.filter(at => listings[at].kind.is_admission())
    if night.all(at => listings[at].doors is none) { continue }
    for group in engagements.positions_of(night.map(at => copy listings[at])) {
      changes.append(changes_in_engagement(listings, group.map(index => night[index])))
    }
  }

  changes
}

spec fn are_tickets_of_one_night(listings: [Listing], positions: [Int]) -> Bool {
  (every at in positions { 0 <= at < listings.size and listings[at].kind.is_admission() })
    and every a in positions {
      every b in positions { engagements.share_night(listings[a], listings[b]) }
    }
}

// The listings at `positions`, which all say the same as `given`, so that a feed with a row for
// every seat isn't compared row by row. `listed` is their own time, and `start` is the show's.
data Slot { positions: List<Int>, given: Listing, listed: Minute, start: Minute }

// Whether the slot is made from the listings at some of those positions.
spec fn is_slot_of(slot: Slot, listings: [Listing], positions: [Int]) -> Bool {
  slot.given.start == slot.listed
    and (any at in positions { listings.get(at) == slot.given })
    and every at in slot.positions {
      positions.has(at)
        and listings.get(at) is some(own)
        and own.start == slot.listed
        and own.doors == slot.given.doors
    }
}

// Whether it has its own time, or else that of a show whose doors it is.
spec fn has_fair_time(slot: Slot, listings: [Listing]) -> Bool {
  slot.start == slot.listed
    or any show in listings { is_doors_of(slot.given, show) and show.start == slot.start }
}

fn slots_of(listings: [Listing], positions: [Int]) -> List<Slot> {
  proved require are_tickets_of_one_night(listings, positions)
  claim every slot in result {
    is_slot_of(slot, listings, positions) and slot.start == slot.listed
  }

  repeats = positions
    .group_by(at => {
      each = listings[at]
      (each.start, each.doors, each.sitting, identity_of(each))
    })
    .values()

  prove every same in repeats {
    same.size > 0 and every at in same {
      positions.has(at)
        and listings[at].start == listings[same[0]].start
        and listings[at].doors == listings[same[0]].doors
    }
  }

  repeats.filter_map(same => {
    given = listings[same[0]]
    listed = try given.start
    Slot { positions: same, given, listed, start: listed }
  })
}

// All that tells two slots apart, but for their times and marks.
fn identity_of(listing: Listing) -> (Int, Text, Text, (Bill, List<Spot>)) {
  (Int(listing.kind), listing.feed, listing.venue.name, (listing.bill, listing.sets))
}

fn Slot.has_moved(self) -> Bool { @start != @listed }
fn Slot.is_doors_only(self) -> Bool { @given.doors == @listed }

fn changes_in_engagement(listings: [Listing], positions: [Int]) -> List<Change> {
  proved require are_tickets_of_one_night(listings, positions)
  claim every change in result { is_due(change, listings) }

  var slots = slots_of(listings, positions)
  all = strangers.context_of(positions.map(at => copy listings[at]))

  // The latest time goes first, so that each slot knows where those after it have ended up. At one
  // time, an early show chooses before a late one, and a concert before a pass, in any order of
  // rows.
  slots.sort_by(slot => {
    sitting = slot.given.sitting.map(mark => Int(mark)) else -1
    (-slot.listed, sitting, identity_of(slot.given), slot.given.doors else 0)
  })

  for _, here in List.filled_by(slots.size, at => at).group_by(at => slots[at].listed) {
    invariant every slot in slots {
      is_slot_of(slot, listings, positions) and has_fair_time(slot, listings)
    }

    for at in here { slots[at].start = show_time(slots[at], slots, all) }

    // If one has to stay, a performance starts at this time, and any that could be it stay too.
    staying = here.filter(at => not slots[at].has_moved())
    for at in here {
      if staying.any(other => could_be_one(slots[at].given, slots[other].given, all)) {
        slots[at].start = slots[at].listed
      }
    }
  }

  var changes = List<Change>()
  for slot in slots {
    if not slot.has_moved() { continue }
    for at in slot.positions {
      changes.push(Change { at, doors: slot.listed, start: slot.start })
    }
  }

  changes
}

fn could_be_one(a: Listing, b: Listing, all: [Listing]) -> Bool {
  not clashes.clash(a, b) and not at_two_places(a, b, all)
}

// Returns the slot's own time if that isn't the doors of any later one.
fn show_time(slot: Slot, slots: [Slot], all: [Listing]) -> Minute {
  claim result == slot.listed
    or any other in slots { other.listed == result and may_take(slot, other) }

  // A listing that gives both times has already said which is the show's.
  if slot.given.doors is not none and not slot.is_doors_only() { return slot.listed }

  var later = List<read Slot>(), choices = Set<((Bool, Bool), Minute)>()
  for other in slots {
    invariant every choice in choices {
      any each in slots { each.listed == choice.1 and may_take(slot, each) }
    }

    if other.start <= slot.listed or other.given.venue.differs_from(slot.given.venue) { continue }
    if at_two_places(other.given, slot.given, all) { continue }
    if clashes.name_two_sets(other.given, slot.given) { continue }
    later.push(other)
    if other.has_moved() or other.is_doors_only() { continue }
    has_these_doors = other.given.doors == slot.listed
    follows = slot.is_doors_only() and other.start - slot.listed <= max_minutes_to_show
    if not has_these_doors and not follows { continue }
    is_rivals = strangers.have_two_headliners(slot.given, other.given, all)
      or not clashes.has_set_of([other.given], slot.given)
    _ = choices.add(((is_rivals, not has_these_doors), other.start))
  }

  starts = choices.keys().sorted().map(choice => choice.1)
  starts.first_where(start => later.all(other => stays_apart(slot, start, other))) else slot.listed
}

spec fn may_take(slot: Slot, other: Slot) -> Bool {
  slot.listed < other.listed
    and if slot.given.doors == slot.listed {
      other.given.doors == slot.listed or other.listed - slot.listed <= 180
    } else {
      slot.given.doors is none and other.given.doors == slot.listed
    }
}

// Whether the two would still be apart and in order if the slot had this start, where their titles
// or their one feed say that they're two performances.
fn stays_apart(slot: Slot, start: Minute, other: Slot) -> Bool {
  if slot.given.sitting is some(own) and other.given.sitting is some(theirs) and own != theirs {
    return if Int(own) < Int(theirs) { start < other.start } else { start > other.start }
  }

  if slot.given.feed != other.given.feed or not clashes.clash(slot.given, other.given) {
    return true
  }

  start < other.start
    and clashes.clash(
      Listing { ..slot.given, start },
      Listing { ..other.given, start: other.start },
    )
}
