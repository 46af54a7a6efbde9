// Gives a listing that has the time of the doors the time of its show, if another listing knows it.
import ./clashes
import ./engagements
import ./listings { Listing }
import ./when { Minute }

// A show starts at most this long after its doors, unless a listing gives both times.
const max_minutes_to_show = 3 * 60

pub fn settle(edit listings: List<Listing>) {
  tickets = List.filled_by(listings.size, at => at).filter(at => listings[at].kind.is_admission())
  for _, night in tickets.group_by(at => (copy listings[at].city, listings[at].night)) {
    if night.all(at => listings[at].doors is none) { continue }
    labels = engagements.labels_of(night.map(at => copy listings[at]))
    for _, group in List.filled_by(night.size, index => index).group_by(index => labels[index]) {
      settle_engagement(edit listings, group.map(index => night[index]))
    }
  }
}

// The listings at `positions`, which all say the same as `given`, so that a feed with a row for
// every seat isn't compared row by row. `listed` is their own time, and `start` is the show's.
data Slot { positions: List<Int>, given: Listing, listed: Minute, start: Minute }

fn slots_of(listings: [Listing], positions: [Int]) -> List<Slot> {
  repeats = positions.group_by(at => {
    each = listings[at]
    (each.start, each.doors, each.sitting, (copy each.feed, copy each.venue.name, copy each.bill))
  })

  repeats.filter_map((_, same) => {
    given = listings[same[0]]
    listed = try given.start
    Slot { positions: same, given, listed, start: listed }
  })
}

fn Slot.has_moved(self) -> Bool { @start != @listed }
fn Slot.is_doors_only(self) -> Bool { @given.doors == @listed }

fn settle_engagement(edit listings: List<Listing>, positions: [Int]) {
  var slots = slots_of(listings, positions)

  // The latest time goes first, so that each slot knows where those after it have ended up. At one
  // time, an early show chooses before a late one.
  slots.sort_by(slot => (-slot.listed, slot.given.sitting.map(sitting => Int(sitting)) else -1))
  for _, here in List.filled_by(slots.size, at => at).group_by(at => slots[at].listed) {
    for at in here { slots[at].start = show_time(slots[at], slots) }

    // If one has to stay, a performance starts at this time, and any that could be it stay too.
    staying = here.filter(at => not slots[at].has_moved())
    for at in here {
      if staying.any(other => not clashes.clash(slots[at].given, slots[other].given)) {
        slots[at].start = slots[at].listed
      }
    }
  }

  for slot in slots {
    if not slot.has_moved() { continue }
    for at in slot.positions {
      listings[at].start = slot.start
      listings[at].doors = slot.listed
    }
  }
}

// Returns the slot's own time if that isn't the doors of any later one.
fn show_time(slot: Slot, slots: [Slot]) -> Minute {
  // A listing that gives both times has already said which is the show's.
  if slot.given.doors is not none and not slot.is_doors_only() { return slot.listed }

  var later = List<read Slot>(), choices = Set<(Bool, Minute)>()
  for other in slots {
    if other.start <= slot.listed or other.given.venue.differs_from(slot.given.venue) { continue }
    later.push(other)
    if other.has_moved() or other.is_doors_only() { continue }
    has_these_doors = other.given.doors == slot.listed
    follows = slot.is_doors_only() and other.start - slot.listed <= max_minutes_to_show
    if has_these_doors or follows { _ = choices.add((not has_these_doors, other.start)) }
  }

  starts = choices.keys().sorted().map(choice => choice.1)
  starts.first_where(start => later.all(other => stays_apart(slot, start, other))) else slot.listed
}

// Whether the two would still be apart and in order if the slot had this start, where their titles
// or their one feed say that they're two performances.
fn stays_apart(slot: Slot, start: Minute, other: Slot) -> Bool {
  if slot.given.sitting is some(own) and other.given.sitting is some(theirs) and own != theirs {
    return if Int(own) < Int(theirs) { start < other.start } else { start > other.start }
  }

  if slot.given.feed != other.given.feed or not clashes.clash(slot.given, other.given) {
    return true
  }

  start < other.start
    and clashes.clash(
      Listing { ..slot.given, start },
      Listing { ..other.given, start: other.start },
    )
}
