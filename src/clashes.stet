// Decides whether two listings of one bill on one night are for different performances.
import ./bills { Bill }
import ./listings { Listing, Showtime }
import ./when { Minute }

// One feed gives the time of the doors and another the time of the music, so they needn't agree.
const max_minutes_apart = 90

// A feed that lists one act twice, at times further apart than this, means two performances.
pub const max_minutes_apart_in_feed = 60

// Whether something shows that the two can't be the same performance.
pub fn tell_apart(a: Listing, b: Listing) -> Bool {
  claim result == are_apart(a, b)

  clash(a, b) or were_listed_apart(a, b)
}

// The same, but only by their present times.
pub fn clash(a: Listing, b: Listing) -> Bool {
  claim result == (rules_out_joining(a, b) or rules_out_joining(b, a))

  times_clash(a, b)
    or sittings_clash(a, b)
    or venues_clash(a, b)
    or is_day_of(a, b)
    or is_day_of(b, a)
    or name_two_sets(a, b)
}

// Whether they name acts that one feed lists under one heading, and never at the same time.
pub fn name_two_sets(a: Listing, b: Listing) -> Bool {
  claim result == (is_for_other_set(a, b) or is_for_other_set(b, a))

  a.sets != b.sets
    and a.sets.any(
      x => b.sets.any(y => x.shares_lineup(y))
        and not a.sets.any(y => x.shares_lineup(y) and b.sets.has(y))
    )
}

pub fn has_set_of(listings: [Listing], listing: Listing) -> Bool {
  claim result == is_for_set_of(listings, listing)

  listing.sets.is_empty() or listings.any(own => own.sets.any(spot => listing.sets.has(spot)))
}

// Whether one of a show's `listings` names a set that this one does, if it names any.
pub spec fn is_for_set_of(listings: [Listing], listing: Listing) -> Bool {
  opaque
  listing.sets.is_empty() or any own in listings {
    any spot in own.sets { listing.sets.has(spot) }
  }
}

// A festival's day isn't one of the concerts at its venue, even if both go by its name, as
// "Lollapalooza Friday Pass" and "Lollapalooza: Muse" do.
fn is_day_of(day: Listing, concert: Listing) -> Bool {
  day.kind != :concert
    and concert.kind == :concert
    and day.venue.is_known()
    and concert.venue.is_known()
    and not day.bill.has_all_acts_of(concert.bill)
}

// It asks both ways round, since `differs_from` is only tested to give the same answer.
fn venues_clash(a: Listing, b: Listing) -> Bool {
  a.venue.differs_from(b.venue) and b.venue.differs_from(a.venue)
}

fn times_clash(a: Listing, b: Listing) -> Bool {
  gap = minutes_apart(a, b) else return false
  gap > max_minutes_apart or (gap > max_minutes_apart_in_feed and is_listed_twice(a, b))
}

pub fn minutes_apart(a: Listing, b: Listing) -> Int? { ((try a.start) - (try b.start)).abs() }

fn is_listed_twice(a: Listing, b: Listing) -> Bool {
  a.feed == b.feed and is_same_act(a.bill, b.bill)
}

pub fn is_same_act(a: Bill, b: Bill) -> Bool { a.has_headliner_of(b) and b.has_headliner_of(a) }

// Whether one feed's rows gave the two different times, whatever has become of those since. Rows
// that agree on a time are about one show that has moved. But if both have moved from one night,
// one may just have taken the other's old time.
pub fn were_listed_apart(a: Listing, b: Listing) -> Bool {
  claim result == (were_two_performances(a, b) or were_moved_apart(a, b))
  claim if result { are_apart(a, b) }

  if any_times(a, b, (x, y) => is_near(x.start, y.start) and x.is_old == y.is_old) { return false }
  differ =
    any_times(a, b, (_, _) => true) and not any_times(a, b, (x, y) => is_near(x.start, y.start))
  (differ or any_times(a, b, (x, y) => x.is_old and y.is_old)) and is_listed_twice(a, b)
}

// Whether it holds for a time from each of the two rows, on one night.
inline fn any_times(a: Listing, b: Listing, holds: fn(Showtime, Showtime) -> Bool) -> Bool {
  a.listed.any(x => b.listed.any(y => x.night == y.night and holds(x, y)))
}

// Whether one feed could mean one performance by both times.
pub fn is_near(a: Minute, b: Minute) -> Bool { (a - b).abs() <= max_minutes_apart_in_feed }

fn sittings_clash(a: Listing, b: Listing) -> Bool {
  if a.sitting is not none and b.sitting is not none { return a.sitting != b.sitting }
  rules_out(a, b.start) or rules_out(b, a.start)
}

// A matinee without a time isn't the show at nine.
fn rules_out(listing: Listing, start: Minute?) -> Bool {
  listing.start is none
    and listing.sitting is some(sitting)
    and start is some(minute)
    and not sitting.allows(minute)
}

// These are the only reasons that two listings, by themselves, give to be in different shows.
// strangers.stet has those that take the rest of the engagement to see.
pub spec fn are_apart(a: Listing, b: Listing) -> Bool {
  opaque
  rules_out_joining(a, b)
    or rules_out_joining(b, a)
    or were_two_performances(a, b)
    or were_moved_apart(a, b)
}

pub proof fn apart_is_mutual(a: Listing, b: Listing) { claim are_apart(a, b) == are_apart(b, a) }

pub proof fn never_apart_from_itself(a: Listing) { claim not are_apart(a, a) }

pub proof fn performances_are_apart(a: Listing, b: Listing) {
  claim if is_before(a, b) or were_two_performances(a, b) or were_moved_apart(a, b) {
    are_apart(a, b)
  }

  claim if is_for_other_set(a, b) { are_apart(a, b) }
}

spec fn rules_out_joining(a: Listing, b: Listing) -> Bool {
  is_before(a, b)
    or (a.sitting is some(:matinee) and b.sitting is some(:early))
    or (a.start is none
      and b.sitting is none
      and a.sitting is some(own)
      and b.start is some(start)
      and not own.allows(start))
    or (a.venue.differs_from(b.venue) and b.venue.differs_from(a.venue))
    or is_day_of(a, b)
    or is_for_other_set(a, b)
}

// Whether the two are marked with sets of one lineup, and with none of its times in common.
pub spec fn is_for_other_set(a: Listing, b: Listing) -> Bool {
  any x in a.sets {
    (any y in b.sets { x.shares_lineup(y) })
      and every y in a.sets { not (x.shares_lineup(y) and b.sets.has(y)) }
  }
}

// Whether the listings say that the first is for an earlier performance than the second.
pub spec fn is_before(a: Listing, b: Listing) -> Bool {
  (a.start is some(first) and b.start is some(second) and second - first > 90)
    or (a.start is some(first)
      and b.start is some(second)
      and second - first > 60
      and is_relisted(a, b))
    or (a.sitting is some(:matinee | :early) and b.sitting is some(:late))
}

// Whether one feed lists the same act in both.
spec fn is_relisted(a: Listing, b: Listing) -> Bool {
  a.feed == b.feed and a.bill.has_headliner_of(b.bill) and b.bill.has_headliner_of(a.bill)
}

// Whether one feed's own rows gave the two a time on the same night, and on no night, old or new,
// gave them times within an hour of each other.
pub spec fn were_two_performances(a: Listing, b: Listing) -> Bool {
  is_relisted(a, b)
    and (any x in a.listed {
      any y in b.listed { x.night == y.night }
    })
    and (every x in a.listed {
      every y in b.listed { x.night != y.night or (x.start - y.start).abs() > 60 }
    })
}

// Whether one feed moved the two from one night, and their times were over an hour apart both
// before and after. It makes no difference if one has taken the other's old time.
pub spec fn were_moved_apart(a: Listing, b: Listing) -> Bool {
  is_relisted(a, b)
    and (any x in a.listed {
      any y in b.listed { x.is_old and y.is_old and x.night == y.night }
    })
    and (every x in a.listed {
      every y in b.listed {
        x.is_old != y.is_old or x.night != y.night or (x.start - y.start).abs() > 60
      }
    })
}
