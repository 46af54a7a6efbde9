// A vague listing can bring others into one engagement that have nothing to do with each other.
// This tells them from those that are only written differently.
import ./clashes
import ./engagements { are_alike }
import ./listings { Listing }

// Returns one of each of an engagement's listings that say the same but for the seat, so that a
// feed with a row for every seat isn't searched row by row. It's the `all` for the functions below.
pub fn context_of(listings: [Listing]) -> List<Listing> {
  claim stands_for(result, listings)

  var context = List<Listing>()
  for done, listing in listings {
    invariant stands_for(context, listings[..done])

    if context.find_last_where(each => say_the_same(each, listing)) is none {
      context.push(listing)
    }
  }

  context
}

fn say_the_same(a: Listing, b: Listing) -> Bool {
  a.feed == b.feed
    and a.at() == b.at()
    and (a.kind, a.sitting, a.status) == (b.kind, b.sitting, b.status)
    and a.bill == b.bill
    and a.venue == b.venue
    and a.city == b.city
    and a.listed == b.listed
    and a.former == b.former
    and a.sets == b.sets
}

pub spec fn stands_for(context: [Listing], listings: [Listing]) -> Bool {
  (every each in context { listings.has(each) }) and every listing in listings {
    any each in context { say_the_same(each, listing) }
  }
}

pub fn at_two_places(a: Listing, b: Listing, all: [Listing]) -> Bool {
  claim result == are_two_places(a, b, all)

  have_unlike_venues(a, b) and not all.any(link => links_venues(link, a, b))
}

// Whether both give a venue, those aren't alike, and none of `all` shows that they're one place.
pub spec fn are_two_places(a: Listing, b: Listing, all: [Listing]) -> Bool {
  opaque
  have_unlike_venues(a, b) and every link in all { not links_venues(link, a, b) }
}

pub fn have_unlike_venues(a: Listing, b: Listing) -> Bool {
  a.venue.name != b.venue.name
    and a.venue.is_known()
    and b.venue.is_known()
    and not a.venue.resembles(b.venue)
    and not b.venue.resembles(a.venue)
}

// As a listing at "Blue Note" does for "Blue Note NYC" and "Blue Note Upstairs".
fn links_venues(link: Listing, a: Listing, b: Listing) -> Bool {
  link.venue.is_known()
    and link.venue.resembles(a.venue)
    and link.venue.resembles(b.venue)
    and (are_alike(a, link) or are_alike(b, link))
}

pub fn have_two_headliners(a: Listing, b: Listing, all: [Listing]) -> Bool {
  claim result == are_rivals(a, b, all)

  have_unlike_bills(a, b) and not all.any(link => links_bills(link, a, b))
}

// Whether they have different headliners, and none of `all` shows that one is only a support act or
// that they're one bill.
pub spec fn are_rivals(a: Listing, b: Listing, all: [Listing]) -> Bool {
  opaque
  have_unlike_bills(a, b) and every link in all { not links_bills(link, a, b) }
}

fn have_unlike_bills(a: Listing, b: Listing) -> Bool {
  a.bill != b.bill and not a.bill.has_headliner_of(b.bill) and not b.bill.has_headliner_of(a.bill)
}

// "Muse" links "Muse Drones Tour" and "Muse Album Release". A support act's listing links nobody.
fn links_bills(link: Listing, a: Listing, b: Listing) -> Bool {
  if not are_alike(a, link) and not are_alike(b, link) { return false }
  if a.bill.opens_for(link.bill) or b.bill.opens_for(link.bill) { return true }
  link.bill.resembles(a.bill)
    and link.bill.resembles(b.bill)
    and not link.bill.opens_for(a.bill)
    and not link.bill.opens_for(b.bill)
}

pub fn has_other_headliner(listings: [Listing], listing: Listing, all: [Listing]) -> Bool {
  claim result == is_anothers(listings, listing, all)

  // A show's latest listings are the likeliest to be like the next.
  for own in reverse listings {
    if names_headliner(own, listing) { return false }
  }

  listings.any(own => have_two_headliners(own, listing, all))
}

// Whether a show's `listings` have another headliner, and none of them has this listing's.
pub spec fn is_anothers(listings: [Listing], listing: Listing, all: [Listing]) -> Bool {
  (every own in listings { not names_headliner(own, listing) })
    and any own in listings { are_rivals(own, listing, all) }
}

fn names_headliner(own: Listing, listing: Listing) -> Bool {
  own.bill.shares_lead(listing.bill) or own.bill.has_headliner_of(listing.bill)
}

// Whether the listing has to stay out of the show that has these `listings`. Another headliner
// alone isn't enough, since a symphony may be billed under its orchestra or its composer.
pub fn rivals_keep_out(listings: [Listing], listing: Listing, all: [Listing]) -> Bool {
  claim if result { is_anothers(listings, listing, all) }
  claim if are_undisputed(listings, listing, all) { not result }

  has_other_headliner(listings, listing, all)
    and listings.any(
      own => have_two_headliners(own, listing, all)
        and (has_own_show(own, listing, all) or has_own_show(listing, own, all))
    )
}

// Whether it's no notice, and none of `all` is for another performance.
pub spec fn is_undisputed(listing: Listing, all: [Listing]) -> Bool {
  opaque
  not listing.disputes_its_night() and every each in all { not clashes.are_apart(each, listing) }
}

pub spec fn are_undisputed(listings: [Listing], listing: Listing, all: [Listing]) -> Bool {
  is_undisputed(listing, all) and every own in listings { is_undisputed(own, all) }
}

// Whether something shows that the listing isn't for its rival's concert under another name.
fn has_own_show(listing: Listing, rival: Listing, all: [Listing]) -> Bool {
  claim if is_undisputed(listing, all) and is_undisputed(rival, all) { not result }

  own = all.filter(
    each => each.bill.shares_lead(listing.bill) and not clashes.tell_apart(each, listing)
  )
  if own.any(each => clashes.tell_apart(each, rival)) { return true }

  // A notice would take the rival's show with it. So its performance has to bill the support act,
  // in a listing that has a time or isn't just another notice.
  listing.disputes_its_night()
    and not own.any(
      each => (each.start is not none or not each.disputes_its_night())
        and all.any(support => support.bill.opens_for(each.bill))
    )
}

pub spec fn are_strangers(a: Listing, b: Listing, all: [Listing]) -> Bool {
  are_two_places(a, b, all) or are_rivals(a, b, all)
}

pub proof fn is_mutual(all: [Listing]) {
  claim every a: Listing {
    not are_two_places(a, a, all) and every b: Listing {
      are_two_places(a, b, all) == are_two_places(b, a, all)
        and are_rivals(a, b, all) == are_rivals(b, a, all)
    }
  }
}

// Whether any two that are strangers among `many` are strangers among `few`.
pub spec fn links_no_more(few: [Listing], many: [Listing]) -> Bool {
  every a: Listing {
    every b: Listing {
      (if are_two_places(a, b, many) { are_two_places(a, b, few) })
        and (if are_rivals(a, b, many) { are_rivals(a, b, few) })
    }
  }
}

pub proof fn part_links_no_more(part: [Listing], all: [Listing]) {
  require every each in part { all.has(each) }
  claim links_no_more(part, all)
}

pub proof fn context_links_the_same(context: [Listing], listings: [Listing]) {
  require stands_for(context, listings)
  claim links_no_more(context, listings) and links_no_more(listings, context)
}

// Only a listing that's alike to one of two can link them.
pub proof fn only_alike_link(a: Listing, b: Listing, part: [Listing], all: [Listing]) {
  require every each in all {
    if are_alike(a, each) or are_alike(b, each) { part.has(each) }
  }

  claim if are_strangers(a, b, part) { are_strangers(a, b, all) }
  claim if are_two_places(a, b, part) { are_two_places(a, b, all) }
}
