// Decides what becomes of each listing: it's part of one show, or it's set aside for a reason.
import ./clashes { are_apart }
import ./engagements
import ./festivals
import ./listings { Listing }
import ./lone_performances { concerts_in, is_kept_whole }
import ./shows { Show, Split }
import ./strangers

// - :extra isn't a ticket to one show.
// - :festival_cover is for a festival day with a listed concert that goes ahead.
// - :undecided fits several shows equally well.
pub type Reason = extra | festival_cover | undecided

pub data SetAside { listing: Listing, reason: Reason }

// The shows are in order of night, city and time.
pub data Market { shows: List<Show> = [], set_aside: List<SetAside> = [] }

pub spec fn times_placed(market: Market, listing: Listing) -> Int {
  shows.times_in(market.shows, listing)
    + market.set_aside.count(each => identical(each.listing, listing))
}

pub fn merge(take listings: List<Listing>) -> Market {
  // Each listing is in one show or is set aside, and never both. Nothing else is in either.
  claim every listing: Listing {
    times_placed(result, listing) == (old listings).count_of(listing)
  }

  // A concert's listing is only left out if it's undecided.
  claim every each in result.set_aside {
    if each.listing.kind == :concert { each.reason == :undecided }
  }

  claim every each in result.set_aside {
    (each.reason == :extra) == not each.listing.kind.is_admission()
  }

  // Alike listings are only in different shows if something tells those shows apart.
  claim are_distinct(result.shows, concerts_in(old listings))

  // A listing is only undecided if it had two of that night's shows to choose from.
  claim has_real_doubts(result)

  // A show has only listings that belong together, and is off just when they or their like say so.
  claim every show in result.shows { is_faithful(show, old listings) }

  // No show is at two places, whatever rows without a venue there are.
  claim every show in result.shows { shows.is_at_one_place(show.listings, old listings) }

  // With no notice and no other performance, all the bills that a listing is alike to are one show,
  // even if they have different headliners.
  claim every listing in concerts_in(old listings) {
    is_kept_whole(listing, result.shows, old listings)
  }

  var market = Market {}, tickets = List<Listing>()
  cover = festivals.Cover(listings)
  for done, listing in take listings {
    invariant every each: Listing {
      times_placed(market, each) + tickets.count_of(each) == (old listings)[..done].count_of(each)
    }

    invariant every each in tickets { each.kind.is_admission() and (old listings).has(each) }
    invariant every each in (old listings)[..done] {
      if each.kind == :concert { tickets.has(each) }
    }

    invariant market.shows.is_empty()
    invariant every each in market.set_aside {
      each.reason != :undecided
        and each.listing.kind != :concert
        and (each.reason == :extra) == not each.listing.kind.is_admission()
    }

    if not listing.kind.is_admission() {
      market.set_aside.push(SetAside { listing, reason: :extra })
    } else if cover.has(listing) {
      market.set_aside.push(SetAside { listing, reason: :festival_cover })
    } else {
      tickets.push(listing)
    }
  }

  spec all_tickets = tickets
  Split { shows: found, undecided } = split_all(tickets)
  prove every show in found { is_faithful(show, old listings) } by {
    stays_faithful(show, all_tickets, old listings)
  }

  prove every listing in concerts_in(old listings) {
    is_kept_whole(listing, found, old listings)
  } by {
    lone_performances.stays_whole(listing, found, all_tickets, old listings)
  }

  spec unordered = found
  proof strangers.part_links_no_more(all_tickets, old listings)
  proof stay_distinct(found, concerts_in(old listings), all_tickets)
  market.shows = in_order(found, proof_only(concerts_in(old listings)))
  proof lone_performances.other_shows_change_nothing(unordered, market.shows, old listings)
  prove every each: Listing {
    times_placed(market, each) + undecided.count_of(each) == (old listings).count_of(each)
  }

  market.set_aside.append(undecided.map(listing => SetAside { listing, reason: :undecided }))
  market
}

// `links` has the listings that may show two venues to be one, or an act to be only the support.
spec fn are_distinct(all: [Show], links: [Listing]) -> Bool {
  every j in 0..all.size {
    every i in 0..j { differ(all[i], all[j], links) }
  }
}

spec fn differ(one: Show, other: Show, links: [Listing]) -> Bool {
  opaque
  engagements.are_unlike(one.listings, other.listings)
    or shows.are_two(one.listings, other.listings, links)
}

proof fn stay_distinct(all: [Show], few: [Listing], many: [Listing]) {
  require are_distinct(all, many) and every each in few { many.has(each) }
  claim are_distinct(all, few)

  strangers.part_links_no_more(few, many)
}

spec fn choices_that_night(all: [Show], listing: Listing) -> Int {
  all.count(
    show => engagements.share_night(show.listings[0], listing)
      and not are_apart(show.listings[0], listing)
  )
}

spec fn has_real_doubts(market: Market) -> Bool {
  every each in market.set_aside {
    if each.reason == :undecided { choices_that_night(market.shows, each.listing) >= 2 }
  }
}

spec fn is_faithful(show: Show, listings: [Listing]) -> Bool {
  opaque
  engagements.hangs_together(show.listings, listings)
    and (every own in show.listings { shows.obeys(show, own, listings) })
    and obeys_its_like(show, listings)
    and has_own_cause(show, listings)
}

spec fn obeys_its_like(show: Show, listings: [Listing]) -> Bool {
  every notice in listings {
    if notice.kind == :concert
        and (any own in show.listings { engagements.are_alike(own, notice) }) {
      shows.obeys(show, notice, listings)
    }
  }
}

spec fn has_own_cause(show: Show, listings: [Listing]) -> Bool {
  show.status == :on or any notice in listings {
    shows.is_cause(show, notice, listings)
      and engagements.are_chained(show.listings[0], notice, listings)
  }
}

proof fn stays_faithful(show: Show, tickets: [Listing], listings: [Listing]) {
  require is_faithful(show, tickets)
  require every each in tickets { listings.has(each) }
  require every each in listings {
    if each.kind == :concert { tickets.has(each) }
  }

  claim is_faithful(show, listings)

  shows.same_support(show.listings, tickets, listings)
  strangers.part_links_no_more(tickets, listings)
  prove every part: List<Listing> {
    if engagements.stands_alone(part, listings) { engagements.stands_alone(part, tickets) }
  }
}

// Splits each engagement into its shows.
pub fn split_all(take tickets: List<Listing>) -> Split {
  proved require every each in tickets { each.kind.is_admission() }
  claim every each: Listing {
    shows.times_in(result.shows, each) + result.undecided.count_of(each)
      == (old tickets).count_of(each)
  }

  claim are_distinct(result.shows, old tickets)
  claim every show in result.shows { shows.is_at_one_place(show.listings, old tickets) }
  claim every each in result.undecided {
    each.kind.is_admission() and choices_that_night(result.shows, each) >= 2
  }

  claim every show in result.shows { is_faithful(show, old tickets) }
  claim every each in old tickets { is_kept_whole(each, result.shows, old tickets) }

  var all = Split {}
  groups = engagements.gather(tickets)
  spec all_groups = groups
  for done, engagement in take groups {
    invariant every each: Listing {
      shows.times_in(all.shows, each)
          + all.undecided.count_of(each)
          + all_groups[done..].sum(group => group.count_of(each))
        == (old tickets).count_of(each)
    }

    invariant are_distinct(all.shows, old tickets)
    invariant every show in all.shows { shows.is_at_one_place(show.listings, old tickets) }
    invariant every show in all.shows {
      every at in done..all_groups.size { engagements.are_unlike(show.listings, all_groups[at]) }
    }

    invariant every each in all.undecided {
      each.kind.is_admission() and choices_that_night(all.shows, each) >= 2
    }

    invariant every show in all.shows { is_faithful(show, old tickets) }
    invariant every at in 0..done {
      every each in all_groups[at] { is_kept_whole(each, all.shows, old tickets) }
    }

    proof holds_its_like(all_groups, done, old tickets)
    found = split_one(engagement, proof_only(old tickets))
    prove every one in all.shows {
      every other in found.shows { differ(one, other, old tickets) }
    }

    proof lone_performances.other_shows_change_nothing(
      all.shows,
      all.shows + found.shows,
      old tickets,
    )
    proof lone_performances.other_shows_change_nothing(
      found.shows,
      all.shows + found.shows,
      old tickets,
    )
    all.shows.append(found.shows)
    all.undecided.append(found.undecided)
  }

  all
}

proof fn holds_its_like(groups: [List<Listing>], at: Int, tickets: [Listing]) {
  require 0 <= at < groups.size
  require every each: Listing {
    groups.sum(group => group.count_of(each)) == tickets.count_of(each)
  }

  require every j in 0..groups.size {
    every i in 0..j { engagements.are_unlike(groups[i], groups[j]) }
  }

  claim has_its_like(groups[at], tickets)
}

spec fn has_its_like(group: [Listing], tickets: [Listing]) -> Bool {
  every own in group {
    every each in tickets {
      if engagements.are_alike(own, each) { group.has(each) }
    }
  }
}

fn split_one(take engagement: List<Listing>, tickets: ProofOnly<List<Listing>>) -> Split {
  proved require every each in engagement { each.kind.is_admission() and tickets.has(each) }
  proved require engagements.hangs_together(engagement, tickets)
    and has_its_like(engagement, tickets)
  claim every each: Listing {
    shows.times_in(result.shows, each) + result.undecided.count_of(each)
      == (old engagement).count_of(each)
  }

  claim are_distinct(result.shows, tickets)
  claim every show in result.shows { shows.is_at_one_place(show.listings, tickets) }
  claim every show in result.shows {
    every each in show.listings { (old engagement).has(each) }
  }

  claim every each in result.undecided {
    each.kind.is_admission() and choices_that_night(result.shows, each) >= 2
  }

  claim every show in result.shows { is_faithful(show, tickets) }
  claim every each in old engagement { is_kept_whole(each, result.shows, tickets) }

  found = shows.split(engagement)
  prove every show in found.shows {
    every each in show.listings { (old engagement).has(each) }
  } by {
    prove shows.times_in(found.shows, each) > 0
  }

  prove every each in found.undecided { (old engagement).has(each) } by {
    prove shows.times_in(found.shows, each) >= 0 and found.undecided.count_of(each) > 0
  }

  prove every each in found.undecided {
    choices_that_night(found.shows, each) >= shows.choices_for(found.shows, each)
  } by {
    choices_are_that_night(found.shows, each)
  }

  proof only_its_like_matter(found.shows, old engagement, tickets)
  prove every show in found.shows { is_faithful(show, tickets) } by {
    is_faithful_to_all(show, old engagement, tickets)
  }

  prove if found.shows is [only] and found.undecided.is_empty() {
    every each in old engagement { only.listings.has(each) }
  }

  prove every each in old engagement { is_kept_whole(each, found.shows, tickets) } by {
    lone_performances.are_one_undisputed(each, old engagement, tickets)
  }

  found
}

// It's a lemma because the same step takes a long search inside `split_one`.
proof fn choices_are_that_night(all: [Show], listing: Listing) {
  require every show in all { engagements.share_night(show.listings[0], listing) }
  claim choices_that_night(all, listing) >= shows.choices_for(all, listing)
}

proof fn only_its_like_matter(found: [Show], engagement: [Listing], tickets: [Listing]) {
  require (every each in engagement { tickets.has(each) }) and has_its_like(engagement, tickets)
  require every show in found {
    shows.is_at_one_place(show.listings, engagement)
      and every each in show.listings { engagement.has(each) }
  }

  require every j in 0..found.size {
    every i in 0..j {
      shows.are_two(found[i].listings, found[j].listings, engagement)
    }
  }

  claim are_distinct(found, tickets)
  claim every show in found { shows.is_at_one_place(show.listings, tickets) }

  prove every a in engagement {
    every b in engagement {
      if strangers.are_strangers(a, b, engagement) { strangers.are_strangers(a, b, tickets) }
    }
  } by {
    strangers.only_alike_link(a, b, engagement, tickets)
  }
}

proof fn is_faithful_to_all(show: Show, engagement: [Listing], tickets: [Listing]) {
  require (every each in engagement { tickets.has(each) }) and has_its_like(engagement, tickets)
  require engagements.hangs_together(engagement, tickets)
  require every each in show.listings { engagement.has(each) }
  require shows.has_cause(show, engagement)
  require every notice in engagement { shows.obeys(show, notice, engagement) }
  claim is_faithful(show, tickets)

  shows.same_support(show.listings, engagement, tickets)
  strangers.part_links_no_more(engagement, tickets)

  // These say, part by part, what makes the show faithful.
  prove engagements.hangs_together(show.listings, tickets)
    and every own in show.listings { shows.obeys(show, own, tickets) }

  // An alike notice is in the same engagement.
  prove obeys_its_like(show, tickets)

  // So is the one that called it off.
  prove every notice in engagement {
    if shows.is_cause(show, notice, engagement) { shows.is_cause(show, notice, tickets) }
  }

  prove has_own_cause(show, tickets)
}

fn in_order(take all: List<Show>, links: ProofOnly<List<Listing>>) -> List<Show> {
  claim is_permutation(result, old all)
  claim if are_distinct(old all, links) { are_distinct(result, links) }

  proof strangers.is_mutual(links)
  prove every one in all {
    every other in all {
      if differ(one, other, links) { differ(other, one, links) }
    }
  }

  all.sort_by(
    show => (show.night(), show.city(), show.start() else 0, show.title(), show.venue() else "")
  )
  all
}
