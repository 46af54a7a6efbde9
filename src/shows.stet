// Splits an engagement into its performances, each of which is one show.
import time { Date }
import ./bills { Bill }
import ./clashes { are_apart }
import ./engagements { are_alike }
import ./listings { Listing }
import ./names
import ./notices { Status }
import ./strangers { are_strangers, are_two_places, is_anothers }
import ./when { Minute }

pub type Show { pub readonly listings: List<Listing>, pub readonly status: Status = :on }
  claim @listings.size > 0
  // Parking, an upgrade or a pass for several days is never any part of a show.
  claim every listing in @listings { listing.kind is not :parking | :upgrade | :multi_day_pass }
  // No show has both an early and a late performance in it, whatever else it has.
  claim every a in @listings {
    every b in @listings { not are_apart(a, b) }
  }

// That includes two performances that one feed listed, wherever postponements and doors have put
// them, and two sets of one lineup.
pub proof fn keeps_performances_apart(show: Show) {
  claim every a in show.listings {
    every b in show.listings {
      not clashes.is_before(a, b)
        and not clashes.were_two_performances(a, b)
        and not clashes.were_moved_apart(a, b)
        and not clashes.is_for_other_set(a, b)
    }
  }
}

pub spec fn agrees_with(listings: [Listing], listing: Listing) -> Bool {
  every own in listings { not are_apart(own, listing) }
}

// `all` is the listings' engagement, here and below.
pub spec fn may_join(listings: [Listing], listing: Listing, all: [Listing]) -> Bool {
  agrees_with(listings, listing) and every own in listings { not are_two_places(own, listing, all) }
}

pub spec fn belongs_with(listings: [Listing], listing: Listing, all: [Listing]) -> Bool {
  may_join(listings, listing, all) and not is_anothers(listings, listing, all)
}

// With no notice and no other performance to go by, it makes no difference who headlines.
spec fn joins_undisputed(listings: [Listing], listing: Listing, all: [Listing]) -> Bool {
  may_join(listings, listing, all) and strangers.are_undisputed(listings, listing, all)
}

// A listing has to agree with all of a show's listings, and not just one. Otherwise a listing at
// eight would chain a show at seven to one at nine.
fn Show.admits(self, listing: Listing, all: [Listing]) -> Bool {
  claim if result { may_join(@listings, listing, all) }
  claim if belongs_with(@listings, listing, all) { result }
  claim if joins_undisputed(@listings, listing, all) { result }

  @listings.all(
    own => not clashes.tell_apart(own, listing) and not strangers.at_two_places(own, listing, all)
  ) and not strangers.rivals_keep_out(@listings, listing, all)
}

// Whether it's the show of the listing's headliner, and not one that this only opens.
fn Show.is_headed_by(self, listing: Listing, all: [Listing]) -> Bool {
  claim if result { is_led(@listings, listing) }
  claim if is_led(@listings, listing) and not is_support(listing, @listings, all) { result }

  @listings.any(own => own.bill.shares_lead(listing.bill))
    and not all.any(
      billed => listing.bill.opens_for(billed.bill)
        and @listings.any(own => own.bill == billed.bill or shares_billing(own, billed, listing))
    )
}

fn Show.lacks_lead_of(self, listing: Listing) -> Bool {
  @listings.all(own => listing.bill.adds_lead_to(own.bill))
}

fn Show.has_other_lead(self, listing: Listing) -> Bool {
  claim result == differs_in_lead(@listings, listing)

  @lacks_lead_of(listing) and @listings.any(own => own.bill.adds_lead_to(listing.bill))
}

// As a show of "Summer Series: Iron Owls" does from "Summer Series: Muse".
pub spec fn differs_in_lead(listings: [Listing], listing: Listing) -> Bool {
  (every own in listings { listing.bill.adds_lead_to(own.bill) })
    and any own in listings { own.bill.adds_lead_to(listing.bill) }
}

pub spec fn is_led(listings: [Listing], listing: Listing) -> Bool {
  any own in listings { own.bill.shares_lead(listing.bill) }
}

fn Show.add(edit self, take listing: Listing) {
  proved require agrees_with(@listings, listing) and listing.kind.is_admission()
  claim @listings == old @listings + [old listing] and @status == old @status

  prove every own in @listings { not are_apart(listing, own) }

  @listings.push(listing)
}

// All of a show's listings have the same city and night.
pub fn Show.city(self) -> Str { @listings[0].city }
pub fn Show.night(self) -> Date { @listings[0].night }

pub fn Show.title(self) -> Text {
  @vote(listing => copy listing.title) else panic("a show has a listing, and that has a title")
}

pub fn Show.genre(self) -> Text? { @vote(listing => copy listing.genre) }

// Each feed has one vote for each answer that it gives. A support act's own listings only get a say
// if no other has an answer.
fn Show.vote(self, answer: fn(Listing) -> Text?) -> Text? {
  bills = Set.of(@listings.map(listing => copy listing.bill))
  var votes = Set<(Text, Text)>(), support_votes = Set<(Text, Text)>()
  for listing in @listings {
    vote = (copy listing.feed, answer(listing) else continue)
    is_support = bills.any(bill => listing.bill.opens_for(bill))
    _ = if is_support { support_votes.add(vote) } else { votes.add(vote) }
  }

  names.commonest((if votes.is_empty() { support_votes } else { votes }).map(vote => copy vote.1))
}

// A listing that has taken a notice's venue only votes if no other does. Otherwise a correction for
// its old night could change which spelling is printed for this one.
pub fn Show.venue(self) -> Text? {
  has_own = @listings.any(listing => listing.venue.is_known() and listing.venue_status == :own)
  voters = @listings.filter(
    listing => listing.venue.is_known() and (listing.venue_status == :own or not has_own)
  )
  names.commonest(voters.map(listing => copy listing.venue.name))
}

// The time that most of its listings give. A tie goes to the later, as the earlier is the doors'.
pub fn Show.start(self) -> Minute? {
  var votes = Map<Minute, Int>()
  for start in @listings.filter_map(listing => listing.start) { votes.increment(start) }
  (try votes.map((start, count) => (count, start)).max()).1
}

// How well a listing that the show admits fits it. Lower is better.
fn Show.distance_to(self, listing: Listing) -> (Bool, Int) {
  claim result.0 or result.1 >= 0
  claim if @listings.has(listing) or (listing.start is none and listing.sitting is none) {
    result == (false, 0)
  }

  if listing.start is not none {
    gap = @listings.filter_map(own => clashes.minutes_apart(own, listing)).min()
    return (gap is none, gap else 0)
  }

  sitting = listing.sitting else return (false, 0)
  if @listings.any(own => own.sitting == sitting) { return (false, 0) }
  start = @start() else return (true, 0)
  (true, if sitting == :late { -start } else { start })
}

// It's one of the show's own listings, or it agrees with the show and says nothing of which it
// means.
pub spec fn surely_fits(listings: [Listing], listing: Listing) -> Bool {
  agrees_with(listings, listing)
    and (listings.has(listing) or (listing.start is none and listing.sitting is none))
}

pub spec fn is_own_show(listings: [Listing], listing: Listing, all: [Listing]) -> Bool {
  surely_fits(listings, listing)
    and may_join(listings, listing, all)
    and is_led(listings, listing)
    and not differs_in_lead(listings, listing)
    and clashes.is_for_set_of(listings, listing)
    and not is_support(listing, listings, all)
}

// Returns the positions of the shows that a listing fits best, among one engagement's. There are
// several if nothing in the listing tells them apart.
pub fn best_fits(shows: [Show], listing: Listing, all: [Listing]) -> List<Int> {
  claim every at in result {
    0 <= at < shows.size and may_join(shows[at].listings, listing, all)
  }

  claim result.size <= shows.count(show => agrees_with(show.listings, listing))

  // If it belongs with any show, one is chosen.
  claim if result.is_empty() {
    every show in shows { not belongs_with(show.listings, listing, all) }
  }

  claim if shows is [only] and joins_undisputed(only.listings, listing, all) { result == [0] }

  // If it could be for its headliner's own show, it's for that one, and for nobody else's.
  claim every at, show in shows {
    if is_own_show(show.listings, listing, all) {
      result.has(at) and every other in result { is_led(shows[other].listings, listing) }
    }
  }

  var fits = List<Int>()
  for at, show in shows {
    invariant fits.size <= shows[..at].count(each => agrees_with(each.listings, listing))

    if show.admits(listing, all) { fits.push(at) }
  }

  prove every at, show in shows {
    if is_own_show(show.listings, listing, all) { fits.has(at) }
  }

  if fits.size <= 1 { return fits }
  named = named_among(fits, shows, listing)
  near = nearest_among(named, shows, listing)
  if near.size <= 1 { near } else { own_among(near, shows, listing, all) }
}

// A listing that names a set is for that alone, even if another of the shows at `fits` is nearer.
fn named_among(fits: [Int], shows: [Show], listing: Listing) -> List<Int> {
  proved require fits.size > 0 and every at in fits { 0 <= at < shows.size }
  claim 0 < result.size <= fits.size and every at in result { fits.has(at) }
  claim every at in fits {
    if clashes.is_for_set_of(shows[at].listings, listing) { result.has(at) }
  }

  named = fits.filter(at => clashes.has_set_of(shows[at].listings, listing))
  if named.is_empty() { copy fits } else { named }
}

fn nearest_among(fits: [Int], shows: [Show], listing: Listing) -> List<Int> {
  proved require fits.size > 0 and every at in fits { 0 <= at < shows.size }
  claim 0 < result.size <= fits.size and every at in result { fits.has(at) }
  claim every at in fits {
    if surely_fits(shows[at].listings, listing) { result.has(at) }
  }

  distances = shows.map(show => show.distance_to(listing))
  nearest = fits.map(at => distances[at]).min()
  fits.filter(at => distances[at] == nearest)
}

// Of the shows at `near`, which fit the listing equally well, prefers those of its own headliner.
fn own_among(near: [Int], shows: [Show], listing: Listing, all: [Listing]) -> List<Int> {
  proved require near.size > 0 and every at in near { 0 <= at < shows.size }
  claim 0 < result.size <= near.size and every at in result { near.has(at) }
  claim every at in near {
    if is_own_show(shows[at].listings, listing, all) {
      result.has(at) and every other in result { is_led(shows[other].listings, listing) }
    }
  }

  own = near.filter(at => shows[at].is_headed_by(listing, all))
  if own.is_empty() { return copy near }

  // A series heads each of its shows, so if the rest of the title names one, it's for no other.
  if own.all(at => shows[at].lacks_lead_of(listing)) { return own }
  own.filter(at => not shows[at].has_other_lead(listing))
}

// Returns the positions of the shows that a notice calls off or moves.
pub fn meant_by(shows: [Show], notice: Listing, all: [Listing]) -> List<Int> {
  claim every at in result {
    0 <= at < shows.size and belongs_with(shows[at].listings, notice, all)
  }

  claim if shows is [only] and belongs_with(only.listings, notice, all) { result == [0] }
  claim every at, show in shows {
    if is_own_show(show.listings, notice, all) {
      result.has(at) and every other in result { is_led(shows[other].listings, notice) }
    }
  }

  best_fits(shows, notice, all)
    .filter(at => not strangers.has_other_headliner(shows[at].listings, notice, all))
}

// `undecided` has the listings that fit several of the shows equally well.
pub data Split { shows: List<Show> = [], undecided: List<Listing> = [] }

pub spec fn times_in(shows: [Show], listing: Listing) -> Int {
  shows.sum(show => show.listings.count_of(listing))
}

// Whether a listing of one show can't be the same performance as a listing of the other, or is at
// another place or has another headliner.
pub spec fn are_two(one: [Listing], other: [Listing], all: [Listing]) -> Bool {
  any a in one {
    any b in other { are_apart(a, b) or are_strangers(a, b, all) }
  }
}

pub spec fn are_one(listings: [Listing], all: [Listing]) -> Bool {
  every a in listings {
    every b in listings { not are_apart(a, b) and not are_strangers(a, b, all) }
  }
}

pub spec fn is_at_one_place(listings: [Listing], all: [Listing]) -> Bool {
  every a in listings {
    every b in listings { not are_two_places(a, b, all) }
  }
}

// Whether they're at one place, with no notice and no second performance, whoever headlines.
pub spec fn are_one_undisputed(listings: [Listing], all: [Listing]) -> Bool {
  is_at_one_place(listings, all)
    and every a in listings { strangers.is_undisputed(a, all) and agrees_with(listings, a) }
}

// How many of the shows began with a listing that could be the same performance as this one.
pub spec fn choices_for(shows: [Show], listing: Listing) -> Int {
  shows.count(show => not are_apart(show.listings[0], listing))
}

pub fn split(take engagement: List<Listing>) -> Split {
  proved require every listing in engagement { listing.kind.is_admission() }

  // Each listing is in one show or is undecided, and never both.
  claim every listing: Listing {
    times_in(result.shows, listing) + result.undecided.count_of(listing)
      == (old engagement).count_of(listing)
  }

  claim every show in result.shows {
    every listing in show.listings { (old engagement).has(listing) }
  }

  // If nothing tells its listings apart, they're one show.
  claim if (old engagement).size > 0 and are_one(old engagement, old engagement) {
    result.shows.size == 1 and result.undecided.is_empty()
  }

  // So are a symphony's two bills, or any other rivals, if there's no notice and no other
  // performance.
  claim if (old engagement).size > 0 and are_one_undisputed(old engagement, old engagement) {
    result.shows.size == 1 and result.undecided.is_empty()
  }

  // There's no second show without a reason.
  claim every j in 0..result.shows.size {
    every i in 0..j {
      are_two(result.shows[i].listings, result.shows[j].listings, old engagement)
    }
  }

  // No show is at two places.
  claim every show in result.shows { is_at_one_place(show.listings, old engagement) }

  // Doubt is no excuse unless the listing had two shows to choose from.
  claim every listing in result.undecided { choices_for(result.shows, listing) >= 2 }

  // A notice calls off its own show, and each of its headliner's if it doesn't say which.
  claim every show in result.shows {
    every notice in old engagement { obeys(show, notice, old engagement) }
  }

  // No other show is off.
  claim every show in result.shows { has_cause(show, old engagement) }

  context = strangers.context_of(engagement)
  proof strangers.context_links_the_same(context, engagement)
  ordered = clearest_first(engagement, context)
  proof strangers.part_links_no_more(ordered, old engagement)
  prove if are_one_undisputed(old engagement, old engagement) {
    are_one_undisputed(ordered, context)
  }

  var split = place_all(ordered, context)
  call_off_all(edit split.shows, ordered, context)
  prove every show in split.shows {
    every each in show.listings { (old engagement).has(each) }
  }

  prove every show in split.shows {
    has_cause(show, old engagement)
      and every notice in old engagement { obeys(show, notice, old engagement) }
  } by {
    same_support(show.listings, ordered, old engagement)
  }

  split
}

// Like `split`, but calls nothing off, and `all` may tell of other listings than these.
pub fn performances_in(take listings: List<Listing>, all: [Listing]) -> List<Show> {
  proved require every listing in listings { listing.kind.is_admission() }
  claim every show in result {
    every listing in show.listings { (old listings).has(listing) }
  }

  claim if (old listings).size > 0 and are_one(old listings, all) { result.size == 1 }

  place_all(clearest_first(listings, all), all).shows
}

fn place_all(ordered: [Listing], all: [Listing]) -> Split {
  proved require every listing in ordered { listing.kind.is_admission() }
  claim every listing: Listing {
    times_in(result.shows, listing) + result.undecided.count_of(listing)
      == ordered.count_of(listing)
  }

  claim every show in result.shows {
    show.status == :on and every listing in show.listings { ordered.has(listing) }
  }

  claim result.is_justified(all)
  claim if ordered.size > 0 and are_one(ordered, all) {
    result.shows.size == 1 and result.undecided.is_empty()
  }

  claim if ordered.size > 0 and are_one_undisputed(ordered, all) {
    result.shows.size == 1 and result.undecided.is_empty()
  }

  var split = Split {}
  for done, listing in ordered {
    invariant every each: Listing {
      times_in(split.shows, each) + split.undecided.count_of(each) == ordered[..done].count_of(each)
    }

    invariant split.is_justified(all)
    invariant every show in split.shows { show.status == :on }
    invariant if are_one_undisputed(ordered, all) {
      split.undecided.is_empty()
        and split.shows.size == min(done, 1)
        and every show in split.shows { show.listings == ordered[..done] }
    }

    split.place(listing, all)
  }

  prove every show in split.shows {
    every each in show.listings { ordered.has(each) }
  } by {
    prove times_in(split.shows, each) > 0
  }

  prove if split.shows.size > 1 {
    are_two(split.shows[0].listings, split.shows[1].listings, all)
  }

  prove if split.undecided.size > 0 { choices_for(split.shows, split.undecided[0]) >= 2 }
  prove if ordered.size > 0 {
    times_in(split.shows, ordered[0]) + split.undecided.count_of(ordered[0]) > 0
  }

  split
}

spec fn have_same_listings(a: [Show], b: [Show]) -> Bool {
  a.size == b.size and every at in 0..a.size { a[at].listings == b[at].listings }
}

spec fn Split.is_justified(self, all: [Listing]) -> Bool {
  (every j in 0..@shows.size {
    every i in 0..j { are_two(@shows[i].listings, @shows[j].listings, all) }
  })
    and (every show in @shows { is_at_one_place(show.listings, all) })
    and every listing in @undecided { choices_for(@shows, listing) >= 2 }
}

fn Split.place(edit self, listing: Listing, all: [Listing]) {
  proved require listing.kind.is_admission()
  claim every each: Listing {
    times_in(@shows, each) + @undecided.count_of(each)
      == times_in(old @shows, each) + (old @undecided).count_of(each) + [listing].count_of(each)
  }

  claim if (old self).is_justified(all) { @is_justified(all) }
  claim if every show in old @shows { show.status == :on } {
    every show in @shows { show.status == :on }
  }

  // A listing that agrees with just one show joins it, unless that's elsewhere or another's.
  claim every at, show in old @shows {
    if belongs_with(show.listings, listing, all)
        and (old @shows).count(each => agrees_with(each.listings, listing)) == 1 {
      @shows[at].listings == show.listings + [listing]
    }
  }

  claim if (old @shows).is_empty() {
    @shows is [only] and only.listings == [listing] and @undecided == old @undecided
  }

  claim if old @shows is [was] and joins_undisputed(was.listings, listing, all) {
    @shows is [only] and only.listings == was.listings + [listing] and @undecided == old @undecided
  }

  proof clashes.never_apart_from_itself(listing)
  proof strangers.is_mutual(all)
  prove choices_for(@shows, listing) >= @shows.count(each => agrees_with(each.listings, listing))
  match best_fits(@shows, listing, all) {
    [] => @shows.push(Show { listings: [listing] })
    [at] => @shows[at].add(listing)
    else => @undecided.push(listing)
  }
}

// Whether the show is off as the notice says, if the notice is surely about it and its headliner.
pub spec fn obeys(show: Show, notice: Listing, all: [Listing]) -> Bool {
  if notice.status != :on
      and surely_fits(show.listings, notice)
      and (show.listings.has(notice) or is_led_there(show.listings, notice))
      and not is_support(notice, show.listings, all) {
    show.status == :canceled or show.status == notice.status
  } else {
    true
  }
}

// Whether one of them has the notice's headliner, and none has a venue that's unlike its own.
pub spec fn is_led_there(listings: [Listing], notice: Listing) -> Bool {
  is_led(listings, notice)
    and not differs_in_lead(listings, notice)
    and clashes.is_for_set_of(listings, notice)
    and every own in listings { not strangers.have_unlike_venues(own, notice) }
}

// Whether the show is going ahead, or else one of the listings says so and could be about it. A
// notice for one headliner is never about another's show.
pub spec fn has_cause(show: Show, all: [Listing]) -> Bool {
  show.status == :on or any notice in all { is_cause(show, notice, all) }
}

pub spec fn is_cause(show: Show, notice: Listing, all: [Listing]) -> Bool {
  notice.status == show.status
    and may_join(show.listings, notice, all)
    and not is_support(notice, show.listings, all)
    and not is_anothers(show.listings, notice, all)
}

// Whether the notice's act only opens for that of a show's `listings`. The one that bills both may
// be another of `all`, such as the other performance's.
pub spec fn is_support(notice: Listing, listings: [Listing], all: [Listing]) -> Bool {
  opaque
  (any own in listings { notice.bill.opens_for(own.bill) }) or any billed in all {
    notice.bill.opens_for(billed.bill)
      and any own in listings { shares_billing(own, billed, notice) }
  }
}

// Only the concerts that are alike to a show can tell who its support act is.
pub proof fn same_support(listings: [Listing], part: [Listing], all: [Listing]) {
  require every each in part { all.has(each) }
  require every own in listings {
    every each in all {
      if each.kind == :concert and are_alike(own, each) { part.has(each) }
    }
  }

  claim every notice: Listing {
    is_support(notice, listings, part) == is_support(notice, listings, all)
  }
}

// Whether `billed` names the acts of `own`, whose headliner isn't the notice's.
fn shares_billing(own: Listing, billed: Listing, notice: Listing) -> Bool {
  billed.kind == :concert
    and own.bill.has_headliner_of(billed.bill)
    and not notice.bill.has_headliner_of(own.bill)
    and are_alike(own, billed)
}

// A notice that doesn't say which performance it means calls off each that it could.
fn call_off_all(edit shows: List<Show>, all: [Listing], context: [Listing]) {
  proved require every show in shows { show.status == :on }
  proved require strangers.stands_for(context, all)
  proved require every show in shows { is_at_one_place(show.listings, context) }
  claim have_same_listings(old shows, shows)
  claim every show in shows {
    has_cause(show, all) and every notice in all { obeys(show, notice, all) }
  }

  for done, notice in all {
    invariant every show in shows { has_cause(show, all) }
    invariant every show in shows {
      every each in all[..done] { obeys(show, each, all) }
    }

    if notice.status != :on { apply(edit shows, notice, all, context) }
  }
}

fn apply(edit shows: List<Show>, notice: Listing, all: [Listing], context: [Listing]) {
  proved require notice.status != :on
  proved require strangers.stands_for(context, all)
  proved require every show in shows { is_at_one_place(show.listings, context) }
  claim have_same_listings(old shows, shows)
  claim every show in shows { obeys(show, notice, all) }
  claim every at, show in shows {
    show.status == (old shows)[at].status
      or ((old shows)[at].status != :canceled
        and show.status != :on
        and is_cause(show, notice, all))
  }

  proof strangers.part_links_no_more(context, all)
  prove every show in shows {
    if is_support(notice, show.listings, context) { is_support(notice, show.listings, all) }
  }

  prove every show in shows {
    if show.listings.has(notice) { clashes.is_for_set_of(show.listings, notice) }
  }

  fits = meant_by(shows, notice, context)
  for at, edit show in shows {
    if fits.has(at) { show.call_off(notice, all) }
  }
}

// The show goes on if it's only a support act that has dropped out.
fn Show.call_off(edit self, notice: Listing, all: [Listing]) {
  claim @listings == old @listings
  claim @status
    == if is_support(notice, @listings, all) or old @status == :canceled {
      old @status
    } else {
      notice.status
    }

  // The cheap test comes first, since a reseller may repeat its notice for every seat.
  if @status == :canceled or @status == notice.status { return }
  if @listings.any(own => notice.bill.opens_for(own.bill)) { return }
  is_billed_elsewhere = all.any(
    billed => notice.bill.opens_for(billed.bill)
      and @listings.any(own => shares_billing(own, billed, notice))
  )
  if not is_billed_elsewhere { @status = notice.status }
}

// The listings that say the most set out the performances, before the vaguer ones choose among
// them.
fn clearest_first(take listings: List<Listing>, all: [Listing]) -> List<Listing> {
  claim is_permutation(result, old listings)

  var times = Map<Text, Timetable>()
  for listing in listings {
    start = listing.start else continue
    _ = times.get_or_insert(listing.feed, Map()).get_or_insert(start, Set()).add(listing.bill)
  }

  // If there's a choice of places, a venue says more than a time.
  has_two_places = all.any(each => not each.venue.is_known())
    and all.any(a => all.any(b => strangers.at_two_places(a, b, all)))

  listings.sort_by(listing => {
    own: read Timetable? = times.get(listing.feed)
    (has_earlier, has_later) = if own is some(timetable) {
      other_performances(listing, timetable)
    } else {
      (false, false)
    }

    is_unplaced = not listing.venue.is_known()
    (
      (has_two_places and is_unplaced, listing.start is none, is_unplaced),
      listing.sets.is_empty(),
      (not (has_earlier or has_later), listing.sitting is none, (own?.size else 0) < 2),
      (listing.start else 0, not has_earlier),
      listing.tie_break(),
    )
  })

  listings
}

// The bills that one feed lists at each time.
type Timetable = Map<Minute, Set<Bill>>

// Whether the listing's own feed has an earlier performance of its act, and whether it has a later.
fn other_performances(listing: Listing, own: Timetable) -> (Bool, Bool) {
  start = listing.start else return (false, false)
  others = own.filter_map((time, bills) => {
    is_apart = (time - start).abs() > clashes.max_minutes_apart_in_feed
    if is_apart and bills.any(bill => clashes.is_same_act(bill, listing.bill)) {
      time
    } else {
      none
    }
  })

  (others.any(time => time < start), others.any(time => time > start))
}
