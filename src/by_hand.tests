// Checks corrections against a slow model of an editor, who rewrites the feeds by hand.
import random
import ./correction_file { Kind }
import ./feeds { Feed }
import ./listings { Listing }
import ./market { Market }
import ./samples
import ./survey

// Each kind has four names. A name's second spelling differs only in what a correction ignores.
table Name | act: Str               | other_act: Str         | venue: Str | city: Str {
  first    | "Muse"                 | "MÚSE"                 | "Mohawk"   | "Austin"
  second   | "Sleeping with Sirens" | "Sleeping With Sirens" | "ACL Live" | "Round Rock"
  third    | "Earth, Wind & Fire"   | "Earth Wind and Fire"  | "Parish"   | "Dallas"
  fourth   | "Zilker Fest"          | "The Zilker-Fest"      | "Trees"    | "Waco"
}

fn Name.text(self, kind: Kind) -> Str {
  match kind {
    :venue => @venue
    :city => @city
    :act | :opener => @act
  }
}

// A show at half past midnight has the `next_date`.
table Night | date: Str    | next_date: Str {
  friday    | "2027-03-05" | "2027-03-06"
  saturday  | "2027-03-06" | "2027-03-07"
  april     | "2027-04-02" | "2027-04-03"
}

data Fix { kind: Kind, name: Name, stands_for: Name, limit: Name?, night: Night? = none }

fn Fix.city(self) -> Name? {
  if @kind == :city { none } else { @limit }
}

fn file_of(fixes: [Fix]) -> Text {
  lines = fixes.map(fix => {
    both = "\"{fix.name.text(fix.kind)}\",\"{fix.stands_for.text(fix.kind)}\""
    "{fix.kind.name},{both},{fix.city()?.city else ""},{fix.night?.date else ""}\n"
  })

  "kind,name,for,city,night\n{lines.join("")}"
}

table Style | title: Str {
  plain     | "_"
  presented | "KUTX presents _ (18+)"
  toured    | "_ - World Tour"
  early     | "_ (Early Show)"
  late      | "Late Show: _"
  one_day   | "_ - Single Day"
  canceled  | "_ CANCELED"
  moved     | "_ (moved to April 2)"
}

type Hour = Int where 6 <= it <= 9

data Spelled { name: Name, is_respelled: Bool = false }

fn Spelled.as_act(self) -> Text {
  if @is_respelled { @name.other_act } else { @name.act }
}

fn Spelled.as_venue(self) -> Text { "{if @is_respelled { "The " } else { "" }}{@name.venue}" }

data Row {
  is_sellers: Bool,
  style: Style,
  headliner: Spelled,
  billed: Spelled?,
  support: List<Spelled>,
  venue: Spelled,
  city: Name,
  hour: Hour?,
}

// A row on a night of its own. Any other is on the Friday.
data Dated { row: Row, night: Night, is_after_midnight: Bool }

fn on_friday(rows: [Row]) -> List<Dated> {
  rows.map(row => Dated { row, night: :friday, is_after_midnight: false })
}

fn Dated.cells(self) -> List<Text> {
  if @is_after_midnight { return @row.cells() + [@night.next_date, "12:30am"] }
  @row.cells() + [@night.date, @row.hour.map(hour => "{hour}pm") else ""]
}

fn Row.cells(self) -> List<Text> {
  acts = ([@headliner] + [@billed].filter_map(each => each)).map(act => act.as_act())
  title = @style.title.replace("_", acts.join(" w/ "))
  support = @support.map(act => act.as_act()).join("; ")
  city = "{@city.city}{if @is_sellers { " TX" } else { "" }}"
  [if @is_sellers { "seller" } else { "venue" }, title, support, @venue.as_venue(), city]
}

fn feeds_of(rows: [Dated]) -> List<Feed> {
  columns = "feed | title | support | venue | city | date | time"
  ["venue", "seller"].map(name => samples.feed_of(name, columns, rows.map(row => row.cells())))
}

data Contradiction {}

fn final_name(fixes: [Fix], kind: Kind, written: Name, city: Name?, night: Night? = none) -> Name {
  var name = written
  for _ in Name.all {
    own = fixes.filter(
      fix => fix.kind == kind and fix.name == name and (fix.city() else city) == city
    )
    nightly = own.filter(fix => fix.night == night)
    timely = if nightly.is_empty() { own.filter(fix => fix.night is none) } else { nightly }
    local = timely.filter(fix => fix.city() == city)
    winners = if local.is_empty() { timely } else { local }
    if winners.all(fix => fix.stands_for == name) { return name }
    if winners.any(fix => fix.stands_for != winners[0].stands_for) { fail Contradiction {} }
    name = winners[0].stands_for
  }

  fail Contradiction {}
}

fn are_consistent(fixes: [Fix]) -> Bool {
  for fix in fixes.filter(each => each.kind != :opener) {
    for at in 0..=Name.all.size {
      for day in 0..=Night.all.size {
        (city, night) = (Name.all.get(at), Night.all.get(day))
        _ = final_name(fixes, fix.kind, fix.name, city, night) catch _ { return false }
      }
    }
  }

  true
}

// Each that contradicts those before it has to be refused, and is then left out.
fn usable(drawn: [Fix]) -> List<Fix> {
  var fixes = List<Fix>()
  for fix in drawn {
    if are_consistent(fixes + [fix]) {
      fixes.push(fix)
    } else {
      expect outcome_of([], fixes + [fix]) fails correction_file.Invalid { .. }
    }
  }

  fixes
}

// A name that a row corrects is then spelled as the file has it.
fn Spelled.rewritten(self, kind: Kind, fixes: [Fix], city: Name, night: Night? = none) -> Spelled {
  if not fixes.any(fix => fix.applies(kind, city, night) and fix.name == @name) { return self }
  Spelled { name: final_name(fixes, kind, @name, city, night) }
}

fn Fix.applies(self, kind: Kind, city: Name, night: Night? = none) -> Bool {
  @kind == kind and (@city() else city) == city and (@night else night) == night
}

fn Row.rewritten(self, fixes: [Fix], night: Night? = none) -> Row {
  city = final_name(fixes, :city, @city, none)
  headliner = @headliner.rewritten(:act, fixes, city)
  var billed = @billed
  if billed is some(act) { billed = act.rewritten(:act, fixes, city) }

  // The act in "Zilker Fest w/ Muse" is the one that headlines.
  top = if headliner.name == :fourth { billed else headliner } else { headliner }
  openers = fixes
    .filter(
      fix => fix.applies(:opener, city)
        and final_name(fixes, :act, fix.stands_for, city) == top.name
    )
    .map(fix => Spelled { name: final_name(fixes, :act, fix.name, city) })

  // The editor adds each once and by the alphabet, since the order of the rows mustn't matter.
  added = Set.of(openers).keys().sorted_by(act => act.as_act())
  support = @support.map(act => act.rewritten(:act, fixes, city)) + added
  venue = @venue.rewritten(:venue, fixes, city, night)
  Row { ..self, headliner, billed, support, city, venue }
}

fn market_of(rows: [Dated], fixes: [Fix]) -> Market {
  survey.of(feeds_of(rows), correction_file.read(file_of(fixes))).market
}

// Returns each show's status and listings, and each listing that's set aside.
fn outcome_of(rows: [Dated], fixes: [Fix]) -> List<Text> {
  found = market_of(rows, fixes)
  shows = found.shows.map(
    show => "{show.status.name} {show.listings.map(each => describe(each)).sorted()}"
  )
  (shows + found.set_aside.map(each => "{each.reason.name} {describe(each.listing)}")).sorted()
}

fn describe(listing: Listing) -> Text {
  "{listing.feed}:{listing.line} {listing.city} {listing.venue.name} {listing.night} {listing.start else 0}"
}

test "corrections give the same shows as rewriting the feeds, in any order" (
  rows: List<Row>,
  drawn: List<Fix>,
  seed: u32,
) {
  var fixes = usable(drawn.map(fix => Fix { ..fix, night: none }))
  expected = outcome_of(on_friday(rows.map(row => row.rewritten(fixes))), [])
  expect outcome_of(on_friday(rows), fixes) == expected
  var rng = random.new(seed)
  rng.shuffle(edit fixes)
  expect outcome_of(on_friday(rows), fixes) == expected
}

fn of_venues(drawn: [Fix]) -> List<Fix> { drawn.map(fix => Fix { ..fix, kind: :venue }) }

// A postponed show has two nights, so no one name can be written for it by hand. The next two tests
// have those.
test "rows with a night give the same shows as rewriting that night's listings" (
  drawn_rows: List<Dated>,
  others: List<Fix>,
  drawn: List<Fix>,
) {
  rows = drawn_rows.filter(each => each.row.style != :moved)
  fixes = usable(of_venues(drawn) + others.map(fix => Fix { ..fix, night: none }))
  by_hand = rows.map(each => Dated { ..each, row: each.row.rewritten(fixes, each.night) })
  expect outcome_of(rows, fixes) == outcome_of(by_hand, [])
}

// Makes the rows those of one act in one city, so that notices and stale listings often meet.
fn of_one_act(rows: [Dated]) -> List<Dated> {
  rows.map(each => {
    style = if each.row.is_sellers { Style.moved } else { each.row.style }
    muse = Spelled { name: :first }
    Dated { ..each, row: Row { ..each.row, style, headliner: muse, city: :first } }
  })
}

test "each listing is printed with its own venue's name on its last night, in any order" (
  drawn_rows: List<Dated>,
  drawn: List<Fix>,
  seed: u32,
) {
  rows = of_one_act(drawn_rows)
  var fixes = usable(of_venues(drawn))
  found = market_of(rows, fixes)
  for listing in samples.listings_in(found) {
    own = rows[samples.position_of(listing)]
    night = copy Night.all.first_where(each => each.date == "{listing.night}")
    expected = own.row.rewritten(fixes, night).venue
    expect listing.printed_venue() == expected.as_venue()
  }

  before = outcome_of(rows, fixes)
  var rng = random.new(seed)
  rng.shuffle(edit fixes)
  expect outcome_of(rows, fixes) == before
}

// The venue that's printed for each show, on each night but that one.
fn venues_except(night: Night, found: Market) -> List<Text> {
  others = found.shows.filter(show => "{show.night()}" != night.date)
  others.map(show => "{show.night()} {show.venue() else ""}").sorted()
}

fn place_of(venue: Str) -> Text { venue.replace("The ", "") }

test "rows for one night leave the other nights' shows at their venues" (
  drawn_rows: List<Dated>,
  drawn: List<Fix>,
  night: Night,
) {
  rows = of_one_act(drawn_rows)
  fixes = usable(of_venues(drawn).map(fix => Fix { ..fix, night }))
  before = venues_except(night, market_of(rows, []))
  after = venues_except(night, market_of(rows, fixes))
  expect Set.of(after.map(each => place_of(each))) == Set.of(before.map(each => place_of(each)))

  // Where a place has two performances, a listing that a notice now brings along can change which
  // of them the others fit, and so each performance's vote on the spelling.
  for venue in after {
    if after.count(each => place_of(each) == place_of(venue)) == 1 { expect before.has(venue) }
  }
}

test "a tie is broken by the corrected title" {
  muse = Spelled { name: :first }
  late = Row {
    is_sellers: false,
    style: :late,
    headliner: muse,
    billed: none,
    support: [],
    venue: Spelled { name: :first },
    city: :first,
    hour: none,
  }

  rows = [
    Row { ..late, headliner: Spelled { name: :third }, support: [muse] },
    Row { ..late, style: :moved },
    Row { ..late, support: [muse, muse] },
    Row { ..late, hour: 6 },
  ]
  fixes = [Fix { kind: :act, name: :third, stands_for: :fourth, limit: none }]
  expect outcome_of(on_friday(rows), fixes)
    == outcome_of(on_friday(rows.map(row => row.rewritten(fixes))), [])
}
