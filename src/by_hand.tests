// Checks corrections against a slow model of an editor, who rewrites the feeds by hand.
import random
import ./correction_file { Kind }
import ./feeds { Feed }
import ./listings { Listing }
import ./survey

// Each kind has four names. A name's second spelling differs only in what a correction ignores.
table Name | act: Str               | other_act: Str         | venue: Str | city: Str {
  first    | "Muse"                 | "MÚSE"                 | "Mohawk"   | "Austin"
  second   | "Sleeping with Sirens" | "Sleeping With Sirens" | "ACL Live" | "Round Rock"
  third    | "Earth, Wind & Fire"   | "Earth Wind and Fire"  | "Parish"   | "Dallas"
  fourth   | "Zilker Fest"          | "The Zilker-Fest"      | "Trees"    | "Waco"
}

fn Name.text(self, kind: Kind) -> Str {
  match kind {
    :venue => @venue
    :city => @city
    :act | :opener => @act
  }
}

data Fix { kind: Kind, name: Name, stands_for: Name, limit: Name? }

fn Fix.city(self) -> Name? {
  if @kind == :city { none } else { @limit }
}

fn file_of(fixes: [Fix]) -> Text {
  lines = fixes.map(fix => {
    both = "\"{fix.name.text(fix.kind)}\",\"{fix.stands_for.text(fix.kind)}\""
    "{fix.kind.name},{both},{fix.city()?.city else ""}\n"
  })

  "kind,name,for,city\n{lines.join("")}"
}

table Style | title: Str {
  plain     | "_"
  presented | "KUTX presents _ (18+)"
  toured    | "_ - World Tour"
  early     | "_ (Early Show)"
  late      | "Late Show: _"
  one_day   | "_ - Single Day"
  canceled  | "_ CANCELED"
  moved     | "_ (moved to April 2)"
}

type Hour = Int where 6 <= it <= 9

data Spelled { name: Name, is_respelled: Bool = false }

fn Spelled.as_act(self) -> Text {
  if @is_respelled { @name.other_act } else { @name.act }
}

data Row {
  is_sellers: Bool,
  style: Style,
  headliner: Spelled,
  billed: Spelled?,
  support: List<Spelled>,
  venue: Spelled,
  city: Name,
  hour: Hour?,
}

fn Row.line(self) -> Text {
  acts = ([@headliner] + [@billed].filter_map(each => each)).map(act => act.as_act())
  title = @style.title.replace("_", acts.join(" w/ "))
  support = @support.map(act => act.as_act()).join("; ")
  venue = "{if @venue.is_respelled { "The " } else { "" }}{@venue.name.venue}"
  place = "{venue},{@city.city}{if @is_sellers { " TX" } else { "" }}"
  "\"{title}\",\"{support}\",{place},2027-03-05,{@hour.map(hour => "{hour}pm") else ""}\n"
}

fn feeds_of(rows: [Row]) -> List<Feed> {
  [false, true].map(is_sellers => Feed {
    name: if is_sellers { "seller" } else { "venue" },
    text: "title,support,venue,city,date,time\n"
      + rows.filter(row => row.is_sellers == is_sellers).map(row => row.line()).join(""),
  })
}

data Contradiction {}

fn final_name(fixes: [Fix], kind: Kind, written: Name, city: Name?) -> Name {
  var name = written
  for _ in Name.all {
    own = fixes.filter(fix => fix.kind == kind and fix.name == name)
    local = own.filter(fix => fix.city() == city)
    winners = if local.is_empty() { own.filter(fix => fix.city() is none) } else { local }
    if winners.all(fix => fix.stands_for == name) { return name }
    if winners.any(fix => fix.stands_for != winners[0].stands_for) { fail Contradiction {} }
    name = winners[0].stands_for
  }

  fail Contradiction {}
}

fn are_consistent(fixes: [Fix]) -> Bool {
  for fix in fixes.filter(each => each.kind != :opener) {
    for at in 0..=Name.all.size {
      _ = final_name(fixes, fix.kind, fix.name, Name.all.get(at)) catch _ { return false }
    }
  }

  true
}

// A name that a row corrects is then spelled as the file has it.
fn Spelled.rewritten(self, kind: Kind, fixes: [Fix], city: Name) -> Spelled {
  if not fixes.any(fix => fix.applies(kind, city) and fix.name == @name) { return self }
  Spelled { name: final_name(fixes, kind, @name, city) }
}

fn Fix.applies(self, kind: Kind, city: Name) -> Bool {
  @kind == kind and (@city() else city) == city
}

fn Row.rewritten(self, fixes: [Fix]) -> Row {
  city = final_name(fixes, :city, @city, none)
  headliner = @headliner.rewritten(:act, fixes, city)
  var billed = @billed
  if billed is some(act) { billed = act.rewritten(:act, fixes, city) }

  // The act in "Zilker Fest w/ Muse" is the one that headlines.
  top = if headliner.name == :fourth { billed else headliner } else { headliner }
  openers = fixes
    .filter(
      fix => fix.applies(:opener, city)
        and final_name(fixes, :act, fix.stands_for, city) == top.name
    )
    .map(fix => Spelled { name: final_name(fixes, :act, fix.name, city) })

  // The editor adds each once and by the alphabet, since the order of the rows mustn't matter.
  added = Set.of(openers).keys().sorted_by(act => act.as_act())
  support = @support.map(act => act.rewritten(:act, fixes, city)) + added
  Row { ..self, headliner, billed, support, city, venue: @venue.rewritten(:venue, fixes, city) }
}

// Returns each show's status and listings, and each listing that's set aside.
fn outcome_of(rows: [Row], fixes: [Fix]) -> List<Text> {
  market = survey.of(feeds_of(rows), correction_file.read(file_of(fixes))).market
  shows = market.shows.map(
    show => "{show.status.name} {show.listings.map(each => describe(each)).sorted()}"
  )
  (shows + market.set_aside.map(each => "{each.reason.name} {describe(each.listing)}")).sorted()
}

fn describe(listing: Listing) -> Text {
  "{listing.feed}:{listing.line} {listing.city} {listing.venue.name} {listing.night} {listing.start else 0}"
}

test "corrections give the same shows as rewriting the feeds, in any order" (
  rows: List<Row>,
  drawn: List<Fix>,
  seed: u32,
) {
  // Each that contradicts those before it has to be refused, and is then left out.
  var fixes = List<Fix>()
  for fix in drawn {
    if are_consistent(fixes + [fix]) {
      fixes.push(fix)
    } else {
      expect outcome_of([], fixes + [fix]) fails correction_file.Invalid { .. }
    }
  }

  expected = outcome_of(rows.map(row => row.rewritten(fixes)), [])
  expect outcome_of(rows, fixes) == expected
  var rng = random.new(seed)
  rng.shuffle(edit fixes)
  expect outcome_of(rows, fixes) == expected
}

test "a tie is broken by the corrected title" {
  muse = Spelled { name: :first }
  late = Row {
    is_sellers: false,
    style: :late,
    headliner: muse,
    billed: none,
    support: [],
    venue: Spelled { name: :first },
    city: :first,
    hour: none,
  }

  rows = [
    Row { ..late, headliner: Spelled { name: :third }, support: [muse] },
    Row { ..late, style: :moved },
    Row { ..late, support: [muse, muse] },
    Row { ..late, hour: 6 },
  ]
  fixes = [Fix { kind: :act, name: :third, stands_for: :fourth, limit: none }]
  expect outcome_of(rows, fixes) == outcome_of(rows.map(row => row.rewritten(fixes)), [])
}
