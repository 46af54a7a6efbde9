// Rewrites the names in a feed's row, as an editor would by hand.
import time { Date }
import ./act_names { Roster }
import ./cities { Place }
import ./correction_file { Correction, Kind }
import ./names
import ./openers { Openers }
import ./renames { Renames, Rule, Scope, Spelling }
import ./venues { Venue }

// The cells of a row that have names in them.
pub data Wording { title: Text, support: Text, venue: Text, city: Text }

// A city as it's written once it's corrected, and as the other kinds of row find it.
data City { text: Text, scope: Scope }

// A venue as a feed wrote it, in its corrected city. A row for one night starts from this and not
// from the venue's usual name, since it may win at any step of a chain.
pub data Site { name: Text, city: Text, region: Text }
pub Site is Ordered

// `cities` has an entry for each way that the feeds write one. `nights` has those that some row is
// limited to, and `renamed` has the acts that some row corrects.
pub type Corrections {
  cities: Map<Text, City>,
  venues: Renames,
  pub readonly nights: Set<Date>,
  acts: Renames,
  renamed: Roster,
  openers: Openers,
}

// `listed` has every listing's city, since it takes all of them to tell a name from its region.
pub fn Corrections.new(rows: [Correction], listed: [Text]) -> Corrections {
  atlas = Atlas(rows, listed)
  moves = Renames(rules_of(:city, rows, atlas))
  act_rules = spelled_alike(rules_of(:act, rows, atlas))
  acts = Renames(act_rules)
  Corrections {
    cities: Map.of(listed, city => (copy city, corrected_city(city, moves, atlas))),
    venues: Renames(rules_of(:venue, rows, atlas)),
    nights: Set.of(rows.filter_map(row => row.night)),
    acts,
    renamed: Roster(act_rules.map(rule => copy rule.from)),
    openers: Openers(rules_of(:opener, rows, atlas), acts),
  }
}

// `places` has each city that a listing or a row writes, and `listed` says where the listings are.
data Atlas { places: Map<Text, Place>, listed: Set<Scope> }

fn Atlas.new(rows: [Correction], listed: [Text]) -> Atlas {
  moves = rows.filter(row => row.kind == :city)
  sought = moves.map(row => copy row.name) + rows.filter_map(row => copy row.city)
  places = cities.places_of(listed + moves.map(row => copy row.stands_for), sought)
  var atlas = Atlas { places, listed: Set() }
  atlas.listed = Set.of(listed.map(city => atlas.scope_of(city)))
  atlas
}

fn Atlas.place_of(self, city: Str) -> read Place { @places.get(city) else panic("it was read") }

fn Atlas.scope_of(self, city: Str) -> Scope {
  place = @place_of(city)
  Scope { city: cities.usual_key(place.name), region: place.region }
}

fn Atlas.limit_of(self, row: Correction) -> Scope {
  place = if row.city is some(city) { @scope_of(city) } else { Scope {} }
  Scope { ..place, night: row.night }
}

fn rules_of(kind: Kind, rows: [Correction], atlas: Atlas) -> List<Rule> {
  rows.filter(row => row.kind == kind).map(row => match kind {
    :venue => name_rule(row, atlas, names.exact_key)
    :act => name_rule(row, atlas, act_names.key_of)
    :city => city_rule(row, atlas)
    :opener => opener_rule(row, atlas)
  })
}

fn name_rule(row: Correction, atlas: Atlas, key_of: fn(Str) -> Text) -> Rule {
  to = Spelling { text: row.stands_for, key: key_of(row.stands_for) }
  Rule { line: row.line, from: key_of(row.name), scope: atlas.limit_of(row), to }
}

// An act's new name is never printed, so rows that only spell it differently are repeats.
fn spelled_alike(rules: [Rule]) -> List<Rule> {
  repeats = rules.group_by(rule => (copy rule.from, copy rule.scope, copy rule.to.key)).values()
  repeats.filter_map(same => copy same.min_by(rule => rule.to.text[..]))
}

fn opener_rule(row: Correction, atlas: Atlas) -> Rule {
  to = Spelling { text: row.name, key: act_names.key_of(row.name) }
  Rule { line: row.line, from: act_names.key_of(row.stands_for), scope: atlas.limit_of(row), to }
}

fn city_rule(row: Correction, atlas: Atlas) -> Rule {
  (from, to) = (atlas.place_of(row.name), atlas.place_of(row.stands_for))
  region: Text? = if from.region == "" and to.region == "" { none } else { to.region }
  Rule {
    line: row.line,
    from: names.exact_key(from.name),
    scope: Scope { region: from.region },
    to: Spelling { text: to.name, key: names.exact_key(to.name), region },
  }
}

fn corrected_city(written: Str, moves: Renames, atlas: Atlas) -> City {
  own = atlas.scope_of(written)
  last = moves.follow(names.exact_key(atlas.place_of(written).name), own)
    else return City { text: written, scope: own }
  to = last.rule.to
  scope = Scope { city: cities.usual_key(to.text), region: last.region }

  // The listing's own region tells the two Portlands apart, but mustn't make a "New York, NJ".
  has_region = scope.region != "" and (to.region is not none or atlas.listed.has(scope))
  City { text: if has_region { "{to.text}, {scope.region}" } else { to.text }, scope }
}

fn Corrections.city_of(self, written: Wording) -> read City {
  @cities.get(written.city) else panic("every listing's city was given")
}

fn Corrections.venue_name(self, written: Str, place: Scope) -> Text {
  @venues.follow(names.exact_key(written), place)?.rule.to.text else written
}

pub fn Corrections.site_of(self, written: Wording) -> Site {
  place = @city_of(written).scope
  Site { name: written.venue, city: place.city, region: place.region }
}

// With no night, it has its usual name.
pub fn Corrections.venue_on(self, night: Date?, site: Site) -> Venue {
  Venue(@venue_name(site.name, Scope { city: site.city, region: site.region, night }))
}

// This leaves out the rows for one night, since a postponement may yet change the listing's.
pub fn Corrections.rewrite(self, written: Wording) -> Wording {
  city = @city_of(written)
  venue = @venue_name(written.venue, city.scope)
  title = @with_acts_corrected(written.title, city.scope)
  listed = @with_acts_corrected(written.support, city.scope)
  support = with_acts(listed, @openers.for_title(title, city.scope, @acts))
  Wording { title, support, venue, city: city.text }
}

fn Corrections.with_acts_corrected(self, text: Str, place: Scope) -> Text {
  @renamed.rename_in(text, key => copy @acts.follow(key, place)?.rule.to.text)
}

// After "Panic! at the Disco", it takes a bar to keep a name from being read as part of a place.
fn with_acts(take support: Text, acts: [Text]) -> Text {
  for at, act in acts {
    if not support.is_empty() {
      before = "{acts.get(at - 1) else support}; "
      support.add(if act_names.is_whole_act(before, act, "") { "; " } else { " | " })
    }

    support.add(act)
  }

  support
}
