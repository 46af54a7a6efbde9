// Follows the corrections of one kind, from a name to the one that it ends up as.
import time { Date }
import ./correction_file { Invalid }

// Where a listing is, by its city's key, or where and when a row applies. A row leaves empty what
// it doesn't limit. A listing with no night is only covered by the rows for every night.
pub data Scope { city: Text = "", region: Text = "", night: Date? = none }

pub fn Scope.covers(self, city: Str, region: Str, night: Date?) -> Bool {
  (@night is none or @night == night)
    and (@city == "" or @city == city)
    and (@region == "" or @region == region)
}

fn Scope.narrowness(self) -> Int {
  4 * Int(@night is not none) + 2 * Int(@city != "") + Int(@region != "")
}

spec fn Scope.beats(self, other: Scope) -> Bool {
  (@night is not none and other.night is none)
    or (@night == other.night and @city != "" and other.city == "")
    or (@night == other.night and @city == other.city and @region != "" and other.region == "")
}

// Names match if they have the same key. A `region`, even an empty one, replaces the listing's.
pub data Spelling { text: Text, key: Text, region: Text? = none }

// `from` is the key of the name that's corrected.
pub data Rule { line: Size, from: Text, scope: Scope, to: Spelling }

// No two of the rules clash, and none goes round in a circle.
pub type Renames { rules: Map<Text, List<Rule>> }

pub fn Renames.new(rules: [Rule]) -> Renames {
  var renames = Renames { rules: Map() }
  for rule in rules { renames.add(rule) }
  renames.refuse_circles()
  renames
}

fn Renames.add(edit self, rule: Rule) {
  edit namesakes = @rules.get_or_insert(rule.from, [])
  known = namesakes.first_where(each => each.scope == rule.scope) else return namesakes.push(rule)
  if known.to != rule.to {
    fail Invalid { lines: [known.line, rule.line], message: "one name is corrected in two ways" }
  }
}

fn Renames.winner(self, key: Str, city: Str, region: Str, night: Date?) -> read Rule? {
  // If any of the name's rules applies there, one that does is chosen, and none is narrower.
  claim if result is some(chosen) {
    chosen.scope.covers(city, region, night) and @rules.get(key) is some(own) and own.has(chosen)
  }

  claim if @rules.get(key) is some(own) {
    every rule in own {
      if rule.scope.covers(city, region, night) {
        result is some(chosen) and not rule.scope.beats(chosen.scope)
      }
    }
  }

  var best: read Rule? = none
  for rule in try @rules.get(key) {
    if rule.scope.covers(city, region, night)
        and rule.scope.narrowness() > (best?.scope.narrowness() else -1) {
      best = rule
    }
  }

  best
}

// A rule has been applied, and has left the listing in `region`.
pub data Step { rule: read Rule, region: Str }

fn Renames.step(self, key: Str, place: Scope, region: Str) -> Step? {
  // No step of a chain takes a row for another night.
  claim if result is some(next) { (next.rule.scope.night else place.night) == place.night }

  rule = try @winner(key, place.city, region, place.night)
  Step { rule, region: if rule.to.region is some(given) { given[..] } else { region } }
}

// A rule that only respells a name would go on matching it, so that ends the chain.
fn Renames.after(self, last: Step, place: Scope) -> Step? {
  next = try @step(last.rule.to.key, place, last.region)
  if next.rule.line == last.rule.line { none } else { next }
}

// Returns the last step of the name's chain, or none if no rule corrects it there.
pub fn Renames.follow(self, key: Str, place: Scope) -> Step? {
  claim (result is none) == (@winner(key, place.city, place.region, place.night) is none)
  claim if result is some(end) { (end.rule.scope.night else place.night) == place.night }

  // No other rule is left to correct the name that it ends with.
  claim if result is some(end)
      and @winner(end.rule.to.key, place.city, end.region, place.night) is some(rule) {
    rule.line == end.rule.line
  }

  var last = try @step(key, place, place.region)
  while @after(last, place) is some(next) { last = next }
  last
}

fn Renames.by_scope(self) -> Map<Scope, List<Rule>> {
  @rules.values().flat_map(each => each).group_by(rule => copy rule.scope)
}

// A name is corrected in any place as it is in one of these, or else as it is with no limit.
pub fn Renames.scopes(self) -> List<Scope> { @by_scope().keys() }

// A circle that any listing could enter is also entered from its narrowest rule's own scope. But if
// that rule is for a night, another of the circle's may be for a narrower place.
fn Renames.refuse_circles(self) {
  by_scope = @by_scope()
  for scope, rules in by_scope { @refuse_circles_in(scope, rules) }

  // Only a rule that leads to another can be part of a circle.
  chained = by_scope.filter((_, rules) => rules.any(rule => @rules.has(rule.to.key)))
  for scope, rules in chained {
    if scope.night is none { continue }
    for place, _ in chained {
      if place.night is none and scope.covers(place.city, place.region, scope.night) {
        @refuse_circles_in(Scope { ..place, night: scope.night }, rules)
      }
    }
  }
}

fn Renames.refuse_circles_in(self, scope: Scope, starts: [Rule]) {
  var seen = Set<(Size, Text)>()
  for first in starts {
    var path = List<(Size, Text)>(), next = @step(first.from, scope, scope.region)
    while next is some(step) {
      state = (step.rule.line, copy step.region)
      if not seen.add(state) {
        start = path.find(state) else break
        lines = path[start..].map(each => each.0).sorted()
        fail Invalid { lines, message: "these go round in a circle" }
      }

      path.push(state)
      next = @after(step, scope)
    }
  }
}
