// Follows the corrections of one kind, from a name to the one that it ends up as.
import ./correction_file { Invalid }

// Where a listing is, by its city's key, or where a row applies. A row leaves empty what it doesn't
// limit.
pub data Scope { city: Text = "", region: Text = "" }

pub fn Scope.covers(self, city: Str, region: Str) -> Bool {
  (@city == "" or @city == city) and (@region == "" or @region == region)
}

fn Scope.narrowness(self) -> Int { 2 * Int(@city != "") + Int(@region != "") }

spec fn Scope.beats(self, other: Scope) -> Bool {
  (@city != "" and other.city == "")
    or (@city == other.city and @region != "" and other.region == "")
}

// Names match if they have the same key. A `region`, even an empty one, replaces the listing's.
pub data Spelling { text: Text, key: Text, region: Text? = none }

// `from` is the key of the name that's corrected.
pub data Rule { line: Size, from: Text, scope: Scope, to: Spelling }

// No two of the rules clash, and none goes round in a circle.
pub type Renames { rules: Map<Text, List<Rule>> }

pub fn Renames.new(rules: [Rule]) -> Renames {
  var renames = Renames { rules: Map() }
  for rule in rules { renames.add(rule) }
  renames.refuse_circles()
  renames
}

fn Renames.add(edit self, rule: Rule) {
  edit namesakes = @rules.get_or_insert(rule.from, [])
  known = namesakes.first_where(each => each.scope == rule.scope) else return namesakes.push(rule)
  if known.to != rule.to {
    fail Invalid { lines: [known.line, rule.line], message: "one name is corrected in two ways" }
  }
}

fn Renames.winner(self, key: Str, city: Str, region: Str) -> read Rule? {
  // If any of the name's rules applies there, one that does is chosen, and none is narrower.
  claim if result is some(chosen) {
    chosen.scope.covers(city, region) and @rules.get(key) is some(own) and own.has(chosen)
  }

  claim if @rules.get(key) is some(own) {
    every rule in own {
      if rule.scope.covers(city, region) {
        result is some(chosen) and not rule.scope.beats(chosen.scope)
      }
    }
  }

  var best: read Rule? = none
  for rule in try @rules.get(key) {
    if rule.scope.covers(city, region)
        and rule.scope.narrowness() > (best?.scope.narrowness() else -1) {
      best = rule
    }
  }

  best
}

// A rule has been applied, and has left the listing in `region`.
pub data Step { rule: read Rule, region: Str }

fn Renames.step(self, key: Str, city: Str, region: Str) -> Step? {
  rule = try @winner(key, city, region)
  Step { rule, region: if rule.to.region is some(given) { given[..] } else { region } }
}

// A rule that only respells a name would go on matching it, so that ends the chain.
fn Renames.after(self, last: Step, city: Str) -> Step? {
  next = try @step(last.rule.to.key, city, last.region)
  if next.rule.line == last.rule.line { none } else { next }
}

// Returns the last step of the name's chain, or none if no rule corrects it there.
pub fn Renames.follow(self, key: Str, place: Scope) -> Step? {
  claim (result is none) == (@winner(key, place.city, place.region) is none)

  // No other rule is left to correct the name that it ends with.
  claim if result is some(end) and @winner(end.rule.to.key, place.city, end.region) is some(rule) {
    rule.line == end.rule.line
  }

  var last = try @step(key, place.city, place.region)
  while @after(last, place.city) is some(next) { last = next }
  last
}

fn Renames.by_scope(self) -> Map<Scope, List<Rule>> {
  @rules.values().flat_map(each => each).group_by(rule => copy rule.scope)
}

// A name is corrected in any place as it is in one of these, or else as it is with no limit.
pub fn Renames.scopes(self) -> List<Scope> { @by_scope().keys() }

// A circle that any listing could enter is also entered from its narrowest rule's own scope.
fn Renames.refuse_circles(self) {
  for scope, rules in @by_scope() {
    var seen = Set<(Size, Text)>()
    for first in rules {
      var path = List<(Size, Text)>(), next = @step(first.from, scope.city, scope.region)
      while next is some(step) {
        state = (step.rule.line, copy step.region)
        if not seen.add(state) {
          start = path.find(state) else break
          lines = path[start..].map(each => each.0).sorted()
          fail Invalid { lines, message: "these go round in a circle" }
        }

        path.push(state)
        next = @after(step, scope.city)
      }
    }
  }
}
