// Finds the support acts that an editor has given to a title's headliner.
import ./act_names { Roster }
import ./renames { Renames, Rule, Scope }

// Each rule goes from a headliner to its opener. An act may be corrected differently from city to
// city, so a rule is filed under every name that its headliner can end up with.
pub type Openers { rules: Map<Text, List<Rule>>, headliners: Roster }

// `acts` has the corrections of acts' names, here and below.
pub fn Openers.new(given: [Rule], acts: Renames) -> Openers {
  places = [Scope {}] + acts.scopes()
  var rules = Map<Text, List<Rule>>()
  for rule in given {
    for key in Set.of(places.map(place => headliner_of(rule, acts, place))) {
      rules.get_or_insert(key, []).push(rule)
    }
  }

  Openers { headliners: Roster(rules.keys()), rules }
}

fn headliner_of(rule: Rule, acts: Renames, place: Scope) -> Text {
  acts.follow(rule.from, place)?.rule.to.key else rule.from
}

// The title's acts have been corrected already. The names are sorted, so that the order of the rows
// makes no difference.
pub fn Openers.for_title(self, title: Str, place: Scope, acts: Renames) -> List<Text> {
  var found = Set<Text>()
  for key in @headliners.headliners_of(title) {
    for rule in @rules.get(key) else panic("the roster has just these keys") {
      if rule.scope.covers(place.city, place.region, place.night)
          and headliner_of(rule, acts, place) == key {
        _ = found.add(acts.follow(rule.to.key, place)?.rule.to.text else rule.to.text)
      }
    }
  }

  found.keys().sorted()
}
