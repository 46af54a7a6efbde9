// Follows the corrections of one kind, from a name to the one that it ends up as.
import ./correction_file { Invalid }

// Names match if they have the same key.
pub data Spelling { text: Text, key: Text }

// `from` is the key of the name that's corrected.
pub data Rule { line: Size, from: Text, to: Spelling }

// No two of the rules clash, and none goes round in a circle.
pub type Renames { rules: Map<Text, Rule> }

pub fn Renames.new(rules: [Rule]) -> Renames {
  var renames = Renames { rules: Map() }
  for rule in rules { renames.add(rule) }
  renames.refuse_circles()
  renames
}

fn Renames.add(edit self, rule: Rule) {
  edit known = @rules.get_or_insert(rule.from, rule)
  if known.to != rule.to {
    fail Invalid { lines: [known.line, rule.line], message: "one name is corrected in two ways" }
  }
}

// A rule that only respells a name would go on matching it, so that ends the chain.
fn Renames.after(self, rule: Rule) -> read Rule? {
  next = try @rules.get(rule.to.key)
  if next.line == rule.line { none } else { next }
}

// Returns the last rule of the name's chain, or none if no rule corrects it.
pub fn Renames.follow(self, key: Str) -> read Rule? {
  var rule: read Rule = try @rules.get(key)
  while @after(rule) is some(next) { rule = next }
  rule
}

fn Renames.refuse_circles(self) {
  var seen = Set<Size>()
  for _, first in @rules {
    var path = List<Size>(), next: read Rule? = first
    while next is some(rule) {
      if not seen.add(rule.line) {
        start = path.find(rule.line) else break
        fail Invalid { lines: path[start..].sorted(), message: "these go round in a circle" }
      }

      path.push(rule.line)
      next = @after(rule)
    }
  }
}
