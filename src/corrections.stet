// Rewrites the names in a feed's row, as an editor would by hand.
import ./correction_file { Correction }
import ./names
import ./renames { Renames, Rule, Spelling }

// The cells of a row that have names in them.
pub data Wording { title: Text, support: Text, venue: Text, city: Text }

pub type Corrections { venues: Renames }

pub fn Corrections.new(rows: [Correction]) -> Corrections {
  Corrections { venues: Renames(rows.map(row => rule_of(row))) }
}

fn rule_of(row: Correction) -> Rule {
  Rule {
    line: row.line,
    from: names.exact_key(row.name),
    to: Spelling { text: row.stands_for, key: names.exact_key(row.stands_for) },
  }
}

pub fn Corrections.rewrite(self, written: Wording) -> Wording {
  venue = @venues.follow(names.exact_key(written.venue))?.to.text else written.venue
  Wording { ..written, venue }
}
