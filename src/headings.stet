// Finds the headings in a title, as "Lollapalooza" is in "Lollapalooza: Muse".
import ./acts
import ./asides
import ./bills { Bill }
import ./units { names_festival, units_in, words_in }

// A name before a colon, in one spelling, and the act that comes after it.
pub data Billing { heading: Text, act: Bill }

// Returns one for each colon that has both. A notice or a presenter is no heading, and a support
// act, a tour's name or a seat is no act.
pub fn billings_of(title: Str, is_notice: Bool) -> List<Billing> {
  subject = asides.Segments(title).subject
  words = asides.without_festival_asides(subject.map(segment => words_in(segment)), is_notice)
  all = units_in(subject, words)
  pieces = title.split_text(": ").list()
  List.filled_by(pieces.size - 1, at => pieces[..=at].join(": ")).filter_map(before => {
    size = units_in(subject.first_items(asides.Segments(before).subject.size), words).size
    heading = all[..size].filter(unit => not asides.is_note(unit.words))
    next = try all[size..].first_where(unit => not asides.is_note(unit.words))
    if heading.is_empty() or next.is_support or describes_show(next.words) { return none }
    Billing {
      heading: heading.map(unit => acts.act_of(unit.words).name.joined).join(" "),
      act: Bill.of_one(next),
    }
  })
}

// Unlike `runs_on`, this leaves Alice in Chains and Maroon 5 as acts.
fn describes_show(words: [Text]) -> Bool {
  words.first() == "live"
    or names_festival(words)
    or words.any(word => acts.show_words.words().has(word))
    or names_seat(words)
}

// As "Section 104" and "Row B" do, and Skid Row doesn't.
fn names_seat(words: [Text]) -> Bool {
  at = words.find_where(word => word is "section" | "sec" | "row" | "seat") else return false
  words.get(at + 1) is some(next) and (next.size <= 2 or next.bytes[0].is_digit())
}
