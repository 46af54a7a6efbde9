// Finds the acts in a title, and decides whether two titles name the same bill.
import ./acts {
  Act, act_of, group_words, heads_of, is_description, is_suffix, keys_of, readings_of, show_words,
}
import ./asides
import ./names { Name }
import ./titles
import ./units { Unit, names_festival, units_in, units_of, with_n_as_and, words_in }
import ./when

// Nothing says whether "Simon & Garfunkel" is one act or two, so a bill has it both ways.
// `headliner` has the readings of the first name, and `acts` has those of every name. `leads` has
// those that begin a part of the title and aren't billed as support, as Muse in "Summer Series:
// Muse (with Luna Vega)". `possible_asides` has those of the `acts` that would be none if the title
// were a festival's, as "due to weather" in "Lollapalooza - Canceled due to weather".
pub type Bill {
  headliner: List<Act>,
  leads: List<Act>,
  acts: List<Act>,
  possible_asides: List<Act> = [],
  pub readonly is_festival: Bool,
}

pub Bill is Ordered

// `support` is the feed's own list of support acts, and may be empty. `is_notice` means that the
// row says that the show is off or has moved.
pub fn Bill.new(title: Str, support: Str, is_notice: Bool = false) -> Bill {
  asides.Segments { subject, offers } = asides.Segments(title)
  words = subject.map(segment => words_in(segment))
  kept = asides.without_festival_asides(words, is_notice)
  plain = bill_of(title, units_in(subject, kept), offers, support)
  if kept == words or kept.any(part => names_festival(part)) { return plain }

  // Outside a festival, Rain or Shine may be a band.
  bill = bill_of(title, units_in(subject, words), offers, support)
  Bill { ..bill, possible_asides: bill.acts.filter(act => not plain.acts.has(act)) }
}

fn bill_of(title: Str, written: [Unit], offers: [Text], support: Str) -> Bill {
  all = written.filter(unit => not asides.is_note(unit.words))

  // An offer is never the headliner, but may name an act: "Muse (w/ Luna Vega, seats available)".
  offered = units_of(offers).filter(unit => not asides.is_note(unit.words))

  // A festival's name only stands for the bill when nothing else does, since many shows share it.
  performers = all.filter(unit => not names_festival(unit.words))
  units = if performers.is_empty() { all } else { performers }
  first = units.first() else return literal_bill(title, written + offered)
  var headliner = heads_of(first)

  // The headliner may be in a tour's name, or come after it, as in "Drones Tour: Muse".
  if first.words.has("tour") and units.get(1) is some(second) and not second.is_support {
    headliner.extend(heads_of(second))
  }

  // A first name that looks like a note may be a band after all, such as Thursday or Live.
  doubtful = written.first_items(1).filter(unit => asides.is_note(unit.words))
  acts = (units + offered + doubtful + units_of(titles.segments_of(support))).flat_map(
    unit => readings_of(unit)
  )
  leads = (written + offered)
    .filter(unit => unit.begins_segment and not unit.is_support)
    .flat_map(unit => heads_of(unit))
  Bill { headliner, leads, acts, is_festival: performers.is_empty() }
}

// The title has nothing that looks like an act, as with the bands !!! and Live.
fn literal_bill(title: Str, units: [Unit]) -> Bill {
  name = titles.segments_of(title).first() else title
  words = names.without_articles(names.act_words_of(name))
  act = Act {
    name: Name(if words.is_empty() { [name.lower_ascii()] } else { words }),
    runs_on: false,
  }

  acts = [act] + units.flat_map(unit => readings_of(unit))
  Bill { headliner: [act], leads: acts, acts, is_festival: false }
}

// A name may have any words in it, as "Sleeping with Sirens" does. So to see where it stands, a
// title is read with this word in its place.
const stand_in = "qzxstandinxzq"

// Whether `name` is all of an act's name, in a title that has it between `before` and `after`.
pub fn is_whole_act(before: Str, name: Str, after: Str) -> Bool {
  units = units_of(titles.segments_of("{before}{stand_in}{after}"))
  own = units.first_where(unit => unit.words.has(stand_in)) else return false

  // Thursday is a band in "Thursday w/ Cursive", but not in "Thursday: Cursive".
  if not own.is_support
      and units.any(unit => unit != own and not unit.is_support and names_performer(unit))
      and looks_like_note(name) {
    return false
  }

  own.words.split_where(word => word == "and").any(part => {
    words = names.without_articles(part)
    words.first() == stand_in and ends_name(words[1..], after)
  })
}

// Whether such an act heads the bill, or a part of the title, as Muse does in "Summer Series:
// Muse". A festival doesn't headline its concerts.
pub fn is_headliner(before: Str, name: Str, after: Str) -> Bool {
  (bill, own) = (Bill("{before}{stand_in}{after}", ""), act_of([stand_in]))
  is_guest = words_in(before).last() is some("featuring" | "feat" | "ft")
  heads = if is_guest { bill.headliner } else { bill.headliner + bill.leads }
  is_whole_act(before, name, after)
    and heads.any(act => act.is_same(own))
    and (not Bill(name, "").is_festival
      or not units_of(titles.segments_of("{before}{name}{after}"))
        .any(unit => names_performer(unit)))
}

fn names_performer(unit: Unit) -> Bool {
  not asides.is_note(unit.words) and not names_festival(unit.words) and not unit.words.has("tour")
}

fn looks_like_note(name: Str) -> Bool {
  not names.without_articles(words_in(name)).is_empty()
    and units_of(titles.segments_of(name)).all(unit => asides.is_note(unit.words))
}

// Whether the words that follow a name, which begin the text `after` it, are no part of it.
fn ends_name(words: [Text], after: Str) -> Bool {
  first = words.first() else return true
  if words.has("tribute") or group_words.words().has(first) { return false }

  // The number in "Maroon 5" is in the name, unlike those in "18+", "19:30" and "8 pm".
  if first.parse_digits(10) is not none and not when.is_year(first) {
    (_, rest) = after.cut_text(first)
    return rest?.get(0) is some('+' | ':') or words.get(1) is some("am" | "pm")
  }

  is_description(first)
    or words.all(word => is_suffix(word))
    or (words.size > 1 and asides.is_note(words))
    or words.any(word => word is "tour" | "release" | "anniversary")
}

// Whether this bill has the other's headliner anywhere on it.
pub fn Bill.has_headliner_of(self, other: Bill) -> Bool {
  other.headliner.any(headliner => @acts.any(act => act.is_same(headliner)))
}

// Whether one's headliner is the other's too, and isn't just somewhere on its bill.
pub fn Bill.shares_lead(self, other: Bill) -> Bool {
  self == other or @is_led_by(other) or other.is_led_by(self)
}

fn Bill.is_led_by(self, other: Bill) -> Bool {
  other.headliner.any(
    theirs => @headliner.any(act => act.is_same(theirs)) or @leads.any(act => act.is_same(theirs))
  )
}

// Whether it has the other's headliner, and not as support. Each in "Fest: Muse, Low & Spoon"
// counts.
pub fn Bill.stars(self, other: Bill) -> Bool {
  @acts.any(
    act => other.headliner.any(theirs => act.is_same(theirs))
      and (act.is_within(@headliner) or act.is_within(@leads))
  )
}

pub fn Bill.add_headliner_of(edit self, other: Bill) {
  for act in other.headliner { @headliner.push_unique(act) }
}

// If two bills share a lead, one of either's headliner keys is among the other's lead keys.
pub fn Bill.headliner_keys(self) -> List<Text> { keys_of(@headliner) }
pub fn Bill.lead_keys(self) -> List<Text> { keys_of(@headliner + @leads) }

// Whether a part of its title begins with a name that the other lacks, as "Summer Series: Muse"
// does beside "Summer Series". A description, such as "Drones Tour", is no name.
pub fn Bill.adds_lead_to(self, other: Bill) -> Bool {
  self != other
    and @leads.any(
      lead => not lead.runs_on and @acts.has(lead) and not other.acts.any(act => act.is_same(lead))
    )
}

pub fn Bill.has_all_acts_of(self, other: Bill) -> Bool {
  other.acts.all(
    theirs => other.possible_asides.has(theirs) or @acts.any(act => act.is_same(theirs))
  )
}

// Whether a concert's title has this festival's name anywhere, even as its place or its presenter.
// The word "festival" has to be there too, or "Muse in Chicago" would name the Chicago Festival.
pub fn Bill.is_named_in(self, title: Str) -> Bool {
  for segment in titles.segments_of(title) {
    words = names.without_articles(with_n_as_and(words_in(segment)))
    for start in 0..words.size {
      for end in start + 1..=words.size {
        run = words[start..end]
        act = act_of(run)
        if @headliner.all(own => act.name.is_longer_than(own.name)) { break }
        if @is_festival and not names_festival(run) and run.size < words.size { continue }
        if @headliner.any(own => own.name.is_same(act.name) or act.is_short_for(own)) {
          return true
        }
      }
    }
  }

  false
}

// Whether this is only the listing of an act that opens for the other's headliner.
pub fn Bill.opens_for(self, other: Bill) -> Bool {
  other.has_headliner_of(self)
    and not @has_headliner_of(other)
    and not @headliner.any(headliner => other.leads.any(lead => lead.is_same(headliner)))
}

// Two bills that share only a support act don't resemble each other.
pub fn Bill.resembles(self, other: Bill) -> Bool {
  @has_headliner_of(other) or other.has_headliner_of(self)
}

// A name before a colon, in one spelling, and the act that comes after it.
pub data Billing { heading: Text, act: Bill }

// Returns one for each colon that has both. A notice or a presenter is no heading, and a support
// act, a tour's name or a seat is no act.
pub fn billings_of(title: Str, is_notice: Bool) -> List<Billing> {
  subject = asides.Segments(title).subject
  words = asides.without_festival_asides(subject.map(segment => words_in(segment)), is_notice)
  units = units_in(subject, words)
  pieces = title.split_text(": ").list()
  List.filled_by(pieces.size - 1, at => pieces[..=at].join(": ")).filter_map(before => {
    size = units_in(subject.first_items(asides.Segments(before).subject.size), words).size
    heading = units[..size].filter(unit => not asides.is_note(unit.words))
    next = try units[size..].first_where(unit => not asides.is_note(unit.words))
    if heading.is_empty() or next.is_support or describes_show(next.words) { return none }
    headliner = heads_of(next)
    Billing {
      heading: heading.map(unit => act_of(unit.words).name.joined).join(" "),
      act: Bill { headliner, leads: [], acts: headliner, is_festival: false },
    }
  })
}

// Unlike `runs_on`, this leaves Alice in Chains and Maroon 5 as acts.
fn describes_show(words: [Text]) -> Bool {
  words.first() == "live"
    or names_festival(words)
    or words.any(word => show_words.words().has(word))
    or names_seat(words)
}

// As "Section 104" and "Row B" do, and Skid Row doesn't.
fn names_seat(words: [Text]) -> Bool {
  at = words.find_where(word => word is "section" | "sec" | "row" | "seat") else return false
  words.get(at + 1) is some(next) and (next.size <= 2 or next.bytes[0].is_digit())
}
