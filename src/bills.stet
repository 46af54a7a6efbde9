// Says who is on the bill that a title names, and compares two bills.
import ./acts { Act, act_of, heads_of, keys_of, readings_of }
import ./asides
import ./names { Name }
import ./titles
import ./units { Unit, names_festival, units_in, units_of, with_n_as_and, words_in }

// Nothing says whether "Simon & Garfunkel" is one act or two, so a bill has it both ways.
// `headliner` has the readings of the first name, and `acts` has those of every name. `leads` has
// those that begin a part of the title and aren't billed as support, as Muse in "Summer Series:
// Muse (with Luna Vega)". `possible_asides` has those of the `acts` that would be none if the title
// were a festival's, as "due to weather" in "Lollapalooza - Canceled due to weather".
pub type Bill {
  headliner: List<Act>,
  leads: List<Act>,
  acts: List<Act>,
  possible_asides: List<Act> = [],
  pub readonly is_festival: Bool,
}

pub Bill is Ordered

// `support` is the feed's own list of support acts, and may be empty. `is_notice` means that the
// row says that the show is off or has moved.
pub fn Bill.new(title: Str, support: Str, is_notice: Bool = false) -> Bill {
  asides.Segments { subject, offers } = asides.Segments(title)
  words = subject.map(segment => words_in(segment))
  kept = asides.without_festival_asides(words, is_notice)

  // Outside a festival, Rain or Shine may be a band.
  keeps_asides = kept != words and not kept.any(part => names_festival(part))
  cast = Cast(title, units_in(subject, if keeps_asides { words } else { kept }), offers)
  acts = cast.acts(support)
  var possible_asides = List<Act>()
  if keeps_asides {
    sure = Cast(title, units_in(subject, kept), offers).acts(support)
    possible_asides = acts.filter(act => not sure.has(act))
  }

  headliner = cast.headliner()
  Bill { headliner, leads: cast.leads(), acts, possible_asides, is_festival: cast.is_festival }
}

// A title's units, sorted out. `written` has all of its subject's, and `billed` those that stand
// for the bill. An offer's are never the headliner, but may name an act, as in "Muse (w/ Luna Vega,
// seats available)".
data Cast {
  title: Str,
  written: List<Unit>,
  billed: List<Unit>,
  offered: List<Unit>,
  is_festival: Bool,
}

fn Cast.new(title: Str, take written: List<Unit>, offers: [Text]) -> Cast {
  named = written.filter(unit => not asides.is_note(unit.words))
  offered = units_of(offers).filter(unit => not asides.is_note(unit.words))

  // A festival's name only stands for the bill when nothing else does, since many shows share it.
  performers = named.filter(unit => not names_festival(unit.words))
  is_festival = performers.is_empty() and not named.is_empty()
  Cast {
    title,
    written,
    billed: if is_festival { named } else { performers },
    offered,
    is_festival,
  }
}

fn Cast.headliner(self) -> List<Act> {
  first = @billed.first() else return [@literal_act()]
  var headliner = heads_of(first)

  // The headliner may be in a tour's name, or come after it, as in "Drones Tour: Muse".
  if first.words.has("tour") and @billed.get(1) is some(second) and not second.is_support {
    headliner.append(heads_of(second))
  }

  headliner
}

fn Cast.leads(self) -> List<Act> {
  if @billed.is_empty() { return @literal_acts() }
  (@written + @offered)
    .filter(unit => unit.begins_segment and not unit.is_support)
    .flat_map(unit => heads_of(unit))
}

fn Cast.acts(self, support: Str) -> List<Act> {
  if @billed.is_empty() { return @literal_acts() }

  // A first name that looks like a note may be a band after all, such as Thursday or Live.
  doubtful = @written.first_items(1).filter(unit => asides.is_note(unit.words))
  supporting = units_of(titles.segments_of(support))
  (@billed + @offered + doubtful + supporting).flat_map(unit => readings_of(unit))
}

// If nothing looks like an act, as with the bands !!! and Live, the title's first part is the name.
fn Cast.literal_act(self) -> Act {
  name = titles.segments_of(@title).first() else @title
  words = names.without_articles(names.act_words_of(name))
  Act { name: Name(if words.is_empty() { [name.lower_ascii()] } else { words }), runs_on: false }
}

fn Cast.literal_acts(self) -> List<Act> {
  [@literal_act()] + (@written + @offered).flat_map(unit => readings_of(unit))
}

// The bill of an act that's named alone, with no part of a title of its own.
pub fn Bill.of_one(unit: Unit) -> Bill {
  headliner = heads_of(unit)
  Bill { headliner, leads: [], acts: headliner, is_festival: false }
}

pub fn Bill.has_headliner(self, act: Act) -> Bool { @headliner.any(own => own.is_same(act)) }
pub fn Bill.has_lead(self, act: Act) -> Bool { @leads.any(own => own.is_same(act)) }

// Whether this bill has the other's headliner anywhere on it.
pub fn Bill.has_headliner_of(self, other: Bill) -> Bool {
  other.headliner.any(headliner => @acts.any(act => act.is_same(headliner)))
}

// Whether one's headliner is the other's too, and isn't just somewhere on its bill.
pub fn Bill.shares_lead(self, other: Bill) -> Bool {
  self == other or @is_led_by(other) or other.is_led_by(self)
}

fn Bill.is_led_by(self, other: Bill) -> Bool {
  other.headliner.any(theirs => @has_headliner(theirs) or @has_lead(theirs))
}

// Whether it has the other's headliner, and not as support. Each in "Fest: Muse, Low & Spoon"
// counts.
pub fn Bill.stars(self, other: Bill) -> Bool {
  @acts.any(
    act => other.headliner.any(theirs => act.is_same(theirs))
      and (act.is_within(@headliner) or act.is_within(@leads))
  )
}

pub fn Bill.add_headliner_of(edit self, other: Bill) {
  for act in other.headliner { @headliner.push_unique(act) }
}

// If two bills share a lead, one of either's headliner keys is among the other's lead keys.
pub fn Bill.headliner_keys(self) -> List<Text> { keys_of(@headliner) }
pub fn Bill.lead_keys(self) -> List<Text> { keys_of(@headliner + @leads) }

// Whether a part of its title begins with a name that the other lacks, as "Summer Series: Muse"
// does beside "Summer Series". A description, such as "Drones Tour", is no name.
pub fn Bill.adds_lead_to(self, other: Bill) -> Bool {
  self != other
    and @leads.any(
      lead => not lead.runs_on and @acts.has(lead) and not other.acts.any(act => act.is_same(lead))
    )
}

pub fn Bill.has_all_acts_of(self, other: Bill) -> Bool {
  other.acts.all(
    theirs => other.possible_asides.has(theirs) or @acts.any(act => act.is_same(theirs))
  )
}

// Whether a concert's title has this festival's name anywhere, even as its place or its presenter.
// The word "festival" has to be there too, or "Muse in Chicago" would name the Chicago Festival.
pub fn Bill.is_named_in(self, title: Str) -> Bool {
  for segment in titles.segments_of(title) {
    words = names.without_articles(with_n_as_and(words_in(segment)))
    for start in 0..words.size {
      for end in start + 1..=words.size {
        run = words[start..end]
        act = act_of(run)
        if @headliner.all(own => act.name.is_longer_than(own.name)) { break }
        if @is_festival and not names_festival(run) and run.size < words.size { continue }
        if @headliner.any(own => own.name.is_same(act.name) or act.is_short_for(own)) {
          return true
        }
      }
    }
  }

  false
}

// Whether this is only the listing of an act that opens for the other's headliner.
pub fn Bill.opens_for(self, other: Bill) -> Bool {
  other.has_headliner_of(self)
    and not @has_headliner_of(other)
    and not @headliner.any(headliner => other.leads.any(lead => lead.is_same(headliner)))
}

// Two bills that share only a support act don't resemble each other.
pub fn Bill.resembles(self, other: Bill) -> Bool {
  @has_headliner_of(other) or other.has_headliner_of(self)
}
