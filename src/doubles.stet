// Finds the pairs of counted shows that may be one, for an editor to check.
import csv
import ./bills { Bill }
import ./calendar { Entry, Period }
import ./shows { Show }
import ./venues { Venue }

const max_minutes_apart = 90

type Difference = venue | act | city

// A show that has a venue. `bill` is that of its printed title.
data Suspect { entry: Entry, venue: Venue, bill: Bill }

// `first` and `second` are positions among one night's suspects.
data Pair { first: Int, second: Int, differs: Difference }

// Writes the pairs as CSV.
pub fn write(all: [Show], period: Period) -> Text {
  var out = csv.Writer.for_people(',', line_ending: :lf)
  sides: List<Text> = ["show", "city", "venue", "title"]
  out.write_row(["night", "differs"] + sides + sides.map(side => "other_{side}"))

  // Shows are numbered in order of night, so no pair is lost or out of order.
  for entries in calendar.entries_of(all, period).chunks_by(entry => entry.night) {
    night = entries.filter_map(entry => suspect_of(entry, all[entry.number - 1]))
    for pair in pairs_in(night) {
      (first, second) = (night[pair.first], night[pair.second])
      out.write_row(["{first.entry.night}", pair.differs.name] + first.cells() + second.cells())
    }
  }

  out.take_text()
}

fn suspect_of(entry: Entry, show: Show) -> Suspect? {
  venue = Venue(try entry.venue)
  titled = show.listings.first_where(listing => listing.title == entry.title)
    else panic("a show's title is one of its listings'")
  Suspect { entry, venue, bill: titled.bill }
}

fn Suspect.cells(self) -> List<Text> { ["{@entry.number}", @entry.city, @venue.name, @entry.title] }

// A pair shares its city or its headliner, so a show is only compared with those that these find.
type Clue = in_city(Text) | headed_by(Text) | led_by(Text)

fn Suspect.clues(self) -> List<Clue> {
  [Clue.in_city(@entry.city)]
    + @bill.headliner_keys().map(key => Clue.headed_by(key))
    + @bill.lead_keys().map(key => Clue.led_by(key))
}

// What the other show of the pair would have.
fn Clue.counterpart(self) -> Clue {
  match self {
    :in_city(city) => :in_city(city)
    :headed_by(key) => :led_by(key)
    :led_by(key) => :headed_by(key)
  }
}

fn pairs_in(night: [Suspect]) -> List<Pair> {
  claim every pair in result { is_double(pair, night) }

  var pairs = List<Pair>(), earlier = Map<Clue, List<Int>>()
  var last_compared = List.filled(night.size, -1)
  for second, suspect in night {
    invariant are_before(earlier, second) and every pair in pairs { is_double(pair, night) }

    clues = suspect.clues()
    for clue in clues {
      for first in earlier.get(clue.counterpart()) else continue {
        if replace(edit last_compared[first], second) == second { continue }
        differs = difference(night[first], suspect) else continue
        pairs.push(Pair { first, second, differs })
      }
    }

    for clue in clues { earlier.get_or_insert(clue, []).push(second) }
  }

  pairs.sorted_by(pair => (pair.first, pair.second))
}

spec fn are_before(index: Map<Clue, List<Int>>, end: Int) -> Bool {
  every _, positions in index {
    every at in positions { 0 <= at < end }
  }
}

spec fn is_double(pair: Pair, night: [Suspect]) -> Bool {
  0 <= pair.first < pair.second < night.size
    and could_start_together(night[pair.first], night[pair.second])
    and differences(night[pair.first], night[pair.second]) == 1
    and differ_in(pair.differs, night[pair.first], night[pair.second])
}

// Returns the one thing that two shows of a night differ in, if they start close enough together.
fn difference(a: Suspect, b: Suspect) -> Difference? {
  claim (result is not none) == (could_start_together(a, b) and differences(a, b) == 1)
  claim if result is some(differs) { differ_in(differs, a, b) }

  if a.entry.start is some(x) and b.entry.start is some(y) and (x - y).abs() > max_minutes_apart {
    return none
  }

  // Bills take the longest to compare, so they come last.
  match (a.entry.city == b.entry.city, a.venue.resembles(b.venue)) {
    (true, false) if a.bill.shares_lead(b.bill) => :venue
    (true, true) if not a.bill.shares_lead(b.bill) => :act
    (false, true) if a.bill.shares_lead(b.bill) => :city
    else => none
  }
}

spec fn could_start_together(a: Suspect, b: Suspect) -> Bool {
  if a.entry.start is some(x) and b.entry.start is some(y) { -90 <= x - y <= 90 } else { true }
}

spec fn differences(a: Suspect, b: Suspect) -> Int {
  Int(differ_in(:venue, a, b)) + Int(differ_in(:act, a, b)) + Int(differ_in(:city, a, b))
}

spec fn differ_in(what: Difference, a: Suspect, b: Suspect) -> Bool {
  match what {
    :venue => not a.venue.resembles(b.venue)
    :act => not a.bill.shares_lead(b.bill)
    :city => a.entry.city != b.entry.city
  }
}
