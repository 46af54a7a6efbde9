// Draws a night's performances and which of their times each feed gives, and checks that the doors
// neither add a show nor join two.
import ./samples { Doors, HalfHour, Source, time_cell }
import ./survey

type Wait = Int where 1 <= it <= 6  // From the doors to the show, in half hours.
type Telling = show | both | doors | doors_unmarked

// The venue always gives the show's time, and may give the doors too.
data Performance { wait: Wait, has_doors: Bool, promoter: Telling?, band: Telling? }

// Returns the cell that a feed has for a performance, if it lists it.
fn told(performance: Performance, source: Source, start: Int) -> Text? {
  telling: Telling = match source {
    :venue => if performance.has_doors { :both } else { :show }
    :promoter => try performance.promoter
    :band => try performance.band
  }

  // Nobody could know an unmarked time for the doors unless some feed says so.
  is_unmarked = telling == :doors_unmarked and performance.has_doors
  match telling {
    :show => time_cell(start, :unsaid)
    :both => time_cell(start, :before(performance.wait))
    else => time_cell(start - performance.wait, if is_unmarked { :unsaid } else { :only })
  }
}

// If there's a `mover`, that feed says that each performance it lists has moved to the next day.
test "each performance counts once, at its own time, whichever of its times the feeds give" (
  early: Performance,
  late: Performance?,
  mover: Source?,
) {
  var truth: List<(Int, Performance)> = [(-2, early)]
  if late is some(second) { truth.push((7, second)) }
  rows: List<List<Text>> = Source.all.flat_map(
    source => truth.filter_map(((start, performance)) => {
      [source.name, try told(performance, source, start), if source == mover { "06" } else { "" }]
    })
  )

  expected = truth.map(((start, performance)) => {
    has_moved = mover is some(source) and told(performance, source, start) is not none
    feeds = Source.all.count(source => told(performance, source, start) is not none)
    (if has_moved { 6 } else { 5 }, 19 * 60 + 30 * start, feeds)
  })

  found = survey.of(samples.feeds_by_source("feed | time | new date", rows)).market.shows
  expect found.map(
    show => (Int(show.night().day), Int(show.start() else 0), Int(show.listings.size))
  ) == expected.sorted()
}

table Marking | title: Str {
  unmarked    | "Muse"
  early       | "Muse (Early Show)"
  late        | "Muse (Late Show)"
}

data Timed { source: Source, marking: Marking, start: HalfHour, doors: Doors }

test "performances that a feed or the titles tell apart stay apart, whatever the doors" (
  rows: List<Timed>,
) {
  cells: List<List<Text>> =
    rows.map(row => [row.source.name, row.marking.title, time_cell(row.start, row.doors)])
  for show in survey.of(samples.feeds_by_source("feed | title | time", cells)).market.shows {
    own = show.listings.map(listing => rows[samples.position_of(listing)])
    for a in own {
      for b in own {
        expect not (a.source == b.source and b.start - a.start > 2)
        expect not (a.marking == :early and b.marking == :late)
      }
    }
  }
}
