import ./samples

fn shows_of(rows: [Text]) -> List<Show> {
  samples.shows_of("title | venue | city | time | date", rows)
}

// Writes each pair as what differs and its two numbers.
fn pairs_of(all: [Show]) -> List<Text> {
  csv.rows(write(all, Period {}), ',')[1..].map(row => "{row[1]} {row[2]} {row[6]}")
}

fn beside_muse(row: Str) -> Text {
  pairs_of(shows_of(["Muse | Mohawk | Austin | 8pm", row])).join("; ")
}

test beside_muse {
  "Muse | Parish | Austin | 9:30pm"               => "venue 1 2"
  "Muse | Parish | Austin | 9:31pm"               => ""
  "Muse | Parish | Austin | 6:30pm"               => "venue 1 2"
  "Muse | Parish | Austin | 6:29pm"               => ""
  "Muse | Parish | Austin"                        => "venue 1 2"
  "Muse | Parish | Austin | 8pm | 06"             => ""
  "Muse CANCELED | Parish | Austin | 8pm"         => ""
  "Muse w/ Luna Vega | Parish | Austin | 8pm"     => "venue 1 2"
  "Summer Series: Muse | Parish | Austin | 8pm"   => "venue 1 2"
  "Luna Vega w/ Muse | Parish | Austin | 8pm"     => ""
  "Iron Owls | The Mohawk Indoor | Austin | 8pm"  => "act 1 2"
  "Iron Owls | TBA | Austin | 8pm"                => ""
  "Iron Owls Parking | Mohawk | Austin | 8pm"     => ""
  "Iron Owls | Mohawk | Dallas | 8pm"             => ""
  "Muse Drones Tour | Mohawk Hall | Dallas | 8pm" => "city 1 2"
  "Muse | Parish | Dallas | 8pm"                  => ""
}

test "an early and a late show differ in nothing, so they're no pair" {
  performances: List<Text> = [
    "Muse (Early Show) | Mohawk | Austin",
    "Muse (Late Show) | Mohawk | Austin",
  ]
  expect shows_of(performances).size == 2 and pairs_of(shows_of(performances)).is_empty()
}

test "a show goes by its printed title and time, and not by its support act's listing" {
  muse: List<Text> = [
    "Muse w/ Luna Vega | Mohawk | Austin | 9pm",
    "Luna Vega | Mohawk | Austin | 8pm",
  ]
  other = each("Luna Vega | Parish | Austin | 9pm", "Muse | Parish | Austin | 7pm")
  expect pairs_of(shows_of(muse + [other])).is_empty()
}

const titles: [Str; 14] = [
  "Muse",
  "Muse Drones Tour",
  "Summer Series: Muse",
  "Muse & Luna Vega",
  "Luna Vega w/ Muse",
  "U2",
  "U2 Joshua Tour",
  "Glass Harbor",
  "Lgass Harbour",
  "Class Harbor",
  "Lass Harbor",
  "GlassHarbor",
  "Кошки Мышки",
  "Мошки Мышки",
]

const halls: [Str; 4] = ["Mohawk", "Mohawk Indoor", "Madison Square Garden", "MSG"]

type TitleNumber = Int where 0 <= it < titles.size
type HallNumber = Int where 0 <= it < halls.size
type Town = austin | dallas | waco
type Hour = Int where 6 <= it <= 9

test "the pairs are those that comparing every two shows finds" (
  drawn: List<(TitleNumber, HallNumber, Town, Hour?)>,
) {
  all = shows_of(drawn.map(((title, hall, town, hour)) => {
    "{titles[title]} | {halls[hall]} | {town.name} | {hour.map(each => "{each}pm") else ""}"
  }))

  night =
    calendar.entries_of(all, Period {}).filter_map(each => suspect_of(each, all[each.number - 1]))
  var expected = List<Text>()
  for at, a in night {
    for b in night[at + 1..] {
      differs = difference(a, b) else continue
      expected.push("{differs.name} {a.entry.number} {b.entry.number}")
    }
  }

  expect pairs_of(all) == expected
}

test "one headliner is found in another city, however it's spelled" {
  (here, there) = (titles[each(0..titles.size)], titles[each(0..titles.size)])
  found = pairs_of(shows_of(["{here} | Mohawk | Austin", "{there} | Mohawk | Dallas"]))
  expect found.size == Int(Bill(here, "").shares_lead(Bill(there, "")))
}
