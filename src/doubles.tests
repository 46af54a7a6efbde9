import ./feeds { Feed }
import ./survey

// Each row is a title, a venue, a city, a day of March and a time, and has a feed to itself.
fn shows_from(rows: [Text]) -> List<Show> {
  given = List.filled_by(rows.size, at => {
    [title, venue, city, day, time] = rows[at].split(',').list() else panic("a bad sample")
    Feed {
      name: "{at}",
      text: "title,venue,city,date,time\n{title},{venue},{city},2027-03-0{day},{time}",
    }
  })

  survey.of(given).market.shows
}

// Writes each pair as what differs and its two numbers.
fn pairs_of(all: [Show]) -> List<Text> {
  csv.rows(write(all, Period {}), ',')[1..].map(row => "{row[1]} {row[2]} {row[6]}")
}

fn beside_muse(row: Str) -> Text {
  pairs_of(shows_from(["Muse,Mohawk,Austin,5,8pm", row])).join("; ")
}

test beside_muse {
  "Muse,Parish,Austin,5,9:30pm"               => "venue 1 2"
  "Muse,Parish,Austin,5,9:31pm"               => ""
  "Muse,Parish,Austin,5,6:30pm"               => "venue 1 2"
  "Muse,Parish,Austin,5,6:29pm"               => ""
  "Muse,Parish,Austin,5,"                     => "venue 1 2"
  "Muse,Parish,Austin,6,8pm"                  => ""
  "Muse CANCELED,Parish,Austin,5,8pm"         => ""
  "Muse w/ Luna Vega,Parish,Austin,5,8pm"     => "venue 1 2"
  "Summer Series: Muse,Parish,Austin,5,8pm"   => "venue 1 2"
  "Luna Vega w/ Muse,Parish,Austin,5,8pm"     => ""
  "Iron Owls,The Mohawk Indoor,Austin,5,8pm"  => "act 1 2"
  "Iron Owls,TBA,Austin,5,8pm"                => ""
  "Iron Owls Parking,Mohawk,Austin,5,8pm"     => ""
  "Iron Owls,Mohawk,Dallas,5,8pm"             => ""
  "Muse Drones Tour,Mohawk Hall,Dallas,5,8pm" => "city 1 2"
  "Muse,Parish,Dallas,5,8pm"                  => ""
}

test "an early and a late show differ in nothing, so they're no pair" {
  sets: List<Text> = ["Muse (Early Show),Mohawk,Austin,5,", "Muse (Late Show),Mohawk,Austin,5,"]
  expect shows_from(sets).size == 2 and pairs_of(shows_from(sets)).is_empty()
}

test "a show goes by its printed title and time, and not by its support act's listing" {
  muse: List<Text> = ["Muse w/ Luna Vega,Mohawk,Austin,5,9pm", "Luna Vega,Mohawk,Austin,5,8pm"]
  other = each("Luna Vega,Parish,Austin,5,9pm", "Muse,Parish,Austin,5,7pm")
  expect pairs_of(shows_from(muse + [other])).is_empty()
}

const titles: [Str; 14] = [
  "Muse",
  "Muse Drones Tour",
  "Summer Series: Muse",
  "Muse & Luna Vega",
  "Luna Vega w/ Muse",
  "U2",
  "U2 Joshua Tour",
  "Glass Harbor",
  "Lgass Harbour",
  "Class Harbor",
  "Lass Harbor",
  "GlassHarbor",
  "Кошки Мышки",
  "Мошки Мышки",
]

const halls: [Str; 4] = ["Mohawk", "Mohawk Indoor", "Madison Square Garden", "MSG"]

type TitleNumber = Int where 0 <= it < titles.size
type HallNumber = Int where 0 <= it < halls.size
type Town = austin | dallas | waco
type Hour = Int where 6 <= it <= 9

test "the pairs are those that comparing every two shows finds" (
  drawn: List<(TitleNumber, HallNumber, Town, Hour?)>,
) {
  all = shows_from(drawn.map(((title, hall, town, hour)) => {
    "{titles[title]},{halls[hall]},{town.name},5,{hour.map(each => "{each}pm") else ""}"
  }))

  night =
    calendar.entries_of(all, Period {}).filter_map(each => suspect_of(each, all[each.number - 1]))
  var expected = List<Text>()
  for at, a in night {
    for b in night[at + 1..] {
      differs = difference(a, b) else continue
      expected.push("{differs.name} {a.entry.number} {b.entry.number}")
    }
  }

  expect pairs_of(all) == expected
}

test "one headliner is found in another city, however it's spelled" {
  (here, there) = (titles[each(0..titles.size)], titles[each(0..titles.size)])
  found = pairs_of(shows_from(["{here},Mohawk,Austin,5,", "{there},Mohawk,Dallas,5,"]))
  expect found.size == Int(Bill(here, "").shares_lead(Bill(there, "")))
}
