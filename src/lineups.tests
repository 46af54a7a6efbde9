import ./feeds { Feed }
import ./survey

// Each row is a feed's name, a title, a time, a status, a day of July and a venue, with bars
// between them. The last four may be left out. Writes each show's day, status and rows.
fn shows_of(rows: [Str]) -> Text {
  var texts = Map<Text, Text>(), numbers = Map<Text, List<Int>>()
  for at, row in rows {
    cells = row.split('|').map(cell => copy cell.trim())
    (time, status) = (cells.get(2) else "", cells.get(3) else "")
    (day, venue) = (cells.get(4) else "30", cells.get(5) else "Grant Park")
    texts.get_or_insert(cells[0], "title,time,status,date,venue,city\n")
      .add("\"{cells[1]}\",{time},{status},2027-07-{day},{venue},Chicago\n")
    numbers.get_or_insert(cells[0], []).push(at + 1)
  }

  found = survey.of(texts.map((name, text) => Feed { name, text })).market.shows.map(show => {
    own = show.listings.map(each => (numbers.get(each.feed) else panic("a feed"))[each.line - 2])
    "{own.sorted().map(number => "{number}").join("+")} {show.night().day} {show.status.name}"
  })

  found.sorted().join(", ")
}

const sets: List<Str> = ["a | Lolla: Iron Owls | 7pm", "a | Lolla: Muse | 8pm"]

test "titles that aren't one feed's sets are one show, if they start close together" {
  (first, second) = each(
    ("a | Muse: Drones Tour | 7pm", "a | Muse: World Tour | 8pm"),
    ("a | Muse: Drones | 7pm", "a | Muse: Album Release Show | 8pm"),
    ("a | Muse: Section 104 Row 1 | 7pm", "a | Muse: Row B | 8pm"),
    ("a | Muse - Support: Low | 7pm", "a | Muse - Support: Spoon | 8pm"),
    ("a | Lolla - Iron Owls | 7pm", "a | Lolla - Muse | 8pm"),
    ("a | Lolla: Iron Owls | 8pm", "a | Lolla: Muse | 8pm"),
    ("a | Lolla: Iron Owls | Doors 7pm", "a | Lolla: Muse | 8pm"),
    ("a | Lolla: Iron Owls", "a | Lolla: Muse | 8pm"),
    ("a | Lolla | 7pm", "a | Lolla: Muse | 8pm"),
    ("a | Lolla: Iron Owls | 7pm", "b | Lolla: Muse | 8pm"),
    ("a | Lolla: Iron Owls | 7pm", "a | Lolla: The Iron Owl Band | 8pm"),
    ("a | SOLD OUT: Luna Vega | 7pm", "a | SOLD OUT: Muse w/ Luna Vega | 8pm"),
  )
  expect shows_of([first, second]) == "1+2 30 on"
}

test "a notice's reason is no act, and its banner no heading" {
  expect shows_of(["a | Muse: Drones | 7pm", "a | Muse: Canceled due to illness | 8pm"])
    == "1+2 30 canceled"
  expect shows_of(["a | CANCELED: Lolla: Iron Owls | 7pm", "a | Lolla: Muse | 8pm"])
    == "1 30 canceled, 2 30 on"
}

test "acts at one time are one show, beside a third set" {
  expect shows_of(sets + ["a | Lolla: Low | 8pm", "b | Low | | canceled"])
    == "1 30 on, 2+3+4 30 canceled"
}

test "a title with only the heading goes by its time, and with none is for every set" {
  expect shows_of(sets + ["b | Lolla | 8pm | canceled"]) == "1 30 on, 2+3 30 canceled"
  expect shows_of(sets + ["b | Lolla | | canceled"]) == "1 30 canceled, 2 30 canceled"
}

test "a notice for a set leaves every other show, even one that's nearer to its time" {
  expect shows_of(sets + ["b | Lolla | noon", "c | Lolla: Muse | | canceled"])
    == "1 30 on, 2+4 30 canceled, 3 30 on"
  expect shows_of(sets + ["b | Lolla: Low | 9:45pm", "c | Lolla: Muse | 9:30pm | canceled"])
    == "1 30 on, 2+4 30 canceled, 3 30 on"
  expect shows_of(sets + ["b | Muse w/ Iron Owls | 7pm | canceled"]) == "1 30 on, 2+3 30 canceled"
}

test "a notice for two of the sets is for both" {
  expect shows_of(sets + ["a | Lolla: Low | 9pm", "b | Lolla: Low & Muse | | canceled"])
    == "1 30 on, 2 30 canceled, 3 30 canceled"
}

test "a support act goes with the set that bills it" {
  expect shows_of([sets[0], "a | Lolla: Muse w/ Luna Vega | 8pm", "b | Luna Vega | 7pm"])
    == "1 30 on, 2+3 30 on"
}

test "the acts' show at another venue is no part of the lineup" {
  after = ["b | Muse w/ Iron Owls | 9pm | | 30 | Metro", "c | Iron Owls | 8pm | | 30 | Metro"]
  expect shows_of(sets + after) == "1 30 on, 2 30 on, 3+4 30 on"
}

test "a set that takes another's time stays a show of its own" {
  expect shows_of([
    "a | Lolla: Iron Owls | 7pm | moved to July 30 at 8pm",
    "a | Lolla: Muse | 8pm | canceled",
    "b | Iron Owls | 7pm",
  ]) == "1+3 30 on, 2 30 canceled"
}

test "a notice that gives only its old date finds its own set" {
  expect shows_of(sets + ["b | Lolla: Iron Owls | 10pm | rescheduled from July 30 | 31"])
    == "1+3 31 on, 2 30 on"
}

test "a set that moves joins the next day's lineup, and no notice there takes it along" {
  rows = sets + ["b | Iron Owls | | moved to July 31", "a | Lolla: Low | 7:30pm | | 31"]
  expect shows_of(rows) == "1+3 31 on, 2 30 on, 4 31 on"
  expect shows_of(rows + ["c | Lolla: Low | 7:30pm | moved to August 1 | 31"])
    == "1+3 31 on, 2 30 on, 4+5 1 on"
}

test "a set that its own feed moves takes along a listing under another heading" {
  expect shows_of(["a | Lolla: Low | 6pm | moved to July 31", sets[0], "b | Summer Series: Low"])
    == "1+3 31 on, 2 30 on"
}

test "sets that their own feed moves to one time stay two" {
  moved: List<Str> = [
    "a | Lolla: Iron Owls | 7pm | moved to July 31 at 9pm",
    "a | Lolla: Muse | 8pm | moved to July 31 at 9pm",
  ]
  expect shows_of(moved) == "1 31 on, 2 31 on"
  expect shows_of(moved + ["a | Lolla: Low | 6pm | | 31"]) == "1 31 on, 2 31 on, 3 31 on"
}
