import ./samples

fn outline_of(rows: [Text]) -> Text {
  samples.outline_of("feed | title | time | status | date=30 | venue=Grant Park", rows)
}

const sets: List<Text> = ["a | Lolla: Iron Owls | 7pm", "a | Lolla: Muse | 8pm"]

test "titles that aren't one feed's sets are one show, if they start close together" {
  (first, second) = each(
    ("a | Muse: Drones Tour | 7pm", "a | Muse: World Tour | 8pm"),
    ("a | Muse: Drones | 7pm", "a | Muse: Album Release Show | 8pm"),
    ("a | Muse: Section 104 Row 1 | 7pm", "a | Muse: Row B | 8pm"),
    ("a | Muse - Support: Low | 7pm", "a | Muse - Support: Spoon | 8pm"),
    ("a | Lolla - Iron Owls | 7pm", "a | Lolla - Muse | 8pm"),
    ("a | Lolla: Iron Owls | 8pm", "a | Lolla: Muse | 8pm"),
    ("a | Lolla: Iron Owls | Doors 7pm", "a | Lolla: Muse | 8pm"),
    ("a | Lolla: Iron Owls", "a | Lolla: Muse | 8pm"),
    ("a | Lolla | 7pm", "a | Lolla: Muse | 8pm"),
    ("a | Lolla: Iron Owls | 7pm", "b | Lolla: Muse | 8pm"),
    ("a | Lolla: Iron Owls | 7pm", "a | Lolla: The Iron Owl Band | 8pm"),
    ("a | SOLD OUT: Luna Vega | 7pm", "a | SOLD OUT: Muse w/ Luna Vega | 8pm"),
  )
  expect outline_of([first, second]) == "1+2 30 on"
}

test "a notice's reason is no act, and its banner no heading" {
  expect outline_of(["a | Muse: Drones | 7pm", "a | Muse: Canceled due to illness | 8pm"])
    == "1+2 30 canceled"
  expect outline_of(["a | CANCELED: Lolla: Iron Owls | 7pm", "a | Lolla: Muse | 8pm"])
    == "1 30 canceled, 2 30 on"
}

test "acts at one time are one show, beside a third set" {
  expect outline_of(sets + ["a | Lolla: Low | 8pm", "b | Low | | canceled"])
    == "1 30 on, 2+3+4 30 canceled"
}

test "a title with only the heading goes by its time, and with none is for every set" {
  expect outline_of(sets + ["b | Lolla | 8pm | canceled"]) == "1 30 on, 2+3 30 canceled"
  expect outline_of(sets + ["b | Lolla | | canceled"]) == "1 30 canceled, 2 30 canceled"
}

test "a notice for a set leaves every other show, even one that's nearer to its time" {
  expect outline_of(sets + ["b | Lolla | noon", "c | Lolla: Muse | | canceled"])
    == "1 30 on, 2+4 30 canceled, 3 30 on"
  expect outline_of(sets + ["b | Lolla: Low | 9:45pm", "c | Lolla: Muse | 9:30pm | canceled"])
    == "1 30 on, 2+4 30 canceled, 3 30 on"
  expect outline_of(sets + ["b | Muse w/ Iron Owls | 7pm | canceled"]) == "1 30 on, 2+3 30 canceled"
}

test "a notice for two of the sets is for both" {
  expect outline_of(sets + ["a | Lolla: Low | 9pm", "b | Lolla: Low & Muse | | canceled"])
    == "1 30 on, 2 30 canceled, 3 30 canceled"
}

test "a support act goes with the set that bills it" {
  expect outline_of([sets[0], "a | Lolla: Muse w/ Luna Vega | 8pm", "b | Luna Vega | 7pm"])
    == "1 30 on, 2+3 30 on"
}

test "the acts' show at another venue is no part of the lineup" {
  after: List<Text> = [
    "b | Muse w/ Iron Owls | 9pm | | 30 | Metro",
    "c | Iron Owls | 8pm | | 30 | Metro",
  ]
  expect outline_of(sets + after) == "1 30 on, 2 30 on, 3+4 30 on"
}

test "a set that takes another's time stays a show of its own" {
  expect outline_of([
    "a | Lolla: Iron Owls | 7pm | moved to March 30 at 8pm",
    "a | Lolla: Muse | 8pm | canceled",
    "b | Iron Owls | 7pm",
  ]) == "1+3 30 on, 2 30 canceled"
}

test "a notice that gives only its old date finds its own set" {
  expect outline_of(sets + ["b | Lolla: Iron Owls | 10pm | rescheduled from March 30 | 31"])
    == "1+3 31 on, 2 30 on"
}

test "a set that moves joins the next day's lineup, and no notice there takes it along" {
  rows = sets + ["b | Iron Owls | | moved to March 31", "a | Lolla: Low | 7:30pm | | 31"]
  expect outline_of(rows) == "1+3 31 on, 2 30 on, 4 31 on"
  expect outline_of(rows + ["c | Lolla: Low | 7:30pm | moved to April 1 | 31"])
    == "1+3 31 on, 2 30 on, 4+5 2027-04-01 on"
}

test "a set that its own feed moves takes along a listing under another heading" {
  expect outline_of(["a | Lolla: Low | 6pm | moved to March 31", sets[0], "b | Summer Series: Low"])
    == "1+3 31 on, 2 30 on"
}

test "sets that their own feed moves to one time stay two" {
  moved: List<Text> = [
    "a | Lolla: Iron Owls | 7pm | moved to March 31 at 9pm",
    "a | Lolla: Muse | 8pm | moved to March 31 at 9pm",
  ]
  expect outline_of(moved) == "1 31 on, 2 31 on"
  expect outline_of(moved + ["a | Lolla: Low | 6pm | | 31"]) == "1 31 on, 2 31 on, 3 31 on"
}
