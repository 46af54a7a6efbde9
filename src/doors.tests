import ./samples

// Writes the time that each listing ends up with. Their order mustn't matter.
fn times_of(rows: [Text]) -> Text {
  var forward = samples.night_of(rows), backward = samples.night_of(rows).reversed()
  settle(edit forward)
  settle(edit backward)
  expect forward == backward.reversed()
  forward.map(listing => listing.start.map(start => when.clock_text(start)) else "-").join(" ")
}

const both = "v | Muse | Doors 6pm / Show 8pm"
const doors_only = "v | Muse | Doors 6pm"

test "only the very time of another's doors takes its show time" {
  expect times_of([both, "a | Muse | 6pm", "b | Muse | 6:01pm", "c | Muse"])
    == "20:00 20:00 18:01 -"
  expect times_of([both, "a | Muse | Doors 6pm", "b | Muse | 7pm"]) == "20:00 20:00 19:00"
  expect times_of(["v | Muse | Doors 5pm / Show 9pm", "a | Muse | 5pm"]) == "21:00 21:00"
}

test "the doors alone take the first show time within three hours" {
  expect times_of([doors_only, "a | Muse | 9pm"]) == "21:00 21:00"
  expect times_of([doors_only, "a | Muse | 9:01pm"]) == "18:00 21:01"
  expect times_of([doors_only, "a | Muse | 5:30pm"]) == "18:00 17:30"
  expect times_of([doors_only, "a | Muse | 9pm", "b | Muse | 7pm"]) == "19:00 21:00 19:00"
  expect times_of([doors_only, "a | Muse | 6pm", "b | Muse | 8pm"]) == "18:00 18:00 20:00"
  expect times_of(["v | Muse | Doors 10pm", "a | Muse | midnight"]) == "00:00 00:00"
}

test "another listing's doors aren't a show time" {
  expect times_of([doors_only, "a | Muse | Doors 8pm"]) == "18:00 20:00"
  expect times_of([both, "a | Muse | 6pm", "b | Muse | Doors 5pm"]) == "20:00 20:00 20:00"
  expect times_of([both, "a | Muse | 6pm", "b | Muse | Doors 4pm"]) == "20:00 20:00 16:00"
}

test "another bill, another venue and an extra give no show time" {
  other = each("a | Iron Owls | 8pm", "a | Muse | 8pm | Antone's", "a | Muse Parking | 8pm")
  expect times_of([doors_only, other, "b | Muse | | TBA"]) == "18:00 20:00 -"
}

test "what one feed lists separately stays apart" {
  expect times_of([doors_only, "v | Muse | 8pm", "a | Muse | 9pm"]) == "18:00 20:00 21:00"
  expect times_of([both, "v | Muse | 6pm"]) == "20:00 18:00"
  expect times_of([both, "a | Muse | 6pm", "a | Muse | 8:30pm", "b | Muse | 6pm"])
    == "20:00 18:00 20:30 18:00"
  expect times_of([doors_only, "v | Muse | Doors 8pm", "a | Muse | 9pm"]) == "18:00 21:00 21:00"
}

test "one feed's doors are settled wherever that joins nothing" {
  expect times_of([doors_only, "v | Muse | 7pm"]) == "19:00 19:00"
  expect times_of([doors_only, "v | Muse | Doors 8:30pm", "a | Muse | 8pm", "a | Muse | 10:30pm"])
    == "20:00 22:30 20:00 22:30"
}

test "an early and a late show keep their order, even with the same doors" {
  (early, late) = ("a | Muse (Early Show)", "b | Muse (Late Show)")
  expect times_of(["{early} | 6pm", "{late} | Doors 6pm / Show 8pm", "c | Muse | 6pm"])
    == "18:00 20:00 18:00"
  expect times_of(["{early} | Doors 6pm", "{late} | 8pm", "c | Muse | 8pm"]) == "18:00 20:00 20:00"
  expect times_of([
    "{early} | Doors 7pm",
    "{late} | Doors 7pm",
    "c | Muse | 8pm",
    "c | Muse | 10pm",
  ]) == "20:00 22:00 20:00 22:00"
}

test "a show that gives both its times isn't the doors of the next" {
  expect times_of([both, "a | Muse | Doors 8pm / Show 10pm", "b | Muse | 6pm"])
    == "20:00 22:00 20:00"
}
