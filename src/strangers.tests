// Checks that a notice reaches its own show, and no other venue's or headliner's.
import ./samples
import ./shows { Show }

fn counted_from(rows: [Text]) -> List<Show> {
  samples.counted_in(samples.market_of("title | time | status | date | venue", rows))
}

fn night_of(show: Show) -> Text { "{samples.day_of(show)} {samples.time_of(show)}" }

// Writes the night and time of each show that's counted.
fn nights_from(rows: [Text]) -> List<Text> {
  counted_from(rows).map(show => night_of(show)).sorted()
}

// The same with each show's title and venue, which a second feed may change.
fn places_from(rows: [Text]) -> List<Text> {
  counted_from(rows)
    .map(show => "{show.title()}, {show.venue() else "-"}, {night_of(show)}")
    .sorted()
}

// What a second feed may say about a show of March 5, as a time, a status and a date. The
// underscore is the show's own time.
const news: List<Text> = [
  "    |                          | 05",
  "    | canceled                 | 05",
  "_   | postponed                | 05",
  "    | moved to April 2         | 05",
  "_   | moved to March 2         | 05",
  "3pm | rescheduled from March 5 | 2027-04-02",
]

test "two venues' shows turn out as each would alone, beside a row that has no venue" {
  (here, there) = each(
    ("St Mary's Church", "St David's Church"),
    ("Red Lion", "Red Rocks"),
    ("Blue Note NYC", "Blue Note Upstairs"),
    ("Mohawk", "Antone's"),
  )
  (time, other_time) = each(("8pm", "8pm"), ("8pm", "9pm"), ("Doors 6pm", "8pm"), ("", ""))
  own: List<Text> = [
    "Messiah | {time} | | 05 | {here}",
    "Messiah | {each(news).replace("_", time)} | {here}",
  ]
  other: List<Text> = ["Messiah | {other_time} | | 05 | {there}"]
  vague = "Messiah | {each("", copy time)} | | 05 | {each("TBA", "")}"
  expect places_from(own + other + [vague]) == (places_from(own) + places_from(other)).sorted()
}

test "a headliner's notice does just what it would alone, whoever shares its support act" {
  (time, doors, other_time) =
    each(("6pm", "5pm", "10pm"), ("10pm", "9pm", "6pm"), ("8pm", "7pm", "6pm"))
  notice = "{each("Muse", "Muse w/ Luna Vega")} | {each(news).replace("_", each(time, doors))}"
  own: List<Text> = ["Muse w/ Luna Vega | {time}", notice]
  other: List<Text> = ["Iron Owls w/ Luna Vega | {other_time}"]

  // These add no show, so they change nothing.
  vague: List<Text> = [
    "Luna Vega | {each("", time, other_time)}",
    "Iron Owls",
    each("Muse", "Muse w/ Luna Vega"),
  ]
  expect nights_from(own + other + vague) == (nights_from(own) + nights_from(other)).sorted()
}

test "nor does it reach a show whose headliner is its support act, or that it supports" {
  notice = "{each("Muse", "Muse w/ Luna Vega")} | {each(news[..4]).replace("_", "6pm")}"
  own: List<Text> = ["Muse w/ Luna Vega | 6pm", "Muse", notice]
  other: List<Text> = ["{each("Luna Vega", "Luna Vega w/ Muse", "Iron Owls w/ Muse")} | 10pm"]
  expect nights_from(own + other) == (nights_from(own) + nights_from(other)).sorted()
}

test "nor does it take another's show for its own, if that's no longer listed" {
  notice = "Muse w/ Luna Vega | {each(news[1..]).replace("_", "")}"
  other: List<Text> = ["Iron Owls w/ Luna Vega | 10pm", "Luna Vega | {each("", "10pm")}"]
  expect nights_from(other + [notice]) == (nights_from(other) + nights_from([notice])).sorted()
}

test "nor does it take another's show by giving that show's time" {
  other: List<Text> = ["Muse w/ Luna Vega | 6pm", "Iron Owls w/ Luna Vega | 10pm", "Luna Vega"]
  notice = "Muse | 10pm | {each("canceled", "moved to April 2")}"
  expect nights_from(other + [notice]) == (nights_from(other) + nights_from([notice])).sorted()
}

test "a headliner's doors are for its own show before another's" {
  expect nights_from([
    "Muse w/ Luna Vega | Doors 6pm",
    "Iron Owls w/ Luna Vega | 7pm",
    "Muse | 9pm",
    "Luna Vega",
    "Muse | | canceled",
  ]) == ["5 19:00"]
}

test "two bills that are one show are called off or moved together, under either name" {
  time = each("8pm", "")
  bills: List<Text> = [
    "Austin Symphony with Yo-Yo Ma | 8pm",
    "Dvorak with Yo-Yo Ma | {time}",
    "Yo-Yo Ma",
  ]
  title = each("Austin Symphony", "Dvorak", "Dvorak with Yo-Yo Ma")
  notice = "{title} | {each(news).replace("_", "8pm")}"

  // If the only time that anyone gives for Dvorak is 3pm, it's not the symphony's show at 8pm.
  is_apart = time == "" and title != "Austin Symphony" and notice.contains("3pm")
  left: List<Text> = if is_apart { ["5 20:00"] } else { [] }
  expect nights_from(bills + [notice]) == (left + nights_from(["{title} | 8pm", notice])).sorted()
}

test "a support act's own new date still moves each show that it's in" {
  expect nights_from([
    "Muse w/ Luna Vega | 6pm",
    "Iron Owls w/ Luna Vega | 10pm",
    "Luna Vega | | moved to April 2",
  ]) == ["2027-04-02 18:00", "2027-04-02 22:00"]
}

test "a notice for one act of a series leaves the next act's show" {
  title = each("Summer Series: _", "_ - Summer Series", "Summer Series (_)")
  (muse, owls) = (title.replace("_", "Muse"), title.replace("_", "Iron Owls"))
  own: List<Text> = [
    "{muse} | 6pm",
    muse,
    "{each(copy muse, "Muse")} | {each(news[..5]).replace("_", "6pm")}",
  ]
  other: List<Text> = ["{owls} | 10pm", "{owls} | | {each("", "moved to April 9")}"]
  expect nights_from(own + other) == (nights_from(own) + nights_from(other)).sorted()
}

test "a notice still reaches both of one act's performances, whatever their titles add" {
  (early, late, notice) = each(
    ("Muse", "Muse - Austin", "Muse - CANCELED due to illness"),
    ("Muse: Drones", "Muse", "Muse: Drones CANCELED"),
    ("Muse - Drones Tour", "Muse - Extra Show", "Muse - Drones Tour CANCELED"),
    ("Muse w/ Luna Vega", "Muse w/ Iron Owls", "Muse w/ Luna Vega CANCELED"),
  )
  expect nights_from(["{early} | 6pm", "{late} | 10pm", notice]).is_empty()
}
