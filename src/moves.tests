import ./samples

// Writes each show's day, time and status, and how many listings it has.
fn calendar_of(rows: [Text]) -> Text {
  samples.shows_of("feed | title | date | time | new date | old date", rows)
    .map(show => {
      "{samples.day_of(show)} {samples.time_of(show)} {show.status.name} x{show.listings.size}"
    })
    .join(", ")
}

test "stale listings follow a show, however the move is announced" {
  notice = each(
    "b | Muse | 05 | 20:00 | 19",
    "b | Muse | 19 | 20:00 |    | 05",
    "b | Muse - POSTPONED to March 19 | 05 | 20:00",
    "b | Muse (rescheduled from March 5) | 19",
    "b | Luna Vega | 05 | | 19",
  )
  expect calendar_of(["a | Muse w/ Luna Vega | 05 | 20:00", notice, "c | Muse | 19 | 20:00"])
    == "19 20:00 on x3"
}

test "a listing that only knows that the old date is off goes too" {
  expect calendar_of(["a | Muse {each("POSTPONED", "CANCELED")} | 05", "b | Muse | 19 | | | 05"])
    == "19 - on x2"
}

test "a show that's canceled on its new date stays canceled" {
  expect calendar_of(["a | Muse | 05", "b | Muse CANCELED | 19 | | | 05"]) == "19 - canceled x2"
}

test "only the performance that moved is moved" {
  (early, late) = ("a | Muse | 05 | 19:00", "a | Muse | 05 | 22:00")
  expect calendar_of([early, late, "b | Muse | 05 | 22:00 | 19"]) == "5 19:00 on x1, 19 22:00 on x2"
  expect calendar_of([early, "a | Muse | 19 | 22:00 | | 05"]) == "5 19:00 on x1, 19 22:00 on x1"
}

test "the early performance stays when the late one moves, though they're only 90 minutes apart" {
  (early, late) = ("a | Muse | 05 | 19:00", "a | Muse | 05 | 20:30")
  expect calendar_of([early, late, "b | Muse | 05 | 20:30 | 19"]) == "5 19:00 on x1, 19 20:30 on x2"
  expect calendar_of([early, late, "b | Muse | 05 | 20:30 | 05 22:00"])
    == "5 19:00 on x1, 5 22:00 on x2"
}

test "two performances may move in opposite directions, and no listing is left behind" {
  notices: List<Text> = ["b | Muse | 05 | 19:00 | 02", "b | Muse | 05 | 20:30 | 19"]
  expect calendar_of(notices + ["a | Muse | 05 | 19:00"]) == "2 19:00 on x2, 19 20:30 on x1"
  expect calendar_of(notices + ["a | Muse | 05"]) == "2 19:00 on x1, 19 20:30 on x2"
}

test "when a whole night moves, its early and late shows stay apart" {
  expect calendar_of(["a | Muse | 05 | 19:00", "a | Muse | 05 | 22:00", "b | Muse | 05 | | 19"])
    == "19 19:00 on x1, 19 22:00 on x1"
}

test "a late show that has left doesn't take the early one along, though only notices name it" {
  expect calendar_of([
    "a | Muse | 05 | 19:00",
    "b | Muse | 05 | 22:00 | 19",
    "c | Muse | 19 | 22:00 | | 05",
  ]) == "5 19:00 on x1, 19 22:00 on x2"
  expect calendar_of([
    "a | Muse | 05 | 19:00",
    "b | Muse | 05 | 19:00 | 12",
    "b | Muse | 05 | 20:30 | 19",
  ]) == "12 19:00 on x2, 19 20:30 on x1"
}

test "a listing without a time follows an early and a late show, and still joins neither" {
  notices: List<Text> = ["b | Muse | 05 | 19:00 | 19", "b | Muse | 05 | 22:00 | 19"]
  expect calendar_of(notices + ["c | Muse | 05"]) == "19 19:00 on x1, 19 22:00 on x1"
  expect calendar_of(notices + ["c | Muse | 05", "a | Muse | 05 | 19:00", "a | Muse | 05 | 22:00"])
    == "19 19:00 on x2, 19 22:00 on x2"
}

test "no other feed's notice joins two performances that one feed lists" {
  performances: List<Text> = ["a | Muse | 05 | 19:00", "a | Muse | 05 | 22:00"]
  expect calendar_of(performances + ["b | Muse | 05 | 19:00 | 05 21:30"])
    == "5 21:30 on x2, 5 22:00 on x1"
  expect calendar_of(
    performances + ["b | Muse | 05 | 19:00 | 19 21:00", "c | Muse | 05 | 22:00 | 19"]
  ) == "19 21:00 on x2, 19 22:00 on x2"
}

test "a feed's stale row and its own notice of a new time are one show" {
  expect calendar_of(["a | Muse | 05 | 20:00", "a | Muse | 05 | 20:00 | 05 15:00"])
    == "5 15:00 on x2"
}

test "a show may move to another time" {
  stale = "a | Muse | 05 | 20:00"
  expect calendar_of([stale, "b | Muse | 05 | 20:00 | 19 15:00"]) == "19 15:00 on x2"
  expect calendar_of([stale, "b | Muse | 19 | 15:00 | | 05"]) == "19 15:00 on x2"
  expect calendar_of([stale, "b | Muse | 05 | 20:00 | 05 15:00"]) == "5 15:00 on x2"
}

test "a show that moves twice, or to an earlier date, is still one show" {
  stale = "a | Muse | 05"
  expect calendar_of([stale, "b | Muse | 05 | | 12", "c | Muse | 12 | | 19"]) == "19 - on x3"
  expect calendar_of([stale, "b | Muse | 12 | | | 05", "c | Muse | 19 | | | 05"]) == "19 - on x3"
  expect calendar_of([stale, "b | Muse | 05 | | 02"]) == "2 - on x2"
  expect calendar_of([stale, "b | Muse | 05 | | 19", "c | Muse | 19 | | 12"]) == "12 - on x3"
}

test "a second move of the early show doesn't take the late one along" {
  expect calendar_of([
    "a | Muse | 05 | 22:00",
    "b | Muse | 05 | | 12",
    "c | Muse | 19 | 19:00 | | 05",
    "d | Muse | 05 | 19:00",
  ]) == "12 22:00 on x2, 19 19:00 on x2"
}

test "a second move is for the nearer of two performances that are close together" {
  expect calendar_of([
    "b | Muse | 05 | 19:00 | 12",
    "b | Muse | 05 | 20:30 | 12",
    "c | Muse | 05 | 20:30 | 19",
  ]) == "12 19:00 on x1, 19 20:30 on x2"
}

test "a second move that could be for either show doesn't give both its time" {
  expect calendar_of([
    "b | Muse | 05 | 19:00 | 12",
    "b | Muse | 05 | 22:00 | 12",
    "c | Muse | 05 |       | 19 20:00",
  ]) == "19 20:00 on x2, 19 22:00 on x1"
}

test "a show that's given two new dates is one, though a notice has the time of its doors" {
  (first, second) = each(("6pm", "Doors 6pm / Show 8pm"), ("8pm", "Doors 6pm"))
  (day, other_day) = each((12, 19), (19, 12))
  expect calendar_of(["a | Muse | 05 | {first} | {day}", "b | Muse | 05 | {second} | {other_day}"])
    == "19 20:00 on x2"
}

test "a notice that gives only the doors doesn't make them a show time" {
  expect calendar_of(["a | Muse | 05", "b | Muse | 05 | Doors 6pm | 19", "c | Muse | 19 | 8pm"])
    == "19 20:00 on x3"
}

test "the late show's doors don't take the early show along when it moves" {
  expect calendar_of([
    "a | Muse | 05 | 6pm",
    "a | Muse | 05 | 8pm | 02",
    "b | Muse | 05 | Doors 6pm / Show 8pm",
    "c | Iron Owls | 05 | 9pm | 19",
  ]) == "2 20:00 on x2, 5 18:00 on x1, 19 21:00 on x1"
}

test "feeds that point at each other's dates make one show, on the later" {
  expect calendar_of(["a | Muse | 05 | | 19", "b | Muse | 19 | | 05"]) == "19 - on x2"
}

test "another act, another night and a parking pass move nothing" {
  expect calendar_of(["a | Luna Vega | 05", "a | Muse | 06", "b | Muse | 05 | | 19"])
    == "5 - on x1, 6 - on x1, 19 - on x1"
  expect calendar_of(["a | Muse | 05", "b | Muse - Parking | 05 | | 19"]) == "5 - on x1"
}

// A performance's old and new times are so many steps of two hours after 13:00.
type Step = Int where 0 <= it <= 5
data Shift { from: Step, to: Step }
type Shifts = List<Shift> where it.size <= 4

// What a feed lists for every performance.
type Knows = old_times | new_times | notices | old_time_beside_new

fn hour_of(step: Step) -> Text { "{13 + 2 * step}:00" }

fn row_of(feed: Str, knows: Knows, shift: Shift) -> Text {
  (from, to) = (hour_of(shift.from), hour_of(shift.to))
  match knows {
    :old_times => "{feed} | Muse | 05 | {from}"
    :new_times => "{feed} | Muse | 05 | {to}"
    :notices => "{feed} | Muse | 05 | {from} | 05 {to}"
    :old_time_beside_new => "{feed} | Muse | 05 | {to} | | 05 {from}"
  }
}

test "however one feed moves a night's performances, each ends at its new time with a row from each feed" (
  drawn: Shifts,
  others: [Knows; 2],
) {
  // No two performances were at one time, and no two will be. One that stays has no notice to draw.
  var performances = List<Shift>()
  for shift in drawn {
    is_free = performances.all(other => other.from != shift.from and other.to != shift.to)
    if is_free and shift.from != shift.to { performances.push(shift) }
  }

  announced = each(Knows.notices, :old_time_beside_new)
  rows = performances.flat_map(shift => [
    row_of("v", announced, shift),
    row_of("a", others[0], shift),
    row_of("b", others[1], shift),
  ])
  expect calendar_of(rows)
    == performances.map(shift => "5 {hour_of(shift.to)} on x3").sorted().join(", ")
}

const slipped: List<Text> = ["v | Muse | 05 | 19:00 | 05 21:00", "v | Muse | 05 | 21:00 | 05 23:00"]

test "the notices' own feed may list the old times or the new ones too" {
  first = each("v | Muse | 05 | 19:00", "v | Muse | 05 | 23:00")
  expect calendar_of(slipped + [first, "v | Muse | 05 | 21:00"]) == "5 21:00 on x2, 5 23:00 on x2"
}

test "another feed may repeat just one of the notices, or move a performance on" {
  expect calendar_of(slipped + ["a | Muse | 05 | 19:00 | 05 21:00"])
    == "5 21:00 on x2, 5 23:00 on x1"
  expect calendar_of(slipped + ["a | Muse | 05 | 21:00 | 05 23:00"])
    == "5 21:00 on x1, 5 23:00 on x2"
  expect calendar_of(slipped + ["a | Muse | 05 | 23:00 | 19"]) == "5 21:00 on x1, 19 23:00 on x2"
}

test "a lone row at the time that both performances have had is for the one that has it now" {
  expect calendar_of(slipped + ["a | Muse | 05 | 21:00"]) == "5 21:00 on x2, 5 23:00 on x1"
}

test "a performance may take the time of one that has left for another date" {
  stale: List<Text> = ["a | Muse | 05 | 19:00", "a | Muse | 05 | 21:00", slipped[0]]
  expect calendar_of(stale + ["v | Muse | 05 | 21:00 | 19"]) == "5 21:00 on x2, 19 21:00 on x2"
  expect calendar_of(stale + ["v | Muse | 05 | 21:00 | 02"]) == "2 21:00 on x2, 5 21:00 on x2"
}

test "two performances that slip past each other's times keep their own rows" {
  notices: List<Text> = ["v | Muse | 05 | 19:00 | 05 20:00", "v | Muse | 05 | 20:30 | 05 21:30"]
  expect calendar_of(notices + ["a | Muse | 05 | 20:30"]) == "5 20:00 on x1, 5 21:30 on x2"
  expect calendar_of(notices + ["a | Muse | 05 | 20:00"]) == "5 20:00 on x2, 5 21:30 on x1"
}

test "such notices from two feeds, or from date to date, are one show that moved twice" {
  expect calendar_of([slipped[0], "b | Muse | 05 | 21:00 | 05 23:00", "a | Muse | 05 | 19:00"])
    == "5 23:00 on x3"
  expect calendar_of(["v | Muse | 05 | 20:00 | 06", "v | Muse | 06 | 20:00 | 07"])
    == "7 20:00 on x2"
}

test "two headliners' new dates aren't taken for one show that was put off twice" {
  other = each("Luna Vega", "Luna Vega w/ Muse", "Iron Owls w/ Muse", "Iron Owls w/ Luna Vega")
  performances = ["v | Muse w/ Luna Vega | 05 | 19:00", "v | {other} | 05 | 23:00"]
  (day, other_day) = each((12, 19), (19, 12))
  notices = [
    "a | Muse w/ Luna Vega | 05 | {each("", "19:00")} | {day}",
    "b | {other} | 05 | {each("", "23:00")} | {other_day}",
  ]
  expect calendar_of(performances[..] + notices)
    == ["{day} 19:00 on x2", "{other_day} 23:00 on x2"].sorted().join(", ")
}
