import ./samples

// Writes each show's rows, and then the undecided ones after a question mark.
fn split_of(rows: [Text]) -> Text {
  found = split(samples.night_of(rows))
  shows = found.shows.map(show => samples.numbers_of(show.listings)).sorted().join(" ")
  if found.undecided.is_empty() { shows } else { "{shows} ?{samples.numbers_of(found.undecided)}" }
}

test "the doors, the music and no time at all are one show" {
  expect split_of(["a | Muse | 19:00", "b | Muse | 20:30", "c | Muse"]) == "1+2+3"
}

test "a listing without a time joins neither the early nor the late show, and adds none" {
  expect split_of(["c | Muse", "a | Muse | 19:00", "b | Muse | 22:00"]) == "2 3 ?1"
  expect split_of(["c | Muse", "a | Muse (Early Show)", "b | Muse (Late Show)"]) == "2 3 ?1"
}

test "a time between two shows doesn't chain them" {
  expect split_of(["a | Muse | 19:00", "b | Muse | 20:00", "c | Muse | 21:00"]) == "1+2 3"
}

test "a minute past the limit is another show" {
  expect split_of(["a | Muse | 19:00", "b | Muse | 20:31"]) == "1 2"
}

test "a feed that lists two times means two shows, and the others go to the nearer" {
  expect split_of(["v | Muse | 19:00", "v | Muse | 20:30", "a | Muse | 20:00", "b | Muse | 18:00"])
    == "1+4 2+3"
  expect split_of(["v | Muse | 19:00", "v | Muse | 20:30", "a | Muse | 19:45"]) == "1 2 ?3"
  expect split_of(["v | Muse | 19:00", "v | Muse | 20:00"]) == "1+2"
}

test "a feed that lists both performances sets them out, before another's row can join the wrong one" {
  both: List<Text> = ["v | Muse | 19:00", "v | Muse | 20:30"]
  expect split_of(both + ["a | Muse (Late Show) | 20:30"]) == "1 2+3"
  expect split_of(both + ["a | Luna Vega | 19:00", "a | Muse w/ Luna Vega | 20:30"]) == "1+3 2+4"
  expect split_of(both + ["a | Muse | 20:30", "a | Muse | 22:00"]) == "1 2+3 4"
}

test "a support act's own time isn't a second performance" {
  expect split_of(["v | Luna Vega | 19:00", "v | Muse w/ Luna Vega | 20:30"]) == "1+2"
}

test "the words early and late keep shows apart, and stand in for a time" {
  expect split_of(["a | Muse - Early | 20:00", "b | Muse - Late | 21:00"]) == "1 2"
  expect split_of(["a | Muse | 20:00", "a | Muse | 21:30", "b | Muse - Late", "c | Muse - Early"])
    == "1+4 2+3"
  expect split_of(["a | Muse | 20:00", "b | Muse (Matinee)"]) == "1 2"
}

test "a listing without a venue doesn't join two venues" {
  expect split_of([
    "a | Jam | 20:00 | Mohawk",
    "a | Jam | 20:00 | Antone's",
    "b | Jam | 20:00 | TBA",
  ]) == "1 2 ?3"
}

test "a show starts when most say, or else at the later time" {
  tied = split(samples.night_of(["a | Muse | 19:00", "b | Muse | 20:00"]))
  expect tied.shows[0].start() == 20 * 60
  outvoted = split(samples.night_of(["a | Muse | 19:00", "b | Muse | 20:00", "c | Muse | 19:00"]))
  expect outvoted.shows[0].start() == 19 * 60
}

fn statuses_of(rows: [Text]) -> Text {
  split(samples.night_of(rows)).shows.map(show => show.status.name).join(" ")
}

test "one feed's notice calls a show off, though the others still sell it" {
  expect statuses_of(["a | Muse | 20:00", "b | Muse | 20:00", "c | Muse - CANCELLED"]) == "canceled"
  expect statuses_of(["a | Summer Series: Muse", "c | Muse (postponed)"]) == "postponed"
  expect statuses_of(["a | Muse (canceled)", "c | Muse (postponed)"]) == "canceled"
}

test "a notice calls off only the performances that it could mean" {
  (early, late) = ("a | Muse | 19:00", "a | Muse | 22:00")
  expect statuses_of([early, late, "b | CANCELED Muse | 22:00"]) == "on canceled"
  expect statuses_of([early, late, "b | CANCELED Muse (Late Show)"]) == "on canceled"
  expect statuses_of([early, late, "b | CANCELED Muse"]) == "canceled canceled"
}

test "a support act that drops out doesn't cancel the show" {
  expect statuses_of(["a | Muse with Luna Vega", "b | Luna Vega - CANCELED"]) == "on"
}

test "nor does one that's billed in brackets, or after a tour's name" {
  billed = each("Muse (w/ Luna Vega)", "Muse World Tour with Luna Vega")
  expect statuses_of(["a | {billed}", "b | Luna Vega - CANCELED"]) == "on"
}

test "nor does it cancel a performance whose own listings don't say that it's the support act" {
  performances: List<Text> = ["v | Muse | 19:00", "v | Muse | 22:00", "a | Muse w/ Luna Vega"]
  expect statuses_of(performances + ["b | Luna Vega - CANCELED"]) == "on on"
  expect statuses_of(performances + ["b | Luna Vega - CANCELED | 22:00"]) == "on on"
}

test "a support act can still cancel a show of its own" {
  own = each("Luna Vega", "Luna Vega w/ Muse")
  expect statuses_of([
    "v | Muse w/ Luna Vega | 19:00",
    "v | {own} | 23:00",
    "b | Luna Vega - CANCELED",
  ]) == "on canceled"
}

test "performances that only their titles tell apart stay apart" {
  (early, late) = each(
    ("Muse (7 p.m.)", "Muse (10 p.m.)"),
    ("Muse - 7pm Set", "Muse - 10pm Set"),
    ("Muse - Set 1", "Muse - Set 2"),
    ("John Early (Early Show)", "John Early (Late Show)"),
  )
  expect split_of(["v | {early}", "v | {late}"]) == "1 2"
}

test "a title that only looks marked adds no second show" {
  expect split_of(["a | Muse: Never Too Late", "b | Muse | 19:00"]) == "1+2"
  expect split_of(["a | Jane Early", "b | Jane Early | 22:00"]) == "1+2"
  expect split_of(["a | Muse (Early/Late Show)", "b | Muse (Early Show)"]) == "1+2"
}
