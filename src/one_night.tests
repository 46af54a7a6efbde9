import ./samples

// Each fix is a venue, what it stands for and any day of March, with bars between the fixes. Writes
// the day, venue and number of listings of each show that's counted.
fn shows_after(fixes: Str, rows: [Text]) -> Text {
  lines = fixes.split('|').map(fix => {
    [name, stands_for, day] = fix.split(',').list() else panic("a bad sample")
    "venue,{name},{stands_for},,{if day.is_empty() { "" } else { "2027-03-{day}" }}"
  })

  found =
    samples.market_of("venue | date | new date | time=8pm | title | city", rows, lines.join("|"))
  samples.counted_in(found)
    .map(show => "{samples.day_of(show)} {show.venue() else "?"} x{show.listings.size}")
    .join(", ")
}

test "a row for a show's old night doesn't rename it, or part it from its notice" {
  expect shows_after("Mohawk,Emo's,05", ["Mohawk | 05", "Mohawk | 05 | 09"]) == "9 Mohawk x2"
  expect shows_after("Mohawk,Emo's,05", ["Mohawk | 05", "Mohawk Austin | 05 | 09"]) == "9 Mohawk x2"
  expect shows_after("Mohawk,Emo's,05", ["Mohawk | 05", "Mohawk | 05 | 02"]) == "2 Mohawk x2"
  expect shows_after("Mohawk,Emo's,05", ["Mohawk | 02", "Mohawk | 02 | 05", "Mohawk | 05 | 09"])
    == "9 Mohawk x3"
}

test "a row for a show's new night corrects its stale listings too" {
  expect shows_after("Mohawk,Emo's,09", ["Mohawk | 05", "Mohawk | 05 | 09", "Emo's | 09"])
    == "9 Emo's x3"
  expect shows_after("Mohawk,Emo's,05|Mohawk,Parish,09", ["Mohawk | 05", "Mohawk | 05 | 09"])
    == "9 Parish x2"
}

test "a row for one night starts from the name that the feed wrote" {
  expect shows_after("Annex,Mohawk,|Annex,Emo's,05", ["Annex | 05", "Mohawk | 05", "Annex | 06"])
    == "5 Emo's x1, 5 Mohawk x1, 6 Mohawk x1"
  expect shows_after("TBA,Emo's,05", ["TBA | 05", "TBA | 06"]) == "5 Emo's x1, 6 ? x1"
}

test "a cancellation reaches the show at its corrected venue" {
  expect shows_after("Mohawk,Emo's,05", ["Mohawk | 05 | | 8pm | Muse CANCELED", "Emo's | 05"]) == ""
}

test "a row for one night joins no early and late performance" {
  expect shows_after("Mohawk,Emo's,05", [
    "Mohawk | 05 | | 7pm",
    "Emo's | 05 | | 10pm",
    "Mohawk | 05 | |",
  ]) == "5 Emo's x1, 5 Emo's x1"
}

test "a plain Portland goes by its venue on that night" {
  (stale, fresh) = each(("Portland", "Portland OR"), ("Portland OR", "Portland"))
  rows: List<Text> = [
    "Mohawk | 05 | | 8pm | Muse | {stale}",
    "Emo's | 05 | | 8pm | Muse | {fresh}",
    "Aura | 06 | | 8pm | Ye | Portland ME",
  ]
  expect shows_after("Mohawk,Emo's,05", rows) == "5 Emo's x2, 6 Aura x1"
}

test "a row for the old night doesn't part a plain Portland from its notice" {
  rows: List<Text> = [
    "Mohawk | 05 | | 8pm | Muse | Portland",
    "Mohawk | 05 | 09 | 8pm | Muse | Portland OR",
    "Aura | 06 | | 8pm | Ye | Portland ME",
  ]
  expect shows_after("Mohawk,Emo's,05", rows) == "6 Aura x1, 9 Mohawk x2"
}

test "a notice finds its show by that night's name, and keeps its own venue" {
  day = each(2, 9)
  expect shows_after("Mohawk,Emo's,05", ["Mohawk | 05", "Emo's | 05 | 0{day}"]) == "{day} Emo's x2"
  expect shows_after("Mohawk,Emo's,05", ["Emo's | 05", "Mohawk | 05 | 0{day}"]) == "{day} Mohawk x2"
  expect shows_after("Mohawk,Emo's,05", ["Emo's | 05", "Mohawk | 05", "Mohawk | 05 | 0{day}"])
    == "{day} Mohawk x3"
  expect shows_after("Mohawk,Emo's,06", ["Mohawk | 05", "Emo's | 05 | 0{day}"])
    .contains("5 Mohawk x1")
}

test "a listing that has gone after a notice goes on with it" {
  expect shows_after("Mohawk,Emo's,05", ["Mohawk | 05", "Emo's | 05 | 09", "Emo's | 09 | 12"])
    == "12 Emo's x3"
  expect shows_after("Mohawk,Emo's,05|Emo's,Parish,09", ["Mohawk | 05", "Emo's | 05 | 09"])
    == "9 Parish x2"
  expect shows_after("Mohawk,Emo's,09", ["Mohawk | 05", "Mohawk | 05 | 09", "Emo's | 09 | 12"])
    == "12 Emo's x3"
}

test "a listing that has gone after a notice has no vote on the venue" {
  stale: List<Text> = ["Mohawk | 05", "Mohawk | 05 | | 7:30pm"]
  fresh: List<Text> = ["Emo's Austin | 05 | 09", "Emo's | 09", "Emo's | 09 | | 7:30pm"]
  expect shows_after("Mohawk,Emo's,05", stale + fresh) == "9 Emo's x5"
}

test "a notice on a corrected night goes by the times, the doors and the bill" {
  fix = "Mohawk,Emo's,05"
  expect shows_after(fix, ["Mohawk | 05 | | 7pm", "Mohawk | 05 | | 10pm", "Emo's | 05 | 09 | 10pm"])
    == "5 Emo's x1, 9 Emo's x2"
  expect shows_after(fix, ["Mohawk | 05 | | 7pm", "Mohawk | 05 | | 10pm", "Emo's | 05 | 09 |"])
    == "9 Emo's x1, 9 Emo's x1"
  expect shows_after(fix, ["Mohawk | 05 | | 6pm", "Emo's | 05 | 09 | Doors 6pm / Show 8pm"])
    == "9 Emo's x2"
  expect shows_after(fix, [
    "Mohawk | 05 | | 7pm",
    "Emo's | 05 | | 7pm | Muse (moved to March 5 at 10pm)",
  ]) == "5 Emo's x2"
  expect shows_after(fix, ["Mohawk | 05 | | 8pm | Ye", "Emo's | 05 | 09 | 8pm | Muse w/ Ye"])
    == "9 Emo's x2"
  expect shows_after(fix, ["Mohawk | 05 | | 8pm | Iron Owls", "Emo's | 05 | 09"])
    == "5 Emo's x1, 9 Emo's x1"
}

test "a listing takes the venue of its own place's notice, unless it has none" {
  other = each("Antone's", "Parish")
  rows: List<Text> = ["Mohawk | 05", "Emo's | 05 | 09", "{other} | 05 | 09", "TBA | 05"]
  expect shows_after("Mohawk,Emo's,05", rows).contains("9 Emo's x2")
}

test "a listing doesn't take the venue of another performance's notice" {
  rows: List<Text> = ["Mohawk | 05 | | 11pm", "Mohawk | 05 | 09 | 6pm", "Emo's | 05 | 09 |"]
  expect shows_after("Mohawk,Emo's,05", rows) == "9 Mohawk x1, 9 Emo's x2"
}

test "a notice with no time takes a second performance along, and then votes on neither's venue" {
  rows: List<Text> = ["The Parish | 05 | | 11pm", "Parish | 05 | 09 |", "Trees | 05 | | 6pm"]
  expect shows_after("Trees,Parish,06", rows) == "5 Trees x1, 9 Parish x2"
  expect shows_after("Trees,Parish,05", rows) == "9 Parish x1, 9 The Parish x1"
}

test "a listing that arrives can change which performance another fits, and so the venue's spelling" {
  performances: List<Text> = [
    "Trees | 09 | | 6pm | Muse (Early Show)",
    "The Trees | 09 | | 6pm | Muse (Late Show)",
  ]
  rows = performances
    + ["Trees | 05 | 09 | 7pm", "Trees | 09 | | 7pm", "Annex | 05 | | 7pm | Muse (Late Show)"]
  expect shows_after("Annex,Trees,06", rows) == "5 Annex x1, 9 Trees x1, 9 The Trees x1"
  expect shows_after("Annex,Trees,05", rows) == "9 Trees x1, 9 Trees x4"
}
