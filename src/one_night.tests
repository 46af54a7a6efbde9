import ./correction_file
import ./feeds { Feed }
import ./market { Market }
import ./survey

// Bars stand for line breaks. Each fix is a name, what it stands for and a day of March. Each
// listing is a feed of its own, with a venue and a day, and then any new day, time, title and city.
fn market_of(fixes: Str, listings: Str) -> Market {
  rows = fixes.split('|').map(fix => {
    (both, day) = fix.cut_last(',')
    "venue,{both},{date_of(day else "")}\n"
  })

  given = listings.split('|').map(listing => {
    cells = listing.split(',').list()
    dates = "{date_of(cells[1])},{date_of(cells.get(2) else "")}"
    rest = "{cells.get(3) else "8pm"},{cells.get(4) else "Muse"},{cells.get(5) else "Austin"}"
    Feed { name: listing, text: "venue,date,new date,time,title,city\n{cells[0]},{dates},{rest}" }
  })

  survey.of(given, correction_file.read("kind,name,for,night\n{rows.join("")}")).market
}

fn date_of(day: Str) -> Text {
  if day.is_empty() { "" } else { "2027-03-{day.pad_start(2, '0')}" }
}

// Writes the day, venue and number of listings of each show that's counted.
fn shows_after(fixes: Str, listings: Str) -> Text {
  market_of(fixes, listings).shows
    .filter(show => show.status == :on)
    .map(show => "{show.night().day} {show.venue() else "?"} x{show.listings.size}")
    .join(", ")
}

test "a row for a show's old night doesn't rename it, or part it from its notice" {
  expect shows_after("Mohawk,Emo's,5", "Mohawk,5|Mohawk,5,9") == "9 Mohawk x2"
  expect shows_after("Mohawk,Emo's,5", "Mohawk,5|Mohawk Austin,5,9") == "9 Mohawk x2"
  expect shows_after("Mohawk,Emo's,5", "Mohawk,5|Mohawk,5,2") == "2 Mohawk x2"
  expect shows_after("Mohawk,Emo's,5", "Mohawk,2|Mohawk,2,5|Mohawk,5,9") == "9 Mohawk x3"
}

test "a row for a show's new night corrects its stale listings too" {
  expect shows_after("Mohawk,Emo's,9", "Mohawk,5|Mohawk,5,9|Emo's,9") == "9 Emo's x3"
  expect shows_after("Mohawk,Emo's,5|Mohawk,Parish,9", "Mohawk,5|Mohawk,5,9") == "9 Parish x2"
}

test "a row for one night starts from the name that the feed wrote" {
  expect shows_after("Annex,Mohawk,|Annex,Emo's,5", "Annex,5|Mohawk,5|Annex,6")
    == "5 Emo's x1, 5 Mohawk x1, 6 Mohawk x1"
  expect shows_after("TBA,Emo's,5", "TBA,5|TBA,6") == "5 Emo's x1, 6 ? x1"
}

test "a cancellation reaches the show at its corrected venue" {
  expect shows_after("Mohawk,Emo's,5", "Mohawk,5,,8pm,Muse CANCELED|Emo's,5") == ""
}

test "a row for one night joins no early and late performance" {
  expect shows_after("Mohawk,Emo's,5", "Mohawk,5,,7pm|Emo's,5,,10pm|Mohawk,5,,")
    == "5 Emo's x1, 5 Emo's x1"
}

test "a plain Portland goes by its venue on that night" {
  (stale, fresh) = each(("Portland", "Portland OR"), ("Portland OR", "Portland"))
  listings = "Mohawk,5,,8pm,Muse,{stale}|Emo's,5,,8pm,Muse,{fresh}|Aura,6,,8pm,Ye,Portland ME"
  expect shows_after("Mohawk,Emo's,5", listings) == "5 Emo's x2, 6 Aura x1"
}

test "a row for the old night doesn't part a plain Portland from its notice" {
  listings =
    "Mohawk,5,,8pm,Muse,Portland|Mohawk,5,9,8pm,Muse,Portland OR|Aura,6,,8pm,Ye,Portland ME"
  expect shows_after("Mohawk,Emo's,5", listings) == "6 Aura x1, 9 Mohawk x2"
}

test "a notice finds its show by that night's name, and keeps its own venue" {
  day = each(2, 9)
  expect shows_after("Mohawk,Emo's,5", "Mohawk,5|Emo's,5,{day}") == "{day} Emo's x2"
  expect shows_after("Mohawk,Emo's,5", "Emo's,5|Mohawk,5,{day}") == "{day} Mohawk x2"
  expect shows_after("Mohawk,Emo's,5", "Emo's,5|Mohawk,5|Mohawk,5,{day}") == "{day} Mohawk x3"
  expect shows_after("Mohawk,Emo's,6", "Mohawk,5|Emo's,5,{day}").contains("5 Mohawk x1")
}

test "a listing that has gone after a notice goes on with it" {
  expect shows_after("Mohawk,Emo's,5", "Mohawk,5|Emo's,5,9|Emo's,9,12") == "12 Emo's x3"
  expect shows_after("Mohawk,Emo's,5|Emo's,Parish,9", "Mohawk,5|Emo's,5,9") == "9 Parish x2"
  expect shows_after("Mohawk,Emo's,9", "Mohawk,5|Mohawk,5,9|Emo's,9,12") == "12 Emo's x3"
}

test "a listing that has gone after a notice has no vote on the venue" {
  stale = "Mohawk,5|Mohawk,5,,7:30pm"
  fresh = "Emo's Austin,5,9|Emo's,9|Emo's,9,,7:30pm"
  expect shows_after("Mohawk,Emo's,5", "{stale}|{fresh}") == "9 Emo's x5"
}

test "a notice on a corrected night goes by the times, the doors and the bill" {
  fix = "Mohawk,Emo's,5"
  expect shows_after(fix, "Mohawk,5,,7pm|Mohawk,5,,10pm|Emo's,5,9,10pm") == "5 Emo's x1, 9 Emo's x2"
  expect shows_after(fix, "Mohawk,5,,7pm|Mohawk,5,,10pm|Emo's,5,9,") == "9 Emo's x1, 9 Emo's x1"
  expect shows_after(fix, "Mohawk,5,,6pm|Emo's,5,9,Doors 6pm / Show 8pm") == "9 Emo's x2"
  expect shows_after(fix, "Mohawk,5,,7pm|Emo's,5,,7pm,Muse (moved to March 5 at 10pm)")
    == "5 Emo's x2"
  expect shows_after(fix, "Mohawk,5,,8pm,Ye|Emo's,5,9,8pm,Muse w/ Ye") == "9 Emo's x2"
  expect shows_after(fix, "Mohawk,5,,8pm,Iron Owls|Emo's,5,9") == "5 Emo's x1, 9 Emo's x1"
}

test "a listing takes the venue of its own place's notice, unless it has none" {
  other = each("Antone's", "Parish")
  listings = "Mohawk,5|Emo's,5,9|{other},5,9|TBA,5"
  expect shows_after("Mohawk,Emo's,5", listings).contains("9 Emo's x2")
}

test "a listing doesn't take the venue of another performance's notice" {
  listings = "Mohawk,5,,11pm|Mohawk,5,9,6pm|Emo's,5,9,"
  expect shows_after("Mohawk,Emo's,5", listings) == "9 Mohawk x1, 9 Emo's x2"
}

test "a notice with no time takes a second set along, and then votes on neither's venue" {
  listings = "The Parish,5,,11pm|Parish,5,9,|Trees,5,,6pm"
  expect shows_after("Trees,Parish,6", listings) == "5 Trees x1, 9 Parish x2"
  expect shows_after("Trees,Parish,5", listings) == "9 Parish x1, 9 The Parish x1"
}

test "a listing that arrives can change which set another fits, and so the venue's spelling" {
  sets = "Trees,9,,6pm,Muse (Early Show)|The Trees,9,,6pm,Muse (Late Show)"
  listings = "{sets}|Trees,5,9,7pm|Trees,9,,7pm|Annex,5,,7pm,Muse (Late Show)"
  expect shows_after("Annex,Trees,6", listings) == "5 Annex x1, 9 Trees x1, 9 The Trees x1"
  expect shows_after("Annex,Trees,5", listings) == "9 Trees x1, 9 Trees x4"
}
