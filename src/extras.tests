// Tries every word that README.md says marks an extra, and every remark that it says marks nothing.
import ./feeds { Feed }
import ./samples
import ./survey

// A title may have a bar in it, so these rows are given as their cells.
fn feed_of(name: Str, rows: [List<Text>]) -> Feed {
  samples.feed_of(name, "title | time=8pm | price | type", rows)
}

// README.md's words, however they're punctuated.
fn extra_words() -> List<Text> {
  words = samples.words_in_readme("Parking") + samples.words_in_readme("Upgrade")
  marks = [("&", "&"), (" ", "-"), ("-", " "), ("&", "+"), (" & ", " 'n' "), ("VIP", "V.I.P.")]
  Set.of(words.flat_map(word => marks.map(mark => word.replace(mark.0, mark.1)))).keys()
}

// Every way to list an extra for Muse that README.md promises, as a title and a type.
fn extras() -> List<(Text, Text)> {
  var found: List<(Text, Text)> = []
  parts = samples.words_in_readme("Upgrade, as the whole of a later part of the title")
  for word in extra_words() {
    for title in ["Muse {word}", "{word}: Muse"] { found.push((title, "")) }
  }

  for word in extra_words() + parts {
    for title in ["Muse - {word}", "Muse: {word}", "Muse ({word})", "Muse [{word}] - Sold Out"] {
      found.push((title, ""))
    }

    found.push(("Muse", word))
  }

  found
}

test "no extra changes a show's count, title, time or price" {
  venue = feed_of("venue", [["Muse", "8pm", "60"]])
  alone = samples.printed_shows([venue])
  for (title, label) in extras() {
    seller =
      feed_of("seller", [[title, "8pm", "10", label], [title.upper_ascii(), "3pm", "10", label]])
    expect samples.printed_shows([venue, seller]) == alone
  }
}

// Writes each show's rows, and then the row and kind of each that's set aside.
fn outcomes_of(titles: [Text]) -> List<Text> {
  found = survey.of([feed_of("venue", titles.map(title => [title]))]).market
  found.shows.map(show => samples.numbers_of(show.listings)).sorted()
    + found.set_aside
      .map(each => "{samples.numbers_of([each.listing])} {each.listing.kind.label}")
      .sorted()
}

table Headline | title: Str {
  muse         | "Muse"
  toured       | "Muse World Tour"
  owls         | "Iron Owls w/ Luna Vega"
  unspelled    | "!!!"
  festival     | "Riverside Festival"
  weekend      | "Riverside Festival - 3-Day Pass"
  parking      | "Muse Parking Pass"
  suites       | "Muse - Suites"
}

data Remarked { headline: Headline, offer: u8?, is_bracketed: Bool }

test "a remark on what's available changes nothing about a listing" (rows: List<Remarked>) {
  offers = extra_words() + ["few", "suites", "GA & VIP tickets", "3-day passes", "day passes"]
  remarked = rows.map(row => {
    offer = offers[Int(row.offer else return copy row.headline.title) % offers.size]
    remark = if row.is_bracketed { "({offer} available)" } else { "- {offer} AVAILABLE!" }
    "{row.headline.title} {remark}"
  })

  expect outcomes_of(remarked) == outcomes_of(rows.map(row => copy row.headline.title))
}

// What becomes of a listing, beside another feed's that has no remark.
fn fate_beside(title: Str, plain: Str) -> List<Text> {
  found = survey.of([feed_of("a", [[title]]), feed_of("b", [[plain]])]).market
  found.shows.map(
    show => "{show.status.name} {show.listings.map(each => each.kind.name).join("+")}"
  ) + found.set_aside.map(each => copy each.listing.kind.label)
}

// Every remark that README.md says marks nothing, as it would follow a title.
fn harmless_remarks() -> List<Text> {
  var found = extra_words().flat_map(word => ["({word} sold out)", "[{word} SOLD OUT!]"])
  caveats: List<Text> = [
    "parking not included",
    "Does Not Include Parking",
    "no admission under 18",
  ]
  notices = ["support", "Support Act", "opener", "the opening act"].flat_map(act => [
    "{act} canceled",
    "{act} CANCELLED",
    "{act} is postponed",
    "canceled {act}",
  ])
  for remark in caveats + notices { found.extend(["({remark})", "- {remark}", "| {remark}"]) }
  found + caveats + ["(sold out)", "(3-day passes sold out)", "(VIP sold out) (opener canceled)"]
}

test "a harmless remark leaves a listing's kind, its show and its status as they were" {
  plain = each(Headline.all).title
  for title in ["{plain}", "CANCELED: {plain}", "{plain} VIP Package"] {
    expected = fate_beside(title, plain)
    for remark in harmless_remarks() {
      // Words that run on from a name with no letters, or from "Suites", would be part of it.
      if remark.bytes[0].is_letter() and plain is "!!!" | "Muse - Suites" { continue }
      expect (remark, fate_beside("{title} {remark}", plain)) == (remark, expected)
    }
  }
}

test "words that only look like a harmless remark still mark the listing" {
  upgrade = each(
    "Muse - VIP sold out",
    "(VIP sold out) Muse",
    "Muse (VIP) sold out",
    "Muse (VIP - sold out)",
    "Muse (no admission)",
    "Muse (does not include admission)",
  )
  expect fate_beside(upgrade, "Muse") == ["on concert", "upgrade"]
  canceled = each("Muse (show and support canceled)", "Muse (canceled - was sold out)")
  expect fate_beside(canceled, "Muse") == ["canceled concert+concert"]
}

test "a performance that has sold out is still the early or the late one" {
  expect outcomes_of(["Muse (Early Show Sold Out)", "Muse (Late Show Sold Out)"]) == ["1", "2"]
}
