// Checks which of a festival's days and concerts are counted, from the feeds' rows.
import ./samples

fn outline_of(rows: [Text]) -> Text {
  samples.outline_of("title | time | status | venue=Zilker Park", rows)
}

// How a title sets off a later part, which stands for the underscore.
table Layout  | text: Str {
  dash        | " - _"
  colon       | ": _"
  brackets    | " (_)"
  comma       | ", _"
  none_at_all | " _"
}

fn Layout.of(self, part: Str) -> Text { @text.replace("_", part) }

table News    | word: Str     | rest: Str {
  canceled    | "CANCELED"    | ""
  cancelled   | "cancelled"   | ""
  postponed   | "Postponed"   | ""
  put_off     | "postponed"   | " - new date April 2"
  rescheduled | "Rescheduled" | " (new date April 2)"
}

table Addition | text: Str {
  weather      | "due to weather"
  storms       | "Because of wind, rain & floods at the site"
  illness      | "due to Muse's illness"
  indefinitely | "indefinitely"
  further      | "until further notice"
}

// The festival as a feed lists it, and as its notice names it.
table Called | listed: Str                | named: Str {
  festival   | "Austin Blues Festival"    | "Austin Blues Festival"
  fest       | "Riverside Fest 2027"      | "Riverside Fest"
  pass       | "Lollapalooza Friday Pass" | "Lollapalooza"
}

test "a notice does just what it would without its reason, or other words that name no act" (
  called: Called,
  news: News,
  addition: Addition,
  layout: Layout,
  inner: Layout,
  is_event: Bool,
  has_concert: Bool,
) {
  // Only a part of its own is told from the name of a festival that isn't called one.
  outer = if called == :pass and layout is :comma | :none_at_all { Layout.dash } else { layout }
  var listed: List<Text> = [called.listed]
  concert = "{called.named}: Muse"
  if has_concert { listed.push("{concert} | 8pm") }

  word = "{if is_event { "Event " } else { "" }}{news.word}"
  plain = "{called.named}{outer.of(news.word)}{news.rest}"
  wordy = "{called.named}{outer.of("{word}{inner.of(addition.text)}")}{news.rest}"
  expect (wordy, outline_of(listed + [wordy])) == (wordy, outline_of(listed + [plain]))
}

test "a festival is the same whether it's rain or shine" (layout: Layout, news: News) {
  (plain, status) = ("Riverside Fest", "{news.word}{news.rest}")
  wordy = "{plain}{layout.of("Rain or Shine")}"
  (listed, notice) = each((plain, wordy[..]), (wordy[..], plain))
  expect outline_of([listed, "{notice} | | {status}"])
    == outline_of([plain, "{plain} | | {status}"])
}

test "a notice for one act at a festival is for that act alone, whatever it adds" (
  addition: Addition,
  inner: Layout,
) {
  notice = "Riverside Fest: Iron Owls - Canceled{inner.of(addition.text)}"
  other = each("Riverside Fest", "Riverside Fest: Muse")
  expect outline_of([other, "Riverside Fest: Iron Owls | 8pm", notice]) == "1 5 on, 2+3 5 canceled"
}

test "a title may give just the reason for its status" {
  expect outline_of(["Riverside Fest", "Riverside Fest (due to weather) | | canceled"])
    == "1+2 5 canceled"
}

table Word | text: Str | respelled: Str {
  zilker   | "Zilker"  | "ZILKR"
  park     | "Park"    | "park"
  stage    | "Stage"   | "the Stage"
  theater  | "Theater" | "Theatre"
  hall     | "Hall"    | "Hall"
}

type Words = List<Word> where 1 <= it.size <= 3

fn venue_of(words: [Word], is_respelled: Bool) -> Text {
  Set.of(words).keys().map(word => if is_respelled { word.respelled } else { word.text }).join(" ")
}

fn is_counted(day: Str, grounds: Str, concert: Str, venue: Str) -> Bool {
  outline_of(["{day} | | | {grounds}", "{concert} | 8pm | | {venue}"]).starts_with("1 5 on")
}

test "a day gives way to another's concert just if one venue has all of the other's words" (
  grounds: Words,
  venue: Words,
  is_respelled: Bool,
) {
  day = each("Riverside Fest", "Lollapalooza Friday Pass")
  concert = each("Muse", "Blues Fest: Muse", "Riverside Ramblers")
  is_within = grounds.all(word => venue.has(word)) or venue.all(word => grounds.has(word))
  expect is_counted(day, venue_of(grounds, false), concert, venue_of(venue, is_respelled))
    == not is_within
}

test "a day gives way to a concert that names it, if their venues are alike at all" {
  (day, name) = each(
    ("Winnipeg Folk Festival", "Winnipeg Folk Festival"),
    ("Winnipeg Folk Music Festival 2027 - Friday Pass", "the Winipeg Folk Fest"),
    ("Lollapalooza Friday Pass", "Lollapalooza"),
  )
  concert = each("_: Muse", "Muse at _", "_ presents Muse", "Muse (_ Aftershow)").replace("_", name)
  expect not is_counted(day, "Birds Hill Park", concert, "Park Theatre")
  expect is_counted(day, "Birds Hill Park", concert, "Mohawk")
}

test "a concert doesn't name a festival by naming its city" {
  concert = each("Muse live in Chicago", "Best of Chicago Blues")
  day = each("Chicago Festival", "Chicago Blues Festival")
  expect is_counted(day, "Millennium Park Chicago", concert, "The Chicago Theatre")
}

test "a day gives way as a whole, though just one of its listings has the concert's words" {
  expect outline_of([
    "Riverside Fest",
    "Riverside Fest | | | Zilker Park Amphitheater",
    "Muse | 8pm | | Zilker Park Main Stage",
  ]) == "3 5 on"
}
