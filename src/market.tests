import ./samples

// Writes each show's rows, and then each row that's set aside, with the reason.
fn merged(rows: [Text]) -> Text {
  market = merge(samples.night_of(rows))
  counted = market.shows.map(show => samples.numbers_of(show.listings))
  (
    counted
      + market.set_aside.map(each => "{samples.numbers_of([each.listing])}:{each.reason.name}")
  ).join(" ")
}

test "parking and upgrades are no part of the show that they're sold for" {
  expect merged(["a | Muse | 20:00", "b | Muse Parking | 20:00", "b | Muse VIP Upgrade | 17:00"])
    == "1 2:extra 3:extra"
}

test "an extra makes no show when nobody lists the concert" {
  expect merged(["b | Muse Parking | 20:00"]) == "1:extra"
}

test "a festival's day is one show, and its multi-day pass is none" {
  expect merged([
    "a | Riverside Music Festival       | 15:00",
    "b | Riverside Fest - Friday Pass   | 11:00",
    "b | Riverside Fest - 3-Day Pass    | 11:00",
  ]) == "1+2 3:extra"
}

test "a festival's day isn't counted on top of its concerts" {
  expect merged([
    "a | Riverside Fest: Muse         | 21:00",
    "a | Luna Vega at Riverside Fest  | 20:00",
    "b | Riverside Fest - Friday Pass | 11:00",
    "c | Blues Fest                   | 14:00 | Antone's",
  ]) == "4 2 1 3:festival_cover"
}

test "nor is it counted through a listing that doesn't give its venue" {
  expect merged([
    "a | Riverside Fest: Muse | 21:00",
    "a | Riverside Festival",
    "b | Riverside Festival   |       | TBA",
    "b | Blues Fest           |       | TBA",
  ]) == "4 1 2:festival_cover 3:festival_cover"
}

test "a support act's listing without a time adds no third show" {
  expect merged([
    "band  | Luna Vega",
    "agent | Muse with Luna Vega",
    "venue | Muse | 19:00",
    "venue | Muse | 22:00",
  ]) == "3 4 1:undecided 2:undecided"
}

test "an orchestra that's named after a festival doesn't give way to another concert" {
  expect merged(["a | Budapest Festival Orchestra | 14:00", "a | Muse | 20:00"]) == "1 2"
}

test "two performances get their own rows, however and wherever their titles name them" {
  (early, late) = each(
    ("7pm", "10pm"),
    ("7 P.M.", "10 P.M."),
    ("7:00 PM Performance", "10:00 PM Performance"),
    ("7:00 set", "10:00 set"),
    ("Early Show", "Late Show"),
    ("Set 1", "Set 2"),
  )
  act = each("Muse", "John Early", "Never Too Late", "Thursday", "2PM")

  // A title that begins with a bare time may be for the band 2PM, and a later "2PM" is a time.
  leading = if early is "7pm" | "7 P.M." { "_ Show: {act}" } else { "_: {act}" }
  title = each("{act} (_)", "{act} - _", leading, "{act} _", "{act} _ w/ Luna Vega")
  if title.ends_with(": 2PM") { return }
  titled = [early, late].map(mark => "a | {title.replace("_", mark)}")
  expect merged([titled[0], titled[1]]).words().list().sorted() == ["1", "2"]
  expect merged([titled[0], titled[1], "b | {act} | 19:00", "c | {act} | 22:00"]) == "1+3 2+4"
}

test "a vaguer listing joins two bills that start within 90 minutes" {
  symphony = "a | Austin Symphony with Yo-Yo Ma"
  (dvorak, soloist) = ("b | Dvorak with Yo-Yo Ma", "c | Yo-Yo Ma")
  expect merged(["{symphony} | 19:00", "{dvorak} | {each("19:00", "20:30", "")}", soloist])
    == "1+2+3"
  expect merged([
    "{symphony} | 14:00",
    "{symphony} | 20:00",
    "{dvorak} | 14:00",
    "{dvorak} | 20:00",
    soloist,
  ]) == "1+3 2+4 5:undecided"
}

test "a series at one venue and time is one show" {
  expect merged(["a | Summer Series: Muse | 20:00", "b | Summer Series: Iron Owls | 20:00"])
    == "1+2"
}

test "a canceled festival's concerts still count" {
  rows: List<Text> = ["a | Riverside Fest CANCELED", "b | Riverside Fest: Muse | 20:00"]
  expect merge(samples.night_of(rows)).shows.map(show => show.status) == [:on]
}

test "a festival's day counts just if no concert goes ahead there, whatever the two are called" {
  (day, concert) = each(
    ("Riverside Fest | 12:00", "Muse w/ Luna Vega"),
    ("Riverside Fest - Friday Pass", "Riverside Fest: Muse w/ Luna Vega"),
    ("Lollapalooza Friday Pass", "Lollapalooza: Muse w/ Luna Vega"),
  )
  (notice, is_off) = each(
    ("Muse CANCELED", true),
    ("Muse (postponed) | 20:00 | TBA", true),
    ("Luna Vega CANCELED", false),
    ("Muse CANCELED | 20:00 | Antone's", false),
  )
  found = merge(samples.night_of(["a | {day}", "b | {concert} | 20:00", "c | {notice}"]))
  counted = found.shows.filter(show => show.status == :on)
  expect counted.map(show => show.listings.any(listing => samples.position_of(listing) == 0))
    == [is_off]
}

test "a concert stands in for the day, though only an undecided listing says where it is" {
  expect merged([
    "a | Riverside Fest",
    "b | Muse | 19:00 | TBA",
    "b | Muse | 22:00 | TBA",
    "c | Muse",
  ]) == "2 3 1:festival_cover 4:undecided"
}

test "a festival that isn't called one can still be called off" {
  rows: List<Text> = ["a | Lollapalooza Friday Pass", "b | Lollapalooza CANCELED"]
  expect merge(samples.night_of(rows)).shows.map(show => show.status) == [:canceled]
}

test "a row with no venue is undecided between two, even if it alone has a time" {
  churches: List<Text> = ["a | Messiah | | St Mary's Church", "b | Messiah | | St David's Church"]
  expect merged(churches + ["c | Messiah | {each("", "20:00")} | TBA"]) == "2 1 3:undecided"
}

test "a venue's short name still joins two longer ones" {
  expect merged([
    "a | Muse | 20:00 | Blue Note NYC",
    "b | Muse | 20:00 | Blue Note Upstairs",
    "c | Muse |       | Blue Note",
    "d | Muse | 20:00 | TBA",
  ]) == "1+2+3+4"
}
