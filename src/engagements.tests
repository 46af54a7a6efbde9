import ./samples

fn described(listings: [Listing]) -> Text {
  gather(copy listings).map(group => samples.numbers_of(group)).sorted().join(" ")
}

fn groups_of(rows: [Text]) -> Text { described(samples.night_of(rows)) }

test "spellings of one concert are gathered, whatever their times" {
  expect groups_of([
    "venue    | The Night Hawks         | 19:00 | The Mohawk",
    "promoter | KUTX presents NIGHTHAWKS | 22:00 | Mohawk Austin",
    "band     | Night Hawks             |       | TBA",
  ]) == "1+2+3"
}

test "a support act's listing needs one that names both acts" {
  expect groups_of(["a | Night Hawks", "b | Luna Vega"]) == "1 2"
  expect groups_of(["a | Night Hawks", "b | Luna Vega", "c | Night Hawks w/ Luna Vega"]) == "1+2+3"
}

test "another venue, city or night is another engagement" {
  expect groups_of(["a | Open Mic | 20:00 | Mohawk", "a | Open Mic | 20:00 | Antone's"]) == "1 2"

  var listings = samples.night_of(["a | Muse", "b | Muse", "c | Muse"])
  listings[1].city = "Dallas"
  listings[2].night = listings[2].night.plus_days(1) else panic("that's a date")
  expect described(listings) == "1 2 3"
}

test "no listings make no engagements" { expect groups_of([]) == "" }
