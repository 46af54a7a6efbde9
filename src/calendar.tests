import ./samples
import ./survey

const columns = "feed | title | city | date | genre | price"

fn entries(rows: [Text]) -> List<Entry> {
  entries_of(survey.of(samples.feeds_of(columns, rows)).market.shows, Period {})
}

fn prices_in(rows: [Text]) -> Text {
  entries(rows)
    .map(entry => if entry.is_free {
      "free"
    } else {
      entry.prices.map(price => "{price.currency} {price.amount}").join(" or ")
    })
    .join(", ")
}

test "the genre goes by a vote of the feeds, and not of their rows" {
  pop = "c | Muse | Austin | 05 | pop"
  found = entries(["a | Muse | Austin | 05 | rock", "b | Muse | Austin | 05 | Rock", pop, pop, pop])
  expect found.map(entry => copy entry.genre) == ["rock"]
  expect found[0].feeds == ["a", "b", "c"]
}

test "a support act names the show's genre only if nobody else does" {
  opener = "b | Luna Vega | Austin | 05 | folk"
  [loud] = entries(["a | Muse w/ Luna Vega | Austin | 05 | rock", opener]) else panic("one show")
  expect loud.genre == "rock" and loud.title == "Muse w/ Luna Vega"
  expect entries(["a | Muse w/ Luna Vega | Austin | 05", opener])[0].genre == "folk"
  expect entries(["a | Muse | Austin | 05"])[0].genre == "unknown"
}

test "a show costs its cheapest ticket, and not its parking" {
  expect prices_in([
    "a | Muse           | Austin | 05 | | $40",
    "b | Muse           | Austin | 05 | | 35",
    "b | Muse - Parking | Austin | 05 | | $10",
    "c | Muse           | Austin | 05 | | 0",
    "c | Luna Vega      | Austin | 06 | | Free",
  ]) == "$ 35.00, free"
}

test "each city has its own dollar, and currencies aren't mixed" {
  expect prices_in([
    "a | Muse      | Toronto | 05 | | $40",
    "a | Luna Vega | Toronto | 06 | | 20 CAD",
    "a | Muse      | Austin  | 07 | | $30",
    "b | Muse      | Austin  | 07 | | 35 USD",
    "c | Muse      | Austin  | 07 | | €28",
  ]) == "CAD 40.00, CAD 20.00, EUR 28.00 or USD 30.00"
}

test "a period includes both of its ends, and no show that's off" {
  rows: List<Text> = [
    "a | Muse | Austin | 04",
    "a | Muse | Austin | 05",
    "a | Muse CANCELED | Austin | 06",
    "a | Muse | Austin | 07",
    "a | Muse | Austin | 08",
  ]
  period = Period { from: Date.of(2027, 3, 5), to: Date.of(2027, 3, 7) }
  found = entries_of(survey.of(samples.feeds_of(columns, rows)).market.shows, period)
  expect found.map(entry => entry.number) == [2, 4]
}
