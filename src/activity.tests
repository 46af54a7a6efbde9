import ./calendar { Period }
import ./samples
import ./survey

type DayOfMarch = Int where 1 <= it <= 31

fn march(day: DayOfMarch) -> Date { Date { year: 2027, month: 3, day } }

fn austin() -> City {
  rows: List<Text> = [
    "a | Muse      | Austin | 05 | rock | $40",
    "a | Iron Owls | Austin | 05 | rock | $15",
    "a | Ana Ruiz  | Austin | 05 | jazz | Free",
    "a | Luna Vega | Austin | 07 | rock | $20",
    "a | Low       | Austin | 08 |      | €30",
  ]
  found = survey.of(samples.feeds_of("feed | title | city | date | genre | price", rows))
  of_city("Austin", calendar.entries_of(found.market.shows, Period {}), march(3), march(8), 2)
}

test "a week runs from Monday to Sunday" {
  expect austin().weeks.map(each => (each.week, each.shows)) == [(march(1), 4), (march(8), 1)]
}

test "a night is crowded for the city, and for each genre that crowds it alone" {
  city = austin()
  expect city.nights.map(each => (each.night, each.shows, each.is_crowded))
    == [(march(5), 3, true), (march(7), 1, false), (march(8), 1, false)]
  expect city.genres.map(each => "{each.genre} {each.shows} {each.crowded_nights}")
    == ["rock 3 [2027-03-05]", "jazz 1 []", "unknown 1 []"]
}

test "the typical price is the median of the paid shows, in each currency" {
  city = austin()
  expect city.free_shows == 1
  expect city.prices == [
    PriceRange { currency: "$", shows: 3, lowest: 15, typical: 20, highest: 40 },
    PriceRange { currency: "EUR", shows: 1, lowest: 30, typical: 30, highest: 30 },
  ]
}

test "each night of the period is either busy or in one gap" (days: List<DayOfMarch>) {
  busy = Set.of(days.map(day => march(day))).keys().sorted()
  gaps = gaps_between(busy, march(1), march(31))
  for night in march(1).through(march(31)) {
    expect gaps.count(gap => gap.from <= night <= gap.to) == Int(not busy.has(night))
  }

  expect gaps.sum(gap => gap.nights) == 31 - busy.size
}

test "a gap may reach both ends of the calendar" {
  (first, last) = (Date { year: 0, month: 1, day: 1 }, Date { year: 9999, month: 12, day: 31 })
  expect gaps_between([], first, last).size == 1
  expect gaps_between([first, last], first, last).size == 1
}
