import ./samples

const columns = "feed | title | city | date | genre"

const rows: List<Text> = [
  "venue | Muse w/ Luna Vega            | Austin | 05 | rock",
  "venue | Muse - Parking               | Austin | 05",
  "venue | Muse - VIP Upgrade           | Austin | 05",
  "venue | Low                          | Austin | 06 | rock",
  "venue | Ana Ruiz                     | Austin | 07 | jazz",
  "venue | Iron Owls                    | Austin | 08",
  "venue | Nobody                       | Austin | 99",
  "band  | Luna Vega                    | Austin | 05",
  "band  | Luna Vega                    | Dallas | 09 | folk",
  "band  | Luna Vega (Sold Out)         | Dallas | 09 | folk",
  "agent | Low - CANCELED               | Austin | 06",
  "agent | Ana Ruiz moved to March 12   | Austin | 07",
  "agent | Iron Owls - POSTPONED        | Austin | 08",
  "agent | Riverside Fest: Weekend Pass | Dallas | 05",
]

fn digest_for(period: Period) -> Digest {
  of(survey.of(samples.feeds_of(columns, rows)), period, 3)
}

fn march(day: Int) -> Date? { Date.of(2027, 3, day) }

test "only shows that are going ahead are counted, and each listing is accounted for" {
  digest = digest_for(Period {})
  expect (digest.from, digest.to) == (march(5), march(12))
  expect digest.shows == 3
  expect (digest.rescheduled_shows, digest.postponed_shows, digest.canceled_shows) == (1, 1, 1)
  expect digest.cities.map(each => "{each.city} {each.shows}") == ["Austin 2", "Dallas 1"]
  expect digest.listings == Outcomes {
    total: 13,
    in_shows: 6,
    called_off: 4,
    parking: 1,
    upgrades: 1,
    festival_passes: 1,
  }
}

test "a feed adds a show if no other lists it, however often it lists it itself" {
  expect digest_for(Period {}).feeds == [
    Contribution { feed: "band", listings: 3, shows: 2, only_here: 1 },
    Contribution { feed: "venue", listings: 6, shows: 2, skipped_rows: 1 },
    Contribution { feed: "agent", listings: 4, shows: 1 },
  ]
}

test "a moved show belongs to the period that it moved to" {
  before = digest_for(Period { to: march(8) })
  expect (before.shows, before.rescheduled_shows, before.listings.total) == (1, 0, 9)
  after = digest_for(Period { from: march(9), to: march(14) })
  expect (after.shows, after.rescheduled_shows, after.listings.total) == (2, 1, 4)
  expect after.cities[0].empty_nights.map(gap => gap.nights) == [3, 2]
}

test "a period with no shows has no cities" {
  digest = digest_for(Period { from: march(20) })
  expect digest.shows == 0 and digest.cities.is_empty() and digest.to is none
}
