// Settles the facts of each show that's going ahead, from what its listings say.
import time { Date }
import ./prices { LocalCurrency, Price }
import ./shows { Show }
import ./when { Minute }

// `number` is the show's place in the market, from 1. `prices` has its cheapest ticket in each
// currency. It's free if the only price that anyone gives is zero.
pub data Entry {
  number: Int,
  night: Date,
  start: Minute?,
  city: Text,
  venue: Text?,
  title: Text,
  genre: Text,
  prices: List<Price>,
  is_free: Bool,
  is_rescheduled: Bool,
  feeds: List<Text>,
}

// Both ends are included, and a missing one is open.
pub data Period { from: Date? = none, to: Date? = none }

pub fn Period.has(self, night: Date) -> Bool { (@from else night) <= night <= (@to else night) }

pub fn entries_of(all: [Show], period: Period) -> List<Entry> {
  claim result.size == all.count(show => show.status == :on and period.has(show.night()))

  var asked = Map<Text, List<Price>>()
  for show in all { asked.get_or_insert(show.city(), []).append(prices_of(show)) }
  currencies = Map.of_pairs(asked.map((city, prices) => (copy city, LocalCurrency(prices))))

  var entries = List<Entry>()
  for at, show in all {
    if show.status != :on or not period.has(show.night()) { continue }
    local = currencies.get(show.city()) else panic("every show's city was added")
    entries.push(entry_of(at + 1, show, local))
  }

  entries
}

fn prices_of(show: Show) -> List<Price> { show.listings.filter_map(listing => copy listing.price) }

fn entry_of(number: Int, show: Show, local: LocalCurrency) -> Entry {
  asked = prices_of(show)
  Entry {
    number,
    night: show.night(),
    start: show.start(),
    city: show.city(),
    venue: show.venue(),
    title: show.title(),
    genre: show.genre() else "unknown",
    prices: local.cheapest(asked),
    is_free: not asked.is_empty() and asked.all(price => price.amount == 0),
    is_rescheduled: show.listings.any(listing => not listing.former.is_empty()),
    feeds: Set.of(show.listings.map(listing => copy listing.feed)).keys().sorted(),
  }
}
