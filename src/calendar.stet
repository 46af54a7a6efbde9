// Settles the facts of each show that's going ahead, from what its listings say.
import time { Date }
import ./prices { LocalCurrency, Price }
import ./shows { Show }
import ./when { Minute }

// `number` is the show's place in the market, from 1. `prices` has its cheapest ticket in each
// currency. It's free if the only price that anyone gives is zero.
pub data Entry {
  number: Int,
  night: Date,
  start: Minute?,
  city: Text,
  venue: Text?,
  title: Text,
  genre: Text,
  prices: List<Price>,
  is_free: Bool,
  is_rescheduled: Bool,
  feeds: List<Text>,
}

// Both ends are included, and a missing one is open.
pub data Period { from: Date? = none, to: Date? = none }

pub fn Period.has(self, night: Date) -> Bool { (@from else night) <= night <= (@to else night) }

pub spec fn is_counted(show: Show, period: Period) -> Bool {
  show.status == :on and period.has(show.night())
}

pub spec fn are_entries_of(entries: [Entry], all: [Show]) -> Bool {
  entries.size == all.size and every at, entry in entries { is_entry_of(entry, all[at]) }
}

// A show's prices and feeds come from its own listings, so never from parking or an upgrade.
pub spec fn is_entry_of(entry: Entry, show: Show) -> Bool {
  opaque
  asked = show.listings.filter_map(listing => listing.price)
  entry.night == show.listings[0].night
    and entry.city == show.listings[0].city
    and (any local: LocalCurrency { local.are_cheapest(entry.prices, asked) })
    and entry.is_free == (asked.size > 0 and every price in asked { price.amount == 0 })
    and (every feed: Text {
      entry.feeds.count_of(feed) == Int(any listing in show.listings { listing.feed == feed })
    })
}

pub fn entries_of(all: [Show], period: Period) -> List<Entry> {
  claim are_entries_of(result, all.filter(show => is_counted(show, period)))

  var asked = Map<Text, List<Price>>()
  for show in all { asked.get_or_insert(show.city(), []).append(prices_of(show)) }
  currencies = Map.of_pairs(asked.map((city, prices) => (copy city, LocalCurrency(prices))))

  var entries = List<Entry>()
  for at, show in all {
    // There's one entry for each counted show so far, in order.
    invariant are_entries_of(entries, all[..at].filter(each => is_counted(each, period)))

    if show.status != :on or not period.has(show.night()) { continue }
    local = currencies.get(show.city()) else panic("every show's city was added")
    entries.push(entry_of(at + 1, show, local))
  }

  entries
}

fn prices_of(show: Show) -> List<Price> { show.listings.filter_map(listing => copy listing.price) }

fn entry_of(number: Int, show: Show, local: LocalCurrency) -> Entry {
  claim is_entry_of(result, show)

  asked = prices_of(show)
  Entry {
    number,
    night: show.night(),
    start: show.start(),
    city: show.city(),
    venue: show.venue(),
    title: show.title(),
    genre: show.genre() else "unknown",
    prices: local.cheapest(asked),
    is_free: not asked.is_empty() and asked.all(price => price.amount == 0),
    is_rescheduled: show.listings.any(listing => not listing.former.is_empty()),
    feeds: feeds_of(show),
  }
}

fn feeds_of(show: Show) -> List<Text> {
  claim every feed: Text {
    result.count_of(feed) == Int(any listing in show.listings { listing.feed == feed })
  }

  var feeds = List<Text>()
  for done, listing in show.listings {
    invariant every feed: Text {
      feeds.count_of(feed) == Int(any each in show.listings[..done] { each.feed == feed })
    }

    feeds.push_unique(listing.feed)
  }

  feeds.sort()
  feeds
}
