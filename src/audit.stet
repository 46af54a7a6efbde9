// Writes what became of each listing, as CSV, so that an editor can check a count.
import csv
import ./calendar { Period }
import ./listings { Listing }
import ./market { Market, SetAside }
import ./when

// `show` is the number that a show's listings share.
data Entry { listing: read Listing, show: Int?, outcome: Text }

pub fn write(market: Market, period: Period) -> Text {
  var entries = List<Entry>()
  for at, show in market.shows {
    outcome = if show.status == :on { "counted" } else { show.status.name }
    for listing in show.listings { entries.push(Entry { listing, show: at + 1, outcome }) }
  }

  for each in market.set_aside {
    entries.push(Entry { listing: each.listing, show: none, outcome: outcome_of(each) })
  }

  entries.retain(entry => period.has(entry.listing.night))
  entries.sort_by(entry => (entry.listing.feed[..], entry.listing.line))
  var out = csv.Writer.for_people(',', line_ending: :lf)
  out.write_row(["feed", "line", "outcome", "show", "night", "time", "city", "venue", "title"])
  for entry in entries { out.write_row(cells_of(entry)) }
  out.take_text()
}

fn outcome_of(each: SetAside) -> Text {
  match each.reason {
    :extra => each.listing.kind.label
    :festival_cover => "festival day with its own concerts"
    :undecided => "undecided"
  }
}

fn cells_of(entry: Entry) -> List<Text> {
  listing = entry.listing
  [
    listing.feed,
    "{listing.line}",
    entry.outcome,
    entry.show.map(number => "{number}") else "",
    "{listing.night}",
    listing.start.map(start => when.clock_text(start)) else "",
    listing.city,
    listing.printed_venue(),
    listing.title,
  ]
}
