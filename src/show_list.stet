// Writes the shows that are counted, as CSV. Their numbers are the ones that the audit gives.
import csv
import ./calendar { Entry }
import ./when

pub fn write(entries: [Entry]) -> Text {
  var out = csv.Writer.for_people(',', line_ending: :lf)
  out.write_row(["show", "night", "time", "city", "venue", "title", "genre", "price", "feeds"])
  for entry in entries {
    out.write_row([
      "{entry.number}",
      "{entry.night}",
      entry.start.map(start => when.clock_text(start)) else "",
      entry.city,
      entry.venue else "",
      entry.title,
      entry.genre,
      price_of(entry),
      entry.feeds.join(" / "),
    ])
  }

  out.take_text()
}

fn price_of(entry: Entry) -> Text {
  if entry.is_free { return "free" }
  entry.prices.map(price => copy "{price.currency} {price.amount}".trim()).join(" / ")
}
