// Makes listings for tests, by reading them as a feed.
import ./feeds { Feed }
import ./listings { Listing }

// Each row is a feed's name, a title, a time and a venue, with bars between them. The last two may
// be left out. All are in Austin on one night, and each listing's line is its place among the rows.
pub fn night_of(rows: [Str]) -> List<Listing> {
  var listings = List<Listing>()
  for at, row in rows {
    cells = row.split('|').map(cell => copy cell.trim())
    (time, venue) = (cells.get(2) else "", cells.get(3) else "Mohawk")
    text = "title,time,venue,city,date\n\"{cells[1]}\",{time},{venue},Austin,2027-03-05"
    [listing] = feeds.read(Feed { name: cells[0], text }).listings else panic("a bad sample")
    listings.push(Listing { ..listing, line: at + 1 })
  }

  listings
}

// Writes the listings' lines in order, as in "1+3".
pub fn lines_of(listings: [Listing]) -> Text {
  listings.map(listing => Int(listing.line)).sorted().map(line => "{line}").join("+")
}
