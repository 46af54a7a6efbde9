// Makes listings for tests, by reading them as a feed.
import ./feeds { Feed }
import ./listings { Listing }
import ./names

// Each row is a feed's name, a title, a time and a venue, with bars between them. The last two may
// be left out. All are in Austin on one night, and each listing's line is its place among the rows.
pub fn night_of(rows: [Str]) -> List<Listing> {
  var listings = List<Listing>()
  for at, row in rows {
    cells = row.split('|').map(cell => copy cell.trim())
    (time, venue) = (cells.get(2) else "", cells.get(3) else "Mohawk")
    text = "title,time,venue,city,date\n\"{cells[1]}\",{time},{venue},Austin,2027-03-05"
    [listing] = feeds.read(Feed { name: cells[0], text }).listings else panic("a bad sample")
    listings.push(Listing { ..listing, line: at + 1 })
  }

  listings
}

const readme: [u8] = embed "../README.md"

// Returns the words that README.md lists after a label in bold.
pub fn words_in_readme(label: Str) -> List<Text> {
  text = names.tidy(readme.utf8_lossy())
  after = text.cut_text("**{label}:**").1 else panic("README.md has that label")
  after.cut('.').0.split(',').map(word => copy word.trim())
}

// Writes the listings' lines in order, as in "1+3".
pub fn lines_of(listings: [Listing]) -> Text {
  listings.map(listing => Int(listing.line)).sorted().map(line => "{line}").join("+")
}

// Each row is a feed's name, a title, a city, a day of March, a genre and a price, with bars
// between them. The last two may be left out. Each act plays at a venue named after its city.
pub fn feeds_of(rows: [Str]) -> List<Feed> {
  var texts = Map<Text, Text>()
  for row in rows {
    cells = row.split('|').map(cell => copy cell.trim())
    (genre, price) = (cells.get(4) else "", cells.get(5) else "")
    texts.get_or_insert(cells[0], "title,city,venue,date,genre,price\n")
      .add("{cells[1]},{cells[2]},{cells[2]} Hall,2027-03-{cells[3]},{genre},{price}\n")
  }

  texts.map((name, text) => Feed { name, text })
}
