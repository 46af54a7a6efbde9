// One row of a feed, once it has been read.
import time { Date }
import ./bills { Bill }
import ./kinds { Kind }
import ./notices { Status }
import ./prices { Price }
import ./sittings { Sitting }
import ./venues { Venue }
import ./when { Minute }

pub data Listing {
  feed: Text,
  line: Size,
  title: Text,
  bill: Bill,
  kind: Kind,
  city: Text,
  venue: Venue,
  night: Date,
  start: Minute?,
  sitting: Sitting?,
  status: Status,
  genre: Text?,
  price: Price?,
}
