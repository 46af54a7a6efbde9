// One row of a feed, once it has been read.
import time { Date }
import ./bills { Bill }
import ./kinds { Kind }
import ./notices { Status }
import ./prices { Price }
import ./sittings { Sitting }
import ./venues { Venue }
import ./when { Minute, When }

// When a show was going to be. If the feed didn't give that time, `at` has the present one.
pub data Former { at: When, is_time_given: Bool }

// `night` and `start` are the newest that the listing knows of. `doors` is before `start`, or equal
// to it if the doors are all that's known.
pub data Listing {
  feed: Text,
  line: Size,
  title: Text,
  bill: Bill,
  kind: Kind,
  city: Text,
  venue: Venue,
  night: Date,
  start: Minute?,
  doors: Minute?,
  sitting: Sitting?,
  status: Status,
  former: List<Former>,
  genre: Text?,
  price: Price?,
}

pub fn Listing.at(self) -> When { When { night: @night, start: @start, doors: @doors } }

pub fn Listing.placed(self, at: When) -> Listing {
  Listing { ..self, night: at.night, start: at.start, doors: at.doors }
}
