// One row of a feed, once it has been read.
import time { Date }
import ./bills { Bill }
import ./corrections { Site }
import ./kinds { Kind }
import ./notices { Status }
import ./prices { Price }
import ./sittings { Sitting }
import ./venues { Venue }
import ./when { Minute, When }

// When a show was going to be. If the feed didn't give that time, `at` has the present one.
pub data Former { at: When, is_time_given: Bool }

// `is_old` means that the row says that the show has moved from then.
pub data Showtime { night: Date, start: Minute, is_old: Bool }
pub Showtime is Ordered

// A time that one feed gives a set, among those that it lists under one heading.
pub data Spot { feed: Text, heading: Text, night: Date, start: Minute }
pub Spot is Ordered

pub fn Spot.shares_lineup(self, other: Spot) -> Bool {
  @feed == other.feed and @heading == other.heading
}

// A listing is matched by its `venue`. This says what the corrections for one night have to do with
// that, and is always :own if there are none.
// - :own is the listing's own venue, with every correction made.
// - :provisional is the usual name of `site`, until the listing's last night is known. That's its
//   row's `own` site, unless such a correction has sent it after a notice, whose site it then
//   takes.
// - :borrowed is that notice's venue on the last night. The listing is printed with `own_name`.
pub type VenueStatus =
  | own
  | provisional(own: Frozen<Site>, site: Frozen<Site>)
  | borrowed(own_name: Frozen<Text>)

// `night` and `start` are the newest that the listing knows of. `doors` is before `start`, or equal
// to it if the doors are all that's known. Other rows may change those three, but not `listed`,
// which has each time that its own row gave, old or new. `title` is as the feed wrote it. `sets`
// has the spots of each set that it names, once lineups.stet has found those.
pub data Listing {
  feed: Text,
  line: Size,
  title: Text,
  corrected_title: Text?,
  bill: Bill,
  kind: Kind,
  city: Text,
  venue: Venue,
  venue_status: VenueStatus,
  night: Date,
  start: Minute?,
  doors: Minute?,
  sitting: Sitting?,
  status: Status,
  former: List<Former>,
  listed: List<Showtime>,
  sets: List<Spot> = [],
  genre: Text?,
  price: Price?,
}

// Listings are only compared with those of their own city and night.
pub data CityNight { city: Text, night: Date }
pub CityNight is Ordered

pub fn Listing.city_night(self) -> CityNight { CityNight { city: @city, night: @night } }

pub fn Listing.at(self) -> When { When { night: @night, start: @start, doors: @doors } }

pub fn Listing.title_as_read(self) -> Str {
  if @corrected_title is some(corrected) { corrected[..] } else { @title[..] }
}

pub fn Listing.printed_venue(self) -> Str {
  if @venue_status is :borrowed(own_name) { own_name.value[..] } else { @venue.name[..] }
}

// The site that its own row gave, while its venue is provisional.
pub spec fn Listing.own_site(self) -> Site? {
  if @venue_status is :provisional(own, _) { own.value } else { none }
}

// Whether a row says that its show is off or has moved, from any night.
pub fn is_notice(status: Status, former: [Former]) -> Bool {
  status != :on or not former.is_empty()
}

// Whether it's a notice about the night that it's now on. One that has arrived from another isn't.
pub fn Listing.disputes_its_night(self) -> Bool {
  @status != :on or @former.any(each => each.at.night == @night)
}

pub fn Listing.placed(self, at: When) -> Listing {
  Listing { ..self, night: at.night, start: at.start, doors: at.doors }
}

// The listing with the other's sets, if that has any. A set's act may have joined its headliner.
pub spec fn Listing.marked_as(self, other: Listing) -> Listing {
  if other.sets.is_empty() { self } else { Listing { ..self, sets: other.sets, bill: other.bill } }
}

// The rest of what can decide a listing's show. It ends a sort's key, so that the order of a feed's
// rows makes no difference. A corrected title sorts as it would if the feed had written it.
pub data TieBreak {
  title: Str,
  venue: Str,
  feed: Str,
  listed: [Showtime],
  bill: read Bill,
  written: Str,
  sets: [Spot],
}

pub TieBreak is Ordered

pub fn Listing.tie_break(self) -> TieBreak {
  title = @title_as_read()
  TieBreak {
    title,
    venue: @venue.name,
    feed: @feed,
    listed: @listed,
    bill: @bill,
    written: @title,
    sets: @sets,
  }
}
