// A vague listing can bring others into one engagement that have nothing to do with each other.
// This tells them from those that are only written differently.
import ./engagements { are_alike }
import ./listings { Listing }

// Whether both give a venue, those aren't alike, and none of `all` shows that they're one place.
pub spec fn are_two_places(a: Listing, b: Listing, all: [Listing]) -> Bool {
  opaque
  have_unlike_venues(a, b) and every link in all { not links_venues(link, a, b) }
}

fn have_unlike_venues(a: Listing, b: Listing) -> Bool {
  a.venue.name != b.venue.name
    and a.venue.is_known()
    and b.venue.is_known()
    and not a.venue.resembles(b.venue)
    and not b.venue.resembles(a.venue)
}

// As a listing at "Blue Note" does for "Blue Note NYC" and "Blue Note Upstairs".
fn links_venues(link: Listing, a: Listing, b: Listing) -> Bool {
  link.venue.is_known()
    and link.venue.resembles(a.venue)
    and link.venue.resembles(b.venue)
    and (are_alike(a, link) or are_alike(b, link))
}
