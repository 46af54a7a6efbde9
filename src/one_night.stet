// Applies the corrections that are for one night. A listing keeps its venue's usual name until
// postponements have been followed, since only then is its night known.
import ./corrections { Corrections }
import ./listings { Listing }

// Gives the listing its venue's name on the night where it now is.
pub fn correct(edit listing: Listing, fixes: Corrections) {
  if fixes.nights.has(listing.night) and listing.site is some(site) {
    listing.venue = fixes.venue_on(listing.night, site.value)
  }
}
