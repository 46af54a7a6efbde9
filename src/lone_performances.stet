// States and proves when different bills have to be one show, as "Austin Symphony with Yo-Yo Ma"
// and "Dvorak with Yo-Yo Ma" do beside a listing for "Yo-Yo Ma". None of this is built.
import ./clashes { are_apart }
import ./engagements { are_alike, are_chained }
import ./listings { Listing }
import ./shows { Show }
import ./strangers { are_two_places }

// Whether the tickets that a chain of alike listings joins to this one have no notice among them,
// and none for a second performance or place. The rest of the night may have anything.
pub spec fn is_lone_performance(listing: Listing, listings: [Listing]) -> Bool {
  opaque
  every a in listings {
    every b in listings {
      if is_ticket_for(a, listing, listings) and is_ticket_for(b, listing, listings) {
        not a.disputes_its_night()
          and not are_apart(a, b)
          and not are_two_places(a, b, concerts_in(listings))
      }
    }
  }
}

spec fn is_ticket_for(each: Listing, listing: Listing, listings: [Listing]) -> Bool {
  each.kind.is_admission() and are_chained(listing, each, listings)
}

pub spec fn concerts_in(listings: [Listing]) -> [Listing] {
  listings.filter(each => each.kind == :concert)
}

// Whether the show has the listing, and every concert's that's alike to it.
pub spec fn has_all_like(show: Show, listing: Listing, listings: [Listing]) -> Bool {
  show.listings.has(listing) and every each in listings {
    if each.kind == :concert and are_alike(listing, each) { show.listings.has(each) }
  }
}

pub spec fn is_kept_whole(listing: Listing, all: [Show], listings: [Listing]) -> Bool {
  opaque
  not is_lone_performance(listing, listings)
    or any show in all { has_all_like(show, listing, listings) }
}

pub proof fn are_one_undisputed(listing: Listing, engagement: [Listing], tickets: [Listing]) {
  require every each in engagement { each.kind.is_admission() and tickets.has(each) }
  require engagement.has(listing) and engagements.hangs_together(engagement, tickets)
  require every own in engagement {
    every each in tickets {
      if are_alike(own, each) { engagement.has(each) }
    }
  }

  claim if is_lone_performance(listing, tickets) {
    shows.are_one_undisputed(engagement, engagement)
  }

  strangers.part_links_no_more(concerts_in(tickets), tickets)
  prove every a in engagement {
    every b in engagement {
      if are_two_places(a, b, engagement) { are_two_places(a, b, concerts_in(tickets)) }
    }
  } by {
    strangers.only_alike_link(a, b, engagement, tickets)
  }
}

pub proof fn stays_whole(listing: Listing, all: [Show], tickets: [Listing], listings: [Listing]) {
  require is_kept_whole(listing, all, tickets)
  require every each in tickets { listings.has(each) }
  require every each in listings {
    if each.kind == :concert { tickets.has(each) }
  }

  claim is_kept_whole(listing, all, listings)

  strangers.part_links_no_more(concerts_in(listings), concerts_in(tickets))

  prove every each in tickets {
    if are_chained(listing, each, tickets) { are_chained(listing, each, listings) }
  }

  prove if is_lone_performance(listing, listings) { is_lone_performance(listing, tickets) }
}

pub proof fn other_shows_change_nothing(few: [Show], many: [Show], listings: [Listing]) {
  require every show in few { many.has(show) }
  claim every listing: Listing {
    if is_kept_whole(listing, few, listings) { is_kept_whole(listing, many, listings) }
  }
}
