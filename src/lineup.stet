// Listings of which no two are on one channel at the same time.
import ./listing { Listing }
import ./problem { Problem }

pub type Lineup { pub readonly listings: List<Listing> }

pub fn Lineup.empty() -> Lineup { Lineup { listings: [] } }

// Fails if two of the listings overlap, since nothing says which of them is right.
pub fn Lineup.of(listings: [Listing]) -> Lineup {
  sorted = in_guide_order(listings)
  for at in 1..sorted.size {
    if sorted[at - 1].clashes(sorted[at]) { fail Problem("{sorted[at - 1]} overlaps {sorted[at]}") }
  }

  Lineup { listings: sorted }
}

pub fn in_guide_order(listings: [Listing]) -> List<Listing> {
  listings.sorted_by(listing => (listing.channel[..], listing.slot.start))
}

pub fn Lineup.has_room_for(self, listing: Listing) -> Bool {
  not @listings.any(other => other.clashes(listing))
}

// Returns false if there's no room.
pub fn Lineup.add(edit self, listing: Listing) -> Bool {
  if not @has_room_for(listing) { return false }
  @listings.push(listing)
  true
}

// These listings, and those of `background` that they leave room for.
pub fn Lineup.over(self, background: Lineup) -> Lineup {
  Lineup { listings: @listings + background.listings.filter(listing => @has_room_for(listing)) }
}
