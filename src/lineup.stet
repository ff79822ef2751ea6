// Listings of which no two are on one channel at the same time.
import ./listing { Listing }
import ./problem { Problem }

pub spec fn collide(a: Listing, b: Listing) -> Bool {
  a.channel == b.channel and max(a.slot.start, b.slot.start) < min(a.slot.stop, b.slot.stop)
}

pub spec fn are_apart(listings: [Listing]) -> Bool {
  every j in 0..listings.size {
    every i in 0..j { not collide(listings[i], listings[j]) }
  }
}

// On each channel, each listing has stopped by the time that the later ones start.
pub spec fn are_in_sequence(listings: [Listing]) -> Bool {
  every j in 0..listings.size {
    every i in 0..j {
      listings[i].channel != listings[j].channel or listings[i].slot.stop <= listings[j].slot.start
    }
  }
}

pub type Lineup { pub readonly listings: List<Listing> }
  // Programs never overlap on one channel.
  claim are_apart(@listings)

pub fn Lineup.empty() -> Lineup { Lineup { listings: [] } }

// Fails if two of the listings overlap, since nothing says which of them is right.
pub fn Lineup.of(listings: [Listing]) -> Lineup {
  claim if succeeds { is_permutation(result.listings, listings) }

  sorted = in_guide_order(listings)
  for at in 1..sorted.size {
    if sorted[at - 1].clashes(sorted[at]) { fail Problem("{sorted[at - 1]} overlaps {sorted[at]}") }
  }

  Lineup { listings: sorted }
}

pub fn in_guide_order(listings: [Listing]) -> List<Listing> {
  claim is_permutation(result, listings)
  claim every j in 0..result.size {
    every i in 0..j {
      result[i].channel < result[j].channel
        or (result[i].channel == result[j].channel and result[i].slot.start <= result[j].slot.start)
    }
  }

  claim if are_apart(listings) { are_in_sequence(result) }

  listings.sorted_by(listing => (listing.channel[..], listing.slot.start))
}

pub fn Lineup.has_room_for(self, listing: Listing) -> Bool {
  claim result == every other in @listings { not collide(other, listing) }

  not @listings.any(other => other.clashes(listing))
}

// Returns false if there's no room.
pub fn Lineup.add(edit self, listing: Listing) -> Bool {
  claim result == every other in old @listings { not collide(other, listing) }
  claim @listings == if result { old @listings + [listing] } else { old @listings }

  if not @has_room_for(listing) { return false }
  @listings.push(listing)
  true
}

// These listings, and those of `background` that they leave room for.
pub fn Lineup.over(self, background: Lineup) -> Lineup {
  claim every listing in @listings { result.listings.has(listing) }
  claim every listing in result.listings {
    @listings.has(listing) or (background.listings.has(listing) and @has_room_for(listing))
  }

  claim every listing in background.listings {
    result.listings.has(listing) or any other in @listings { collide(other, listing) }
  }

  Lineup { listings: @listings + background.listings.filter(listing => @has_room_for(listing)) }
}

// Those of `background` that these listings leave no room for.
pub fn Lineup.shut_out(self, background: Lineup) -> List<Listing> {
  claim every listing: Listing {
    result.has(listing)
      == (background.listings.has(listing) and any other in @listings { collide(other, listing) })
  }

  claim are_apart(result)

  background.listings.filter(listing => not @has_room_for(listing))
}

// These listings, and others that are known to have room.
pub fn Lineup.plus(take self, others: [Listing]) -> Lineup {
  proved require are_apart(others)
  proved require every listing in @listings {
    every other in others { not collide(listing, other) }
  }

  claim result.listings == old @listings + others

  Lineup { listings: @listings + others }
}

// Those that are using some of the program's time, earliest first.
pub fn Lineup.during(self, program: Listing) -> List<Listing> {
  claim every listing: Listing {
    result.has(listing) == (@listings.has(listing) and collide(listing, program))
  }

  claim are_in_sequence(result)

  in_guide_order(@listings.filter(listing => listing.clashes(program)))
}
