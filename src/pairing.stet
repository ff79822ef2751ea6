// Works out what has become of each game and pregame show that the broadcasters had.
//
// A game may be listed on several channels, and a guide doesn't say which listing an airing came
// from. So the airings of each game are paired off with its listings, in the likeliest way.
import graph
import ./booking { Booking }
import ./league { League }
import ./listing { Listing }

// `later` is from the new plan, where it either airs or has no room.
pub data Pair { earlier: Listing, later: Listing }

// No listing is in two pairs, and one is left over only if its side has more of that game.
pub fn pair_off(
  earlier: [Listing],
  later: [Listing],
  bookings: [Booking],
  league: League,
) -> List<Pair> {
  claim every pair in result { is_from(pair, earlier, later) }
  claim are_believable(result, earlier, later, bookings)

  var pairs = List<Pair>()
  for tag in Set.of(earlier.map(listing => listing.tag)) {
    pairs += likeliest_pairs(
      earlier.filter(listing => listing.tag == tag),
      later.filter(listing => listing.tag == tag),
      bookings,
      league,
    )
  }

  // Nothing is proved about the library that finds the likeliest pairs, so they're checked.
  if not are_believable(pairs, earlier, later, bookings) { panic("the pairs make up a move") }
  pairs
}

// Nothing is in two pairs, and no pair makes up a move to or from a place where the game has simply
// stayed. The exception is a broadcast that has left the very place where it's listed.
pub fn are_believable(
  pairs: [Pair],
  earlier: [Listing],
  later: [Listing],
  bookings: [Booking],
) -> Bool {
  pairs.all(pair => {
    pairs.all(other => (other.earlier == pair.earlier) == (other.later == pair.later))
      and (pair.earlier.is_same_airing(pair.later)
        or is_listed_at(pair.later, pair.earlier, bookings)
        or (was_held_by_a_pair(pair.later, earlier, pairs)
          and is_held_by_a_pair(pair.earlier, later, pairs)))
  })
}

// Whichever broadcast of the game had this place before is accounted for.
fn was_held_by_a_pair(place: Listing, earlier: [Listing], pairs: [Pair]) -> Bool {
  earlier.all(had => not had.is_same_airing(place) or pairs.any(pair => pair.earlier == had))
}

// Whichever has it now is accounted for.
fn is_held_by_a_pair(place: Listing, later: [Listing], pairs: [Pair]) -> Bool {
  later.all(has => not has.is_same_airing(place) or pairs.any(pair => pair.later == has))
}

// The games file gives this broadcast the channel and times of that airing.
pub fn is_listed_at(planned: Listing, airing: Listing, bookings: [Booking]) -> Bool {
  planned.slot == airing.slot and bookings.any(booking => {
    booking.game.channel == airing.channel and is_booked(planned, booking)
  })
}

// One listing of a show may have aired both on its own channel and on an overflow one. Only the
// first has a pair, so the other goes by the pair of its game.
pub fn pair_by_game(show: Listing, pairs: [Pair], bookings: [Booking]) -> Pair? {
  claim if result is some(pair) {
    pair.earlier == show and pair.goes_with_game(pairs, bookings)
  }

  twin = try pairs.first_where(twin => is_second_airing(show, twin, pairs, bookings))
  Pair { earlier: show, later: twin.later }
}

pub spec fn Pair.goes_with_game(self, pairs: [Pair], bookings: [Booking]) -> Bool {
  any twin in pairs {
    twin.later == @later and is_second_airing(@earlier, twin, pairs, bookings)
  }
}

// `twin` had the very same show where it's listed, and this airing was with that listing's game.
fn is_second_airing(show: Listing, twin: Pair, pairs: [Pair], bookings: [Booking]) -> Bool {
  first = twin.earlier
  if show.tag?.role != :pregame { return false }
  if first.tag != show.tag or first.slot != show.slot or first.titles != show.titles {
    return false
  }

  bookings.any(booking => {
    booking.pregame?.position == twin.later.position
      and booking.game.channel == first.channel
      and pairs.any(game => {
        game.later.position == booking.game.position
          and game.earlier.channel == show.channel
          and game.earlier.slot == booking.game.slot
      })
  })
}

pub spec fn is_from(pair: Pair, earlier: [Listing], later: [Listing]) -> Bool {
  earlier.has(pair.earlier) and later.has(pair.later) and pair.earlier.tag == pair.later.tag
}

fn likeliest_pairs(
  earlier: [Listing],
  later: [Listing],
  bookings: [Booking],
  league: League,
) -> List<Pair> {
  claim every pair in result { earlier.has(pair.earlier) and later.has(pair.later) }

  booked = later.map(listing => (listing, booking_of(listing, bookings)))
  costs = earlier.flat_map(
    airing => booked.map(((listing, booking)) => doubt(airing, listing, booking, league))
  )
  var pairs = List<Pair>()
  for at, partner in graph.min_cost_assignment(earlier.size, later.size, costs) {
    pairs.push(Pair { earlier: earlier[at], later: later[partner else continue] })
  }

  pairs
}

// How unlikely it is that these are one broadcast. Each cost outweighs many of the smaller ones.
fn doubt(earlier: Listing, later: Listing, booking: Booking, league: League) -> u32 {
  // A pin counts for nothing here, since the game may have overflowed before it was pinned.
  if not league.permits(booking.game.channel, earlier.channel) { return 1_000_000 }
  if earlier.slot != later.slot { return 10_000 }
  if earlier.channel == booking.game.channel { return 0 }
  if earlier.channel == later.channel { 1 } else { 100 }
}

// Whether the league still lets this broadcast use the channel that it had.
pub fn Pair.may_stay(self, bookings: [Booking]) -> Bool {
  booking_of(@later, bookings).channels.has(@earlier.channel)
}

fn booking_of(planned: Listing, bookings: [Booking]) -> read Booking {
  bookings.first_where(booking => is_booked(planned, booking))
    else panic("the plan was made from these bookings")
}

fn is_booked(planned: Listing, booking: Booking) -> Bool {
  booking.game.position == planned.position or booking.pregame?.position == planned.position
}
