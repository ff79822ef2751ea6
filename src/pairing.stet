// Works out what has become of each game and pregame show that the broadcasters had.
//
// A game may be listed on several channels, and a guide doesn't say which listing an airing came
// from. So the airings of each game are paired off with its listings, in the likeliest way.
import graph
import ./booking { Booking }
import ./listing { Listing }

// `later` is from the new plan, where it either airs or has no room.
pub data Pair { earlier: Listing, later: Listing }

// No listing is in two pairs, and one is left over only if its side has more of that game.
pub fn pair_off(earlier: [Listing], later: [Listing], bookings: [Booking]) -> List<Pair> {
  claim every pair in result { is_from(pair, earlier, later) }

  var pairs = List<Pair>()
  for tag in Set.of(earlier.map(listing => listing.tag)) {
    pairs += likeliest_pairs(
      earlier.filter(listing => listing.tag == tag),
      later.filter(listing => listing.tag == tag),
      bookings,
    )
  }

  pairs
}

spec fn is_from(pair: Pair, earlier: [Listing], later: [Listing]) -> Bool {
  earlier.has(pair.earlier) and later.has(pair.later) and pair.earlier.tag == pair.later.tag
}

fn likeliest_pairs(earlier: [Listing], later: [Listing], bookings: [Booking]) -> List<Pair> {
  claim every pair in result { earlier.has(pair.earlier) and later.has(pair.later) }

  booked = later.map(listing => (listing, booking_of(listing, bookings)))
  costs =
    earlier.flat_map(airing => booked.map(((listing, booking)) => doubt(airing, listing, booking)))
  var pairs = List<Pair>()
  for at, partner in graph.min_cost_assignment(earlier.size, later.size, costs) {
    pairs.push(Pair { earlier: earlier[at], later: later[partner else continue] })
  }

  pairs
}

// How unlikely it is that these are one broadcast. Each cost outweighs many of the smaller ones.
fn doubt(earlier: Listing, later: Listing, booking: Booking) -> u32 {
  if not booking.channels.has(earlier.channel) { return 1_000_000 }
  if earlier.slot != later.slot { return 10_000 }
  if earlier.channel == booking.game.channel { return 0 }
  if earlier.channel == later.channel { 1 } else { 100 }
}

// Whether the league still lets this broadcast use the channel that it had.
pub fn Pair.may_stay(self, bookings: [Booking]) -> Bool {
  booking_of(@later, bookings).channels.has(@earlier.channel)
}

fn booking_of(planned: Listing, bookings: [Booking]) -> read Booking {
  bookings.first_where(booking => {
    booking.game.position == planned.position or booking.pregame?.position == planned.position
  }) else panic("the plan was made from these bookings")
}
