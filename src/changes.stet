// What differs between the listings that the broadcasters had and a new plan.
import ./booking { Booking }
import ./league { League }
import ./lineup { Lineup }
import ./listing { Listing }
import ./plan { Plan }

pub type Event =
  | canceled
  | moved_to(Listing)
  | no_room    // It isn't canceled, but it has lost its place.
  | withdrawn  // It's no longer in the provisional listings.
  | moved_from(Listing)
  | added
  | now_certain
  | now_possible
  | displaced(by: Listing)
  | restored

// The listing is on the channel whose broadcaster has to be told.
pub data Change { listing: Listing, event: Event }

pub fn since(
  before: [Listing],
  plan: Plan,
  regular: Lineup,
  bookings: [Booking],
  league: League,
) -> List<Change> {
  had = playoffs_in(before)
  has = playoffs_in(plan.guide.listings)
  gone = had.filter(listing => same_airing(has, listing) is none)
  fresh = has.filter(listing => same_airing(had, listing) is none)

  gone.map(listing => Change { listing, event: departure(listing, fresh, plan, bookings, league) })
    + has.filter_map(listing => Change {
      listing,
      event: try arrival(listing, had, gone, bookings),
    })
    + regular_changes(regular, before, had, has)
}

fn playoffs_in(listings: [Listing]) -> List<Listing> {
  listings.filter(listing => listing.tag is not none)
}

fn same_airing(listings: [Listing], wanted: Listing) -> read Listing? {
  listings.first_where(listing => {
    listing.slot == wanted.slot and listing.channel == wanted.channel and listing.tag == wanted.tag
  })
}

fn departure(
  gone: Listing,
  fresh: [Listing],
  plan: Plan,
  bookings: [Booking],
  league: League,
) -> Event {
  if league.status(gone.playoff_tag().game) == :canceled { return :canceled }
  if counterpart(fresh, gone, bookings) is some(moved) { return :moved_to(moved) }
  if counterpart(plan.unplaced, gone, bookings) is none { :withdrawn } else { :no_room }
}

// Returns none if nothing about this airing has changed.
fn arrival(airing: Listing, had: [Listing], gone: [Listing], bookings: [Booking]) -> Event? {
  earlier = same_airing(had, airing) else {
    return if counterpart(gone, airing, bookings) is some(moved) {
      :moved_from(moved)
    } else {
      :added
    }
  }

  if earlier.is_marked_if_necessary() == airing.is_marked_if_necessary() { return none }
  if airing.is_marked_if_necessary() { :now_possible } else { :now_certain }
}

// Finds the same broadcast at another place or time. Two broadcasters may each carry a game, so its
// number isn't enough to go by.
fn counterpart(listings: [Listing], wanted: Listing, bookings: [Booking]) -> read Listing? {
  game = wanted.playoff_tag().game
  listings.first_where(listing => {
    listing.tag == wanted.tag and bookings.any(booking => {
      booking.game.playoff_tag().game == game
        and booking.channels.has(wanted.channel)
        and booking.channels.has(listing.channel)
    })
  })
}

fn regular_changes(
  regular: Lineup,
  before: [Listing],
  had: [Listing],
  has: [Listing],
) -> List<Change> {
  var shown = Set<(Text, Moment)>(), changes = List<Change>()
  for listing in before {
    if listing.tag is none { shown.add((listing.channel, listing.slot.start)) }
  }

  for listing in regular.listings {
    was_covered = had.any(airing => airing.clashes(listing))
    if has.first_where(airing => airing.clashes(listing)) is some(airing) {
      was_displaced = was_covered and not shown.has((listing.channel, listing.slot.start))
      if not was_displaced {
        changes.push(Change { listing, event: :displaced(by: airing) })
      }
    } else if was_covered {
      changes.push(Change { listing, event: :restored })
    }
  }

  changes
}
