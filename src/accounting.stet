// Joins the claims on booking and planning into rules about the listings as the desk gave them.
import ./booking { Booking, are_bookings_of, are_separate }
import ./league { League }
import ./lineup { Lineup }
import ./listing { Listing, are_numbered }
import ./on_air {
  any_listing_airs, any_listing_airs_on, any_listing_airs_on_overflow, this_listing_airs_anywhere,
  this_listing_airs_elsewhere,
}
import ./placing { has_no_channel }
import ./plan { Plan, make }

spec fn is_reported(listed: Listing, plan: Plan) -> Bool {
  any missing in plan.unplaced() {
    missing.tag == listed.tag and missing.position == listed.position
  }
}

// A provisional listing is just one of three things: canceled, on the air, or reported. It's also
// on the air if another listing of its game airs in its place. On overflow, that always counts for
// a game, and may for a show.
pub spec fn is_accounted_for(listed: Listing, plan: Plan, league: League) -> Bool {
  tag = listed.tag else return false
  guide = plan.guide.listings
  is_on_air = this_listing_airs_anywhere(guide, listed) or any_listing_airs(guide, listed)
  if league.status(tag.game) == :canceled {
    not is_on_air and not is_reported(listed, plan)
  } else if is_reported(listed, plan) {
    not is_on_air
      and (tag.role == :pregame or not any_listing_airs_on_overflow(guide, listed, league))
  } else {
    is_on_air or any_listing_airs_on_overflow(guide, listed, league)
  }
}

pub proof fn nothing_is_lost(
  listed: Listing,
  listings: [Listing],
  league: League,
  regular: Lineup,
  bookings: [Booking],
  plan: Plan,
) {
  require are_numbered(listings) and listings.has(listed)
  require every program in regular.listings { program.is_regular() }
  require are_bookings_of(bookings, listings, league) and are_separate(bookings)
  require make(regular, bookings, league) == plan
  claim is_accounted_for(listed, plan, league)

  found = bookings.first_where(booking => booking.is_of(listed) or booking.has_show(listed))
  if found is some(booking) and listed.tag is some(tag) {
    prove league.status(tag.game) == booking.status
    prove if is_reported(listed, plan) { booking.status != :canceled }
    own = if booking.is_of(listed) { booking.game } else { booking.pregame else booking.game }
    guide = plan.guide.listings
    channels_are_the_leagues(listed, own, booking, listings, league, bookings, guide)
    prove booking.status == :canceled
      or any_listing_airs_on(guide, own, booking.channels)
      or has_no_channel(own, plan.placements)
    prove every missing in plan.unplaced() {
      any other in bookings { missing == other.game or missing == other.pregame }
    }

    prove every missing in plan.unplaced() {
      if missing.tag == listed.tag and missing.position == listed.position { missing == own }
    }

    prove is_reported(listed, plan) == plan.unplaced().has(own)
    prove if plan.unplaced().has(own) {
      not any_listing_airs(guide, own) and not this_listing_airs_elsewhere(guide, own)
    }

    prove if plan.unplaced().has(own) { not this_listing_airs_anywhere(guide, listed) }
    prove if plan.unplaced().has(own) and tag.role == :game {
      not any_listing_airs_on(guide, own, booking.channels)
    }
  }
}

proof fn channels_are_the_leagues(
  listed: Listing,
  own: Listing,
  booking: Booking,
  listings: [Listing],
  league: League,
  bookings: [Booking],
  guide: [Listing],
) {
  require are_bookings_of(bookings, listings, league) and bookings.has(booking)
  require own.is_same_airing(listed) and own.channel == booking.game.channel
  require own.tag?.game == booking.game.tag?.game and booking.channels.has(own.channel)
  claim any_listing_airs_on(guide, own, booking.channels)
    == (any_listing_airs(guide, listed) or any_listing_airs_on_overflow(guide, listed, league))
}

// If it's a pinned game or its pregame show, the games file lists it on this very channel.
pub spec fn keeps_pin(airing: Listing, listings: [Listing], league: League) -> Bool {
  tag = airing.tag else return true
  not league.is_pinned(tag.game) or any listed in listings {
    listed.tag == airing.tag and listed.channel == airing.channel and listed.slot == airing.slot
  }
}

pub proof fn pins_are_kept(
  airing: Listing,
  listings: [Listing],
  league: League,
  regular: Lineup,
  bookings: [Booking],
  plan: Plan,
) {
  require every program in regular.listings { program.is_regular() }
  require are_bookings_of(bookings, listings, league) and are_separate(bookings)
  require make(regular, bookings, league) == plan
  require plan.guide.listings.has(airing)
  claim keeps_pin(airing, listings, league)
}

// There's a broadcaster to tell of each game or pregame show, whether it airs or has no room.
pub proof fn has_broadcaster(
  listing: Listing,
  listings: [Listing],
  league: League,
  regular: Lineup,
  bookings: [Booking],
  plan: Plan,
) {
  require are_numbered(listings)
  require every program in regular.listings { program.is_regular() }
  require are_bookings_of(bookings, listings, league) and are_separate(bookings)
  require make(regular, bookings, league) == plan
  require plan.unplaced().has(listing)
    or (plan.guide.listings.has(listing) and listing.tag is not none)
  claim league.has_broadcaster(listing.channel)

  prove every booking in bookings { booking.channels.has(booking.game.channel) }
}
