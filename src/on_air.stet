// The ways in which claims say that a game or a pregame show is on the air.
//
// A game may be listed on several channels, and those listings may share an airing. So each name
// says whose airing counts. `this_listing` is one <programme> of the games file, and `any_listing`
// is any that's of the same game or show, at the same times.
import ./booking { Booking }
import ./league { League }
import ./listing { Listing }

pub spec fn this_listing_airs_anywhere(guide: [Listing], listing: Listing) -> Bool {
  any airing in guide {
    airing.tag == listing.tag and airing.position == listing.position
  }
}

// It airs, and not just as it's listed.
pub spec fn this_listing_airs_elsewhere(guide: [Listing], listing: Listing) -> Bool {
  any airing in guide {
    airing.tag == listing.tag and airing.position == listing.position and airing != listing
  }
}

// The game or show airs on this listing's channel.
pub spec fn any_listing_airs(guide: [Listing], listing: Listing) -> Bool {
  any airing in guide {
    airing.tag == listing.tag and airing.channel == listing.channel and airing.slot == listing.slot
  }
}

// It airs on one of these channels. If they're those that a game may use, it counts as placed.
pub spec fn any_listing_airs_on(guide: [Listing], listing: Listing, channels: [Text]) -> Bool {
  any channel in channels { any_listing_airs(guide, listing.on(channel)) }
}

// It isn't pinned, and airs on a channel that the league file lets this listing use.
pub spec fn any_listing_airs_on_overflow(
  guide: [Listing],
  listed: Listing,
  league: League,
) -> Bool {
  listed.tag is some(tag) and not league.is_pinned(tag.game) and any airing in guide {
    airing.tag == tag
      and airing.slot == listed.slot
      and league.permits(listed.channel, airing.channel)
  }
}

// If a channel is given, the booking may use it, and its game airs there.
pub spec fn any_listing_airs_where_given(
  guide: [Listing],
  booking: Booking,
  channel: Text?,
) -> Bool {
  id = channel else return true
  booking.channels.has(id) and any_listing_airs(guide, booking.game.on(id))
}

// `guide` has the show on one of the booking's channels, where `games` has its game.
pub spec fn any_listing_airs_with_game(
  show: Listing,
  booking: Booking,
  games: [Listing],
  guide: [Listing],
) -> Bool {
  any channel in booking.channels {
    any_listing_airs(games, booking.game.on(channel)) and any_listing_airs(guide, show.on(channel))
  }
}
