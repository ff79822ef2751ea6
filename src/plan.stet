// Decides what airs where. Games come first, then their pregame shows, then regular programs. Parts
// and filler go in the time that's left.
import ./booking { Booking, are_separate }
import ./league { League }
import ./lineup { Lineup, collide }
import ./listing { Listing }
import ./on_air {
  any_listing_airs, any_listing_airs_on, any_listing_airs_with_game, this_listing_airs_elsewhere,
}
import ./patches { are_covered, is_patch_in }
import ./placing {
  Placement, are_by_priority, has_no_channel, is_game_or_show_of, is_taken, is_wanted, place_all,
  was_offered,
}
import ./search
import ./stretch { Stretch, are_disjoint, is_shared_out }

pub data Plan {
  guide: Lineup,
  // What became of each game and pregame show that isn't canceled.
  placements: List<Placement>,
  displaced: List<Listing>,  // The regular programs that aren't in the guide whole.
  stretches: List<Stretch>,  // What the games and shows leave of their time.
  search_gave_up: Bool,      // The search gave up somewhere, so there may be a better plan.
}

// The games and pregame shows to report.
pub fn Plan.unplaced(self) -> List<Listing> {
  claim every listing: Listing {
    result.has(listing) == any placement in @placements {
      placement.listing == listing and placement.fate == :unplaced
    }
  }

  @placements.filter(placement => placement.fate == :unplaced).map(placement => placement.listing)
}

spec fn has_program(listings: [Listing], channel: Text, moment: Moment) -> Bool {
  any listing in listings { listing.is_on(channel, moment) }
}

// At each moment of the listing's time, one of the others is on its channel.
spec fn is_spanned(listing: Listing, others: [Listing]) -> Bool {
  every moment: Moment {
    if listing.is_on(listing.channel, moment) { has_program(others, listing.channel, moment) }
  }
}

// The part was made from this program, and airs on its channel and in its time.
spec fn is_inside(part: Listing, program: Listing) -> Bool {
  part.position == program.position
    and part.channel == program.channel
    and program.slot.start <= part.slot.start
    and part.slot.stop <= program.slot.stop
}

spec fn playoffs_in(guide: Lineup) -> [Listing] {
  guide.listings.filter(listing => listing.tag is not none)
}

pub fn make(
  regular: Lineup,
  bookings: [Booking],
  league: League,
  max_steps: Size = search.default_max_steps,
) -> Plan {
  proved require are_separate(bookings)
  proved require every listing in regular.listings { listing.is_regular() }

  // A game that isn't canceled airs whole, or else has no channel.
  claim every booking in bookings {
    booking.status == :canceled
      or any_listing_airs_on(result.guide.listings, booking.game, booking.channels)
      or has_no_channel(booking.game, result.placements)
  }

  // It's left out only if other games have all of its channels, and never for a less certain one.
  // A pinned game is left out for an unpinned one only if that's required and it's just possible.
  claim every booking in bookings {
    booking.status == :canceled
      or any_listing_airs_on(result.guide.listings, booking.game, booking.channels)
      or every channel in booking.channels {
        is_taken(channel, booking, bookings, result.guide.listings)
      }
  }

  // Its pregame show airs with it, or else has no channel. It never gives way to a regular program.
  claim every booking in bookings {
    if booking.status != :canceled and booking.pregame is some(show) {
      any_listing_airs_with_game(show, booking, result.guide.listings, result.guide.listings)
        or has_no_channel(show, result.placements)
    }
  }

  claim every booking in bookings {
    if booking.status != :canceled and booking.pregame is some(show) {
      was_offered(show, booking, result.guide.listings, result.guide.listings)
    }
  }

  // A channel that airs a game at the times that it lists it has its own listing.
  claim every booking in bookings {
    if booking.status != :canceled and any_listing_airs(result.guide.listings, booking.game) {
      result.guide.listings.has(booking.game)
    }
  }

  // Each fate is true. So what has no channel is reported just if it doesn't air where it's listed.
  claim every placement in result.placements {
    placement.is_true_of(result.guide.listings, bookings)
  }

  // There are no false alarms, on a channel where the guide has it at those times or anywhere else.
  claim every missing in result.unplaced() {
    is_wanted(missing, bookings)
      and not any_listing_airs(result.guide.listings, missing)
      and not this_listing_airs_elsewhere(result.guide.listings, missing)
  }

  claim every booking in bookings {
    if any_listing_airs_on(result.guide.listings, booking.game, booking.channels) {
      not result.unplaced().has(booking.game)
    }
  }

  // Nothing of a canceled game airs, nor a pregame show without its game, and neither is cut short.
  claim every listing in result.guide.listings {
    regular.listings.has(listing) or listing.patch is not none or any booking in bookings {
      booking.status != :canceled and is_game_or_show_of(listing, booking, result.guide.listings)
    }
  }

  // A regular program is missing only if a game or a show that airs is using its time.
  claim every listing in regular.listings {
    result.guide.listings.has(listing)
      or any other in result.guide.listings { other.tag is not none and collide(other, listing) }
  }

  // Just those are called displaced.
  claim every listing: Listing {
    result.displaced.has(listing)
      == (regular.listings.has(listing) and not result.guide.listings.has(listing))
  }

  // The stretches are just the time that games and shows leave of them, each as long as it can be.
  claim every stretch in result.stretches {
    result.displaced.has(stretch.program) and stretch.is_left_by(playoffs_in(result.guide))
  }

  claim every program in result.displaced {
    is_shared_out(program, playoffs_in(result.guide), result.stretches)
  }

  claim are_disjoint(result.stretches)

  // On a channel with fill, each gets a part or filler. There's none anywhere else.
  claim are_covered(result.stretches, result.guide.listings, league)
  claim every listing in result.guide.listings {
    listing.patch is none or is_patch_in(listing, result.stretches, league)
  }

  // Such a channel is never dark when it had a regular program. A Lineup never has two at once.
  claim every program in regular.listings {
    league.fill(program.channel) is none or is_spanned(program, result.guide.listings)
  }

  // A part airs only in its own program's time, and filler only in displaced programs' time.
  claim every listing in result.guide.listings {
    if listing.patch == :filler {
      is_spanned(listing, result.displaced)
    } else {
      listing.patch is none or any program in result.displaced { is_inside(listing, program) }
    }
  }

  queue = by_priority(bookings)
  proposal = search.propose(queue, max_steps)
  (playoffs, placements) = place_all(queue, proposal.choices)
  displaced = playoffs.shut_out(regular)
  stretches = stretch.find_all(displaced, playoffs)
  guide = merge(playoffs, regular, stretches, league)

  // The claims follow from those of the calls above, as merging adds no game or show.
  prove every listing: Listing {
    playoffs_in(guide).has(listing) == playoffs.listings.has(listing)
  }

  proof placing.only_playoffs_count(queue, bookings, placements, playoffs.listings, guide.listings)
  proof stretch.order_is_ignored(displaced, stretches, playoffs.listings, playoffs_in(guide))
  prove every program in displaced {
    if league.fill(program.channel) is not none { is_spanned(program, guide.listings) }
  } by {
    is_never_dark(program, playoffs, stretches, guide, league)
  }

  Plan { guide, placements, displaced, stretches, search_gave_up: proposal.gave_up }
}

// Each is a stretch that the playoffs leave of a regular program that they displace.
spec fn are_left_open(stretches: [Stretch], playoffs: Lineup, regular: Lineup) -> Bool {
  every stretch in stretches {
    regular.listings.has(stretch.program)
      and not playoffs.has_room_for(stretch.program)
      and stretch.is_left_by(playoffs.listings)
  }
}

// The games and shows, the regular programs that they leave whole, and the parts and filler.
fn merge(playoffs: Lineup, regular: Lineup, stretches: [Stretch], league: League) -> Lineup {
  proved require are_disjoint(stretches)
  proved require are_left_open(stretches, playoffs, regular)

  claim every listing in playoffs.listings { result.listings.has(listing) }
  claim every listing in regular.listings {
    result.listings.has(listing) or any other in playoffs.listings { collide(other, listing) }
  }

  claim every listing in result.listings {
    playoffs.listings.has(listing)
      or regular.listings.has(listing)
      or (listing.patch is not none and is_patch_in(listing, stretches, league))
  }

  claim are_covered(stretches, result.listings, league)

  whole = playoffs.over(regular)
  added = patches.covering(stretches, league)
  prove every listing in whole.listings {
    every patch in added { not collide(listing, patch) }
  } by {
    has_room(patch, listing, playoffs, regular, stretches, league)
  }

  whole.plus(added)
}

// A patch is in a stretch, which neither a game, a show nor a program that airs whole can be using.
proof fn has_room(
  patch: Listing,
  listing: Listing,
  playoffs: Lineup,
  regular: Lineup,
  stretches: [Stretch],
  league: League,
) {
  require is_patch_in(patch, stretches, league)
  require are_left_open(stretches, playoffs, regular)

  require playoffs.listings.has(listing)
    or (regular.listings.has(listing) and playoffs.has_room_for(listing))
  claim not collide(listing, patch)

  moment = max(listing.slot.start, patch.slot.start)
  prove if patch.is_on(patch.channel, moment) {
    any stretch in stretches { stretch.is_on(patch.channel, moment) }
  }
}

proof fn is_never_dark(
  program: Listing,
  playoffs: Lineup,
  stretches: [Stretch],
  guide: Lineup,
  league: League,
) {
  require league.fill(program.channel) is not none
  require is_shared_out(program, playoffs.listings, stretches)
  require every listing in playoffs.listings { guide.listings.has(listing) }
  require are_covered(stretches, guide.listings, league)
  claim is_spanned(program, guide.listings)
}

// Certain games come before possible ones, then pinned before unpinned, then earlier before later,
// then in the file's order. So a certain game moves aside for a possible one that's pinned, as it
// would for any game with no other channel, but is never left out for it.
fn by_priority(bookings: [Booking]) -> List<Booking> {
  claim if are_separate(bookings) { are_separate(result) }
  claim every booking in bookings { booking.status == :canceled or result.has(booking) }
  claim every booking in result { booking.status != :canceled and bookings.has(booking) }
  claim are_by_priority(result)

  in_order = bookings.sorted_by(booking => (not booking.is_pinned, booking.game.slot.start))
  in_order.filter(booking => booking.status == :certain)
    + in_order.filter(booking => booking.status == :possible)
}
