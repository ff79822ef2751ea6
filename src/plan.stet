// Decides what airs where. Games come first, then their pregame shows, then regular programs. Parts
// and filler go in the time that's left.
import ./booking { Booking, are_separate }
import ./league { League }
import ./lineup { Lineup, collide }
import ./listing { Listing }
import ./patches { are_covered, is_patch_in }
import ./placing {
  airs, airs_elsewhere, airs_with_game, are_placed, carries, fates_of_games, is_carried,
  place_games, place_pregames, was_offered,
}
import ./search
import ./stretch { Stretch, are_disjoint, is_shared_out }

pub data Plan {
  guide: Lineup,
  placed: List<Listing>,     // Each game and show on the channel that it got, which it may share.
  left_out: List<Listing>,   // Those that aren't canceled, but got none.
  unplaced: List<Listing>,   // Those of them to report, as they don't air where they're listed.
  displaced: List<Listing>,  // The regular programs that aren't in the guide whole.
  stretches: List<Stretch>,  // What the games and shows leave of their time.
  was_cut_short: Bool,       // The search gave up somewhere, so there may be a better plan.
}

pub spec fn airs_anywhere(guide: [Listing], listing: Listing) -> Bool {
  any airing in guide {
    airing.tag == listing.tag and airing.position == listing.position
  }
}

// The listing is the booking's game on a channel that it may use, or its pregame show with it.
spec fn is_part_of(listing: Listing, booking: Booking, guide: [Listing]) -> Bool {
  game = booking.game.on(listing.channel)
  booking.channels.has(listing.channel)
    and is_carried(guide, game)
    and (listing == game or (booking.pregame is some(show) and listing == show.on(listing.channel)))
}

// The rival is surer to be played. Or it's as sure, and is pinned if the booking is.
spec fn may_keep_out(rival: Booking, booking: Booking) -> Bool {
  if rival.status == booking.status {
    rival.is_pinned or not booking.is_pinned
  } else {
    rival.status == :certain
  }
}

// A game that may keep this one out is using the channel at the booking's time.
spec fn is_taken(channel: Text, booking: Booking, bookings: [Booking], guide: [Listing]) -> Bool {
  any rival in bookings {
    may_keep_out(rival, booking)
      and is_carried(guide, rival.game.on(channel))
      and collide(rival.game.on(channel), booking.game.on(channel))
  }
}

spec fn has_program(listings: [Listing], channel: Text, moment: Moment) -> Bool {
  any listing in listings { listing.is_on(channel, moment) }
}

// At each moment of the listing's time, one of the others is on its channel.
spec fn is_spanned(listing: Listing, others: [Listing]) -> Bool {
  every moment: Moment {
    if listing.is_on(listing.channel, moment) { has_program(others, listing.channel, moment) }
  }
}

// The part was made from this program, and airs on its channel and in its time.
spec fn is_inside(part: Listing, program: Listing) -> Bool {
  part.position == program.position
    and part.channel == program.channel
    and program.slot.start <= part.slot.start
    and part.slot.stop <= program.slot.stop
}

spec fn playoffs_in(guide: Lineup) -> [Listing] {
  guide.listings.filter(listing => listing.tag is not none)
}

pub fn make(
  regular: Lineup,
  bookings: [Booking],
  league: League,
  max_steps: Size = search.default_max_steps,
) -> Plan {
  proved require are_separate(bookings)
  proved require every listing in regular.listings { listing.is_regular() }

  // A game that isn't canceled airs whole, or else is left out.
  claim every booking in bookings {
    booking.status == :canceled
      or airs(result.guide.listings, booking)
      or result.left_out.has(booking.game)
  }

  // It's left out only if other games have all of its channels, and never for a less certain one.
  // A pinned game is left out for an unpinned one only if that's required and it's just possible.
  claim every booking in bookings {
    booking.status == :canceled
      or airs(result.guide.listings, booking)
      or every channel in booking.channels {
        is_taken(channel, booking, bookings, result.guide.listings)
      }
  }

  // Its pregame show airs with it, or else is left out. It never gives way to a regular program.
  claim every booking in bookings {
    if booking.status != :canceled and booking.pregame is some(show) {
      airs_with_game(show, booking, result.guide.listings, result.guide.listings)
        or result.left_out.has(show)
    }
  }

  claim every booking in bookings {
    if booking.status != :canceled and booking.pregame is some(show) {
      was_offered(show, booking, result.guide.listings, result.guide.listings)
    }
  }

  // A channel that airs a game at the times that it lists it has its own listing.
  claim every booking in bookings {
    if booking.status != :canceled and is_carried(result.guide.listings, booking.game) {
      result.guide.listings.has(booking.game)
    }
  }

  // What's called left out isn't canceled, and airs nowhere unless it's where it's listed.
  claim every missing in result.left_out {
    any booking in bookings {
      booking.status != :canceled and (missing == booking.game or missing == booking.pregame)
    }
  }

  claim every missing in result.left_out { not airs_elsewhere(result.guide.listings, missing) }

  // What's called placed is on the air, from its own listing or another.
  claim every listing in result.placed { is_carried(result.guide.listings, listing) }

  // There are no false alarms, on a channel where the guide has it at those times or anywhere else.
  claim every missing in result.unplaced {
    result.left_out.has(missing) and not is_carried(result.guide.listings, missing)
  }

  claim every booking in bookings {
    if airs(result.guide.listings, booking) { not result.unplaced.has(booking.game) }
  }

  // All else that's left out is reported.
  claim every missing in result.left_out {
    result.unplaced.has(missing) or is_carried(result.guide.listings, missing)
  }

  // Nothing of a canceled game airs, nor a pregame show without its game, and neither is cut short.
  claim every listing in result.guide.listings {
    regular.listings.has(listing) or listing.patch is not none or any booking in bookings {
      booking.status != :canceled and is_part_of(listing, booking, result.guide.listings)
    }
  }

  // A regular program is missing only if a game or a show that airs is using its time.
  claim every listing in regular.listings {
    result.guide.listings.has(listing)
      or any other in result.guide.listings { other.tag is not none and collide(other, listing) }
  }

  // Just those are called displaced.
  claim every listing: Listing {
    result.displaced.has(listing)
      == (regular.listings.has(listing) and not result.guide.listings.has(listing))
  }

  // The stretches are just the time that games and shows leave of them, each as long as it can be.
  claim every stretch in result.stretches {
    result.displaced.has(stretch.program) and stretch.is_left_by(playoffs_in(result.guide))
  }

  claim every program in result.displaced {
    is_shared_out(program, playoffs_in(result.guide), result.stretches)
  }

  claim are_disjoint(result.stretches)

  // On a channel with fill, each gets a part or filler. There's none anywhere else.
  claim are_covered(result.stretches, result.guide.listings, league)
  claim every listing in result.guide.listings {
    listing.patch is none or is_patch_in(listing, result.stretches, league)
  }

  // Such a channel is never dark when it had a regular program. A Lineup never has two at once.
  claim every program in regular.listings {
    league.fill(program.channel) is none or is_spanned(program, result.guide.listings)
  }

  // A part airs only in its own program's time, and filler only in displaced programs' time.
  claim every listing in result.guide.listings {
    if listing.patch == :filler {
      is_spanned(listing, result.displaced)
    } else {
      listing.patch is none or any program in result.displaced { is_inside(listing, program) }
    }
  }

  queue = by_priority(bookings)
  proposal = search.propose(queue, max_steps)
  var games = Lineup.empty()
  channels = place_games(edit games, queue, proposal.choices)
  game_fates = fates_of_games(games, queue, channels)
  prove every game in game_fates.left_out {
    game.tag?.part == :game and not airs_elsewhere(games.listings, game)
  }

  var playoffs = copy games
  show_fates = place_pregames(edit playoffs, games, queue, channels)
  prove every show in show_fates.left_out { show.tag?.part == :pregame }
  displaced = playoffs.shut_out(regular)
  stretches = stretch.find_all(displaced, playoffs)
  guide = merge(playoffs, regular, stretches, league)
  prove every listing in playoffs.listings { listing.tag is not none }
  prove every listing: Listing {
    playoffs_in(guide).has(listing) == playoffs.listings.has(listing)
  }

  proof stretch.order_is_ignored(displaced, stretches, playoffs.listings, playoffs_in(guide))
  prove every program in displaced {
    if league.fill(program.channel) is not none { is_spanned(program, guide.listings) }
  } by {
    is_never_dark(program, playoffs, stretches, guide, league)
  }

  prove are_placed(queue, channels, guide.listings)
  prove every at, booking in queue {
    if channels[at] is none {
      every channel in booking.channels { is_taken(channel, booking, bookings, guide.listings) }
    }
  }

  prove every listing in playoffs.listings {
    any booking in queue { is_part_of(listing, booking, guide.listings) }
  }

  prove every listing in games.listings { guide.listings.has(listing) }
  prove every listing in guide.listings { listing.tag is none or playoffs.listings.has(listing) }
  prove every listing in guide.listings {
    listing.tag?.part != :game or games.listings.has(listing)
  }

  prove every booking in queue {
    airs(guide.listings, booking) == airs(games.listings, booking)
  }

  prove every booking in queue {
    if booking.pregame is some(show) {
      was_offered(show, booking, guide.listings, guide.listings)
        and (airs_with_game(show, booking, guide.listings, guide.listings)
          or show_fates.left_out.has(show))
    }
  } by {
    if booking.pregame is some(show) {
      merging_keeps_shows(show, booking, games.listings, playoffs.listings, guide.listings)
    }
  }

  prove every game in game_fates.left_out { not airs_elsewhere(guide.listings, game) }
  prove every show in show_fates.left_out { not airs_elsewhere(guide.listings, show) }

  left_out = game_fates.left_out + show_fates.left_out
  Plan {
    guide,
    placed: game_fates.placed + show_fates.placed,
    left_out,
    unplaced: not_carried(left_out, playoffs),
    displaced,
    stretches,
    was_cut_short: proposal.was_cut_short,
  }
}

proof fn merging_keeps_shows(
  show: Listing,
  booking: Booking,
  games: [Listing],
  playoffs: [Listing],
  guide: [Listing],
) {
  require booking.game.tag?.part == :game
  require every listing in games { guide.has(listing) }
  require every listing in playoffs { guide.has(listing) }
  require every listing in guide { listing.tag?.part != :game or games.has(listing) }
  claim if was_offered(show, booking, games, playoffs) { was_offered(show, booking, guide, guide) }
  claim if airs_with_game(show, booking, games, playoffs) {
    airs_with_game(show, booking, guide, guide)
  }
}

// Each is a stretch that the playoffs leave of a regular program that they displace.
spec fn are_left_open(stretches: [Stretch], playoffs: Lineup, regular: Lineup) -> Bool {
  every stretch in stretches {
    regular.listings.has(stretch.program)
      and not playoffs.has_room_for(stretch.program)
      and stretch.is_left_by(playoffs.listings)
  }
}

// The games and shows, the regular programs that they leave whole, and the parts and filler.
fn merge(playoffs: Lineup, regular: Lineup, stretches: [Stretch], league: League) -> Lineup {
  proved require are_disjoint(stretches)
  proved require are_left_open(stretches, playoffs, regular)

  claim every listing in playoffs.listings { result.listings.has(listing) }
  claim every listing in regular.listings {
    result.listings.has(listing) or any other in playoffs.listings { collide(other, listing) }
  }

  claim every listing in result.listings {
    playoffs.listings.has(listing)
      or regular.listings.has(listing)
      or (listing.patch is not none and is_patch_in(listing, stretches, league))
  }

  claim are_covered(stretches, result.listings, league)

  whole = playoffs.over(regular)
  added = patches.covering(stretches, league)
  prove every listing in whole.listings {
    every patch in added { not collide(listing, patch) }
  } by {
    has_room(patch, listing, playoffs, regular, stretches, league)
  }

  whole.plus(added)
}

// A patch is in a stretch, which neither a game, a show nor a program that airs whole can be using.
proof fn has_room(
  patch: Listing,
  listing: Listing,
  playoffs: Lineup,
  regular: Lineup,
  stretches: [Stretch],
  league: League,
) {
  require is_patch_in(patch, stretches, league)
  require are_left_open(stretches, playoffs, regular)

  require playoffs.listings.has(listing)
    or (regular.listings.has(listing) and playoffs.has_room_for(listing))
  claim not collide(listing, patch)

  moment = max(listing.slot.start, patch.slot.start)
  prove if patch.is_on(patch.channel, moment) {
    any stretch in stretches { stretch.is_on(patch.channel, moment) }
  }
}

proof fn is_never_dark(
  program: Listing,
  playoffs: Lineup,
  stretches: [Stretch],
  guide: Lineup,
  league: League,
) {
  require league.fill(program.channel) is not none
  require is_shared_out(program, playoffs.listings, stretches)
  require every listing in playoffs.listings { guide.listings.has(listing) }
  require are_covered(stretches, guide.listings, league)
  claim is_spanned(program, guide.listings)
}

fn not_carried(left_out: [Listing], playoffs: Lineup) -> List<Listing> {
  claim every listing: Listing {
    result.has(listing) == (left_out.has(listing) and not is_carried(playoffs.listings, listing))
  }

  left_out.filter(listing => not carries(playoffs, listing))
}

// Certain games come before possible ones, then pinned before unpinned, then earlier before later,
// then in the file's order. So a certain game moves aside for a possible one that's pinned, as it
// would for any game with no other channel, but is never left out for it.
fn by_priority(bookings: [Booking]) -> List<Booking> {
  claim if are_separate(bookings) { are_separate(result) }
  claim every booking in bookings { booking.status == :canceled or result.has(booking) }
  claim every booking in result { booking.status != :canceled and bookings.has(booking) }
  claim every j in 0..result.size {
    every i in 0..j { may_keep_out(result[i], result[j]) }
  }

  in_order = bookings.sorted_by(booking => (not booking.is_pinned, booking.game.slot.start))
  in_order.filter(booking => booking.status == :certain)
    + in_order.filter(booking => booking.status == :possible)
}
