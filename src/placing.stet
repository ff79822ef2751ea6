// Puts the games in a lineup, and then their pregame shows. Listings of one game at the same times
// may share an airing, which is then the channel's own listing if it has one.
import ./booking { Booking, are_separate }
import ./lineup { Lineup, collide }
import ./listing { Listing, same_airing }

// The guide has the same game or show, from any listing, on this one's channel and at its times.
pub spec fn is_carried(guide: [Listing], listing: Listing) -> Bool {
  any airing in guide {
    airing.tag == listing.tag and airing.channel == listing.channel and airing.slot == listing.slot
  }
}

// The game counts as placed: the guide has it, at its listed times, on a channel that it may use.
pub spec fn airs(guide: [Listing], booking: Booking) -> Bool {
  any channel in booking.channels { is_carried(guide, booking.game.on(channel)) }
}

// This very listing airs, and not just as it's listed.
pub spec fn airs_elsewhere(guide: [Listing], listing: Listing) -> Bool {
  any airing in guide {
    airing.tag == listing.tag and airing.position == listing.position and airing != listing
  }
}

// The guide has the show, at its listed times, on a channel where its game counts as placed.
pub spec fn airs_with_game(
  show: Listing,
  booking: Booking,
  games: [Listing],
  guide: [Listing],
) -> Bool {
  any channel in booking.channels {
    is_carried(games, booking.game.on(channel)) and is_carried(guide, show.on(channel))
  }
}

// The show is in the guide, or else a game or another show is using its time.
spec fn has_had_turn(show: Listing, guide: [Listing]) -> Bool {
  any other in guide { other.tag is not none and collide(other, show) }
}

// That's so on a channel where its game counts as placed, if there is one, and on its own if the
// game airs there.
pub spec fn was_offered(
  show: Listing,
  booking: Booking,
  games: [Listing],
  guide: [Listing],
) -> Bool {
  (not is_carried(games, booking.game) or has_had_turn(show, guide))
    and (not airs(games, booking) or any channel in booking.channels {
      is_carried(games, booking.game.on(channel)) and has_had_turn(show.on(channel), guide)
    })
}

// Each of the first games is on the channel that `channels` gives it. If that's none, earlier games
// have all of its channels.
pub spec fn are_placed(queue: [Booking], channels: [Text?], listings: [Listing]) -> Bool {
  channels.size <= queue.size and every at in 0..channels.size {
    if channels[at] is some(channel) {
      queue[at].channels.has(channel) and is_carried(listings, queue[at].game.on(channel))
    } else {
      every channel in queue[at].channels {
        any rival in 0..at {
          channels[rival] == channel and queue[rival].game.slot.overlaps(queue[at].game.slot)
        }
      }
    }
  }
}

pub fn carries(lineup: Lineup, listing: Listing) -> Bool {
  claim result == is_carried(lineup.listings, listing)

  same_airing(lineup.listings, listing) is not none
}

// The booking that lists this game on this very channel, at just these times.
fn host(airing: Listing, queue: [Booking]) -> read Booking? {
  queue.first_where(booking => booking.game.is_same_airing(airing))
}

// What the guide has if the game airs on this channel, which is that channel's own listing if any.
fn listing_on(channel: Text, booking: Booking, queue: [Booking]) -> Listing {
  proved require are_separate(queue)
  claim stands_for(result, booking.game.on(channel), queue)

  moved = booking.game.on(channel)
  if host(moved, queue) is some(own) { own.game } else { moved }
}

// The listing is this airing of the game, and is the channel's own if it has one.
spec fn stands_for(listing: Listing, game: Listing, queue: [Booking]) -> Bool {
  listing.is_same_airing(game)
    and (listing == game or any own in queue { listing == own.game })
    and every own in queue { listing == own.game or not listing.is_same_airing(own.game) }
}

spec fn is_placed_game(listing: Listing, queue: [Booking], channels: [Text?]) -> Bool {
  any at in 0..min(queue.size, channels.size) {
    channels[at] == listing.channel
      and stands_for(listing, queue[at].game.on(listing.channel), queue)
  }
}

// Returns the channel where each game has room.
pub fn place_games(edit lineup: Lineup, queue: [Booking], choices: [Size?]) -> List<Text?> {
  require lineup.listings.is_empty()
  proved require are_separate(queue)
  claim result.size == queue.size and are_placed(queue, result, lineup.listings)
  claim every listing in lineup.listings { is_placed_game(listing, queue, result) }

  var channels = List<Text?>()
  for at, booking in queue {
    invariant channels.size == at and are_placed(queue, channels, lineup.listings)
    invariant every listing in lineup.listings { is_placed_game(listing, queue, channels) }

    channels.push(place(edit lineup, booking, choices[at], queue))
  }

  channels
}

// Adds the game on the proposed channel, or else on the first that has room for all of it.
fn place(edit lineup: Lineup, booking: Booking, choice: Size?, queue: [Booking]) -> Text? {
  proved require are_separate(queue)
  claim if result is some(channel) {
    booking.channels.has(channel)
      and lineup.listings.last() is some(added)
      and lineup.listings == old lineup.listings + [added]
      and stands_for(added, booking.game.on(channel), queue)
  } else {
    lineup.listings == old lineup.listings and every channel in booking.channels {
      any other in lineup.listings { collide(other, booking.game.on(channel)) }
    }
  }

  if choice is some(at) and lineup.add(listing_on(booking.channels[at], booking, queue)) {
    return booking.channels[at]
  }

  for channel in booking.channels {
    if lineup.add(listing_on(channel, booking, queue)) { return channel }
  }

  none
}

// Where the game counts as placed. That's where it had room, if its own listing airs there.
// Otherwise it shares the first airing that's at its times and on one of its channels.
fn channel_of(booking: Booking, room: Text?, games: Lineup) -> Text? {
  proved require can_air_on(room, booking, games)
  claim can_air_on(result, booking, games) and (result is none) != airs(games.listings, booking)

  if room is some(channel) and games.listings.has(booking.game.on(channel)) { return channel }
  booking.channels.first_where(channel => carries(games, booking.game.on(channel)))
}

// If there's a channel, the booking may use it, and its game airs there at its times.
spec fn can_air_on(channel: Text?, booking: Booking, games: Lineup) -> Bool {
  id = channel else return true
  booking.channels.has(id) and is_carried(games.listings, booking.game.on(id))
}

// Each placed listing is on the channel that it got, and the others are as they were listed.
pub data Fates { placed: List<Listing> = [], left_out: List<Listing> = [] }

// With no room, a listing that only shares its own channel's airing hasn't gone anywhere.
fn Fates.record(edit self, listing: Listing, channel: Text?, room: Text?) {
  if channel is some(found) and (room is not none or found != listing.channel) {
    @placed.push(listing.on(found))
  } else {
    @left_out.push(listing)
  }
}

pub fn fates_of_games(games: Lineup, queue: [Booking], channels: [Text?]) -> Fates {
  require channels.size == queue.size
  proved require every at, booking in queue { can_air_on(channels[at], booking, games) }
  claim every game in result.placed { is_carried(games.listings, game) }
  claim every booking in queue {
    airs(games.listings, booking) or result.left_out.has(booking.game)
  }

  claim every game in result.left_out {
    any at, booking in queue {
      game == booking.game
        and channels[at] is none
        and (is_carried(games.listings, game) or not airs(games.listings, booking))
    }
  }

  var fates = Fates {}
  for at, booking in queue {
    fates.record(booking.game, channel_of(booking, channels[at], games), channels[at])
  }

  fates
}

// It's a booking's show, on a channel where that booking's game can air.
spec fn is_placed_pregame(listing: Listing, queue: [Booking], games: Lineup) -> Bool {
  any booking in queue {
    booking.pregame is some(show)
      and listing == show.on(listing.channel)
      and can_air_on(listing.channel, booking, games)
  }
}

spec fn adds_only_pregames(
  after: [Listing],
  before: [Listing],
  queue: [Booking],
  games: Lineup,
) -> Bool {
  (every listing in before { after.has(listing) }) and every listing in after {
    before.has(listing) or is_placed_pregame(listing, queue, games)
  }
}

pub fn place_pregames(
  edit lineup: Lineup,
  games: Lineup,
  queue: [Booking],
  channels: [Text?],
) -> Fates {
  require channels.size == queue.size
  proved require are_separate(queue)
  proved require every at, booking in queue { can_air_on(channels[at], booking, games) }
  proved require every listing in lineup.listings { listing.tag?.part == :game }
  claim adds_only_pregames(lineup.listings, old lineup.listings, queue, games)
  claim every show in result.placed { is_carried(lineup.listings, show) }
  claim every show in result.left_out {
    (any booking in queue { booking.pregame == show }) and not airs_elsewhere(lineup.listings, show)
  }

  claim every booking in queue {
    if booking.pregame is some(show) { was_offered(show, booking, games.listings, lineup.listings) }
  }

  claim every booking in queue {
    if booking.pregame is some(show) {
      airs_with_game(show, booking, games.listings, lineup.listings) or result.left_out.has(show)
    }
  }

  var fates = Fates {}
  for at, booking in queue {
    invariant adds_only_pregames(lineup.listings, old lineup.listings, queue, games)
    invariant every show in fates.left_out {
      (any done in 0..at { queue[done].pregame == show })
        and not airs_elsewhere(lineup.listings, show)
    }

    invariant every later in at..queue.size {
      if queue[later].pregame is some(show) { not airs_elsewhere(lineup.listings, show) }
    }

    show = booking.pregame else continue
    channel = place_pregame(edit lineup, show, booking, channels[at], games, queue)
    fates.record(show, channel, channels[at])
  }

  fates
}

// Adds the show where its game counts as placed. Failing that, it keeps any channel that its game
// had room on, which the search may have chosen for the show's sake.
fn place_pregame(
  edit lineup: Lineup,
  show: Listing,
  booking: Booking,
  room: Text?,
  games: Lineup,
  queue: [Booking],
) -> Text? {
  proved require are_separate(queue) and queue.has(booking) and booking.pregame == show
  proved require can_air_on(room, booking, games)
  proved require every listing in lineup.listings { listing.tag is not none }
  claim adds_only_pregames(lineup.listings, old lineup.listings, queue, games)
  claim was_offered(show, booking, games.listings, lineup.listings)
  claim if result is some(channel) {
    can_air_on(channel, booking, games) and is_carried(lineup.listings, show.on(channel))
  }

  claim every listing in lineup.listings {
    (old lineup.listings).has(listing)
      or (any other in queue { other.pregame == listing })
      or (result == listing.channel and listing == show.on(listing.channel))
  }

  // Its own channel has it too, if that airs the game though the listing has gone to overflow.
  if carries(games, booking.game) { _ = lineup.add(show) }

  channel = try channel_of(booking, room, games)
  if join(edit lineup, show, booking.game.on(channel), queue) { return channel }
  if join(edit lineup, show, booking.game.on(try room), queue) { room } else { none }
}

// Offers the show for this airing, after the channel's own, and returns whether its game now has a
// show there at its times. All that share an airing rank alike, so no other game's is overtaken.
fn join(edit lineup: Lineup, show: Listing, airing: Listing, queue: [Booking]) -> Bool {
  claim every listing in old lineup.listings { lineup.listings.has(listing) }
  claim every listing in lineup.listings {
    (old lineup.listings).has(listing)
      or (any own in queue { own.pregame == listing and own.game.is_same_airing(airing) })
      or (result and listing == show.on(airing.channel))
  }

  claim result == is_carried(lineup.listings, show.on(airing.channel))
  claim any other in lineup.listings { collide(other, show.on(airing.channel)) }

  if host(airing, queue)?.pregame is some(own) { _ = lineup.add(own) }
  moved = show.on(airing.channel)
  lineup.add(moved) or carries(lineup, moved)
}
