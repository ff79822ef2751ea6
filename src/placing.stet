// Puts the games in a lineup, and then their pregame shows. Listings of one game at the same times
// may share an airing, which is then the channel's own listing if it has one.
import ./booking { Booking, are_separate }
import ./lineup { Lineup, collide }
import ./listing { Listing, same_airing }
import ./on_air {
  any_listing_airs, any_listing_airs_on, any_listing_airs_where_given, any_listing_airs_with_game,
  this_listing_airs_elsewhere,
}

// What became of a listing that isn't canceled. The first two count as placed.
pub type Fate =
  | given_channel  // It has a channel, where it may share an airing with other listings.
  | airs_anyway    // It was given none, but its own channel has that game or show at its times.
  | unplaced       // It has to be reported.

// The listing is on the channel that it was given, or else as it was listed.
pub data Placement { listing: Listing, fate: Fate }

// The show is in the guide, or else a game or another show is using its time.
spec fn has_had_turn(show: Listing, guide: [Listing]) -> Bool {
  any other in guide { other.tag is not none and collide(other, show) }
}

// That's so on a channel where its game counts as placed, if there is one, and on its own if the
// game airs there.
pub spec fn was_offered(
  show: Listing,
  booking: Booking,
  games: [Listing],
  guide: [Listing],
) -> Bool {
  (not any_listing_airs(games, booking.game) or has_had_turn(show, guide))
    and (not any_listing_airs_on(games, booking.game, booking.channels)
      or any channel in booking.channels {
        any_listing_airs(games, booking.game.on(channel)) and has_had_turn(show.on(channel), guide)
      })
}

// The listing is the booking's game on a channel that it may use, or its pregame show with it.
pub spec fn is_game_or_show_of(listing: Listing, booking: Booking, guide: [Listing]) -> Bool {
  game = booking.game.on(listing.channel)
  booking.channels.has(listing.channel)
    and any_listing_airs(guide, game)
    and (listing == game or (booking.pregame is some(show) and listing == show.on(listing.channel)))
}

// The rival is surer to be played. Or it's as sure, and is pinned if the booking is.
spec fn may_keep_out(rival: Booking, booking: Booking) -> Bool {
  if rival.status == booking.status {
    rival.is_pinned or not booking.is_pinned
  } else {
    rival.status == :certain
  }
}

// A game that may keep this one out is using the channel at the booking's time.
pub spec fn is_taken(
  channel: Text,
  booking: Booking,
  bookings: [Booking],
  guide: [Listing],
) -> Bool {
  any rival in bookings {
    may_keep_out(rival, booking)
      and any_listing_airs(guide, rival.game.on(channel))
      and collide(rival.game.on(channel), booking.game.on(channel))
  }
}

pub spec fn has_no_channel(listing: Listing, placements: [Placement]) -> Bool {
  any placement in placements {
    placement.listing == listing and placement.fate != :given_channel
  }
}

// The listing is on the air just if it counts as placed. With no channel, it's a game or a show
// that isn't canceled, and it airs nowhere unless that's where it's listed.
pub spec fn Placement.is_true_of(self, guide: [Listing], bookings: [Booking]) -> Bool {
  any_listing_airs(guide, @listing) == (@fate != :unplaced)
    and (@fate == :given_channel
      or (is_wanted(@listing, bookings) and not this_listing_airs_elsewhere(guide, @listing)))
}

// It's a game or a show that isn't canceled, just as it was booked.
pub spec fn is_wanted(listing: Listing, bookings: [Booking]) -> Bool {
  any booking in bookings {
    booking.status != :canceled and (listing == booking.game or listing == booking.pregame)
  }
}

// Each booking may keep out all the later ones.
pub spec fn are_by_priority(queue: [Booking]) -> Bool {
  every j in 0..queue.size {
    every i in 0..j { may_keep_out(queue[i], queue[j]) }
  }
}

// These two gather what plan.make claims of one booking's game, and of its pregame show.
pub spec fn is_game_settled(
  booking: Booking,
  queue: [Booking],
  guide: [Listing],
  placements: [Placement],
) -> Bool {
  (not any_listing_airs(guide, booking.game) or guide.has(booking.game))
    and if any_listing_airs_on(guide, booking.game, booking.channels) {
      not placements.has(Placement { listing: booking.game, fate: :unplaced })
    } else {
      has_no_channel(booking.game, placements)
        and every channel in booking.channels { is_taken(channel, booking, queue, guide) }
    }
}

pub spec fn is_show_settled(booking: Booking, guide: [Listing], placements: [Placement]) -> Bool {
  show = booking.pregame else return true
  was_offered(show, booking, guide, guide)
    and (any_listing_airs_with_game(show, booking, guide, guide)
      or has_no_channel(show, placements))
}

// Returns the games and shows that air, and what became of each listing. `choices` are only
// proposals, so the claims hold whatever they are.
pub fn place_all(queue: [Booking], choices: [Size?]) -> (Lineup, List<Placement>) {
  proved require are_separate(queue) and are_by_priority(queue)
  proved require every booking in queue { booking.status != :canceled }
  claim every booking in queue { is_game_settled(booking, queue, result.0.listings, result.1) }
  claim every booking in queue { is_show_settled(booking, result.0.listings, result.1) }
  claim every placement in result.1 { placement.is_true_of(result.0.listings, queue) }
  claim every listing in result.0.listings {
    any booking in queue { is_game_or_show_of(listing, booking, result.0.listings) }
  }

  var games = Lineup.empty()
  rooms = place_games(edit games, queue, choices)
  var playoffs = copy games
  given_to_shows = place_pregames(edit playoffs, games, queue, rooms)
  of_games = placements_of_games(games, queue, rooms)
  of_shows = placements_of_shows(playoffs, queue, rooms, given_to_shows)

  prove every at, booking in queue {
    if rooms[at] is none {
      every channel in booking.channels { is_taken(channel, booking, queue, playoffs.listings) }
    }
  }

  prove every listing in playoffs.listings {
    listing.tag?.role != :game or games.listings.has(listing)
  }

  prove every booking in queue {
    any_listing_airs_on(playoffs.listings, booking.game, booking.channels)
      == any_listing_airs_on(games.listings, booking.game, booking.channels)
  }

  prove every placement in of_games { placement.is_true_of(playoffs.listings, queue) }
  prove every booking in queue { is_show_settled(booking, playoffs.listings, of_shows) } by {
    adding_keeps_shows(booking, games.listings, playoffs.listings, playoffs.listings)
  }

  (playoffs, of_games + of_shows)
}

// What's true of a show stays true as anything but games is added.
proof fn adding_keeps_shows(
  booking: Booking,
  games: [Listing],
  playoffs: [Listing],
  guide: [Listing],
) {
  require booking.game.tag?.role == :game
  require every listing in games { guide.has(listing) }
  require every listing in playoffs { guide.has(listing) }
  require every listing in guide { listing.tag?.role != :game or games.has(listing) }
  claim if booking.pregame is some(show) and was_offered(show, booking, games, playoffs) {
    was_offered(show, booking, guide, guide)
  }

  claim if booking.pregame is some(show)
      and any_listing_airs_with_game(show, booking, games, playoffs) {
    any_listing_airs_with_game(show, booking, guide, guide)
  }
}

// All that `place_all` claims still holds of the whole guide, and among all the bookings.
pub proof fn only_playoffs_count(
  queue: [Booking],
  bookings: [Booking],
  placements: [Placement],
  playoffs: [Listing],
  guide: [Listing],
) {
  require are_separate(queue) and every booking in queue { bookings.has(booking) }
  require every listing: Listing {
    playoffs.has(listing) == (listing.tag is not none and guide.has(listing))
  }

  require every booking in queue { is_game_settled(booking, queue, playoffs, placements) }
  require every booking in queue { is_show_settled(booking, playoffs, placements) }
  require every placement in placements { placement.is_true_of(playoffs, queue) }
  claim every booking in queue { is_game_settled(booking, bookings, guide, placements) }
  claim every booking in queue { is_show_settled(booking, guide, placements) } by {
    adding_keeps_shows(booking, playoffs, playoffs, guide)
  }

  claim every placement in placements { placement.is_true_of(guide, bookings) }

  prove every booking in queue {
    any_listing_airs_on(guide, booking.game, booking.channels)
      == any_listing_airs_on(playoffs, booking.game, booking.channels)
  }

  prove every placement in placements { placement.listing.tag is not none }
}

// Each of the first games is on the channel that `rooms` gives it. If that's none, earlier games
// have all of its channels.
spec fn are_placed(queue: [Booking], rooms: [Text?], listings: [Listing]) -> Bool {
  rooms.size <= queue.size and every at in 0..rooms.size {
    if rooms[at] is some(channel) {
      queue[at].channels.has(channel) and any_listing_airs(listings, queue[at].game.on(channel))
    } else {
      every channel in queue[at].channels {
        any rival in 0..at {
          rooms[rival] == channel and queue[rival].game.slot.overlaps(queue[at].game.slot)
        }
      }
    }
  }
}

fn has_same_airing(lineup: Lineup, listing: Listing) -> Bool {
  claim result == any_listing_airs(lineup.listings, listing)

  same_airing(lineup.listings, listing) is not none
}

// The booking that lists this game on this very channel, at just these times.
fn host(airing: Listing, queue: [Booking]) -> read Booking? {
  queue.first_where(booking => booking.game.is_same_airing(airing))
}

// What the guide has if the game airs on this channel, which is that channel's own listing if any.
fn listing_on(channel: Text, booking: Booking, queue: [Booking]) -> Listing {
  proved require are_separate(queue)
  claim stands_for(result, booking.game.on(channel), queue)

  moved = booking.game.on(channel)
  if host(moved, queue) is some(own) { own.game } else { moved }
}

// The listing is this airing of the game, and is the channel's own if it has one.
spec fn stands_for(listing: Listing, game: Listing, queue: [Booking]) -> Bool {
  listing.is_same_airing(game)
    and (listing == game or any own in queue { listing == own.game })
    and every own in queue { listing == own.game or not listing.is_same_airing(own.game) }
}

spec fn is_placed_game(listing: Listing, queue: [Booking], rooms: [Text?]) -> Bool {
  any at in 0..min(queue.size, rooms.size) {
    rooms[at] == listing.channel and stands_for(listing, queue[at].game.on(listing.channel), queue)
  }
}

// Returns each game's room, which is the channel where it was added, or none if it had no room.
fn place_games(edit lineup: Lineup, queue: [Booking], choices: [Size?]) -> List<Text?> {
  require lineup.listings.is_empty()
  proved require are_separate(queue)
  claim result.size == queue.size and are_placed(queue, result, lineup.listings)
  claim every listing in lineup.listings { is_placed_game(listing, queue, result) }

  var rooms = List<Text?>()
  for at, booking in queue {
    invariant rooms.size == at and are_placed(queue, rooms, lineup.listings)
    invariant every listing in lineup.listings { is_placed_game(listing, queue, rooms) }

    rooms.push(place(edit lineup, booking, choices[at], queue))
  }

  rooms
}

// Adds the game on the proposed channel, or else on the first that has room for all of it.
fn place(edit lineup: Lineup, booking: Booking, choice: Size?, queue: [Booking]) -> Text? {
  proved require are_separate(queue)
  claim if result is some(channel) {
    booking.channels.has(channel)
      and lineup.listings.last() is some(added)
      and lineup.listings == old lineup.listings + [added]
      and stands_for(added, booking.game.on(channel), queue)
  } else {
    lineup.listings == old lineup.listings and every channel in booking.channels {
      any other in lineup.listings { collide(other, booking.game.on(channel)) }
    }
  }

  if choice is some(at) and lineup.add(listing_on(booking.channels[at], booking, queue)) {
    return booking.channels[at]
  }

  for channel in booking.channels {
    if lineup.add(listing_on(channel, booking, queue)) { return channel }
  }

  none
}

// Where the game counts as placed. That's where it had room, if its own listing airs there.
// Otherwise it shares the first airing that's at its times and on one of its channels.
fn channel_of(booking: Booking, room: Text?, games: Lineup) -> Text? {
  proved require any_listing_airs_where_given(games.listings, booking, room)
  claim any_listing_airs_where_given(games.listings, booking, result)
    and (result is none) != any_listing_airs_on(games.listings, booking.game, booking.channels)

  if room is some(channel) and games.listings.has(booking.game.on(channel)) { return channel }
  booking.channels.first_where(channel => has_same_airing(games, booking.game.on(channel)))
}

// `channel` is where the listing counts as placed. If its game had no room and it only shares its
// own channel's airing, it hasn't been given anything.
fn placement_of(listing: Listing, channel: Text?, room: Text?, lineup: Lineup) -> Placement {
  if channel is some(found) and (room is not none or found != listing.channel) {
    return Placement { listing: listing.on(found), fate: :given_channel }
  }

  Placement {
    listing,
    fate: if has_same_airing(lineup, listing) { :airs_anyway } else { :unplaced },
  }
}

fn placements_of_games(games: Lineup, queue: [Booking], rooms: [Text?]) -> List<Placement> {
  require rooms.size == queue.size
  proved require every at, booking in queue {
    any_listing_airs_where_given(games.listings, booking, rooms[at])
  }

  claim result.size == queue.size
  claim every at, placement in result {
    placement.listing.tag == queue[at].game.tag
      and any_listing_airs(games.listings, placement.listing) == (placement.fate != :unplaced)
      and (placement.fate == :given_channel
        or (placement.listing == queue[at].game and rooms[at] is none))
      and (placement.fate == :airs_anyway
        or any_listing_airs_on(games.listings, queue[at].game, queue[at].channels)
          == (placement.fate == :given_channel))
  }

  var placements = List<Placement>()
  for at, booking in queue {
    channel = channel_of(booking, rooms[at], games)
    placements.push(placement_of(booking.game, channel, rooms[at], games))
  }

  placements
}

// This has to wait until all the shows are placed, as a later one may air in an earlier one's
// place.
fn placements_of_shows(
  playoffs: Lineup,
  queue: [Booking],
  rooms: [Text?],
  given: [Text?],
) -> List<Placement> {
  require rooms.size == queue.size and given.size == queue.size
  proved require every booking in queue { booking.status != :canceled }
  proved require every at, booking in queue { is_show_on(given[at], booking, playoffs.listings) }
  claim every placement in result { placement.is_true_of(playoffs.listings, queue) }
  claim every placement in result {
    any booking in queue { booking.pregame?.tag == placement.listing.tag }
  }

  claim every at, booking in queue {
    if booking.pregame is some(show) and given[at] is none { has_no_channel(show, result) }
  }

  var placements = List<Placement>()
  for at, booking in queue {
    show = booking.pregame else continue
    placements.push(placement_of(show, given[at], rooms[at], playoffs))
  }

  placements
}

// If there's a channel, it airs the booking's show. The listing has moved only if that's not its
// own.
spec fn is_show_on(channel: Text?, booking: Booking, guide: [Listing]) -> Bool {
  show = booking.pregame else return true
  id = channel else return not this_listing_airs_elsewhere(guide, show)
  any_listing_airs(guide, show.on(id))
    and (id != show.channel or not this_listing_airs_elsewhere(guide, show))
}

// It's a booking's show, on a channel where that booking's game can air.
spec fn is_placed_pregame(listing: Listing, queue: [Booking], games: Lineup) -> Bool {
  any booking in queue {
    booking.pregame is some(show)
      and listing == show.on(listing.channel)
      and any_listing_airs_where_given(games.listings, booking, listing.channel)
  }
}

spec fn adds_only_pregames(
  after: [Listing],
  before: [Listing],
  queue: [Booking],
  games: Lineup,
) -> Bool {
  (every listing in before { after.has(listing) }) and every listing in after {
    before.has(listing) or is_placed_pregame(listing, queue, games)
  }
}

// Returns the channel where each booking's show counts as placed, if it found one.
fn place_pregames(
  edit lineup: Lineup,
  games: Lineup,
  queue: [Booking],
  rooms: [Text?],
) -> List<Text?> {
  require rooms.size == queue.size
  proved require are_separate(queue)
  proved require every at, booking in queue {
    any_listing_airs_where_given(games.listings, booking, rooms[at])
  }

  proved require every listing in lineup.listings { listing.tag?.role == :game }
  claim adds_only_pregames(lineup.listings, old lineup.listings, queue, games)
  claim result.size == queue.size and every at, booking in queue {
    any_listing_airs_where_given(games.listings, booking, result[at])
      and is_show_on(result[at], booking, lineup.listings)
  }

  claim every booking in queue {
    if booking.pregame is some(show) { was_offered(show, booking, games.listings, lineup.listings) }
  }

  var given = List<Text?>()
  for at, booking in queue {
    invariant given.size == at and every done in 0..at {
      any_listing_airs_where_given(games.listings, queue[done], given[done])
        and is_show_on(given[done], queue[done], lineup.listings)
    }

    invariant every later in at..queue.size {
      if queue[later].pregame is some(show) {
        not this_listing_airs_elsewhere(lineup.listings, show)
      }
    }

    given.push(
      if booking.pregame is some(show) {
        place_pregame(edit lineup, show, booking, rooms[at], games, queue)
      } else {
        none
      }
    )
  }

  given
}

// Adds the show where its game counts as placed. Failing that, it keeps any channel that its game
// had room on, which the search may have chosen for the show's sake.
fn place_pregame(
  edit lineup: Lineup,
  show: Listing,
  booking: Booking,
  room: Text?,
  games: Lineup,
  queue: [Booking],
) -> Text? {
  proved require are_separate(queue) and queue.has(booking) and booking.pregame == show
  proved require any_listing_airs_where_given(games.listings, booking, room)
  proved require every listing in lineup.listings { listing.tag is not none }
  claim adds_only_pregames(lineup.listings, old lineup.listings, queue, games)
  claim was_offered(show, booking, games.listings, lineup.listings)
  claim if result is some(channel) {
    any_listing_airs_where_given(games.listings, booking, channel)
      and any_listing_airs(lineup.listings, show.on(channel))
  }

  claim every listing in lineup.listings {
    (old lineup.listings).has(listing)
      or (any other in queue { other.pregame == listing })
      or (result == listing.channel and listing == show.on(listing.channel))
  }

  // Its own channel has it too, if that airs the game though the listing has gone to overflow.
  if has_same_airing(games, booking.game) { _ = lineup.add(show) }

  channel = try channel_of(booking, room, games)
  if join(edit lineup, show, booking.game.on(channel), queue) { return channel }
  if join(edit lineup, show, booking.game.on(try room), queue) { room } else { none }
}

// Offers the show for this airing, after the channel's own, and returns whether its game now has a
// show there at its times. All that share an airing rank alike, so no other game's is overtaken.
fn join(edit lineup: Lineup, show: Listing, airing: Listing, queue: [Booking]) -> Bool {
  claim every listing in old lineup.listings { lineup.listings.has(listing) }
  claim every listing in lineup.listings {
    (old lineup.listings).has(listing)
      or (any own in queue { own.pregame == listing and own.game.is_same_airing(airing) })
      or (result and listing == show.on(airing.channel))
  }

  claim result == any_listing_airs(lineup.listings, show.on(airing.channel))
  claim any other in lineup.listings { collide(other, show.on(airing.channel)) }

  if host(airing, queue)?.pregame is some(own) { _ = lineup.add(own) }
  moved = show.on(airing.channel)
  lineup.add(moved) or has_same_airing(lineup, moved)
}
