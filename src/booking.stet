// Pairs each provisional game with its pregame show, its status and the channels that it may use.
import ./if_necessary { is_retitled, retitled }
import ./league { GameId, League }
import ./listing { Listing, Tag, are_numbered }
import ./problem { Problem }
import ./series { Status }

// One broadcast of a game. A game that's listed on two channels has two bookings.
pub data Booking {
  game: Listing,
  pregame: Listing?,
  status: Status,
  is_pinned: Bool = false,
  channels: List<Text>,  // The channel that it's listed on, then its overflow unless it's pinned.
}

// The booking is of this listing, whose titles say "(if necessary)" just if the game is possible.
pub spec fn Booking.is_of(self, listed: Listing) -> Bool {
  is_retitled(@game, listed, @status == :possible)
}

// The booking has this listing for its pregame show, marked as its game is.
pub spec fn Booking.has_show(self, listed: Listing) -> Bool {
  @pregame is some(show) and is_retitled(show, listed, @status == :possible)
}

// The booking has its own game's status, pin and pregame show, and its own channel's overflow
// unless it's pinned.
spec fn is_faithful(booking: Booking, listings: [Listing], league: League) -> Bool {
  tag = booking.game.tag else return false
  tag.role == :game
    and league.status(tag.game) == booking.status
    and league.is_pinned(tag.game) == booking.is_pinned
    and (every channel: Text {
      booking.channels.has(channel)
        == if booking.is_pinned {
          channel == booking.game.channel
        } else {
          league.permits(booking.game.channel, channel)
        }
    })
    and (every channel in booking.channels { league.has_broadcaster(channel) })
    and (every listed in listings {
      if listed.tag == Tag { game: tag.game, role: :pregame }
          and listed.channel == booking.game.channel {
        booking.has_show(listed)
      }
    })
    and if booking.pregame is some(show) {
      show.tag == Tag { game: tag.game, role: :pregame }
        and show.channel == booking.game.channel
        and any listed in listings { booking.has_show(listed) }
    } else {
      true
    }
}

// No game or pregame show is in two bookings, or could be taken for the other kind. Each booking
// may use its own channel, which has no other of its game.
pub spec fn are_separate(bookings: [Booking]) -> Bool {
  (every booking in bookings { is_tagged(booking) and has_own_channel(booking) })
    and every j in 0..bookings.size {
      every i in 0..j { share_nothing(bookings[i], bookings[j]) }
    }
}

spec fn is_tagged(booking: Booking) -> Bool {
  booking.game.tag?.role == :game
    and (booking.pregame is none or booking.pregame?.tag?.role == :pregame)
}

spec fn has_own_channel(booking: Booking) -> Bool {
  booking.channels.has(booking.game.channel)
    and (booking.pregame is none or booking.pregame?.channel == booking.game.channel)
}

spec fn share_nothing(a: Booking, b: Booking) -> Bool {
  a.game.position != b.game.position
    and (a.game.tag != b.game.tag or a.game.channel != b.game.channel)
    and (a.pregame is none or a.pregame?.position != b.pregame?.position)
}

// No other listing has this one's tag and channel.
spec fn is_only_one(listing: Listing, listings: [Listing]) -> Bool {
  every other in listings {
    if other.tag == listing.tag and other.channel == listing.channel { other == listing }
  }
}

// The listing is a game, or a pregame show whose game is listed on its channel.
spec fn has_game(listing: Listing, listings: [Listing]) -> Bool {
  listing.tag is some(tag) and any game in listings {
    game.tag == Tag { ..tag, role: :game } and game.channel == listing.channel
  }
}

// Every listing is booked, as a game or as a pregame show, and each booking is true to its listing.
pub spec fn are_bookings_of(bookings: [Booking], listings: [Listing], league: League) -> Bool {
  (every listed in listings {
    any booking in bookings { booking.is_of(listed) or booking.has_show(listed) }
  })
    and every booking in bookings {
      is_faithful(booking, listings, league) and any listed in listings { booking.is_of(listed) }
    }
}

pub fn book_all(listings: [Listing], league: League) -> List<Booking> {
  proved require are_numbered(listings)
  claim if succeeds { are_bookings_of(result, listings, league) }
  claim if succeeds { are_separate(result) }

  for listing in listings { check(listing, listings) }
  prove every listing in listings { is_only_one(listing, listings) }

  var bookings = List<Booking>()
  for at, listing in listings {
    invariant every listed in listings[..at] {
      if listed.tag?.role == :game {
        any booking in bookings { booking.is_of(listed) }
      }
    }

    invariant every booking in bookings {
      is_faithful(booking, listings, league)
        and any listed in listings[..at] { booking.is_of(listed) }
    }

    if listing.tag is some(Tag { game: id, role: :game }) {
      bookings.push(book(listing, id, listings, league))
    }
  }

  bookings
}

fn book(game: Listing, id: GameId, listings: [Listing], league: League) -> Booking {
  require game.tag == Tag { game: id, role: :game }
  proved require every listing in listings { is_only_one(listing, listings) }
  claim if succeeds { result.is_of(game) and is_faithful(result, listings, league) }

  status = league.status(id) else fail Problem("{game} is for {id}, which isn't in the league")
  channels = league.permitted_channels(game.channel)
    else fail Problem("{game} is on a channel that belongs to no broadcaster")

  pregame = find(listings, Tag { game: id, role: :pregame }, game.channel)
  if pregame is some(show) and show.slot.stop > game.slot.start {
    fail Problem("{show} is a pregame show, but doesn't stop by the time that its game starts")
  }

  is_possible = status == :possible
  is_pinned = league.is_pinned(id)
  Booking {
    game: retitled(game, is_possible),
    pregame: pregame.map(show => retitled(show, is_possible)),
    status,
    is_pinned,
    channels: if is_pinned { [game.channel] } else { channels },
  }
}

fn check(listing: Listing, listings: [Listing]) {
  proved require are_numbered(listings) and listings.has(listing)
  claim if succeeds { has_game(listing, listings) }
  claim if succeeds {
    listing.tag is some(tag) and find(listings, tag, listing.channel) == listing
  }

  tag = listing.tag
    else fail Problem("{listing} has no playoff-game or playoff-pregame episode-num")
  if listing.ending != :stated { fail Problem("{listing} has no stop") }
  if find(listings, tag, listing.channel) is some(first) and first.position != listing.position {
    fail Problem("{listing} lists {tag} a second time on its channel")
  }

  if find(listings, Tag { ..tag, role: :game }, listing.channel) is none {
    fail Problem("{listing} is a pregame show, but {tag.game} isn't listed on its channel")
  }
}

fn find(listings: [Listing], tag: Tag, channel: Str) -> read Listing? {
  listings.first_where(listing => listing.tag == tag and listing.channel == channel)
}
