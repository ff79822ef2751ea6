// Pairs each provisional game with its pregame show, its status and the channels that it may use.
import ./league { GameId, League }
import ./listing { Listing, Tag }
import ./problem { Problem }
import ./series { Status }

// One broadcast of a game. A game that's listed on two channels has two bookings.
pub data Booking {
  game: Listing,
  pregame: Listing?,
  status: Status,
  channels: List<Text>,  // The channel that it's listed on, and then that one's overflow.
}

// The booking is of this listing, whose titles say "(if necessary)" just if the game is possible.
pub spec fn Booking.is_of(self, listed: Listing) -> Bool {
  @game.is_retitled(listed, @status == :possible)
}

// The booking has its own game's status and pregame show, and its own channel's overflow.
spec fn is_faithful(booking: Booking, listings: [Listing], league: League) -> Bool {
  tag = booking.game.tag else return false
  tag.part == :game
    and league.status(tag.game) == booking.status
    and (every channel: Text {
      booking.channels.has(channel) == league.permits(booking.game.channel, channel)
    })
    and if booking.pregame is some(show) {
      show.tag == Tag { game: tag.game, part: :pregame }
        and any listed in listings { show.is_retitled(listed, booking.status == :possible) }
    } else {
      true
    }
}

pub fn book_all(listings: [Listing], league: League) -> List<Booking> {
  claim if succeeds {
    every listed in listings {
      if listed.tag?.part == :game {
        any booking in result { booking.is_of(listed) }
      }
    }
  }

  claim if succeeds {
    every booking in result {
      is_faithful(booking, listings, league) and any listed in listings { booking.is_of(listed) }
    }
  }

  for listing in listings { check(listing, listings) }

  var bookings = List<Booking>()
  for listing in listings {
    if listing.tag is some(Tag { game: id, part: :game }) {
      bookings.push(book(listing, id, listings, league))
    }
  }

  bookings
}

fn book(game: Listing, id: GameId, listings: [Listing], league: League) -> Booking {
  require game.tag == Tag { game: id, part: :game }
  claim if succeeds { result.is_of(game) and is_faithful(result, listings, league) }

  status = league.status(id) else fail Problem("{game} is for {id}, which isn't in the league")
  channels = league.permitted_channels(game.channel)
    else fail Problem("{game} is on a channel that belongs to no broadcaster")

  pregame = find(listings, Tag { game: id, part: :pregame }, game.channel)
  if pregame is some(show) and show.slot.stop > game.slot.start {
    fail Problem("{show} is a pregame show, but doesn't stop by the time that its game starts")
  }

  is_possible = status == :possible
  Booking {
    game: game.marked_if_necessary(is_possible),
    pregame: pregame.map(show => show.marked_if_necessary(is_possible)),
    status,
    channels,
  }
}

fn check(listing: Listing, listings: [Listing]) {
  tag = listing.tag
    else fail Problem("{listing} has no playoff-game or playoff-pregame episode-num")
  if listing.ending != :stated { fail Problem("{listing} has no stop") }
  if find(listings, tag, listing.channel) is some(first) and first.position != listing.position {
    fail Problem("{listing} lists {tag} a second time on its channel")
  }

  if find(listings, Tag { ..tag, part: :game }, listing.channel) is none {
    fail Problem("{listing} is a pregame show, but {tag.game} isn't listed on its channel")
  }
}

fn find(listings: [Listing], tag: Tag, channel: Str) -> read Listing? {
  listings.first_where(listing => listing.tag == tag and listing.channel == channel)
}
