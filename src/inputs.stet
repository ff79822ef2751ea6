// Reads the desk's files, and says which of them a problem is in.
import cli
import io
import ./booking { Booking, are_bookings_of, are_separate, book_all }
import ./league { League }
import ./lineup { Lineup }
import ./listing { Listing, ProgramId, are_numbered, have_broadcasters }
import ./problem { Problem }
import ./xmltv

pub data Regular { file: xmltv.File, lineup: Lineup }
pub data Games { file: xmltv.File, bookings: List<Booking> }

// What the broadcasters have, and the regular programs that they know to be displaced.
pub data Guide { listings: List<Listing>, displaced: Set<ProgramId> = Set() }

pub fn read_league(file: cli.File) -> League {
  League.parse(io.read(file.path())) catch Problem(problem) { fail in_file(file, problem) }
}

pub fn with_results(take league: League, file: cli.File) -> League {
  league.record_results(io.read_text(file.path())) catch Problem(problem) {
    fail in_file(file, problem)
  }

  league
}

pub fn read_regular(file: cli.File) -> Regular {
  claim if succeeds {
    every listing in result.lineup.listings { listing.is_regular() }
  }

  claim if succeeds { is_permutation(result.lineup.listings, result.file.listings) }

  to_regular(xmltv.read(io.read(file.path()))) catch Problem(problem) {
    fail in_file(file, problem)
  }
}

pub fn read_games(file: cli.File, league: League, regular: Regular) -> Games {
  claim if succeeds { are_separate(result.bookings) }
  claim if succeeds {
    are_bookings_of(result.bookings, result.file.listings, league)
  }

  claim if succeeds {
    every listed in result.file.listings { league.has_broadcaster(listed.channel) }
  }

  claim if succeeds {
    are_numbered(result.file.listings) and book_all(result.file.listings, league) == result.bookings
  }

  to_games(xmltv.read(io.read(file.path())), league, regular) catch Problem(problem) {
    fail in_file(file, problem)
  }
}

pub fn read_guide(file: cli.File, league: League) -> Guide {
  claim if succeeds { have_broadcasters(result.listings, league) }
  claim if succeeds {
    every id in result.displaced { league.has_broadcaster(id.channel) }
  }

  to_guide(xmltv.read(io.read(file.path())), league) catch Problem(problem) {
    fail in_file(file, problem)
  }
}

fn to_regular(take file: xmltv.File) -> Regular {
  // A merged guide can't stand in for the regular listings, since it lacks what was displaced.
  if file.listings.first_where(listing => not listing.is_regular()) is some(listing) {
    fail Problem("{listing} is a playoff listing, and these should be the regular ones")
  }

  lineup = Lineup.of(file.listings)
  Regular { file, lineup }
}

fn to_games(take file: xmltv.File, league: League, regular: Regular) -> Games {
  proved require are_numbered(file.listings)
  claim if succeeds {
    every listed in result.file.listings { league.has_broadcaster(listed.channel) }
  }

  bookings = book_all(file.listings, league)

  // A misspelled overflow channel would always look free, and nobody could watch it. A pin doesn't
  // hide that, since it may be lifted.
  for booking in bookings {
    channels = league.permitted_channels(booking.game.channel) else panic("it's been booked")
    for channel in channels {
      if not file.channels.has(channel) and not regular.file.channels.has(channel) {
        fail Problem("{booking.game} may overflow to {channel}, which neither XMLTV file has")
      }
    }
  }

  Games { file, bookings }
}

fn to_guide(take file: xmltv.File, league: League) -> Guide {
  // Nobody would be told that the game had left, so it would go on airing there.
  for listing in file.listings {
    if not listing.is_regular() and not league.has_channel(listing.channel) {
      advice = "keep {listing.channel} in the league file for one more run"
      fail Problem("{listing} is on a channel that belongs to no broadcaster, so {advice}")
    }
  }

  // A record by itself keeps nothing on the air, and there's nobody to tell of its program.
  file.displaced.retain(id => league.has_channel(id.channel))
  Guide { listings: file.listings, displaced: file.displaced }
}

fn in_file(file: cli.File, problem: Problem) -> Problem { Problem("{file}: {problem.message}") }
