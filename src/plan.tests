import random
import ./booking { book_all }
import ./fixtures { game, league_json, pregame, programme, tv, with_overflow, with_pins }
import ./league { League }
import ./lineup { in_guide_order }
import ./listing { same_airing }
import ./xmltv

// Gives each listing of the guide as "channel: title", and then what has no room.
fn planned(
  games: [Text],
  regular: [Text] = [],
  results: Str = "",
  league_file: Str = league_json,
) -> List<Text> {
  var league = League.parse(league_file)
  league.record_results("series,game,winner\n{results}")
  bookings = book_all(xmltv.read(tv(games)).listings, league)
  plan = make(Lineup.of(xmltv.read(tv(regular)).listings), bookings, league)
  in_guide_order(plan.guide.listings).map(listing => "{listing.channel}: {plain_title(listing)}")
    + plan.unplaced().map(listing => "no room: {plain_title(listing)}")
}

fn plain_title(listing: Listing) -> Text { listing.title().trim_suffix(" (if necessary)") }

test "a canceled game takes its pregame show with it, and the regular programs come back" {
  games = [pregame("one", "1830-1900", "east/3"), game("one", "1900-2100", "east/3")]
  regular = [
    programme("one", "1800-1830", "News"),
    programme("one", "1830-1900", "Quiz"),
    programme("one", "2059-2300", "Film"),
  ]

  expect planned(games, regular, each("east,1,Owls", "east,1,Owls\neast,2,Hawks"))
    == ["one: News", "one: Pre east/3", "one: Game east/3"]
  expect planned(games, regular, "east,1,Owls\neast,2,Owls")
    == ["one: News", "one: Quiz", "one: Film"]
}

test "a possible game moves for a certain one, and back when that's no longer needed" {
  games = [
    pregame("one", "1830-1900", "east/3"),
    game("one", "1900-2100", "east/3"),
    game("one", "2000-2200", "west/3"),
  ]

  regular = [programme("two", "1800-2300", "Film")]
  expect planned(games, regular, "west,1,Bears\nwest,2,Wolves")
    == ["one: Game west/3", "two: Pre east/3", "two: Game east/3"]
  expect planned(games, regular, "west,1,Bears\nwest,2,Bears")
    == ["one: Pre east/3", "one: Game east/3", "two: Film"]
}

test "a game with no room is reported with its pregame show, and displaces nothing" {
  games = [
    game("solo", "1900-2100", "east/1"),
    pregame("solo", "1800-1830", "west/1"),
    game("solo", "2059-2300", "west/1"),
  ]

  expect planned(games, [programme("solo", "2100-2300", "Film")])
    == ["solo: Game east/1", "solo: Film", "no room: Game west/1", "no room: Pre west/1"]
}

test "a pregame show gives way even to a possible game" {
  games = [
    game("solo", "1900-2100", "east/3"),
    pregame("solo", "2030-2100", "west/1"),
    game("solo", "2100-2300", "west/1"),
  ]

  expect planned(games) == ["solo: Game east/3", "solo: Game west/1", "no room: Pre west/1"]
}

test "of two games that tie, the first in the file wins" {
  expect planned([game("one", "1900-2100", "west/1"), game("one", "1900-2100", "east/1")])
    == ["one: Game west/1", "two: Game east/1"]
}

test "an earlier game moves if that's the only way for a later one to air" {
  games = [
    game("one", "1800-2000", "east/1"),
    game("two", "1800-1900", "west/1"),
    game("one", "1930-2200", "east/2"),
    game("two", "2100-2300", "west/2"),
  ]

  expect planned(games[..3]) == ["one: Game east/1", "two: Game west/1", "two: Game east/2"]
  expect planned([games[0], games[2], games[3]])
    == ["one: Game east/2", "two: Game east/1", "two: Game west/2"]
}

test "a game moves with its pregame show if only the show clashes" {
  games = [
    game("one", "1900-2100", "east/1"),
    pregame("one", "2030-2100", "west/1"),
    game("one", "2100-2300", "west/1"),
  ]

  expect planned(games) == ["one: Game east/1", "two: Pre west/1", "two: Game west/1"]
}

test "a game or a show with no room is reported unless it airs there at exactly its times" {
  first: List<Text> = [
    game("one", "1800-2100", "west/1"),
    pregame("one", "1830-1900", "east/1"),
    game("one", "1900-2130", "east/1"),
  ]

  guide: List<Text> = ["one: Game west/1", "two: Pre east/1", "two: Game east/1"]
  (show_times, game_times, reports): (Str, Str, List<Text>) = each(
    ("1830-1900", "1900-2130", []),
    ("1800-1900", "1900-2130", ["no room: Pre east/1"]),
    ("1830-1900", "1900-2129", ["no room: Game east/1"]),
  )

  second = [pregame("two", show_times, "east/1"), game("two", game_times, "east/1")]
  expect planned(first + second) == guide + reports
}

test "a show goes to the first airing that its game may share, or else keeps the room it had" {
  games: List<Text> = [
    game("one", "1800-2100", "west/1"),
    pregame("one", "1830-1900", "east/1"),
    game("one", "1900-2130", "east/1"),
    game("two", "1900-2130", "east/1"),
    game("solo", "1900-2130", "east/1"),
  ]

  league_file = with_overflow("one", ["two", "solo"])
  expect planned(each(games, games.reversed()), league_file: league_file)
    == ["one: Game west/1", "solo: Game east/1", "two: Pre east/1", "two: Game east/1"]
  expect planned(games + [game("two", "1700-1900", "west/2")], league_file: league_file) == [
    "one: Game west/1",
    "solo: Pre east/1",
    "solo: Game east/1",
    "two: Game west/2",
    "two: Game east/1",
  ]
}

fn pins(east: Str = "[]", west: Str = "[]") -> Text {
  with_pins("east", east, with_pins("west", west))
}

test "an earlier game gives way to a pinned one that's as sure to be played, and to its show" {
  number = each(1, 3)
  channel = each("one", "solo")
  games = [
    game(channel, "1900-2130", "east/{number}"),
    pregame(channel, "1915-2000", "west/{number}"),
    game(channel, "2000-2200", "west/{number}"),
  ]

  fate = if channel == "one" { "two" } else { "no room" }
  expect planned(games, league_file: pins(west: "[3, 1, 1]")) == [
    "{channel}: Pre west/{number}",
    "{channel}: Game west/{number}",
    "{fate}: Game east/{number}",
  ]
}

test "of two pinned games, the surer, earlier or first wins, and the other doesn't overflow" {
  (east, west_times, winner, loser) = each(
    ("east/1", "2000-2200", "east/1", "west/1"),
    ("east/1", "1900-2100", "west/1", "east/1"),
    ("east/3", "2000-2200", "west/1", "east/3"),
  )

  games = [game("one", west_times, "west/1"), game("one", "1900-2130", east)]
  expect planned(games, league_file: pins("[1, 3]", "[1]"))
    == ["one: Game {winner}", "no room: Game {loser}"]
}

test "a required game moves for a possible one that's pinned, but is never left out for it" {
  times = each("1900-2130", "2030-2300")
  games = [game("one", times, "east/1"), game("one", "2000-2200", "west/3")]
  league_file = pins(west: "[3]")
  expect planned(games, league_file: league_file) == ["one: Game west/3", "two: Game east/1"]
  expect planned(games, league_file: with_overflow("one", [], league_file))
    == ["one: Game east/1", "no room: Game west/3"]

  // The overflow channel goes to a required game before a possible one, but not before another.
  expect planned(games + [game("two", times, "east/3")], league_file: league_file)
    == ["one: Game west/3", "two: Game east/1", "no room: Game east/3"]
  expect planned(games + [game("two", times, "east/2")], league_file: league_file)
    == ["one: Game east/1", "two: Game east/2", "no room: Game west/3"]
}

test "a game is pinned on each channel that lists it, even against a game that would overflow" {
  games = [
    game("one", "1800-2100", "east/1"),
    game("one", "1900-2100", "west/1"),
    game("two", "2000-2200", "west/1"),
  ]

  expect planned(games, league_file: pins(west: "[1]"))
    == ["one: Game west/1", "two: Game west/1", "no room: Game east/1"]
}

test "a pinned game's show doesn't move it, and gives way to any game" {
  games = [
    game("one", "1700-1930", "east/3"),
    pregame("one", "1900-1930", "west/1"),
    game("one", "1930-2130", "west/1"),
  ]

  without_show: List<Text> = ["one: Game east/3", "one: Game west/1", "no room: Pre west/1"]
  expect planned(games, league_file: pins("[3]", "[1]")) == without_show
  expect planned(games, league_file: with_overflow("one", [], pins(west: "[1]"))) == without_show
  expect planned(games, league_file: pins(west: "[1]"))
    == ["one: Pre west/1", "one: Game west/1", "two: Game east/3"]
}

test "shows rank as their games do" {
  (west, winner, loser) = each(("west/1", "west/1", "east/1"), ("west/3", "east/1", "west/3"))
  games = [
    pregame("solo", "1800-1900", "east/1"),
    game("solo", "1900-2100", "east/1"),
    pregame("solo", "1830-1900", west),
    game("solo", "2100-2300", west),
  ]

  expect planned(games, league_file: pins(west: "[1, 3]"))
    == ["solo: Pre {winner}", "solo: Game east/1", "solo: Game {west}", "no room: Pre {loser}"]
}

test "pinning a game that's canceled, or isn't listed, does nothing" {
  games = [
    game("one", "1800-2100", "west/3"),
    game("one", "1900-2100", "east/1"),
    game("one", "2000-2200", "east/2"),
  ]

  expect planned(games, [], "west,1,Bears\nwest,2,Bears", pins(each("[]", "[3]"), "[1, 3]"))
    == ["one: Game east/1", "two: Game east/2"]
}

test "if the search gives up, each game takes the first free channel, and the plan says so" {
  games = ["east/1", "east/2", "west/1"].map(id => game("one", "1900-2100", id))
  league = League.parse(league_json)
  var bookings = book_all(xmltv.read(tv(games)).listings, league)

  // With nine more channels for the first game, there are too many for the sweep.
  bookings[0].channels += List.filled_by(9, number => "feed {number}")
  plan = make(Lineup.empty(), bookings, league, max_steps: 0)
  expect plan.guide.listings == [bookings[0].game, bookings[1].game.on("two")]
  expect plan.unplaced() == [bookings[2].game] and plan.search_gave_up
}

// Three games, each on up to three channels and often at the same times. Shows vary in length, and
// some end before their games start.
fn simulcasts(edit rng: random.Rng, league: League) -> List<Booking> {
  var listings = List<Text>()
  for id in ["east/1", "west/1", "west/3"] {
    usual_hour = 15 + rng.below(5)
    for channel in ["one", "two", "solo"] {
      if rng.below(3) == 0 { continue }
      hour = usual_hour + rng.below(5) / 4
      listings.push(game(channel, "{hour}00-{hour + 2}00", id))
      shows = ["{hour - 1}30-{hour}00", "{hour - 1}00-{hour}00", "{hour - 3}00-{hour - 2}00"]
      if shows.get(rng.below(4)) is some(times) { listings.push(pregame(channel, times, id)) }
    }
  }

  rng.shuffle(edit listings)
  book_all(xmltv.read(tv(listings)).listings, league)
}

// A plain model of README.md's rules for shared airings. It takes the search's word for which games
// air where, and returns the guide and what's reported.
fn shared_out(queue: [Booking]) -> (List<Listing>, List<Listing>) {
  choices = search.propose(queue, search.default_max_steps).choices
  var airings = List<Listing>()
  for at, booking in queue {
    airings.push(booking.game.on(booking.channels[choices[at] else continue]))
  }

  listed = queue.map(booking => booking.game)
  var guide: List<Listing> = airings.map(airing => same_airing(listed, airing) else airing)

  // Each show is offered for its own channel's airing, then its listing's, then the search's.
  var offers = List<(Booking, Listing, Int)>(), lost = List<Listing>()
  for at, booking in queue {
    places = booking.channels.map(channel => booking.game.on(channel))
    shared = places.filter(place => same_airing(airings, place) is not none)
    if booking.pregame is some(show) { lost.push(show) }
    if shared.is_empty() {
      lost.push(booking.game)
      continue
    }

    if shared.has(booking.game) { offers.push((booking, booking.game, 0)) }
    offers.push((booking, shared.last_where(place => guide.has(place)) else shared[0], 1))
    offers.push((booking, places[choices[at] else continue], 2))
  }

  offers.sort_by(((booking, airing, turn)) => {
    (booking.status != :certain, not booking.is_pinned, airing.slot.start, turn > 0)
  })

  for (booking, airing, turn) in offers {
    show = booking.pregame else continue
    if turn == 2 and not lost.has(show) { continue }
    moved = show.on(airing.channel)
    if not guide.any(other => other.clashes(moved)) { guide.push(moved) }
    if same_airing(guide, moved) is not none { lost.retain(other => other != show) }
  }

  (guide, lost.filter(listing => same_airing(guide, listing) is none))
}

test "drawn simulcasts have the plain model's listings, shows and reports" {
  var rng = random.new(each(0..500)), file = pins(west: ["[]", "[]", "[1]", "[3]"][rng.below(4)])
  from_one: List<List<Text>> = [["two"], ["two", "solo"], ["solo", "two"]]
  from_two: List<List<Text>> = [[], ["one"], ["solo"]]
  file = with_overflow("one", from_one[rng.below(3)], file)
  league = League.parse(with_overflow("two", from_two[rng.below(3)], file))
  bookings = simulcasts(edit rng, league)

  plan = make(Lineup.empty(), bookings, league)
  (guide, reported) = shared_out(by_priority(bookings))
  expect in_guide_order(plan.guide.listings) == in_guide_order(guide)
  expect plan.unplaced().sorted_by(listing => listing.position)
    == reported.sorted_by(listing => listing.position)
}

expect planned([]).is_empty()
