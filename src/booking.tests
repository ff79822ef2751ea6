import ./fixtures { game, league_json, pregame, programme, tv }
import ./xmltv

fn booked(elements: [Text]) -> List<Booking> {
  book_all(xmltv.read(tv(elements)).listings, League.parse(league_json))
}

fn problem_with(elements: [Text]) -> Text {
  _ = booked(elements) catch e { return e.message }
  "accepted"
}

test "each broadcast of a game has its own pregame show and channels" {
  bookings = booked([
    game("one", "1900-2100", "east/3"),
    game("solo", "1900-2100", "east/3"),
    game("solo", "2100-2300", "west/1"),
    pregame("solo", "1800-1830", "east/3"),
  ])

  expect bookings.map(booking => booking.pregame?.position) == [none, 3, none]
  expect bookings.map(booking => booking.status) == [:possible, :possible, :certain]
  expect bookings.map(booking => booking.channels.join(" ")) == ["one two", "solo", "solo"]
}

test "a provisional listing that can't be booked is refused" {
  opener = game("one", "1900-2100", "east/1")
  expect problem_with([programme("one", "1900-2100", "News")])
    == `programme 1 ("News" on one) has no playoff-game or playoff-pregame episode-num`
  expect problem_with([game("one", "1700", "east/2"), opener]).ends_with("has no stop")
  expect problem_with([game("one", "1900-2100", "east/4")])
    .ends_with("is for east game 4, which isn't in the league")
  expect problem_with([game("six", "1900-2100", "east/1")])
    .ends_with("is on a channel that belongs to no broadcaster")
  expect problem_with([opener, opener]).ends_with("lists east game 1 a second time on its channel")
  expect problem_with([opener, pregame("two", "1830-1900", "east/1")])
    .ends_with("east game 1 isn't listed on its channel")
  expect problem_with([opener, pregame("one", "1830-1901", "east/1")])
    .ends_with("doesn't stop by the time that its game starts")
}

test "only a possible game and its pregame show say (if necessary), and they say it once" {
  mark = each("", " (if necessary)")
  elements = [
    pregame("one", "1830-1900", "east/3"),
    game("one", "1900-2100", "east/3"),
    game("two", "1900-2100", "east/1").replace("</title>", " (If Necessary)</title>"),
  ]

  bookings = booked([elements[0], elements[1].replace("</title>", "{mark}</title>"), elements[2]])
  expect bookings.map(booking => booking.game.titles[0])
    == ["Game east/3 (if necessary)", "Game east/1"]
  expect bookings[0].pregame?.titles == ["Pre east/3 (if necessary)"]
}

test "a certain game loses the mark however often its title has it" {
  marks = each(" (if necessary) (IF NECESSARY)", "(if necessary)(if necessary)(if necessary)")
  opener = game("one", "1900-2100", "east/1").replace("</title>", "{marks}</title>")
  expect booked([opener])[0].game.titles == ["Game east/1"]
}
