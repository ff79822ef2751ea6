// These tests call the real Python.
import ./fixtures { game, pregame, programme, tv }

fn problem_with(source: [u8]) -> Text {
  _ = read(source) catch e { return e.message }
  "accepted"
}

test "programs, games and pregame shows are told apart" {
  file = read(tv([
    `<channel id="two"/>`,
    programme("one", "1800-1830", "Q &amp; A", `<episode-num system="xmltv_ns">1.2.</episode-num>`),
    pregame("one", "1830-1900", "east/3"),
    game("one", "1900-2130", "east/3"),
  ]))

  east = GameId { series: "east", number: 3 }
  expect file.channels == Set.of(["one", "two"])
  expect file.listings.map(listing => listing.tag)
    == [none, Tag { game: east, part: :pregame }, Tag { game: east, part: :game }]
  expect file.listings[0].title() == "Q & A"
  expect file.listings[2].slot.stop - file.listings[2].slot.start == 150m
}

test "a program with no stop runs until the next one on its channel" {
  listings = read(tv([
    programme("one", "2000", "Last"),
    programme("two", "2100", "Elsewhere"),
    programme("one", "1800", "First"),
  ])).listings

  expect listings.map(listing => listing.slot.stop - listing.slot.start) == [1s, 1s, 2h]
  expect listings.map(listing => listing.ending)
    == [:unknown, :unknown, :implied("20270518200000 +0000")]
}

test "a file is read in the encoding that it declares" {
  (before, after) = tv([programme("one", "1800", "Caf#")]).cut('#')
  declaration = `<?xml version="1.0" encoding="ISO-8859-1"?>`
  source = concat([declaration, before, [0xe9], after else ""])
  expect read(source).listings[0].title() == "Café"
}

test "a file that isn't XMLTV is refused" {
  expect problem_with("<tv>").contains("it isn't XMLTV")
  expect problem_with("<rss/>").contains("the root element is <rss>, and not <tv>")
  expect problem_with(`<!DOCTYPE tv [<!ENTITY x SYSTEM "results.csv">]><tv>&x;</tv>`)
    .contains("undefined entity")
}

test "a programme that can't be understood is refused" {
  valid = tv([game("one", "1900-2130", "east/3")])
  problems = [
    ("channel=", "station=", "has no channel"),
    ("title>", "desc>", "has no title"),
    ("start=", "begin=", "has no start"),
    ("2130", "1900", "doesn't stop after it starts"),
    ("2130", "2190", `has "20270518219000 +0000" for a time like 20270518193000 -0400`),
    ("east/3", "east 3", `has "east 3" for a game like east/5`),
    (
      "</title>",
      `</title><episode-num system="playoff-game">west/1</episode-num>`,
      "has two playoff episode numbers",
    ),
  ]

  for (from, to, message) in problems {
    expect problem_with(valid.replace(from, to)) == "programme 1 {message}"
  }
}
