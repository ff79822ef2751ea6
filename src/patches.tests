import zone
import ./fixtures { game, pregame, programme, tv, with_fill }
import ./lineup { Lineup }
import ./xmltv

// Gives each part and filler as "180000-190000 title". Just `one` and `two` have fill.
fn patched(games: [Text], programs: [Text]) -> List<Text> {
  playoffs = Lineup.of(xmltv.read(tv(games)).listings)
  displaced = playoffs.shut_out(Lineup.of(xmltv.read(tv(programs)).listings))
  league = League.parse(with_fill("two", league: with_fill("one")))
  covering(stretch.find_all(displaced, playoffs), league).map(patch => {
    Slot { start, stop } = patch.slot
    "{zone.format("%H%M%S", start)}-{zone.format("%H%M%S", stop)} {patch.titles.join(", ")}"
  })
}

test "a program is cut short once, and may be joined many times" {
  games = [
    pregame("one", "1115-1146", "east/1"),
    game("one", "1200-1430", "east/1"),
    game("one", "1445-1715", "west/1"),
    pregame("one", "1830-1900", "east/2"),
    game("one", "1900-2130", "east/2"),
  ]

  expect patched(games, [programme("one", "1100-2300", "Marathon")]) == [
    "110000-111500 Marathon (cut short)",
    "114600-120000 Playoff Extra",
    "143000-144500 Marathon (joined in progress)",
    "171500-183000 Marathon (joined in progress)",
    "213000-230000 Marathon (joined in progress)",
  ]
}

test "a stretch is measured to the second, and each title of a part is marked" {
  film = programme("one", "184501-214500", "Film", "<title>Le Film</title><title/>")
  expect patched([game("one", "1900-2130", "east/1")], [film]) == [
    "184501-190000 Playoff Extra",
    "213000-214500 Film (joined in progress), Le Film (joined in progress), (joined in progress)",
  ]
}

test "fillers that touch become one, and time with no program stays empty" {
  games = ["1200-1430", "1450-1720", "1800-2030"].map(times => game("one", times, "east/1"))
  programs = [
    programme("one", "1440-1600", "Darts"),
    programme("one", "1300-1440", "Golf"),
    programme("one", "1700-1730", "Bowls"),
    programme("one", "1735-1740", "Weather"),
    programme("one", "1750-1900", "Film"),
  ]

  expect patched(games, programs)
    == ["143000-145000 Playoff Extra", "172000-173000 Playoff Extra", "175000-180000 Playoff Extra"]
}

test "a filler isn't joined to a part, or to one on another channel" {
  golf = programme("one", "1300-1440", "Golf")
  expect patched(
    [game("one", "1200-1400", "east/1"), game("one", "1450-1720", "west/1")],
    [golf, programme("one", "1440-1600", "Darts")],
  ) == ["140000-144000 Golf (joined in progress)", "144000-145000 Playoff Extra"]

  expect patched(
    [game("one", "1200-1430", "east/1"), game("two", "1450-1720", "west/1")],
    [golf, programme("two", "1440-1600", "Darts")],
  ) == ["143000-144000 Playoff Extra", "144000-145000 Playoff Extra"]
}

test "a channel without fill gets neither" {
  opera = programme("solo", "1850-2300", "Opera")
  expect patched([game("solo", "1900-2130", "east/1")], [opera]).is_empty()
}
