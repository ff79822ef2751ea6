import zone
import ./fixtures { game, programme, tv }
import ./xmltv

// Gives what games at these times on `one` leave of the programs, as "title 1800-1900".
fn left_by(times: [Str], programs: [Text]) -> List<Text> {
  playoffs = Lineup.of(xmltv.read(tv(times.map(slot => game("one", slot, "east/1")))).listings)
  displaced = playoffs.shut_out(Lineup.of(xmltv.read(tv(programs)).listings))
  find_all(displaced, playoffs).map(stretch => {
    Stretch { program, slot } = stretch
    "{program.title()} {zone.format("%H%M", slot.start)}-{zone.format("%H%M", slot.stop)}"
  })
}

test "games leave the time before, between and after them" {
  film = [programme("one", "1800-2300", "Film")]
  expect left_by(["2100-2200", "1900-2000"], film)
    == ["Film 1800-1900", "Film 2000-2100", "Film 2200-2300"]
  expect left_by(["1700-1900", "1900-2200"], film) == ["Film 2200-2300"]
  expect left_by([each("1800-2300", "1700-2330")], film).is_empty()
}

test "only a displaced program's own time counts" {
  programs = [
    programme("one", "2100-2200", "Quiz"),
    programme("one", "1700-1800", "News"),
    programme("one", "1830-2000", "Film"),
    programme("two", "1800-2300", "Darts"),
  ]

  expect left_by(["1900-2130"], programs) == ["Film 1830-1900", "Quiz 2130-2200"]
}

test "a program with no stop leaves time until the next one, and none if it's the last" {
  film = programme("one", "1900", "Film")
  expect left_by(["1900-2100"], [film, programme("one", "2200", "News")]) == ["Film 2100-2200"]
  expect left_by(["1900-2100"], [film]).is_empty()
}
