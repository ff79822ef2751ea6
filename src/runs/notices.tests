// What a broadcaster is told of games and regular programs. dead_air.tests has parts and filler.
import random
import server/scenarios { run_command, write_file }
import ../fixtures { game, league_json, programme, tv, with_fill, with_overflow }
import ../main { command, set_regular, set_results, summary_of, text_of, told_of_one, with_desk }

test "each broadcaster is told what differs from the listings as given" with scenarios {
  with_desk(() => {
    set_results("east,1,Owls\neast,2,Hawks\n")
    expect run_command("{command} --out out").exit_code == 0
    expect text_of("out/notice-north.txt") == """
      Change notice for North TV
      Compared with the listings as given

      one
        Tue 2027-05-18 18:30 to 19:00 +0000  Confirmed  Pre east/3 [east game 3 pregame]
        Tue 2027-05-18 18:30 to 22:00 +0000  Displaced  Film, by east game 3
        Tue 2027-05-18 19:00 to 21:00 +0000  Confirmed  Game east/3 [east game 3]
        Tue 2027-05-18 20:00 to 22:00 +0000  Moved out  Game west/3 (if necessary) [west game 3], to two

      two
        Tue 2027-05-18 20:00 to 22:00 +0000  Moved in   Game west/3 (if necessary) [west game 3], from one
        Tue 2027-05-18 20:00 to 23:00 +0000  Displaced  Darts, by west game 3

      """
    expect text_of("out/notice-south.txt")
      == "Change notice for South TV\nCompared with the listings as given\n\nsolo\n  No changes.\n"
  })
}

test "with a previous guide, a notice has only what's new" with scenarios {
  with_desk(() => {
    expect run_command("{command} --out monday").exit_code == 0
    set_results("east,1,Owls\neast,2,Owls\nwest,1,Bears\nwest,2,Bears\n")
    expect run_command("{command} --previous monday/guide.xml --out tuesday").exit_code == 0
    expect text_of("tuesday/notice-north.txt") == """
      Change notice for North TV
      Compared with the previous guide

      one
        Tue 2027-05-18 18:30 to 19:00 +0000  Canceled   Pre east/3 (if necessary) [east game 3 pregame]
        Tue 2027-05-18 18:30 to 22:00 +0000  Restored   Film
        Tue 2027-05-18 19:00 to 21:00 +0000  Canceled   Game east/3 (if necessary) [east game 3]

      two
        Tue 2027-05-18 20:00 to 22:00 +0000  Canceled   Game west/3 (if necessary) [west game 3]
        Tue 2027-05-18 20:00 to 23:00 +0000  Restored   Darts

      """

    expect run_command("{command} --previous tuesday/guide.xml --out wednesday").exit_code == 0
    expect text_of("wednesday/notice-north.txt").count("No changes.") == 2
    expect text_of("wednesday/guide.xml") == text_of("tuesday/guide.xml")
  })
}

test "a game that overflows to another broadcaster's channel is in both notices" with scenarios {
  with_desk(() => {
    write_file("league.json", with_overflow("one", ["solo"]))
    write_file("regular.xml", tv([programme("solo", "2100-2300", "Opera")]))
    expect run_command("{command} --out out").exit_code == 0
    west = "Game west/3 (if necessary) [west game 3]"
    expect text_of("out/notice-north.txt").contains("Moved out  {west}, to solo\n")
    expect text_of("out/notice-south.txt").ends_with("""
      solo
        Tue 2027-05-18 20:00 to 22:00 +0000  Moved in   {west}, from one
        Tue 2027-05-18 21:00 to 23:00 +0000  Displaced  Opera, by west game 3

      """)
  })
}

test "a title can't add a line to a notice" with scenarios {
  with_desk(() => {
    write_file("regular.xml", text_of("regular.xml").replace("Darts", "Darts&#10;Canceled"))
    expect run_command("{command} --out out").exit_code == 0
    expect text_of("out/notice-north.txt").contains("Darts\u{fffd}Canceled")
  })
}

test "a program that's newly listed under an older game is told of once" with scenarios {
  with_desk(() => {
    film = programme("one", "1800-2000", "Film")
    write_file("games.xml", tv([game("one", "1900-2130", "east/1")]))
    set_regular([film])
    expect summary_of("--out monday") == ["one: 60 min of dead air"]

    set_regular([
      film,
      programme("one", "2000-2100", "Quiz"),
      programme("one", "2130-2200", "News"),
    ])
    expect summary_of("--previous monday/guide.xml --out tuesday") == ["one: 60 min of dead air"]
    expect told_of_one("tuesday")
      == ["  Tue 2027-05-18 20:00 to 21:00 +0000  Displaced  Quiz, by east game 1"]

    expect run_command("{command} --previous tuesday/guide.xml --out wednesday").exit_code == 0
    expect told_of_one("wednesday") == ["  No changes."]
  })
}

test "if the previous guide doesn't say what was displaced, all of it is told of" with scenarios {
  with_desk(() => {
    write_file("games.xml", tv([game("one", "1900-2130", "east/1")]))
    write_file("sent.xml", text_of("games.xml"))
    expect run_command("{command} --previous sent.xml --out out").exit_code == 0
    expect told_of_one("out")
      == ["  Tue 2027-05-18 18:30 to 22:00 +0000  Displaced  Film, by east game 1"]
  })
}

test "a displaced program that's shortened out of a game's way is restored, once" with scenarios {
  (league, summary, removals): (Text, Text, List<Text>) = each(
    (
      with_fill("one"),
      "one: cut short 1, joined 0, filler 0; 60 min covered",
      ["  Tue 2027-05-18 18:00 to 19:00 +0000  Removed    Film (cut short)"],
    ),
    (league_json, "one: 60 min of dead air", []),
  )

  with_desk(() => {
    write_file("league.json", league)
    write_file("games.xml", tv([game("one", "1900-2130", "east/1")]))
    set_regular([programme("one", "1800-2000", "Film")])
    expect summary_of("--out sent") == [summary]

    set_regular([programme("one", "1800-1900", "Film")])
    expect summary_of("--previous sent/guide.xml --out out").is_empty()
    expect told_of_one("out")
      == removals + ["  Tue 2027-05-18 18:00 to 19:00 +0000  Restored   Film"]

    _ = summary_of("--previous out/guide.xml --out again")
    expect told_of_one("again") == ["  No changes."]
  })
}

// A regular program on `one`. Its times are whole hours.
data Program { start: Int, stop: Int, title: Text }

// There are few times and titles, so that one day's programs often recur, move or change their
// name.
fn random_programs(edit rng: random.Rng) -> List<Program> {
  var programs = List<Program>(), start = 17
  while start < 22 {
    stop = start + 1 + rng.below(2)
    if rng.below(4) > 0 {
      programs.push(Program { start, stop, title: ["Film", "Quiz"][rng.below(2)] })
    }

    start = stop
  }

  programs
}

test "however the listings change, a program is told of just when it's newly displaced"
    with scenarios {
  var rng = random.new(each(0..12))
  with_desk(() => {
    var previous = "", were_displaced = List<Program>()
    for day in 0..4 {
      programs = random_programs(edit rng)
      set_regular(programs.map(one => programme("one", "{one.start}00-{one.stop}00", one.title)))
      kickoff = 17 + rng.below(3)
      write_file("games.xml", tv([game("one", "{kickoff}00-{kickoff + 4}00", "east/1")]))
      expect run_command("{command} {previous} --out day{day}").exit_code == 0

      displaced = programs.filter(one => one.start < kickoff + 4 and kickoff < one.stop)
      expect told_of_one("day{day}").filter(line => line.contains("Displaced"))
        == displaced
          .filter(
            one => not were_displaced.any(was => (was.start, was.title) == (one.start, one.title))
          )
          .map(
            one => "  Tue 2027-05-18 {one.start}:00 to {one.stop}:00 +0000  Displaced  {one.title}, by east game 1"
          )

      previous = "--previous day{day}/guide.xml"
      were_displaced = displaced
    }
  })
}
