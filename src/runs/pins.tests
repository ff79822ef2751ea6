// Games that the league file pins to their channels.
import server/scenarios { CommandResult, run_command, write_file }
import ../fixtures { game, pregame, programme, tv, with_overflow, with_pins }
import ../main {
  command, guide_in, opening_standings, set_regular, set_results, summary_of, text_of, told_of_one,
  with_desk,
}

// Golf is on one and Darts is on two, from noon to midnight.
fn set_pinned_day(games: [Text], league: Str) {
  write_file("league.json", league)
  write_file("games.xml", tv(games))
  set_regular([programme("one", "1200-2400", "Golf"), programme("two", "1200-2400", "Darts")])
}

fn clash_with_show() -> List<Text> {
  [
    game("one", "1900-2130", "east/1"),
    pregame("one", "1915-2000", "west/1"),
    game("one", "2000-2200", "west/1"),
  ]
}

test "a pin that's lifted or added is told of as any other move is" with scenarios {
  with_desk(() => {
    set_pinned_day(clash_with_show(), with_pins("west", "[1]"))
    expect summary_of("--out sent") == ["one: 555 min of dead air", "two: 570 min of dead air"]
    expect guide_in("sent") == ["one: Pre west/1", "one: Game west/1", "two: Game east/1"]

    write_file("league.json", with_pins("west", "[]"))
    expect summary_of("--previous sent/guide.xml --out lifted")
      == ["one: 570 min of dead air", "two: 555 min of dead air"]
    expect text_of("lifted/notice-north.txt").ends_with("""
      one
        Tue 2027-05-18 19:00 to 21:30 +0000  Moved in   Game east/1 [east game 1], from two
        Tue 2027-05-18 19:15 to 20:00 +0000  Moved out  Pre west/1 [west game 1 pregame], to two
        Tue 2027-05-18 20:00 to 22:00 +0000  Moved out  Game west/1 [west game 1], to two

      two
        Tue 2027-05-18 19:00 to 21:30 +0000  Moved out  Game east/1 [east game 1], to one
        Tue 2027-05-18 19:15 to 20:00 +0000  Moved in   Pre west/1 [west game 1 pregame], from one
        Tue 2027-05-18 20:00 to 22:00 +0000  Moved in   Game west/1 [west game 1], from one

      """)

    write_file("league.json", with_pins("west", "[1]"))
    _ = summary_of("--previous lifted/guide.xml --out added")
    expect text_of("added/guide.xml") == text_of("sent/guide.xml")
    expect told_of_one("added") == [
      "  Tue 2027-05-18 19:00 to 21:30 +0000  Moved out  Game east/1 [east game 1], to two",
      "  Tue 2027-05-18 19:15 to 20:00 +0000  Moved in   Pre west/1 [west game 1 pregame], from two",
      "  Tue 2027-05-18 20:00 to 22:00 +0000  Moved in   Game west/1 [west game 1], from two",
    ]
  })
}

test "a game that has no room because of a pin is reported as any other is" with scenarios {
  no_overflow = with_overflow("one", [])
  (games, league, exit_code, minutes, alert): (List<Text>, Text, u8, Int, Str) = each(
    (
      clash_with_show(),
      with_pins("west", "[2, 1, 1]", no_overflow),
      1,
      555,
      "REQUIRED GAME NOT PLACED: east game 1, on one, Tue 2027-05-18 19:00 to 21:30 +0000\n",
    ),
    (
      [game("one", "1900-2130", "east/1"), game("one", "2000-2200", "west/1")],
      with_pins("east", "[1]", with_pins("west", "[1]")),
      1,
      570,
      "REQUIRED GAME NOT PLACED: west game 1, on one, Tue 2027-05-18 20:00 to 22:00 +0000\n",
    ),
    (
      [game("one", "1900-2130", "east/3"), game("one", "2000-2200", "west/3")],
      with_pins("west", "[3]", no_overflow),
      0,
      600,
      "Possible game not placed: east game 3, on one, Tue 2027-05-18 19:00 to 21:30 +0000\n",
    ),
    (
      [game("one", "1900-2130", "east/1"), game("one", "2000-2200", "west/3")],
      with_pins("west", "[3]", no_overflow),
      0,
      570,
      "Possible game not placed: west game 3, on one, Tue 2027-05-18 20:00 to 22:00 +0000\n",
    ),
  )

  with_desk(() => {
    set_pinned_day(games, league)
    stdout = "{opening_standings}one: {minutes} min of dead air\n"
    expect run_command("{command} --out out") == CommandResult { exit_code, stdout, stderr: alert }
    expect text_of("out/notice-north.txt").contains(alert)
  })
}

test "a required game with no overflow airs in place of an earlier pinned one that's possible"
    with scenarios {
  with_desk(() => {
    games = [game("one", "1800-2000", "west/3"), game("one", "1900-2130", "east/1")]
    set_pinned_day(games, with_pins("west", "[3]", with_overflow("one", [])))
    expect run_command("{command} --out out") == CommandResult {
      stdout: "{opening_standings}one: 570 min of dead air\n",
      stderr: "Possible game not placed: west game 3, on one, Tue 2027-05-18 18:00 to 20:00 +0000\n",
    }

    expect guide_in("out") == ["one: Game east/1", "two: Darts"]
  })
}

test "a pinned listing with no room is reported, though its overflow channel airs the game"
    with scenarios {
  with_desk(() => {
    write_file("league.json", with_pins("east", "[1]", with_pins("west", "[1]")))
    write_file("games.xml", tv([
      game("one", "1800-2030", "west/1"),
      game("one", "1900-2130", "east/1"),
      game("two", "1900-2130", "east/1"),
    ]))
    set_regular([])
    expect run_command("{command} --out out") == CommandResult {
      exit_code: 1,
      stdout: opening_standings,
      stderr: "REQUIRED GAME NOT PLACED: east game 1, on one, Tue 2027-05-18 19:00 to 21:30 +0000\n",
    }

    expect guide_in("out") == ["one: Game west/1", "two: Game east/1"]
  })
}

test "a pin doesn't change a game's status or title" with scenarios {
  with_desk(() => {
    games = [game("one", "1900-2130", "east/1"), game("one", "2000-2200", "west/3")]
    set_pinned_day(games, with_pins("west", "[3]"))
    expect run_command("{command} --out out") == CommandResult {
      stdout: "{opening_standings}one: 600 min of dead air\ntwo: 570 min of dead air\n",
    }

    expect guide_in("out") == ["one: Game west/3 (if necessary)", "two: Game east/1"]
  })
}

test "a show is reported if another pinned game has its time" with scenarios {
  with_desk(() => {
    games = [
      game("one", "1600-1930", "west/3"),
      game("one", "1700-1930", "east/1"),
      pregame("one", "1900-1930", "east/2"),
      game("one", "1930-2130", "east/2"),
    ]
    set_pinned_day(games, with_pins("east", "[1, 2]", with_pins("west", "[3]")))
    set_results("west,1,Bears\nwest,2,Bears\n")
    expect run_command("{command} --out out") == CommandResult {
      stdout: "east: Hawks 0, Owls 0; certain 1-2; possible 3\n"
        + "west: Bears 2, Wolves 0; certain 1-2; canceled 3\none: 450 min of dead air\n",
      stderr: "Pregame show not placed: east game 2 pregame, on one, Tue 2027-05-18 19:00 to 19:30 +0000\n",
    }
  })
}
