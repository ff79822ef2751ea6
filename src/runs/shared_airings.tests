// Games that are listed on several channels.
import server/scenarios { CommandResult, run_command, write_file }
import ../fixtures { game, pregame, programme, tv, with_overflow }
import ../main {
  command, guide_in, opening_standings, set_regular, summary_of, text_of, told_of_one, with_desk,
}

// The listing as South TV gives it, with its own title and details.
fn in_spanish(listing: Str) -> Text {
  listing.replace("</title>", ", en español</title><desc>En vivo</desc>")
}

test "a listing with no room is placed if its game airs on its channel at its times"
    with scenarios {
  with_desk(() => {
    write_file("games.xml", tv([
      game("one", "1830-2100", "west/1"),
      game("one", "1900-2130", "east/1"),
      game("two", "1900-2130", "east/1"),
    ]))
    run = run_command("{command} --out out")
    expect run.exit_code == 0 and run.stderr == ""
    expect guide_in("out") == ["one: News", "one: Game west/1", "two: Game east/1"]
    notice = text_of("out/notice-north.txt")
    expect notice.contains("Moved out  Game east/1 [east game 1], to two\n")
      and not notice.contains("NOT PLACED")

    // With no overflow, the game airs on two alone, and that's no help to one.
    write_file("league.json", with_overflow("one", []))
    apart = run_command("{command} --out apart")
    expect apart.exit_code == 1 and guide_in("apart") == guide_in("out")
    expect apart.stderr
      == "REQUIRED GAME NOT PLACED: east game 1, on one, Tue 2027-05-18 19:00 to 21:30 +0000\n"
  })
}

test "a channel keeps its own game and show when another's listing shares them" with scenarios {
  north: List<Text> = [game("one", "1800-2030", "west/1"), game("one", "1900-2130", "east/1")]
  south = [pregame("solo", "1830-1900", "east/1"), game("solo", "1900-2130", "east/1")].map(
    listing => in_spanish(listing)
  )
  (shows, stderr, show_lines): (List<Text>, Text, List<Text>) = each(
    ([], "", []),
    (
      [pregame("one", "1830-1900", "east/1")],
      "",
      [
        "  Tue 2027-05-18 18:30 to 19:00 +0000  Moved out  Pre east/1 [east game 1 pregame], to solo",
      ],
    ),
    (
      [pregame("one", "1815-1900", "east/1")],
      "Pregame show not placed: east game 1 pregame, on one, Tue 2027-05-18 18:15 to 19:00 +0000\n",
      [
        "  Tue 2027-05-18 18:15 to 19:00 +0000  Removed    Pre east/1 [east game 1 pregame], as there's no room for it",
      ],
    ),
  )

  with_desk(() => {
    write_file("league.json", with_overflow("one", ["solo"]))
    write_file("games.xml", tv(shows + each(north + south, south + north)))
    set_regular([programme("solo", "1800-1900", "Quiz")])
    expect run_command("{command} --out out")
      == CommandResult { stdout: "{opening_standings}solo: 30 min of dead air\n", stderr }
    expect guide_in("out")
      == ["one: Game west/1", "solo: Pre east/1, en español", "solo: Game east/1, en español"]
    expect south.all(listing => text_of("out/guide.xml").contains(listing))
    expect told_of_one("out")
      == show_lines
        + ["  Tue 2027-05-18 19:00 to 21:30 +0000  Moved out  Game east/1 [east game 1], to solo"]
    expect text_of("out/notice-south.txt").ends_with(
      "given\n\nsolo\n  Tue 2027-05-18 18:00 to 19:00 +0000  Displaced  Quiz, by east game 1 pregame\n"
    )
  })
}

test "a channel keeps its own game and show even if they've also moved to its overflow"
    with scenarios {
  with_desk(() => {
    write_file("league.json", with_overflow("two", ["solo"]))
    write_file("games.xml", tv([
      game("one", "1800-2030", "west/1"),
      game("one", "1900-2130", "east/1"),
      in_spanish(pregame("two", "1830-1900", "east/1")),
      in_spanish(game("two", "1900-2130", "east/1")),
    ]))
    set_regular(["two", "solo"].map(channel => programme(channel, "1830-1900", "Quiz")))
    expect summary_of("--out out").is_empty()
    expect guide_in("out") == [
      "one: Game west/1",
      "solo: Pre east/1, en español",
      "solo: Game east/1, en español",
      "two: Pre east/1, en español",
      "two: Game east/1, en español",
    ]
  })
}

test "a game and show that air on two channels displace the programs of both" with scenarios {
  with_desk(() => {
    write_file("league.json", with_overflow("two", ["solo"]))
    write_file("games.xml", tv([
      game("one", "1800-2030", "west/1"),
      game("one", "1900-2130", "east/1"),
      pregame("two", "1830-1900", "east/1"),
      game("two", "1900-2130", "east/1"),
    ]))
    set_regular([programme("two", "1800-1900", "Quiz"), programme("solo", "1745-1900", "Opera")])
    expect summary_of("--out out") == ["two: 30 min of dead air", "solo: 45 min of dead air"]
    expect guide_in("out") == [
      "one: Game west/1",
      "solo: Pre east/1",
      "solo: Game east/1",
      "two: Pre east/1",
      "two: Game east/1",
    ]
  })
}

// README.md gives this as a limit.
test "a withdrawn listing can be told as a move if another only shares an airing" with scenarios {
  with_desk(() => {
    games = [
      game("solo", "1900-2130", "east/1"),
      game("one", "1800-2030", "west/1"),
      game("one", "1900-2130", "east/1"),
      game("two", "1900-2130", "east/1"),
    ]
    write_file("games.xml", tv(games))
    _ = summary_of("--out sent")

    write_file("games.xml", tv(games[1..]))
    _ = summary_of("--previous sent/guide.xml --out out")
    expect text_of("out/notice-south.txt")
      .ends_with("Moved out  Game east/1 [east game 1], to two\n")
  })
}
