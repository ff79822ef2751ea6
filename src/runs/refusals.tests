// Inputs and command lines that are refused.
import server/scenarios { read_file, run_command, write_file }
import ../fixtures { game, league_json, pregame, programme, tv, with_fill, with_pins }
import ../main { command, set_regular, text_of, with_desk }

test "a command line without all of the files is refused" with scenarios {
  with_desk(() => { expect run_command(command).exit_code == 2 })
}

test "an option that's given twice is refused, even with the same value" with scenarios {
  (option, value) = each(
    ("--games", "west.xml"),
    ("--games", "games.xml"),
    ("--regular", "regular.xml"),
    ("--league", "league.json"),
    ("--results", "results.csv"),
    ("--previous", "west.xml"),
    ("--out", "out"),
  )

  with_desk(() => {
    write_file("west.xml", tv([game("two", "1900-2130", "west/1")]))
    run = run_command("{command} --previous west.xml --out out {option}{each(" ", "=")}{value}")
    expect run.exit_code == 2 and run.stdout == "" and read_file("out/guide.xml") is none
    expect run.stderr.contains("{option} was given twice")
  })
}

test "a bad input is named, and nothing is written" with scenarios {
  (path, contents, message): (Str, Text, Str) = each(
    (
      "results.csv",
      "series,game,winner\neast,2,Owls",
      "results.csv: east game 2 has a result, but",
    ),
    ("league.json", "[]", "league.json: "),
    ("games.xml", "<tv>", "games.xml: it isn't XMLTV: "),
    (
      "regular.xml",
      "<tv/>",
      "games.xml: programme 2 (\"Game east/3 (if necessary)\" on one) may overflow",
    ),
    (
      "regular.xml",
      tv([programme("one", "1800-2000", "Film"), programme("one", "1959-2100", "Quiz")]),
      `regular.xml: programme 1 ("Film" on one) overlaps programme 2 ("Quiz" on one)`,
    ),
  )

  with_desk(() => {
    write_file(path, contents)
    run = run_command("{command} --out out")
    expect run.exit_code == 2 and run.stderr.starts_with("reconcile: {message}")
    expect read_file("out/guide.xml") is none
  })
}

test "a bad fill's field is named, and nothing is written" with scenarios {
  (from, to, field) = each(("15", "0", "min_minutes"), ("Playoff Extra", " ", "title"))
  with_desk(() => {
    write_file("league.json", with_fill("one").replace(from, to))
    run = run_command("{command} --out out")
    expect run.exit_code == 2 and run.stdout == "" and run.stderr.contains("fill.{field}")
    expect read_file("out/guide.xml") is none
  })
}

test "a bad pin is named, and nothing is written" with scenarios {
  with_desk(() => {
    write_file("league.json", with_pins("west", each("[4]", "null")))
    run = run_command("{command} --out out")
    expect run.exit_code == 2 and run.stdout == "" and run.stderr.contains("pinned")
    expect read_file("out/guide.xml") is none
  })
}

test "a games file with another pasted inside it is refused" with scenarios {
  with_desk(() => {
    pasted = tv([game("solo", "1900-2100", "west/1")])
    write_file("games.xml", tv([game("one", "1900-2100", "east/1"), pasted]))
    run = run_command("{command} --out out")
    expect run.exit_code == 2 and run.stderr.starts_with("reconcile: games.xml: it isn't XMLTV: ")
    expect read_file("out/guide.xml") is none
  })
}

test "a pin doesn't hide an overflow channel that neither XMLTV file has" with scenarios {
  with_desk(() => {
    write_file("league.json", with_pins("east", "[1]"))
    write_file("games.xml", tv([game("one", "1900-2130", "east/1")]))
    write_file("regular.xml", "<tv/>")
    run = run_command("{command} --out out")
    expect run.exit_code == 2 and run.stderr.contains("two, which neither XMLTV file has")
  })
}

test "a part whose stop can't be written in its zone is refused" with scenarios {
  with_desk(() => {
    write_file("league.json", with_fill("one"))
    times = `start="20270518 +0100" stop="99991231235959"`
    set_regular(["<programme {times} channel=\"one\"><title>Loop</title></programme>"])
    run = run_command("{command} --out out")
    expect run.exit_code == 2 and run.stderr.contains("would run past the year 9999")
  })
}

test "a merged guide is neither taken for regular listings nor overwritten as an input"
    with scenarios {
  with_desk(() => {
    expect run_command("{command} --out out").exit_code == 0
    from_guide = command.replace("regular.xml", "out/guide.xml")
    expect run_command("{from_guide} --out later").stderr.contains("is a playoff listing")

    write_file("out/guide.xml", text_of("regular.xml"))
    expect run_command("{from_guide} --out out").stderr.contains("would be overwritten")
    expect text_of("out/guide.xml") == text_of("regular.xml")
  })
}

test "filler is refused as a regular program, or if nobody could be told that it's gone"
    with scenarios {
  with_desk(() => {
    record = `<?playoff-patch start="202705181800" channel="city" title="Extra" kind="filler"?>`
    write_file("sent.xml", tv([programme("city", "1800-1810", "Extra"), record]))
    dropped = run_command("{command} --previous sent.xml --out out")
    expect dropped.exit_code == 2 and dropped.stderr.contains("keep city in the league file")

    reused = run_command("{command.replace("regular.xml", "sent.xml")} --out out")
    expect reused.exit_code == 2 and reused.stderr.contains("is a playoff listing")
  })
}

// Taking it for an empty guide would leave the broadcasters untold of what's been canceled.
test "a previous guide that's missing or cut off is refused" with scenarios {
  with_desk(() => {
    write_file("cut.xml", "<tv>")
    name = each("cut.xml", "none.xml")
    run = run_command("{command} --previous {name} --out out")
    expect run.exit_code == 2 and run.stderr.contains(name)
    expect read_file("out/guide.xml") is none
  })
}

test "a channel can't be dropped while the previous guide has a game or a show on it"
    with scenarios {
  with_desk(() => {
    airing = each(game("city", "2000-2230", "west/1"), pregame("city", "1930-2000", "west/1"))
    write_file("sent.xml", tv([game("one", "1900-2130", "east/1"), airing]))
    run = run_command("{command} --previous sent.xml --out out")
    expect run.exit_code == 2 and run.stdout == "" and read_file("out/guide.xml") is none
    expect run.stderr.starts_with("reconcile: sent.xml: ")
      and run.stderr.ends_with("so keep city in the league file for one more run\n")
  })
}

test "a channel can be dropped a run after its last game, though it has regular programs"
    with scenarios {
  with_desk(() => {
    write_file("sent.xml", tv([game("solo", "2000-2230", "west/1")]))
    set_regular([programme("solo", "1800-1900", "Opera")])
    expect run_command("{command} --previous sent.xml --out monday").exit_code == 0
    expect text_of("monday/notice-south.txt").contains("Removed    Game west/1")

    write_file("league.json", league_json.replace("solo", "other"))
    expect run_command("{command} --previous monday/guide.xml --out tuesday").exit_code == 0
  })
}
