// The time that games leave of displaced programs, and the parts and filler that cover it.
import server/scenarios { write_file }
import ../fixtures { game, league_json, programme, tv, with_fill, with_overflow }
import ../main { guide_in, set_regular, set_results, summary_of, text_of, told_of_one, with_desk }

test "dead air is added up before it's rounded, and printed in the league file's order"
    with scenarios {
  with_desk(() => {
    channels = ["one", "solo", "two"]
    write_file("games.xml", tv(channels.map(channel => game(channel, "1900-2130", "east/1"))))
    set_regular([
      programme("one", "1900-2130", "Film"),
      programme("solo", "1830-2230", "Opera"),
      programme("two", "185945-213015", "Darts"),
    ])
    expect summary_of("--out out") == ["two: 1 min of dead air", "solo: 90 min of dead air"]
    expect guide_in("out") == channels.map(channel => "{channel}: Game east/1")
  })
}

test "a program with no stop is displaced by a game that starts before the next program"
    with scenarios {
  with_desk(() => {
    write_file("games.xml", tv([game("one", "1900-2130", "east/1")]))
    set_regular([
      `<programme start="202705182200" stop="202705182230" channel="one"><title>News</title></programme>`,
      `<programme start="20270518140000 -0400" channel="one"><title>Film</title></programme>`,
    ])
    expect summary_of("--out out") == ["one: 90 min of dead air"]
    expect guide_in("out") == ["one: Game east/1", "one: News"]
  })
}

test "a channel's last program leaves nothing to fill if it has no stop" with scenarios {
  with_desk(() => {
    write_file("league.json", with_fill("solo", league: with_fill("one")))
    write_file("games.xml", tv(["one", "solo"].map(on => game(on, "1900-2130", "east/1"))))
    set_regular([
      programme("one", "184530", "Film"),
      programme("one", "2100", "Late Show"),
      programme("solo", "1800", "Opera"),
    ])
    expect summary_of("--out out") == ["one: cut short 0, joined 0, filler 1; 15 min covered"]
  })
}

test "each channel goes by its own fill, even under a game that has moved there" with scenarios {
  with_desk(() => {
    league = with_fill("solo", `{ "title": "Shorts", "min_minutes": 45 }`, with_fill("one"))
    write_file("league.json", with_overflow("one", ["two", "solo"], league))
    set_regular(["one", "two", "solo"].map(channel => programme(channel, "1830-2230", "Film")))
    write_file("games.xml", tv([
      game("one", "1900-2130", "east/1"),
      game("one", "1910-2140", "west/1"),
      game("one", "1920-2150", "east/3"),
    ]))

    expect summary_of("--out out") == [
      "one: cut short 1, joined 1, filler 0; 90 min covered",
      "two: 90 min of dead air",
      "solo: cut short 1, joined 0, filler 1; 90 min covered",
    ]
    expect guide_in("out") == [
      "one: Film (cut short)",
      "one: Game east/1",
      "one: Film (joined in progress)",
      "solo: Film (cut short)",
      "solo: Game east/3 (if necessary)",
      "solo: Shorts",
      "two: Game west/1",
    ]
  })
}

test "a part keeps all that its program held, filler has just a title, and each has its program's zone"
    with scenarios {
  with_desk(() => {
    write_file("league.json", with_fill("one", `{ "title": " Q & A ", "min_minutes": 15 }`))
    games = [
      game("one", "1200-1400", "east/1"),
      game("one", "1500-1700", "east/2"),
      game("one", "1720-1900", "west/1"),
    ]
    write_file("games.xml", tv(games))
    held = `channel="one" showview="7"><title lang="en">Golf#</title><desc>Live</desc></programme>`
    set_regular([
      `<programme start="202705180730 -0330" stop="202705181710 Z" ` + held.replace("#", ""),
      `<programme start="202705181910 +0200" channel="one"><title>Darts</title></programme>`,
      programme("one", "2000-2100", "News"),
    ])

    expect summary_of("--out out") == ["one: cut short 1, joined 2, filler 1; 200 min covered"]
    guide = text_of("out/guide.xml")
    expect guide.lines().filter(line => line.contains("<programme")).map(line => "{line.trim()}")
      == [
        `<programme start="20270518073000 -0330" stop="20270518083000 -0330" `
          + held.replace("#", " (cut short)"),
        games[0],
        `<programme start="20270518103000 -0330" stop="20270518113000 -0330" `
          + held.replace("#", " (joined in progress)"),
        games[1],
        `<programme start="20270518133000 -0330" stop="20270518135000 -0330" channel="one">`
          + "<title>Q &amp; A</title></programme>",
        games[2],
        `<programme start="20270518210000 +0200" channel="one" stop="20270518220000 +0200">`
          + "<title>Darts (joined in progress)</title></programme>",
        programme("one", "2000-2100", "News"),
      ]
  })
}

// A possible game leaves an hour of Film and ten minutes of Quiz. The guide is written in sent/.
fn send_filled_guide(title: Str = "Playoff Extra") {
  write_file("league.json", with_fill("one").replace("Playoff Extra", title))
  write_file("games.xml", tv([game("one", "1900-2130", "east/3")]))
  set_regular([
    programme("one", "1800-2000", "Film"),
    programme("one", "2000-2140", "Quiz"),
    programme("one", "2140-2200", "News"),
  ])
  expect summary_of("--out sent") == ["one: cut short 1, joined 0, filler 1; 70 min covered"]
}

test "parts and filler are added with a game, and removed when it's canceled" with scenarios {
  with_desk(() => {
    send_filled_guide()
    expect told_of_one("sent") == [
      "  Tue 2027-05-18 18:00 to 20:00 +0000  Displaced  Film, by east game 3",
      "  Tue 2027-05-18 18:00 to 19:00 +0000  Added      Film (cut short)",
      "  Tue 2027-05-18 20:00 to 21:40 +0000  Displaced  Quiz, by east game 3",
      "  Tue 2027-05-18 21:30 to 21:40 +0000  Added      Playoff Extra",
    ]

    set_results("east,1,Hawks\neast,2,Hawks\n")
    expect summary_of("--previous sent/guide.xml --out out").is_empty()
    expect told_of_one("out") == [
      "  Tue 2027-05-18 18:00 to 19:00 +0000  Removed    Film (cut short)",
      "  Tue 2027-05-18 18:00 to 20:00 +0000  Restored   Film",
      "  Tue 2027-05-18 19:00 to 21:30 +0000  Canceled   Game east/3 (if necessary) [east game 3]",
      "  Tue 2027-05-18 20:00 to 21:40 +0000  Restored   Quiz",
      "  Tue 2027-05-18 21:30 to 21:40 +0000  Removed    Playoff Extra",
    ]
  })
}

test "any program in a part's or a filler's time is restored, but other edits get no line"
    with scenarios {
  with_desk(() => {
    send_filled_guide()
    set_regular([
      programme("one", "1700-1800", "Film"),
      programme("one", "1859-1900", "Weather"),
      programme("one", "2139-2200", "News"),
      programme("one", "2200-2300", "Quiz"),
      programme("two", "1800-1900", "Film"),
    ])
    _ = summary_of("--previous sent/guide.xml --out out")
    expect told_of_one("out") == [
      "  Tue 2027-05-18 18:00 to 19:00 +0000  Removed    Film (cut short)",
      "  Tue 2027-05-18 18:59 to 19:00 +0000  Restored   Weather",
      "  Tue 2027-05-18 21:30 to 21:40 +0000  Removed    Playoff Extra",
      "  Tue 2027-05-18 21:39 to 22:00 +0000  Restored   News",
    ]
    expect text_of("out/notice-north.txt").ends_with("two\n  No changes.\n")
  })
}

test "parts and filler that stay get no line, even in another zone, but are still counted"
    with scenarios {
  with_desk(() => {
    send_filled_guide(each("Playoff Extra", " Q & A?> "))
    write_file("regular.xml", text_of("regular.xml").replace("180000 +0000", "190000 +0100"))
    expect summary_of("--previous sent/guide.xml --out out")
      == ["one: cut short 1, joined 0, filler 1; 70 min covered"]
    expect told_of_one("out") == ["  No changes."]
  })
}

test "a broadcaster is told when its fill is renamed or taken away" with scenarios {
  with_desk(() => {
    send_filled_guide()
    gone = "  Tue 2027-05-18 21:30 to 21:40 +0000  Removed    Playoff Extra"
    write_file("league.json", with_fill("one").replace("Playoff Extra", "Shorts"))
    _ = summary_of("--previous sent/guide.xml --out out")
    expect told_of_one("out") == [gone, "  Tue 2027-05-18 21:30 to 21:40 +0000  Added      Shorts"]

    write_file("league.json", league_json)
    expect summary_of("--previous sent/guide.xml --out out") == ["one: 70 min of dead air"]
    expect told_of_one("out")
      == ["  Tue 2027-05-18 18:00 to 19:00 +0000  Removed    Film (cut short)", gone]
  })
}

test "a regular program that looks like a part or filler isn't taken for one" with scenarios {
  with_desk(() => {
    send_filled_guide()
    original = text_of("regular.xml")
    set_regular([
      programme("one", "1800-1900", "Film (cut short)"),
      programme("one", "2130-2140", "Playoff Extra"),
    ])
    expect summary_of("--previous sent/guide.xml --out alike").is_empty()
    expect guide_in("alike") == guide_in("sent")[..3]
    expect told_of_one("alike") == [
      "  Tue 2027-05-18 18:00 to 19:00 +0000  Removed    Film (cut short)",
      "  Tue 2027-05-18 18:00 to 19:00 +0000  Restored   Film (cut short)",
      "  Tue 2027-05-18 21:30 to 21:40 +0000  Removed    Playoff Extra",
      "  Tue 2027-05-18 21:30 to 21:40 +0000  Restored   Playoff Extra",
    ]

    write_file("regular.xml", original)
    _ = summary_of("--previous alike/guide.xml --out out")
    expect told_of_one("out") == told_of_one("sent")
  })
}
