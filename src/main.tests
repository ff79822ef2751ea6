// These tests run the real main, and the real Python, on a simulated machine. So do those in runs/,
// which has a file for each subject and shares the helpers here.
import random
import server/scenarios { CommandResult, read_file, run_command, write_file }
import ./fixtures { game, league_json, pregame, programme, tv, with_fill, with_overflow, with_pins }

pub const command =
  "--regular regular.xml --games games.xml --league league.json --results results.csv"

pub const opening_standings = "east: Hawks 0, Owls 0; certain 1-2; possible 3\n"
  + "west: Bears 0, Wolves 0; certain 1-2; possible 3\n"

pub fn with_desk(scene: fn()) {
  regular = tv([
    programme("one", "1800-1830", "News"),
    programme("one", "1830-2200", "Film"),
    programme("two", "2000-2300", "Darts"),
  ])

  games = tv([
    pregame("one", "1830-1900", "east/3"),
    game("one", "1900-2100", "east/3"),
    game("one", "2000-2200", "west/3"),
  ])

  files: List<(Str, [u8])> = [
    ("regular.xml", regular),
    ("games.xml", games),
    ("league.json", league_json),
    ("results.csv", "series,game,winner\n"),
  ]

  scenarios.run(main, autostart: false, files: files, scene)
}

pub fn set_regular(programs: [Text]) {
  write_file("regular.xml", tv([`<channel id="two"/>`] + programs))
}

pub fn set_results(rows: Str) { write_file("results.csv", "series,game,winner\n{rows}") }

// Runs the command, which has to succeed, and returns what it prints after the standings.
pub fn summary_of(options: Str) -> List<Text> {
  run = run_command("{command} {options}")
  expect run.exit_code == 0 and run.stderr == ""
  run.stdout.lines()[2..].map(line => "{line}")
}

pub fn text_of(path: Str) -> Text { read_file(path) else panic("{path} wasn't written") }

pub fn guide_in(folder: Str) -> List<Text> {
  listings = xmltv.read(text_of("{folder}/guide.xml")).listings
  listings.map(listing => "{listing.channel}: {listing.title()}")
}

// The lines under `one` in North TV's notice.
pub fn told_of_one(folder: Str) -> List<Text> {
  notice = text_of("{folder}/notice-north.txt")
  lines = notice.lines().map(line => "{line}")
  start = (lines.find("one") else panic("each channel has a heading")) + 1
  copy lines[start..(lines.find("two") else panic("each channel has a heading")) - 1]
}

test "the guide follows the results" with scenarios {
  with_desk(() => {
    expect run_command("{command} --out out").exit_code == 0
    expect guide_in("out") == [
      "one: News",
      "one: Pre east/3 (if necessary)",
      "one: Game east/3 (if necessary)",
      "two: Game west/3 (if necessary)",
    ]

    set_results("east,1,Owls\neast,2,Owls\nwest,1,Bears\nwest,2,Wolves\n")
    expect run_command("{command} --out out") == CommandResult {
      stdout: "east: Hawks 0, Owls 2; certain 1-2; canceled 3\nwest: Bears 1, Wolves 1; certain 1-3\n"
        + "one: 90 min of dead air\n",
    }

    expect guide_in("out") == ["one: News", "one: Game west/3", "two: Darts"]
  })
}

test "what has no room is reported, and only a required game fails the run" with scenarios {
  with_desk(() => {
    write_file("games.xml", tv([
      game("solo", "1900-2100", "east/1"),
      game("solo", "2000-2200", "west/3"),
    ]))
    unplaced = "west game 3, on solo, Tue 2027-05-18 20:00 to 22:00 +0000\n"
    while_possible = run_command("{command} --out out")
    expect while_possible.exit_code == 0
      and while_possible.stderr == "Possible game not placed: {unplaced}"

    set_results("west,1,Bears\nwest,2,Wolves\n")
    once_required = run_command("{command} --out later")
    expect once_required.exit_code == 1
    expect once_required.stderr == "REQUIRED GAME NOT PLACED: {unplaced}"
    expect text_of("later/notice-south.txt").contains(once_required.stderr)
    expect not text_of("later/notice-north.txt").contains("west game 3")
    expect guide_in("later") == ["one: News", "one: Film", "solo: Game east/1", "two: Darts"]
  })
}

test "each broadcaster is told what differs from the listings as given" with scenarios {
  with_desk(() => {
    set_results("east,1,Owls\neast,2,Hawks\n")
    expect run_command("{command} --out out").exit_code == 0
    expect text_of("out/notice-north.txt") == """
      Change notice for North TV
      Compared with the listings as given

      one
        Tue 2027-05-18 18:30 to 19:00 +0000  Confirmed  Pre east/3 [east game 3 pregame]
        Tue 2027-05-18 18:30 to 22:00 +0000  Displaced  Film, by east game 3
        Tue 2027-05-18 19:00 to 21:00 +0000  Confirmed  Game east/3 [east game 3]
        Tue 2027-05-18 20:00 to 22:00 +0000  Moved out  Game west/3 (if necessary) [west game 3], to two

      two
        Tue 2027-05-18 20:00 to 22:00 +0000  Moved in   Game west/3 (if necessary) [west game 3], from one
        Tue 2027-05-18 20:00 to 23:00 +0000  Displaced  Darts, by west game 3

      """
    expect text_of("out/notice-south.txt")
      == "Change notice for South TV\nCompared with the listings as given\n\nsolo\n  No changes.\n"
  })
}

test "a mark in the middle of a title is taken off, or isn't given again" with scenarios {
  with_desk(() => {
    (east, west) =
      ("Game 3 (if necessary): Hawks at Owls", "Game 3 (If Necessary): Bears at Wolves")
    set_regular([])
    write_file("games.xml", tv([
      game("one", "1900-2130", "east/3").replace("Game east/3", east),
      game("two", "1900-2130", "west/3").replace("Game west/3", west),
    ]))
    set_results("east,1,Hawks\neast,2,Owls\n")
    expect summary_of("--out out").is_empty()
    expect guide_in("out") == ["one: Game 3: Hawks at Owls", "two: {west}"]
    expect text_of("out/notice-north.txt")
      .ends_with("Confirmed  Game 3: Hawks at Owls [east game 3]\n\ntwo\n  No changes.\n")
  })
}

test "a title can't add a line to a notice" with scenarios {
  with_desk(() => {
    write_file("regular.xml", text_of("regular.xml").replace("Darts", "Darts&#10;Canceled"))
    expect run_command("{command} --out out").exit_code == 0
    expect text_of("out/notice-north.txt").contains("Darts\u{fffd}Canceled")
  })
}

test "with a previous guide, a notice has only what's new" with scenarios {
  with_desk(() => {
    expect run_command("{command} --out monday").exit_code == 0
    set_results("east,1,Owls\neast,2,Owls\nwest,1,Bears\nwest,2,Bears\n")
    expect run_command("{command} --previous monday/guide.xml --out tuesday").exit_code == 0
    expect text_of("tuesday/notice-north.txt") == """
      Change notice for North TV
      Compared with the previous guide

      one
        Tue 2027-05-18 18:30 to 19:00 +0000  Canceled   Pre east/3 (if necessary) [east game 3 pregame]
        Tue 2027-05-18 18:30 to 22:00 +0000  Restored   Film
        Tue 2027-05-18 19:00 to 21:00 +0000  Canceled   Game east/3 (if necessary) [east game 3]

      two
        Tue 2027-05-18 20:00 to 22:00 +0000  Canceled   Game west/3 (if necessary) [west game 3]
        Tue 2027-05-18 20:00 to 23:00 +0000  Restored   Darts

      """

    expect run_command("{command} --previous tuesday/guide.xml --out wednesday").exit_code == 0
    expect text_of("wednesday/notice-north.txt").count("No changes.") == 2
    expect text_of("wednesday/guide.xml") == text_of("tuesday/guide.xml")
  })
}

test "dead air is added up before it's rounded, and printed in the league file's order"
    with scenarios {
  with_desk(() => {
    channels = ["one", "solo", "two"]
    write_file("games.xml", tv(channels.map(channel => game(channel, "1900-2130", "east/1"))))
    set_regular([
      programme("one", "1900-2130", "Film"),
      programme("solo", "1830-2230", "Opera"),
      programme("two", "185945-213015", "Darts"),
    ])
    expect summary_of("--out out") == ["two: 1 min of dead air", "solo: 90 min of dead air"]
    expect guide_in("out") == channels.map(channel => "{channel}: Game east/1")
  })
}

test "a program that's newly listed under an older game is told of once" with scenarios {
  with_desk(() => {
    film = programme("one", "1800-2000", "Film")
    write_file("games.xml", tv([game("one", "1900-2130", "east/1")]))
    set_regular([film])
    expect summary_of("--out monday") == ["one: 60 min of dead air"]

    set_regular([
      film,
      programme("one", "2000-2100", "Quiz"),
      programme("one", "2130-2200", "News"),
    ])
    expect summary_of("--previous monday/guide.xml --out tuesday") == ["one: 60 min of dead air"]
    expect told_of_one("tuesday")
      == ["  Tue 2027-05-18 20:00 to 21:00 +0000  Displaced  Quiz, by east game 1"]

    expect run_command("{command} --previous tuesday/guide.xml --out wednesday").exit_code == 0
    expect told_of_one("wednesday") == ["  No changes."]
  })
}

test "if the previous guide doesn't say what was displaced, all of it is told of" with scenarios {
  with_desk(() => {
    write_file("games.xml", tv([game("one", "1900-2130", "east/1")]))
    write_file("sent.xml", text_of("games.xml"))
    expect run_command("{command} --previous sent.xml --out out").exit_code == 0
    expect told_of_one("out")
      == ["  Tue 2027-05-18 18:30 to 22:00 +0000  Displaced  Film, by east game 1"]
  })
}

// A regular program on `one`. Its times are whole hours.
data Program { start: Int, stop: Int, title: Text }

// There are few times and titles, so that one day's programs often recur, move or change their
// name.
fn random_programs(edit rng: random.Rng) -> List<Program> {
  var programs = List<Program>(), start = 17
  while start < 22 {
    stop = start + 1 + rng.below(2)
    if rng.below(4) > 0 {
      programs.push(Program { start, stop, title: ["Film", "Quiz"][rng.below(2)] })
    }

    start = stop
  }

  programs
}

test "however the listings change, a program is told of just when it's newly displaced"
    with scenarios {
  var rng = random.new(each(0..12))
  with_desk(() => {
    var previous = "", were_displaced = List<Program>()
    for day in 0..4 {
      programs = random_programs(edit rng)
      set_regular(programs.map(one => programme("one", "{one.start}00-{one.stop}00", one.title)))
      kickoff = 17 + rng.below(3)
      write_file("games.xml", tv([game("one", "{kickoff}00-{kickoff + 4}00", "east/1")]))
      expect run_command("{command} {previous} --out day{day}").exit_code == 0

      displaced = programs.filter(one => one.start < kickoff + 4 and kickoff < one.stop)
      expect told_of_one("day{day}").filter(line => line.contains("Displaced"))
        == displaced
          .filter(
            one => not were_displaced.any(was => (was.start, was.title) == (one.start, one.title))
          )
          .map(
            one => "  Tue 2027-05-18 {one.start}:00 to {one.stop}:00 +0000  Displaced  {one.title}, by east game 1"
          )

      previous = "--previous day{day}/guide.xml"
      were_displaced = displaced
    }
  })
}

test "a game that overflows to another broadcaster's channel is in both notices" with scenarios {
  with_desk(() => {
    write_file("league.json", with_overflow("one", ["solo"]))
    write_file("regular.xml", tv([programme("solo", "2100-2300", "Opera")]))
    expect run_command("{command} --out out").exit_code == 0
    west = "Game west/3 (if necessary) [west game 3]"
    expect text_of("out/notice-north.txt").contains("Moved out  {west}, to solo\n")
    expect text_of("out/notice-south.txt").ends_with("""
      solo
        Tue 2027-05-18 20:00 to 22:00 +0000  Moved in   {west}, from one
        Tue 2027-05-18 21:00 to 23:00 +0000  Displaced  Opera, by west game 3

      """)
  })
}

test "each channel goes by its own fill, even under a game that has moved there" with scenarios {
  with_desk(() => {
    league = with_fill("solo", `{ "title": "Shorts", "min_minutes": 45 }`, with_fill("one"))
    write_file("league.json", with_overflow("one", ["two", "solo"], league))
    set_regular(["one", "two", "solo"].map(channel => programme(channel, "1830-2230", "Film")))
    write_file("games.xml", tv([
      game("one", "1900-2130", "east/1"),
      game("one", "1910-2140", "west/1"),
      game("one", "1920-2150", "east/3"),
    ]))

    expect summary_of("--out out") == [
      "one: cut short 1, joined 1, filler 0; 90 min covered",
      "two: 90 min of dead air",
      "solo: cut short 1, joined 0, filler 1; 90 min covered",
    ]
    expect guide_in("out") == [
      "one: Film (cut short)",
      "one: Game east/1",
      "one: Film (joined in progress)",
      "solo: Film (cut short)",
      "solo: Game east/3 (if necessary)",
      "solo: Shorts",
      "two: Game west/1",
    ]
  })
}

test "a part keeps all that its program held, filler has just a title, and each has its program's zone"
    with scenarios {
  with_desk(() => {
    write_file("league.json", with_fill("one", `{ "title": " Q & A ", "min_minutes": 15 }`))
    games = [
      game("one", "1200-1400", "east/1"),
      game("one", "1500-1700", "east/2"),
      game("one", "1720-1900", "west/1"),
    ]
    write_file("games.xml", tv(games))
    held = `channel="one" showview="7"><title lang="en">Golf#</title><desc>Live</desc></programme>`
    set_regular([
      `<programme start="202705180730 -0330" stop="202705181710 Z" ` + held.replace("#", ""),
      `<programme start="202705181910 +0200" channel="one"><title>Darts</title></programme>`,
      programme("one", "2000-2100", "News"),
    ])

    expect summary_of("--out out") == ["one: cut short 1, joined 2, filler 1; 200 min covered"]
    guide = text_of("out/guide.xml")
    expect guide.lines().filter(line => line.contains("<programme")).map(line => "{line.trim()}")
      == [
        `<programme start="20270518073000 -0330" stop="20270518083000 -0330" `
          + held.replace("#", " (cut short)"),
        games[0],
        `<programme start="20270518103000 -0330" stop="20270518113000 -0330" `
          + held.replace("#", " (joined in progress)"),
        games[1],
        `<programme start="20270518133000 -0330" stop="20270518135000 -0330" channel="one">`
          + "<title>Q &amp; A</title></programme>",
        games[2],
        `<programme start="20270518210000 +0200" channel="one" stop="20270518220000 +0200">`
          + "<title>Darts (joined in progress)</title></programme>",
        programme("one", "2000-2100", "News"),
      ]
  })
}

test "a program with no stop is displaced by a game that starts before the next program"
    with scenarios {
  with_desk(() => {
    write_file("games.xml", tv([game("one", "1900-2130", "east/1")]))
    set_regular([
      `<programme start="202705182200" stop="202705182230" channel="one"><title>News</title></programme>`,
      `<programme start="20270518140000 -0400" channel="one"><title>Film</title></programme>`,
    ])
    expect summary_of("--out out") == ["one: 90 min of dead air"]
    expect guide_in("out") == ["one: Game east/1", "one: News"]
  })
}

test "a channel's last program leaves nothing to fill if it has no stop" with scenarios {
  with_desk(() => {
    write_file("league.json", with_fill("solo", league: with_fill("one")))
    write_file("games.xml", tv(["one", "solo"].map(on => game(on, "1900-2130", "east/1"))))
    set_regular([
      programme("one", "184530", "Film"),
      programme("one", "2100", "Late Show"),
      programme("solo", "1800", "Opera"),
    ])
    expect summary_of("--out out") == ["one: cut short 0, joined 0, filler 1; 15 min covered"]
  })
}

// A possible game leaves an hour of Film and ten minutes of Quiz. The guide is written in sent/.
fn send_filled_guide(title: Str = "Playoff Extra") {
  write_file("league.json", with_fill("one").replace("Playoff Extra", title))
  write_file("games.xml", tv([game("one", "1900-2130", "east/3")]))
  set_regular([
    programme("one", "1800-2000", "Film"),
    programme("one", "2000-2140", "Quiz"),
    programme("one", "2140-2200", "News"),
  ])
  expect summary_of("--out sent") == ["one: cut short 1, joined 0, filler 1; 70 min covered"]
}

test "parts and filler are added with a game, and removed when it's canceled" with scenarios {
  with_desk(() => {
    send_filled_guide()
    expect told_of_one("sent") == [
      "  Tue 2027-05-18 18:00 to 20:00 +0000  Displaced  Film, by east game 3",
      "  Tue 2027-05-18 18:00 to 19:00 +0000  Added      Film (cut short)",
      "  Tue 2027-05-18 20:00 to 21:40 +0000  Displaced  Quiz, by east game 3",
      "  Tue 2027-05-18 21:30 to 21:40 +0000  Added      Playoff Extra",
    ]

    set_results("east,1,Hawks\neast,2,Hawks\n")
    expect summary_of("--previous sent/guide.xml --out out").is_empty()
    expect told_of_one("out") == [
      "  Tue 2027-05-18 18:00 to 19:00 +0000  Removed    Film (cut short)",
      "  Tue 2027-05-18 18:00 to 20:00 +0000  Restored   Film",
      "  Tue 2027-05-18 19:00 to 21:30 +0000  Canceled   Game east/3 (if necessary) [east game 3]",
      "  Tue 2027-05-18 20:00 to 21:40 +0000  Restored   Quiz",
      "  Tue 2027-05-18 21:30 to 21:40 +0000  Removed    Playoff Extra",
    ]
  })
}

test "a displaced program that's shortened out of a game's way is restored, once" with scenarios {
  (league, summary, removals): (Text, Text, List<Text>) = each(
    (
      with_fill("one"),
      "one: cut short 1, joined 0, filler 0; 60 min covered",
      ["  Tue 2027-05-18 18:00 to 19:00 +0000  Removed    Film (cut short)"],
    ),
    (league_json, "one: 60 min of dead air", []),
  )

  with_desk(() => {
    write_file("league.json", league)
    write_file("games.xml", tv([game("one", "1900-2130", "east/1")]))
    set_regular([programme("one", "1800-2000", "Film")])
    expect summary_of("--out sent") == [summary]

    set_regular([programme("one", "1800-1900", "Film")])
    expect summary_of("--previous sent/guide.xml --out out").is_empty()
    expect told_of_one("out")
      == removals + ["  Tue 2027-05-18 18:00 to 19:00 +0000  Restored   Film"]

    _ = summary_of("--previous out/guide.xml --out again")
    expect told_of_one("again") == ["  No changes."]
  })
}

test "any program in a part's or a filler's time is restored, but other edits get no line"
    with scenarios {
  with_desk(() => {
    send_filled_guide()
    set_regular([
      programme("one", "1700-1800", "Film"),
      programme("one", "1859-1900", "Weather"),
      programme("one", "2139-2200", "News"),
      programme("one", "2200-2300", "Quiz"),
      programme("two", "1800-1900", "Film"),
    ])
    _ = summary_of("--previous sent/guide.xml --out out")
    expect told_of_one("out") == [
      "  Tue 2027-05-18 18:00 to 19:00 +0000  Removed    Film (cut short)",
      "  Tue 2027-05-18 18:59 to 19:00 +0000  Restored   Weather",
      "  Tue 2027-05-18 21:30 to 21:40 +0000  Removed    Playoff Extra",
      "  Tue 2027-05-18 21:39 to 22:00 +0000  Restored   News",
    ]
    expect text_of("out/notice-north.txt").ends_with("two\n  No changes.\n")
  })
}

test "parts and filler that stay get no line, even in another zone, but are still counted"
    with scenarios {
  with_desk(() => {
    send_filled_guide(each("Playoff Extra", " Q & A?> "))
    write_file("regular.xml", text_of("regular.xml").replace("180000 +0000", "190000 +0100"))
    expect summary_of("--previous sent/guide.xml --out out")
      == ["one: cut short 1, joined 0, filler 1; 70 min covered"]
    expect told_of_one("out") == ["  No changes."]
  })
}

test "a broadcaster is told when its fill is renamed or taken away" with scenarios {
  with_desk(() => {
    send_filled_guide()
    gone = "  Tue 2027-05-18 21:30 to 21:40 +0000  Removed    Playoff Extra"
    write_file("league.json", with_fill("one").replace("Playoff Extra", "Shorts"))
    _ = summary_of("--previous sent/guide.xml --out out")
    expect told_of_one("out") == [gone, "  Tue 2027-05-18 21:30 to 21:40 +0000  Added      Shorts"]

    write_file("league.json", league_json)
    expect summary_of("--previous sent/guide.xml --out out") == ["one: 70 min of dead air"]
    expect told_of_one("out")
      == ["  Tue 2027-05-18 18:00 to 19:00 +0000  Removed    Film (cut short)", gone]
  })
}

test "a regular program that looks like a part or filler isn't taken for one" with scenarios {
  with_desk(() => {
    send_filled_guide()
    original = text_of("regular.xml")
    set_regular([
      programme("one", "1800-1900", "Film (cut short)"),
      programme("one", "2130-2140", "Playoff Extra"),
    ])
    expect summary_of("--previous sent/guide.xml --out alike").is_empty()
    expect guide_in("alike") == guide_in("sent")[..3]
    expect told_of_one("alike") == [
      "  Tue 2027-05-18 18:00 to 19:00 +0000  Removed    Film (cut short)",
      "  Tue 2027-05-18 18:00 to 19:00 +0000  Restored   Film (cut short)",
      "  Tue 2027-05-18 21:30 to 21:40 +0000  Removed    Playoff Extra",
      "  Tue 2027-05-18 21:30 to 21:40 +0000  Restored   Playoff Extra",
    ]

    write_file("regular.xml", original)
    _ = summary_of("--previous alike/guide.xml --out out")
    expect told_of_one("out") == told_of_one("sent")
  })
}

// Golf is on one and Darts is on two, from noon to midnight.
fn set_pinned_day(games: [Text], league: Str) {
  write_file("league.json", league)
  write_file("games.xml", tv(games))
  set_regular([programme("one", "1200-2400", "Golf"), programme("two", "1200-2400", "Darts")])
}

fn clash_with_show() -> List<Text> {
  [
    game("one", "1900-2130", "east/1"),
    pregame("one", "1915-2000", "west/1"),
    game("one", "2000-2200", "west/1"),
  ]
}

test "a pin that's lifted or added is told of as any other move is" with scenarios {
  with_desk(() => {
    set_pinned_day(clash_with_show(), with_pins("west", "[1]"))
    expect summary_of("--out sent") == ["one: 555 min of dead air", "two: 570 min of dead air"]
    expect guide_in("sent") == ["one: Pre west/1", "one: Game west/1", "two: Game east/1"]

    write_file("league.json", with_pins("west", "[]"))
    expect summary_of("--previous sent/guide.xml --out lifted")
      == ["one: 570 min of dead air", "two: 555 min of dead air"]
    expect text_of("lifted/notice-north.txt").ends_with("""
      one
        Tue 2027-05-18 19:00 to 21:30 +0000  Moved in   Game east/1 [east game 1], from two
        Tue 2027-05-18 19:15 to 20:00 +0000  Moved out  Pre west/1 [west game 1 pregame], to two
        Tue 2027-05-18 20:00 to 22:00 +0000  Moved out  Game west/1 [west game 1], to two

      two
        Tue 2027-05-18 19:00 to 21:30 +0000  Moved out  Game east/1 [east game 1], to one
        Tue 2027-05-18 19:15 to 20:00 +0000  Moved in   Pre west/1 [west game 1 pregame], from one
        Tue 2027-05-18 20:00 to 22:00 +0000  Moved in   Game west/1 [west game 1], from one

      """)

    write_file("league.json", with_pins("west", "[1]"))
    _ = summary_of("--previous lifted/guide.xml --out added")
    expect text_of("added/guide.xml") == text_of("sent/guide.xml")
    expect told_of_one("added") == [
      "  Tue 2027-05-18 19:00 to 21:30 +0000  Moved out  Game east/1 [east game 1], to two",
      "  Tue 2027-05-18 19:15 to 20:00 +0000  Moved in   Pre west/1 [west game 1 pregame], from two",
      "  Tue 2027-05-18 20:00 to 22:00 +0000  Moved in   Game west/1 [west game 1], from two",
    ]
  })
}

test "a game that has no room because of a pin is reported as any other is" with scenarios {
  no_overflow = with_overflow("one", [])
  (games, league, exit_code, minutes, alert): (List<Text>, Text, u8, Int, Str) = each(
    (
      clash_with_show(),
      with_pins("west", "[2, 1, 1]", no_overflow),
      1,
      555,
      "REQUIRED GAME NOT PLACED: east game 1, on one, Tue 2027-05-18 19:00 to 21:30 +0000\n",
    ),
    (
      [game("one", "1900-2130", "east/1"), game("one", "2000-2200", "west/1")],
      with_pins("east", "[1]", with_pins("west", "[1]")),
      1,
      570,
      "REQUIRED GAME NOT PLACED: west game 1, on one, Tue 2027-05-18 20:00 to 22:00 +0000\n",
    ),
    (
      [game("one", "1900-2130", "east/3"), game("one", "2000-2200", "west/3")],
      with_pins("west", "[3]", no_overflow),
      0,
      600,
      "Possible game not placed: east game 3, on one, Tue 2027-05-18 19:00 to 21:30 +0000\n",
    ),
    (
      [game("one", "1900-2130", "east/1"), game("one", "2000-2200", "west/3")],
      with_pins("west", "[3]", no_overflow),
      0,
      570,
      "Possible game not placed: west game 3, on one, Tue 2027-05-18 20:00 to 22:00 +0000\n",
    ),
  )

  with_desk(() => {
    set_pinned_day(games, league)
    stdout = "{opening_standings}one: {minutes} min of dead air\n"
    expect run_command("{command} --out out") == CommandResult { exit_code, stdout, stderr: alert }
    expect text_of("out/notice-north.txt").contains(alert)
  })
}

test "a required game with no overflow airs in place of an earlier pinned one that's possible"
    with scenarios {
  with_desk(() => {
    games = [game("one", "1800-2000", "west/3"), game("one", "1900-2130", "east/1")]
    set_pinned_day(games, with_pins("west", "[3]", with_overflow("one", [])))
    expect run_command("{command} --out out") == CommandResult {
      stdout: "{opening_standings}one: 570 min of dead air\n",
      stderr: "Possible game not placed: west game 3, on one, Tue 2027-05-18 18:00 to 20:00 +0000\n",
    }

    expect guide_in("out") == ["one: Game east/1", "two: Darts"]
  })
}

test "a pinned listing with no room is reported, though its overflow channel airs the game"
    with scenarios {
  with_desk(() => {
    write_file("league.json", with_pins("east", "[1]", with_pins("west", "[1]")))
    write_file("games.xml", tv([
      game("one", "1800-2030", "west/1"),
      game("one", "1900-2130", "east/1"),
      game("two", "1900-2130", "east/1"),
    ]))
    set_regular([])
    expect run_command("{command} --out out") == CommandResult {
      exit_code: 1,
      stdout: opening_standings,
      stderr: "REQUIRED GAME NOT PLACED: east game 1, on one, Tue 2027-05-18 19:00 to 21:30 +0000\n",
    }

    expect guide_in("out") == ["one: Game west/1", "two: Game east/1"]
  })
}

test "a pin doesn't change a game's status or title" with scenarios {
  with_desk(() => {
    games = [game("one", "1900-2130", "east/1"), game("one", "2000-2200", "west/3")]
    set_pinned_day(games, with_pins("west", "[3]"))
    expect run_command("{command} --out out") == CommandResult {
      stdout: "{opening_standings}one: 600 min of dead air\ntwo: 570 min of dead air\n",
    }

    expect guide_in("out") == ["one: Game west/3 (if necessary)", "two: Game east/1"]
  })
}

test "a show is reported if another pinned game has its time" with scenarios {
  with_desk(() => {
    games = [
      game("one", "1600-1930", "west/3"),
      game("one", "1700-1930", "east/1"),
      pregame("one", "1900-1930", "east/2"),
      game("one", "1930-2130", "east/2"),
    ]
    set_pinned_day(games, with_pins("east", "[1, 2]", with_pins("west", "[3]")))
    set_results("west,1,Bears\nwest,2,Bears\n")
    expect run_command("{command} --out out") == CommandResult {
      stdout: "east: Hawks 0, Owls 0; certain 1-2; possible 3\n"
        + "west: Bears 2, Wolves 0; certain 1-2; canceled 3\none: 450 min of dead air\n",
      stderr: "Pregame show not placed: east game 2 pregame, on one, Tue 2027-05-18 19:00 to 19:30 +0000\n",
    }
  })
}
