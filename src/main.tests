// These tests run the real main, and the real Python, on a simulated machine. So do those in runs/,
// which has a file for each subject and shares the helpers here.
import server/scenarios { CommandResult, read_file, run_command, write_file }
import ./fixtures { game, league_json, pregame, programme, tv }

pub const command =
  "--regular regular.xml --games games.xml --league league.json --results results.csv"

pub const opening_standings = "east: Hawks 0, Owls 0; certain 1-2; possible 3\n"
  + "west: Bears 0, Wolves 0; certain 1-2; possible 3\n"

pub fn with_desk(scene: fn()) {
  regular = tv([
    programme("one", "1800-1830", "News"),
    programme("one", "1830-2200", "Film"),
    programme("two", "2000-2300", "Darts"),
  ])

  games = tv([
    pregame("one", "1830-1900", "east/3"),
    game("one", "1900-2100", "east/3"),
    game("one", "2000-2200", "west/3"),
  ])

  files: List<(Str, [u8])> = [
    ("regular.xml", regular),
    ("games.xml", games),
    ("league.json", league_json),
    ("results.csv", "series,game,winner\n"),
  ]

  scenarios.run(main, autostart: false, files: files, scene)
}

pub fn set_regular(programs: [Text]) {
  write_file("regular.xml", tv([`<channel id="two"/>`] + programs))
}

pub fn set_results(rows: Str) { write_file("results.csv", "series,game,winner\n{rows}") }

// Runs the command, which has to succeed, and returns what it prints after the standings.
pub fn summary_of(options: Str) -> List<Text> {
  run = run_command("{command} {options}")
  expect run.exit_code == 0 and run.stderr == ""
  run.stdout.lines()[2..].map(line => "{line}")
}

pub fn text_of(path: Str) -> Text { read_file(path) else panic("{path} wasn't written") }

pub fn guide_in(folder: Str) -> List<Text> {
  listings = xmltv.read(text_of("{folder}/guide.xml")).listings
  listings.map(listing => "{listing.channel}: {listing.title()}")
}

// The lines under `one` in North TV's notice.
pub fn told_of_one(folder: Str) -> List<Text> {
  notice = text_of("{folder}/notice-north.txt")
  lines = notice.lines().map(line => "{line}")
  start = (lines.find("one") else panic("each channel has a heading")) + 1
  copy lines[start..(lines.find("two") else panic("each channel has a heading")) - 1]
}

test "the guide follows the results" with scenarios {
  with_desk(() => {
    expect run_command("{command} --out out").exit_code == 0
    expect guide_in("out") == [
      "one: News",
      "one: Pre east/3 (if necessary)",
      "one: Game east/3 (if necessary)",
      "two: Game west/3 (if necessary)",
    ]

    set_results("east,1,Owls\neast,2,Owls\nwest,1,Bears\nwest,2,Wolves\n")
    expect run_command("{command} --out out") == CommandResult {
      stdout: "east: Hawks 0, Owls 2; certain 1-2; canceled 3\nwest: Bears 1, Wolves 1; certain 1-3\n"
        + "one: 90 min of dead air\n",
    }

    expect guide_in("out") == ["one: News", "one: Game west/3", "two: Darts"]
  })
}

test "what has no room is reported, and only a required game fails the run" with scenarios {
  with_desk(() => {
    write_file("games.xml", tv([
      game("solo", "1900-2100", "east/1"),
      game("solo", "2000-2200", "west/3"),
    ]))
    unplaced = "west game 3, on solo, Tue 2027-05-18 20:00 to 22:00 +0000\n"
    while_possible = run_command("{command} --out out")
    expect while_possible.exit_code == 0
      and while_possible.stderr == "Possible game not placed: {unplaced}"

    set_results("west,1,Bears\nwest,2,Wolves\n")
    once_required = run_command("{command} --out later")
    expect once_required.exit_code == 1
    expect once_required.stderr == "REQUIRED GAME NOT PLACED: {unplaced}"
    expect text_of("later/notice-south.txt").contains(once_required.stderr)
    expect not text_of("later/notice-north.txt").contains("west game 3")
    expect guide_in("later") == ["one: News", "one: Film", "solo: Game east/1", "two: Darts"]
  })
}

test "a mark in the middle of a title is taken off, or isn't given again" with scenarios {
  with_desk(() => {
    (east, west) =
      ("Game 3 (if necessary): Hawks at Owls", "Game 3 (If Necessary): Bears at Wolves")
    set_regular([])
    write_file("games.xml", tv([
      game("one", "1900-2130", "east/3").replace("Game east/3", east),
      game("two", "1900-2130", "west/3").replace("Game west/3", west),
    ]))
    set_results("east,1,Hawks\neast,2,Owls\n")
    expect summary_of("--out out").is_empty()
    expect guide_in("out") == ["one: Game 3: Hawks at Owls", "two: {west}"]
    expect text_of("out/notice-north.txt")
      .ends_with("Confirmed  Game 3: Hawks at Owls [east game 3]\n\ntwo\n  No changes.\n")
  })
}
