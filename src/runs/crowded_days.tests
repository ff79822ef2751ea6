// Days with so many clashes that the search has to rearrange most of the games.
import json
import server/scenarios { run_command, write_file }
import ../fixtures { game, pregame, tv }
import ../main { command, guide_in, text_of, with_desk }

// Each game is its series, channel and times, and is the only one of its series. Each of `overflow`
// has the numbers of the channels that c0, c1 and so on may overflow to.
fn set_day(games: [(Str, Str, Str)], overflow: [Str], shows: [Text] = []) {
  series = games.map(((id, _, _)) => `{"best_of": 1, "teams": ["A", "B"], "id": "` + id + `"}`)
  var channels = List<Text>(), declared = List<Text>()
  for number, targets in overflow {
    ids = json.encode(targets.char_list().map(target => "c{target}"))
    channels.push("\{\"id\": \"c{number}\", \"overflow\": {ids}}")
    declared.push("<channel id=\"c{number}\"/>")
  }

  owner = `{"id": "a", "name": "A", "channels": [` + channels.join(", ") + "]}"
  write_file("league.json", "\{\"series\": [{series.join(", ")}], \"broadcasters\": [{owner}]}")
  write_file("regular.xml", tv(declared))
  write_file("games.xml", tv(games.map(((id, on, times)) => game(on, times, "{id}/1")) + shows))
}

const nine_games: List<(Str, Str, Str)> = [
  ("s1", "c6", "1300-1530"),
  ("s2", "c2", "1330-1530"),
  ("s3", "c7", "1330-1600"),
  ("s4", "c4", "1330-1630"),
  ("s5", "c5", "1200-1500"),
  ("s6", "c1", "1500-1730"),
  ("s7", "c0", "1300-1600"),
  ("s8", "c0", "1400-1630"),
  ("s9", "c4", "1400-1600"),
]

const nine_games_overflow = ["7451263", "764302", "1053476", "27640", "205367", "4", "03", "435261"]

test "nine games that fit on eight channels all air" with scenarios {
  with_desk(() => {
    set_day(nine_games, nine_games_overflow)
    run = run_command("{command} --out out")
    expect run.exit_code == 0 and run.stderr == "" and guide_in("out").size == 9
  })
}

test "of ten games, only the one that can't fit is reported" with scenarios {
  with_desk(() => {
    set_day(nine_games + [("extra", "c7", "1500-1730")], nine_games_overflow)
    run = run_command("{command} --out out")
    expect run.exit_code == 1 and guide_in("out").size == 9
    expect run.stderr
      == "REQUIRED GAME NOT PLACED: extra game 1, on c7, Tue 2027-05-18 15:00 to 17:30 +0000\n"
  })
}

test "24 games that fit on eight channels with their shows all air" with scenarios {
  games: List<(Str, Str, Str)> = [
    ("s0", "c5", "1400-1600"),
    ("s1", "c1", "1700-1900"),
    ("s2", "c5", "2000-2300"),
    ("s3", "c6", "1200-1500"),
    ("s4", "c6", "1600-1900"),
    ("s5", "c1", "2000-2200"),
    ("s6", "c1", "1330-1530"),
    ("s7", "c5", "1630-1900"),
    ("s8", "c5", "1930-2130"),
    ("s9", "c4", "1400-1630"),
    ("s10", "c1", "1700-1900"),
    ("s11", "c3", "2000-2230"),
    ("s12", "c5", "1200-1430"),
    ("s13", "c0", "1500-1700"),
    ("s14", "c4", "1730-1930"),
    ("s15", "c6", "1230-1500"),
    ("s16", "c6", "1600-1800"),
    ("s17", "c0", "1830-2030"),
    ("s18", "c5", "1200-1400"),
    ("s19", "c6", "1500-1700"),
    ("s20", "c1", "1730-1930"),
    ("s21", "c0", "1330-1530"),
    ("s22", "c1", "1600-1900"),
    ("s23", "c4", "1930-2200"),
  ]

  shows = games.map(((id, channel, times)) => {
    start = times[..4].to_int() else panic("it's a time")
    half_hour_before = start - if start % 100 == 0 { 70 } else { 30 }
    pregame(channel, "{half_hour_before}-{start}", "{id}/1")
  })

  with_desk(() => {
    set_day(games, ["27546", "6257340", "5", "7", "7160253", "0713264", "513", "563"], shows)
    run = run_command("{command} --out out")
    expect run.exit_code == 0 and run.stderr == "" and guide_in("out").size == 48
  })
}

const warning =
  "warning: the clashes were too tangled to search in full, so a better plan may exist"

test "if the search stops early, a notice with reports has the warning after them" with scenarios {
  with_desk(() => {
    // A ninth channel, which the game that's left out can't use, puts the day past the limit.
    set_day(nine_games + [("s10", "c8", "1200-1330")], nine_games_overflow + ["0"])
    run = run_command("{command} --out out")
    expect run.stderr.starts_with("REQUIRED GAME NOT PLACED: ")
      and run.stderr.ends_with("{warning}\n")
    expect text_of("out/notice-a.txt").contains("\n\n{run.stderr}\nc0\n")
  })
}
