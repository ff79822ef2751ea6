import ./fixtures { league_json, with_fill, with_pins }

fn league_after(rows: Str) -> League {
  var league = League.parse(league_json)
  league.record_results("series,game,winner\n{rows}")
  league
}

fn league_problem(from: Str, to: Str) -> Text {
  _ = League.parse(league_json.replace(from, to)) catch e { return e.message }
  "accepted"
}

fn results_problem(rows: Str) -> Text {
  _ = league_after(rows) catch e { return e.message }
  "accepted"
}

test "results in any order decide each series by itself" {
  league = league_after("east,2,Owls\nwest,1,Bears\neast,1,Owls\n")
  expect league.status(GameId { series: "east", number: 3 }) == :canceled
  expect league.status(GameId { series: "west", number: 2 }) == :certain
  expect league.status(GameId { series: "west", number: 3 }) == :possible
}

test "a game outside the league has no status" {
  expect league_after("").status(GameId { series: "east", number: each(0, 4) }) is none
  expect league_after("").status(GameId { series: "final", number: 1 }) is none
}

test "a game may use its own channel, and then that channel's overflow" {
  league = league_after("")
  expect league.permitted_channels("one") == ["one", "two"]
  expect league.permitted_channels("two") == ["two"]
  expect league.permitted_channels("three") is none
}

test "results that don't add up are refused" {
  expect results_problem("final,1,Owls") == "final game 1: the league has no such series"
  expect results_problem("east,1,Bears") == `east game 1: "Bears" isn't Hawks or Owls`
  expect results_problem("east,0,Owls") == "east game 0: games are numbered from 1"
  expect results_problem("east,1,Owls\neast,1,Owls") == "east game 1 has two results"
  expect results_problem("east,2,Owls") == "east game 2 has a result, but game 1 has none"
  expect results_problem("east,1,Owls\neast,2,Owls\neast,3,Hawks")
    == "east game 3 has a result, but the series was already over"
  expect results_problem("east,first,Owls").contains("line 2")
}

// An empty file may be a failed export, and taking it for no results would bring games back.
test "a results file needs its header" {
  var league = League.parse(league_json)
  expect league.record_results(each("", "east,1,Owls\n")) fails Problem { .. }
}

test "a league file that doesn't add up is refused" {
  expect league_problem(`"west"`, `"east"`) == "two series have the id east"
  expect league_problem("Owls", "Hawks") == "the series east needs two different teams"
  expect league_problem(`, "Owls"`, "") == "the series east needs two different teams"
  expect league_problem(`"south"`, `"north"`) == "two broadcasters have the id north"
  expect league_problem(`"solo"`, `"two"`) == "the channel two is listed twice"
  expect league_problem(`["two"]`, `["six"]`)
    == "one overflows to six, which belongs to no broadcaster"
  expect league_problem("3", "4").contains("must be a positive odd number")
  expect league_problem(`"south"`, `"../south"`).contains("must be lower-case letters")
  expect league_problem("overflow", "overflows").contains("overflows")
}

test "a channel has the fill that the league file gives it" {
  title = each("Playoff Extra", " é ", "a\u{200d}b")
  minutes = each(1, 1440)
  league = League.parse(with_fill("two", "\{\"title\": \"{title}\", \"min_minutes\": {minutes}}"))
  expect league.fill("two") == Fill { title, min_minutes: minutes }
  expect league.fill("one") is none and league.fill("three") is none
}

test "a fill that isn't valid is refused, with the name of its field" {
  (field, other, values): (Str, Str, List<Str>) = each(
    (
      "title",
      `"min_minutes": 15`,
      [`""`, `" "`, `"\u00a0\u3000"`, `"a\n"`, `"a\u007f"`, `"a\u009f"`, `"a\uffff"`, "7", "null"],
    ),
    ("min_minutes", `"title": "Extra"`, ["0", "-1", "1441", "1.5", "1e30", `"15"`, "true", "null"]),
  )

  for fields in values.map(value => "{other}, \"{field}\": {value}") + [other] {
    problem = league_problem(`"id": "two"`, "\"id\": \"two\", \"fill\": \{{fields}}")
    expect problem.contains("channels[1].fill") and problem.contains(field)
  }
}

test "a fill that isn't an object with just a title and minutes is refused" {
  fill = each("null", "true", "[]", `{"title": "Extra", "min_minutes": 15, "max_minutes": 20}`)
  expect league_problem(`"id": "two"`, `"id": "two", "fill": ` + fill).contains("channels[1].fill")
}

test "a series has just its own pins, in any order and however often they're given" {
  (pinned, numbers): (Str, List<Int>) = each(("[]", []), ("[2]", [2]), ("[3, 1, 1]", [1, 3]))
  var league = League.parse(with_pins("west", pinned))
  league.record_results("series,game,winner\nwest,1,Bears\n")
  for number in 0..=4 {
    expect league.is_pinned(GameId { series: "west", number }) == numbers.has(number)
    expect not league.is_pinned(GameId { series: "east", number })
    expect not league.is_pinned(GameId { series: "final", number })
  }
}

test "a pin that isn't one of its series' games is refused" {
  number = each(-1, 0, 4)
  expect league_problem(`"id": "west"`, "\"id\": \"west\", \"pinned\": [1, {number}, 3]")
    == "the series west has {number} in \"pinned\", but its games are 1 to 3"
}

test "pins that aren't a list of whole numbers are refused" {
  pinned = each("null", "1", `"1"`, "\{}", "[null]", "[1.5]", "[1e30]", `["1"]`, "[true]", "[[1]]")
  expect league_problem(`"id": "west"`, `"id": "west", "pinned": ` + pinned)
    .contains("series[1].pinned")
}

test "the standings give each series' score and statuses" {
  expect league_after("east,1,Owls\neast,2,Hawks\nwest,1,Bears").standings()
    == ["east: Hawks 1, Owls 1; certain 1-3", "west: Bears 1, Wolves 0; certain 1-2; possible 3"]
}

// Whether the game is played, in each way that a best-of-7 series could go on from `winners`.
fn outcomes(winners: Str, game: Int) -> List<Bool> {
  if winners.size >= game { return [true] }
  if winners.count("H") == 4 or winners.count("O") == 4 { return [false] }
  outcomes("{winners}H", game) + outcomes("{winners}O", game)
}

test "every run of results in a best of 7 is accepted, and decides its games" {
  run = each(0..128)
  var winners = "", rows = ""
  for number in 1..=7 {
    if not outcomes(winners, number).has(true) { break }
    team = if ((run >> (number - 1)) & 1) == 0 { "Hawks" } else { "Owls" }
    winners.add(team[..1])
    rows = "east,{number},{team}\n{rows}"

    var league = League.parse(league_json.replace("3", "7"))
    league.record_results("series,game,winner\n{rows}west,1,Wolves\n")
    expect league.standings()[0]
      .starts_with("east: Hawks {winners.count("H")}, Owls {winners.count("O")};")
    for game in 1..=7 {
      played = outcomes(winners, game)
      status = league.status(GameId { series: "east", number: game })
      expect (status == :certain) == not played.has(false)
      expect (status == :canceled) == not played.has(true)
      expect league.requires(GameId { series: "west", number: game }) == (game <= 4)
    }
  }
}
