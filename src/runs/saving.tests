// How the output is saved, and what it may replace.
import server/scenarios { CommandResult, check_concurrent, run_command, write_file }
import ../fixtures { game, programme, tv }
import ../main { command, guide_in, set_regular, summary_of, text_of, with_desk }

const output_names = ["notice-north.txt", "notice-south.txt", "guide.xml"]

fn outputs_in(folder: Str) -> List<Text> { output_names.map(name => text_of("{folder}/{name}")) }

test "a missing input and an output that can't be written have their own exit codes"
    with scenarios {
  with_desk(() => {
    expect run_command("{command.replace("games.xml", "none.xml")} --out out")
      == CommandResult { exit_code: 2, stderr: "reconcile: \"none.xml\": no such file or folder\n" }
    expect run_command("{command} --out league.json").exit_code == 3
  })
}

// A second run would otherwise replace notices that nobody had sent with empty ones.
test "the previous guide is never overwritten" with scenarios {
  with_desk(() => {
    expect run_command("{command} --out out").exit_code == 0
    sent = outputs_in("out")
    expect run_command("{command} --previous out/guide.xml --out out") == CommandResult {
      exit_code: 2,
      stderr: "reconcile: out/guide.xml would be overwritten, so choose another folder for --out\n",
    }

    expect outputs_in("out") == sent
  })
}

// README.md gives this as a limit.
test "earlier notices are replaced if the previous guide beside them has another name"
    with scenarios {
  with_desk(() => {
    write_file("games.xml", tv([game("one", "1900-2130", "east/1")]))
    set_regular([programme("one", "1800-2000", "Film")])
    write_file("sent/monday.xml", text_of("games.xml"))
    write_file("sent/notice-north.txt", "Monday's notice")
    expect summary_of("--previous sent/monday.xml --out sent") == ["one: 60 min of dead air"]
    expect guide_in("sent") == ["one: Game east/1"]
    expect text_of("sent/notice-north.txt").starts_with("Change notice for North TV")
    expect text_of("sent/monday.xml") == text_of("games.xml")
  })
}

test "two runs into one folder don't mix their files" with scenarios {
  with_desk(() => {
    write_file("swept.csv", "series,game,winner\neast,1,Owls\neast,2,Owls\n")
    check_concurrent(
      "{command} --out out",
      "{command.replace("results.csv", "swept.csv")} --out out",
    )
  })
}

test "whatever fails, each file is whole, and a new guide has its notices" with scenarios {
  with_desk(() => {
    expect run_command("{command} --out out").exit_code == 0
    stale = outputs_in("out")
    write_file("games.xml", tv([game("solo", "1900-2100", "east/1")]))
    expect run_command("{command} --out wanted").exit_code == 0
    wanted = outputs_in("wanted")

    var exit_code = 0
    simulate(() => { exit_code = run_command("{command} --out out").exit_code })
    found = outputs_in("out")
    for at, text in found { expect text == stale[at] or text == wanted[at] }
    if exit_code == 0 or found.last() != stale.last() { expect found == wanted }

    expect run_command("{command} --out out").exit_code == 0
    expect outputs_in("out") == wanted
  })
}
