import cli
import io
import printf
import system
import ./accounting { is_accounted_for, keeps_pin, nothing_is_lost, pins_are_kept }
import ./changes { Change }
import ./if_necessary { retitled }
import ./inputs { Guide }
import ./league { League }
import ./lineup { in_guide_order }
import ./listing { Listing }
import ./notice
import ./plan { Plan }
import ./problem { Problem }
import ./summary
import ./xmltv

// Merges playoff games into XMLTV listings, by the results so far.
data Options {
  regular: cli.File,    // the regular listings, in XMLTV
  games: cli.File,      // the provisional games and pregame shows, in XMLTV
  league: cli.File,     // the series, broadcasters and overflow channels, in JSON
  results: cli.File,    // the results so far, in CSV
  previous: cli.File?,  // the guide last sent out, so that notices have only what's new
  out: cli.File,        // the folder to write in
}

Options is cli.Cli { out as "--out FOLDER" }

table Exit          | code: u8 {
  required_unplaced | 1
  bad_input         | 2
  not_written       | 3
}

data Output { name: Text, contents: List<u8> }

fn Output.path_in(self, folder: Path) -> Path { "{folder}/{@name}" }

// All that a run has to say. It's worked out in full before anything is written.
data Outcome { outputs: List<Output>, league: League, plan: Plan }

// The broadcaster that has the channel gets a notice with this line.
spec fn is_told(line: Text, channel: Text, outputs: [Output], league: League) -> Bool {
  every broadcaster in league.broadcasters {
    if broadcaster.has_channel(channel) {
      any output in outputs {
        output.name == "notice-{broadcaster.id}.txt" and notice.has_line(output.contents, line)
      }
    }
  }
}

fn reconcile(options: Options) -> Outcome {
  // Statuses come from the league that has the results in it.
  claim if succeeds {
    any inputs.with_results(_, file) returned league {
      file == options.results and identical(league, result.league)
    }
  }

  // The plan is made from the games file, and each listing there is canceled, airs or is reported.
  claim if succeeds {
    any inputs.read_games(file, league, _) returned games {
      file == options.games
        and identical(league, result.league)
        and plan.make(bookings: games.bookings, league: league) returned result.plan
        and every listed in games.file.listings { is_accounted_for(listed, result.plan, league) }
    }
  }

  // A pinned game or its show never airs on a channel where the games file doesn't list it.
  claim if succeeds {
    any inputs.read_games(file, _, _) returned games {
      file == options.games and every airing in result.plan.guide.listings {
        keeps_pin(airing, games.file.listings, result.league)
      }
    }
  }

  // What isn't placed is in the notice of its channel's broadcaster, and there always is one.
  claim if succeeds {
    every missing in result.plan.unplaced() {
      result.league.has_broadcaster(missing.channel)
        and is_told(
          notice.alert(missing, result.league),
          missing.channel,
          result.outputs,
          result.league,
        )
    }
  }

  // So is the warning, if the search gave up.
  claim if succeeds and result.plan.search_gave_up {
    every missing in result.plan.unplaced() {
      is_told(notice.warning, missing.channel, result.outputs, result.league)
    }
  }

  // Each change from the previous guide, or from the listings as given, to this plan is in the
  // notice of its channel's broadcaster, and there always is one.
  claim if succeeds {
    any changes.since(_, _, plan, _, _, league) returned news {
      plan == result.plan and identical(league, result.league) and every change in news {
        league.has_broadcaster(change.listing.channel)
          and is_told(notice.describe(change), change.listing.channel, result.outputs, league)
      }
    }
  }

  // With a previous guide, that's what the plan is compared with.
  claim if succeeds and options.previous is some(previous) {
    any inputs.read_guide(file, _) returned guide {
      file == previous
        and changes.since(before: guide.listings, were_displaced: guide.displaced) called
    }
  }

  // The last file is the guide, which is written from all of the plan's listings and no others,
  // and records what the plan displaces.
  claim if succeeds {
    any xmltv.write(listings, displaced, _, _) returned guide {
      is_permutation(listings, result.plan.guide.listings)
        and displaced == result.plan.displaced
        and result.outputs.last() == Output { name: "guide.xml", contents: guide }
    }
  }

  // Without one, no program is taken to have been displaced already.
  claim if succeeds and options.previous is none {
    any changes.since(_, were_displaced, _, _, _, _) returned _ { were_displaced.is_empty() }
  }

  // The plan and the changes are worked out from the regular listings as they were read.
  claim if succeeds {
    any inputs.read_regular(file) returned regular {
      file == options.regular
        and plan.make(regular: regular.lineup) returned result.plan
        and changes.since(regular: regular.lineup) called
    }
  }

  unplayed = inputs.read_league(options.league)
  league = inputs.with_results(unplayed, options.results)
  regular = inputs.read_regular(options.regular)
  games = inputs.read_games(options.games, league, regular)
  (baseline, before) = if options.previous is some(file) {
    ("the previous guide", inputs.read_guide(file, league))
  } else {
    (
      "the listings as given",
      Guide { listings: regular.file.listings + as_first_listed(games, unplayed) },
    )
  }

  schedule = plan.make(regular.lineup, games.bookings, league)
  prove every listed in games.file.listings { is_accounted_for(listed, schedule, league) } by {
    nothing_is_lost(listed, games.file.listings, league, regular.lineup, games.bookings, schedule)
  }

  prove every airing in schedule.guide.listings {
    keeps_pin(airing, games.file.listings, league)
  } by {
    pins_are_kept(airing, games.file.listings, league, regular.lineup, games.bookings, schedule)
  }

  // What's reported comes from a booking, whose channels all have a broadcaster.
  prove every missing in schedule.unplaced() { league.has_broadcaster(missing.channel) } by {
    accounting.has_broadcaster(
      missing, games.file.listings, league, regular.lineup, games.bookings, schedule,
    )
  }

  // So does each game and show that airs.
  prove every airing in schedule.guide.listings {
    if airing.tag is not none { league.has_broadcaster(airing.channel) }
  } by {
    accounting.has_broadcaster(
      airing, games.file.listings, league, regular.lineup, games.bookings, schedule,
    )
  }

  news = changes.since(
    before.listings, before.displaced, schedule, regular.lineup, games.bookings, league,
  )
  var outputs = notices(league, baseline, news, schedule)

  // The guide is saved last, so that a new guide means that its notices are there too.
  guide = xmltv.write(
    in_guide_order(schedule.guide.listings),
    schedule.displaced,
    regular.file,
    games.file,
  )
  outputs.push(Output { name: "guide.xml", contents: guide })
  for output in outputs { check_is_not_an_input(output, options) }
  Outcome { outputs, league, plan: schedule }
}

fn notices(league: League, baseline: Str, news: [Change], schedule: Plan) -> List<Output> {
  claim every missing in schedule.unplaced() {
    if league.has_broadcaster(missing.channel) {
      is_told(notice.alert(missing, league), missing.channel, result, league)
    }
  }

  claim every missing in schedule.unplaced() {
    if schedule.search_gave_up { is_told(notice.warning, missing.channel, result, league) }
  }

  claim every change in news {
    is_told(notice.describe(change), change.listing.channel, result, league)
  }

  unplaced = schedule.unplaced()
  league.broadcasters.map(broadcaster => {
    text = notice.write(broadcaster, baseline, news, unplaced, schedule.search_gave_up, league)
    Output { name: "notice-{broadcaster.id}.txt", contents: text.into_bytes() }
  })
}

// The provisional listings as they stood before any game was played.
fn as_first_listed(games: inputs.Games, unplayed: League) -> List<Listing> {
  claim every listing in result {
    any listed in games.file.listings { listed.channel == listing.channel }
  }

  games.file.listings.map(listing => {
    retitled(listing, is_possible: not unplayed.requires(listing.playoff_tag().game))
  })
}

fn check_is_not_an_input(output: Output, options: Options) {
  var files: List<cli.File> = [options.regular, options.games, options.league, options.results]
  if options.previous is some(file) { files.push(file) }
  for input in files {
    if io.is_same_file(input.path(), output.path_in(options.out.path())) {
      fail Problem("{input} would be overwritten, so choose another folder for --out")
    }
  }
}

spec fn are_saved(outputs: [Output], folder: Path) -> Bool {
  every output in outputs {
    any io.save(path, contents, _) returned _ {
      path == output.path_in(folder) and contents == output.contents
    }
  }
}

// Each of these has had its alert on standard error.
spec fn are_logged(unplaced: [Listing], league: League) -> Bool {
  every listing in unplaced {
    any Log.line(line) returned _ { line == system.unquoted_line(notice.alert(listing, league)) }
  }
}

spec fn Outcome.lacks_required_game(self) -> Bool {
  any listing in @plan.unplaced() { notice.is_required(listing, @league) }
}

fn save(outputs: [Output], folder: Path) {
  claim if succeeds { are_saved(outputs, folder) }

  io.make_folders(folder)
  _lock = io.lock("{folder}/")  // Two runs mustn't leave one's guide with the other's notices.
  for output in outputs { io.save(output.path_in(folder), output.contents) }
}

fn report(outcome: Outcome) -> u8 {
  claim are_logged(outcome.plan.unplaced(), outcome.league)
  claim result == if outcome.lacks_required_game() { 1 } else { 0 }

  // The only other line on standard error is the warning that the search gave up.
  claim Log.line.calls.size
    == outcome.plan.unplaced().size + if outcome.plan.search_gave_up { 1 } else { 0 }

  unplaced = outcome.plan.unplaced()
  for listing in unplaced {
    Log.line(system.unquoted_line(notice.alert(listing, outcome.league)))
  }

  if outcome.plan.search_gave_up { Log.line(notice.warning) }

  for line in outcome.league.standings() + summary.lines(outcome.plan, outcome.league) {
    Console.print(printf.replace_control_chars(line))
  }

  lacks_game = unplaced.any(listing => notice.is_required_game(listing, outcome.league))
  if lacks_game { Exit.required_unplaced.code } else { 0 }
}

fn main() -> u8 {
  // Unless an input is refused or a save fails, every file is saved, all that isn't placed is on
  // standard error, and the exit code is 1 just if that includes a required game.
  claim after reconcile(options) returned outcome {
    (result == 3 and save failed _)
      or (are_saved(outcome.outputs, options.out.path())
        and are_logged(outcome.plan.unplaced(), outcome.league)
        and result == if outcome.lacks_required_game() { 1 } else { 0 })
  }

  // If an input is refused, the exit code is 2 and nothing is written.
  claim if reconcile failed _ { result == 2 }
  claim before save(_, _) { reconcile returned _ }
  claim never uses files except [files.read, save]

  options = cli.read<Options>("reconcile", reject_repeats: true) catch e { return cli.report(e) }
  outcome = reconcile(options) catch e { return io.report(Exit.bad_input.code, "reconcile: {e}") }
  save(outcome.outputs, options.out.path()) catch e {
    return io.report(Exit.not_written.code, "reconcile: {e}")
  }

  report(outcome)
}
