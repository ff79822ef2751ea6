import cli
import io
import printf
import system
import ./inputs
import ./league { League }
import ./lineup { in_guide_order }
import ./plan { Plan }
import ./problem { Problem }
import ./xmltv

// Merges playoff games into XMLTV listings, by the results so far.
data Options {
  regular: cli.File,  // the regular listings, in XMLTV
  games: cli.File,    // the provisional games and pregame shows, in XMLTV
  league: cli.File,   // the series, broadcasters and overflow channels, in JSON
  results: cli.File,  // the results so far, in CSV
  out: cli.File,      // the folder to write in
}

Options is cli.Cli { out as "--out FOLDER" }

table Exit          | code: u8 {
  required_unplaced | 1
  bad_input         | 2
  not_written       | 3
}

// All that a run has to say. It's worked out in full before anything is written.
data Outcome { guide: List<u8>, league: League, plan: Plan }

fn reconcile(options: Options) -> Outcome {
  check_inputs_are_safe(options)
  league = inputs.with_results(inputs.read_league(options.league), options.results)
  regular = inputs.read_regular(options.regular)
  games = inputs.read_games(options.games, league, regular)

  schedule = plan.make(regular.lineup, games.bookings)
  guide = xmltv.write(in_guide_order(schedule.guide.listings), regular.file, games.file)
  Outcome { guide, league, plan: schedule }
}

fn check_inputs_are_safe(options: Options) {
  for input in [options.regular, options.games, options.league, options.results] {
    if io.is_same_file(input.path(), "{options.out.path()}/guide.xml") {
      fail Problem("{input} would be overwritten, so choose another folder for --out")
    }
  }
}

fn save(outcome: Outcome, folder: Path) {
  io.make_folders(folder)
  io.save("{folder}/guide.xml", outcome.guide)
}

fn report(outcome: Outcome) -> u8 {
  var code: u8 = 0
  for listing in outcome.plan.unplaced {
    tag = listing.playoff_tag()
    is_required = tag.part == :game and outcome.league.requires(tag.game)
    if is_required { code = Exit.required_unplaced.code }
    severity = if is_required { "REQUIRED GAME NOT PLACED" } else { "not placed" }
    Log.line(system.unquoted_line("{severity}: {tag}, on {listing.channel}, {listing.when()}"))
  }

  if outcome.plan.was_cut_short {
    Log.line("warning: the clashes were too tangled to search in full, so a better plan may exist")
  }

  for line in outcome.league.standings() { Console.print(printf.replace_control_chars(line)) }
  code
}

fn main() -> u8 {
  options = cli.read<Options>("reconcile") catch e { return cli.report(e) }
  outcome = reconcile(options) catch e { return io.report(Exit.bad_input.code, "reconcile: {e}") }
  save(outcome, options.out.path()) catch e {
    return io.report(Exit.not_written.code, "reconcile: {e}")
  }

  report(outcome)
}
