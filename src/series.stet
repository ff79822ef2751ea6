// One best-of-N series, and which of its games will be played.

pub type Status = certain | possible | canceled
pub type Side = first | second
pub type BestOf = Int where it >= 1 and it % 2 == 1, "must be a positive odd number"

pub type Series {
  pub readonly best_of: BestOf,
  pub readonly first_wins: Int = 0,
  pub readonly second_wins: Int = 0,
}
  claim 0 <= @first_wins <= @best_of / 2 + 1 and 0 <= @second_wins <= @best_of / 2 + 1
  claim @first_wins + @second_wins <= @best_of

pub fn Series.new(best_of: BestOf) -> Series { Series { best_of } }

// A series is over once one team has won more than half of its games.
spec fn is_won(best_of: Int, first_wins: Int, second_wins: Int) -> Bool {
  2 * first_wins > best_of or 2 * second_wins > best_of
}

pub fn Series.games_played(self) -> Int { @first_wins + @second_wins }

fn Series.wins_to_go(self) -> Int { @best_of / 2 + 1 - max(@first_wins, @second_wins) }

// Records who won the next game. Returns false if the series was already over.
pub fn Series.record(edit self, winner: Side) -> Bool {
  claim result == not is_won(@best_of, old @first_wins, old @second_wins)
  claim @first_wins == old @first_wins + if result and winner == :first { 1 } else { 0 }
  claim @second_wins == old @second_wins + if result and winner == :second { 1 } else { 0 }
  claim @best_of == old @best_of

  if @wins_to_go() == 0 { return false }
  match winner {
    :first => @first_wins += 1
    :second => @second_wins += 1
  }

  true
}

// A game that has been played counts as certain.
pub fn Series.status(self, game: Int) -> Status {
  if game <= @games_played() + @wins_to_go() { return :certain }
  if @wins_to_go() == 0 or game > @best_of { :canceled } else { :possible }
}

// Sums up the statuses, as in "certain 1-5; possible 6-7".
pub fn Series.outlook(self) -> Text {
  last_certain = @games_played() + @wins_to_go()
  certain = "certain {numbers(1, last_certain)}"
  if last_certain == @best_of { return certain }
  "{certain}; {@status(@best_of).name} {numbers(last_certain + 1, @best_of)}"
}

fn numbers(first: Int, last: Int) -> Text {
  if first == last { "{first}" } else { "{first}-{last}" }
}

// Whether the series is still open as `game` comes up, if the first team wins `first_more` of the
// games until then, and the second team wins the rest.
spec fn is_needed(series: Series, game: Int, first_more: Int) -> Bool {
  first_wins = series.first_wins + first_more
  not is_won(series.best_of, first_wins, game - 1 - first_wins)
}

// A game is certain just when every run of results needs it, and canceled just when none does.
pub proof fn status_follows_results(series: Series, game: Int) {
  spec between = game - 1 - series.first_wins - series.second_wins
  claim if between < 0 { series.status(game) == :certain }
  claim if between >= 0 {
    (series.status(game) == :certain) == every more in 0..=between { is_needed(series, game, more) }
  }

  claim if between >= 0 {
    (series.status(game) == :canceled)
      == every more in 0..=between { not is_needed(series, game, more) }
  }

  // The series lasts longest if the first team stops one win short.
  spec longest = min(between, series.best_of / 2 - series.first_wins)
  prove if between >= 0 and series.status(game) != :canceled { is_needed(series, game, longest) }
}

// No later result brings back a game that was canceled, or takes away one that was certain.
pub proof fn decisions_are_final(before: Series, after: Series, game: Int) {
  require after.best_of == before.best_of
  require after.first_wins >= before.first_wins and after.second_wins >= before.second_wins
  require not is_won(before.best_of, before.first_wins, before.second_wins) or after == before
  claim before.status(game) == :possible or after.status(game) == before.status(game)
}
