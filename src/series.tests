// Plays the games in `winners`, such as "1121", and gives the first letter of each game's status.
// A canceled game is an x.
fn outlook(best_of: BestOf, winners: Str) -> Text {
  var series = Series(best_of), letters = ""
  for winner in winners.bytes {
    expect series.record(if winner == '1' { :first } else { :second })
  }

  for game in 1..=best_of {
    letters.add(match series.status(game) {
      :certain => "c"
      :possible => "p"
      :canceled => "x"
    })
  }

  letters
}

expect outlook(1, "") == "c"
expect outlook(7, "") == "ccccppp"
expect outlook(7, "111") == "ccccppp"
expect outlook(7, "12") == "cccccpp"
expect outlook(7, "1212") == "ccccccp"
expect outlook(7, "121212") == "ccccccc"
expect outlook(7, "2222") == "ccccxxx"
expect outlook(5, "1211") == "ccccx"

test "a series that's over takes no more results" {
  var series = Series(1)
  expect series.record(:second)
  expect not series.record(each(Side.all))
  expect series.games_played() == 1
}
