import ./booking { book_all }
import ./fixtures { game, league_json, tv }
import ./league { League }
import ./xmltv

fn listed_on(channels: [Str]) -> List<Listing> {
  xmltv.read(tv(channels.map(channel => game(channel, "1900-2100", "east/1")))).listings
}

// Each move is a position in `had` and one in `has`, which are the channels that list one game.
fn is_believed(had: [Str], has: [Str], moves: [(Size, Size)]) -> Bool {
  (earlier, later) = (listed_on(had), listed_on(has))
  pairs = moves.map(((from, to)) => Pair { earlier: earlier[from], later: later[to] })
  are_believable(pairs, earlier, later, book_all(later, League.parse(league_json)))
}

test "a move to or from a channel where the game has just stayed isn't believed" {
  expect is_believed(["one", "two"], ["two"], [(1, 0)])
  expect not is_believed(["one", "two"], ["two"], [(0, 0)])
  expect not is_believed(["two"], ["one", "two"], [(0, 0)])
  expect not is_believed(["one", "two", "solo"], ["two", "solo"], [(0, 0), (1, 1)])
}

test "one broadcast may take over from another, but two can't make the same move" {
  expect is_believed(["one", "two"], ["two", "solo"], [(0, 0), (1, 1)])
  expect not is_believed(["one", "two"], ["solo"], [(0, 0), (1, 0)])
  expect not is_believed(["solo"], ["one", "two"], [(0, 0), (0, 1)])
}
