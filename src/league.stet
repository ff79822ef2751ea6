// The league file, which names the series and the broadcasters, and the results so far.
import csv
import json { Json }
import ./problem { Problem }
import ./series { BestOf, Series, Side, Status }

// An id goes in a file's name, so it has no capitals, which some disks ignore.
pub type Id = Text where is_id(it), "must be lower-case letters, digits, - and _"

fn is_id(text: Str) -> Bool {
  not text.is_empty() and text.bytes.all(byte => byte is 'a'..='z' | '0'..='9' | '-' | '_')
}

// `overflow` has the channels that this one's games may move to, best first.
pub data Channel { id: Text, overflow: List<Text> = [] }
pub data Broadcaster { id: Id, name: Text, channels: List<Channel> }
data SeriesEntry { id: Id, best_of: BestOf, teams: List<Text> }
data LeagueFile { series: List<SeriesEntry>, broadcasters: List<Broadcaster> }
LeagueFile is Json

data GameResult { series: Text, game: Int, winner: Text }
GameResult is csv.Csv

pub data GameId { series: Text, number: Int }

pub GameId is Shown {
  fn text(self) -> Text { "{@series} game {@number}" }
}

type Matchup { teams: List<Text>, series: Series }

pub type League {
  pub readonly broadcasters: List<Broadcaster>,
  matchups: Map<Text, Matchup>,
  overflow: Map<Text, List<Text>>,
}

// Reads a league in which no game has been played.
pub fn League.parse(source: [u8]) -> League {
  file = json.decode_strict<LeagueFile>(source) catch e { fail Problem("{e}") }
  League {
    broadcasters: file.broadcasters,
    matchups: matchups_by_id(file.series),
    overflow: overflow_by_channel(file.broadcasters),
  }
}

fn matchups_by_id(entries: [SeriesEntry]) -> Map<Text, Matchup> {
  var matchups = Map<Text, Matchup>()
  for entry in entries {
    if matchups.has(entry.id) { fail Problem("two series have the id {entry.id}") }
    if entry.teams.size != 2 or entry.teams[0] == entry.teams[1] {
      fail Problem("the series {entry.id} needs two different teams")
    }

    matchups[entry.id] = Matchup { teams: entry.teams, series: Series(entry.best_of) }
  }

  matchups
}

// Each channel has exactly one broadcaster, so that a change to it is in exactly one notice.
fn overflow_by_channel(broadcasters: [Broadcaster]) -> Map<Text, List<Text>> {
  var ids = Set<Text>(), overflow = Map<Text, List<Text>>()
  for broadcaster in broadcasters {
    if ids.has(broadcaster.id) {
      fail Problem("two broadcasters have the id {broadcaster.id}")
    }

    ids.add(broadcaster.id)
    for channel in broadcaster.channels {
      if overflow.has(channel.id) { fail Problem("the channel {channel.id} is listed twice") }
      overflow[channel.id] = channel.overflow
    }
  }

  for channel, targets in overflow {
    if targets.first_where(target => not overflow.has(target)) is some(target) {
      fail Problem("{channel} overflows to {target}, which belongs to no broadcaster")
    }
  }

  overflow
}

// Records CSV rows of series, game and winner, in any order. A slip here could cancel a game that's
// still needed, so anything that doesn't add up is refused.
pub fn League.record_results(edit self, source: Str) {
  results = csv.decode<GameResult>(source, ',') catch e { fail Problem("{e}") }
  for row in results.sorted_by(row => row.game) { @record(row) }
}

fn League.record(edit self, row: GameResult) {
  game = GameId { series: row.series, number: row.game }
  edit matchup =
    @matchups.get(row.series) else fail Problem("{game}: the league has no such series")
  team = matchup.teams.find(row.winner)
    else fail Problem("{game}: \"{row.winner}\" isn't {matchup.teams.join(" or ")}")

  next = matchup.series.games_played() + 1
  if row.game < 1 { fail Problem("{game}: games are numbered from 1") }
  if row.game < next { fail Problem("{game} has two results") }
  if row.game > next {
    fail Problem("{game} has a result, but game {next} has none")
  }

  if not matchup.series.record(if team == 0 { Side.first } else { Side.second }) {
    fail Problem("{game} has a result, but the series was already over")
  }
}

// Returns none if the league has no such game.
pub fn League.status(self, game: GameId) -> Status? {
  matchup = try @matchups.get(game.series)
  if 1 <= game.number <= matchup.series.best_of { matchup.series.status(game.number) } else { none }
}

pub spec fn League.permits(self, listed: Text, channel: Text) -> Bool {
  channel == listed or (@overflow.get(listed) is some(targets) and targets.has(channel))
}

// The channels that may carry a game that's listed on `channel`, best first. Returns none if the
// channel belongs to no broadcaster.
pub fn League.permitted_channels(self, channel: Str) -> List<Text>? {
  claim if result is some(found) {
    every other: Text { found.has(other) == @permits(channel, other) }
  }

  var channels: List<Text> = [channel]
  for target in try @overflow.get(channel) { channels.push_unique(target) }
  channels
}

// Whether this game will be played whoever wins, or has been.
pub fn League.requires(self, game: GameId) -> Bool { @status(game) == :certain }

// A line for each series, such as "east: Hawks 2, Owls 1; certain 1-5; possible 6-7".
pub fn League.standings(self) -> List<Text> {
  @matchups.map((id, matchup) => {
    Matchup { teams, series } = matchup
    "{id}: {teams[0]} {series.first_wins}, {teams[1]} {series.second_wins}; {series.outlook()}"
  })
}
