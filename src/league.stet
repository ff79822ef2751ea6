// The league file, which names the series and the broadcasters, and the results so far.
import csv
import json { Json }
import unicode
import ./problem { Problem }
import ./series { BestOf, Series, Side, Status }

// An id goes in a file's name, so it has no capitals, which some disks ignore.
pub type Id = Text where is_id(it), "must be lower-case letters, digits, - and _"

fn is_id(text: Str) -> Bool {
  not text.is_empty() and text.bytes.all(byte => byte is 'a'..='z' | '0'..='9' | '-' | '_')
}

pub type FillTitle = Text
  where is_fill_title(it), "can't be blank, or have a control character or one that XML forbids"

fn is_fill_title(text: Str) -> Bool {
  not unicode.trim(text).is_empty()
    and not text.chars.any(
      char => char is '\u{0}'..='\u{1f}' | '\u{7f}'..='\u{9f}' | '\u{fffe}' | '\u{ffff}'
    )
}

pub type Minutes = Int where 1 <= it <= 1440

// What a channel airs in the time that games leave of a displaced program. A stretch of at least
// `min_minutes` gets a part of that program, and a shorter one gets filler with this title.
pub data Fill { title: FillTitle, min_minutes: Minutes }

// `overflow` has the channels that this one's games may move to, best first.
pub data Channel { id: Text, overflow: List<Text> = [], fill: Fill? = none }
Channel is Json { null_is_none = false }

pub data Broadcaster { id: Id, name: Text, channels: List<Channel> }

pub spec fn Broadcaster.has_channel(self, id: Text) -> Bool {
  any channel in @channels { channel.id == id }
}

// `pinned` has the numbers of the games that have to stay on the channels where they're listed.
data SeriesEntry { id: Id, best_of: BestOf, teams: List<Text>, pinned: List<Int> = [] }
data LeagueFile { series: List<SeriesEntry>, broadcasters: List<Broadcaster> }
LeagueFile is Json

data GameResult { series: Text, game: Int, winner: Text }
GameResult is csv.Csv

pub data GameId { series: Text, number: Int }

pub GameId is Shown {
  fn text(self) -> Text { "{@series} game {@number}" }
}

type Matchup { teams: List<Text>, series: Series, pinned: List<Int> }

pub type League {
  pub readonly broadcasters: List<Broadcaster>,
  matchups: Map<Text, Matchup>,
  channels: Map<Text, Channel>,
  results: ProofOnly<List<GameResult>>,
}
  // Each series' score is the count of its own results, and they all name one of its two teams.
  claim every id, matchup in @matchups { is_score(matchup, id, @results) }
  // No game is counted twice, which could end a series early.
  claim every j in 0..@results.size {
    every i in 0..j {
      @results[i].series != @results[j].series or @results[i].game != @results[j].game
    }
  }
  // Each channel has just the overflow and fill that the league file gives it, and a broadcaster.
  claim are_channels_of(@channels, @broadcasters)
  claim every _, channel in @channels {
    every target in channel.overflow { @channels.has(target) }
  }
  // No two broadcasters share an id, which names their notice.
  claim have_distinct_ids(@broadcasters)

spec fn are_channels_of(channels: Map<Text, Channel>, broadcasters: [Broadcaster]) -> Bool {
  (every broadcaster in broadcasters {
    every channel in broadcaster.channels { channels.get(channel.id) == channel }
  })
    and every id, _ in channels {
      any broadcaster in broadcasters { broadcaster.has_channel(id) }
    }
}

spec fn have_distinct_ids(broadcasters: [Broadcaster]) -> Bool {
  every j in 0..broadcasters.size {
    every i in 0..j { broadcasters[i].id != broadcasters[j].id }
  }
}

spec fn wins(results: [GameResult], series: Text, team: Text) -> Int {
  results.count(row => row.series == series and row.winner == team)
}

spec fn is_score(matchup: Matchup, id: Text, results: [GameResult]) -> Bool {
  Matchup { teams, series, .. } = matchup
  teams.size == 2
    and teams[0] != teams[1]
    and series.first_wins == wins(results, id, teams[0])
    and series.second_wins == wins(results, id, teams[1])
    and every row in results {
      if row.series == id {
        teams.has(row.winner) and 1 <= row.game <= series.games_played()
      }
    }
}

// The league has just these series, each with its own teams, length and pins.
spec fn has_series(matchups: Map<Text, Matchup>, entries: [SeriesEntry]) -> Bool {
  (every entry in entries {
    matchups.get(entry.id) is some(matchup)
      and matchup.teams == entry.teams
      and matchup.series.best_of == entry.best_of
      and matchup.pinned == entry.pinned
  })
    and every id, _ in matchups {
      any entry in entries { entry.id == id }
    }
}

spec fn pins_own_games(entry: SeriesEntry) -> Bool {
  every number in entry.pinned { 1 <= number <= entry.best_of }
}

// The two leagues differ only in their results.
spec fn League.is_set_up_as(self, other: League) -> Bool {
  @broadcasters == other.broadcasters and every id: Text {
    @matchups.get(id)?.teams == other.matchups.get(id)?.teams
      and @matchups.get(id)?.series.best_of == other.matchups.get(id)?.series.best_of
      and @matchups.get(id)?.pinned == other.matchups.get(id)?.pinned
  }
}

// Reads a league in which no game has been played.
pub fn League.parse(source: [u8]) -> League {
  claim if succeeds {
    json.decode_strict<LeagueFile>(source) returns file
      and result.broadcasters == file.broadcasters
      and has_series(result.matchups, file.series)
      and (every entry in file.series { pins_own_games(entry) })
      and result.results.is_empty()
  }

  // Just the games that the file pins are pinned.
  claim if succeeds {
    json.decode_strict<LeagueFile>(source) returns file and every game: GameId {
      result.is_pinned(game)
        == any entry in file.series { entry.id == game.series and entry.pinned.has(game.number) }
    }
  }

  file = json.decode_strict<LeagueFile>(source) catch e { fail Problem("{e}") }
  League {
    broadcasters: file.broadcasters,
    matchups: matchups_by_id(file.series),
    channels: channels_by_id(file.broadcasters),
    results: proof_only([]),
  }
}

fn matchups_by_id(entries: [SeriesEntry]) -> Map<Text, Matchup> {
  claim if succeeds { has_series(result, entries) }
  claim if succeeds {
    every entry in entries { pins_own_games(entry) }
  }

  claim if succeeds {
    every id, matchup in result { is_score(matchup, id, []) }
  }

  var matchups = Map<Text, Matchup>()
  for entry in entries {
    if matchups.has(entry.id) { fail Problem("two series have the id {entry.id}") }
    if entry.teams.size != 2 or entry.teams[0] == entry.teams[1] {
      fail Problem("the series {entry.id} needs two different teams")
    }

    if entry.pinned.first_where(number => number < 1 or number > entry.best_of) is some(number) {
      fail Problem(
        "the series {entry.id} has {number} in \"pinned\", but its games are 1 to {entry.best_of}"
      )
    }

    matchups[entry.id] = Matchup {
      teams: entry.teams,
      series: Series(entry.best_of),
      pinned: entry.pinned,
    }
  }

  matchups
}

// Each channel has exactly one broadcaster, so that a change to it is in exactly one notice.
fn channels_by_id(broadcasters: [Broadcaster]) -> Map<Text, Channel> {
  claim if succeeds {
    are_channels_of(result, broadcasters) and have_distinct_ids(broadcasters)
  }

  claim if succeeds {
    every _, channel in result {
      every target in channel.overflow { result.has(target) }
    }
  }

  var ids = Set<Text>(), channels = Map<Text, Channel>()
  for broadcaster in broadcasters {
    if ids.has(broadcaster.id) {
      fail Problem("two broadcasters have the id {broadcaster.id}")
    }

    ids.add(broadcaster.id)
    for channel in broadcaster.channels {
      if channels.has(channel.id) { fail Problem("the channel {channel.id} is listed twice") }
      channels[channel.id] = channel
    }
  }

  for id, channel in channels {
    if channel.overflow.first_where(target => not channels.has(target)) is some(target) {
      fail Problem("{id} overflows to {target}, which belongs to no broadcaster")
    }
  }

  channels
}

// Records CSV rows of series, game and winner, in any order. A slip here could cancel a game that's
// still needed, so anything that doesn't add up is refused.
pub fn League.record_results(edit self, source: Str) {
  // Each row is counted once, and nothing else is.
  claim if succeeds {
    csv.decode<GameResult>(source, ',') returns rows
      and is_permutation(@results, old @results + rows)
  }

  claim @is_set_up_as(old self)

  results = csv.decode<GameResult>(source, ',') catch e { fail Problem("{e}") }
  for row in results.sorted_by(row => row.game) { @record(row) }
}

fn League.record(edit self, row: GameResult) {
  claim if succeeds { @results == old @results + [row] }
  claim @is_set_up_as(old self)

  game = GameId { series: row.series, number: row.game }
  edit matchup =
    @matchups.get(row.series) else fail Problem("{game}: the league has no such series")
  team = matchup.teams.find(row.winner)
    else fail Problem("{game}: \"{row.winner}\" isn't {matchup.teams.join(" or ")}")

  next = matchup.series.games_played() + 1
  if row.game < 1 { fail Problem("{game}: games are numbered from 1") }
  if row.game < next { fail Problem("{game} has two results") }
  if row.game > next {
    fail Problem("{game} has a result, but game {next} has none")
  }

  if not matchup.series.record(if team == 0 { Side.first } else { Side.second }) {
    fail Problem("{game} has a result, but the series was already over")
  }

  @results = proof_only(@results + [row])
}

// Returns none if the league has no such game.
pub fn League.status(self, game: GameId) -> Status? {
  // The answer comes from the game's own series.
  claim if @matchups.get(game.series) is some(Matchup { series, .. })
      and 1 <= game.number <= series.best_of {
    result == series.status(game.number)
  } else {
    result is none
  }

  // A game is never canceled if it's been played, or before a team has won most of the series.
  claim if result == :canceled {
    every row in @results { row.series != game.series or row.game < game.number }
  }

  claim if result == :canceled
      and @matchups.get(game.series) is some(Matchup { teams, series, .. }) {
    any team in teams { 2 * wins(@results, game.series, team) > series.best_of }
  }

  matchup = try @matchups.get(game.series)
  if 1 <= game.number <= matchup.series.best_of { matchup.series.status(game.number) } else { none }
}

pub fn League.is_pinned(self, game: GameId) -> Bool {
  @matchups.get(game.series) is some(matchup) and matchup.pinned.has(game.number)
}

pub spec fn League.has_broadcaster(self, channel: Text) -> Bool {
  any broadcaster in @broadcasters { broadcaster.has_channel(channel) }
}

pub fn League.has_channel(self, channel: Str) -> Bool {
  claim result == @has_broadcaster(channel)

  @channels.has(channel)
}

pub fn League.fill(self, channel: Str) -> Fill? {
  claim every broadcaster in @broadcasters {
    every listed in broadcaster.channels { listed.id != channel or result == listed.fill }
  }

  claim result is none or @has_broadcaster(channel)

  (try @channels.get(channel)).fill
}

// Whether an unpinned game that's listed on one channel may air on the other.
pub fn League.permits(self, listed: Str, channel: Str) -> Bool {
  channel == listed or (@channels.get(listed) is some(own) and own.overflow.has(channel))
}

// The channels that may carry an unpinned game that's listed on `channel`, best first. Returns none
// if the channel belongs to no broadcaster.
pub fn League.permitted_channels(self, channel: Str) -> List<Text>? {
  claim if result is some(found) {
    every other: Text { found.has(other) == @permits(channel, other) }
  }

  claim if result is some(found) {
    every other in found { @has_broadcaster(other) }
  }

  var channels: List<Text> = [channel]
  for target in (try @channels.get(channel)).overflow { channels.push_unique(target) }
  channels
}

// Whether this game will be played whoever wins, or has been.
pub fn League.requires(self, game: GameId) -> Bool { @status(game) == :certain }

// A line for each series, such as "east: Hawks 2, Owls 1; certain 1-5; possible 6-7".
pub fn League.standings(self) -> List<Text> {
  @matchups.map((id, matchup) => {
    Matchup { teams, series, .. } = matchup
    "{id}: {teams[0]} {series.first_wins}, {teams[1]} {series.second_wins}; {series.outlook()}"
  })
}
