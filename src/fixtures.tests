// Inputs that the tests of several modules share.
import json

pub const league_json = """
  \{
    "series": [
      \{ "id": "east", "best_of": 3, "teams": ["Hawks", "Owls"] },
      \{ "id": "west", "best_of": 3, "teams": ["Bears", "Wolves"] }
    ],
    "broadcasters": [
      \{
        "id": "north",
        "name": "North TV",
        "channels": [\{ "overflow": ["two"], "id": "one" }, \{ "id": "two" }]
      },
      \{ "id": "south", "name": "South TV", "channels": [\{ "id": "solo" }] }
    ]
  }
  """

pub const playoff_extra = `{ "title": "Playoff Extra", "min_minutes": 15 }`

// Adds a field to the channel or the series that has this id. `value` is JSON.
fn with_field(id: Str, name: Str, value: Str, league: Str) -> Text {
  league.replace("\"id\": \"{id}\"", "\"id\": \"{id}\", \"{name}\": {value}")
}

// Gives one of the league's channels this overflow, in place of any that `league_json` gives it.
pub fn with_overflow(channel: Str, targets: [Text], league: Str = league_json) -> Text {
  id = "\"id\": \"{channel}\""
  without = league.replace(`"overflow": ["two"], ` + id, id)
  with_field(channel, "overflow", json.encode(targets), without)
}

// Gives one of the league's channels a fill setting.
pub fn with_fill(channel: Str, fill: Str = playoff_extra, league: Str = league_json) -> Text {
  with_field(channel, "fill", fill, league)
}

// Gives one of the league's series a "pinned" field, such as "[1, 3]".
pub fn with_pins(series: Str, pinned: Str, league: Str = league_json) -> Text {
  with_field(series, "pinned", pinned, league)
}

pub fn tv(elements: [Text]) -> Text { "<tv>{elements.join("")}</tv>" }

// `times` are on 18 May 2027 in UTC, as in "1900-2130" or "190015-213045", or "1900" with no stop.
// 2400 is the midnight that ends that day.
pub fn programme(channel: Str, times: Str, title: Str, more: Str = "") -> Text {
  (start, stop) = times.cut('-')
  stop_attribute = if stop is some(clock) { " stop=\"{stamp(clock)}\"" } else { "" }
  "<programme start=\"{stamp(start)}\"{stop_attribute} channel=\"{channel}\">"
    + "<title>{title}</title>{more}</programme>"
}

fn stamp(clock: Str) -> Text {
  if clock == "2400" { "20270519000000 +0000" } else { "20270518{clock.pad_end(6, '0')} +0000" }
}

// `id` is a series and a number, as in "east/3".
pub fn game(channel: Str, times: Str, id: Str) -> Text {
  programme(channel, times, "Game {id}", "<episode-num system=\"playoff-game\">{id}</episode-num>")
}

pub fn pregame(channel: Str, times: Str, id: Str) -> Text {
  programme(
    channel,
    times,
    "Pre {id}",
    "<episode-num system=\"playoff-pregame\">{id}</episode-num>",
  )
}
