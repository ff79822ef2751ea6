import ./booking { book_all }
import ./fixtures { game, league_json, pregame, programme, tv }
import ./xmltv

data Day { games: List<Text>, results: Text = "" }

// Gives the changes from one day's guide to the next one's, as "channel title: event".
fn changes_between(first: Day, second: Day) -> List<Text> {
  regular = Lineup.of(
    xmltv.read(tv([
      programme("one", "1830-2200", "Film"),
      programme("two", "2000-2300", "Darts"),
    ])).listings
  )

  before = plan.make(regular, first.bookings()).guide.listings
  bookings = second.bookings()
  since(before, plan.make(regular, bookings), regular, bookings, second.league()).map(change => {
    title = change.listing.title().trim_suffix(" (if necessary)")
    "{change.listing.channel} {title}: {event_name(change.event)}"
  })
}

fn Day.league(self) -> League {
  var league = League.parse(league_json)
  league.record_results("series,game,winner\n{@results}")
  league
}

fn Day.bookings(self) -> List<Booking> { book_all(xmltv.read(tv(@games)).listings, @league()) }

fn event_name(event: Event) -> Text {
  match event {
    :moved_to(other) => "to {other.channel}"
    :moved_from(other) => "from {other.channel}"
    :displaced(other) => "displaced by {other.playoff_tag()}"
    else => "{event}"
  }
}

test "a series that ends frees a channel, and the game that had moved comes back" {
  games: List<Text> = [
    pregame("one", "1830-1900", "east/3"),
    game("one", "1900-2100", "east/3"),
    game("one", "2000-2200", "west/3"),
  ]

  expect changes_between(Day { games }, Day { games }).is_empty()
  expect changes_between(Day { games }, Day { games, results: "east,1,Owls\neast,2,Owls" }) == [
    "one Game east/3: canceled",
    "two Game west/3: to one",
    "one Pre east/3: canceled",
    "one Game west/3: from two",
    "two Darts: restored",
  ]
}

test "a game becomes certain, or possible again if a result is taken back" {
  games: List<Text> = [game("one", "1900-2100", "east/3")]
  tied = Day { games, results: "east,1,Owls\neast,2,Hawks" }
  expect changes_between(Day { games }, tied) == ["one Game east/3: now_certain"]
  expect changes_between(tied, Day { games }) == ["one Game east/3: now_possible"]
}

test "a game is added, rescheduled and withdrawn" {
  early = Day { games: [game("one", "1900-2100", "east/1")] }
  late = Day { games: [game("one", "2200-2330", "east/1")] }
  expect changes_between(Day { games: [] }, early)
    == ["one Game east/1: added", "one Film: displaced by east game 1"]
  expect changes_between(early, late)
    == ["one Game east/1: to one", "one Game east/1: from one", "one Film: restored"]
  expect changes_between(late, Day { games: [] }) == ["one Game east/1: withdrawn"]
}

test "a game that loses its place isn't said to have moved to a rival that also carries it" {
  first: List<Text> = [game("solo", "2200-2330", "east/3")]
  second = first + [game("solo", "2200-2330", "west/1"), game("one", "2200-2330", "east/3")]
  expect changes_between(Day { games: first }, Day { games: second })
    == ["solo Game east/3: no_room", "solo Game west/1: added", "one Game east/3: added"]
}
