import random
import ./booking { book_all }
import ./fixtures { game, league_json, pregame, programme, tv, with_fill, with_overflow, with_pins }
import ./if_necessary { retitled }
import ./placing { Fate }
import ./xmltv

// The channels that each channel's games may move to.
data Overflow { one: List<Text> = ["two"], two: List<Text> = [], solo: List<Text> = [] }

data Day {
  games: List<Text>,
  results: Text = "",
  overflow: Overflow = Overflow {},
  has_fill: Bool = false,
  pinned: List<Text> = [],  // The series whose games are all pinned.
}

fn regular_lineup() -> Lineup {
  programs = tv([programme("one", "1830-2200", "Film"), programme("two", "2000-2300", "Darts")])
  Lineup.of(xmltv.read(programs).listings)
}

// Gives the changes from one day's guide to the next one's, as "channel title: event".
fn changes_between(first: Day, second: Day) -> List<Text> {
  in_words(second.changes_since(first.plan().guide.listings, first.plan().displaced))
}

// Gives the changes that a run with no previous guide finds.
fn changes_from_listed(day: Day) -> List<Text> { in_words(day.changes_since(day.as_listed())) }

fn in_words(changes: [Change]) -> List<Text> {
  changes.map(change => {
    title = change.listing.title().trim_suffix(" (if necessary)")
    "{change.listing.channel} {title}: {event_name(change.event)}"
  })
}

fn Day.league(self) -> League {
  var file = with_overflow("one", @overflow.one)
  file = with_overflow("two", @overflow.two, file)
  file = with_overflow("solo", @overflow.solo, file)
  if @has_fill {
    file = with_fill("one", `{ "title": "Extra", "min_minutes": 45 }`, file)
  }

  for series in @pinned { file = with_pins(series, "[1, 2, 3]", file) }
  var league = League.parse(file)
  league.record_results("series,game,winner\n{@results}")
  league
}

fn Day.bookings(self) -> List<Booking> { book_all(xmltv.read(tv(@games)).listings, @league()) }

fn Day.plan(self) -> Plan { plan.make(regular_lineup(), @bookings(), @league()) }

fn Day.listings_with(self, fate: Fate) -> List<Listing> {
  @plan().placements.filter(placement => placement.fate == fate).map(placement => placement.listing)
}

fn Day.without_channel(self) -> List<Listing> {
  @listings_with(:airs_anyway) + @listings_with(:unplaced)
}

fn Day.as_listed(self) -> List<Listing> {
  @bookings().flat_map(booking => {
    listings: List<Listing> = if booking.pregame is some(show) {
      [show, booking.game]
    } else {
      [booking.game]
    }

    listings
  })
}

fn Day.changes_since(self, before: [Listing], displaced: [Listing] = []) -> List<Change> {
  were_displaced = Set.of(displaced.map(program => program.program_id()))
  since(before, were_displaced, @plan(), regular_lineup(), @bookings(), @league())
}

fn event_name(event: Event) -> Text {
  match event {
    :moved_to(other) => "to {other.channel}"
    :moved_from(other) => "from {other.channel}"
    :displaced(other) => "displaced by {other.playoff_tag()}"
    else => "{event}"
  }
}

test "a series that ends frees a channel, and the game that had moved comes back" {
  games: List<Text> = [
    pregame("one", "1830-1900", "east/3"),
    game("one", "1900-2100", "east/3"),
    game("one", "2000-2200", "west/3"),
  ]

  expect changes_between(Day { games }, Day { games }).is_empty()
  expect changes_between(Day { games }, Day { games, results: "east,1,Owls\neast,2,Owls" }) == [
    "one Game east/3: canceled",
    "two Game west/3: to one",
    "one Pre east/3: canceled",
    "one Game west/3: from two",
    "two Darts: restored",
  ]
}

test "a game becomes certain, or possible again if a result is taken back" {
  games: List<Text> = [game("one", "1900-2100", "east/3")]
  tied = Day { games, results: "east,1,Owls\neast,2,Hawks" }
  expect changes_between(Day { games }, tied) == ["one Game east/3: now_certain"]
  expect changes_between(tied, Day { games }) == ["one Game east/3: now_possible"]
}

test "a game is added, rescheduled and withdrawn" {
  early = Day { games: [game("one", "1900-2100", "east/1")] }
  late = Day { games: [game("one", "2200-2330", "east/1")] }
  expect changes_between(Day { games: [] }, early)
    == ["one Game east/1: added", "one Film: displaced by east game 1"]
  expect changes_between(early, late)
    == ["one Game east/1: to one", "one Game east/1: from one", "one Film: restored"]
  expect changes_between(late, Day { games: [] }) == ["one Game east/1: withdrawn"]
}

test "a game that loses its place isn't said to have moved to a rival that also carries it" {
  first: List<Text> = [game("solo", "2200-2330", "east/3")]
  second = first + [game("solo", "2200-2330", "west/1"), game("one", "2200-2330", "east/3")]
  expect changes_between(Day { games: first }, Day { games: second })
    == ["solo Game east/3: no_room", "solo Game west/1: added", "one Game east/3: added"]
}

// These games are in the morning, when there are no regular programs to displace.
test "a game is said to have moved when the league changes its overflow channel" {
  games: List<Text> = [game("one", "0900-1100", "east/1"), game("one", "0900-1100", "west/1")]
  expect changes_between(Day { games }, Day { games, overflow: Overflow { one: ["solo"] } })
    == ["two Game west/1: to solo", "solo Game west/1: from two"]
}

test "a game that loses its only overflow channel isn't said to be no longer listed" {
  games: List<Text> = [game("one", "0900-1100", "east/1"), game("one", "0900-1100", "west/1")]
  expect changes_between(Day { games }, Day { games, overflow: Overflow { one: [] } })
    == ["two Game west/1: not_permitted"]
}

test "of two broadcasts that need one overflow channel, both move only if their times are equal" {
  (times, fate) = each(("0900-1100", "to two"), ("0900-1101", "no_room"))
  games: List<Text> = [
    game("one", "0800-1100", "west/1"),
    game("solo", "0800-1100", "west/2"),
    game("one", "0900-1100", "east/1"),
    game("solo", times, "east/1"),
  ]

  expect changes_from_listed(Day { games, overflow: Overflow { solo: ["two"] } })
    == ["one Game east/1: to two", "solo Game east/1: {fate}", "two Game east/1: from one"]
}

test "a broadcast that takes over an overflow channel from another of its game has moved" {
  games: List<Text> = [
    game("one", "0800-1100", "west/3"),
    game("one", "0900-1100", "east/3"),
    game("solo", "0900-1100", "east/3"),
  ]

  overflow = Overflow { solo: ["two"] }
  later = Day {
    games: games + [game("solo", "0800-1100", "east/1")],
    results: "west,1,Bears\nwest,2,Bears",
    overflow,
  }

  expect changes_between(Day { games, overflow }, later) == [
    "one Game west/3: canceled",
    "solo Game east/3: to two",
    "solo Game east/1: added",
    "one Game east/3: from two",
  ]
}

test "a broadcast that moves to a channel where its game was also listed has moved" {
  games: List<Text> = [
    game("one", "0800-1100", "west/1"),
    game("one", "0900-1100", "east/1"),
    game("two", "0900-1100", "east/1"),
  ]

  expect changes_from_listed(Day { games, overflow: Overflow { two: ["solo"] } })
    == ["one Game east/1: to two", "solo Game east/1: from two"]
}

test "when one of a game's listings is withdrawn, or a new one added, nothing has moved" {
  channels = each(["one", "two"][..], ["one", "two", "solo"][..])
  overflow = Overflow { one: ["two", "solo"], two: ["one", "solo"], solo: ["one", "two"] }
  all = Day { games: channels.map(channel => game(channel, "0900-1100", "east/1")), overflow }
  rest = Day { games: all.games[1..], overflow }
  expect changes_between(all, rest) == ["one Game east/1: withdrawn"]
  expect changes_between(rest, all) == ["one Game east/1: added"]
}

test "a broadcast that takes over the channel of a withdrawn one has moved" {
  east = game("one", "0900-1100", "east/1")
  first = Day { games: [east, game("two", "0900-1100", "east/1")] }
  expect changes_between(first, Day { games: [east, game("one", "0800-1100", "west/1")] })
    == ["one Game east/1: to two", "one Game west/1: added"]
}

test "a broadcast that loses its overflow channel is still listed, though it isn't reported" {
  games: List<Text> = [
    game("one", "0800-1100", "west/1"),
    game("one", "0900-1100", "east/1"),
    game("two", "0900-1100", "east/1"),
  ]

  overflow = Overflow { two: ["solo"] }
  later = Day { games: games + [game("solo", "0800-1100", "west/2")], overflow }
  expect later.plan().unplaced().is_empty()
  expect changes_between(Day { games, overflow }, later)
    == ["solo Game east/1: no_room", "solo Game west/2: added"]
}

test "a broadcast with no room moves to the first overflow channel that airs it, unless it's pinned" {
  (first, second) = each(("two", "solo"), ("solo", "two"))
  games = ["one", "two", "solo"].map(channel => game(channel, "0900-1100", "east/1"))
  free = Day { games, overflow: Overflow { one: [first, second] } }
  full = games + [game("one", "0800-1100", "west/1")]
  day = Day { ..free, games: each(full, full.reversed()) }
  expect changes_between(free, day) == ["one Game east/1: to {first}", "one Game west/1: added"]
  expect changes_between(day, day).is_empty() and day.plan().unplaced().is_empty()

  pinned = Day { ..day, pinned: ["east", "west"] }
  expect changes_from_listed(pinned) == ["one Game east/1: no_room"]
  expect pinned.plan().unplaced().size == 1
}

test "a broadcast moves in under a channel's own listing, if that's new or has a new time" {
  east = game("one", "0900-1100", "east/1")
  games: List<Text> = [east, game("two", "0900-1100", "east/1"), game("one", "0800-1100", "west/1")]
  later = Day { games: each(games, games.reversed()) }
  expect changes_between(Day { games: [east] }, later)
    == ["one Game east/1: to two", "one Game west/1: added", "two Game east/1: from one"]
  expect changes_between(Day { games: [east, game("two", "1200-1400", "east/1")] }, later) == [
    "one Game east/1: to two",
    "two Game east/1: to two",
    "one Game west/1: added",
    "two Game east/1: from two",
  ]
}

test "a show that airs on its own channel and on overflow comes back with its game" {
  games: List<Text> = [
    game("one", "0800-1100", "west/1"),
    game("one", "0900-1100", "east/1"),
    pregame("two", "0830-0900", "east/1"),
    game("two", "0900-1100", "east/1"),
  ]

  day = Day { games, overflow: Overflow { two: ["solo"] } }
  expect changes_between(day, Day { ..day, games: games[1..] }) == [
    "one Game west/1: withdrawn",
    "solo Game east/1: to two",
    "solo Pre east/1: to two",
    "one Game east/1: from two",
  ]
  expect changes_between(day, Day { ..day, games: games + [game("solo", "0700-0900", "west/2")] })
    == ["solo Pre east/1: no_room", "solo Game west/2: added"]
}

test "a show that's withdrawn from overflow hasn't moved to another channel that has it" {
  games: List<Text> = [
    pregame("one", "0830-0900", "east/1"),
    game("one", "0800-1100", "west/1"),
    game("one", "0900-1100", "east/1"),
    pregame("solo", "0830-0900", "east/1"),
    game("solo", "0900-1100", "east/1"),
  ]

  day = Day { games, overflow: Overflow { solo: ["two"] } }
  expect changes_between(day, Day { ..day, games: games[1..] }) == ["two Pre east/1: withdrawn"]
}

test "a game that's pinned and has no room is said to have lost the use of its overflow channel" {
  games: List<Text> = [game("one", "0900-1100", "east/1"), game("one", "0900-1100", "west/1")]
  pinned = Day { games, pinned: ["east", "west"] }
  expect changes_between(Day { games }, pinned) == ["two Game west/1: not_permitted"]
  expect changes_between(pinned, Day { games }) == ["two Game west/1: added"]
  expect changes_from_listed(pinned) == ["one Game west/1: no_room"]
}

test "each broadcast that a pin brings back has moved from its own overflow channel" {
  games: List<Text> = [
    game("one", "0800-1100", "west/1"),
    game("two", "1200-1500", "west/2"),
    game("one", "0900-1100", "east/1"),
    game("two", "1300-1500", "east/1"),
  ]

  // Both have overflowed to solo. The file's order mustn't decide which is which.
  first = Day { games, overflow: Overflow { one: ["solo"], two: ["solo"] } }
  second = Day { ..first, games: each(games, games.reversed()), pinned: ["east"] }
  moves = changes_of_games(second, first.plan().guide.listings)
  expect moves.size == 8
  for Change { listing, event } in moves {
    expect (event is :moved_to(other) and other.slot == listing.slot)
      or (event is :moved_from(origin) and origin.slot == listing.slot)
  }
}

// Unless it's skipped, the game starts on one of so many hours from 17:00, and may have a show.
fn random_broadcast(
  edit rng: random.Rng,
  channel: Str,
  id: Str,
  hours: Size,
  skip_one_in: Size,
) -> List<Text> {
  hour = 17 + rng.below(hours)
  if rng.below(skip_one_in) == 0 { return [] }
  var listings: List<Text> = [game(channel, "{hour}00-{hour + 2}00", id)]
  if rng.below(2) == 0 { listings.push(pregame(channel, "{hour - 1}30-{hour}00", id)) }
  listings
}

fn random_day(edit rng: random.Rng) -> Day {
  var day = Day { games: [] }
  for (series, teams) in [("east", ["Hawks", "Owls"]), ("west", ["Bears", "Wolves"])] {
    for number in 1..=rng.below(3) { day.results.add("{series},{number},{teams[rng.below(2)]}\n") }
    for channel in ["one", "two", "solo"] {
      id = "{series}/{2 + rng.below(2)}"
      day.games += random_broadcast(edit rng, channel, id, hours: 5, skip_one_in: 4)
    }
  }

  day
}

fn as_seen(listing: Listing) -> Text { "{listing.channel} {listing.when()} {listing.title()}" }

test "a broadcaster who follows the changes ends up with the new guide" {
  var rng = random.new(each(0..200))
  first = Day { ..random_day(edit rng), has_fill: each(false, true) }
  other = Day { ..random_day(edit rng), has_fill: first.has_fill }
  second = if rng.below(2) == 0 { other } else { Day { ..first, results: other.results } }

  before = first.plan().guide.listings
  var guide = Set.of(before.map(listing => as_seen(listing)))
  for change in second.changes_since(before, first.plan().displaced) {
    listing = change.listing
    (removed, added): (Listing?, Listing?) = match change.event {
      :canceled | :moved_to(_) | :no_room | :not_permitted | :withdrawn | :displaced(_) =>
        (listing, none)
      :patch_removed => (listing, none)
      :moved_from(_) | :added | :restored | :patch_added => (none, listing)
      :now_certain => (retitled(listing, is_possible: true), listing)
      :now_possible => (retitled(listing, is_possible: false), listing)
    }

    if removed is some(stale) { expect guide.swap_remove(as_seen(stale)) }
    if added is some(fresh) { expect guide.add(as_seen(fresh)) }
  }

  expect guide == Set.of(second.plan().guide.listings.map(listing => as_seen(listing)))
}

// Every listing is of one of two games, so that most are on several channels.
fn crowded_day(edit rng: random.Rng) -> Day {
  var day = Day { games: [], overflow: random_overflow(edit rng) }
  for id in ["east/1", "west/1"] {
    for channel in ["one", "two", "solo"] {
      day.games += random_broadcast(edit rng, channel, id, hours: 3, skip_one_in: 3)
    }
  }

  day
}

fn random_overflow(edit rng: random.Rng) -> Overflow {
  Overflow {
    one: some_of(["two", "solo"], edit rng),
    two: some_of(["solo", "one"], edit rng),
    solo: some_of(["one", "two"], edit rng),
  }
}

fn some_of(channels: [Text], edit rng: random.Rng) -> List<Text> {
  channels.filter(_ => rng.below(2) == 0)
}

// A listing that these tests haven't saved keeps its place in the games file, wherever it moves.
fn own_airing(listing: Listing, listings: [Listing]) -> Listing? {
  listings.first_where(other => other.tag == listing.tag and other.position == listing.position)
}

test "each listing as given is said to have gone where it did go" {
  var rng = random.new(each(0..300))
  day = crowded_day(edit rng)
  for Change { listing, event } in changes_of_games(day, day.as_listed()) {
    match event {
      :moved_to(other) => expect own_airing(listing, day.listings_with(:given_channel)) == other
        and same_airing(day.plan().guide.listings, other) is not none
      :moved_from(other) => expect own_airing(listing, day.as_listed()) == other
      else => expect event is :no_room and day.without_channel().has(listing)
    }
  }
}

test "each reason that's given is true, whatever has changed since the previous guide" {
  var rng = random.new(each(0..300))
  first = crowded_day(edit rng)
  other = crowded_day(edit rng)
  second = if rng.below(2) == 0 { other } else { Day { ..first, overflow: other.overflow } }

  before = first.plan().guide.listings
  listed = second.as_listed()
  airings = playoffs_in(second.plan().guide.listings)
  changes = changes_of_games(second, before)
  for Change { listing, event } in changes {
    aired = before.count(earlier => earlier.tag == listing.tag)
    wanted = listed.count(given => given.tag == listing.tag)
    doubled = listed.count(given => {
      given.tag == listing.tag and airings.count(airing => airing.position == given.position) == 2
    })

    left_out = second.without_channel().count(missing => missing.tag == listing.tag)
    alike = changes.count(change => change.listing.tag == listing.tag and change.event == event)
    match event {
      :withdrawn => expect alike <= aired - wanted and same_airing(listed, listing) is none
      :added => expect alike <= wanted + doubled - aired
      :moved_to(_) | :moved_from(_) => expect alike == 1
      else => expect alike <= left_out
    }
  }
}

test "as pins come and go, nothing is withdrawn, and a pinned game moves only to where it's listed" {
  var rng = random.new(each(0..300))
  first = Day { ..crowded_day(edit rng), pinned: some_of(["east", "west"], edit rng) }
  second = Day { ..first, pinned: some_of(["east", "west"], edit rng) }
  for Change { listing, event } in changes_of_games(second, first.plan().guide.listings) {
    expect event is not :withdrawn
    if event is :added {
      // Some listing of it had no airing to itself.
      guide = first.plan().guide.listings
      expect first.as_listed()
        .any(given => given.tag == listing.tag and own_airing(given, guide) is none)
    }

    if event is :moved_to(other) and second.pinned.has(other.playoff_tag().game.series) {
      expect second.as_listed().has(other)
    }
  }
}

fn changes_of_games(day: Day, before: [Listing]) -> List<Change> {
  day.changes_since(before).filter(change => change.listing.tag is not none)
}
