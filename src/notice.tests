import ./fixtures { game, league_json, pregame, programme, tv }
import ./xmltv

fn listed(element: Text) -> Listing { xmltv.read(tv([element])).listings[0] }

// The lines of North TV's notice, after its heading.
fn north_notice(
  changes: [Change],
  unplaced: [Listing] = [],
  search_gave_up: Bool = false,
) -> List<Text> {
  league = League.parse(league_json)
  text = write(league.broadcasters[0], "Monday", changes, unplaced, search_gave_up, league)
  text.lines()[2..].map(line => "{line}")
}

test "each kind of change has its own words" {
  listing = listed(game("one", "1900-2100", "east/1"))
  later = listed(game("two", "2000-2200", "east/1"))
  cases: List<(Event, Text)> = [
    (:canceled, "Canceled   #"),
    (:moved_to(listing.on("solo")), "Moved out  #, to solo"),
    (:moved_to(later), "Moved out  #, to two, Tue 2027-05-18 20:00 to 22:00 +0000"),
    (:no_room, "Removed    #, as there's no room for it"),
    (:not_permitted, "Removed    #, as it may no longer use this channel"),
    (:withdrawn, "Removed    #, as it's no longer listed"),
    (:moved_from(later), "Moved in   #, from two, Tue 2027-05-18 20:00 to 22:00 +0000"),
    (:added, "Added      #"),
    (:now_certain, "Confirmed  #"),
    (:now_possible, "Uncertain  #, which may not be needed after all"),
  ]

  for (event, words) in cases {
    expect describe(Change { listing, event })
      == "  Tue 2027-05-18 19:00 to 21:00 +0000  " + words.replace("#", "Game east/1 [east game 1]")
  }
}

test "a notice has its own channels' alerts and changes, and nobody else's" {
  unplaced = [
    listed(game("one", "1900-2100", "east/1")),
    listed(game("solo", "1900-2100", "west/1")),
    listed(game("two", "1900-2100", "east/3")),
    listed(pregame("one", "1830-1900", "east/1")),
  ]

  changes = [
    Change { listing: listed(programme("two", "2200-2300", "Late")), event: :restored },
    Change { listing: listed(programme("solo", "1800-1900", "Rival")), event: :restored },
    Change { listing: listed(programme("two", "1700", "Early")), event: :restored },
  ]

  expect north_notice(changes, unplaced) == [
    "",
    "REQUIRED GAME NOT PLACED: east game 1, on one, Tue 2027-05-18 19:00 to 21:00 +0000",
    "Possible game not placed: east game 3, on two, Tue 2027-05-18 19:00 to 21:00 +0000",
    "Pregame show not placed: east game 1 pregame, on one, Tue 2027-05-18 18:30 to 19:00 +0000",
    "",
    "one",
    "  No changes.",
    "",
    "two",
    "  Tue 2027-05-18 17:00 +0000  Restored   Early",
    "  Tue 2027-05-18 22:00 to 23:00 +0000  Restored   Late",
  ]
}

test "the search's warning comes straight after the reports, and only in a notice that has some" {
  own = [listed(game("one", "1900-2100", "east/1")), listed(game("two", "1900-2100", "east/3"))]
  var wanted = north_notice([], own)
  wanted.insert(3, warning)
  expect north_notice([], own, search_gave_up: true) == wanted

  rival = [listed(game("solo", "1900-2100", "west/1"))]
  expect north_notice([], rival, search_gave_up: true) == north_notice([])
}
