// Decides what airs where. Games come first, then their pregame shows, then regular programs.
import ./booking { Booking }
import ./lineup { Lineup }
import ./listing { Listing }

pub data Plan {
  guide: Lineup,
  unplaced: List<Listing>,  // Games and pregame shows that aren't canceled, but have no room.
}

pub fn make(regular: Lineup, bookings: [Booking]) -> Plan {
  queue = by_priority(bookings)
  var playoffs = Lineup.empty(), unplaced = List<Listing>(), channels = List<Text?>()
  for booking in queue {
    channel = place(edit playoffs, booking.game, booking.channels)
    if channel is none { unplaced.push(booking.game) }
    channels.push(channel)
  }

  for at, booking in queue {
    show = booking.pregame else continue
    is_placed = channels[at] is some(channel) and playoffs.add(show.on(channel))
    if not is_placed { unplaced.push(show) }
  }

  Plan { guide: playoffs.over(regular), unplaced }
}

// Certain games come before possible ones, then earlier before later, then in the file's order.
fn by_priority(bookings: [Booking]) -> List<Booking> {
  in_time_order = bookings.sorted_by(booking => booking.game.slot.start)
  in_time_order.filter(booking => booking.status == :certain)
    + in_time_order.filter(booking => booking.status == :possible)
}

// Adds the game on the first of the channels that has room for all of it.
fn place(edit lineup: Lineup, game: Listing, channels: [Text]) -> Text? {
  for channel in channels {
    if lineup.add(game.on(channel)) { return channel }
  }

  none
}
