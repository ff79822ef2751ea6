// Decides what airs where. Games come first, then their pregame shows, then regular programs.
import ./booking { Booking }
import ./lineup { Lineup }
import ./listing { Listing }
import ./search

pub data Plan {
  guide: Lineup,
  unplaced: List<Listing>,  // Games and pregame shows that aren't canceled, but have no room.
  was_cut_short: Bool,      // The search gave up somewhere, so there may be a better plan.
}

pub fn make(
  regular: Lineup,
  bookings: [Booking],
  max_steps: Size = search.default_max_steps,
) -> Plan {
  queue = by_priority(bookings)
  proposal = search.propose(queue, max_steps)
  var playoffs = Lineup.empty(), unplaced = List<Listing>(), channels = List<Text?>()
  for at, booking in queue {
    channel = place(edit playoffs, booking, proposal.choices[at])
    if channel is none { unplaced.push(booking.game) }
    channels.push(channel)
  }

  for at, booking in queue {
    show = booking.pregame else continue
    is_placed = channels[at] is some(channel) and playoffs.add(show.on(channel))
    if not is_placed { unplaced.push(show) }
  }

  Plan { guide: playoffs.over(regular), unplaced, was_cut_short: proposal.was_cut_short }
}

// Certain games come before possible ones, then earlier before later, then in the file's order.
fn by_priority(bookings: [Booking]) -> List<Booking> {
  in_time_order = bookings.sorted_by(booking => booking.game.slot.start)
  in_time_order.filter(booking => booking.status == :certain)
    + in_time_order.filter(booking => booking.status == :possible)
}

// Adds the game on the proposed channel, or else on the first that has room for all of it.
fn place(edit lineup: Lineup, booking: Booking, choice: Size?) -> Text? {
  if choice is some(at) and lineup.add(booking.game.on(booking.channels[at])) {
    return booking.channels[at]
  }

  for channel in booking.channels {
    if lineup.add(booking.game.on(channel)) { return channel }
  }

  none
}
