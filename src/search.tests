import random
import ./listing { Listing }

fn listing_at(start: Int, stop: Int) -> Listing {
  slot = Slot { start: Moment.epoch() + 30m * start, stop: Moment.epoch() + 30m * stop }
  Listing {
    channel: "",
    slot,
    tag: none,
    titles: ["Game"],
    offset: 0s,
    ending: :stated,
    position: 0,
  }
}

// Times are in half hours.
fn booking_at(start: Int, stop: Int, channels: [Text], pregame: Listing? = none) -> Booking {
  Booking { game: listing_at(start, stop), pregame, status: :certain, channels }
}

fn feeds(count: Size) -> List<Text> { List.filled_by(count, number => "feed {number}") }

// A pregame show ends up to `max_gap` half hours before its game.
fn random_booking(edit rng: random.Rng, max_gap: Size = 1) -> Booking {
  var channels: List<Text> = ["a", "b", "c"]
  rng.shuffle(edit channels)
  start = rng.below(8)
  gap = rng.below(max_gap + 1)
  pregame = if rng.below(2) == 0 { listing_at(start - gap - 1, start - gap) } else { none }
  booking_at(start, start + 1 + rng.below(5), channels[..1 + rng.below(3)], pregame)
}

// The model tries every arrangement, and keeps the one that meets the earliest wishes.
data Pick { choice: Size?, slots: List<Slot> }

fn arrangements(queue: [Booking]) -> List<List<Pick>> {
  booking = queue.last() else return [[]]
  var picks: List<Pick> = [Pick { choice: none, slots: [] }]
  for choice in 0..booking.channels.size {
    picks.push(Pick { choice, slots: [booking.game.slot] })
    if booking.pregame is some(show) {
      picks.push(Pick { choice, slots: [booking.game.slot, show.slot] })
    }
  }

  arrangements(queue[..queue.size - 1]).flat_map(
    earlier => picks.filter(pick => fits(queue, earlier, pick)).map(pick => earlier + [pick])
  )
}

fn fits(queue: [Booking], earlier: [Pick], pick: Pick) -> Bool {
  channel = queue[earlier.size].channels[pick.choice else return true]
  for at, other in earlier {
    if queue[at].channels[other.choice else continue] != channel { continue }
    if other.slots.any(a => pick.slots.any(b => max(a.start, b.start) < min(a.stop, b.stop))) {
      return false
    }
  }

  true
}

fn regret(picks: [Pick]) -> List<Int> {
  picks.map(pick => if pick.choice is none { 1 } else { 0 })
    + picks.map(pick => 2 - pick.slots.size)
    + picks.map(pick => if pick.choice == 0 { 0 } else { 1 })
    + picks.map(pick => pick.choice else 0)
}

fn best_proposal(queue: [Booking]) -> Proposal {
  best = arrangements(queue).min_by(picks => regret(picks)) else panic("nothing has to air")
  Proposal { choices: best.map(pick => pick.choice), gave_up: false }
}

test "the search finds the best of all arrangements" {
  var rng = random.new(each(0..400))
  queue = List.filled_by(2 + rng.below(6), _ => random_booking(edit rng))
  expect propose(queue, default_max_steps) == best_proposal(queue)
}

test "the sweep finds the best arrangement, alone or after a few steps, if shows leave no gap" {
  var rng = random.new(each(0..400))
  queue = List.filled_by(2 + rng.below(6), _ => random_booking(edit rng, max_gap: 0))
  expect propose(queue, rng.below(3)) == best_proposal(queue)
}

// Three games on each of eight channels, with their shows, and with no clash. Each is then listed
// on any of a few channels that include that one.
fn day_that_fits(edit rng: random.Rng) -> List<Booking> {
  names = feeds(8)
  var queue = List<Booking>()
  for name in names {
    var free_from = rng.below(4)
    for _ in 0..3 {
      start = free_from + rng.below(2)
      pregame = if start > free_from { listing_at(free_from, start) } else { none }
      free_from = start + 4 + rng.below(3)
      var channels = names.filter(other => other == name or rng.below(3) > 0)
      rng.shuffle(edit channels)
      queue.push(booking_at(start, free_from, channels, pregame))
    }
  }

  rng.shuffle(edit queue)
  queue
}

test "on a full day that has room for everything, the search finds room for everything" {
  var rng = random.new(each(0..30))
  queue = day_that_fits(edit rng)
  proposal = propose(queue, default_max_steps)
  expect not proposal.gave_up

  var picks = List<Pick>()
  for at, booking in queue {
    var pick = Pick { choice: proposal.choices[at], slots: [booking.game.slot] }
    if booking.pregame is some(show) { pick.slots.push(show.slot) }
    expect pick.choice is not none and fits(queue, picks, pick)
    picks.push(pick)
  }
}

test "a full evening on many channels is seen to be full" {
  channels = feeds(20)
  proposal = propose(List.filled_by(25, at => booking_at(at, at + 30, channels)), default_max_steps)
  expect proposal.choices.count(choice => choice is none) == 5 and not proposal.gave_up
}

test "a search that runs out of steps on more than eight channels says so" {
  queue = [booking_at(0, 4, feeds(9)), booking_at(0, 4, feeds(1))]
  expect propose(queue, 2) == Proposal { choices: [1, 0], gave_up: false }
  expect propose(queue, 1) == Proposal { choices: [0, none], gave_up: true }
}

test "a search that runs out of steps with a gap between a show and its game says so" {
  queue = [booking_at(4, 8, ["a", "b"], listing_at(0, 1)), booking_at(0, 2, ["a"])]
  expect propose(queue, 2) == Proposal { choices: [1, 0], gave_up: false }
  expect propose(queue, 0).gave_up
}

test "the limit of eight leaves out channels used only at other times, or only by other games" {
  queue = [
    booking_at(0, 4, feeds(8)),
    booking_at(0, 4, feeds(1)),
    booking_at(0, 4, ["radio"]),
    booking_at(4, 8, ["late", "feed 0"]),
  ]

  expect propose(queue, 0) == Proposal { choices: [1, 0, 0, 0], gave_up: false }
}
