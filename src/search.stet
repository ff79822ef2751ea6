// Looks for the best channel for each game. Taking the first free one isn't enough, since it may be
// the only one that a later game can use.
//
// The search grants these wishes in order, each if there's an arrangement that also keeps all those
// granted so far: each game airs, each pregame show airs with its game, each game stays on its own
// channel, and each game that moves gets its best overflow channel.
//
// For each wish, it first tries to move just the games that are in the way. If that takes too long,
// sweep.stet rearranges all that are tangled with them, which always settles a day of up to 24
// games on up to 8 channels, so long as each pregame show ends as its game starts.
//
// It only proposes. placing.stet takes its choices, and keeps the rules whatever they are.
import graph
import ./booking { Booking }
import ./listing { Slot }
import ./sweep { Need }

// The problem is NP-hard, so moving games for one wish has to stop somewhere.
pub const default_max_steps = 2_000

pub data Proposal {
  choices: List<Size?>,  // For each booking, a position in its `channels`.
  gave_up: Bool,         // If so, there may be a better arrangement.
}

// Channels are numbered here.
type Broadcast {
  slots: List<Slot>,  // The game's, and then the pregame show's if that's to air with it.
  options: List<Size>,
  rivals: List<Size>,  // The other broadcasts whose times might overlap this one's.
  channel: Size? = none,
  is_held: Bool = false,  // The current attempt has seated it, and so can't move it again.
}

type Search {
  broadcasts: List<Broadcast>,
  channel_count: Size,
  max_steps: Size,
  steps_left: Size = 0,
  has_run_out: Bool = false,  // The current attempt needed more steps than it had.
  gave_up: Bool = false,
}

// `queue` has the most important booking first.
pub fn propose(queue: [Booking], max_steps: Size) -> Proposal {
  channels = Set.of(queue.flat_map(booking => booking.channels)).keys()
  listed = to_broadcasts(queue, channels)
  var search = Search { broadcasts: listed, channel_count: channels.size, max_steps }
  for at, broadcast in listed { _ = search.grant(at, broadcast.slots, broadcast.options) }

  seated = range_of(queue.size).filter(at => search.broadcasts[at].channel is not none)
  for at in seated {
    show = queue[at].pregame else continue
    _ = search.grant(at, listed[at].slots + [show.slot], listed[at].options)
  }

  moved = seated.filter(at => not search.confine(at, listed[at].options[0]))
  for at in moved {
    for channel in listed[at].options[1..] {
      if search.confine(at, channel) { break }
    }
  }

  Proposal {
    choices: range_of(queue.size)
      .map(at => listed[at].options.find(try search.broadcasts[at].channel)),
    gave_up: search.gave_up,
  }
}

fn range_of(size: Size) -> List<Size> { List.filled_by(size, at => at) }

fn to_broadcasts(queue: [Booking], channels: [Text]) -> List<Broadcast> {
  spans = queue.map(booking => Slot {
    start: booking.pregame?.slot.start else booking.game.slot.start,
    stop: booking.game.slot.stop,
  })

  var broadcasts = List<Broadcast>()
  for at, booking in queue {
    options: List<Size> =
      booking.channels.map(channel => channels.find(channel) else panic("all are numbered"))
    var rivals = List<Size>()
    for other, span in spans {
      if other != at and span.overlaps(spans[at]) { rivals.push(other) }
    }

    broadcasts.push(Broadcast { slots: [booking.game.slot], options, rivals })
  }

  broadcasts
}

fn Search.confine(edit self, at: Size, channel: Size) -> Bool {
  @grant(at, @broadcasts[at].slots, [channel])
}

// From now on, keeps all of these slots on one of these channels. If there's no way to, it returns
// false and moves nothing.
fn Search.grant(edit self, at: Size, slots: [Slot], options: [Size]) -> Bool {
  wish = Broadcast { slots, options, rivals: @broadcasts[at].rivals }
  before = replace(edit @broadcasts[at], wish)
  @steps_left = @max_steps
  @has_run_out = false
  if @seat([at]) or (@has_run_out and @rearrange(at)) { return true }
  @broadcasts[at] = before
  false
}

// Seats this broadcast by choosing again for it and for all that are tangled with it.
fn Search.rearrange(edit self, at: Size) -> Bool {
  tangle = graph
    .reachable([at], other => @competitors(other))
    .keys()
    .sorted_by(other => @broadcasts[other].start())
  needs = tangle.filter_map(other => @broadcasts[other].need())
  answer = if needs.size == tangle.size { sweep.arrange(needs) } else { sweep.Answer.unsettled }
  match answer {
    :fits(channels) => for rank, other in tangle { @broadcasts[other].channel = channels[rank] }
    :no_way => {}
    :unsettled => @gave_up = true
  }

  answer is :fits(_)
}

// The seated broadcasts that would block this one on some channel that both may use.
fn Search.competitors(self, at: Size) -> List<Size> {
  broadcast = @broadcasts[at]
  broadcast.rivals.filter(other => {
    rival = @broadcasts[other]
    rival.channel is not none
      and rival.overlaps(broadcast)
      and rival.options.any(channel => broadcast.options.has(channel))
  })
}

// Seats all that are waiting, by trying each channel for the one with the fewest left to try. Any
// that it unseats wait in their turn.
fn Search.seat(edit self, waiting: [Size]) -> Bool {
  at = waiting.min_by(other => @open_option_count(other)) else return true
  if waiting.any(other => @is_crowded_out(other)) { return false }
  if @steps_left == 0 {
    @has_run_out = true
    return false
  }

  @steps_left -= 1
  moves = @broadcasts[at].options.map(channel => (channel, @blockers(at, channel)))
  for (channel, blockers) in moves.sorted_by(((_, blockers)) => blockers.size) {
    if blockers.any(other => @broadcasts[other].is_held) { continue }
    for other in blockers { @broadcasts[other].channel = none }
    @broadcasts[at].channel = channel

    @broadcasts[at].is_held = true
    are_all_seated = @seat(waiting.filter(other => other != at) + blockers)
    @broadcasts[at].is_held = false
    if are_all_seated { return true }

    @broadcasts[at].channel = none
    for other in blockers { @broadcasts[other].channel = channel }
  }

  false
}

fn Search.open_option_count(self, at: Size) -> Int {
  broadcast = @broadcasts[at]
  held = broadcast.rivals.filter(other => @broadcasts[other].is_held)
  broadcast.options.count(
    channel => not held.any(other => @broadcasts[other].blocks(broadcast, channel))
  )
}

fn Search.blockers(self, at: Size, channel: Size) -> List<Size> {
  @broadcasts[at].rivals.filter(other => @broadcasts[other].blocks(@broadcasts[at], channel))
}

fn Broadcast.blocks(self, other: Broadcast, channel: Size) -> Bool {
  @channel == channel and @overlaps(other)
}

fn Broadcast.overlaps(self, other: Broadcast) -> Bool {
  @slots.any(own => other.slots.any(slot => own.overlaps(slot)))
}

fn Broadcast.start(self) -> Moment { @slots[@slots.size - 1].start }

// Returns none if there's a gap between the show and the game, which another could use.
fn Broadcast.need(self) -> Need? {
  game = @slots[0]
  if @slots.get(1) is some(show) and show.stop != game.start { return none }
  Need { slot: Slot { start: @start(), stop: game.stop }, options: @options }
}

// Whether there's a moment at which every channel that could make room is in use. Without this
// shortcut, a full evening would be found to be full only by trying its games in every order.
fn Search.is_crowded_out(self, at: Size) -> Bool {
  broadcast = @broadcasts[at]
  seated = broadcast.rivals.filter(other => @broadcasts[other].channel is not none)
  slots = broadcast.slots + seated.flat_map(other => @broadcasts[other].slots)
  slots.any(
    slot => broadcast.is_on_at(slot.start) and @is_full_at(slot.start, broadcast.options, seated)
  )
}

fn Search.is_full_at(self, moment: Moment, options: [Size], seated: [Size]) -> Bool {
  var holders: List<Size?> = List.filled(@channel_count, none)
  for other in seated {
    rival = @broadcasts[other]
    if rival.channel is some(channel) and rival.is_on_at(moment) { holders[channel] = other }
  }

  var to_visit = copy options, is_reached = List.filled(@channel_count, false)
  for channel in options { is_reached[channel] = true }
  while to_visit.pop() is some(channel) {
    holder = @broadcasts[holders[channel] else return false]
    if holder.is_held { continue }
    for next in holder.options {
      if not replace(edit is_reached[next], true) { to_visit.push(next) }
    }
  }

  true
}

fn Broadcast.is_on_at(self, moment: Moment) -> Bool {
  @slots.any(slot => slot.start <= moment < slot.stop)
}
