// Finds channels for a few broadcasts by going through them in time order.
//
// Whether the later ones fit depends only on when each channel comes free, so no dead end is tried
// twice. As each broadcast starts, those still on can be on the channels in at most 8! ways. That
// bounds the work however tangled the day is, but would grow too fast with more channels.
import ./listing { Slot }

const max_channels = 8
const default_max_dead_ends = 24 * 40_320  // No day of 24 games has more.

// One unbroken stretch of time, on any one of these channels.
pub data Need { slot: Slot, options: List<Size> }

pub type Answer =
  | fits(List<Size>)  // This has each need's channel.
  | no_way
  | unsettled  // There are too many channels or dead ends to tell.

// `next` is the first need that can follow this one on its channel. A lane is a position in the
// list of the channels that the needs use.
data Step { lanes: List<Size>, next: Size }

// For each lane, the first need from `at` on that it's free for.
data State { at: Size, free_for: [Size; max_channels] }

type Sweep {
  steps: List<Step>,
  max_dead_ends: Size,
  chosen: List<Size>,
  dead_ends: Set<State> = Set(),
}

pub fn arrange(needs: [Need], max_dead_ends: Size = default_max_dead_ends) -> Answer {
  require needs.map(need => need.slot.start).is_sorted()

  channels = Set.of(needs.flat_map(need => need.options)).keys()
  if channels.size > max_channels { return :unsettled }

  steps = needs.map(need => Step {
    lanes: need.options.map(channel => channels.find(channel) else panic("all are listed")),
    next: needs.partition_point(other => other.slot.start < need.slot.stop),
  })

  var sweep = Sweep { steps, max_dead_ends, chosen: List.filled(needs.size, 0) }
  if sweep.finish(State { at: 0, free_for: [0; max_channels] }) {
    return :fits(sweep.chosen.map(lane => channels[lane]))
  }

  if sweep.has_given_up() { :unsettled } else { :no_way }
}

// Chooses a lane for each need from `state.at` on, or returns false.
fn Sweep.finish(edit self, state: State) -> Bool {
  at = state.at
  if at == @steps.size { return true }
  if @dead_ends.has(state) or @has_given_up() { return false }

  for rank in 0..@steps[at].lanes.size {
    lane = @steps[at].lanes[rank]
    if state.free_for[lane] > at { continue }

    var after = State { at: at + 1, free_for: state.free_for }
    for edit first in after.free_for { first = max(first, after.at) }
    after.free_for[lane] = @steps[at].next
    @chosen[at] = lane
    if @finish(after) { return true }
  }

  @dead_ends.add(state)
  false
}

fn Sweep.has_given_up(self) -> Bool { @dead_ends.size > @max_dead_ends }
