// The time that games and pregame shows leave of the programs that they displace.
import ./lineup { Lineup, are_apart, in_guide_order }
import ./listing { Listing, Slot }

// An unbroken piece of a displaced program's time that no game or show is using.
pub data Stretch { program: Listing, slot: Slot }

pub spec fn Stretch.is_on(self, channel: Text, moment: Moment) -> Bool {
  @program.channel == channel and @slot.start <= moment < @slot.stop
}

// It's in its program's time, none of the airings is using it, and it could be no longer.
pub spec fn Stretch.is_left_by(self, airings: [Listing]) -> Bool {
  Listing { channel, slot: whole, .. } = @program
  whole.start <= @slot.start
    and @slot.stop <= whole.stop
    and (every airing in airings {
      airing.channel != channel
        or airing.slot.stop <= @slot.start
        or @slot.stop <= airing.slot.start
    })
    and (@slot.start == whole.start or any airing in airings {
      airing.channel == channel and airing.slot.stop == @slot.start
    })
    and (@slot.stop == whole.stop or any airing in airings {
      airing.channel == channel and airing.slot.start == @slot.stop
    })
}

// Each moment of the program's time has one of the airings or one of the stretches.
pub spec fn is_shared_out(program: Listing, airings: [Listing], stretches: [Stretch]) -> Bool {
  every moment: Moment {
    if program.is_on(program.channel, moment) {
      is_used(program.channel, moment, airings, stretches)
    }
  }
}

spec fn is_used(channel: Text, moment: Moment, airings: [Listing], stretches: [Stretch]) -> Bool {
  (any airing in airings { airing.is_on(channel, moment) })
    or any stretch in stretches { stretch.is_on(channel, moment) }
}

pub spec fn are_disjoint(stretches: [Stretch]) -> Bool {
  every j in 0..stretches.size {
    every i in 0..j {
      stretches[i].program.channel != stretches[j].program.channel
        or stretches[i].slot.stop <= stretches[j].slot.start
    }
  }
}

// The same airings leave the same stretches, in whatever order they're listed.
pub proof fn order_is_ignored(
  programs: [Listing],
  stretches: [Stretch],
  airings: [Listing],
  others: [Listing],
) {
  require every airing in airings { others.has(airing) }
  require every other in others { airings.has(other) }
  require every stretch in stretches { stretch.is_left_by(airings) }
  require every program in programs { is_shared_out(program, airings, stretches) }
  claim every stretch in stretches { stretch.is_left_by(others) }
  claim every program in programs { is_shared_out(program, others, stretches) }
}

// They're returned by channel and then by time.
pub fn find_all(displaced: [Listing], playoffs: Lineup) -> List<Stretch> {
  proved require are_apart(displaced)
  claim every stretch in result {
    displaced.has(stretch.program) and stretch.is_left_by(playoffs.listings)
  }

  claim every program in displaced { is_shared_out(program, playoffs.listings, result) }
  claim are_disjoint(result)

  programs = in_guide_order(displaced)
  var stretches = List<Stretch>()
  for at, program in programs {
    invariant every stretch in stretches {
      programs[..at].has(stretch.program) and stretch.is_left_by(playoffs.listings)
    }

    invariant every done in programs[..at] { is_shared_out(done, playoffs.listings, stretches) }

    stretches += left_of(program, playoffs)
  }

  stretches
}

fn left_of(program: Listing, playoffs: Lineup) -> List<Stretch> {
  claim every stretch in result {
    stretch.program == program and stretch.is_left_by(playoffs.listings)
  }

  claim is_shared_out(program, playoffs.listings, result)
  claim are_disjoint(result)

  airings = playoffs.during(program)
  var stretches = List<Stretch>(), start = program.slot.start
  for at, airing in airings {
    invariant start == if at == 0 { program.slot.start } else { airings[at - 1].slot.stop }
    invariant every stretch in stretches {
      stretch.program == program and stretch.slot.stop <= start and stretch.is_left_by(airings)
    }

    invariant are_disjoint(stretches)
    invariant every moment: Moment {
      if program.slot.start <= moment < start {
        is_used(program.channel, moment, airings, stretches)
      }
    }

    if start < airing.slot.start {
      stretches.push(Stretch { program, slot: Slot { start, stop: airing.slot.start } })
    }

    start = airing.slot.stop
  }

  if start < program.slot.stop {
    stretches.push(Stretch { program, slot: Slot { start, stop: program.slot.stop } })
  }

  stretches
}
