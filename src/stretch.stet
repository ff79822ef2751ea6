// The time that games and pregame shows leave of the programs that they displace.
import ./lineup { Lineup, in_guide_order }
import ./listing { Listing, Slot }

// An unbroken piece of a displaced program's time that no game or show is using.
pub data Stretch { program: Listing, slot: Slot }

// They're returned by channel and then by time.
pub fn find_all(displaced: [Listing], playoffs: Lineup) -> List<Stretch> {
  var stretches = List<Stretch>()
  for program in in_guide_order(displaced) { stretches += left_of(program, playoffs) }
  stretches
}

fn left_of(program: Listing, playoffs: Lineup) -> List<Stretch> {
  airings = in_guide_order(playoffs.listings.filter(airing => airing.clashes(program)))
  var stretches = List<Stretch>(), start = program.slot.start
  for airing in airings {
    if start < airing.slot.start {
      stretches.push(Stretch { program, slot: Slot { start, stop: airing.slot.start } })
    }

    start = airing.slot.stop
  }

  if start < program.slot.stop {
    stretches.push(Stretch { program, slot: Slot { start, stop: program.slot.stop } })
  }

  stretches
}
