// Covers the stretches on channels that have `fill`, with parts of programs and with filler.
import ./league { Fill, League }
import ./listing { Listing, Patch, Slot, with_suffix }
import ./stretch { Stretch }

pub fn covering(stretches: [Stretch], league: League) -> List<Listing> {
  var patches = List<Listing>()
  for stretch in stretches {
    fill = league.fill(stretch.program.channel) else continue
    if stretch.slot.length() >= 1m * fill.min_minutes {
      patches.push(part_for(stretch))
    } else {
      add_filler(edit patches, filler_for(stretch, fill))
    }
  }

  patches
}

fn part_for(stretch: Stretch) -> Listing {
  Stretch { program, slot } = stretch
  (patch, suffix): (Patch, Str) = if slot.start == program.slot.start {
    (:cut_short, "(cut short)")
  } else {
    (:joined, "(joined in progress)")
  }

  titles = program.titles.map(title => with_suffix(title, suffix))
  Listing { ..program, slot, patch, titles, ending: :stated }
}

fn filler_for(stretch: Stretch, fill: Fill) -> Listing {
  Stretch { program, slot } = stretch
  Listing { ..program, slot, patch: :filler, titles: [fill.title.trim()], ending: :stated }
}

// Fillers that touch become one, which keeps the earlier one's zone.
fn add_filler(edit patches: List<Listing>, take filler: Listing) {
  if edit patches.last() is some(last)
      and last.patch == :filler
      and last.channel == filler.channel
      and last.slot.stop == filler.slot.start {
    last.slot = Slot { start: last.slot.start, stop: filler.slot.stop }
  } else {
    patches.push(filler)
  }
}
