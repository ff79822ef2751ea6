// Covers the stretches on channels that have `fill`, with parts of programs and with filler.
import ./league { Fill, League }
import ./lineup { are_apart }
import ./listing { Listing, Patch, Slot, with_suffix }
import ./stretch { Stretch, are_disjoint }

// The listing is the stretch's program, with the stretch's times and with each title marked.
spec fn is_part_for(listing: Listing, stretch: Stretch) -> Bool {
  Stretch { program, slot } = stretch
  is_first = slot.start == program.slot.start
  mark = if is_first { "(cut short)" } else { "(joined in progress)" }
  listing.patch == (if is_first { Patch.cut_short } else { Patch.joined })
    and listing.channel == program.channel
    and listing.position == program.position
    and listing.slot == slot
    and listing.titles.size == program.titles.size
    and every at, title in program.titles {
      listing.titles[at] == if title.is_empty() { mark } else { title + " " + mark }
    }
}

// The listing is a part if the stretch is long enough, and otherwise filler for all of it.
spec fn covers(listing: Listing, stretch: Stretch, fill: Fill) -> Bool {
  if (stretch.slot.stop - stretch.slot.start).seconds() >= 60 * fill.min_minutes {
    is_part_for(listing, stretch)
  } else {
    listing.patch == :filler
      and listing.channel == stretch.program.channel
      and listing.slot.start <= stretch.slot.start
      and stretch.slot.stop <= listing.slot.stop
  }
}

// Each stretch on a channel with fill has its part or its filler.
pub spec fn are_covered(stretches: [Stretch], listings: [Listing], league: League) -> Bool {
  every stretch in stretches {
    if league.fill(stretch.program.channel) is some(fill) {
      any listing in listings { covers(listing, stretch, fill) }
    }
  }
}

// The listing's channel has fill, and it's the part for one stretch, or filler that's all in some.
pub spec fn is_patch_in(listing: Listing, stretches: [Stretch], league: League) -> Bool {
  league.fill(listing.channel) is not none
    and if listing.patch == :filler {
      is_within(listing, stretches)
    } else {
      any stretch in stretches { is_part_for(listing, stretch) }
    }
}

spec fn is_within(listing: Listing, stretches: [Stretch]) -> Bool {
  every moment: Moment {
    if listing.is_on(listing.channel, moment) {
      any stretch in stretches { stretch.is_on(listing.channel, moment) }
    }
  }
}

pub fn covering(stretches: [Stretch], league: League) -> List<Listing> {
  proved require are_disjoint(stretches)
  claim are_covered(stretches, result, league)
  claim every patch in result { is_patch_in(patch, stretches, league) }
  claim are_apart(result)

  var patches = List<Listing>()
  for at, stretch in stretches {
    invariant are_apart(patches)
    invariant every patch in patches {
      every later in at..stretches.size {
        patch.channel != stretches[later].program.channel
          or patch.slot.stop <= stretches[later].slot.start
      }
    }

    fill = league.fill(stretch.program.channel) else continue
    if stretch.slot.length() >= 1m * fill.min_minutes {
      patches.push(part_for(stretch))
    } else {
      add_filler(edit patches, filler_for(stretch, fill))
    }
  }

  patches
}

fn part_for(stretch: Stretch) -> Listing {
  claim is_part_for(result, stretch)

  Stretch { program, slot } = stretch
  (patch, suffix): (Patch, Str) = if slot.start == program.slot.start {
    (:cut_short, "(cut short)")
  } else {
    (:joined, "(joined in progress)")
  }

  titles = program.titles.map(title => with_suffix(title, suffix))
  Listing { ..program, slot, patch, titles, ending: :stated }
}

fn filler_for(stretch: Stretch, fill: Fill) -> Listing {
  Stretch { program, slot } = stretch
  Listing { ..program, slot, patch: :filler, titles: [fill.title.trim()], ending: :stated }
}

// Fillers that touch become one, which keeps the earlier one's zone.
fn add_filler(edit patches: List<Listing>, take filler: Listing) {
  if edit patches.last() is some(last)
      and last.patch == :filler
      and last.channel == filler.channel
      and last.slot.stop == filler.slot.start {
    last.slot = Slot { start: last.slot.start, stop: filler.slot.stop }
  } else {
    patches.push(filler)
  }
}
