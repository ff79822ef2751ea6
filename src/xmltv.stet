// Turns XMLTV into listings, and listings back into XMLTV.
import ./element_tree { ElementTree, Entry, PatchRecord, Programme }
import ./league { GameId }
import ./listing { Ending, Listing, Role, Patch, ProgramId, Slot, Tag, are_numbered }
import ./problem { Problem }
import ./xmltv_time { Stamp }

// `channels` has each channel that the file declares, or has a listing on. `displaced` has the
// regular programs that a guide says it left out.
pub data File {
  source: List<u8>,
  channels: Set<Text>,
  listings: List<Listing>,
  displaced: Set<ProgramId>,
}

pub fn read(source: [u8]) -> File {
  claim if succeeds { are_numbered(result.listings) }

  document = ElementTree.parse(source) catch e { fail Problem("it isn't XMLTV: {e}") }
  var channels = Set.of(document.channel_ids), listings = List<Listing>()
  for position, programme in document.programmes {
    listing = to_listing(programme, position) catch e {
      fail Problem("programme {position + 1} {e.message}")
    }

    channels.add(listing.channel)
    listings.push(listing)
  }

  imply_stops(edit listings, document.programmes)
  mark_patches(edit listings, document.patches)
  File { source, channels, listings, displaced: program_ids(document.displaced) }
}

fn program_ids(displaced: [Programme]) -> Set<ProgramId> {
  var ids = Set<ProgramId>()
  for position, programme in displaced {
    listing = to_listing(programme, position) catch e {
      fail Problem("displaced programme {position + 1} {e.message}")
    }

    ids.add(listing.program_id())
  }

  ids
}

// Only a record makes a programme a part or a filler, since a regular one may have any title.
fn mark_patches(edit listings: [Listing], records: [PatchRecord]) {
  claim if are_numbered(old listings) { are_numbered(listings) }

  var kinds = Map<ProgramId, Patch>()
  for position, record in records {
    name = "part or filler {position + 1}"
    listing = to_listing(record.programme, position) catch e { fail Problem("{name} {e.message}") }
    kinds[listing.program_id()] = Patch.from_name(record.kind)
      else fail Problem("{name} has \"{record.kind}\" for a kind like filler")
  }

  for edit listing in listings {
    if listing.tag is none { listing.patch = kinds.get(listing.program_id()) }
  }
}

fn to_listing(programme: Programme, position: Size) -> Listing {
  channel = programme.channel else fail Problem("has no channel")
  if programme.titles.is_empty() { fail Problem("has no title") }

  start = to_stamp(programme.start else fail Problem("has no start"))
  stop = if programme.stop is some(text) { to_stamp(text).moment } else { start.moment + 1s }
  if stop <= start.moment { fail Problem("doesn't stop after it starts") }

  Listing {
    channel,
    slot: Slot { start: start.moment, stop },
    tag: to_tag(programme),
    titles: programme.titles,
    offset: start.offset,
    ending: if programme.stop is none { Ending.unknown } else { Ending.stated },
    position,
  }
}

fn to_stamp(text: Str) -> Stamp {
  xmltv_time.parse(text) else fail Problem("has \"{text}\" for a time like 20270518193000 -0400")
}

fn to_tag(programme: Programme) -> Tag? {
  var tag: Tag? = none
  for episode in programme.episode_numbers {
    role = Role.all.first_where(role => role.system == episode.system) else continue
    if tag is not none { fail Problem("has two playoff episode numbers") }
    game =
      parse_game(episode.text) else fail Problem("has \"{episode.text}\" for a game like east/5")
    tag = Tag { game, role }
  }

  tag
}

fn parse_game(text: Str) -> GameId? {
  (series, number) = text.cut('/')
  GameId { series, number: try (try number).to_int() }
}

fn imply_stops(edit listings: [Listing], programmes: [Programme]) {
  claim if are_numbered(old listings) { are_numbered(listings) }

  var in_order = listings.map(listing => listing.position)
  in_order.sort_by(at => (listings[at].channel[..], listings[at].slot.start))
  for rank in 1..in_order.size {
    next = copy listings[in_order[rank]]
    edit listing = listings[in_order[rank - 1]]
    if listing.ending != :unknown or listing.channel != next.channel { continue }
    if next.slot.start == listing.slot.start { continue }  // They overlap, whenever it stops.

    listing.slot = Slot { start: listing.slot.start, stop: next.slot.start }
    listing.ending = :implied(programmes[next.position].start else panic("it was read above"))
  }
}

// Writes the listings, each with all that its <programme> held. Those with a tag come from `games`.
// The displaced programs, the parts and the fillers are recorded for the next run.
// Nothing is proved about the Python, so what it writes is read back and compared.
pub fn write(listings: [Listing], displaced: [Listing], regular: File, games: File) -> List<u8> {
  entries = listings.map(listing => to_entry(listing))
  positions = displaced.map(program => program.position)
  guide = ElementTree.merge(regular.source, games.source, entries, positions) catch e {
    fail Problem("the listings can't be written as XML: {e}")
  }

  written = read(guide)
  if written.listings.size != listings.size
      or written.displaced != Set.of(displaced.map(program => program.program_id()))
      or any at, listing in listings { not is_copy(written.listings[at], listing) } {
    panic("the guide that Python wrote isn't the one that was planned")
  }

  guide
}

fn to_entry(listing: Listing) -> Entry {
  var entry = Entry {
    source: if listing.tag is none { :regular } else { :games },
    position: if listing.patch == :filler { none } else { listing.position },
    channel: listing.channel,
    start: none,
    stop: if listing.ending is :implied(stop) { stop } else { none },
    titles: listing.titles,
    patch: listing.patch?.name,
  }

  if listing.patch is not none {
    entry.start = in_zone_of(listing, listing.slot.start)
    entry.stop = in_zone_of(listing, listing.slot.stop)
  }

  entry
}

fn in_zone_of(listing: Listing, moment: Moment) -> Text {
  xmltv_time.format(Stamp { moment, offset: listing.offset })
    else fail Problem("{listing} would run past the year 9999 in the zone of its start")
}

fn is_copy(written: Listing, planned: Listing) -> Bool {
  written.channel == planned.channel
    and written.tag == planned.tag
    and written.patch == planned.patch
    and written.titles == planned.titles
    and written.slot.start == planned.slot.start
    and (planned.ending == :unknown or written.slot.stop == planned.slot.stop)
}
