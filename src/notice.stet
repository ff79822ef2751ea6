// Words one broadcaster's changes.
import printf
import ./changes { Change, Event }
import ./league { Broadcaster, League }
import ./listing { Listing, Tag }

// The search gave up, so what's reported might have had room.
pub const warning =
  "warning: the clashes were too tangled to search in full, so a better plan may exist"

// The notice has this line, with any control characters replaced.
pub spec fn has_line(notice: [u8], line: Text) -> Bool {
  opaque
  notice.contains(printf.replace_control_chars(line) + "\n")
}

// What isn't placed is in every notice until it's placed, whether or not it's news.
pub fn write(
  broadcaster: Broadcaster,
  baseline: Str,
  changes: [Change],
  unplaced: [Listing],
  search_gave_up: Bool,
  league: League,
) -> Text {
  // It has a line for each change on the broadcaster's channels, and for all that isn't placed
  // there, with the warning if the search gave up.
  claim every change in changes {
    if broadcaster.has_channel(change.listing.channel) { has_line(result, describe(change)) }
  }

  claim every listing in unplaced {
    if broadcaster.has_channel(listing.channel) {
      has_line(result, alert(listing, league)) and (not search_gave_up or has_line(result, warning))
    }
  }

  to_text(lines_for(broadcaster, baseline, changes, unplaced, search_gave_up, league))
}

fn lines_for(
  broadcaster: Broadcaster,
  baseline: Str,
  changes: [Change],
  unplaced: [Listing],
  search_gave_up: Bool,
  league: League,
) -> List<Text> {
  claim every change in changes {
    if broadcaster.has_channel(change.listing.channel) { result.has(describe(change)) }
  }

  claim every listing in unplaced {
    if broadcaster.has_channel(listing.channel) {
      result.has(alert(listing, league)) and (not search_gave_up or result.has(warning))
    }
  }

  var lines: List<Text> = ["Change notice for {broadcaster.name}", "Compared with {baseline}"]
  own_alerts = alerts(broadcaster, unplaced, league)
  if not own_alerts.is_empty() {
    lines += [""] + own_alerts
    if search_gave_up { lines.push(warning) }
  }

  spec top = lines
  for channel in broadcaster.channels {
    invariant every line in top { lines.has(line) }

    lines += ["", channel.id] + section(channel.id, changes)
  }

  lines
}

fn alerts(broadcaster: Broadcaster, unplaced: [Listing], league: League) -> List<Text> {
  claim every listing in unplaced {
    if broadcaster.has_channel(listing.channel) { result.has(alert(listing, league)) }
  }

  unplaced.filter(listing => owns(broadcaster, listing)).map(listing => alert(listing, league))
}

fn section(channel: Text, changes: [Change]) -> List<Text> {
  claim every change in changes {
    if change.listing.channel == channel { result.has(describe(change)) }
  }

  own = changes.filter(change => change.listing.channel == channel)
  if own.is_empty() { return ["  No changes."] }
  own
    .sorted_by(change => (change.listing.slot.start, rank(change.event)))
    .map(change => describe(change))
}

// Orders the lines that have the same start.
table rank(event: Event) -> Int {
  :patch_removed => 0
  :patch_added   => 2
  else           => 1
}

// A title mustn't be able to start a line of its own.
fn to_text(lines: [Text]) -> Text {
  claim every line in lines { has_line(result, line) }

  var text = ""
  for line in lines { text.add(printf.replace_control_chars(line) + "\n") }
  text
}

fn owns(broadcaster: Broadcaster, listing: Listing) -> Bool {
  broadcaster.channels.any(channel => channel.id == listing.channel)
}

pub spec fn is_required(listing: Listing, league: League) -> Bool {
  listing.tag is some(Tag { game, role: :game }) and league.status(game) == :certain
}

pub fn is_required_game(listing: Listing, league: League) -> Bool {
  claim result == is_required(listing, league)

  tag = listing.playoff_tag()
  tag.role == :game and league.requires(tag.game)
}

pub fn alert(unplaced: Listing, league: League) -> Text {
  // The alarm is raised for a required game, and for nothing else.
  claim result.starts_with("REQUIRED GAME NOT PLACED: ") == is_required(unplaced, league)

  heading(unplaced, league) + whereabouts(unplaced)
}

fn heading(unplaced: Listing, league: League) -> Text {
  claim if is_required(unplaced, league) {
    result == "REQUIRED GAME NOT PLACED: "
  } else {
    result == "Possible game not placed: " or result == "Pregame show not placed: "
  }

  match unplaced.playoff_tag().role {
    :game if is_required_game(unplaced, league) => "REQUIRED GAME NOT PLACED: "
    :game => "Possible game not placed: "
    :pregame => "Pregame show not placed: "
  }
}

fn whereabouts(unplaced: Listing) -> Text {
  "{unplaced.playoff_tag()}, on {unplaced.channel}, {unplaced.when()}"
}

pub fn describe(change: Change) -> Text {
  listing = change.listing
  (verb, detail): (Str, Text) = match change.event {
    :canceled => ("Canceled", "")
    :moved_to(other) => ("Moved out", ", to {place(other, beside: listing)}")
    :no_room => ("Removed", ", as there's no room for it")
    :not_permitted => ("Removed", ", as it may no longer use this channel")
    :withdrawn => ("Removed", ", as it's no longer listed")
    :moved_from(other) => ("Moved in", ", from {place(other, beside: listing)}")
    :added => ("Added", "")
    :now_certain => ("Confirmed", "")
    :now_possible => ("Uncertain", ", which may not be needed after all")
    :displaced(airing) => ("Displaced", ", by {airing.playoff_tag()}")
    :restored => ("Restored", "")
    :patch_removed => ("Removed", "")
    :patch_added => ("Added", "")
  }

  tag = if listing.tag is some(known) { " [{known}]" } else { "" }
  "  {listing.when()}  {verb.pad_end(9)}  {listing.title()}{tag}{detail}"
}

fn place(listing: Listing, beside: Listing) -> Text {
  if listing.slot == beside.slot { listing.channel } else { "{listing.channel}, {listing.when()}" }
}
