// Words one broadcaster's changes.
import printf
import ./changes { Change }
import ./league { Broadcaster, League }
import ./listing { Listing }

// What has no room is in every notice until it's placed, whether or not it's news.
pub fn write(
  broadcaster: Broadcaster,
  baseline: Str,
  changes: [Change],
  unplaced: [Listing],
  league: League,
) -> Text {
  var lines: List<Text> = ["Change notice for {broadcaster.name}", "Compared with {baseline}"]
  own_unplaced = unplaced.filter(listing => owns(broadcaster, listing))
  if not own_unplaced.is_empty() {
    lines += [""] + own_unplaced.map(listing => alert(listing, league))
  }

  for channel in broadcaster.channels {
    own = changes.filter(change => change.listing.channel == channel.id)
    lines += ["", channel.id]
    if own.is_empty() { lines.push("  No changes.") }
    for change in own.sorted_by(change => change.listing.slot.start) {
      lines.push("  {describe(change)}")
    }
  }

  // A title mustn't be able to start a line of its own.
  lines.map(line => printf.replace_control_chars(line) + "\n").join("")
}

fn owns(broadcaster: Broadcaster, listing: Listing) -> Bool {
  broadcaster.channels.any(channel => channel.id == listing.channel)
}

pub fn is_required_game(listing: Listing, league: League) -> Bool {
  tag = listing.playoff_tag()
  tag.part == :game and league.requires(tag.game)
}

pub fn alert(unplaced: Listing, league: League) -> Text {
  heading = match unplaced.playoff_tag().part {
    :game if is_required_game(unplaced, league) => "REQUIRED GAME NOT PLACED"
    :game => "Possible game not placed"
    :pregame => "Pregame show not placed"
  }

  "{heading}: {unplaced.playoff_tag()}, on {unplaced.channel}, {unplaced.when()}"
}

fn describe(change: Change) -> Text {
  listing = change.listing
  (verb, detail): (Str, Text) = match change.event {
    :canceled => ("Canceled", "")
    :moved_to(other) => ("Moved out", ", to {place(other, beside: listing)}")
    :no_room => ("Removed", ", as there's no room for it")
    :withdrawn => ("Removed", ", as it's no longer listed")
    :moved_from(other) => ("Moved in", ", from {place(other, beside: listing)}")
    :added => ("Added", "")
    :now_certain => ("Confirmed", "")
    :now_possible => ("Uncertain", ", which may not be needed after all")
    :displaced(airing) => ("Displaced", ", by {airing.playoff_tag()}")
    :restored => ("Restored", "")
  }

  tag = if listing.tag is some(known) { " [{known}]" } else { "" }
  "{listing.when()}  {verb.pad_end(9)}  {listing.title()}{tag}{detail}"
}

fn place(listing: Listing, beside: Listing) -> Text {
  if listing.slot == beside.slot { listing.channel } else { "{listing.channel}, {listing.when()}" }
}
