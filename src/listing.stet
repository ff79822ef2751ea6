// One program, on one channel, at one time.
import ./league { GameId }
import ./xmltv_time

// A slot doesn't include its stop, so one program may start as another stops.
pub data Slot { start: Moment, stop: Moment } where start < stop

pub fn Slot.overlaps(self, other: Slot) -> Bool { @start < other.stop and other.start < @stop }

pub table Part | system: Str {
  game         | "playoff-game"
  pregame      | "playoff-pregame"
}

// What a playoff listing is, from <episode-num system="playoff-game">east/5</episode-num>.
pub data Tag { game: GameId, part: Part }

pub Tag is Shown {
  fn text(self) -> Text {
    match @part {
      :game => "{@game}"
      :pregame => "{@game} pregame"
    }
  }
}

// In XMLTV, a program with no stop time runs until the next one on its channel. `implied` has that
// one's start, as it was written. If there's none, the slot is just the program's first second.
pub type Ending = stated | implied(Text) | unknown

pub data Listing {
  channel: Text,
  slot: Slot,
  tag: Tag?,  // A regular program has none.
  titles: List<Text>,
  offset: Duration,  // The zone that its start was written in.
  ending: Ending,
  position: Size,  // Its place among the <programme> elements of its file.
}

pub fn Listing.title(self) -> Str { @titles[0] }

pub fn Listing.playoff_tag(self) -> read Tag { @tag else panic("this is a playoff listing") }

pub fn Listing.when(self) -> Text {
  xmltv_time.describe(@slot.start, if @ending == :unknown { none } else { @slot.stop }, @offset)
}

pub fn Listing.clashes(self, other: Listing) -> Bool {
  @slot.overlaps(other.slot) and @channel == other.channel
}

// Names a listing so that it can be found in its file.
pub Listing is Shown {
  fn text(self) -> Text { "programme {@position + 1} (\"{@title()}\" on {@channel})" }
}

pub fn Listing.on(self, channel: Str) -> Listing {
  // A move never shortens a listing, or makes it into another.
  claim result.channel == channel and result.slot == @slot and result.tag == @tag

  Listing { ..self, channel }
}

const if_necessary = "(if necessary)"

pub fn Listing.is_marked_if_necessary(self) -> Bool { is_marked(@title()) }

// Ends each title with "(if necessary)", or takes that off.
pub fn Listing.marked_if_necessary(self, is_wanted: Bool) -> Listing {
  Listing { ..self, titles: @titles.map(title => with_mark(title, is_wanted)) }
}

fn is_marked(title: Str) -> Bool {
  title.last_bytes(if_necessary.size).equals_no_case_ascii(if_necessary)
}

fn with_mark(title: Str, is_wanted: Bool) -> Text {
  if is_marked(title) == is_wanted { return title }
  if is_wanted {
    "{title} {if_necessary}".trim()
  } else {
    title[..title.size - if_necessary.size].trim()
  }
}
