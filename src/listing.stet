// One program, on one channel, at one time.
import ./league { GameId, League }
import ./xmltv_time

// A slot doesn't include its stop, so one program may start as another stops.
pub data Slot { start: Moment, stop: Moment } where start < stop

pub fn Slot.length(self) -> Duration { @stop - @start }

pub fn Slot.overlaps(self, other: Slot) -> Bool { @start < other.stop and other.start < @stop }

pub table Role | system: Str {
  game         | "playoff-game"
  pregame      | "playoff-pregame"
}

// What a playoff listing is, from <episode-num system="playoff-game">east/5</episode-num>.
pub data Tag { game: GameId, role: Role }

pub Tag is Shown {
  fn text(self) -> Text {
    match @role {
      :game => "{@game}"
      :pregame => "{@game} pregame"
    }
  }
}

// In XMLTV, a program with no stop time runs until the next one on its channel. `implied` has that
// one's start, as it was written. If there's none, the slot is just the program's first second.
pub type Ending = stated | implied(Text) | unknown

// What airs in the time that games leave of a displaced program: a part of that program, which is
// cut short or joined in progress, or else filler.
pub table Patch | label: Str {
  cut_short     | "cut short"
  joined        | "joined"
  filler        | "filler"
}

pub data Listing {
  channel: Text,
  slot: Slot,
  tag: Tag?,  // A regular program has none.
  patch: Patch? = none,
  titles: List<Text>,
  offset: Duration,  // The zone that its start was written in.
  ending: Ending,
  // Its place among the <programme> elements of its file. A patch has its program's.
  position: Size,
} where not titles.is_empty() and (tag is none or patch is none)

// Each listing knows its place in the list, so no two are the same.
pub spec fn are_numbered(listings: [Listing]) -> Bool {
  every at, listing in listings { listing.position == at }
}

// Each game, pregame show, part and filler is on a channel that some broadcaster has.
pub spec fn have_broadcasters(listings: [Listing], league: League) -> Bool {
  every listing in listings {
    (listing.tag is none and listing.patch is none) or league.has_broadcaster(listing.channel)
  }
}

pub fn Listing.title(self) -> Str { @titles[0] }

pub fn Listing.is_regular(self) -> Bool { @tag is none and @patch is none }

// What makes a regular program the same one from run to run.
pub data ProgramId { channel: Text, start: Moment, title: Text }

pub fn Listing.program_id(self) -> ProgramId {
  ProgramId { channel: @channel, start: @slot.start, title: @title() }
}

pub fn Listing.playoff_tag(self) -> read Tag { @tag else panic("this is a playoff listing") }

pub fn Listing.when(self) -> Text {
  xmltv_time.describe(@slot.start, if @ending == :unknown { none } else { @slot.stop }, @offset)
}

pub spec fn Listing.is_on(self, channel: Text, moment: Moment) -> Bool {
  @channel == channel and @slot.start <= moment < @slot.stop
}

pub fn Listing.clashes(self, other: Listing) -> Bool {
  @slot.overlaps(other.slot) and @channel == other.channel
}

// It's the same game or show on the same channel at the same times, whichever listing it's from.
pub fn Listing.is_same_airing(self, other: Listing) -> Bool {
  @slot == other.slot and @channel == other.channel and @tag == other.tag
}

pub fn same_airing(listings: [Listing], wanted: Listing) -> read Listing? {
  listings.first_where(listing => listing.is_same_airing(wanted))
}

pub fn patches_in(listings: [Listing]) -> List<Listing> {
  listings.filter(listing => listing.patch is not none)
}

// Names a listing so that it can be found in its file.
pub Listing is Shown {
  fn text(self) -> Text { "programme {@position + 1} (\"{@title()}\" on {@channel})" }
}

pub fn Listing.on(self, channel: Str) -> Listing {
  // A move never shortens a listing, or makes it into another.
  claim result.channel == channel and Listing { ..result, channel: @channel } == self

  Listing { ..self, channel }
}

// A title is read without the spaces around it, so an empty one gets none.
pub fn with_suffix(title: Str, suffix: Str) -> Text {
  if title.is_empty() { suffix } else { "{title} {suffix}" }
}
