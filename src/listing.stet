// One program, on one channel, at one time.
import ./league { GameId, League }
import ./xmltv_time

// A slot doesn't include its stop, so one program may start as another stops.
pub data Slot { start: Moment, stop: Moment } where start < stop

pub fn Slot.length(self) -> Duration { @stop - @start }

pub fn Slot.overlaps(self, other: Slot) -> Bool { @start < other.stop and other.start < @stop }

pub table Role | system: Str {
  game         | "playoff-game"
  pregame      | "playoff-pregame"
}

// What a playoff listing is, from <episode-num system="playoff-game">east/5</episode-num>.
pub data Tag { game: GameId, role: Role }

pub Tag is Shown {
  fn text(self) -> Text {
    match @role {
      :game => "{@game}"
      :pregame => "{@game} pregame"
    }
  }
}

// In XMLTV, a program with no stop time runs until the next one on its channel. `implied` has that
// one's start, as it was written. If there's none, the slot is just the program's first second.
pub type Ending = stated | implied(Text) | unknown

// What airs in the time that games leave of a displaced program: a part of that program, which is
// cut short or joined in progress, or else filler.
pub table Patch | label: Str {
  cut_short     | "cut short"
  joined        | "joined"
  filler        | "filler"
}

pub data Listing {
  channel: Text,
  slot: Slot,
  tag: Tag?,  // A regular program has none.
  patch: Patch? = none,
  titles: List<Text>,
  offset: Duration,  // The zone that its start was written in.
  ending: Ending,
  // Its place among the <programme> elements of its file. A patch has its program's.
  position: Size,
} where not titles.is_empty() and (tag is none or patch is none)

// Each listing knows its place in the list, so no two are the same.
pub spec fn are_numbered(listings: [Listing]) -> Bool {
  every at, listing in listings { listing.position == at }
}

// Each game, pregame show, part and filler is on a channel that some broadcaster has.
pub spec fn have_broadcasters(listings: [Listing], league: League) -> Bool {
  every listing in listings {
    (listing.tag is none and listing.patch is none) or league.has_broadcaster(listing.channel)
  }
}

pub fn Listing.title(self) -> Str { @titles[0] }

pub fn Listing.is_regular(self) -> Bool { @tag is none and @patch is none }

// What makes a regular program the same one from run to run.
pub data ProgramId { channel: Text, start: Moment, title: Text }

pub fn Listing.program_id(self) -> ProgramId {
  ProgramId { channel: @channel, start: @slot.start, title: @title() }
}

pub fn Listing.playoff_tag(self) -> read Tag { @tag else panic("this is a playoff listing") }

pub fn Listing.when(self) -> Text {
  xmltv_time.describe(@slot.start, if @ending == :unknown { none } else { @slot.stop }, @offset)
}

pub spec fn Listing.is_on(self, channel: Text, moment: Moment) -> Bool {
  @channel == channel and @slot.start <= moment < @slot.stop
}

pub fn Listing.clashes(self, other: Listing) -> Bool {
  @slot.overlaps(other.slot) and @channel == other.channel
}

// It's the same game or show on the same channel at the same times, whichever listing it's from.
pub fn Listing.is_same_airing(self, other: Listing) -> Bool {
  @slot == other.slot and @channel == other.channel and @tag == other.tag
}

pub fn same_airing(listings: [Listing], wanted: Listing) -> read Listing? {
  listings.first_where(listing => listing.is_same_airing(wanted))
}

pub fn patches_in(listings: [Listing]) -> List<Listing> {
  listings.filter(listing => listing.patch is not none)
}

// Names a listing so that it can be found in its file.
pub Listing is Shown {
  fn text(self) -> Text { "programme {@position + 1} (\"{@title()}\" on {@channel})" }
}

pub fn Listing.on(self, channel: Str) -> Listing {
  // A move never shortens a listing, or makes it into another.
  claim result.channel == channel and Listing { ..result, channel: @channel } == self

  Listing { ..self, channel }
}

const if_necessary = "(if necessary)"
const if_necessary_unbroken = "(if\u{a0}necessary)"

spec fn ends_in(text: [u8], words: [u8]) -> Bool {
  text.size >= words.size and text[text.size - words.size..].equals_no_case_ascii(words)
}

// The size of the mark that the text ends in, or else 0.
spec fn final_mark(text: [u8]) -> Int {
  if ends_in(text, "(if necessary)") { return 14 }
  if ends_in(text, "(if\u{a0}necessary)") { 15 } else { 0 }
}

pub spec fn says_if_necessary(title: [u8]) -> Bool {
  any end in 0..=title.size { final_mark(title[..end]) > 0 }
}

// Each mark goes with the spaces before it, even one that only appears once another has gone.
spec fn unmarked(title: [u8]) -> [u8] {
  last = title.last() else return []
  kept = unmarked(title[..title.size - 1]) + [last]
  if final_mark(kept) == 0 { kept } else { trimmed_end(kept[..kept.size - final_mark(kept)]) }
}

spec fn trimmed_end(text: [u8]) -> [u8] {
  if text.last() is some(last) and last.is_space() { return trimmed_end(text[..text.size - 1]) }
  if text.ends_with("\u{a0}") { trimmed_end(text[..text.size - 2]) } else { text }
}

spec fn trimmed_start(text: [u8]) -> [u8] {
  if text.first() is some(first) and first.is_space() { return trimmed_start(text[1..]) }
  if text.starts_with("\u{a0}") { trimmed_start(text[2..]) } else { text }
}

// The title has the mark just if it's wanted, and is otherwise as it was listed.
spec fn is_marked_as(title: Str, listed: Str, is_wanted: Bool) -> Bool {
  says_if_necessary(title) == is_wanted
    and if says_if_necessary(listed) == is_wanted {
      title == listed
    } else if is_wanted {
      title == if listed.is_empty() { "(if necessary)" } else { listed + " (if necessary)" }
    } else {
      title.bytes == trimmed_start(trimmed_end(unmarked(listed)))
    }
}

// Each title has gained or lost the mark as it should, and nothing else has changed.
pub spec fn Listing.is_retitled(self, listed: Listing, is_possible: Bool) -> Bool {
  self == Listing { ..listed, titles: @titles }
    and @titles.size == listed.titles.size
    and every at, title in @titles { is_marked_as(title, listed.titles[at], is_possible) }
}

pub fn Listing.is_marked_if_necessary(self) -> Bool {
  claim result == says_if_necessary(@titles[0])

  is_marked(@title())
}

// Ends each title with "(if necessary)" unless it has that already, or takes all of those off.
pub fn Listing.marked_if_necessary(self, is_wanted: Bool) -> Listing {
  claim result.is_retitled(self, is_wanted)

  Listing { ..self, titles: @titles.map(title => with_mark(title, is_wanted)) }
}

fn is_marked(title: Str) -> Bool {
  claim result == says_if_necessary(title)

  any end in 0..=title.size { final_mark_size(title.bytes[..end]) > 0 }
}

fn final_mark_size(text: [u8]) -> Size {
  claim result == final_mark(text)

  for mark in [if_necessary, if_necessary_unbroken] {
    if text.last_items(mark.size).equals_no_case_ascii(mark) { return mark.size }
  }

  0
}

fn with_mark(title: Str, is_wanted: Bool) -> Text {
  claim is_marked_as(result, title, is_wanted)

  if is_marked(title) == is_wanted { return title }
  if is_wanted { with_suffix(title, if_necessary) } else { without_marks(title) }
}

// A title is read without the spaces around it, so an empty one gets none.
pub fn with_suffix(title: Str, suffix: Str) -> Text {
  if title.is_empty() { suffix } else { "{title} {suffix}" }
}

fn without_marks(title: Str) -> Text {
  claim result.bytes == trimmed_start(trimmed_end(unmarked(title)))
  claim not says_if_necessary(result)

  var kept = List<u8>()
  for at, byte in title.bytes {
    invariant kept == unmarked(title.bytes[..at])
    invariant not says_if_necessary(kept)  // So a new mark can only be at its end.

    kept.push(byte)
    mark_size = final_mark_size(kept)
    if mark_size > 0 { kept.truncate(trim_end(kept[..kept.size - mark_size]).size) }
  }

  front = trim_end(kept)
  rest = trim_start(front)
  proof cutting_makes_no_mark(kept, front.size - rest.size, front.size)
  rest.utf8() else panic("only whole characters were taken out")
}

proof fn cutting_makes_no_mark(text: [u8], start: Int, stop: Int) {
  require 0 <= start <= stop <= text.size and not says_if_necessary(text)
  claim not says_if_necessary(text[start..stop])

  prove every end in 0..=stop - start { final_mark(text[start..stop][..end]) == 0 }
}

// Unlike the prelude's, these two take off no-break spaces as well.
fn trim_end(text: [u8]) -> [u8] {
  claim result == trimmed_end(text)
  claim result.size <= text.size and result == text[..result.size]

  var rest = text
  loop {
    if rest.last() is some(last) and last.is_space() {
      rest = rest[..rest.size - 1]
    } else {
      rest = rest.strip_suffix("\u{a0}") else return rest
    }
  }
}

fn trim_start(text: [u8]) -> [u8] {
  claim result == trimmed_start(text)
  claim result.size <= text.size and result == text[text.size - result.size..]

  var rest = text
  loop {
    if rest.first() is some(first) and first.is_space() {
      rest = rest[1..]
    } else {
      rest = rest.strip_prefix("\u{a0}") else return rest
    }
  }
}
