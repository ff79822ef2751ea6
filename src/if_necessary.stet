// Adds the mark "(if necessary)" to a possible game's titles, and takes it off a certain one's.
//
// The spec functions come first. They share nothing with the code below them, not even the mark's
// text, so that one slip can't change both.
import ./listing { Listing, with_suffix }

spec fn ends_in(text: [u8], words: [u8]) -> Bool {
  text.size >= words.size and text[text.size - words.size..].equals_no_case_ascii(words)
}

// The size in bytes of the mark that the text ends in, or else 0.
spec fn final_mark(text: [u8]) -> Int {
  plain = "(if necessary)"
  unbroken = "(if\u{a0}necessary)"
  if ends_in(text, plain) { return plain.size }
  if ends_in(text, unbroken) { unbroken.size } else { 0 }
}

pub spec fn says_if_necessary(title: [u8]) -> Bool {
  any end in 0..=title.size { final_mark(title[..end]) > 0 }
}

// Each mark goes with the spaces before it, even one that only appears once another has gone.
spec fn unmarked(title: [u8]) -> [u8] {
  last = title.last() else return []
  kept = unmarked(title[..title.size - 1]) + [last]
  if final_mark(kept) == 0 { kept } else { trimmed_end(kept[..kept.size - final_mark(kept)]) }
}

spec fn trimmed_end(text: [u8]) -> [u8] {
  if text.last() is some(last) and last.is_space() { return trimmed_end(text[..text.size - 1]) }
  if text.ends_with("\u{a0}") { trimmed_end(text[..text.size - 2]) } else { text }
}

spec fn trimmed_start(text: [u8]) -> [u8] {
  if text.first() is some(first) and first.is_space() { return trimmed_start(text[1..]) }
  if text.starts_with("\u{a0}") { trimmed_start(text[2..]) } else { text }
}

// The title has the mark just if the game is possible, and is otherwise as it was listed.
spec fn is_title_for(title: Str, listed: Str, is_possible: Bool) -> Bool {
  says_if_necessary(title) == is_possible
    and if says_if_necessary(listed) == is_possible {
      title == listed
    } else if is_possible {
      title == if listed.is_empty() { "(if necessary)" } else { listed + " (if necessary)" }
    } else {
      title.bytes == trimmed_start(trimmed_end(unmarked(listed)))
    }
}

// Each title has gained or lost the mark as it should, and nothing else has changed.
pub spec fn is_retitled(listing: Listing, listed: Listing, is_possible: Bool) -> Bool {
  listing == Listing { ..listed, titles: listing.titles }
    and listing.titles.size == listed.titles.size
    and every at, title in listing.titles { is_title_for(title, listed.titles[at], is_possible) }
}

const plain_mark = "(if necessary)"
const unbroken_mark = "(if\u{a0}necessary)"  // This has a no-break space.

// If the game is possible, each title that has no mark gains one. Otherwise they lose every mark.
pub fn retitled(listed: Listing, is_possible: Bool) -> Listing {
  claim is_retitled(result, listed, is_possible)

  Listing { ..listed, titles: listed.titles.map(title => title_for(title, is_possible)) }
}

pub fn has_mark(title: Str) -> Bool {
  claim result == says_if_necessary(title)

  any end in 0..=title.size { final_mark_size(title.bytes[..end]) > 0 }
}

fn final_mark_size(text: [u8]) -> Size {
  claim result == final_mark(text)

  for mark in [plain_mark, unbroken_mark] {
    if text.last_items(mark.size).equals_no_case_ascii(mark) { return mark.size }
  }

  0
}

fn title_for(listed: Str, is_possible: Bool) -> Text {
  claim is_title_for(result, listed, is_possible)

  if has_mark(listed) == is_possible { return listed }
  if is_possible { with_suffix(listed, plain_mark) } else { without_marks(listed) }
}

fn without_marks(title: Str) -> Text {
  claim result.bytes == trimmed_start(trimmed_end(unmarked(title)))
  claim not says_if_necessary(result)

  var kept = List<u8>()
  for at, byte in title.bytes {
    invariant kept == unmarked(title.bytes[..at])
    invariant not says_if_necessary(kept)  // So a new mark can only be at its end.

    kept.push(byte)
    mark_size = final_mark_size(kept)
    if mark_size > 0 { kept.truncate(trim_end(kept[..kept.size - mark_size]).size) }
  }

  front = trim_end(kept)
  rest = trim_start(front)
  proof cutting_makes_no_mark(kept, front.size - rest.size, front.size)
  rest.utf8() else panic("only whole characters were taken out")
}

proof fn cutting_makes_no_mark(text: [u8], start: Int, stop: Int) {
  require 0 <= start <= stop <= text.size and not says_if_necessary(text)
  claim not says_if_necessary(text[start..stop])

  prove every end in 0..=stop - start { final_mark(text[start..stop][..end]) == 0 }
}

// Unlike the prelude's, these two take off no-break spaces as well.
fn trim_end(text: [u8]) -> [u8] {
  claim result == trimmed_end(text)
  claim result.size <= text.size and result == text[..result.size]

  var rest = text
  loop {
    if rest.last() is some(last) and last.is_space() {
      rest = rest[..rest.size - 1]
    } else {
      rest = rest.strip_suffix("\u{a0}") else return rest
    }
  }
}

fn trim_start(text: [u8]) -> [u8] {
  claim result == trimmed_start(text)
  claim result.size <= text.size and result == text[text.size - result.size..]

  var rest = text
  loop {
    if rest.first() is some(first) and first.is_space() {
      rest = rest[1..]
    } else {
      rest = rest.strip_prefix("\u{a0}") else return rest
    }
  }
}
