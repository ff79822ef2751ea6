// XMLTV documents, as Python's xml.etree.ElementTree sees them. element_tree.py answers the port.
// It reads and writes the records of displaced programs, parts and fillers, but decides nothing
// about what airs.
import glue

pub data EpisodeNumber { system: Text, text: Text }

// A <programme> element. Its attributes are as they were written, and may be missing.
pub data Programme {
  channel: Text?,
  start: Text?,
  stop: Text?,
  titles: List<Text>,
  episode_numbers: List<EpisodeNumber>,
}

pub data PatchRecord { programme: Programme, kind: Text }

// `displaced` and `patches` are from processing instructions, which viewers don't see. Each of
// their programmes has just a channel, a start and one title.
pub data Document {
  channel_ids: List<Text>,
  programmes: List<Programme>,
  displaced: List<Programme>,
  patches: List<PatchRecord>,
}

pub type Source = regular | games

// A <programme> to copy from one of the sources, with what to change in it. With no position, it's
// a new one that has just a title.
pub data Entry {
  source: Source,
  position: Size?,
  channel: Text,
  start: Text?,
  stop: Text?,
  titles: List<Text>,
  patch: Text?,  // Its kind, if it's to get a PatchRecord.
}

pub port ElementTree {
  parse(source: [u8]) readonly -> Document fails glue.LibraryError

  // Writes a document that has the channels of both sources, and then the entries. `displaced`
  // has the positions in `regular` that get a processing instruction.
  merge(regular: [u8], games: [u8], entries: [Entry], displaced: [Size]) readonly -> List<u8>
    fails glue.LibraryError
}
