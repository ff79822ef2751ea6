// XMLTV documents, as Python's xml.etree.ElementTree sees them. element_tree.py answers the port,
// and knows nothing about playoffs.
import glue

pub data EpisodeNumber { system: Text, text: Text }

// A <programme> element. Its attributes are as they were written, and may be missing.
pub data Programme {
  channel: Text?,
  start: Text?,
  stop: Text?,
  titles: List<Text>,
  episode_numbers: List<EpisodeNumber>,
}

pub data Document { channel_ids: List<Text>, programmes: List<Programme> }

pub port ElementTree {
  parse(source: [u8]) readonly -> Document fails glue.LibraryError
}
