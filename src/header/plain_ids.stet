// Finds the IDs in a text, without decoding any of it.
import extra/mime
import ./damaged_ids

// `value` is all on one line.
pub fn find(value: [u8]) -> List<Text> {
  ids = well_formed(value)
  (if ids.is_empty() { guessed(value.utf8_lossy()) } else { ids }) + overlooked(value)
}

// Does the same for a text that may have line ends, as what an encoded word carries may.
pub fn find_in_lines(text: [u8]) -> List<Text> { find(text.replace("\r", " ").replace("\n", " ")) }

// Returns just the IDs that have both their angle brackets, and aren't in a comment.
pub fn well_formed(value: [u8]) -> List<Text> {
  mime.parse_message_ids(value).filter(id => not id.is_empty())
}

// The IDs that mime doesn't find, because they lack a bracket or follow an open parenthesis.
fn overlooked(value: [u8]) -> List<Text> {
  ids = damaged_ids.find(value)
  if leaves_comment_open(value) { ids + well_formed(value.replace("(", " ")) } else { ids }
}

fn leaves_comment_open(value: [u8]) -> Bool {
  value.has('(') and well_formed(concat([value, " <one-more>"])).size == well_formed(value).size
}

const id_separators = ascii_set(" \t<>,")

// A field with no well-formed ID is taken to name whatever could be one, even in a comment.
fn guessed(value: Str) -> List<Text> {
  words: List<Text> =
    value.split_in(id_separators).filter(word => not word.is_empty()).map(word => copy word)
  if words.size == 1 { words } else { words.filter(word => word.has('@')) }
}
