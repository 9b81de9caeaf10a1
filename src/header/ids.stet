// Reads the IDs in Message-ID, In-Reply-To and References.
//
// A link that's missed can lose held mail. So a field gets each of these readings that applies to
// it, and names all that any of them finds:
//
//     read_as_written      always
//     read_decoded         if it has encoded words
//     read_with_ends_added if an encoded word lacks its end
//     read_without_strays  if it has loose lines, which may be stray
import extra/mime
import ./cut_words
import ./encoded_words
import ./lines { Value }
import ./plain_ids

// Returns the IDs in all the fields that have this name, perhaps with repeats. For Message-ID, the
// first is the message's own.
pub fn named_in(fields: [mime.Field], name: Str) -> List<Text> {
  fields
    .filter(field => field.name.equals_no_case_ascii(name))
    .flat_map(field => read_every_way(Value.of(field)))
}

fn read_every_way(value: Value) -> List<Text> {
  text = value.whole()
  decoding = encoded_words.decode(text)
  written = read_as_written(text, has_words: decoding is not none)
  decoded = decoding.map(bytes => read_decoded(text, bytes)) else []
  with_ends = read_with_ends_added(text)

  // A message goes by the ID that its field begins with, so the reading that suits that beginning
  // comes first. Holds name that ID, and the audit log records it.
  ids = match text {
    // It's plain, even if it has an encoded word inside.
    ['<', ..] => written + decoded + with_ends
    // It's an encoded word, which may be cut short.
    ['=', '?', ..] => with_ends + decoded + written
    // It may be an ID with no brackets, and part of that could pass for a cut word.
    else => decoded + written + with_ends
  }

  ids + read_without_strays(value)
}

// This reading means that nothing that's encoded can hide or alter a plain ID. It leaves out the
// pieces of encoded words, which unrelated threads may have in common.
fn read_as_written(text: [u8], has_words: Bool) -> List<Text> {
  if not has_words { return plain_ids.find(text) }
  plain_ids.well_formed(text).filter(id => not encoded_words.begins_inside_word(id))
    + plain_ids.find(text).filter(id => not encoded_words.has_delimiter(id))
}

// `decoded` is `text` with the bytes that its words carry. Beyond ASCII, other mail may have the
// same characters in other bytes, so such an ID is decoded by its label too. A word whose label
// mime doesn't know is left in its answer, and mustn't become part of an ID.
fn read_decoded(text: [u8], decoded: [u8]) -> List<Text> {
  by_label = plain_ids.well_formed(mime.decode_header_text(text))
  by_label.filter(id => not id.is_ascii() and not encoded_words.has_delimiter(id))
    + plain_ids.find_in_lines(decoded)
}

// Returns nothing if no word lacks its end.
pub fn read_with_ends_added(text: [u8]) -> List<Text> {
  cut_words.mend(text).flat_map(mended => {
    read_decoded(mended, encoded_words.decode(mended) else mended)
  })
}

fn read_without_strays(value: Value) -> List<Text> {
  texts = value.readings_if_stray().flat_map(text => [text] + cut_words.mend(text))
  texts.flat_map(text => {
    decoded = encoded_words.decode(text) else copy text
    plain_ids.find_in_lines(without_open_id(decoded))
  })
}

// An ID that's still open may go on in a loose line, and its first piece alone names nothing.
fn without_open_id(text: [u8]) -> [u8] {
  (before, last) = text.cut_last('<')
  if last is some(piece) and not piece.has('>') { before } else { text }
}
