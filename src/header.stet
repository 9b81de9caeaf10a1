// Reads what the purger needs from a message's header: its IDs, its date and any held people.
import extra/mime
import ./header/addresses
import ./header/cut_words
import ./header/damaged_ids
import ./header/dates
import ./header/encoded_words
import ./header/lines { Value }
import ./header/opaque
import ./people { Dates, Match, PersonHold }

pub data Header {
  id: Text,
  // The IDs in In-Reply-To and References, and any further Message-IDs.
  links: List<Text> = [],
  date: Moment? = none,
  // The file is compressed or the like, so what it links is unknown.
  is_opaque: Bool = false,
  matched: Match? = none,
}

// A message with no Message-ID goes by `fallback_id`, so that it can still be held.
pub fn parse(message: [u8], fallback_id: Str, person_holds: [PersonHold] = []) -> Header {
  claim if result.matched is some(found) { found.id == result.id }

  if opaque.is_opaque(message) { return Header { id: fallback_id, is_opaque: true } }

  headers = lines.read_fields(message)
  fields = headers.fields()
  own_ids = ids_in(fields, "message-id")
  id = own_ids.first() else fallback_id
  var links = Set.of(own_ids + ids_in(fields, "references") + ids_in(fields, "in-reply-to"))
  links.retain(link => link != id)
  moments = dates.readable_in(fields)
  matched = if person_holds.is_empty() {
    none
  } else {
    people.find_match(person_holds, id, addresses.text_to_search(fields), span_of(moments))
  }

  Header { id, links: links.keys(), date: moments.max(), matched }
}

// The header of a deleted message, from its audit line. A line from an older purger may have
// encoded words in place of IDs, and then what they decode to is linked too.
pub fn from_audit_line(id: Str, links: [Text]) -> Header {
  claim result.id == id and every link in links { result.links.has(link) }

  Header { id, links: links + ids_behind(id) + links.flat_map(link => ids_behind(link)) }
}

fn ids_behind(logged: Str) -> List<Text> {
  words = if begins_inside_word(logged) { "=?us-ascii?q?<{logged}>?=" } else { logged }
  (encoded_words.decode(words).map(text => decoded_ids(text)) else []) + ids_in_cut_words(words)
}

fn span_of(moments: [Moment]) -> Dates? {
  Dates { earliest: (try moments.min()).seconds(), latest: (try moments.max()).seconds() }
}

fn ids_in(fields: [mime.Field], name: Str) -> List<Text> {
  fields.filter(field => field.name.equals_no_case_ascii(name)).flat_map(field => {
    value = Value.of(field)
    ids_in_value(value.whole())
      + value.readings_if_stray()
        .flat_map(text => [text] + cut_words.mend(text))
        .flat_map(text => ids_before_wrap(text))
  })
}

// An ID that's still open may go on in the next line, and its first piece alone names nothing.
fn ids_before_wrap(value: [u8]) -> List<Text> {
  text = encoded_words.decode(value) else copy value
  (before, last) = text.cut_last('<')
  decoded_ids(if last is some(piece) and not piece.has('>') { before } else { text })
}

// A word that's cut short may really be plain text, so it only adds to what a value names. The
// first ID is the one that a message goes by.
fn ids_in_value(value: [u8]) -> List<Text> {
  (ids, mended) = (ids_unmended(value), ids_in_cut_words(value))
  if value.starts_with("=?") { mended + ids } else { ids + mended }
}

// Returns what a value names once its words are given their ends, or nothing if none lacks one.
pub fn ids_in_cut_words(value: [u8]) -> List<Text> {
  cut_words.mend(value).flat_map(mended => {
    non_ascii_ids(mended) + decoded_ids(encoded_words.decode(mended) else mended)
  })
}

// A value with encoded words is read both as it's written and decoded, so that nothing that they
// decode to can hide or alter a plain ID.
fn ids_unmended(value: [u8]) -> List<Text> {
  decoded = encoded_words.decode(value) else return plain_ids(value)
  written = ids_beside_words(value)
  revealed = non_ascii_ids(value) + decoded_ids(decoded)
  if value.starts_with("<") { written + revealed } else { revealed + written }
}

fn plain_ids(value: [u8]) -> List<Text> {
  ids = bracketed_ids(value)
  (if ids.is_empty() { malformed_ids(value.utf8_lossy()) } else { ids }) + overlooked_ids(value)
}

fn bracketed_ids(value: [u8]) -> List<Text> {
  mime.parse_message_ids(value).filter(id => not id.is_empty())
}

// The IDs that mime doesn't find, because they lack a bracket or follow an open parenthesis.
fn overlooked_ids(value: [u8]) -> List<Text> {
  ids = damaged_ids.find(value)
  if leaves_comment_open(value) { ids + bracketed_ids(value.replace("(", " ")) } else { ids }
}

fn leaves_comment_open(value: [u8]) -> Bool {
  value.has('(') and bracketed_ids(concat([value, " <one-more>"])).size == bracketed_ids(value).size
}

// The plain IDs, less the pieces of encoded words, which unrelated threads may have in common.
fn ids_beside_words(value: [u8]) -> List<Text> {
  bracketed_ids(value).filter(id => not begins_inside_word(id))
    + plain_ids(value).filter(id => not has_word_delimiter(id))
}

fn has_word_delimiter(id: Str) -> Bool { id.contains("=?") or id.contains("?=") }

// As in =?utf-8?q?<he?= =?utf-8?q?ld@x>?=, where a word ends before any has begun.
fn begins_inside_word(id: Str) -> Bool { id.cut_text("=?").0.contains("?=") }

// Beyond ASCII, other mail may have the same characters in other bytes, so the label matters. A
// word whose label mime doesn't know is left in its answer, and mustn't become part of an ID.
fn non_ascii_ids(value: [u8]) -> List<Text> {
  ids = bracketed_ids(mime.decode_header_text(value))
  ids.filter(id => not id.is_ascii() and not has_word_delimiter(id))
}

fn decoded_ids(decoded: [u8]) -> List<Text> {
  plain_ids(decoded.replace("\r", " ").replace("\n", " "))
}

const id_separators = ascii_set(" \t<>,")

// A field with no well-formed ID is taken to name whatever could be one, even in a comment.
fn malformed_ids(value: Str) -> List<Text> {
  words: List<Text> =
    value.split_in(id_separators).filter(word => not word.is_empty()).map(word => copy word)
  if words.size == 1 { words } else { words.filter(word => word.has('@')) }
}
