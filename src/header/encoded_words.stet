// Decodes the encoded words of RFC 2047, such as =?utf-8?q?=3Ca=40x=3E?=, to the bytes they carry.
//
// mime.decode_header_text skips a word whose character set it doesn't know. `decode` ignores the
// label, which is right for ASCII under every label that spells it as ASCII.
import extra/mime

// Returns a field's value with its words decoded, or none if it has none. A word that's too broken
// to read stays as it is.
pub fn decode(value: [u8]) -> List<u8>? { rewrite(value, (_, bytes) => copy bytes) }

// Does the same, but gives a word in UTF-8 if mime knows its label.
pub fn decode_by_label(value: [u8]) -> List<u8>? {
  rewrite(value, (word, bytes) => {
    text = mime.decode_header_text(word)
    if text.starts_with("=?") { copy bytes } else { text.into_bytes() }
  })
}

// Returns a value with a space in place of each word. One that has a space in it, or an @ in the B
// form, may really be plain text, and stays.
pub fn remove(value: [u8]) -> List<u8>? {
  rewrite(value, (word, _) => {
    is_broken =
      word.any(byte => byte.is_space()) or (word.has('@') and word.lower_ascii().contains("?b?"))
    if is_broken { copy word } else { [' '] }
  })
}

pub fn has_delimiter(text: Str) -> Bool { text.contains("=?") or text.contains("?=") }

// A word ends before any has begun, as between the brackets of =?utf-8?q?<he?= =?utf-8?q?ld@x>?=.
pub fn begins_inside_word(text: Str) -> Bool { text.cut_text("=?").0.contains("?=") }

// `replacement` is given each word as it's written, and the bytes that it carries.
fn rewrite(value: [u8], replacement: fn([u8], [u8]) -> List<u8>) -> List<u8>? {
  var decoded = List<u8>(), copied = 0, at = 0
  while value[at..].find_bytes("=?") is some(offset) {
    start = at + offset
    at = start + 2
    (bytes, rest) = read_word(value[at..]) else continue

    // Space between two words isn't part of the text.
    between = value[copied..start]
    if copied == 0 or not between.trim().is_empty() { decoded.extend(between) }
    at = value.size - rest.size
    decoded.extend(replacement(value[start..at], bytes))
    copied = at
  }

  if copied == 0 { return none }
  decoded.extend(value[copied..])
  decoded
}

// Reads LABEL?FORM?PAYLOAD?= and returns the payload's bytes, and what follows the word.
fn read_word(text: [u8]) -> (List<u8>, [u8])? {
  (form, after_form) = try read_head(text)
  (payload, some(after_payload)) = after_form.cut('?') else return none
  rest = try after_payload.strip_prefix("=")
  match form {
    :b => (decode_payload(:base64, payload), rest)
    :q => (decode_payload(:quoted_printable, payload.replace("_", "=20")), rest)
  }
}

pub type Form = b | q

// Reads LABEL?FORM? and returns what follows it.
pub fn read_head(text: [u8]) -> (Form, [u8])? {
  (_, some(after_label)) = text.cut('?') else return none
  ([form], some(rest)) = after_label.cut('?') else return none
  match form {
    'b' | 'B' => (:b, rest)
    'q' | 'Q' => (:q, rest)
    else => none
  }
}

fn decode_payload(encoding: mime.Encoding, payload: [u8]) -> List<u8> {
  var decoder = mime.Decoder.new(encoding), bytes = List<u8>()
  decoder.push(payload, edit bytes)
  decoder.end_lossy(edit bytes)
  bytes
}
