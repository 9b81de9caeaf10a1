// Gives an end to each encoded word that lacks one, so that it can be read as far as it goes.
import ./encoded_words { Form, read_head }

// Where such a word stops, and whether it runs on into the next, can't be known.
type Guess =
  | lost_text  // It stops at the first space, and is apart from what follows.
  | lost_end   // It has lost just its ?=, so it may have spaces and go on in the next word.

// Returns a field's value with its words mended, once for each guess that differs, or nothing if no
// word is cut short.
pub fn mend(value: [u8]) -> List<List<u8>> {
  apart = mend_by(:lost_text, value) else return []
  var values: List<List<u8>> = [apart]
  if mend_by(:lost_end, value) is some(joined) { values.push_unique(joined) }
  values
}

const encoded_space = "=?us-ascii?q?_?="

fn mend_by(guess: Guess, value: [u8]) -> List<u8>? {
  var mended = List<u8>(), copied = 0, at = 0
  while value[at..].find_bytes("=?") is some(offset) {
    at += offset + 2
    (form, rest) = read_head(value[at..]) else continue
    at = value.size - rest.size
    mark = at + rest.find_or_end('?')
    if value[mark..].starts_with("?=") and not starts_word(value[mark + 1..]) {
      // This word is whole, but the next may have been cut before its payload, and so says nothing.
      at = mark + 2
      size = size_of_cut_head(value[at..]) else continue
      mended.extend(value[copied..at])
      at += size
    } else {
      end = if starts_word(value[mark - 1..]) { mark - 1 } else { mark }
      payload = payload_in(guess, form, value[at..end])
      mended.extend(value[copied..at])
      mended.extend(if form is :q { without_cut_escape(payload) } else { payload })
      mended.extend("?=")
      at += payload.size
      if value.get(at) == '?' { at += 1 }
    }

    if guess is :lost_text and at < value.size { mended.extend(encoded_space) }
    copied = at
  }

  if copied == 0 { return none }
  concat([mended, value[copied..]])
}

fn starts_word(text: [u8]) -> Bool {
  text.strip_prefix("=?") is some(rest) and read_head(rest) is not none
}

const spaces = ascii_set(" \t\r\n")

const head_bytes =
  ascii_set_where(c => c is 'a'..='z' | 'A'..='Z' | '0'..='9' | '-' | '_' | '*' | '?')

// Returns the size of the spaces and the part of =?LABEL?FORM? that `text` begins with, if it does.
fn size_of_cut_head(text: [u8]) -> Size? {
  start = text.skip(0, spaces)
  if text.get(start) != '=' or starts_word(text[start..]) { return none }
  end = if text.get(start + 1) == '?' { text.skip(start + 1, head_bytes) } else { start + 1 }
  if text.get(end) is some(byte) and not spaces.has(byte) { return none }
  end
}

const base64 = ascii_set_where(c => c is 'a'..='z' | 'A'..='Z' | '0'..='9' | '+' | '/' | '=')

// Returns the start of `text` that's taken for a word's payload. It takes in no plain ID or address
// after a space, which decoding could turn into another.
fn payload_in(guess: Guess, form: Form, text: [u8]) -> [u8] {
  var size = if form is :b { text.skip(0, base64) } else { size_to_space(text) }
  while guess is :lost_end {
    start = text.skip(size, spaces)
    piece = text[start..start + size_to_space(text[start..])]
    if start == size or piece.is_empty() or is_plain(form, piece) { break }
    size = start + piece.size
  }

  text[..size]
}

fn size_to_space(text: [u8]) -> Size { text.find_in(spaces) else text.size }

fn is_plain(form: Form, piece: [u8]) -> Bool {
  match form {
    :b => piece.skip(0, base64) < piece.size
    :q => piece.has('<') or piece.has('>') or (piece.has('@') and not piece.has('='))
  }
}

// What's left of an escape such as =3E would become part of the ID before it.
fn without_cut_escape(payload: [u8]) -> [u8] {
  (before, digits) = payload.cut_last('=')
  if digits is some([] | [_]) { before } else { payload }
}
