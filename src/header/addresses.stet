// Picks out the text in a header that person holds are matched against.
import extra/mime
import ./cut_words
import ./encoded_words
import ./lines { Value }

// Returns the fields in which an address counts, with a line for each way to read each.
pub fn text_to_search(fields: [mime.Field]) -> List<u8> {
  fields
    .filter(field => names_people(field.name.lower_ascii()))
    .map(field => Value.of(field))
    .flat_map(value => [value.whole()] + value.readings_if_stray())
    .flat_map(value => readings(value))
    .join("\n")
}

// The plain text is read by itself too, so that nothing that's encoded beside an address can hide
// it. No reading has a run of words half decoded, since part of an address could pass for another.
fn readings(value: [u8]) -> List<List<u8>> {
  plain = encoded_words.remove(value) else copy value
  var texts = decodings(value) + cut_words.mend(value).flat_map(mended => decodings(mended))
  if plain.utf8() is none { texts.push(mime.decode_header_text(plain).into_bytes()) }
  texts.push(plain)
  texts
}

fn decodings(value: [u8]) -> List<List<u8>> {
  var texts = List<List<u8>>()
  if encoded_words.decode(value) is some(text) { texts.push(text) }
  if encoded_words.decode_by_label(value) is some(text) { texts.push(text) }
  texts
}

fn names_people(field: Str) -> Bool {
  field == "delivered-to"
    or field.trim_prefix("resent-") is "from" | "sender" | "reply-to" | "to" | "cc" | "bcc"
}
