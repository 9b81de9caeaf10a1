// Finds the IDs that lack one or both of their angle brackets, which mime passes over. A mailer may
// cut a long field short and then add to it, or copy an ID that never had brackets.
import ./comments

const separators = ascii_set(" \t,;")
const brackets = ascii_set("<>")

pub fn find(value: [u8]) -> List<Text> {
  text = comments.remove(value).utf8_lossy()
  rest = without_whole_ids(text).replace(">", "> ")
  words = rest.split_in(separators).filter(word => not word.is_empty())

  // In a phrase such as `<a@x>; from ann@x on Monday`, a word with no bracket is an address.
  is_phrase = text.has('<') and words.any(word => not has_bracket(word) and not is_like_id(word))
  words.filter_map(word => {
    id = word.trim_chars(brackets)
    if is_like_id(id) and (has_bracket(word) or not is_phrase) { some(copy id) } else { none }
  })
}

// Leaves out each pair of brackets that has just one ID in it, and puts a space before the others.
fn without_whole_ids(text: Str) -> Text {
  (before, some(bracketed)) = text.cut('<') else return text
  var rest = copy before
  for piece in bracketed.split('<') {
    match piece.cut('>') {
      (inside, some(after)) if inside.count("@") <= 1 => rest.add(" {after}")
      else => rest.add(" <{piece}")
    }
  }

  rest
}

fn has_bracket(word: Str) -> Bool { word.starts_with("<") or word.ends_with(">") }

// Unrelated threads may have a piece such as `@mail.example` in common, or a quoted address.
fn is_like_id(word: Str) -> Bool {
  (left, some(right)) = word.cut('@') else return false
  not left.is_empty() and not right.is_empty() and not word.ends_with("\"")
}
