// The comments in a header field, which are in parentheses and may nest.

// Returns a field's value with a space in place of each comment. One that's never closed may have
// been meant as text, so only its parenthesis goes.
pub fn remove(value: [u8]) -> List<u8> {
  var kept = List<u8>(), starts = List<Size>(), is_escaped = false
  for byte in value {
    if byte == '(' and not is_escaped {
      kept.push(' ')
      starts.push(kept.size)
    } else if byte == ')' and not is_escaped and starts.pop() is some(start) {
      kept.truncate(start)
    } else {
      kept.push(byte)
    }

    is_escaped = byte == '\\' and not is_escaped and not starts.is_empty()
  }

  kept
}
