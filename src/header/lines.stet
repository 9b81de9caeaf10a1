// Turns a header's lines into fields, however oddly those lines end or wrap.
//
// A *loose* line is one that isn't indented and isn't a field either. It may be the rest of the
// field above it, or may be stray, so a field that has one can be read in several ways.
import extra/mime

// Mail programs differ on whether a bare carriage return ends a line. A header that has one is read
// both ways, so that neither way can hide a field.
pub fn read_fields(message: [u8]) -> mime.Headers {
  var header = indent_loose_lines(message)
  lines = message.replace("\r\n", "\n")
  if lines.has('\r') { header.append(indent_loose_lines(lines.replace("\r", "\n"))) }
  mime.Headers.parse(header)
}

// mime may take a loose line for the start of the body, which would hide the links after it. So
// it's given a tab, which makes it continue the field above. A line that was already indented is
// given a space, so that only the loose ones begin with a tab when `Value.of` looks for them.
fn indent_loose_lines(message: [u8]) -> List<u8> {
  var header = List<u8>()
  for line in (message.strip_prefix("\u{feff}") else message).split('\n') {
    if ends_header(line) { break }
    if not starts_field(line) {
      if header.is_empty() { continue }
      header.push(if line is [' ' | '\t', ..] { ' ' } else { '\t' })
    }

    header.extend(line)
    header.push('\n')
  }

  header
}

// `line` doesn't include its line feed.
pub fn ends_header(line: [u8]) -> Bool { line.is_empty() or line == "\r".bytes }

// mime allows no other white space before a field's colon.
const blanks = ascii_set(" \t")

fn starts_field(line: [u8]) -> Bool {
  if line.starts_with("<") { return false }  // It's a wrapped ID, which may have a colon.
  (before_colon, some(_)) = line.cut(':') else return false
  name = before_colon.trim_end_chars(blanks)
  not name.is_empty() and name.all(byte => byte is '!'..='~')
}

// A field's value, divided at its loose lines.
pub type Value {
  field: mime.Field,
  start: [u8],              // all that's above the first loose line
  loose_parts: List<[u8]>,  // each loose line, with the indented lines below it
}

// `field` has to have come from `read_fields`.
pub fn Value.of(field: mime.Field) -> Value {
  loose_break = "\n\t"
  (start, rest) = field.value.cut_bytes(loose_break)
  some(loose) = rest else return Value { field, start, loose_parts: [] }
  Value { field, start, loose_parts: loose.split_bytes(loose_break).list() }
}

// Returns the value if its loose lines all belong to it.
pub fn Value.whole(self) -> List<u8> { @field.unfolded_value() }

// Returns the same in parts, with a new one at each loose line.
pub fn Value.parts(self) -> List<List<u8>> {
  [@unfold(@start)] + @loose_parts.map(part => @unfold(part))
}

// Returns what the value could be if its loose lines are all stray, or nothing if it has none. It
// either ends at the first, or resumes after each.
pub fn Value.readings_if_stray(self) -> List<List<u8>> {
  if @loose_parts.is_empty() { return [] }
  var readings: List<List<u8>> = [@unfold(@start)]
  if @resumed() is some(value) { readings.push(value) }
  readings
}

// Returns the value if it skips each loose line, and resumes in the indented lines below. That's
// none if there are no such lines.
pub fn Value.resumed(self) -> List<u8>? {
  if not @loose_parts.any(part => part.contains("\n ")) { return none }
  indented = @loose_parts.map(part => part[part.find_or_end('\n')..])
  @unfold(concat([@start, indented.join("")]))
}

fn Value.unfold(self, lines: [u8]) -> List<u8> {
  mime.Field { ..@field, value: lines }.unfolded_value()
}
