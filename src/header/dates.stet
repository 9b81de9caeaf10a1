// Reads the dates in a header's Date and Received fields.
import zone
import extra/mime
import ./comments
import ./lines { Value }

// The sender chooses Date, so it alone could make new mail look old. Each server that handled the
// message put its own date at the end of a Received field.
pub fn readable_in(fields: [mime.Field]) -> List<Moment> {
  var dates = List<Moment>()
  for field in fields {
    if field.name.equals_no_case_ascii("date") { dates += dates_in(Value.of(field), parse_date) }
    if field.name.equals_no_case_ascii("received") {
      dates += dates_in(Value.of(field), received_date)
    }
  }

  dates
}

data WrittenDate { moment: Moment, has_zone: Bool }

// A date has fewer words than this, so it can't fill more lines, unless they're comments. Looking
// no further back from each line keeps a field with very many from taking quadratic time.
const most_lines_in_date = 16

// Returns each date that ends where a loose line begins, or where the field ends. One with no
// zone gives way to the next, unless that stands by itself in the lines after it.
fn dates_in(value: Value, read: fn([u8]) -> WrittenDate?) -> List<Moment> {
  unfolded = value.parts()
  parts = unfolded.map(part => part[..])
  var dates = List<Moment>(), unfinished_at: Size? = none
  for end in 1..=parts.size {
    start = if end == parts.size { 0 } else { max(end - most_lines_in_date, 0) }
    date = read(parts[start..end].join(" ")) else continue
    if unfinished_at is some(at) and read(parts[at..end].join(" ")) is none { _ = dates.pop() }
    dates.push(date.moment)
    unfinished_at = if date.has_zone { none } else { some(end) }
  }

  if value.resumed() is some(text) and read(text) is some(date) { dates.push(date.moment) }

  dates
}

// The date follows the last semicolon outside a comment, unless stray parentheses enclose it.
fn received_date(value: [u8]) -> WrittenDate? {
  date_at_end(comments.remove(value)) else date_at_end(value)
}

fn date_at_end(value: [u8]) -> WrittenDate? { parse_date(try value.cut_last(';').1) }

// A date with a fraction of a second counts as the next whole second.
fn parse_date(value: [u8]) -> WrittenDate? {
  if parse_whole_date(value) is some(date) { return date }
  date = try parse_whole_date(without_fractions(value))
  WrittenDate { ..date, moment: date.moment + 1s }
}

// A date counts as the latest that it could be. So one whose zone is missing or unknown is taken in
// UTC-12, and one with no time at the end of its day.
fn parse_whole_date(value: [u8]) -> WrittenDate? {
  parsed = try zone.parse_email_date(value.utf8_lossy().trim())
  if parsed.moment() is some(moment) { return WrittenDate { moment, has_zone: true } }
  local = parsed.local_time()
  has_time = comments.remove(value).has(':')
  moment = local.date.at(local.time) + 12h + if has_time { 0s } else { 24h - 1s }
  WrittenDate { moment, has_zone: false }
}

const decimal = ascii_set("0123456789")

// Turns each time such as 10:00:00.123 or 10:00:00,123 into 10:00:00.
fn without_fractions(value: [u8]) -> List<u8> {
  var pieces = List<List<u8>>(), follows_minutes = false
  for piece in value.split(':') {
    number_end = piece.skip(0, decimal)
    has_fraction = follows_minutes and piece[number_end..] is ['.' | ',', '0'..='9', ..]
    rest = if has_fraction { piece.skip(number_end + 1, decimal) } else { number_end }
    follows_minutes = not pieces.is_empty() and number_end == piece.size
    pieces.push(concat([piece[..number_end], piece[rest..]]))
  }

  pieces.join(":")
}
