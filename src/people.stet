// Holds on a person's mail, and which messages they match.
import json { Json }
import time { Date }

pub data PersonHold {
  spelling: Text,  // the address as the policy has it
  address: Text,   // in lower case, and beginning with @ if it's a whole domain
  from: Date? = none,
  to: Date? = none,
}

pub PersonHold is Shown {
  fn text(self) -> Text {
    @spelling + (@from.map(day => " from {day}") else "") + (@to.map(day => " to {day}") else "")
  }
}

// The earliest and latest of a message's readable dates, in seconds since 1970.
pub data Dates { earliest: Int, latest: Int }

// As much of a matching message as it takes to match it again. It has just the addresses that a
// hold matched, in lower case.
pub data Match { id: Text, addresses: List<Text>, dates: Dates? }

pub Match is Json

// How a run knows of a match, which decides the holds that it counts for.
pub type Origin =
  // This run read the message and tried each hold on it, so the match has every address that they
  // name. It counts for just the holds that name one.
  | fresh
  // An earlier run saved it, perhaps under other holds, and the message may have gone. It has only
  // as much of an address as those holds needed, and one on brien@ matches o'brien@ too. So it also
  // counts for each hold that could have matched the same text.
  | remembered

// It has one @, and then a domain. Anything more, as in <ann@client.example>, would match only some
// of that person's mail.
pub fn is_address(word: Str) -> Bool {
  (_, some(domain)) = word.cut('@') else return false
  if domain.is_empty() or domain.has('@') { return false }
  (domain.starts_with("[") and domain.ends_with("]"))
    or domain.bytes.all(byte => extends_address(byte) or byte >= 0x80)
}

// Returns what the holds match in a message, or none if they don't. `fields` is the text in which
// an address counts.
pub fn find_match(holds: [PersonHold], id: Str, fields: [u8], dates: Dates?) -> Match? {
  claim if result is some(found) { found.id == id and found.dates == dates }

  text = fields.lower_ascii()
  var addresses = Set<Text>()
  for hold in holds {
    if hold.includes(dates) { addresses.extend(hold.addresses_in(text)) }
  }

  if addresses.is_empty() { return none }
  Match { id, addresses: addresses.keys().sorted(), dates }
}

pub fn PersonHold.covers(self, found: Match, origin: Origin) -> Bool {
  claim result == counts_for(self, found, origin)

  found.addresses.any(address => @names(address) or (origin is :remembered and @may_name(address)))
    and @includes(found.dates)
}

spec fn counts_for(hold: PersonHold, found: Match, origin: Origin) -> Bool {
  is_named = any address in found.addresses { hold.names(address) }
  may_be_named = any address in found.addresses { hold.may_name(address) }
  hold.includes(found.dates) and match origin {
    :fresh => is_named
    :remembered => is_named or may_be_named
  }
}

// The two addresses could both stand whole around one @.
fn PersonHold.may_name(self, address: Str) -> Bool {
  (name, some(domain)) = @address.cut('@') else return false
  (other_name, some(other_domain)) = address.cut('@') else return false
  (@is_domain() or ends_whole(name, other_name) or ends_whole(other_name, name))
    and (begins_whole(domain, other_domain) or begins_whole(other_domain, domain))
}

fn ends_whole(text: [u8], end: [u8]) -> Bool {
  text.strip_suffix(end) is some(rest) and not (rest.last() is some(byte) and extends_address(byte))
}

fn begins_whole(text: [u8], start: [u8]) -> Bool {
  text.strip_prefix(start) is some(rest)
    and not (rest.first() is some(byte) and extends_address(byte))
}

fn PersonHold.is_domain(self) -> Bool { @address.starts_with("@") }

fn PersonHold.names(self, address: Str) -> Bool {
  if @is_domain() { address.ends_with(@address) } else { address == @address }
}

// The range opens as its first day begins in UTC+14, and closes as its last day ends in UTC-12.
fn PersonHold.includes(self, dates: Dates?) -> Bool {
  claim result == (dates is not some(span) or is_within_days(span, @from, @to))

  some(span) = dates else return true
  is_before = @from is some(day) and span.latest < (day.start_of_day() - 14h).seconds()
  is_after = @to is some(day) and span.earliest >= (day.start_of_day() + 24h + 12h).seconds()
  not is_before and not is_after
}

// The latest date isn't before the first day in UTC+14, nor the earliest after the last in UTC-12.
spec fn is_within_days(span: Dates, from: Date?, to: Date?) -> Bool {
  (if from is some(day) {
    (span.latest + 14 * 3600).floor_div(86_400) >= day.day_number()
  })
    and (if to is some(day) {
      (span.earliest - 12 * 3600).floor_div(86_400) <= day.day_number()
    })
}

// A hold still covers all that it did once its dates are widened.
pub proof fn widening_releases_nothing(
  narrow: PersonHold,
  wide: PersonHold,
  found: Match,
  origin: Origin,
) {
  require wide.address == narrow.address
  require if wide.from is some(day) {
    narrow.from is some(was) and day.day_number() <= was.day_number()
  }

  require if wide.to is some(day) {
    narrow.to is some(was) and day.day_number() >= was.day_number()
  }

  claim if narrow.covers(found, origin) { wide.covers(found, origin) }
}

// Returns each address in `text` that stands whole and that this hold names.
fn PersonHold.addresses_in(self, text: [u8]) -> List<Text> {
  var found = List<Text>(), next = 0
  while next < text.size and text[next..].find_bytes(@address) is some(offset) {
    at = next + offset
    end = at + @address.size
    next = at + 1
    if text.get(end) is some(byte) and extends_address(byte) { continue }

    if @is_domain() {
      found.push(name_at_end(text[..at]).utf8_lossy() + @address)
    } else if run_at_end(text[..at], extends_address).is_empty() {
      found.push(@address)
    }
  }

  found
}

// Returns an address's name, from the text before its @. The more of it that's remembered, the
// fewer people it can be taken for. But it takes in no opening quote, and no domain of another
// address.
fn name_at_end(text: [u8]) -> [u8] {
  name = run_at_end(text, byte => byte >= 0x80 or extends_address(byte) or name_marks.has(byte))
  if text[..text.size - name.size].ends_with("@") { return run_at_end(text, extends_address) }
  name.trim_start_chars("'")
}

// The other punctuation that a name may have without being quoted (RFC 5322).
const name_marks = ascii_set("!#$%&'*/=?^`\{|}~")

fn run_at_end(text: [u8], belongs: fn(u8) -> Bool) -> [u8] {
  text[(text.find_last_where(byte => not belongs(byte)) else -1) + 1..]
}

// An address doesn't stand whole if one of these touches it.
fn extends_address(byte: u8) -> Bool {
  byte.is_letter() or byte.is_digit() or byte is '.' | '_' | '+' | '-'
}
