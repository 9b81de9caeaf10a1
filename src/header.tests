import time
import ./header/lines { ends_header }
import ./helpers { Styles, spell }

fn parsed(message: Str) -> Header { parse(message, "file") }

fn date_in(message: Str) -> Text { time.format(parsed(message).date else return "none") }

test "every ID in the header is found, and none in the body" {
  line_end = each("\n", "\r\n")
  message = """
    message-id: <c@x>
    References: <a@x>
    \t<b@x> (a comment <no@x>)
    In-Reply-To: Ann's message <b@x>
    IN-REPLY-TO: <d@x>
    Message-ID: <e@x>

    References: <quoted@x>
    """
  expect parsed(message.replace("\n", line_end))
    == Header { id: "c@x", links: ["e@x", "a@x", "b@x", "d@x"] }
}

test "a malformed header doesn't hide a link" {
  message = each(
    "From ann@x Mon Jan  1 00:00:00 2020\nMessage-ID: <b@x>\nReferences: <a@x>\n\n",
    "\u{feff}Message-ID: <b@x>\nReferences: <a@x>",
    "stray\nMessage-ID: <b@x>\nReferences: <a@x>\n\n",
    "Subject: a long\nsubject\nMessage-ID: <b@x>\nReferences:\n<a@x>\n\n",
    "Subject: x\nstray\u{c}:\nMessage-ID: <b@x>\nReferences: <a@x>",
    "Subject: x\n \nMessage-ID : <b@x>\nReferences: <a@x>\n\n",
    "Message-ID: b@x\nIn-Reply-To: a@x\n\n",
    "Message-ID: <b@x\nIn-Reply-To: (from Ann <a@x>\n\n",
    "Message-ID: <b@x>\nReferences: <> <a@\n x>\n\n",
  )
  expect parsed(message) == Header { id: "b@x", links: ["a@x"] }
}

test "a bare carriage return hides no field, and adds none from the body" {
  message = each(
    "Subject: x\rMessage-ID: <b@x>\rReferences: <a@x>\r\rReferences: <quoted@x>\r",
    "Subject: x\r\ry\nMessage-ID: <b@x>\nReferences: <a@x>\n\n",
    "Subject: x\r\r\nMessage-ID: <b@x>\r\r\nReferences: <a@x>\r\r\n",
  )
  expect parsed(message) == Header { id: "b@x", links: ["a@x"] }
}

test "a message with no ID of its own goes by the fallback" {
  expect parsed(each("", "Subject: x\n\n", "Message-ID: <>\n\n")) == Header { id: "file" }
  expect parsed("In-Reply-To: <a@x>\n\n") == Header { id: "file", links: ["a@x"] }
}

fn links_in(references: Str) -> List<Text> { parsed("References: {references}\n").links.sorted() }

test links_in {
  // A damaged ID counts, but an address or a piece that unrelated threads may share doesn't.
  "<a@x> <b@x"                                      => ["a@x", "b@x"]
  "<a@x> b@x <cut-sho"                              => ["a@x", "b@x"]
  "<a@x> and <b@x from ann@x"                       => ["a@x", "b@x"]
  "<a@x>; from ann@x on Monday"                     => ["a@x"]
  "<a@x> (ann@x)"                                   => ["a@x"]
  `"ann@x" <a@x>`                                   => ["a@x"]
  "<a@x> @x> <b@"                                   => ["a@x"]
  "<a\n b@x>"                                       => ["ab@x"]
  "<a\nb@x>"                                        => ["ab@x"]
  "=?utf-8?q?=3Ca=40x?=\n=?utf-8?q?y=3E?="          => ["a@xy"]
  // An encoded field reads as the same field would if it were plain.
  "=?utf-8?q?a=40x?="                               => ["a@x"]
  "=?utf-8?q?=3Ca=40x=3E_=28from_=3Cno=40x=3E=29?=" => ["a@x"]
  "<a@x> (from =?utf-8?q?=3Cno=40x=3E?=)"           => ["a@x"]
  "=?utf-8?q?b=40x?= <a@x>"                         => ["a@x", "b@x"]
  "=?utf-8?q?from_ann=40x?= <a@x>"                  => ["a@x"]
  "=?utf-8?q?J=C3=BCrgen?= wrote"                   => []
  "=?utf-8?q?your_message?="                        => []
  "=?utf-8?q?=3Ca=0D=0A_=40x=3E?="                  => ["a@x"]
  "=?utf-8?q?=3Ca?= =?utf-8?q?@x=3E?="              => ["a@x"]
  "=?utf-8?b?PGFAeD4?="                             => ["a@x"]
  // What counts as written still does.
  "=?utf-8?q?=3Ca=40x=3E?= b@x"                     => ["a@x", "b@x"]
  "=?utf-8?q?=28?= <a@x> =?utf-8?q?=29?= <b@x>"     => ["a@x", "b@x"]
  "=?utf-8?q?oops <a_b@x> ?="                       => ["a_b@x", "ab@x"]
  "=?utf-8?q?<a_b@x>?="                             => ["a_b@x", "ab@x"]
  // A word that lacks its end is read as far as it goes, and alters no plain ID after it.
  "<a@x> =?utf-8?q?=3Cb=40x=3"                      => ["a@x", "b@x"]
  "=?utf-8?q?=3Ca=40x=3E\n =3Cb=40x=3E"             => ["a@x", "b@x"]
  "=?utf-8?b?PGFAeD4gPG\n JAeD4"                    => ["a@x", "b@x"]
  "<c@x> =?utf-8?q?=3Ca=40 =?utf-8?q?x=3E?="        => ["a@x", "c@x"]
  "=?utf-8?q?=3Ca=40x=3E <b_c=3D@x> d_e@x"          => ["a@x", "b_c=3D@x", "d_e@x"]
  "=?utf-8?b?PGFAeD4 (from <no@x>) <b@x>"           => ["a@x", "b@x"]
  "<a@x> =?iso-8859-1?q?=3C=FC=40x=3E"              => ["a@x", "ü@x", "\u{fffd}@x"]
  // Beyond ASCII, both the characters and the bytes count.
  "=?utf-8?q?=3C=C3?= =?utf-8?q?=BC=40x=3E?="       => ["ü@x"]
  "=?iso-8859-1?q?=3C=FC=40x=3E?="                  => ["ü@x", "\u{fffd}@x"]
  "=?utf-8?q?=3Ca?= =?euc-tw?q?=40x=3E?= ü =?euc-tw?q?=3Cb?= =?utf-8?q?=40x=3E?=" => ["a@x", "b@x"]
}

test "a plain ID that looks like an encoded word is still the message's own" {
  expect parsed("Message-ID: <=?utf-8?q?a?=@x>\n")
    == Header { id: "=?utf-8?q?a?=@x", links: ["a@x"] }
}

test "a message whose own ID is cut short goes by what that decodes to, and links it as written" {
  expect parsed("Message-ID: =?utf-8?q?=3Ca=40x=3E\n")
    == Header { id: "a@x", links: ["=?utf-8?q?=3Ca=40x=3E"] }
}

fn own_id(value: Str) -> Text { parsed("Message-ID: {value}\n").id }

// Of several IDs, it's the one that the field begins with, however each is written.
test own_id {
  "<a@x> =?utf-8?q?=3Cb=40x=3E?="     => "a@x"
  "<a@x> =?utf-8?q?=3Cb=40x=3E"       => "a@x"
  "=?utf-8?q?=3Ca=40x=3E?= <b@x>"     => "a@x"
  "=?utf-8?q?=3Ca=40x=3E <b@x>"       => "a@x"
  "(c) =?utf-8?q?=3Ca=40x=3E?= <b@x>" => "a@x"
  "a=?utf-8?q?b@x"                    => "a=?utf-8?q?b@x"
}

test date_in {
  "Date: Tue, 7 Jan 2020 10:00:00 +0100\n"             => "2020-01-07T09:00:00.000Z"
  "Date: Tue, 7 Jan 2020 10:00:00\n"                   => "2020-01-07T22:00:00.000Z"
  "Date: Tue, 7 Jan 2020 10:00:00 IST\n"               => "2020-01-07T22:00:00.000Z"
  "Received: by a; b;\n 7 Jan 2020 10:00 GMT\nDate: 1 Jan 1970 00:00 GMT\n" => "2020-01-07T10:00:00.000Z"
  "Received: by a; 7 Jan 2020 10:00 GMT\nDate: 1 Jan 2099 00:00 GMT\n" => "2099-01-01T00:00:00.000Z"
  "Received: by a; 7 Jan 2020 10:00 GMT\nDate: soon\n" => "2020-01-07T10:00:00.000Z"
  "Received: from (a by b; 7 Jan 2020 10:00 +0000 )\n" => "2020-01-07T10:00:00.000Z"
  "Date: 7 Jan 2020 (at 10:00)\n"                      => "2020-01-08T11:59:59.000Z"
  "Date: 7 Jan 2020 10:00:00.000 (EST)\n"              => "2020-01-07T15:00:01.000Z"
  "Date: 7 Jan 2020 (09:00:00.1) 10:00:00.2 +05:30\n"  => "2020-01-07T04:30:01.000Z"
  "Date: 7 Jan 2020 10:00:00 GMT (09:00:00.1)\n"       => "2020-01-07T10:00:00.000Z"
  "Date: Tue Jan 7 10:00:00,2020\n"                    => "2020-01-07T22:00:00.000Z"
  "Date: 7 Jan 2020 10:00.5 GMT\n"                     => "none"
  "Date: 7 Jan 2020 +0100\n"                           => "none"
  "Date: 31 Feb 2020 10:00 GMT\n"                      => "none"
  "Subject: x\n\nDate: 7 Jan 2020 10:00 GMT\n"         => "none"
}

table Comment | text: Str {
  nothing     | ""
  plain       | "(UTC)"
  semicolon   | "(queued; no delay)"
  nested      | "(a (b; c); d)"
  escaped     | `(a\); b)`
  dated       | "(first tried; 1 Jan 2015 10:00 GMT)"
  folded      | "(a;\n b)"
}

test "no comment changes a message's date" (drawn: [Comment; 5]) {
  (a, b, c, d, e) = (drawn[0].text, drawn[1].text, drawn[2].text, drawn[3].text, drawn[4].text)
  date = "{c} Tue, 7 Jan 2020 {d} 10:00:00 +0100 {e}"
  field = each("Date: {date}", "Received: from a {a} by b {b}; {date}")
  expect date_in("Date: 1 Jan 1970 00:00 GMT\n{field}\n") == "2020-01-07T09:00:00.000Z"
}

// When a message was really sent, by its sender's clock on 7 January 2020.
type SecondOfDay = Int where 0 <= it < 86_400
type Microsecond = Int where 0 <= it < 1_000_000
type ZoneHours = Int where -12 <= it <= 14
data Sending { second: SecondOfDay, microsecond: Microsecond, zone: ZoneHours }

fn Sending.moment(self) -> Moment { seventh_at(1s * @second + 1us * @microsecond - 1h * @zone) }

fn seventh_at(utc: Duration) -> Moment {
  time.Date { year: 2020, month: 1, day: 7 }.start_of_day() + utc
}

// How much of that a mail program writes down.
type Digits = Int where 1 <= it <= 12
type Precision = day | second | fraction(Digits, Mark)

table Mark | text: Str {
  point    | "."
  comma    | ","
}

table Layout | before_time: Str  | after_time: Str {
  standard   | "Tue, 7 Jan 2020" | ""
  dashes     | "07-Jan-2020"     | ""
  english    | "Jan. 7th, 2020"  | ""
  asctime    | "Tue Jan 7"       | "2020"
}

fn Sending.time(self, precision: Precision) -> Text {
  whole = [@second / 3600, @second / 60 % 60, @second % 60].map(part => part.zero_pad(2)).join(":")
  match precision {
    :day => ""
    :second => whole
    :fraction(digits, mark) => whole + mark.text + "{@microsecond.zero_pad(6)}000000"[..digits]
  }
}

test "however a date is cut short, it's never read as before the second of sending" (
  sending: Sending,
  precision: Precision,
  layout: Layout,
  names_zone: Bool,
  comment: Comment,
) {
  has_zone = names_zone and precision is not :day
  zone = "{if sending.zone < 0 { "-" } else { "+" }}{sending.zone.abs().zero_pad(2)}00"
  date = "{layout.before_time} {sending.time(precision)} {layout.after_time} "
    + (if has_zone { "{zone} {comment.text}" } else { "" })
  field = each("Date: {date}", "Received: by mx ([::1]:25.1); {date}")
  counted = parsed("Date: 1 Jan 1970 00:00 GMT\n{field}\n").date else panic("no date was read")
  expect counted > sending.moment() - 1s

  // Nor is it kept for longer than it has to be.
  second = match precision {
    :day => 86_399
    :second => sending.second
    :fraction(_, _) => sending.second + 1
  }

  expect counted == seventh_at(1s * second - 1h * if has_zone { sending.zone } else { -12 })
}

test "no junk between two fields hides the second" (junk: List<u8>) {
  lines = junk.split('\n').filter(line => not ends_header(line)).map(line => concat([line, "\n"]))
  header = parse(concat(["Message-ID: <b@x>\n", lines.join(""), "References: <a@x>\n\n"]), "file")
  expect header.id == "b@x" and header.links.has("a@x")
}

table SampleId | text: Str {
  short        | "a@x"
  other        | "b@x.example"
  punctuated   | "CAB=3Dc_d+e/f?g$%@mail.example"
  with_colons  | "urn:1@[IPv6:::1]"
  long         | "AM0PR07MB4099C1D2E3F4A5B6C7D8E9F0A1B2C3D4E@AM0PR07MB4099.eurprd07.prod.outlook.com"
}

// What may come before an ID, and names no message.
table Clutter     | text: Str {
  nothing         | ""
  comment         | "(a comment)"
  name            | "=?utf-8?q?J=C3=BCrgen?="
  encoded_comment | "=?utf-8?b?KHNhbGVzKQ==?="
  open_comment    | "=?utf-8?q?=28sales?="
  open_bracket    | "=?utf-8?q?=3C?="
  open_quote      | "=?utf-8?q?=22?="
  bad_base64      | "=?utf-8?b?!!!?="
  bad_escape      | "=?utf-8?q?=3?="
  bad_form        | "=?utf-8?x?a?="
  unfinished      | "=?utf-8?q?=3"
  just_a_start    | "=?"
}

data Stretch { clutter: Clutter, ids: [SampleId?; 2], styles: Styles? }

// An encoded word can have angle brackets of its own, and what's between them also counts as
// written.
fn is_written_in(message: Str, id: Str) -> Bool { message.contains("<{id}>") }

test "a field names just its IDs, however they are spelled" (stretches: [Stretch; 3]) {
  var message = "Message-ID: <own@x>\n{each("References", "In-Reply-To")}:", named = Set<Text>()
  for stretch in stretches {
    ids = stretch.ids.filter_map(id => id).map(id => copy id.text)
    written = spell(ids.map(id => "<{id}>").join(" "), stretch.styles)
    message.add(" {stretch.clutter.text} {written}")
    named.extend(ids)
  }

  if named.is_empty() { return }  // Then a lone word may be an ID that lacks its brackets.
  header = parsed(message)
  expect header.id == "own@x"
  expect Set.of(header.links).has_all(named)
  expect header.links.all(id => named.has(id) or is_written_in(message, id))
}

// How an ID may be written, by a mailer that cuts fields short or leaves out brackets.
table Wrapping | open: Str | close: Str {
  whole        | "<"       | ">"
  unclosed     | "<"       | ""
  unopened     | ""        | ">"
  bare         | ""        | ""
  after_paren  | "(<"      | ">"
}

table Separator | text: Str {
  space         | " "
  fold          | "\n\t"
  comma         | ","
  semicolon     | "; "
  comment       | " (from Ann <ann@x> or (else) bob@x) "
}

data Mention { id: SampleId, wrapping: Wrapping, separator: Separator }

test "a list names all its IDs, however each is damaged" (mentions: [Mention; 4], styles: Styles?) {
  list = mentions.map(it => it.wrapping.open + it.id.text + it.wrapping.close + it.separator.text)
  field = each("References", "In-Reply-To", "Message-ID")
  header = parsed("Message-ID: <own@x>\n{field}: {spell(list.join(""), styles)}\n\n")
  expect header.id == "own@x"
  for mention in mentions { expect header.links.has(mention.id.text) }
}

table LineEnd | text: Str {
  lf          | "\n"
  crlf        | "\r\n"
  cr          | "\r"
}

test "a header says the same however its lines end and wrap" (
  ends: [LineEnd; 6],
  ids: [SampleId; 3],
) {
  lines = [
    "Subject: Re",
    "Message-ID: <own@x>",
    "References: <{ids[0].text}>",
    "{each("", " ")}<{ids[1].text}>",
    "In-Reply-To: <{ids[2].text}>",
    "Date: 7 Jan 2020 10:00 GMT",
  ]
  var message = ""
  for at, line in lines { message.add(line + ends[at].text) }

  header = parsed(message)
  expect header.id == "own@x" and header.date == time.parse("2020-01-07T10:00:00Z")
  expect Set.of(header.links).has_all(Set.of(ids.map(id => copy id.text)))
}

test "a message goes by its own ID, however it is spelled" (id: SampleId, styles: Styles?) {
  expect parsed("Message-ID: {spell("<{id.text}>", styles)}\n\n").id == id.text
}

test "no encoded text hides a plain ID" (junk: Text, styles: Styles) {
  links = links_in("<a@x> {spell(junk, styles)} <b@x>")
  expect links.has("a@x") and links.has("b@x")
}

test "no byte in or beside a field's name hides the fields after it" {
  (before, after) = each(("", "a:"), ("a", "b:"), ("a", ":"), ("a", " :"), ("a ", ":"), ("a:", ""))
  for byte in 0..256 {
    if byte == 10 { continue }  // A line feed could end the header.
    message = concat(["Subject: x\n", before, [u8(byte)], after, "\nReferences: <a@x>\n\n"])
    expect (byte, parse(message, "file").links) == (byte, ["a@x"])
  }
}

fn match_for(address: Str, message: [u8]) -> Match? {
  parse(message, "file", [PersonHold { spelling: address, address }]).matched
}

fn names_ann(message: Str) -> Bool { match_for("ann@c.example", message) is not none }

test "an address counts in each field that names people" {
  name = each("From", "SENDER", "reply-to", "To", "Cc", "Bcc")
  field = each(copy name, "Resent-{name}", "Delivered-To")
  value =
    each(" ann@c.example", "ann@c.example", " b@x,\r\n\tANN@c.example", " b@x (ann@c.example)")
  expect names_ann("{field}: b@x\nSubject: x\n{field}{each("", " ")}:{value}\n\n")
}

test names_ann {
  "Subject: x\rTo: ann@c.example\n"                                   => true
  "To: b@x,\nann@c.example\n"                                         => true
  "To: =?utf-8?q?Ann?=ann@c.example\n"                                => true
  "To: =?utf-8?b?broken <ann@c.example>\n"                            => true
  "To: =?utf-8?q?jo?= =?utf-8?q?ann=40c.example?=\n"                  => false
  "To: =?utf-8?b?QW5u <ann@c.example> ?=\n"                           => true
  "To: =?utf-8?B?ann@c.example?=\n"                                   => true
  "To: =?utf-16be?b?AGEAbgBu?= =?x-made-up?q?=40c.example?=\n"        => true
  "To: =?utf-8?q?jo?= =?utf-8?q?ann@c.example?=\n"                    => false
  "To: =?x-made-up?b?am8=?= =?utf-8?q?ann@c?= =?utf-8?q?.example?=\n" => false
  "To: =?utf-8?q?ann@c.example=2Eorg?=\n"                             => false
  "To: =?utf-8?q?Ann ann@c=2Eexample\n"                               => true
  "To: =?utf-8?q?Smith, Ann =3Cann=40c.example=3E\n"                  => true
  "To: =?utf-8?b?YW5uQGMuZXhhbXBsZQ Bob <bob@x>\n"                    => true
  "To: =?utf-8?q?ann=40c =?utf-8?q?.example?=\n"                      => true
  "To: =?utf-8?q?jo?= =?utf-8?q?ann=40c.example\n"                    => false
  "To: =?utf-8?q?Jo jo_ann@c.example\n"                               => false
  "To: ann@c\nCc: .example\n"                                         => false
  "Subject: ann@c.example\nReturn-Path: <ann@c.example>\n"            => false
  "Message-ID: <ann@c.example>\nIn-Reply-To: <ann@c.example>\n"       => false
  "To: b@x\n\nTo: ann@c.example\n"                                    => false
}

test "an address counts however it's put in encoded words" (styles: Styles) {
  expect names_ann("From: {spell("Ann (ann@c.example) via List", styles)} <list@x>\n")
}

test "encoded words don't make part of an address pass for the whole" (styles: Styles) {
  expect not names_ann("To: {spell(each("joann@c.example", "ann@c.example.org"), styles)}\n")
}

test "an address beyond ASCII counts in another character set" {
  value = each(
    copy "jürgen@x".bytes,
    concat(["j", [0xfc], "rgen@x"]),
    copy "=?iso-8859-1?q?j=FCrgen=40x?=".bytes,
  )
  expect match_for("jürgen@x", concat(["To: ", value, "\n"])) is not none
}

test "a match has the message's ID, and its earliest and latest readable dates" {
  message = """
    Received: by c; 1 Jan 1970 00:00:30 +0000
    Received: by b; some time ago
    Received: by a; 1 Jan 1970 00:00:10 +0000
    Date: 1 Jan 1970 00:00:20 +0000
    Message-ID: <m@x>
    To: a@x, b@x
    """
  expect match_for("a@x", message)
    == Match { id: "m@x", addresses: ["a@x"], dates: Dates { earliest: 10, latest: 30 } }
  expect match_for("a@x", "To: a@x\n") == Match { id: "file", addresses: ["a@x"], dates: none }
}

// Unindented lines that aren't fields. None could be the rest of a date that lacks something.
table Stray  | text: Str {
  mbox       | ">From bob@x Tue Mar 31 22:00:00 2015"
  eight_bit  | "X-Größe: 1"
  words      | "the rest of a subject"
  bracketed  | "X-Größe: <1>"
  opening    | "sad (face"
  closing    | "happy face)"
  semicolon  | "one; two"
  other_date | "by mx; 1 Jan 2001 10:00 GMT"
  encoded    | "=?utf-8?q?Hello?="
}

// Fields that each say something, and that a careless reading of the next line could spoil.
table Fragile     | text: Str {
  sent            | "Date: Tue, 7 Jan 2020 10:00:00 +0100"
  folded_date     | "Date: Tue, 7 Jan 2020\n 10:00:00\n GMT"
  zone_in_comment | "Date: 7 Jan 2020 10:00:00 (EST)"
  no_zone         | "Received: by mx; 7 Jan 2020 10:00:00"
  received        | "Received: from a (b\n c) by mx;\n Wed, 8 Jan 2020 10:00:00 +0000 (UTC)"
  bare_id         | "References: <a@x>\n b@x"
  lone_word       | "In-Reply-To: 12345"
  open_comment    | "References: <c@x> (oops <d@x>"
  folded_id       | "References: <e\n @x>"
  encoded_id      | "References: =?utf-8?q?=3Cf?=\n =?utf-8?q?=40x=3E?="
  cut_word        | "References: =?utf-8?q?=3Ch=40x=3E_i=40x"
  own_id          | "Message-ID: g@x"
  encoded_address | "To: =?utf-8?q?bo?=\n =?utf-8?q?b=40c.example?="
}

// Returns all the IDs that a header has or names, the held addresses in it, and its dates.
fn contents_of(message: Str) -> (Set<Text>, Set<Text>, Dates?) {
  hold = PersonHold { spelling: "@c.example", address: "@c.example" }
  header = parse("Message-ID: <own@x>\nFrom: ann@c.example\n{message}", "file", [hold])
  found = header.matched else panic("Ann is in every header")
  (Set.of(header.links), Set.of(found.addresses), found.dates)
}

test "a header says all that it would without its stray lines" (
  fields: [Fragile; 2],
  strays: [[Stray?; 2]; 6],
  end: LineEnd,
) {
  clean = fields.map(field => field.text).join("\n")
  var littered = ""
  for at, line in clean.lines() {
    littered.add(line + end.text)
    for stray in strays[at].filter_map(stray => stray) { littered.add(stray.text + end.text) }
  }

  (ids, addresses, dates) = contents_of(clean)
  (littered_ids, littered_addresses, littered_dates) = contents_of(littered)
  expect littered_ids.has_all(ids) and littered_addresses.has_all(addresses)
  if dates is some(span) {
    expect littered_dates is some(wider)
      and wider.earliest <= span.earliest
      and wider.latest >= span.latest
  }
}

test "a date is the same however it's wrapped, and whatever lines follow" (
  is_wrapped: [Bool; 9],
  strays: List<Stray>,
) {
  // A line that began with the time would be a field of its own.
  date = each("Tue, 7 Jan 2020_10:00:00 +0100 (a; b)", "Jan 7, 2020 at_9:05 p.m.", "7 Jan 2020")
  field = each("Date: {date}", "Received: by mx; {date}")
  var wrapped = ""
  for at, word in field.words().list() {
    wrapped.add(word + if is_wrapped.get(at) == true { "\n" } else { " " })
  }

  lines = strays.filter(stray => stray is not :other_date).map(stray => "\n{stray.text}")
  expect contents_of((wrapped.trim() + lines.join("")).replace("_", " ")).2
    == contents_of(field.replace("_", " ")).2
}

test "a line that could alter a date with a zone doesn't displace it" {
  date = each("7 Jan 2020 10:00:00 GMT", "7 Jan 2020 05:00:00 (EST)")
  line = each("+0500", "-0500", "DST", "PM", "(JST)", "word")
  span = contents_of("Date: {date}\n{line}\n").2 else panic("no date was read")
  expect span.earliest <= seventh_at(10h).seconds() <= span.latest
}

// Returns as much of a text as the first `size` bytes of its encoded words carry.
fn carried(text: Str, styles: Styles, size: Int) -> Str {
  var done = 0, count = 0
  while done < text.size {
    style = styles[count % styles.size]
    for more in 1..=min(style.size, text.size - done) {
      // Less its padding and its end, this is how far the word has to go to carry one more byte.
      needed = spell(text[..done + more], styles).trim_suffix("?=").trim_end_chars("=")
      if needed.size > size { return text[..done + more - 1] }
    }

    done += style.size
    count += 1
  }

  text
}

table Sequel | text: Str {
  nothing    | ""
  plain      | " <next@x>, next@d.example"
  stray      | "\n>From next@x Tue Mar 31 22:00:00 2015"
  word       | " =?utf-8?q?next?="
}

test "wherever encoded words are cut, they name all that the same cut would if plain" (
  styles: Styles,
  sequel: Sequel,
  place: u16,
) {
  (field, text) =
    each(("References", "<a@x> <b@x.example> <c@x>"), ("To", "bob@c.example, Eve <eve@c.example>"))
  words = spell(text, styles)
  size = Int(place) % (words.size + 1)
  plain = carried(text, styles, size)
  if not plain.has('@') { return }  // A lone word is an ID only if nothing follows it.

  // Whole words may go on in the next word, so then there's no cut to see.
  cut = words[..size].trim_end()
  if sequel is :word and cut.ends_with("?=") { return }

  (ids, addresses, _) = contents_of("{field}: {plain}{sequel.text}\n")
  (cut_ids, cut_addresses, _) = contents_of("{field}: {cut}{sequel.text}\n")
  expect cut_ids.has_all(ids) and cut_addresses.has_all(addresses)
}

table Scrap | text: Str {
  start     | "=?"
  q_head    | "=?utf-8?q?"
  b_head    | "=?utf-8?b?"
  mark      | "?"
  equals    | "="
  bracket   | "=3C"
  letter    | "q"
  space     | " "
}

test "no scraps of words hide a plain ID" (scraps: List<Scrap>) {
  links = links_in("<a@x> {scraps.map(scrap => scrap.text).join("")} <b_c@x>")
  expect links.has("a@x") and links.has("b_c@x")
}
