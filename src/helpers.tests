// What the tests share. Their clock starts on 1 March 2027.
import codec
import ./archive { Archive, Hold, Message }
import ./header { Header }
import ./people { PersonHold }
import ./policy { Category, Policy }

pub const long_ago = "1 Jan 2015 10:00 GMT"
pub const last_year = "1 Jan 2026 10:00 GMT"
pub const yesterday = "28 Feb 2027 10:00 GMT"

pub const categories = """
  category newsletters: 1 month
  category invoices: 7 years
  folder News: newsletters
  folder Invoices: invoices

  """

// `references` and `in_reply_to` are the values of those fields, such as "<a@x> <b@x>".
pub fn mail(id: Str, date: Str, references: Str = "", in_reply_to: Str? = none) -> Text {
  reply_field = in_reply_to.map(value => "In-Reply-To: {value}\n") else ""
  "Message-ID: <{id}>\nDate: {date}\nReferences: {references}\n{reply_field}\nHello.\n"
}

// Returns an archive with these holds and links, and no messages.
pub fn archive_with(
  id_holds: [Text] = [],
  headers: [Header] = [],
  person_holds: [PersonHold] = [],
) -> Archive {
  category_by_folder: Map<Text, Category> =
    Map.of_pairs([(".", Category { name: "all", period: :days(1) })])
  var archive = Archive.new(Policy { category_by_folder, id_holds: id_holds, person_holds })
  for header in headers { archive.add_links(header) }
  archive
}

// Returns the hold that would keep an expired message with this ID in such an archive.
pub fn hold_keeping(take archive: Archive, id: Str) -> Hold? {
  header = Header { id, date: Moment.epoch() }
  added = archive.add(Message { path: "cur/1", folder: ".", header })
  :held(hold) = archive.verdict(added, Clock.now()) else return none
  hold
}

// The ways in which a mail library may write one encoded word (RFC 2047).
pub data WordStyle { form: Form, is_upper_case: Bool, label: Label, size: WordSize, gap: Gap }

pub type Form = b | q | q_with_few_escapes
pub type WordSize = Int where 1 <= it <= 20

pub table Label | text: Str {
  utf8          | "utf-8"
  latin1        | "iso-8859-1"
  unknown       | "unknown-8bit"
  with_language | "us-ascii*en"
  rare          | "euc-tw"
  private       | "x-made-up"
}

pub table Gap | text: Str {
  space       | " "
  fold        | "\n "
  crlf_fold   | "\r\n\t"
  nothing     | ""
}

// The words of a text take these styles in turn.
pub type Styles = [WordStyle; 3]

// Writes `text` in encoded words, or plainly if there are no styles.
pub fn spell(text: Str, styles: Styles?) -> Text {
  some(cycle) = styles else return text
  var words = "", at = 0, count = 0
  while at < text.size {
    style = cycle[count % cycle.size]
    words.add(style.gap.text + encoded_word(text.bytes[at..].first_items(style.size), style))
    at += style.size
    count += 1
  }

  words
}

fn encoded_word(bytes: [u8], style: WordStyle) -> Text {
  (start, payload) = if style.form is :b {
    ("=?{style.label.text}?b?", codec.base64(bytes))
  } else {
    ("=?{style.label.text}?q?", bytes.map(byte => q_byte(byte, style)).join(""))
  }

  "{if style.is_upper_case { start.upper_ascii() } else { start }}{payload}?="
}

fn q_byte(byte: u8, style: WordStyle) -> Text {
  if byte == ' ' { return "_" }
  needs_no_escape = byte is '!'..='~' and byte is not '=' | '?' | '_'
  if byte.is_letter() or (needs_no_escape and style.form is :q_with_few_escapes) {
    return "{Char(byte)}"
  }

  digits = codec.hex([byte])
  "=" + if style.is_upper_case { digits.upper_ascii() } else { digits }
}

// "References: <held@x> <victim@x>", as a mail server may store it. The last three are just how
// such a file begins.
pub table StoredLink | base64: Str {
  gzip               | "H4sIAAAAAAACAwtKTUstSs1LTi22UrDJSM1JcaiwU7Apy0wuycwFMrm4AA6vTa8hAAAA"
  bzip2              | "QlpoOTFBWSZTWWntMzgAAAXfgAAQQAAAFUAAEAAPZx1AIAAiIaaADaTQoGmhkZMScTkJk5LmoUbDMGDueIwRHL4u5IpwoSDT2mZw"
  xz                 | "/Td6WFoAAATm1rRGAgAhARYAAAB0L+WjAQAgUmVmZXJlbmNlczogPGhlbGRAeD4gPHZpY3RpbUB4PgoKAAAAAJQ5Hu7R78SEAAE5Ic8oa2IftvN9AQAAAAAEWVo="
  zstd               | "KLUv/QRYCQEAUmVmZXJlbmNlczogPGhlbGRAeD4gPHZpY3RpbUB4PgoKdkBWdg=="
  lz4                | "BCJNGGRApyEAAIBSZWZlcmVuY2VzOiA8aGVsZEB4PiA8dmljdGltQHg+CgoAAAAA/k0uhA=="
  utf16_le           | "//5SAGUAZgBlAHIAZQBuAGMAZQBzADoAIAA8AGgAZQBsAGQAQAB4AD4AIAA8AHYAaQBjAHQAaQBtAEAAeAA+AAoACgA="
  utf16_be           | "/v8AUgBlAGYAZQByAGUAbgBjAGUAcwA6ACAAPABoAGUAbABkAEAAeAA+ACAAPAB2AGkAYwB0AGkAbQBAAHgAPgAKAAo="
  dovecot_lz4        | "RG92ZWNvdC1MWjQNKpvF"
  dovecot_crypt      | "Q1JZUFRFRAMH"
  pgp                | "LS0tLS1CRUdJTiBQR1AgTUVTU0FHRS0tLS0tCgo="
}

pub fn StoredLink.bytes(self) -> List<u8> { codec.from_base64(@base64) else panic("not base64") }
