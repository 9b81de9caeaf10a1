// What the tests of the whole program share. Their clock starts on 1 March 2027.

pub const long_ago = "1 Jan 2015 10:00 GMT"
pub const last_year = "1 Jan 2026 10:00 GMT"
pub const yesterday = "28 Feb 2027 10:00 GMT"

pub const categories = """
  category newsletters: 1 month
  category invoices: 7 years
  folder News: newsletters
  folder Invoices: invoices

  """

// `references` is the value of that field, such as "<a@x> <b@x>".
pub fn mail(id: Str, date: Str, references: Str = "") -> Text {
  "Message-ID: <{id}>\nDate: {date}\nReferences: {references}\n\nHello.\n"
}
