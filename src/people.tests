fn hold_on(address: Str) -> PersonHold { PersonHold { spelling: address, address } }

fn found_in(fields: Str, address: Str) -> List<Text> {
  find_match([hold_on(address)], "id", fields, none)?.addresses else []
}

test found_in {
  "ann@c.example", "ann@c.example"                    => ["ann@c.example"]
  "Smith <Ann@C.Example>", "ann@c.example"            => ["ann@c.example"]
  "'ann@c.example' (ann@c.example)", "ann@c.example"  => ["ann@c.example"]
  "joann@c.example, ann@c.example", "ann@c.example"   => ["ann@c.example"]
  "jo.ann@c.example ann@c.example.o", "ann@c.example" => []
  "a+ann@c.example ann@c.example-2", "ann@c.example"  => []
  "o'hara@c.example", "o'hara@c.example"              => ["o'hara@c.example"]
  "xa@a@a", "a@a"                                     => ["a@a"]
  "Carl@c.example, jo.b@c.example", "@c.example"      => ["carl@c.example", "jo.b@c.example"]
  `"Ann Smith"@c.example`, "@c.example"               => ["@c.example"]
  "O'Brien@c.example,<josé@c.example>", "@c.example"  => ["josé@c.example", "o'brien@c.example"]
  "'ann=list@c.example'", "@c.example"                => ["ann=list@c.example"]
  "bob@d.example/ann@c.example", "@c.example"         => ["ann@c.example"]
  "a@mail.c.example a@c.example.org", "@c.example"    => []
}

// Few pieces, so that an address often turns up, whole or not.
table Piece | text: Str {
  address   | "a@b"
  upper     | "A@B"
  domain    | "@b"
  letter    | "a"
  digit     | "7"
  dot       | "."
  score     | "_"
  plus      | "+"
  hyphen    | "-"
  space     | " "
  quote     | "'"
  accent    | "é"
}

test "an address is found just where it stands whole" (pieces: List<Piece>) {
  text = pieces.map(piece => piece.text).join("")
  padded = " {text.lower_ascii()} "
  touching = "abcdefghijklmnopqrstuvwxyz0123456789._+-"
  var has_address = false, has_domain = false
  for at in 1..padded.size - 2 {
    if padded.bytes[at..at + 2] != "@b".bytes or touching.has(padded[at + 2]) { continue }
    has_domain = true
    if padded[at - 1] == 'a' and not touching.has(padded[at - 2]) { has_address = true }
  }

  // What's kept of a domain's match is enough to tell who it was, too.
  for (address, is_there) in [("a@b", has_address), ("@b", has_domain)] {
    expect found_in(text, address).is_empty() != is_there
    found = find_match([hold_on("@b"), hold_on(each("a@b", "c@d"))], "id", text, none)
    expect (found is some(kept) and hold_on(address).covers(kept, :remembered)) == is_there
  }
}

fn seconds(text: Str) -> Int { (time.parse(text) else panic("not a time")).seconds() }

const march = PersonHold {
  ..hold_on("a@b"),
  from: Date.parse("2015-03-01"),
  to: Date.parse("2015-03-31"),
}

fn is_in_march(earliest: Str, latest: Str) -> Bool {
  march.includes(Dates { earliest: seconds(earliest), latest: seconds(latest) })
}

test is_in_march {
  "2015-01-01T00:00:00Z", "2015-02-28T09:59:59Z" => false
  "2015-01-01T00:00:00Z", "2015-02-28T10:00:00Z" => true
  "2015-01-01T00:00:00Z", "2015-06-01T00:00:00Z" => true
  "2015-04-01T11:59:59Z", "2015-06-01T00:00:00Z" => true
  "2015-04-01T12:00:00Z", "2015-06-01T00:00:00Z" => false
}

expect march.includes(none)

test "a match keeps no address that a hold didn't match" {
  dates = Dates { earliest: 0, latest: 0 }
  expect find_match([march, hold_on("c@d")], "id", "a@b c@d e@f", dates)
    == Match { id: "id", addresses: ["c@d"], dates }
}
