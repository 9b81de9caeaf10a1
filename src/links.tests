import system { Disks, FakeDisk }
import unix { FileControl }
import ./helpers { archive_with, hold_keeping }
import ./people { Origin, PersonHold }

with Fs, Disk, FileInfo, FileControl, Disks = FakeDisk.new()

const path = "mail/purger-links"

fn open_top() -> io.Folder { io.Folder.open_or_create("mail") }

fn recalled(id_holds: [Text] = [], person_holds: [PersonHold] = []) -> Archive {
  var archive = archive_with(id_holds, person_holds: person_holds)
  recall(open_top(), edit archive)
  archive
}

type Pick = Int where 0 <= it < 6

test "the file joins just the IDs that were joined" (ids: [Text; 6], pairs: [(Pick, Pick); 4]) {
  headers = pairs.map(((from, to)) => Header { id: ids[from], links: [ids[to]] })
  save(open_top(), archive_with([], headers))
  for held in ids {
    for id in ids {
      expect hold_keeping(recalled([held]), id) == hold_keeping(archive_with([held], headers), id)
    }
  }
}

test "either end of a link is a known ID, but a hold alone isn't remembered" {
  save(open_top(), archive_with(["typo@x"], [Header { id: "b@x", links: ["a@x"] }]))
  expect recalled(["a@x", "b@x", "typo@x"]).unmatched_id_holds.keys() == ["typo@x"]
}

test "a missing file has no links" { expect recalled().linked_ids().is_empty() }

const two_threads: List<Header> = [
  Header { id: "b@x", links: ["a@x"] },
  Header { id: "d@x", links: ["c@x"] },
]

test "a file that's cut short, added to or changed at any byte is damaged" {
  save(open_top(), archive_with([], two_threads))
  whole = io.read(path)
  var damaged: List<List<u8>> = [whole + whole, whole + ['\n'], whole + [0]]
  for at in 0..whole.size {
    damaged.push(copy whole[..at])
    for bit in 0..8 {
      damaged.push(whole[..at] + [whole[at] ^ u8(1 << bit)] + whole[at + 1..])
    }
  }

  for contents in damaged {
    Fs.files[path] = contents
    expect recalled() fails Damaged { path: "mail/purger-links" }
  }
}

test "a power cut or a full disk leaves the old links or the new" {
  save(open_top(), archive_with([], two_threads[..1]))
  if each(true, false) {
    Disk.power_loss_after = each(0..10)
  } else {
    Fs.free_bytes = each(0, 10, 50)
  }

  was_saved = {
    save(open_top(), archive_with([], two_threads))
    true
  } catch _ {
    false
  }

  Disk.restart(each(0..10))
  expect hold_keeping(recalled(["a@x"]), "b@x") is not none
  if was_saved { expect hold_keeping(recalled(["c@x"]), "d@x") is not none }
}

test "any match reads back" (matches: [Match; 2]) {
  var archive = archive_with()
  for found in matches { archive.add_match(found, :fresh) }
  save(open_top(), archive)
  expect recalled().matches == Map.of(matches, found => (copy found, Origin.remembered))
}

test "a file from before there were matches opens, and is written back as it was" {
  contents = `{"threads":[["b@x","a@x"]]}` + "\n537743736\n"
  _ = open_top()
  io.save(path, contents)
  expect hold_keeping(recalled(["a@x"]), "b@x") is not none
  save(open_top(), recalled())
  expect io.read(path).size == contents.size and not io.read(path).contains("matches")
}

test "a word that was cut short, and remembered undecoded, still joins its thread" {
  word = "=?utf-8?q?=3Ca=40x=3E?"
  var earlier = archive_with([], [Header { id: "b@x", links: [word] }])
  earlier.add_match(Match { id: "=?utf-8?b?PGNAeD4", addresses: ["ann@x"], dates: none }, :fresh)
  save(open_top(), earlier)
  expect hold_keeping(recalled([each("a@x", word)]), "b@x") is not none

  ann = PersonHold { spelling: "ann@x", address: "ann@x" }
  expect hold_keeping(recalled(person_holds: [ann]), "c@x") is not none
}

// Pieces of an address, and of what may be next to one.
table Piece | text: Str | suits_domain: Bool {
  letter    | "a"       | true
  capital   | "B"       | true
  dot       | "."       | true
  accent    | "é"       | true
  quote     | "'"       | false
  equals    | "="       | false
  comma     | ","       | false
  double    | "\""      | false
}

// Returns every `hold person` address that matches a message from this sender.
fn addresses_matching(name: [Piece], domain: [Piece], message: Str) -> List<PersonHold> {
  var holds = List<PersonHold>()
  for start in 0..=name.size {
    for end in 1..=domain.size {
      spelling = text_of(name[start..]) + "@" + text_of(domain[..end])
      hold = PersonHold { spelling, address: spelling.lower_ascii() }
      if header.parse(message, "", [hold]).matched is not none { holds.push(hold) }
    }
  }

  holds
}

fn text_of(pieces: [Piece]) -> Text { pieces.map(piece => piece.text).join("") }

test "a thread stays held under any line that would have matched the address that has gone" (
  name: [Piece?; 4],
  domain: [Piece; 3],
) {
  left = name.filter_map(piece => piece)
  right = domain.filter(piece => piece.suits_domain)
  message = "Message-ID: <gone@x>\nFrom: {text_of(left)}@{text_of(right)}\n"
  holds = addresses_matching(left, right, message)
  for earlier in holds {
    var first_night = archive_with(person_holds: [earlier])
    first_night.add_links(header.parse(message, "", [earlier]))
    save(open_top(), first_night)
    for later in holds {
      next_night = recalled(person_holds: [later])
      expect next_night.unmatched_person_holds.is_empty()
      expect hold_keeping(next_night, "gone@x") is not none
    }
  }
}
