// The file in which an archive remembers its links, so that they outlast the mail and the audit
// log.
//
// All that links ever decide is which IDs share a thread, so that's what the file has: a line of
// JSON with each thread's IDs, and a line with the CRC-32 of that one. It's only ever replaced
// whole, so a crash can't tear it, and any other contents mean damage.
import crc
import io
import json { Json }
import ./archive { Archive }
import ./header { Header }

pub const file_name = "purger-links"

pub data Damaged { path: Text }

data Saved { threads: List<List<Text>> }

Saved is Json { is_saved = true }

// Replaces the file, so the archive has to have recalled it. It's on the disk when this returns.
pub fn save(top: io.Folder, archive: Archive) {
  top.save(file_name, contents_for(archive.linked_ids()))
}

// Adds the links in the file, which needn't exist yet.
pub fn recall(top: io.Folder, edit archive: Archive) {
  contents = top.read(file_name) catch io.Error { reason: :missing, .. } { return }
  threads = parse(contents) else fail Damaged { path: top.name_of(file_name) }
  for ids in threads {
    if ids.first() is some(id) { archive.add_links(Header { id, links: ids }) }
  }
}

fn contents_for(take threads: List<List<Text>>) -> Text {
  var contents = json.encode(Saved { threads })
  checksum = checksum_line(contents.bytes)
  contents.add("\n{checksum}")
  contents
}

fn parse(contents: [u8]) -> List<List<Text>>? {
  (line, some(rest)) = contents.cut('\n') else return none
  if rest != checksum_line(line).bytes { return none }
  (json.decode_saved<Saved>(line) catch _ { return none }).threads
}

fn checksum_line(line: [u8]) -> Text { "{crc.crc32(0, line)}\n" }
