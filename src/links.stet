// The file in which an archive remembers its links and what person holds have matched, so that they
// outlast the mail and the audit log.
//
// All that links ever decide is which IDs share a thread, so that's what the file has: a line of
// JSON with each thread's IDs and the matches, and a line with the CRC-32 of that one. It's only
// ever replaced whole, so a crash can't tear it, and any other contents mean damage.
import crc
import io
import json { Json }
import ./archive { Archive }
import ./header { Header }
import ./old_ids
import ./people { Match }

pub const file_name = "purger-links"

pub data Damaged { path: Text }

data Saved { threads: List<List<Text>>, matches: List<Match> = [] }

// With no matches, it's written just as it was before there were any.
Saved is Json {
  is_saved = true
  omits_defaults = true
}

// Replaces the file, so the archive has to have recalled it. It's on the disk when this returns.
pub fn save(top: io.Folder, archive: Archive) {
  claim if succeeds {
    last io.Folder.save(_, name, contents, _, is_durable) returned _
      and name == file_name
      and is_durable
      and parse(contents) is some(saved)
      and archive.is_listed_in(saved.threads)
      and every found, _ in archive.matches { saved.matches.has(found) }
  }

  top.save(file_name, contents_for(Saved {
    threads: archive.linked_ids(),
    matches: archive.matches.keys(),
  }))
}

// A save that had this header's links has succeeded.
pub spec fn has_saved(header: Header) -> Bool {
  any save(_, archive) returned _ { archive.headers.has(header) }
}

// The archive has the links and matches of all that has been read from the file.
pub spec fn has_all_recalled(archive: Archive) -> Bool {
  every parse returned contents {
    if contents is some(saved) {
      archive.links_each(saved.threads) and has_matches(archive, saved.matches)
    }
  }
}

spec fn has_matches(archive: Archive, matches: [Match]) -> Bool {
  every found in matches { archive.matches.get(found) is some(:remembered) }
}

// Adds the links and matches in the file, which needn't exist yet.
pub fn recall(top: io.Folder, edit archive: Archive) {
  // Only a missing file is passed over.
  claim if succeeds {
    io.Folder.read(_, file_name) failed io.Error { reason: :missing, .. }
      or any io.Folder.read(_, name) returned bytes {
        name == file_name and parse(bytes) returned some(_)
      }
  }

  claim if succeeds { has_all_recalled(archive) }
  claim every header in old archive.headers { archive.headers.has(header) }
  claim identical(archive.policy, old archive.policy)
  claim identical(archive.messages, old archive.messages)

  contents = top.read(file_name) catch io.Error { reason: :missing, .. } { return }
  saved = parse(contents) else fail Damaged { path: top.name_of(file_name) }
  for at, found in saved.matches {
    invariant has_matches(archive, saved.matches[..at])

    archive.add_match(found, :remembered)

    // Adding a header makes its ID known to a hold, which a match alone doesn't.
    repaired = old_ids.repair(:links_file, found.id, [])
    if not repaired.links.is_empty() { archive.add_links(repaired) }
  }

  for at, ids in saved.threads {
    invariant archive.links_each(saved.threads[..at]) and has_matches(archive, saved.matches)

    if ids.first() is some(id) { archive.add_links(old_ids.repair(:links_file, id, ids)) }
  }
}

fn contents_for(saved: Saved) -> Text {
  claim parse(result.bytes) == saved

  var contents = json.encode(saved)
  checksum = checksum_line(contents.bytes)
  contents.add("\n{checksum}")
  contents
}

fn parse(contents: [u8]) -> Saved? {
  (line, some(rest)) = contents.cut('\n') else return none
  if rest != checksum_line(line).bytes { return none }
  json.decode_saved<Saved>(line) catch _ { return none }
}

fn checksum_line(line: [u8]) -> Text { "{crc.crc32(0, line)}\n" }
