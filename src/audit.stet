// The audit log, which has a line of JSON for each deletion, including the message's links.
//
// The lasting memory of links is purger-links (see links.stet), so the log may be rotated. Each run
// still reads the links in it, since it may go back further than that file does.
import io
import json { Json }
import ./archive { Archive, Expired }
import ./old_ids

pub type Entry = delete(Deletion) | cancel(Cancellation)

pub Entry is Json {
  tag = :member("event")
  is_saved = true
}

pub data Deletion {
  time: Moment,
  path: Text,
  id: Text,
  links: List<Text>,
  date: Moment,
  category: Text,
  retention: Text,
}

// Follows a deletion that was announced and then didn't go through.
pub data Cancellation { time: Moment, path: Text, reason: Text }

// The bytes are one whole line, which gives the message's path, its ID and all its links, and why
// it's being deleted.
pub spec fn announces(line: [u8], expired: Expired) -> Bool {
  line.last() == '\n' and any deletion: Deletion {
    json.spells(line[..line.size - 1], Entry.delete(deletion))
      and deletion.path == expired.message.path
      and deletion.id == expired.message.header.id
      and deletion.links == expired.message.header.links
      and deletion.date == expired.date
      and deletion.category == expired.category.name
  }
}

// The line is on the disk when this returns.
pub fn announce(log: Path, expired: Expired) {
  claim if succeeds {
    last io.append_lines(file, line) returned _ and file == log and announces(line, expired)
  }

  append(log, :delete(Deletion {
    time: Clock.now(),
    path: expired.message.path,
    id: expired.message.header.id,
    links: expired.message.header.links,
    date: expired.date,
    category: expired.category.name,
    retention: "{expired.category.period}",
  }))
}

pub fn cancel(log: Path, path: Str, reason: Str) {
  append(log, :cancel(Cancellation { time: Clock.now(), path, reason }))
}

// The archive has the links of every deletion that has been read from the log so far.
pub spec fn has_all_deleted(archive: Archive) -> Bool {
  every parse_line returned entry {
    if entry is some(:delete(deletion)) {
      every link in deletion.links { archive.names(deletion.id, link) }
    }
  }
}

spec fn has_parsed_each_line() -> Bool {
  after io.Reader.read_line returned some(line) { parse_line(line) returned _ }
}

// Adds the links of each message in the log, which needn't exist yet.
pub fn link_deleted(log: Path, edit archive: Archive) {
  // If there is a log, it's read to its end, and no line is passed over.
  claim if succeeds {
    io.stat(log) returned none
      or (io.open(log) returned _ and last io.Reader.read_line returned none)
  }

  claim if succeeds { has_parsed_each_line() and has_all_deleted(archive) }
  claim identical(archive.policy, old archive.policy)
  claim identical(archive.messages, old archive.messages)

  stat = io.stat(log) else return
  if stat.kind is not :file { fail io.error(log, :not_file) }  // /dev/null would lose every line.
  file = io.open(log)
  var reader = file.reader(), line_number = 0
  while reader.read_line() is some(line) {
    invariant has_parsed_each_line() and has_all_deleted(archive)

    line_number += 1
    match parse_line(line) {
      some(:delete(deletion)) =>
        archive.add_links(old_ids.repair(:audit_log, deletion.id, deletion.links))
      some(:cancel(_)) => {}
      // A crash can tear a line, but then its message wasn't removed.
      none => Log.line("purger: skipped line {line_number} of the audit log, which is damaged")
    }
  }
}

// `line` doesn't include its line feed.
fn parse_line(line: [u8]) -> Entry? { json.try_decode<Entry>(line.utf8_lossy()) }

// Whatever a message's ID and links are, a later run gets them back from its line.
pub proof fn an_announcement_reads_back(line: [u8], expired: Expired) {
  require announces(line + ['\n'], expired)
  claim not line.has('\n')
  claim parse_line(line) is some(:delete(deletion))
    and deletion.id == expired.message.header.id
    and deletion.links == expired.message.header.links
}

fn append(log: Path, entry: Entry) {
  claim if succeeds {
    any io.append_lines(file, lines) returned _ { file == log and lines == line_for(entry).bytes }
  }

  io.append_lines(log, line_for(entry))
}

fn line_for(entry: Entry) -> Text { json.encode(entry) + "\n" }
