// One run over an archive.
import io
import ./archive { Archive, Expired }
import ./audit
import ./maildir
import ./policy
import ./report { Tally }

pub data Paths { archive: Path, policy: Path, audit: Path }

// A mistyped hold would leave the thread that it was meant for unprotected.
pub data UnmatchedHolds { ids: List<Text> }

// Returns a line for each message that would go, or that is kept for a reason other than its age,
// and then a summary.
pub fn dry_run(paths: Paths, now: Moment) -> List<Text> {
  claim never uses files except [files.read, io.Folder.lock]

  top = io.Folder.open_to_read(paths.archive)
  _lock = top.lock(shared: true)
  archive = load(top, paths)
  var lines = List<Text>(), tally = Tally {}
  for id in archive.messages.by_id.ids() {
    verdict = archive.verdict(id, now)
    tally.count(verdict)
    if report.explain(archive.messages.at(id), verdict) is some(line) { lines.push(line) }
  }

  lines.push(tally.summary("would delete"))
  lines
}

// Deletes what has expired and isn't held. If another run has the archive, it waits for that one.
pub fn purge(paths: Paths, now: Moment) -> Tally {
  top = io.Folder.open_to_edit(paths.archive)
  _lock = top.lock()
  archive = load(top, paths)
  var tally = Tally {}
  for id in archive.messages.by_id.ids() {
    verdict = archive.verdict(id, now)
    if verdict is :delete(expired) and not delete(top, paths.audit, expired) {
      tally.failed += 1
    } else {
      tally.count(verdict)
    }
  }

  tally
}

// Returns false if the file couldn't be removed, which needn't hold up the others. It fails if the
// audit log can't be written.
fn delete(top: io.Folder, log: Path, expired: Expired) -> Bool {
  audit.announce(log, expired)
  top.remove(expired.message.path) catch error {
    Log.line("purger: couldn't delete {error}")
    audit.cancel(log, expired.message.path, error.unquoted())
    return false
  }

  true
}

// Fails if anything can't be read, since any message may be the link between a hold and a thread.
fn load(top: io.Folder, paths: Paths) -> Archive {
  var archive = Archive.new(policy.parse(io.read_text(paths.policy)))
  audit.each_deleted(paths.audit, header => archive.add_links(header))
  for path in maildir.list(top) {
    if maildir.read(top, path) is some(message) { _ = archive.add(message) }
  }

  if not archive.unmatched_holds.is_empty() {
    fail UnmatchedHolds { ids: archive.unmatched_holds.keys().sorted() }
  }

  archive
}
