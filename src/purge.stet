// One run over an archive.
import io
import ./archive { Archive }
import ./maildir
import ./policy
import ./report { Tally }

pub data Paths { archive: Path, policy: Path }

// A mistyped hold would leave the thread that it was meant for unprotected.
pub data UnmatchedHolds { ids: List<Text> }

// Returns a line for each message that would go, or that is kept for a reason other than its age,
// and then a summary.
pub fn dry_run(paths: Paths, now: Moment) -> List<Text> {
  archive = load(io.Folder.open_to_read(paths.archive), paths)
  var lines = List<Text>(), tally = Tally {}
  for id in archive.messages.by_id.ids() {
    verdict = archive.verdict(id, now)
    tally.count(verdict)
    if report.explain(archive.messages.at(id), verdict) is some(line) { lines.push(line) }
  }

  lines.push(tally.summary("would delete"))
  lines
}

// Fails if anything can't be read, since any message may be the link between a hold and a thread.
fn load(top: io.Folder, paths: Paths) -> Archive {
  var archive = Archive.new(policy.parse(io.read_text(paths.policy)))
  for path in maildir.list(top) {
    if maildir.read(top, path) is some(message) { _ = archive.add(message) }
  }

  if not archive.unmatched_holds.is_empty() {
    fail UnmatchedHolds { ids: archive.unmatched_holds.keys().sorted() }
  }

  archive
}
