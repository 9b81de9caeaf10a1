// One run over an archive. If another run has the archive, this one waits for it.
import idmap { Id }
import io
import ./archive { Message, Verdict }
import ./audit
import ./report { Tally }
import ./scan { Paths, Scan }

// Returns a line for each message that would go, or that is kept for a reason other than its age,
// and then a summary.
pub fn dry_run(paths: Paths, now: Moment) -> List<Text> {
  claim never uses files except [files.read, io.Folder.lock]

  top = io.Folder.open_to_read(paths.archive)
  _lock = top.lock(shared: true)
  var mail = Scan.start(top, paths), lines = List<Text>(), tally = Tally {}
  for id in mail.archive.messages.by_id.ids() {
    verdict = mail.verdict(id, now) else continue
    tally.count(verdict)
    if report.explain(mail.archive.messages.at(id), verdict) is some(line) { lines.push(line) }
  }

  lines.push(tally.summary("would delete"))
  lines
}

// Deletes what has expired and isn't held. Mail that arrives meanwhile is left for the next run.
pub fn purge(paths: Paths, now: Moment) -> Tally {
  top = io.Folder.open_to_edit(paths.archive)
  _lock = top.lock()
  var mail = Scan.start(top, paths), tally = Tally {}
  for id in mail.archive.messages.by_id.ids() {
    invariant mail.paths == paths

    match delete_if_due(edit mail, id, now) {
      :carried_out(verdict) => tally.count(verdict)
      :changed => {}
      :failed => tally.failed += 1
    }
  }

  tally
}

type Outcome =
  | carried_out(Verdict)
  | changed  // Another program moved, replaced or removed the file.
  | failed   // The file couldn't be removed, which needn't hold up the others.

fn delete_if_due(edit mail: Scan, id: Id<Message>, now: Moment) -> Outcome {
  verdict = mail.verdict(id, now) else return :changed
  :delete(expired) = verdict else return :carried_out(verdict)
  path = expired.message.path
  audit.announce(mail.paths.audit, expired)

  // That waited for the disk, which is long enough for a reply or a hold to arrive.
  latest = mail.verdict(id, now) catch failure {
    audit.cancel(mail.paths.audit, path, "the run was stopped")
    fail failure
  }

  if latest != verdict {
    audit.cancel(mail.paths.audit, path, "the message or its thread changed")
    return if latest is some(:held(by)) { :carried_out(:held(by)) } else { :changed }
  }

  mail.top.remove(path) catch error {
    Log.line("purger: couldn't delete {error}")
    audit.cancel(mail.paths.audit, path, error.unquoted())
    return :failed
  }

  :carried_out(verdict)
}
