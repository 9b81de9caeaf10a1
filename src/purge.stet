// One run over an archive. If another run has the archive, this one waits for it.
import idmap { Id }
import io
import ./archive { Archive, Message, Verdict }
import ./audit
import ./audit_path
import ./header { Header }
import ./links
import ./policy
import ./report { Tally }
import ./scan { Paths, Scan }
import ./scope { Scope }

// Returns a line for each message that would go, or that is kept for a reason other than its age,
// and then a summary.
pub fn dry_run(paths: Paths, scope: Scope, now: Moment) -> List<Text> {
  claim never uses files except [files.read, io.Folder.lock]

  // Nothing outside the scope is listed or counted.
  claim before report.explain(message, _) { scope.has_below(message.path) }
  claim before Tally.count(_, _) { last_judged_is_in(scope) }

  top = io.Folder.open_to_read(paths.archive)
  _lock = top.lock(shared: true)
  var mail = Scan.start(top, paths, scope, needs_log_folder: true)
  var lines = List<Text>(), tally = Tally {}
  for id in mail.archive.messages.by_id.ids() {
    invariant mail.paths == paths and mail.scope == scope

    verdict = mail.verdict(id, now) else continue
    tally.count(verdict)
    if report.explain(mail.archive.messages.at(id), verdict) is some(line) { lines.push(line) }
  }

  lines.push(tally.summary("would delete"))
  lines
}

// Returns a line for each matter and for each file that it holds, and then a total.
pub fn list_holds(paths: Paths) -> List<Text> {
  claim never uses files except [files.read, io.Folder.lock]

  top = io.Folder.open_to_read(paths.archive)
  _lock = top.lock(shared: true)
  var mail = Scan.start(top, paths, :whole_archive, needs_log_folder: false)
  files = mail.held_files()
  report.list_matters(mail.archive, files)
}

// Deletes what has expired and isn't held. Mail that arrives meanwhile is left for the next run.
pub fn purge(paths: Paths, scope: Scope, now: Moment) -> Tally {
  // No other folder is opened to be changed, and this one is locked before anything is read.
  claim before io.Folder.open_to_edit(path) { path == paths.archive }
  claim before Scan.start(_, _, _, _) { io.Folder.lock(shared: false) returned _ }

  // Only `delete_if_due` removes files. It's given these paths, this time, and an archive of just
  // the mail that has been read, with the links of what the audit log says earlier runs deleted,
  // and those that earlier runs remembered.
  claim never uses io.Folder.remove except [delete_if_due]
  claim before delete_if_due(mail, _, time) {
    mail.paths == paths
      and mail.scope == scope
      and time == now
      and has_every_link(mail.archive)
      and scan.has_only_read_mail(mail.archive)
      and links.recall returned _
      and any audit.link_deleted(log, _) returned _ { log == paths.audit }
  }

  // The audit log's place has been checked by then, and what counts as saved really is.
  claim before delete_if_due(mail, _, _) {
    audit_path.check_not_reserved(paths.audit, paths.archive, _) returned _
      and is_on_disk(mail.saved)
  }

  // Nothing outside the scope is removed or counted.
  claim before io.Folder.remove(_, path, _) { scope.has_below(path) }
  claim before Tally.count(_, _) { last_judged_is_in(scope) }

  // A run that finishes has remembered every link that it read.
  claim if succeeds {
    links.recall returned _ and last links.save(_, kept) returned _ and has_every_link(kept)
  }

  top = io.Folder.open_to_edit(paths.archive)
  _lock = top.lock()
  var mail = Scan.start(top, paths, scope, needs_log_folder: true), tally = Tally {}
  for id in mail.archive.messages.by_id.ids() {
    invariant mail.paths == paths and mail.scope == scope and is_on_disk(mail.saved)
    invariant has_every_link(mail.archive) and scan.has_only_read_mail(mail.archive)

    match delete_if_due(edit mail, id, now) {
      :carried_out(verdict) => tally.count(verdict)
      :passed_over => {}
      :failed => tally.failed += 1
    }
  }

  mail.save_links()
  tally
}

// The archive has all that has been read from the mail, the audit log and the file of links.
spec fn has_every_link(archive: Archive) -> Bool {
  scan.has_all_mail(archive) and audit.has_all_deleted(archive) and links.has_all_recalled(archive)
}

spec fn last_judged_is_in(scope: Scope) -> Bool {
  last Archive.verdict(judge, id, _) returned _
    and judge.messages.get(id) is some(message)
    and scope.has_below(message.path)
}

spec fn is_on_disk(headers: [Header]) -> Bool {
  every header in headers { links.has_saved(header) }
}

type Outcome =
  | carried_out(Verdict)
  | passed_over  // The file is out of scope, or another program moved, replaced or removed it.
  | failed       // The file couldn't be removed, which needn't hold up the others.

fn delete_if_due(edit mail: Scan, id: Id<Message>, now: Moment) -> Outcome {
  claim mail.paths == old mail.paths and mail.scope == old mail.scope
  claim scan.adds_what_was_read(old mail.archive, mail.archive)

  // The verdict behind a removal is for that file and for `now`. It's from the archive that was
  // passed in, with all that has been read since.
  claim before io.Folder.remove(_, path, _) {
    last Archive.verdict(judge, _, time) returned :delete(expired)
      and time == now
      and scan.adds_what_was_read(old mail.archive, judge)
      and judge.messages.get(id) == expired.message
      and expired.message.path == path
  }

  claim before io.Folder.remove(_, path, _) { (old mail.scope).has_below(path) }
  claim if succeeds and result is :carried_out(_) { last_judged_is_in(mail.scope) }

  // It has the holds and the categories that were last read from the policy file.
  claim before io.Folder.remove(_, _, _) {
    last Archive.verdict(judge, _, _) returned _
      and last io.read_text(file, _) returned text
      and file == old mail.paths.policy
      and policy.parse(text) returns rules
      and identical(judge.policy, rules)
  }

  // By then, the last line that was added to the audit log is that message's.
  claim before io.Folder.remove(_, _, _) {
    last Archive.verdict returned :delete(expired)
      and last io.append_lines(log, line) returned _
      and log == old mail.paths.audit
      and audit.announces(line, expired)
  }

  // And its links have been saved, by this call or an earlier one. No save leaves out older links.
  claim before io.Folder.remove(_, _, _) {
    last Archive.verdict returned :delete(expired)
      and (old mail.saved.has(expired.message.header) or links.has_saved(expired.message.header))
  }

  claim mail.saved == old mail.saved or is_on_disk(mail.saved)
  claim before links.save(_, kept) { scan.adds_what_was_read(old mail.archive, kept) }

  // Nothing is added to any other file, and that goes for a cancellation too.
  claim before io.append_lines(log, _) { log == old mail.paths.audit }

  // The wait for the audit line is followed by one more look for new mail and new holds.
  claim before io.Folder.remove(_, _, _) {
    after audit.announce returned _ { Scan.verdict returned some(:delete(_)) }
  }

  // An announced deletion is carried out or canceled, and is only counted if it was carried out.
  claim if succeeds {
    after audit.announce(_, expired) returned _ {
      io.Folder.remove(_, expired.message.path) returned _
        or audit.cancel(_, expired.message.path) returned _
    }
  }

  claim if succeeds {
    (result is :carried_out(:delete(_))) == io.Folder.remove returned _
  }

  verdict = mail.verdict(id, now) else return :passed_over
  :delete(expired) = verdict else return :carried_out(verdict)
  path = expired.message.path

  // One save covers all that has been read, so only a file that's replaced mid-run needs another.
  if mail.unsaved.has(id) { mail.save_links() }
  audit.announce(mail.paths.audit, expired)

  // That waited for the disk, which is long enough for a reply or a hold to arrive.
  latest = mail.verdict(id, now) catch failure {
    audit.cancel(mail.paths.audit, path, "the run was stopped")
    fail failure
  }

  if latest != verdict {
    audit.cancel(mail.paths.audit, path, "the message or its thread changed")
    return if latest is some(:held(by)) { :carried_out(:held(by)) } else { :passed_over }
  }

  mail.top.remove(path) catch error {
    Log.line("purger: couldn't delete {error}")
    audit.cancel(mail.paths.audit, path, error.unquoted())
    return :failed
  }

  :carried_out(verdict)
}
