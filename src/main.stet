// purger ARCHIVE --policy FILE --audit FILE [--dry-run]
import cli
import io
import system
import ./archive
import ./audit
import ./policy
import ./purge
import ./scan

// A file is removed only on the latest verdict.
claim before io.Folder.remove(_, path, _) {
  last archive.Archive.verdict returned :delete(expired) and expired.message.path == path
}

// That verdict is for a time that the clock gave.
claim before io.Folder.remove(_, _, _) {
  last archive.Archive.verdict(_, _, now) returned _ and any Clock.now returned time { time == now }
}

// It has the holds and the categories that were last read from the file that --policy names.
claim before io.Folder.remove(_, _, _) {
  last cli.read<Options> returned options
    and last archive.Archive.verdict(judge, _, _) returned _
    and last io.read_text(file, _) returned text
    and file == options.policy.path()
    and policy.parse(text) returns rules
    and identical(judge.policy, rules)
}

// By then, the last line that was added to the log that --audit names is that message's.
claim before io.Folder.remove(_, _, _) {
  last cli.read<Options> returned options
    and last archive.Archive.verdict returned :delete(expired)
    and last io.append_lines(log, line) returned _
    and log == options.audit.path()
    and audit.announces(line, expired)
}

// There's no other way to lose a file.
claim never uses files except [
  files.read,
  io.Folder.open_to_edit,
  io.Folder.lock,
  io.Folder.remove,
  io.append_lines,
]

// Deletes the archived mail whose retention period has ended, and whose thread has no legal hold.
data Options {
  archive: cli.File,
  policy: cli.File,  // the file of categories, folders and holds
  audit: cli.File,   // the log that each deletion is added to
  dry_run: Bool,     // list what would go and why, and change nothing
}

Options is cli.Cli {
  archive as "ARCHIVE",
  policy as "--policy FILE",
  audit as "--audit FILE",
  dry_run as "-n --dry-run"
}

fn run(options: Options) -> u8 {
  claim if options.dry_run {
    io.Folder.remove never called and io.append_lines never called
  }

  paths = scan.Paths {
    archive: options.archive.path(),
    policy: options.policy.path(),
    audit: options.audit.path(),
  }

  if io.is_same_file(paths.audit, paths.policy) {
    return stop(2, "the audit log and the policy are the same file")
  }

  if options.dry_run {
    for line in purge.dry_run(paths, Clock.now()) { Console.print(line) }
    return 0
  }

  tally = purge.purge(paths, Clock.now())
  Console.print(tally.summary("deleted"))
  if tally.failed == 0 { 0 } else { 1 }
}

fn stop(exit_code: u8, message: Str) -> u8 {
  io.report(exit_code, "purger: {system.unquoted_line(message)}")
}

fn main() -> u8 {
  options = cli.read<Options>("purger") catch e { return cli.report(e) }
  run(options) catch failure {
    match failure {
      io.Error(error) => stop(1, "stopped: {error}")
      policy.InvalidLine(line) => stop(2, "policy line {line.number}: {line.problem.message}")
      scan.PolicyChanged(_) =>
        stop(1, "stopped: the policy changed during the run, so run it again")
      scan.UnmatchedHolds(holds) => {
        ids = holds.ids.map(id => "<{id}>").join(", ")
        stop(2, "no message has or names these held IDs, so nothing can be deleted: {ids}")
      }
    }
  }
}
