// purger ARCHIVE --policy FILE --audit FILE [--only FOLDER] [--dry-run] [--holds]
import cli
import io
import system
import ./archive
import ./audit_path
import ./links
import ./policy
import ./purge
import ./scan
import ./scope

// A file is removed only on the latest verdict.
claim before io.Folder.remove(_, path, _) {
  last archive.Archive.verdict returned :delete(expired) and expired.message.path == path
}

// Only `purge` removes files, and the claims in its module say what that verdict rests on. It's
// given the paths and the --only on the command line, and the clock's time.
claim never uses io.Folder.remove except [purge.purge]

claim before purge.purge(paths, run_scope, now) {
  last cli.read<Options> returned options
    and not options.dry_run
    and not options.holds
    and paths.archive == options.archive.path()
    and paths.policy == options.policy.path()
    and paths.audit == options.audit.path()
    and run_scope.is_for(options.only)
    and last Clock.now returned time
    and time == now
}

claim before purge.dry_run(_, run_scope, _) {
  last cli.read<Options> returned options and run_scope.is_for(options.only)
}

// Only the file of links is ever replaced, and there's no other way to lose a file.
claim before io.Folder.save(_, path) { path == links.file_name }

claim never uses files except [
  files.read,
  io.Folder.open_to_edit,
  io.Folder.lock,
  io.Folder.remove,
  io.Folder.save,
  io.append_lines,
]

// Deletes the archived mail whose retention period has ended, and whose thread has no legal hold.
data Options {
  archive: cli.File,
  policy: cli.File,  // the file of categories, folders and holds
  audit: cli.File,   // the log that each deletion is added to
  only: Text?,       // deal with just this folder of the archive, and all that's below it
  dry_run: Bool,     // list what would go and why, and change nothing
  holds: Bool,       // list the files that each matter holds, and change nothing
} where only is none or not holds, "--only can't be used with --holds, whose list is never partial"

Options is cli.Cli {
  archive as "ARCHIVE",
  policy as "--policy FILE",
  audit as "--audit FILE",
  only as "--only FOLDER",
  dry_run as "-n --dry-run",
  holds as "--holds"
}

fn run(options: Options) -> u8 {
  claim if options.dry_run or options.holds {
    io.Folder.remove never called and io.append_lines never called and io.Folder.save never called
  }

  run_scope = scope.parse(options.only)
  paths = scan.Paths {
    archive: options.archive.path(),
    policy: options.policy.path(),
    audit: options.audit.path(),
  }

  if io.is_same_file(paths.audit, paths.policy) {
    return stop(2, "the audit log and the policy are the same file")
  }

  if options.holds {
    for line in purge.list_holds(paths) { Console.print(line) }
    return 0
  }

  if options.dry_run {
    for line in purge.dry_run(paths, run_scope, Clock.now()) { Console.print(line) }
    return 0
  }

  tally = purge.purge(paths, run_scope, Clock.now())
  Console.print(tally.summary("deleted"))
  if tally.failed == 0 { 0 } else { 1 }
}

fn stop(exit_code: u8, message: Str) -> u8 {
  io.report(exit_code, "purger: {system.unquoted_line(message)}")
}

fn describe(unmatched: scan.UnmatchedHolds) -> Text {
  ids = unmatched.ids.map(id => "<{id}>").join(", ")
  people = unmatched.people.map(hold => "{hold}").join(", ")
  var problems = List<Text>()
  if not ids.is_empty() {
    problems.push("no message has or names these held IDs, so nothing can be deleted: {ids}")
  }

  if not people.is_empty() {
    problems.push("no message matches these person holds, so nothing can be deleted: {people}")
  }

  problems.join("; ")
}

// cli keeps an option's last value, and can only refuse repeats of all options or of none. It never
// takes an argument that looks like an option for a value, so each of these is one.
fn is_repeated(option: Str) -> Bool {
  var count = 0
  for argument in Env.args() {
    if argument == "--" { break }
    if argument.cut('=').0 == option { count += 1 }
  }

  count > 1
}

fn main() -> u8 {
  options = cli.read<Options>("purger") catch e { return cli.report(e) }
  for option in ["--policy", "--audit", "--only"] {
    if is_repeated(option) {
      return cli.report(cli.invalid("purger", "{system.unquoted_line(option)} was given twice"))
    }
  }

  run(options) catch failure {
    match failure {
      io.Error(error) => stop(1, "stopped: {error}")
      audit_path.Reserved(_) =>
        stop(2, "the audit log can't be a message in the archive, or {links.file_name}")
      links.Damaged(file) =>
        stop(1, "stopped: \"{file.path}\" is damaged, so restore it from a backup")
      policy.InvalidLine(line) => stop(2, "policy line {line.number}: {line.problem.message}")
      scan.PolicyChanged(_) =>
        stop(1, "stopped: the policy changed during the run, so run it again")
      scan.OpaqueMessage(message) => stop(
        1,
        "stopped: \"{message.path}\" is compressed, encrypted or in UTF-16, and may be part of a held thread",
      )
      scan.UnmatchedHolds(holds) => stop(2, describe(holds))
      scope.InvalidFolder(only) => stop(
        2,
        "--only takes a path from the archive's top, with no .. in it, and not \"{only.folder}\"",
      )
      scope.NoMaildir(only) =>
        stop(2, "--only: the archive has no maildir at or below \"{only.folder}\"")
    }
  }
}
