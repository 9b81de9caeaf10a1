// purger ARCHIVE --policy FILE
import cli
import io
import system
import ./policy
import ./purge

// Lists the archived mail whose retention period has ended, and whose thread has no legal hold.
data Options {
  archive: cli.File,
  policy: cli.File,  // the file of categories, folders and holds
}

Options is cli.Cli { archive as "ARCHIVE", policy as "--policy FILE" }

fn run(options: Options) -> u8 {
  paths = purge.Paths { archive: options.archive.path(), policy: options.policy.path() }
  for line in purge.dry_run(paths, Clock.now()) { Console.print(line) }
  0
}

fn stop(exit_code: u8, message: Str) -> u8 {
  io.report(exit_code, "purger: {system.unquoted_line(message)}")
}

fn main() -> u8 {
  options = cli.read<Options>("purger") catch e { return cli.report(e) }
  run(options) catch failure {
    match failure {
      io.Error(error) => stop(1, "stopped: {error}")
      policy.InvalidLine(line) => stop(2, "policy line {line.number}: {line.problem.message}")
      purge.UnmatchedHolds(holds) => {
        ids = holds.ids.map(id => "<{id}>").join(", ")
        stop(2, "no message has or names these held IDs, so nothing can be deleted: {ids}")
      }
    }
  }
}
