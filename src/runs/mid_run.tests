// The mail or the policy changes during a run, at each of its file operations in turn.
import io
import sim
import server/scenarios { CommandResult, main_host, read_file, run_command, write_file }
import ../helpers { StoredLink, categories, long_ago, mail, yesterday }
import ../main { files, list_holds, real_run, saved_links, set_mode, summary, with_empty_disk }

const victim = "mail/News/cur/victim"
const most_file_operations = 130

// Starts a run that would delete `victim`, and calls `meddle` before one of its file operations.
// Returns the run's result, and whether `meddle` came before the victim's audit line was written.
fn run_interrupted(
  operation: Int,
  meddle: concurrent fn(),
  hold: Str = "<held@x>",
  command: Str = real_run,
) -> (CommandResult, Bool) {
  // The simulator would delay the reading of changes that are already queued, which then looks like
  // an empty queue. The real read is immediate, as test/races.sh checks.
  sim.set_max_delay(0ms)

  write_file("policy", categories + "hold {hold}\n")
  write_file("mail/Invoices/cur/held", mail("held@x", yesterday))
  write_file(victim, mail("victim@x", long_ago))
  (result, was_in_time) = sim.pause_at_file_operation(
    operation,
    1m,
    () => run_command(command),
    _ => {
      meddle()
      (read_file("audit") else "").is_empty()
    },
  )

  if operation == most_file_operations { expect was_in_time is none }  // So none was left out.
  (result, was_in_time == true)
}

// The audit log ends with a deletion just if the victim is gone.
fn is_audit_log_true() -> Bool {
  last_line = (read_file("audit") else "").lines().last() else ""
  last_line.contains(`"event":"delete"`) == (read_file(victim) is none)
}

test "a reply that arrives during a run protects its thread" with scenarios {
  folder = each("Invoices", "Made/Just/Now")
  operation = each(1..=most_file_operations)
  with_empty_disk(() => {
    reply = mail("late@x", yesterday, "<held@x> <victim@x>")
    (result, was_in_time) =
      run_interrupted(operation, () => write_file("mail/{folder}/new/late", reply))
    expect result.exit_code == 0 and is_audit_log_true()
    if was_in_time {
      expect files().has(victim) and result.stdout.contains("kept 1 on hold")

      scenarios.remove_file("mail/{folder}/new/late")
      expect run_command(real_run).stdout.starts_with("deleted 0; kept 1 on hold")
    }
  })
}

test "a reply that arrives in another mailbox during --only protects its thread" with scenarios {
  operation = each(1..=most_file_operations)
  with_empty_disk(() => {
    reply = mail("late@x", yesterday, "<held@x> <victim@x>")
    (result, was_in_time) = run_interrupted(
      operation,
      () => write_file("mail/Invoices/new/late", reply),
      command: "{real_run} --only News",
    )
    expect result.exit_code == 0 and is_audit_log_true()
    if was_in_time {
      expect files().has(victim) and result.stdout == summary("deleted", 0, 1, 0)
    }
  })
}

test "a held person's mail that arrives during a run protects its thread" with scenarios {
  operation = each(1..=most_file_operations)
  with_empty_disk(() => {
    write_file("mail/Inbox/cur/first", "To: ann@x\n\n")
    late = "From: ann@x\n" + mail("late@x", yesterday, "<victim@x>")
    (result, was_in_time) = run_interrupted(
      operation,
      () => write_file("mail/Inbox/new/late", late),
      hold: "person ann@x",
    )
    expect result.exit_code == 0 and is_audit_log_true()
    if was_in_time {
      expect files().has(victim) and result.stdout.contains("kept 1 on hold")

      scenarios.remove_file("mail/Inbox/new/late")
      expect run_command(real_run).stdout.starts_with("deleted 0; kept 1 on hold")
    }
  })
}

test "a compressed reply that arrives during a run stops it" with scenarios {
  operation = each(1..=most_file_operations)
  with_empty_disk(() => {
    (result, was_in_time) =
      run_interrupted(operation, () => write_file("mail/News/new/late", StoredLink.gzip.bytes()))
    expect is_audit_log_true()
    if was_in_time { expect result.exit_code == 1 and files().has(victim) }
  })
}

test "a hold that is placed during a run protects its thread" with scenarios {
  operation = each(1..=most_file_operations)
  with_empty_disk(() => {
    (_, was_in_time) =
      run_interrupted(operation, () => write_file("policy", categories + "hold <victim@x>\n"))
    expect is_audit_log_true()
    if was_in_time { expect files().has(victim) }
  })
}

test "a link that is moved during a run isn't missed" with scenarios {
  (from, to): (Path, Path) =
    each(("mail/Old/cur/link", "mail/Invoices/cur/link:2,S"), ("mail/Old", "mail/Archived"))
  operation = each(1..=most_file_operations)
  with_empty_disk(() => {
    write_file("mail/Old/cur/link", mail("link@x", yesterday, "<held@x> <victim@x>"))
    (result, _) =
      run_interrupted(operation, () => main_host().run_function(() => io.rename(from, to)))
    expect result.exit_code == 0 and files().has(victim)
  })
}

test "a held file that is moved during --holds is listed once" with scenarios {
  operation = each(1..=most_file_operations)
  with_empty_disk(() => {
    sim.set_max_delay(0ms)  // As in run_interrupted.
    write_file("policy", "hold person ann@x\n")
    write_file("mail/cur/1", "To: ann@x\n" + mail("a@x", yesterday))
    write_file("mail/new/2", mail("b@x", yesterday, "<a@x>"))
    (result, moved) = sim.pause_at_file_operation(
      operation,
      1m,
      () => run_command(list_holds),
      _ => main_host().run_function(() => io.rename("mail/new/2", "mail/cur/2:2,S")),
    )

    if operation == most_file_operations { expect moved is none }
    expect result.stdout.replace("cur/2:2,S", "new/2")
      == "matter (none): 2 held\n  cur/1 <a@x>: direct\n  new/2 <b@x>: by thread\ntotal: 2 held\n"
  })
}

test "a message that is replaced during a run is judged as it now is" with scenarios {
  replacement = each(mail("young@x", yesterday), mail("victim@x", long_ago, "<held@x>"))
  operation = each(1..=most_file_operations)
  with_empty_disk(() => {
    (result, was_in_time) = run_interrupted(operation, () => write_file(victim, replacement))
    expect result.exit_code == 0
    if was_in_time {
      expect read_file(victim) == replacement and is_audit_log_true()
    }
  })
}

test "a message that gains a link during a run stays until that link is saved" with scenarios {
  can_save = each(true, false)
  operation = each(1..=most_file_operations)
  with_empty_disk(() => {
    (result, was_in_time) = run_interrupted(operation, () => {
      write_file(victim, mail("victim@x", long_ago, "<gained@x>"))
      if not can_save { set_mode("mail", 0o500) }
    })

    if can_save { expect result.exit_code == 0 }
    if was_in_time and not files().has(victim) { expect saved_links().contains("gained@x") }
  })
}

test "a message that is refiled during a run is kept, and isn't counted as deleted" with scenarios {
  operation = each(1..=most_file_operations)
  with_empty_disk(() => {
    write_file("mail/Inbox/cur/other", mail("other@x", long_ago))
    (result, was_in_time) = run_interrupted(operation, () => {
      if read_file(victim) is none { return }
      main_host().run_function(() => io.rename(victim, "mail/Inbox/cur/victim"))
    })

    expect result.exit_code == 0
    if was_in_time {
      expect files().has("mail/Inbox/cur/victim") and result.stdout.starts_with("deleted 0;")
      expect not ((read_file("audit") else "").lines().last() else "").contains(`"event":"delete"`)
    }
  })
}

test "a folder that can't be read stops the run, even if it arrives midway" with scenarios {
  operation = each(1..=most_file_operations)
  with_empty_disk(() => {
    write_file("imported/cur/late", mail("late@x", yesterday, "<held@x> <victim@x>"))
    set_mode("imported/cur", 0)
    (result, was_in_time) = run_interrupted(operation, () => {
      main_host().run_function(() => io.rename("imported", "mail/Imported"))
    })

    expect is_audit_log_true()
    if was_in_time { expect result.exit_code == 1 and files().has(victim) }
  })
}
