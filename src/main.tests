// These tests run the real main on a simulated machine.
import file_details
import server/scenarios { CommandResult, main_host, read_file, run_command, write_file }
import ./helpers { categories, last_year, long_ago, mail, yesterday }

const dry_run = "mail --policy policy"

// Runs a scene on an archive that has a message for each verdict.
fn with_archive(scene: fn()) {
  scenarios.run(main, autostart: false, () => {
    write_file("policy", categories + "hold <held@x>\n")
    write_file("mail/Inbox/cur/1", mail("inbox@x", long_ago))
    write_file("mail/Invoices/cur/2", mail("old-invoice@x", long_ago))
    write_file("mail/Invoices/cur/3", mail("invoice@x", last_year))
    write_file("mail/Invoices/cur/4", mail("held@x", yesterday))
    write_file("mail/News/cur/5", mail("reply@x", last_year, "<held@x>"))
    write_file("mail/News/cur/6", mail("undated@x", "soon"))
    write_file("mail/News/cur/7", mail("future@x", "1 Jan 2099 10:00 GMT"))
    write_file("mail/News/new/8:2,S", "Date: {last_year}\n\nThis has no ID.\n")
    write_file("mail/News/tmp/9", mail("unfinished@x", long_ago))
    scene()
  })
}

test "a dry run says what would go and why" with scenarios {
  stdout = """
    keep Inbox/cur/1 <inbox@x>: folder Inbox has no category
    delete Invoices/cur/2 <old-invoice@x>: dated 2015-01-01, and category invoices is kept for 7 years
    keep News/cur/5 <reply@x>: expired, but the hold on <held@x> covers its thread
    keep News/cur/6 <undated@x>: no readable date
    keep News/cur/7 <future@x>: dated in the future
    delete News/new/8:2,S <8>: dated 2026-01-01, and category newsletters is kept for 1 month
    would delete 2; kept 1 on hold, 2 not expired, 2 with a bad date, 1 with no category

    """
  with_archive(() => { expect run_command(dry_run) == CommandResult { stdout } })
}

test "a message with no Message-ID is held by its file's name" with scenarios {
  with_archive(() => {
    write_file("policy", categories + "hold <8>\n")
    expect run_command(dry_run).stdout.contains("keep News/new/8:2,S <8>: expired, but the hold")
  })
}

test "a name or an ID can't forge a line or control the terminal" with scenarios {
  with_archive(() => {
    write_file("mail/News/cur/a\nkeep b", mail("\u{1b}[2J@x", long_ago))
    listing = run_command(dry_run).stdout
    expect listing.lines().size == 8 and not listing.contains("\u{1b}")
  })
}

// Checks that the command stops with this exit code and message.
fn expect_refusal(exit_code: Int, message: Str) {
  expect run_command(dry_run) == CommandResult { exit_code, stderr: "purger: {message}\n" }
}

test "a mistake in the policy stops the run" with scenarios {
  with_archive(() => {
    write_file("policy", categories + "hodl <held@x>\n")
    expect_refusal(2, "policy line 5: expected a line that begins with category, folder, hold or #")

    write_file("policy", categories + "hold <hled@x>\n")
    expect_refusal(2, "no message has or names these held IDs, so nothing can be deleted: <hled@x>")

    scenarios.remove_file("policy")
    expect_refusal(1, `stopped: "policy": no such file or folder`)
  })
}

test "mail that can't be read stops the run, since it may be in a held thread" with scenarios {
  path = each("mail/Inbox/cur/1", "mail/Inbox/cur")
  with_archive(() => {
    main_host().run_function(() => file_details.chmod(system.any_path(path), 0))
    expect_refusal(1, "stopped: \"{path}\": access is denied")
  })
}
