// What a run deletes, logs and prints, even beside another run or on a failing disk.
import server/scenarios { CommandResult, main_host, read_file, run_command, write_file }
import ../helpers { long_ago, mail }
import ../main {
  audit_log, dry_run, expect_refusal, files, links_file, list_holds, new_year, one_year, real_run,
  saved_links, set_mode, too_old, with_archive, with_messages,
}

test "a dry run says what would go and why" with scenarios {
  stdout = """
    keep Inbox/cur/1 <inbox@x>: folder Inbox has no category
    delete Invoices/cur/2 <old-invoice@x>: dated 2015-01-01, and category invoices is kept for 7 years
    keep News/cur/5 <reply@x>: expired, but the hold on <held@x> covers its thread
    keep News/cur/6 <undated@x>: no readable date
    keep News/cur/7 <future@x>: dated in the future
    delete News/new/8:2,S <8>: dated 2026-01-01, and category newsletters is kept for 1 month
    would delete 2; kept 1 on hold, 2 not expired, 2 with a bad date, 1 with no category

    """
  with_archive(() => {
    before = files()
    expect run_command(dry_run) == CommandResult { stdout }
    expect files() == before
  })
}

test "a run deletes just those, and logs each" with scenarios {
  with_archive(() => {
    var expected = files()
    expected.retain((path, _) => path is not "mail/Invoices/cur/2" | "mail/News/new/8:2,S")
    kept = "kept 1 on hold, 2 not expired, 2 with a bad date, 1 with no category\n"
    expect run_command(real_run) == CommandResult { stdout: "deleted 2; {kept}" }
    expect run_command(real_run) == CommandResult { stdout: "deleted 0; {kept}" }

    log = audit_log()
    expected["audit"] = copy log.bytes
    expected[links_file] = copy saved_links().bytes
    expect files() == expected

    [invoice, newsletter] = log.lines() else panic("expected two lines")
    expect invoice.starts_with(`{"event":"delete","time":"2027-03-01T`)
    expect invoice.ends_with(
      `"path":"Invoices/cur/2","id":"old-invoice@x","links":[],`
        + `"date":"2015-01-01T10:00:00.000Z","category":"invoices","retention":"7 years"}`
    )
    expect newsletter.contains(`"path":"News/new/8:2,S"`)
  })
}

test "a name or an ID can't forge a line or control the terminal" with scenarios {
  with_archive(() => {
    write_file("mail/News/cur/a\nkeep b", mail("\u{1b}[2J@x", long_ago))
    listing = run_command(dry_run).stdout
    expect listing.lines().size == 8 and not listing.contains("\u{1b}")

    write_file("policy", "matter \u{1b}[2J\nhold <\u{1b}[2J@x>\n")
    held = run_command(list_holds).stdout
    expect held.lines().size == 3 and not held.contains("\u{1b}")
  })
}

test "a file that can't be removed is reported, and the others still go" with scenarios {
  with_archive(() => {
    set_mode("mail/Invoices/cur", 0o500)
    result = run_command(real_run)
    expect result.exit_code == 1 and result.stdout.starts_with("deleted 1; failed to delete 1;")
    expect result.stderr.contains(`couldn't delete "mail/Invoices/cur/2": access is denied`)
    expect read_file("mail/News/new/8:2,S") is none

    cancellation = audit_log().lines()[1]
    expect cancellation.contains(`"event":"cancel"`) and cancellation.contains("Invoices/cur/2")
  })
}

test "two runs at once act as if one ran after the other" with scenarios {
  (first, second) = each((real_run, real_run), (real_run, dry_run), (dry_run, real_run))
  with_archive(() => scenarios.check_concurrent(first, second, reads: [dry_run]))
}

test "whatever fails, held mail stays and deleted mail is in the audit log" with scenarios {
  with_archive(() => {
    write_file("mail/Invoices/cur/2", mail("old-invoice@x", long_ago, "<order@x>"))
    before = files()
    _ = simulate(() => run_command(real_run))
    scenarios.power_loss()
    main_host().start()

    log = read_file("audit") else ""
    for path in before.keys().filter(path => read_file(path) is none) {
      expect path is "mail/Invoices/cur/2" | "mail/News/new/8:2,S"
      expect log.contains("\"path\":\"{path.trim_prefix("mail/")}\"")
    }

    if read_file("mail/Invoices/cur/2") is none { expect saved_links().contains("order@x") }

    expect run_command(real_run).exit_code == 0
    expect run_command(dry_run).stdout.contains("would delete 0; kept 1 on hold, 2 not expired")
  })
}

test "hidden and unfinished files aren't mail, and a file's name is held exactly" with scenarios {
  stdout = """
    keep cur/1400.M1.mx:2,S <1400.M1.mx>: expired, but the hold on <1400.M1.mx> covers its thread
    keep cur/2 <b@x>: dated in the future
    delete new/4 <4>: dated 2015-01-01, {too_old}
    would delete 1; kept 1 on hold, 0 not expired, 1 with a bad date, 0 with no category

    """
  with_messages("hold <1400.M1.mx>", [], () => {
    write_file("mail/cur/1400.M1.mx:2,S", "{new_year}\n\nbody\n")
    write_file("mail/cur/2", "Received: by mx; {long_ago}\n" + mail("b@x", "1 Jan 2999 10:00 GMT"))
    write_file("mail/cur/.hidden", mail("c@x", long_ago))
    write_file("mail/tmp/3", mail("d@x", long_ago))
    write_file("mail/new/4", "{new_year}\n\nbody\n")
    expect run_command(dry_run) == CommandResult { stdout }

    typo = "<1400.m1.mx>"
    write_file("policy", one_year + "hold {typo}")
    expect_refusal(2, "no message has or names these held IDs, so nothing can be deleted: {typo}")
  })
}
