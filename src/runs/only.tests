// What --only covers, and when it's refused.
import server/scenarios { CommandResult, run_command, write_file }
import ../helpers { StoredLink, long_ago, mail }
import ../main {
  audit_log, dry_run, expect_refusal, files, mailboxes, new_year, real_run, set_mode, summary,
  too_old, with_empty_disk, with_mailboxes, with_messages,
}

test "--only lists, deletes and counts just one mailbox" with scenarios {
  kept = "kept 0 on hold, 1 not expired, 1 with a bad date, 1 with no category"
  anns = """
    keep ann/.Misc/cur/4 <d@x>: folder ann/.Misc has no category
    delete ann/.Sent/cur/2 <b@x>: dated 2015-01-01, {too_old}
    delete ann/cur/1 <a@x>: dated 2015-01-01, {too_old}
    keep ann/new/5 <e@x>: no readable date
    would delete 2; {kept}

    """
  the_rest = """
    keep ann/.Misc/cur/4 <d@x>: folder ann/.Misc has no category
    keep ann/new/5 <e@x>: no readable date
    delete anna/cur/6 <f@x>: dated 2015-01-01, {too_old}
    keep bob/.Misc/cur/8 <h@x>: folder bob/.Misc has no category
    delete bob/cur/7 <g@x>: dated 2015-01-01, {too_old}
    would delete 2; kept 0 on hold, 1 not expired, 1 with a bad date, 2 with no category

    """
  with_mailboxes(() => {
    expect run_command("{dry_run} --only ann") == CommandResult { stdout: anns }
    expect run_command("{real_run} --only ann/") == CommandResult { stdout: "deleted 2; {kept}\n" }
    [first, second] = audit_log().lines() else panic("expected two lines")
    expect first.contains(`"path":"ann/.Sent/cur/2"`) and second.contains(`"path":"ann/cur/1"`)

    expect run_command("{real_run} --only cy")
      == CommandResult { stdout: summary("deleted", 0, 0, 0) }
    expect run_command("{dry_run} --only .") == CommandResult { stdout: the_rest }
  })
}

test "only a slash makes a level for --only" with scenarios {
  stdout =
    "delete .Clients/cur/2 <b@x>: dated 2015-01-01, {too_old}\n" + summary("would delete", 1, 0, 0)
  with_messages("folder .Clients: general\nfolder .Clients.Smith: general", [new_year], () => {
    write_file("mail/.Clients/cur/2", mail("b@x", long_ago))
    write_file("mail/.Clients.Smith/cur/3", mail("c@x", long_ago))
    expect run_command("{dry_run} --only .Clients") == CommandResult { stdout }
  })
}

test "--only may name a folder that isn't a maildir itself" with scenarios {
  lines = "folder staff/ann: general\nfolder staff/bob: general\nfolder info: general\nhold <a@x>"
  stdout = """
    keep staff/ann/cur/1 <a@x>: expired, but the hold on <a@x> covers its thread
    keep staff/ann/cur/2 <b@x>: expired, but the hold on <a@x> covers its thread
    delete staff/bob/cur/3 <c@x>: dated 2015-01-01, {too_old}
    {summary("would delete", 1, 2, 0)}
    """
  with_messages(lines, [], () => {
    write_file("mail/staff/ann/cur/1", mail("a@x", long_ago))
    write_file("mail/staff/ann/cur/2", mail("b@x", long_ago, "<a@x>"))
    write_file("mail/staff/bob/cur/3", mail("c@x", long_ago))
    write_file("mail/info/cur/4", mail("d@x", long_ago))
    expect run_command("{dry_run} --only staff") == CommandResult { stdout }
  })
}

test "--only goes by a message's maildir, and not by its path" with scenarios {
  with_messages("folder Clients: general\nfolder Clients/new: general", [], () => {
    write_file("mail/Clients/new/1", mail("a@x", long_ago))
    write_file("mail/Clients/new/cur/2", mail("b@x", long_ago))
    expect run_command("{real_run} --only Clients/new")
      == CommandResult { stdout: summary("deleted", 1, 0, 0) }
    expect files().has("mail/Clients/new/1")
  })
}

test "a hold in another mailbox reaches in, even once its mail has gone" with scenarios {
  hold = each("<held@x>", "person eve@tax.example")
  with_mailboxes(() => {
    write_file("policy", mailboxes + "hold {hold}")
    write_file("mail/bob/cur/held", "From: eve@tax.example\n" + mail("held@x", long_ago))
    write_file("mail/cy/cur/link", mail("link@x", long_ago, "<held@x> <f@x>"))
    expect run_command("{real_run} --only ann/.Sent")
      == CommandResult { stdout: summary("deleted", 1, 0, 0) }

    // That run had nothing to do with this thread, but has remembered it.
    for path in ["mail/bob/cur/held", "mail/cy/cur/link"] { scenarios.remove_file(path) }
    expect run_command("{real_run} --only anna")
      == CommandResult { stdout: summary("deleted", 0, 1, 0) }
  })
}

test "two mailboxes purged at once act as if one went after the other" with scenarios {
  second = each("{real_run} --only bob", "{dry_run} --only ann", real_run)
  with_empty_disk(() => {
    write_file("policy", mailboxes)
    write_file("mail/ann/cur/1", mail("a@x", long_ago, "<first@x>"))
    write_file("mail/bob/cur/2", mail("b@x", long_ago, "<second@x>"))
    scenarios.check_concurrent("{real_run} --only ann", second, reads: [dry_run])
  })
}

fn expect_no_maildir(folder: Str) {
  expect_refusal(2, "--only: the archive has no maildir at or below \"{folder}\"", only: folder)
}

test "--only is refused for a folder with no maildir" with scenarios {
  folder = each("bo", "bo/", "Ann", "./ann", "ann//", "ann/cur", "ann/cur/1", "notes", "mail/ann")
  with_mailboxes(() => {
    write_file("mail/notes/new", "This is a file.")
    write_file("mail/notes/tmp/1", "")
    expect_no_maildir(folder)
  })
}

test "an archive with no maildir is refused only with --only" with scenarios {
  with_messages("", [], () => {
    write_file("mail/index", "")
    expect_no_maildir(".")
    expect run_command(real_run) == CommandResult { stdout: summary("deleted", 0, 0, 0) }
  })
}

test "--only is refused for an empty or absolute path, or one with .." with scenarios {
  folder = each("", "/", "/ann", "..", "bob/../ann")
  problem = "--only takes a path from the archive's top, with no .. in it, and not \"{folder}\""
  with_mailboxes(() => expect_refusal(2, problem, only: folder))
}

test "--only is refused twice over, or with --holds" with scenarios {
  other = each("--only bob", "--only=ann", "--holds", "--holds --dry-run")
  with_mailboxes(() => {
    before = files()
    result = run_command("{real_run} --only ann {other}")
    expect result.exit_code == 2 and result.stdout == "" and result.stderr.contains("--only")
    expect files() == before
  })
}

test "mail that can't be read in another mailbox stops a run with --only" with scenarios {
  with_mailboxes(() => {
    write_file("policy", mailboxes + "hold <g@x>")
    write_file("mail/bob/cur/link", StoredLink.gzip.bytes())
    expect_refusal(
      1,
      `stopped: "bob/cur/link" is compressed, encrypted or in UTF-16, and may be part of a held thread`,
      only: "ann",
    )

    set_mode("mail/bob/cur/link", 0)
    expect_refusal(1, `stopped: "mail/bob/cur/link": access is denied`, only: "ann")
    expect_no_maildir("bo")
  })
}
