// A hold reaches across mail that has gone, by the audit log and purger-links.
import server/scenarios { CommandResult, main_host, read_file, run_command, write_file }
import ../helpers { last_year, long_ago, mail, yesterday }
import ../main {
  audit_log, dry_run, expect_listing, expect_refusal, expired, files, links_file, new_year,
  real_run, saved_links, set_mode, summary, too_old, two_periods, with_archive, with_empty_disk,
  with_messages,
}

const one_period = "category c: 7 years\nfolder .: c\nfolder Kept: c\n"

// Returns the line that an earlier run logged as it deleted a message with one link.
fn audit_line(id: Str, link: Str) -> Text {
  `{"event":"delete","time":"2022-01-07T03:00:00.120Z","path":"cur/0",`
    + "\"id\":\"{id}\",\"links\":[\"{link}\"],"
    + `"date":"2015-01-01T10:00:00.000Z","category":"c","retention":"7 years"}`
    + "\n"
}

test "a message that was deleted before a hold still joins its thread" with scenarios {
  held = each("first@x", "middle@x")
  with_archive(() => {
    write_file("mail/Invoices/cur/first", mail("first@x", last_year))
    write_file("mail/News/cur/middle", mail("middle@x", last_year, "<first@x>"))
    write_file("mail/Invoices/cur/last", mail("last@x", last_year, "<middle@x>"))
    expect run_command(real_run).exit_code == 0 and read_file("mail/News/cur/middle") is none

    write_file("policy", "category all: 1 day\nfolder Invoices: all\nhold <{held}>\n")
    expect run_command(real_run).exit_code == 0
    expect read_file("mail/Invoices/cur/3") is none
    expect files().has("mail/Invoices/cur/first") and files().has("mail/Invoices/cur/last")
  })
}

test "a deleted message still joins its thread by its encoded links" with scenarios {
  link = "In-Reply-To: =?utf-8?q?=3Cfirst=40x?=\n =?utf-8?q?=2Eexample=3E?=\n"
  with_empty_disk(() => {
    write_file("policy", "category c: 7 years\ncategory k: forever\nfolder .: c\nfolder Kept: k\n")
    write_file("mail/Kept/cur/1", mail("first@x.example", long_ago))
    write_file("mail/cur/2", link + mail("middle@x.example", long_ago))
    write_file("mail/Kept/cur/3", mail("last@x.example", long_ago, "<middle@x.example>"))
    expect run_command(real_run) == CommandResult {
      stdout: "deleted 1; kept 0 on hold, 2 not expired, 0 with a bad date, 0 with no category\n",
    }

    expect audit_log().contains(`"id":"middle@x.example","links":["first@x.example"],`)

    write_file("policy", "category c: 7 years\nfolder Kept: c\nhold <first@x.example>\n")
    stdout = """
      keep Kept/cur/1 <first@x.example>: expired, but the hold on <first@x.example> covers its thread
      keep Kept/cur/3 <last@x.example>: expired, but the hold on <first@x.example> covers its thread
      would delete 0; kept 2 on hold, 0 not expired, 0 with a bad date, 0 with no category

      """
    expect run_command(dry_run) == CommandResult { stdout }
  })
}

test "an audit line whose IDs were logged undecoded still joins its thread" with scenarios {
  (id, link) = each(
    ("middle@x", "=?utf-8?q?=3Cfirst=40x=3E?="),
    ("middle@x", "=?utf-8?b?PGZpcnN0QHg+?="),
    ("middle@x", "fi?==?utf-8?q?rst@x"),  // The field was =?utf-8?q?<fi?= =?utf-8?q?rst@x>?=
    ("=?utf-8?q?=3Cmiddle=40x=3E?=", "first@x"),
    ("middle@x", "=?utf-8?q?=3Cfirst=40x=3E_=3Cb=40"),
  )
  headers = [
    "Message-ID: <first@x>",
    "Message-ID: <last@x>\nIn-Reply-To: <middle@x>",
    "Message-ID: <other@x>",
  ]
  with_messages("hold <first@x>", expired(headers), () => {
    write_file("audit", audit_line(id, link))
    expect_listing(["first@x", "last@x"], deleted: ["other@x"])
  })
}

test "an audit line after a torn one still joins its thread" with scenarios {
  headers: List<Text> = [new_year, "{new_year}\nIn-Reply-To: <gone@x>", new_year]
  stdout = """
    keep cur/1 <a@x>: expired, but the hold on <a@x> covers its thread
    keep cur/2 <b@x>: expired, but the hold on <a@x> covers its thread
    delete cur/3 <c@x>: dated 2015-01-01, {too_old}
    {summary("would delete", 1, 2, 0)}
    """
  stderr = "purger: skipped line 1 of the audit log, which is damaged\n"
  with_messages("hold <a@x>", headers, () => {
    torn = `{"event":"delete","ti`
    write_file("audit", "{torn}\n" + audit_line("gone@x", "=?utf-8?q?=3Ca=40x=3E?="))
    expect run_command(dry_run) == CommandResult { stdout, stderr }
  })
}

test "a hold reaches across deleted mail after the audit log is rotated" with scenarios {
  with_empty_disk(() => {
    write_file("policy", two_periods)
    write_file("audit", audit_line("b@x", "a@x"))
    write_file("mail/Kept/cur/1", mail("first@x", long_ago))
    write_file("mail/cur/2", mail("middle@x", long_ago, in_reply_to: "<first@x>"))
    write_file("mail/Kept/cur/3", mail("last@x", long_ago, in_reply_to: "<middle@x>"))
    write_file("mail/Kept/cur/4", mail("a@x", long_ago))
    write_file("mail/Kept/cur/5", mail("c@x", long_ago, in_reply_to: "<b@x>"))
    write_file("mail/Kept/cur/6", mail("other@x", long_ago))
    expect run_command(real_run) == CommandResult { stdout: summary("deleted", 1, 0, 5) }

    write_file("audit", "")
    write_file("policy", one_period + "hold <first@x>\nhold <a@x>\n")
    stdout = """
      keep Kept/cur/1 <first@x>: expired, but the hold on <first@x> covers its thread
      keep Kept/cur/3 <last@x>: expired, but the hold on <first@x> covers its thread
      keep Kept/cur/4 <a@x>: expired, but the hold on <a@x> covers its thread
      keep Kept/cur/5 <c@x>: expired, but the hold on <a@x> covers its thread
      delete Kept/cur/6 <other@x>: dated 2015-01-01, and category c is kept for 7 years
      {summary("would delete", 1, 4, 0)}
      """
    expect run_command(dry_run) == CommandResult { stdout }
  })
}

test "a hold reaches across mail that someone else has replaced" with scenarios {
  with_empty_disk(() => {
    write_file("policy", two_periods + "hold <first@x>\n")
    write_file("mail/cur/1", mail("first@x", long_ago))
    write_file("mail/cur/2", mail("middle@x", long_ago, in_reply_to: "<first@x>"))
    write_file("mail/cur/3", mail("last@x", long_ago, in_reply_to: "<middle@x>"))
    write_file("mail/Kept/cur/4", mail("p@x", long_ago))
    write_file("mail/Kept/cur/5", mail("q@x", long_ago, in_reply_to: "<p@x>"))
    expect run_command(real_run) == CommandResult { stdout: summary("deleted", 0, 3, 2) }

    write_file("mail/cur/2", mail("other@x", long_ago))
    write_file("mail/Kept/cur/5", mail("another@x", long_ago))
    expect run_command(real_run) == CommandResult { stdout: summary("deleted", 1, 2, 2) }

    write_file("policy", one_period + "hold <first@x>\nhold <q@x>\n")
    stdout = """
      keep Kept/cur/4 <p@x>: expired, but the hold on <q@x> covers its thread
      delete Kept/cur/5 <another@x>: dated 2015-01-01, and category c is kept for 7 years
      keep cur/1 <first@x>: expired, but the hold on <first@x> covers its thread
      keep cur/3 <last@x>: expired, but the hold on <first@x> covers its thread
      {summary("would delete", 1, 3, 0)}
      """
    expect run_command("mail --policy policy --audit new-audit --dry-run")
      == CommandResult { stdout }
  })
}

test "a file of links that's damaged or can't be read stops the run" with scenarios {
  with_archive(() => {
    expect run_command(real_run).exit_code == 0
    write_file("mail/News/cur/expired", mail("expired@x", long_ago))
    set_mode(links_file, 0)
    expect_refusal(1, "stopped: \"{links_file}\": access is denied")

    set_mode(links_file, 0o600)
    write_file(links_file, each("", saved_links().replace("held@x", "hald@x")))
    expect_refusal(1, "stopped: \"{links_file}\" is damaged, so restore it from a backup")
  })
}

test "nothing is deleted while the links can't be written" with scenarios {
  with_archive(() => {
    before = files()
    main_host().edit_disk(disk => { disk.free_bytes = 10 })
    result = run_command(real_run)
    expect result.exit_code == 1 and result.stderr.contains(links_file) and files() == before

    main_host().edit_disk(disk => { disk.free_bytes = 1_000_000 })
    expect run_command(real_run).stdout.starts_with("deleted 2;")
  })
}

// This leaves out the checksum's digits, whose number varies with the order of the IDs.
fn links_size() -> Int { saved_links().trim_end().trim_end_chars(digits).size }

const digits = ascii_set("0123456789")

test "only a real run with new links adds to their file" with scenarios {
  with_archive(() => {
    expect run_command(real_run).exit_code == 0
    size = links_size()
    write_file("mail/News/cur/copy", mail("reply@x", yesterday, "<held@x>"))
    write_file("mail/News/cur/alone", mail("alone@x", long_ago))
    for _ in 0..2 {
      expect run_command(real_run).exit_code == 0 and links_size() == size
    }

    write_file("mail/News/cur/answer", mail("answer@x", yesterday, "<alone@x>"))
    before = files()
    expect run_command(dry_run).exit_code == 0 and files() == before
    expect run_command(real_run).exit_code == 0 and links_size() > size
  })
}
