// The mistakes in the policy or the command line, and the unreadable mail, that stop a run.
import server/scenarios { CommandResult, run_command, write_file }
import ../helpers { StoredLink, categories }
import ../main {
  dry_run, expect_refusal, expired, files, links_file, new_year, one_year, real_run, set_mode,
  summary, with_archive, with_mailboxes, with_messages,
}

test "a mistake in the policy stops the run" with scenarios {
  with_archive(() => {
    write_file("policy", categories + "hodl <held@x>\n")
    expect_refusal(
      2,
      "policy line 5: expected a line that begins with category, folder, matter, hold or #",
    )

    write_file("policy", categories + "hold <hled@x>\n")
    expect_refusal(2, "no message has or names these held IDs, so nothing can be deleted: <hled@x>")

    scenarios.remove_file("policy")
    expect_refusal(1, `stopped: "policy": no such file or folder`)
  })
}

test "a hold isn't lost in a comment that ends in a bare carriage return" with scenarios {
  with_archive(() => {
    write_file("policy", categories + "# Smith v. Jones\rhold <held@x>\n")
    expect_refusal(2, "policy line 5: this line has a line break other than LF or CR LF in it")
  })
}

test "a mistake in a person hold is reported with its line" with scenarios {
  hold = "hold person ann@client.example from 2015-01-01 to 2015-02-30"
  with_messages(hold, ["{new_year}\nFrom: ann@client.example"], () => {
    expect_refusal(2, "policy line 3: expected a date that exists, such as 2015-03-31")
  })
}

test "a person hold that matches nothing stops the run" with scenarios {
  hold = each("anne@client.example", "ann@client.example from 2051-01-01")
  holds = "hold person ann@client.example\nhold person {hold}\n"
  problem = "no message matches these person holds, so nothing can be deleted: {hold}"
  with_messages(holds, ["{new_year}\nFrom: ann@client.example", new_year], () => {
    expect_refusal(2, problem)

    write_file("policy", one_year + holds + "hold <typo@x>")
    expect_refusal(
      2,
      "no message has or names these held IDs, so nothing can be deleted: <typo@x>; {problem}",
    )
  })
}

test "a second --policy is refused, since it would drop the first one's holds" with scenarios {
  with_messages("", [new_year], () => {
    write_file("holds", "hold <a@x>\n")
    before = files()
    result = run_command("mail --policy holds --policy policy --audit audit")
    expect result.exit_code == 2 and result.stdout == "" and result.stderr.contains("--policy")
    expect files() == before
  })
}

// The options come from --help, so that one that's added later is tried too.
test "no option's value is dropped for a later one" with scenarios {
  kind = each("", "--dry-run", "--holds")
  (first, second) = (each(" ", "="), each(" ", "="))
  with_mailboxes(() => {
    help = run_command("--help").stdout
    options = help.lines().filter_map(line => match line.words().list() {
      [name, value, ..] if name.starts_with("--") and value == value.upper_ascii() => some(name)
      else => none
    })

    expect options.size >= 3
    before = files()
    for option in options {
      others = ["--policy", "--audit"].filter(other => other != option)
      command = "mail {kind} " + others.map(other => "{other} {other[2..]}").join(" ")
      for value in [option[2..], "ann"] {
        result = run_command("{option}{first}{value} {command} {option}{second}{option[2..]}")
        expect result.exit_code == 2 and result.stdout == ""
        expect result.stderr.starts_with("purger: {option} was given twice")
          or (option == "--only" and kind == "--holds" and result.stderr.contains("--only"))
      }
    }

    expect files() == before
  })
}

test "nothing else is taken for a repeated option" with scenarios {
  with_mailboxes(() => {
    write_file("--only/cur/.keep", "")
    expect run_command("{dry_run} --dry-run") == run_command(dry_run)
    expect run_command("--policy policy --audit=--only=log --only . -- --only")
      == CommandResult { stdout: summary("deleted", 0, 0, 0) }
  })
}

test "mail that can't be read stops the run, since it may be in a held thread" with scenarios {
  path = each("mail/Inbox/cur/1", "mail/Inbox/cur")
  with_archive(() => {
    set_mode(path, 0)
    expect_refusal(1, "stopped: \"{path}\": access is denied")
  })
}

test "a hold isn't cut off by a compressed message" with scenarios {
  link = each(StoredLink.gzip, :pgp)
  with_messages(
    "hold <held@x>",
    expired(["Message-ID: <held@x>", "Message-ID: <victim@x>"]),
    () => {
      write_file("mail/cur/link", link.bytes())
      expect_refusal(
        1,
        `stopped: "cur/link" is compressed, encrypted or in UTF-16, and may be part of a held thread`,
      )
    },
  )
}

test "a compressed message stops the run while a person is held" with scenarios {
  with_messages("hold person ann@x", ["To: ann@x", new_year], () => {
    write_file("mail/cur/link", StoredLink.gzip.bytes())
    expect_refusal(
      1,
      `stopped: "cur/link" is compressed, encrypted or in UTF-16, and may be part of a held thread`,
    )
  })
}

test "however a link is stored, a hold reaches past it, and unheld mail goes" with scenarios {
  link = each(StoredLink.all)
  with_messages(
    "hold <held@x>",
    expired(["Message-ID: <held@x>", "Message-ID: <victim@x>"]),
    () => {
      write_file("mail/cur/link", link.bytes())
      _ = run_command(real_run)
      expect files().has("mail/cur/1") and files().has("mail/cur/2")

      write_file("policy", one_year)
      expect run_command(real_run) == CommandResult {
        stdout: "deleted 2; kept 0 on hold, 0 not expired, 1 with a bad date, 0 with no category\n",
      }
    },
  )
}

// Each step adds a mistake that's reported ahead of all those before it.
test "a run with several mistakes reports them in a fixed order" with scenarios {
  no_log_folder = "mail --policy policy --audit no/audit"
  log_is_mail = "mail --policy policy --audit mail/new/audit"
  with_messages("hold <typo@x>", [new_year], () => {
    expect_refusal(2, "no message has or names these held IDs, so nothing can be deleted: <typo@x>")

    write_file(links_file, "")
    expect_refusal(1, "stopped: \"{links_file}\" is damaged, so restore it from a backup")

    set_mode("mail/cur/1", 0)
    expect_refusal(1, `stopped: "mail/cur/1": access is denied`)

    write_file("audit", "")
    set_mode("audit", 0)
    expect_refusal(1, `stopped: "audit": access is denied`)
    expect_refusal(1, `stopped: "no/audit": no such file or folder`, no_log_folder, only: ".")

    no_maildir = `--only: the archive has no maildir at or below "bo"`
    expect_refusal(2, no_maildir, no_log_folder, only: "bo")

    reserved = "the audit log can't be a message in the archive, or purger-links"
    expect_refusal(2, reserved, log_is_mail, only: "bo")

    write_file("policy", "matter")
    expect_refusal(2, "policy line 1: expected `matter NAME`", log_is_mail, only: "bo")
  })
}
