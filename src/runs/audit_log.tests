// Where the audit log may be, and what happens if it's damaged or can't be written.
import file_details
import io
import system
import server/scenarios { CommandResult, main_host, run_command, write_file }
import ../helpers { long_ago, mail }
import ../main {
  audit_log, dry_run, expect_refusal, files, links_file, real_run, saved_links, set_mode, summary,
  two_periods, with_archive, with_empty_disk,
}

test "a torn audit line is reported and left as it is" with scenarios {
  torn = `{"event":"delete","ti`
  with_archive(() => {
    write_file("audit", torn)
    result = run_command(real_run)
    expect result.exit_code == 0
    expect result.stderr == "purger: skipped line 1 of the audit log, which is damaged\n"
    expect audit_log().lines().size == 3 and audit_log().lines()[0] == torn
  })
}

test "nothing is deleted if the audit log can't be written" with scenarios {
  with_archive(() => {
    write_file("audit", "")
    set_mode("audit", 0o400)
    var expected = files()
    expect run_command("mail --policy policy --audit ./policy").exit_code == 2
    expect files() == expected

    expect run_command(real_run).exit_code == 1
    expected[links_file] = copy saved_links().bytes
    expect files() == expected
  })
}

fn expect_audit_refusal(command: Str) {
  expect_refusal(2, "the audit log can't be a message in the archive, or purger-links", command)
}

test "the audit log can't be a message" with scenarios {
  log = each("mail/Kept/../cur/1", "mail/cur/2", "mail/cur/audit.log")
  with_empty_disk(() => {
    write_file("policy", two_periods + "hold <first@x>\n")
    write_file("mail/cur/1", mail("first@x", long_ago))
    write_file("mail/cur/2", mail("other@x", long_ago))
    write_file("mail/Kept/cur/3", mail("p@x", long_ago))
    expect_audit_refusal("mail --policy policy --audit {log}")
  })
}

// Where an audit log may be put.
table Place  | path: Str              | is_allowed: Bool {
  in_cur     | "mail/cur/log"         | false
  in_new     | "mail/A/B/new/log:2,S" | false
  named_cur  | "mail/cur/cur"         | false
  links      | "mail/purger-links"    | false
  outside    | "logs/cur/log"         | true
  at_top     | "mail/log"             | true
  hidden     | "mail/cur/.log"        | true
  in_tmp     | "mail/tmp/log"         | true
  like_links | "mail/A/purger-links"  | true
}

type Spelling = plain | dots | slashes | absolute | linked_folder | link | two_links | hard_link

// Makes any links that it takes, and returns another way to name `path`.
fn Spelling.of(self, path: Str) -> Text {
  (folder, some(name)) = path.cut_last('/') else panic("expected a folder")
  main_host().run_function(() => {
    match self {
      :plain => return copy path
      :dots => return "./mail/A/../../{folder}/./{name}"
      :slashes => return path.replace("/", "//")
      :absolute => return "{io.real_path(".")}/{path}"
      :linked_folder => {
        file_details.make_symlink(system.any_path(folder), "new")
        return "new/{name}"
      }
      :link => file_details.make_symlink(system.any_path(path), "alias")
      :two_links => {
        file_details.make_symlink(system.any_path("../{path}"), "logs/alias")
        file_details.make_symlink("logs/alias", "alias")
      }
      :hard_link => file_details.make_hard_link(system.any_path(path), "alias")
    }

    "alias"
  })
}

test "however it's spelled, the audit log is refused just where it would do harm" with scenarios {
  run_as_written()
  (place, spelling, exists) = (each(Place.all), each(Spelling.all), each(true, false))
  if spelling is :hard_link and not exists { return }
  with_empty_disk(() => {
    write_file("policy", two_periods)
    write_file("mail/cur/1", mail("expired@x", long_ago))
    for folder in ["mail/A/B/new", "mail/tmp", "logs/cur"] { write_file("{folder}/.keep", "") }
    if exists { write_file(place.path, "") }

    command = "mail --policy policy --audit {spelling.of(place.path)}"
    if place.is_allowed {
      expect run_command(command) == CommandResult { stdout: summary("deleted", 1, 0, 0) }
      expect files().any((_, contents) => contents.contains(`"path":"cur/1"`))
    } else {
      expect_audit_refusal(command)
    }
  })
}

test "an audit log is refused in a maildir that hasn't been made yet" with scenarios {
  log = each("mail/new/log", "mail/Later//cur//log")
  with_archive(() => expect_audit_refusal("mail --policy policy --audit {log}"))
}

test "a missing folder for the audit log stops both runs, even if nothing is due" with scenarios {
  period = each("1 month", "forever")
  command = "mail --policy policy --audit no/audit"
  with_empty_disk(() => {
    write_file("policy", "category g: {period}\nfolder .: g\n")
    write_file("mail/cur/1", mail("old@x", long_ago))
    before = files()
    stderr = "purger: stopped: \"no/audit\": no such file or folder\n"
    expect run_command("{command} --dry-run") == CommandResult { exit_code: 1, stderr }
    expect run_command(command) == CommandResult { exit_code: 1, stderr }
    expect run_command("{command} --holds") == CommandResult { stdout: "total: 0 held\n" }
    expect files() == before
  })
}

// Appending to the log is what says whether it can be used.
test "wherever the audit log is, both runs stop just if it can't be added to" with scenarios {
  run_as_written()
  folder = each("logs", "no", "logs/no/such", "mail/no", "policy", "to-logs", "to-nothing", "no/..")
  path = folder + each("/log", "//./log", "/log/", "/", "/.")
  is_linked = each(false, true)
  options = each("", " --only .")
  with_empty_disk(() => {
    write_file("policy", two_periods)
    write_file(each("mail/cur/1", "mail/Kept/cur/1"), mail("old@x", long_ago))
    write_file("logs/.keep", "")
    main_host().run_function(() => {
      file_details.make_symlink("logs", "to-logs")
      file_details.make_symlink("nothing", "to-nothing")
      file_details.make_symlink(system.any_path(path), "alias")
    })

    log = if is_linked { "alias" } else { path[..] }
    command = "mail --policy policy --audit {log}{options}"
    before = files()
    (dry, real) = (run_command("{command} --dry-run"), run_command(command))
    is_unchanged = files() == before
    can_append = main_host().run_function(() => {
      io.append_lines(system.any_path(log), "\n") catch _ { return false }
      true
    })

    if can_append {
      expect dry.exit_code == 0 and real.exit_code == 0
    } else {
      expect dry == real and real.exit_code == 1 and real.stdout == "" and is_unchanged
      expect real.stderr.contains("\"{system.any_path(log).display()}\"")
    }
  })
}

test "a dry run needs no right to write, or to list the audit log's folder" with scenarios {
  with_archive(() => {
    expected = run_command(dry_run)
    write_file("logs/.keep", "")
    set_mode("logs", each(0o500, 0o100))
    set_mode("mail", 0o500)
    expect run_command("mail --policy policy --audit logs/audit --dry-run") == expected
  })
}
