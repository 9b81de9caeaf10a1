// What the tests of whole runs share. They are in runs/, with a file for each subject.
import file_details
import server/scenarios { CommandResult, main_host, read_file, run_command, write_file }
import ./helpers { categories, last_year, long_ago, mail, yesterday }

pub const real_run = "mail --policy policy --audit audit"
pub const dry_run = "{real_run} --dry-run"
pub const list_holds = "{real_run} --holds"
pub const links_file = "mail/purger-links"

pub const one_year = "category general: 1 year\nfolder .: general\n"
pub const two_periods = "category c: 7 years\ncategory k: forever\nfolder .: c\nfolder Kept: k\n"
pub const new_year = "Date: Thu, 1 Jan 2015 10:00:00 +0000"
pub const on_ann = "expired, but the hold on ann@client.example covers its thread"
pub const too_old = "and category general is kept for 1 year"

// Runs a scene on a simulated machine, whose commands run the real main.
pub fn with_empty_disk(scene: fn()) { scenarios.run(main, autostart: false, scene) }

// Runs a scene on an archive that has a message for each verdict.
pub fn with_archive(scene: fn()) {
  with_empty_disk(() => {
    write_file("policy", categories + "hold <held@x>\n")
    write_file("mail/Inbox/cur/1", mail("inbox@x", long_ago))
    write_file("mail/Invoices/cur/2", mail("old-invoice@x", long_ago))
    write_file("mail/Invoices/cur/3", mail("invoice@x", last_year))
    write_file("mail/Invoices/cur/4", mail("held@x", yesterday))
    write_file("mail/News/cur/5", mail("reply@x", last_year, "<held@x>"))
    write_file("mail/News/cur/6", mail("undated@x", "soon"))
    write_file("mail/News/cur/7", mail("future@x", "1 Jan 2099 10:00 GMT"))
    write_file("mail/News/new/8:2,S", "Date: {last_year}\n\nThis has no ID.\n")
    write_file("mail/News/tmp/9", mail("unfinished@x", long_ago))
    scene()
  })
}

// Runs a scene on an archive whose top folder is kept for a year, with more lines for its policy
// and a message for each header. The first is cur/1, the second is cur/2, and so on. Unless they
// begin with a Message-ID, theirs are a@x, b@x and so on.
pub fn with_messages(policy_lines: Str, headers: [Text], scene: fn()) {
  with_empty_disk(() => {
    write_file("policy", one_year + policy_lines)
    for index, header in headers {
      has_id = header.starts_with("Message-ID:")
      id_field = if has_id { "" } else { "Message-ID: <{Char(u8('a' + index))}@x>\n" }
      write_file("mail/cur/{index + 1}", "{id_field}{header}\n\nbody\n")
    }

    scene()
  })
}

// Gives each header a date that has expired.
pub fn expired(headers: [Str]) -> List<Text> { headers.map(header => "{header}\n{new_year}") }

pub const mailboxes = """
  category general: 1 year
  category deeds: forever
  folder ann: general
  folder ann/.Sent: general
  folder ann/.Deeds: deeds
  folder anna: general
  folder bob: general

  """

// Runs a scene on an archive of four mailboxes. Cy's is empty.
pub fn with_mailboxes(scene: fn()) {
  with_empty_disk(() => {
    write_file("policy", mailboxes)
    write_file("mail/ann/cur/1", mail("a@x", long_ago))
    write_file("mail/ann/.Sent/cur/2", mail("b@x", long_ago))
    write_file("mail/ann/.Deeds/cur/3", mail("c@x", long_ago))
    write_file("mail/ann/.Misc/cur/4", mail("d@x", long_ago))
    write_file("mail/ann/new/5", "Message-ID: <e@x>\n\nbody\n")
    write_file("mail/anna/cur/6", mail("f@x", long_ago))
    write_file("mail/bob/cur/7", mail("g@x", long_ago))
    write_file("mail/bob/.Misc/cur/8", mail("h@x", long_ago))
    write_file("mail/cy/cur/.keep", "")
    scene()
  })
}

pub fn files() -> Map<Text, List<u8>> { main_host().edit_disk(disk => disk.files) }

pub fn audit_log() -> Text { read_file("audit") else panic("there is no audit log") }

pub fn saved_links() -> Text { read_file(links_file) else "" }

pub fn set_mode(path: Str, mode: Int) {
  main_host().run_function(() => file_details.chmod(system.any_path(path), mode))
}

pub fn summary(verb: Str, deleted: Int, held: Int, not_expired: Int) -> Text {
  "{verb} {deleted}; kept {held} on hold, {not_expired} not expired, "
    + "0 with a bad date, 0 with no category\n"
}

// Checks that a dry run lists the held messages, the first of which has the hold, and then the
// rest.
pub fn expect_listing(held: [Str], deleted: [Str] = []) {
  var stdout = ""
  for index, id in held {
    stdout.add("keep cur/{index + 1} <{id}>: ")
    stdout.add("expired, but the hold on <{held[0]}> covers its thread\n")
  }

  for index, id in deleted {
    stdout.add("delete cur/{held.size + index + 1} <{id}>: dated 2015-01-01, {too_old}\n")
  }

  stdout.add(summary("would delete", deleted.size, held.size, 0))
  expect run_command(dry_run) == CommandResult { stdout }
}

// Checks that every kind of run stops with this exit code and message, and changes nothing. With
// `only`, that's the two kinds that take --only.
pub fn expect_refusal(exit_code: Int, message: Str, command: Str = real_run, only: Str? = none) {
  before = files()
  lines: List<Text> = match only {
    none => ["{command} --dry-run", "{command} --holds", command]
    some(folder) => ["{command} --dry-run --only '{folder}'", "{command} --only '{folder}'"]
  }

  for line in lines {
    expect run_command(line) == CommandResult { exit_code, stderr: "purger: {message}\n" }
  }

  expect files() == before
}
