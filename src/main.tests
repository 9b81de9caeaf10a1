// These tests run the real main on a simulated machine.
import file_details
import server/scenarios { CommandResult, main_host, read_file, run_command, write_file }
import ./helpers { categories, last_year, long_ago, mail, yesterday }

pub const real_run = "mail --policy policy --audit audit"
pub const dry_run = "{real_run} --dry-run"
pub const list_holds = "{real_run} --holds"
pub const links_file = "mail/purger-links"

pub const one_year = "category general: 1 year\nfolder .: general\n"
pub const two_periods = "category c: 7 years\ncategory k: forever\nfolder .: c\nfolder Kept: k\n"
pub const new_year = "Date: Thu, 1 Jan 2015 10:00:00 +0000"
pub const on_ann = "expired, but the hold on ann@client.example covers its thread"
pub const too_old = "and category general is kept for 1 year"

// Runs a scene on a simulated machine, whose commands run the real main.
pub fn with_empty_disk(scene: fn()) { scenarios.run(main, autostart: false, scene) }

// Runs a scene on an archive that has a message for each verdict.
pub fn with_archive(scene: fn()) {
  with_empty_disk(() => {
    write_file("policy", categories + "hold <held@x>\n")
    write_file("mail/Inbox/cur/1", mail("inbox@x", long_ago))
    write_file("mail/Invoices/cur/2", mail("old-invoice@x", long_ago))
    write_file("mail/Invoices/cur/3", mail("invoice@x", last_year))
    write_file("mail/Invoices/cur/4", mail("held@x", yesterday))
    write_file("mail/News/cur/5", mail("reply@x", last_year, "<held@x>"))
    write_file("mail/News/cur/6", mail("undated@x", "soon"))
    write_file("mail/News/cur/7", mail("future@x", "1 Jan 2099 10:00 GMT"))
    write_file("mail/News/new/8:2,S", "Date: {last_year}\n\nThis has no ID.\n")
    write_file("mail/News/tmp/9", mail("unfinished@x", long_ago))
    scene()
  })
}

// Runs a scene on an archive whose top folder is kept for a year, with more lines for its policy
// and a message for each header. The first is cur/1, the second is cur/2, and so on. Unless they
// begin with a Message-ID, theirs are a@x, b@x and so on.
pub fn with_messages(policy_lines: Str, headers: [Text], scene: fn()) {
  with_empty_disk(() => {
    write_file("policy", one_year + policy_lines)
    for index, header in headers {
      has_id = header.starts_with("Message-ID:")
      id_field = if has_id { "" } else { "Message-ID: <{Char(u8('a' + index))}@x>\n" }
      write_file("mail/cur/{index + 1}", "{id_field}{header}\n\nbody\n")
    }

    scene()
  })
}

// Gives each header a date that has expired.
pub fn expired(headers: [Str]) -> List<Text> { headers.map(header => "{header}\n{new_year}") }

pub const mailboxes = """
  category general: 1 year
  category deeds: forever
  folder ann: general
  folder ann/.Sent: general
  folder ann/.Deeds: deeds
  folder anna: general
  folder bob: general

  """

// Runs a scene on an archive of four mailboxes. Cy's is empty.
pub fn with_mailboxes(scene: fn()) {
  with_empty_disk(() => {
    write_file("policy", mailboxes)
    write_file("mail/ann/cur/1", mail("a@x", long_ago))
    write_file("mail/ann/.Sent/cur/2", mail("b@x", long_ago))
    write_file("mail/ann/.Deeds/cur/3", mail("c@x", long_ago))
    write_file("mail/ann/.Misc/cur/4", mail("d@x", long_ago))
    write_file("mail/ann/new/5", "Message-ID: <e@x>\n\nbody\n")
    write_file("mail/anna/cur/6", mail("f@x", long_ago))
    write_file("mail/bob/cur/7", mail("g@x", long_ago))
    write_file("mail/bob/.Misc/cur/8", mail("h@x", long_ago))
    write_file("mail/cy/cur/.keep", "")
    scene()
  })
}

pub fn files() -> Map<Text, List<u8>> { main_host().edit_disk(disk => disk.files) }

pub fn audit_log() -> Text { read_file("audit") else panic("there is no audit log") }

pub fn saved_links() -> Text { read_file(links_file) else "" }

pub fn set_mode(path: Str, mode: Int) {
  main_host().run_function(() => file_details.chmod(system.any_path(path), mode))
}

pub fn summary(verb: Str, deleted: Int, held: Int, not_expired: Int) -> Text {
  "{verb} {deleted}; kept {held} on hold, {not_expired} not expired, "
    + "0 with a bad date, 0 with no category\n"
}

// Checks that a dry run lists the held messages, the first of which has the hold, and then the
// rest.
pub fn expect_listing(held: [Str], deleted: [Str] = []) {
  var stdout = ""
  for index, id in held {
    stdout.add("keep cur/{index + 1} <{id}>: ")
    stdout.add("expired, but the hold on <{held[0]}> covers its thread\n")
  }

  for index, id in deleted {
    stdout.add("delete cur/{held.size + index + 1} <{id}>: dated 2015-01-01, {too_old}\n")
  }

  stdout.add(summary("would delete", deleted.size, held.size, 0))
  expect run_command(dry_run) == CommandResult { stdout }
}

// Checks that every kind of run stops with this exit code and message, and changes nothing. With
// `only`, that's the two kinds that take --only.
pub fn expect_refusal(exit_code: Int, message: Str, command: Str = real_run, only: Str? = none) {
  before = files()
  lines: List<Text> = match only {
    none => ["{command} --dry-run", "{command} --holds", command]
    some(folder) => ["{command} --dry-run --only '{folder}'", "{command} --only '{folder}'"]
  }

  for line in lines {
    expect run_command(line) == CommandResult { exit_code, stderr: "purger: {message}\n" }
  }

  expect files() == before
}

test "a dry run says what would go and why" with scenarios {
  stdout = """
    keep Inbox/cur/1 <inbox@x>: folder Inbox has no category
    delete Invoices/cur/2 <old-invoice@x>: dated 2015-01-01, and category invoices is kept for 7 years
    keep News/cur/5 <reply@x>: expired, but the hold on <held@x> covers its thread
    keep News/cur/6 <undated@x>: no readable date
    keep News/cur/7 <future@x>: dated in the future
    delete News/new/8:2,S <8>: dated 2026-01-01, and category newsletters is kept for 1 month
    would delete 2; kept 1 on hold, 2 not expired, 2 with a bad date, 1 with no category

    """
  with_archive(() => {
    before = files()
    expect run_command(dry_run) == CommandResult { stdout }
    expect files() == before
  })
}

test "a run deletes just those, and logs each" with scenarios {
  with_archive(() => {
    var expected = files()
    expected.retain((path, _) => path is not "mail/Invoices/cur/2" | "mail/News/new/8:2,S")
    kept = "kept 1 on hold, 2 not expired, 2 with a bad date, 1 with no category\n"
    expect run_command(real_run) == CommandResult { stdout: "deleted 2; {kept}" }
    expect run_command(real_run) == CommandResult { stdout: "deleted 0; {kept}" }

    log = audit_log()
    expected["audit"] = copy log.bytes
    expected[links_file] = copy saved_links().bytes
    expect files() == expected

    [invoice, newsletter] = log.lines() else panic("expected two lines")
    expect invoice.starts_with(`{"event":"delete","time":"2027-03-01T`)
    expect invoice.ends_with(
      `"path":"Invoices/cur/2","id":"old-invoice@x","links":[],`
        + `"date":"2015-01-01T10:00:00.000Z","category":"invoices","retention":"7 years"}`
    )
    expect newsletter.contains(`"path":"News/new/8:2,S"`)
  })
}

test "a file that can't be removed is reported, and the others still go" with scenarios {
  with_archive(() => {
    set_mode("mail/Invoices/cur", 0o500)
    result = run_command(real_run)
    expect result.exit_code == 1 and result.stdout.starts_with("deleted 1; failed to delete 1;")
    expect result.stderr.contains(`couldn't delete "mail/Invoices/cur/2": access is denied`)
    expect read_file("mail/News/new/8:2,S") is none

    cancellation = audit_log().lines()[1]
    expect cancellation.contains(`"event":"cancel"`) and cancellation.contains("Invoices/cur/2")
  })
}

test "two runs at once act as if one ran after the other" with scenarios {
  (first, second) = each((real_run, real_run), (real_run, dry_run), (dry_run, real_run))
  with_archive(() => scenarios.check_concurrent(first, second, reads: [dry_run]))
}

test "mail that came yesterday stays, whatever comment follows its Received date" with scenarios {
  received = "Received: by a; {yesterday} (queued; no delay)\n"
  with_archive(() => {
    write_file("mail/News/cur/slow-clock", received + mail("slow-clock@x", long_ago))
    expect run_command(real_run).exit_code == 0 and files().has("mail/News/cur/slow-clock")
  })
}

test "mail that came yesterday stays, though its Received date has a fraction" with scenarios {
  received = "Received: by mx; Sun, 28 Feb 2027 10:00:00.123 +0000\n"
  with_archive(() => {
    write_file("mail/News/cur/slow-clock", received + mail("slow-clock@x", long_ago))
    expect run_command(real_run).exit_code == 0 and files().has("mail/News/cur/slow-clock")
  })
}

test "mail with no time of day stays while it may be under a month old" with scenarios {
  with_archive(() => {
    write_file("mail/News/cur/young", mail("young@x", "Sun, 31 Jan 2027"))
    write_file("mail/News/cur/old", mail("old@x", "Sat, 30 Jan 2027"))
    expect run_command(real_run).exit_code == 0
    expect files().has("mail/News/cur/young") and not files().has("mail/News/cur/old")
  })
}

test "a dry run shows the day in UTC that a date counts as" with scenarios {
  sent = "Thu, 1 Jan 2015 10:00:00 +0000"
  (date, day) = each(
    ("{sent}\nReceived: by mx; Mon, 1 Jan 2018 10:00:00.123 +0000 (UTC)", "2018-01-01"),
    ("Thu, 1 Jan 2015 23:59:59.5 +0000", "2015-01-02"),
    ("Thu, 1 Jan 2015", "2015-01-02"),
    ("Thu, 1 Jan 2015 00:00:00", "2015-01-01"),
    ("{sent}\nReceived: by mx; some time ago", "2015-01-01"),
  )
  with_empty_disk(() => {
    write_file("policy", "category c: 7 years\nfolder .: c\n")
    write_file("mail/cur/1", mail("a@x.example", date))
    stdout = """
      delete cur/1 <a@x.example>: dated {day}, and category c is kept for 7 years
      would delete 1; kept 0 on hold, 0 not expired, 0 with a bad date, 0 with no category

      """
    expect run_command(dry_run) == CommandResult { stdout }
  })
}

test "a message with no Message-ID is held by its file's name" with scenarios {
  with_archive(() => {
    write_file("policy", categories + "hold <8>\n")
    expect run_command(dry_run).stdout.contains("keep News/new/8:2,S <8>: expired, but the hold")
  })
}

test "a name or an ID can't forge a line or control the terminal" with scenarios {
  with_archive(() => {
    write_file("mail/News/cur/a\nkeep b", mail("\u{1b}[2J@x", long_ago))
    listing = run_command(dry_run).stdout
    expect listing.lines().size == 8 and not listing.contains("\u{1b}")

    write_file("policy", "matter \u{1b}[2J\nhold <\u{1b}[2J@x>\n")
    held = run_command(list_holds).stdout
    expect held.lines().size == 3 and not held.contains("\u{1b}")
  })
}

test "a hold covers a reply that names its message in encoded words" with scenarios {
  held = "AM0PR07MB4099C1D2E3F4A5B6C7D8E9F0A1B2C3D4E@AM0PR07MB4099.eurprd07.prod.outlook.com"
  reply = """
    Message-ID: <r@firm.example>
    In-Reply-To: =?utf-8?q?=3CAM0PR07MB4099C1D2E3F4A5B6C7D8E9F0A1B2C3D4E=40AM0PR?=
     =?utf-8?q?07MB4099=2Eeurprd07=2Eprod=2Eoutlook=2Ecom=3E?=
    """
  with_messages("hold <{held}>", expired(["Message-ID: <{held}>", reply]), () => {
    expect_listing([held, "r@firm.example"])
  })
}

test "a field may mix plain and encoded IDs" with scenarios {
  headers = [
    "Message-ID: <held@x.example>",
    "Message-ID: <a@x.example>",
    "Message-ID: <b@x.example>",
    "Message-ID: <r@x.example>\nReferences: <a@x.example> =?ISO-8859-1?B?PGhlbGRAeC4=?=\n\t=?ISO-8859-1?b?ZXhhbXBsZT4=?= <b@x.example>",
    "Message-ID: <other@x.example>\nReferences: =?utf-8?q?=3Cabsent=40x=2Eexample=3E?=",
  ]
  with_messages("hold <held@x.example>", expired(headers), () => {
    held = ["held@x.example", "a@x.example", "b@x.example", "r@x.example"]
    expect_listing(held, deleted: ["other@x.example"])
  })
}

test "a message whose own ID is encoded goes by the decoded one" with scenarios {
  headers = [
    "Message-ID: =?us-ascii?Q?=3Cheld=40x?=\n =?us-ascii?Q?=2Eexample=3E?=",
    "Message-ID: <r@x.example>\nIn-Reply-To: <held@x.example>",
    "Message-ID: =?utf-8?q?=3Cother=40x=2Eexample=3E?=",
  ]
  with_messages("hold <held@x.example>", expired(headers), () => {
    expect_listing(["held@x.example", "r@x.example"], deleted: ["other@x.example"])
    expect run_command(real_run).exit_code == 0
    expect audit_log().contains(`"id":"other@x.example","links":[],`)
  })
}

test "an odd or broken encoded word hides no link" with scenarios {
  headers = [
    "Message-ID: <held@x.example>",
    "Message-ID: <a@x.example>\nIn-Reply-To: =?utf-8?q?J=C3=BCrgen_=28sales?= <held@x.example>",
    "Message-ID: <b@x.example>\nReferences: =?utf-8?B?!!!?= <held@x.example> =?utf-8?q?=3",
    "Message-ID: <c@x.example>\nReferences: =?unknown-8bit?Q?<absent@x.example>_<he?=\n =?unknown-8bit?Q?ld@x.example>?=",
  ]
  with_messages("hold <held@x.example>", expired(headers), () => {
    expect_listing(["held@x.example", "a@x.example", "b@x.example", "c@x.example"])
  })
}

test "a hold covers a reply that names its message badly, beside a well-formed ID" with scenarios {
  references = each("<a@x> <held@x", "<held@x <a@x>", "<a@x> (oops <held@x>", "<a@x> held@x")
  headers = ["Message-ID: <held@x>", "Message-ID: <reply@x>\nReferences: {references}"]
  with_messages("hold <held@x>", expired(headers), () => expect_listing(["held@x", "reply@x"]))
}

test "a hold covers a reply whose header's lines are broken oddly" with scenarios {
  fields = each("Subject: Re\rIn-Reply-To: <held@x>", "References: <a@x>\n<urn:b@x> <held@x>")
  headers = ["Message-ID: <held@x>", "Message-ID: <reply@x>\n{fields}"]
  with_messages("hold <held@x>", expired(headers), () => expect_listing(["held@x", "reply@x"]))
}

test "a stray line doesn't hide the date above it" with scenarios {
  sent = "Date: Mon, 02 Mar 2015 10:00:00 +0000"
  received = "Wed, 6 Jan 2016 10:00:00 +0000"
  stray = ">From shop@news.example Wed Jan  6 10:00:00 2016"
  headers: List<Text> = [
    "Received: by mx; Thu, 2 Apr 2015 09:00:00 +0000\nFrom: ann@client.example\n"
      + "Date: Tue, 31 Mar 2015 22:00:00 +0000\n>From ann@client.example Tue Mar 31 22:00:00 2015",
    "{sent}\nFrom: ann@client.example",
    "Received: by mx; {received}\n{stray}\n{sent}",
    "{sent}\nX-Größe: 1",
    "Received: by mx;\n{received}\n{sent}",
    "Received: by mx;\n{received}\n{stray}\n{sent}",
    "Received: by mx; {yesterday}\n{stray}\n{sent}",
  ]
  stdout = """
    keep cur/1 <a@x>: {on_ann}
    keep cur/2 <b@x>: {on_ann}
    delete cur/3 <c@x>: dated 2016-01-06, {too_old}
    delete cur/4 <d@x>: dated 2015-03-02, {too_old}
    delete cur/5 <e@x>: dated 2016-01-06, {too_old}
    delete cur/6 <f@x>: dated 2016-01-06, {too_old}
    {summary("would delete", 4, 2, 1)}
    """
  hold = "hold person ann@client.example from 2015-03-01 to 2015-03-31"
  with_messages(hold, headers, () => { expect run_command(dry_run) == CommandResult { stdout } })
}

test "an encoded word that's cut short is read as far as it goes" with scenarios {
  headers: List<Text> = [
    new_year,
    "{new_year}\nReferences: =?utf-8?q?=3Ca=40x=3E_=3Cb=40",
    "{new_year}\nReferences: =?utf-8?b?PGFAeD4gPGJA",
    "{new_year}\nIn-Reply-To: =?utf-8?q?=3Ca=40x=3E?",
    "{new_year}\nTo: =?utf-8?q?ann=40client.example=2C_bob=40",
    "{new_year}\nFrom: ann@client.example",
    "{new_year}\nReferences: =?utf-8?q?=3Cz=40x=3E_=3Cy=4\n"
      + "To: =?utf-8?q?joann=40client.example=2C_bob=40",
  ]
  on_a = "expired, but the hold on <a@x> covers its thread"
  stdout = """
    keep cur/1 <a@x>: {on_a}
    keep cur/2 <b@x>: {on_a}
    keep cur/3 <c@x>: {on_a}
    keep cur/4 <d@x>: {on_a}
    keep cur/5 <e@x>: {on_ann}
    keep cur/6 <f@x>: {on_ann}
    delete cur/7 <g@x>: dated 2015-01-01, {too_old}
    {summary("would delete", 1, 6, 0)}
    """
  holds = "hold <a@x>\nhold person ann@client.example"
  with_messages(holds, headers, () => { expect run_command(dry_run) == CommandResult { stdout } })
}

test "whatever fails, held mail stays and deleted mail is in the audit log" with scenarios {
  with_archive(() => {
    write_file("mail/Invoices/cur/2", mail("old-invoice@x", long_ago, "<order@x>"))
    before = files()
    _ = simulate(() => run_command(real_run))
    scenarios.power_loss()
    main_host().start()

    log = read_file("audit") else ""
    for path in before.keys().filter(path => read_file(path) is none) {
      expect path is "mail/Invoices/cur/2" | "mail/News/new/8:2,S"
      expect log.contains("\"path\":\"{path.trim_prefix("mail/")}\"")
    }

    if read_file("mail/Invoices/cur/2") is none { expect saved_links().contains("order@x") }

    expect run_command(real_run).exit_code == 0
    expect run_command(dry_run).stdout.contains("would delete 0; kept 1 on hold, 2 not expired")
  })
}
