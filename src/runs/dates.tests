// The date that a message's age is counted from. header.tests tries many more spellings.
import server/scenarios { CommandResult, run_command, write_file }
import ../helpers { long_ago, mail, yesterday }
import ../main {
  dry_run, files, on_ann, real_run, summary, too_old, with_archive, with_empty_disk, with_messages,
}

test "mail that came yesterday stays, whatever comment follows its Received date" with scenarios {
  received = "Received: by a; {yesterday} (queued; no delay)\n"
  with_archive(() => {
    write_file("mail/News/cur/slow-clock", received + mail("slow-clock@x", long_ago))
    expect run_command(real_run).exit_code == 0 and files().has("mail/News/cur/slow-clock")
  })
}

test "mail that came yesterday stays, though its Received date has a fraction" with scenarios {
  received = "Received: by mx; Sun, 28 Feb 2027 10:00:00.123 +0000\n"
  with_archive(() => {
    write_file("mail/News/cur/slow-clock", received + mail("slow-clock@x", long_ago))
    expect run_command(real_run).exit_code == 0 and files().has("mail/News/cur/slow-clock")
  })
}

test "mail with no time of day stays while it may be under a month old" with scenarios {
  with_archive(() => {
    write_file("mail/News/cur/young", mail("young@x", "Sun, 31 Jan 2027"))
    write_file("mail/News/cur/old", mail("old@x", "Sat, 30 Jan 2027"))
    expect run_command(real_run).exit_code == 0
    expect files().has("mail/News/cur/young") and not files().has("mail/News/cur/old")
  })
}

test "a dry run shows the day in UTC that a date counts as" with scenarios {
  sent = "Thu, 1 Jan 2015 10:00:00 +0000"
  (date, day) = each(
    ("{sent}\nReceived: by mx; Mon, 1 Jan 2018 10:00:00.123 +0000 (UTC)", "2018-01-01"),
    ("Thu, 1 Jan 2015 23:59:59.5 +0000", "2015-01-02"),
    ("Thu, 1 Jan 2015", "2015-01-02"),
    ("Thu, 1 Jan 2015 00:00:00", "2015-01-01"),
    ("{sent}\nReceived: by mx; some time ago", "2015-01-01"),
  )
  with_empty_disk(() => {
    write_file("policy", "category c: 7 years\nfolder .: c\n")
    write_file("mail/cur/1", mail("a@x.example", date))
    stdout = """
      delete cur/1 <a@x.example>: dated {day}, and category c is kept for 7 years
      would delete 1; kept 0 on hold, 0 not expired, 0 with a bad date, 0 with no category

      """
    expect run_command(dry_run) == CommandResult { stdout }
  })
}

test "a stray line doesn't hide the date above it" with scenarios {
  sent = "Date: Mon, 02 Mar 2015 10:00:00 +0000"
  received = "Wed, 6 Jan 2016 10:00:00 +0000"
  stray = ">From shop@news.example Wed Jan  6 10:00:00 2016"
  headers: List<Text> = [
    "Received: by mx; Thu, 2 Apr 2015 09:00:00 +0000\nFrom: ann@client.example\n"
      + "Date: Tue, 31 Mar 2015 22:00:00 +0000\n>From ann@client.example Tue Mar 31 22:00:00 2015",
    "{sent}\nFrom: ann@client.example",
    "Received: by mx; {received}\n{stray}\n{sent}",
    "{sent}\nX-Größe: 1",
    "Received: by mx;\n{received}\n{sent}",
    "Received: by mx;\n{received}\n{stray}\n{sent}",
    "Received: by mx; {yesterday}\n{stray}\n{sent}",
  ]
  stdout = """
    keep cur/1 <a@x>: {on_ann}
    keep cur/2 <b@x>: {on_ann}
    delete cur/3 <c@x>: dated 2016-01-06, {too_old}
    delete cur/4 <d@x>: dated 2015-03-02, {too_old}
    delete cur/5 <e@x>: dated 2016-01-06, {too_old}
    delete cur/6 <f@x>: dated 2016-01-06, {too_old}
    {summary("would delete", 4, 2, 1)}
    """
  hold = "hold person ann@client.example from 2015-03-01 to 2015-03-31"
  with_messages(hold, headers, () => { expect run_command(dry_run) == CommandResult { stdout } })
}
