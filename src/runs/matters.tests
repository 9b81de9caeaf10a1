// The list that --holds prints.
import server/scenarios { CommandResult, run_command, write_file }
import ../helpers { long_ago, mail }
import ../main { dry_run, files, list_holds, new_year, too_old, with_messages }

test "--holds lists what each matter holds, and changes nothing" with scenarios {
  holds = """
    category deeds: forever
    folder Deeds: deeds
    hold <e@x>
    matter Smith v. Jones
    hold person Ann@Client.example
    matter Closed
    matter Tax audit
    hold person eve@tax.example to 2015-12-31
    hold <d@x>
    """
  listing = """
    matter (none): 1 held
      cur/5 <e@x>: direct
    matter Smith v. Jones: 4 held
      Deeds/cur/1 <a@x>: direct
      Misc/cur/2 <b@x>: by thread
      cur/3 <c@x>: by thread
      cur/4 <d@x>: direct
    matter Closed: 0 held
    matter Tax audit: 4 held
      Deeds/cur/1 <a@x>: by thread
      Misc/cur/2 <b@x>: direct
      cur/3 <c@x>: by thread
      cur/4 <d@x>: direct
    total: 5 held

    """
  verdicts = """
    keep Misc/cur/2 <b@x>: folder Misc has no category
    keep cur/3 <c@x>: expired, but the hold on Ann@Client.example covers its thread
    keep cur/4 <d@x>: expired, but the hold on <d@x> covers its thread
    keep cur/5 <e@x>: expired, but the hold on <e@x> covers its thread
    delete cur/6 <f@x>: dated 2016-06-01, {too_old}
    would delete 1; kept 3 on hold, 1 not expired, 0 with a bad date, 1 with no category

    """
  with_messages(holds, [], () => {
    write_file("mail/Deeds/cur/1", "From: ann@client.example\n" + mail("a@x", long_ago))
    write_file("mail/Misc/cur/2", "From: eve@tax.example\n" + mail("b@x", long_ago, "<a@x>"))
    write_file("mail/cur/3", mail("c@x", long_ago, in_reply_to: "<b@x>"))
    write_file("mail/cur/4", "To: ann@client.example\n" + mail("d@x", long_ago))
    write_file("mail/cur/5", mail("e@x", long_ago))
    write_file("mail/cur/6", "From: eve@tax.example\n" + mail("f@x", "1 Jun 2016 10:00 GMT"))
    before = files()
    expect run_command(list_holds + each("", " --dry-run")) == CommandResult { stdout: listing }
    expect files() == before
    expect run_command(dry_run) == CommandResult { stdout: verdicts }
  })
}

test "with no holds, --holds has no matter to list" with scenarios {
  with_messages("", [new_year], () => {
    expect run_command(list_holds) == CommandResult { stdout: "total: 0 held\n" }
  })
}
