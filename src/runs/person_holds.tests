// Which messages a person hold matches, and how a dry run names it.
import server/scenarios { CommandResult, run_command }
import ../main { dry_run, new_year, on_ann, summary, too_old, with_messages }

test "a person hold covers the thread of each message that has the address" with scenarios {
  headers: List<Text> = [
    "{new_year}\nFrom: \"Smith, Ann\" <Ann@Client.Example>",
    "{new_year}\nFrom: bob@firm.example\nIn-Reply-To: <a@x>",
    "{new_year}\nFrom: bob@firm.example\nCc: Team: eve@firm.example,\n ann@client.example;",
    "{new_year}\nFrom: jo.ann@client.example\nTo: ann@client.example.org, joann@client.example\n"
      + "Subject: ann@client.example\n\nTo: ann@client.example",
    "{new_year}\nFrom: =?utf-8?q?ann=40client=2Eexample_via_List?= <list@lists.example>",
    "{new_year}\nTo: undisclosed-recipients:;\nDelivered-To: ann@client.example",
    "{new_year}\nResent-To: bob@firm.example\nResent-To: 'ann@client.example'",
  ]
  stdout = """
    keep cur/1 <a@x>: {on_ann}
    keep cur/2 <b@x>: {on_ann}
    keep cur/3 <c@x>: {on_ann}
    delete cur/4 <d@x>: dated 2015-01-01, {too_old}
    keep cur/5 <e@x>: {on_ann}
    keep cur/6 <f@x>: {on_ann}
    keep cur/7 <g@x>: {on_ann}
    {summary("would delete", 1, 6, 0)}
    """
  with_messages("hold person ann@client.example", headers, () => {
    expect run_command(dry_run) == CommandResult { stdout }
  })
}

test "a hold on a domain covers its dates in every zone" with scenarios {
  headers: List<Text> = [
    "Date: Sat, 28 Feb 2015 09:59:59 +0000\nFrom: carl@client.example",
    "Date: Sat, 28 Feb 2015 10:00:00 +0000\nFrom: carl@client.example",
    "Date: Wed, 1 Apr 2015 11:59:59 +0000\nFrom: carl@client.example",
    "Date: Wed, 1 Apr 2015 12:00:00 +0000\nFrom: carl@client.example",
    "{new_year}\nFrom: carl@client.example\nReceived: by mx; Mon, 1 Jun 2015 10:00:00 +0000",
    "Date: Sun, 15 Mar 2015 10:00:00 +0000\nFrom: carl@mail.client.example",
    "From: carl@client.example\nIn-Reply-To: <h@x>",
    "{new_year}\nFrom: bob@firm.example",
  ]
  on_domain = "expired, but the hold on @client.example covers its thread"
  stdout = """
    delete cur/1 <a@x>: dated 2015-02-28, {too_old}
    keep cur/2 <b@x>: {on_domain}
    keep cur/3 <c@x>: {on_domain}
    delete cur/4 <d@x>: dated 2015-04-01, {too_old}
    keep cur/5 <e@x>: {on_domain}
    delete cur/6 <f@x>: dated 2015-03-15, {too_old}
    keep cur/7 <g@x>: no readable date
    keep cur/8 <h@x>: {on_domain}
    would delete 3; kept 4 on hold, 0 not expired, 1 with a bad date, 0 with no category

    """
  with_messages("hold person @client.example from 2015-03-01 to 2015-03-31", headers, () => {
    expect run_command(dry_run) == CommandResult { stdout }
  })
}

test "a dry run names a held ID, or else the first person hold on the thread" with scenarios {
  (holds, named) = each(
    ("hold person Ann@x\nhold person eve@x", "Ann@x"),
    ("hold person EVE@x\nhold person ann@x", "EVE@x"),
    ("hold person ann@x\nhold <b@x>", "<b@x>"),
  )
  with_messages(holds, ["{new_year}\nTo: ann@x", "To: eve@x\nIn-Reply-To: <a@x>"], () => {
    expect run_command(dry_run).stdout.lines()[0]
      == "keep cur/1 <a@x>: expired, but the hold on {named} covers its thread"
  })
}
