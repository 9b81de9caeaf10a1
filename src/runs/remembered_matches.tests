// A person hold keeps its thread after the matching message has gone.
import server/scenarios { CommandResult, run_command, write_file }
import ../helpers { long_ago, mail }
import ../main {
  dry_run, expect_refusal, expired, files, links_file, list_holds, new_year, one_year, real_run,
  saved_links, summary, too_old, with_messages,
}

const ann_in_january =
  "matter Smith\nhold person ann@client.example from 2015-01-01 to 2015-01-31\n"

// Runs a scene after a night on which Ann's and Eve's mail was held. Ann's has since been replaced,
// and the audit log rotated.
fn with_ann_remembered(scene: fn()) {
  headers: List<Text> = [
    "{new_year}\nFrom: ann@client.example\nCc: carl@firm.example",
    "{new_year}\nFrom: bob@firm.example\nIn-Reply-To: <a@x>",
    "{new_year}\nFrom: eve@tax.example",
    "{new_year}\nFrom: bob@firm.example",
  ]
  with_messages(ann_in_january + "hold person eve@tax.example", headers, () => {
    expect run_command(real_run) == CommandResult { stdout: summary("deleted", 1, 3, 0) }
    write_file("audit", "")
    write_file("mail/cur/1", "Message-ID: <z@x>\n{new_year}\nFrom: bob@firm.example\n\nbody\n")
    scene()
  })
}

test "a thread stays held after its matching message goes" with scenarios {
  (address, dates) = each(
    ("ann@client.example", "from 2014-01-01"),
    ("ANN@client.example", ""),
    ("@client.example", "to 2015-01-01"),
  )
  stdout = """
    delete cur/1 <z@x>: dated 2015-01-01, {too_old}
    keep cur/2 <b@x>: expired, but the hold on {address} covers its thread
    delete cur/3 <c@x>: dated 2015-01-01, {too_old}
    {summary("would delete", 2, 1, 0)}
    """
  with_ann_remembered(() => {
    write_file("policy", one_year + "matter Smith v. Jones\nhold person {address} {dates}")
    expect run_command(dry_run) == CommandResult { stdout }
    expect run_command(real_run) == CommandResult { stdout: summary("deleted", 2, 1, 0) }

    // Eve's message had no links, and a late reply still finds it once her line is put back.
    write_file("mail/cur/5", mail("late@x", long_ago, "<c@x>"))
    write_file("policy", one_year + "hold person eve@tax.example")
    expect run_command(real_run) == CommandResult { stdout: summary("deleted", 1, 1, 0) }
    expect files().has("mail/cur/5")
  })
}

test "mail that has gone can't match other dates, or an address that wasn't held" with scenarios {
  hold = each("ann@client.example from 2015-01-03", "carl@firm.example")
  with_ann_remembered(() => {
    expect not saved_links().contains("firm.example")
    write_file("policy", one_year + "hold person {hold}")
    expect_refusal(2, "no message matches these person holds, so nothing can be deleted: {hold}")
  })
}

test "a remembered match doesn't make its ID known" with scenarios {
  with_ann_remembered(() => {
    scenarios.remove_file("mail/cur/3")  // This is Eve's, which has no links.
    write_file("policy", one_year + "hold <c@x>")
    expect_refusal(2, "no message has or names these held IDs, so nothing can be deleted: <c@x>")
  })
}

test "narrowing a hold to one person keeps that person's thread" with scenarios {
  person = each("o'brien", "josé", "ann=list", "obrien")
  headers: List<Text> = [
    "{new_year}\nFrom: {person}@client.example",
    "{new_year}\nIn-Reply-To: <a@x>",
    "{new_year}\nFrom: {each("bob", "d'brien", "rené", "bob=list")}@client.example",
    "{new_year}\nIn-Reply-To: <c@x>",
  ]
  stdout = """
    keep cur/2 <b@x>: expired, but the hold on {person}@client.example covers its thread
    delete cur/4 <d@x>: dated 2015-01-01, {too_old}
    {summary("would delete", 1, 1, 0)}
    """
  with_messages("hold person @client.example", headers, () => {
    expect run_command(real_run) == CommandResult { stdout: summary("deleted", 0, 4, 0) }
    for path in ["mail/cur/1", "mail/cur/3"] { scenarios.remove_file(path) }
    write_file("policy", one_year + "hold person {person}@client.example")
    expect run_command(dry_run) == CommandResult { stdout }
    expect run_command(real_run) == CommandResult { stdout: summary("deleted", 1, 1, 0) }
  })
}

test "a match that an older purger cut short still holds its thread" with scenarios {
  (person, number) = each(("o'brien", 1), ("josé", 2), ("ann=list", 3), ("bob", 4))
  remembered = `{"threads":[],"matches":[`
    + `{"id":"gone1@x","addresses":["brien@client.example"]},`
    + `{"id":"gone2@x","addresses":["@client.example"]},`
    + `{"id":"gone3@x","addresses":["list@client.example"]},`
    + `{"id":"gone4@x","addresses":["bob@client.example"]}]}`
    + "\n3748479051\n"
  with_messages("hold person {person}@client.example", [], () => {
    write_file(links_file, remembered)
    for at in 1..=4 {
      write_file("mail/cur/{at}", mail("{at}@x", long_ago, "<gone{at}@x>"))
    }

    expect run_command(list_holds).stdout
      == "matter (none): 1 held\n  cur/{number} <{number}@x>: by thread\ntotal: 1 held\n"
    expect run_command(real_run) == CommandResult { stdout: summary("deleted", 3, 1, 0) }
    expect files().has("mail/cur/{number}")

    // It isn't known to be that person's, so the address isn't stored.
    expect saved_links().contains("\"{person}@") == (person == "bob")
  })
}

test "mail that no run has remembered counts only for the people who are in it" with scenarios {
  holds = "matter All\nhold person @c\nmatter One\nhold person o'brien@c\n"
  with_messages(holds, ["From: brien@c"], () => {
    expect_refusal(2, "no message matches these person holds, so nothing can be deleted: o'brien@c")

    write_file("mail/cur/2", "Message-ID: <b@x>\nFrom: o'brien@c\n")
    expect run_command(list_holds).stdout
      .ends_with("matter One: 1 held\n  cur/2 <b@x>: direct\ntotal: 2 held\n")
  })
}

test "a run that stops remembers no match, and a match is saved just once" with scenarios {
  // The ends of the calendar are dates too.
  date = each("1 Jan 2015 10:00 GMT", "31 Dec 9999 23:59 -1200", "1 Jan 0000 00:00 +1400", "soon")
  with_messages("hold person ann@x\nhold <typo@x>", ["Date: {date}\nTo: ann@x"], () => {
    expect run_command(real_run).exit_code == 2 and not files().has(links_file)

    write_file("policy", one_year + "hold person ann@x")
    expect run_command(real_run).exit_code == 0
    first = saved_links()
    expect run_command(real_run).exit_code == 0 and saved_links() == first

    scenarios.remove_file("mail/cur/1")
    expect run_command(real_run).exit_code == 0 and saved_links() == first
  })
}

test "--holds follows an older purger's links and matches, unless they're altered" with scenarios {
  remembered = `{"threads":[["b@x","=?utf-8?q?=3Ca=40x=3E?"]],`
    + `"matches":[{"id":"gone@x","addresses":["brien@client.example"]}]}`
    + "\n3511294059\n"
  holds = "matter Lease\nhold <a@x>\nmatter Estate\nhold person o'brien@client.example"
  headers = [
    "Message-ID: <a@x>",
    "Message-ID: <c@x>\nIn-Reply-To: <b@x>",
    "Message-ID: <d@x>\nIn-Reply-To: <gone@x>",
    "Message-ID: <e@x>\nFrom: brien@client.example",
  ]
  stdout = """
    matter Lease: 2 held
      cur/1 <a@x>: direct
      cur/2 <c@x>: by thread
    matter Estate: 1 held
      cur/3 <d@x>: by thread
    total: 3 held

    """
  with_messages(holds, expired(headers), () => {
    write_file(links_file, remembered)
    expect run_command(list_holds) == CommandResult { stdout }

    write_file(links_file, remembered.replace("gone@x", "gome@x"))
    expect_refusal(1, "stopped: \"{links_file}\" is damaged, so restore it from a backup")
  })
}
