// A hold follows IDs however they're written. header.tests tries many more spellings.
import server/scenarios { CommandResult, run_command, write_file }
import ../helpers { categories }
import ../main {
  audit_log, dry_run, expect_listing, expired, new_year, on_ann, real_run, summary, too_old,
  with_archive, with_messages,
}

test "a message with no Message-ID is held by its file's name" with scenarios {
  with_archive(() => {
    write_file("policy", categories + "hold <8>\n")
    expect run_command(dry_run).stdout.contains("keep News/new/8:2,S <8>: expired, but the hold")
  })
}

test "a hold covers a reply that names its message badly, beside a well-formed ID" with scenarios {
  references = each("<a@x> <held@x", "<held@x <a@x>", "<a@x> (oops <held@x>", "<a@x> held@x")
  headers = ["Message-ID: <held@x>", "Message-ID: <reply@x>\nReferences: {references}"]
  with_messages("hold <held@x>", expired(headers), () => expect_listing(["held@x", "reply@x"]))
}

test "a hold covers a reply whose header's lines are broken oddly" with scenarios {
  fields = each("Subject: Re\rIn-Reply-To: <held@x>", "References: <a@x>\n<urn:b@x> <held@x>")
  headers = ["Message-ID: <held@x>", "Message-ID: <reply@x>\n{fields}"]
  with_messages("hold <held@x>", expired(headers), () => expect_listing(["held@x", "reply@x"]))
}

test "a hold covers a reply that names its message in encoded words" with scenarios {
  held = "AM0PR07MB4099C1D2E3F4A5B6C7D8E9F0A1B2C3D4E@AM0PR07MB4099.eurprd07.prod.outlook.com"
  reply = """
    Message-ID: <r@firm.example>
    In-Reply-To: =?utf-8?q?=3CAM0PR07MB4099C1D2E3F4A5B6C7D8E9F0A1B2C3D4E=40AM0PR?=
     =?utf-8?q?07MB4099=2Eeurprd07=2Eprod=2Eoutlook=2Ecom=3E?=
    """
  with_messages("hold <{held}>", expired(["Message-ID: <{held}>", reply]), () => {
    expect_listing([held, "r@firm.example"])
  })
}

test "a field may mix plain and encoded IDs" with scenarios {
  headers = [
    "Message-ID: <held@x.example>",
    "Message-ID: <a@x.example>",
    "Message-ID: <b@x.example>",
    "Message-ID: <r@x.example>\nReferences: <a@x.example> =?ISO-8859-1?B?PGhlbGRAeC4=?=\n\t=?ISO-8859-1?b?ZXhhbXBsZT4=?= <b@x.example>",
    "Message-ID: <other@x.example>\nReferences: =?utf-8?q?=3Cabsent=40x=2Eexample=3E?=",
  ]
  with_messages("hold <held@x.example>", expired(headers), () => {
    held = ["held@x.example", "a@x.example", "b@x.example", "r@x.example"]
    expect_listing(held, deleted: ["other@x.example"])
  })
}

test "a message whose own ID is encoded goes by the decoded one" with scenarios {
  headers = [
    "Message-ID: =?us-ascii?Q?=3Cheld=40x?=\n =?us-ascii?Q?=2Eexample=3E?=",
    "Message-ID: <r@x.example>\nIn-Reply-To: <held@x.example>",
    "Message-ID: =?utf-8?q?=3Cother=40x=2Eexample=3E?=",
  ]
  with_messages("hold <held@x.example>", expired(headers), () => {
    expect_listing(["held@x.example", "r@x.example"], deleted: ["other@x.example"])
    expect run_command(real_run).exit_code == 0
    expect audit_log().contains(`"id":"other@x.example","links":[],`)
  })
}

test "an odd or broken encoded word hides no link" with scenarios {
  headers = [
    "Message-ID: <held@x.example>",
    "Message-ID: <a@x.example>\nIn-Reply-To: =?utf-8?q?J=C3=BCrgen_=28sales?= <held@x.example>",
    "Message-ID: <b@x.example>\nReferences: =?utf-8?B?!!!?= <held@x.example> =?utf-8?q?=3",
    "Message-ID: <c@x.example>\nReferences: =?unknown-8bit?Q?<absent@x.example>_<he?=\n =?unknown-8bit?Q?ld@x.example>?=",
  ]
  with_messages("hold <held@x.example>", expired(headers), () => {
    expect_listing(["held@x.example", "a@x.example", "b@x.example", "c@x.example"])
  })
}

test "an encoded word that's cut short is read as far as it goes" with scenarios {
  headers: List<Text> = [
    new_year,
    "{new_year}\nReferences: =?utf-8?q?=3Ca=40x=3E_=3Cb=40",
    "{new_year}\nReferences: =?utf-8?b?PGFAeD4gPGJA",
    "{new_year}\nIn-Reply-To: =?utf-8?q?=3Ca=40x=3E?",
    "{new_year}\nTo: =?utf-8?q?ann=40client.example=2C_bob=40",
    "{new_year}\nFrom: ann@client.example",
    "{new_year}\nReferences: =?utf-8?q?=3Cz=40x=3E_=3Cy=4\n"
      + "To: =?utf-8?q?joann=40client.example=2C_bob=40",
  ]
  on_a = "expired, but the hold on <a@x> covers its thread"
  stdout = """
    keep cur/1 <a@x>: {on_a}
    keep cur/2 <b@x>: {on_a}
    keep cur/3 <c@x>: {on_a}
    keep cur/4 <d@x>: {on_a}
    keep cur/5 <e@x>: {on_ann}
    keep cur/6 <f@x>: {on_ann}
    delete cur/7 <g@x>: dated 2015-01-01, {too_old}
    {summary("would delete", 1, 6, 0)}
    """
  holds = "hold <a@x>\nhold person ann@client.example"
  with_messages(holds, headers, () => { expect run_command(dry_run) == CommandResult { stdout } })
}

test "a damaged ID is a link, but one in a phrase or a closed comment isn't" with scenarios {
  headers = [
    "Message-ID: <a@x>",
    "Message-ID: <b@x>\nReferences: <z@x> <a@x",
    "Message-ID: c@x\nIn-Reply-To: a@x",
    "Message-ID: =?utf-8?q?=3Cd=40x=3E\nReferences: <y@x> (oops <a@x>",
    "Message-ID: <e@x>\nSubject: Re\rIn-Reply-To: <a@x>",
    "Message-ID: <f@x>\nIn-Reply-To: <w@x>; from a@x on Monday",
    "Message-ID: <g@x> =?utf-8?q?=3Ch=40x=3E?=\nReferences: <v@x> (see <a@x>)",
  ]
  with_messages("hold <a@x>", expired(headers), () => {
    expect_listing(["a@x", "b@x", "c@x", "d@x", "e@x"], deleted: ["f@x", "g@x"])
  })
}
