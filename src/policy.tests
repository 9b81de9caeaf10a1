test "a policy gives each folder its category, and lists the holds" {
  text = """
    # Reviewed in January.
    category newsletters: 1 month
    category tax records : 7 years

    folder .: newsletters
      folder\tAccounts/Re: 2020 #1 : tax records
    hold <a#1@x>
    hold <b@x>
    """
  policy = parse(each("", "\u{feff}") + text.replace("\n", each("\n", "\r\n")))
  expect policy.id_holds == ["a#1@x", "b@x"]
  expect policy.category_by_folder == Map.of_pairs([
    (".", Category { name: "newsletters", period: :months(1) }),
    ("Accounts/Re: 2020 #1", Category { name: "tax records", period: :years(7) }),
  ])
}

expect parse("") == Policy {}

fn problem_in(third_line: Str) -> Problem? {
  _ = parse("category news: 1 month\nfolder News: news\n{third_line}\n") catch invalid {
    expect invalid.number == 3
    return invalid.problem
  }

  none
}

test problem_in {
  "hodl <a@x>"           => some(:unknown_keyword)
  "<a@x>"                => some(:unknown_keyword)
  "category tax"         => some(:bad_category)
  "category : 1 year"    => some(:bad_category)
  "category a:b: 1 year" => some(:bad_category)
  "category tax: 7"      => some(:bad_period)
  "category news: 1 day" => some(:repeated_category)
  "folder Tax"           => some(:bad_folder)
  "folder Tax: tax"      => some(:unknown_category)
  "folder News: news"    => some(:repeated_folder)
  "hold"                 => some(:bad_id_hold)
  "hold <>"              => some(:bad_id_hold)
  "hold a@x"             => some(:bad_id_hold)
  "hold <a@x"            => some(:bad_id_hold)
  "hold <a@x> <b@x>"     => some(:bad_id_hold)
}

test "a person hold has an address, and may have either date" {
  (first, last) = (Date.parse("2015-03-01"), Date.parse("2016-02-29"))
  (dates, from, to): (Str, Date?, Date?) = each(
    ("", none, none),
    ("from 2015-03-01", first, none),
    ("to 2016-02-29", none, last),
    ("from\t2015-03-01  to 2016-02-29", first, last),
    ("from 2015-03-01 to 2015-03-01", first, first),
  )
  (spelling, address) = each(("O'Hara@X", "o'hara@x"), ("@Ü.x", "@Ü.x"), ("a@[::1]", "a@[::1]"))
  expect parse("hold person {spelling} {dates}").person_holds
    == [PersonHold { spelling, address, from, to }]
}

fn problem_in_person(words: Str) -> Problem? { problem_in("hold person {words}") }

test problem_in_person {
  ""                                  => some(:bad_person_hold)
  "a@x b@x"                           => some(:bad_person_hold)
  "a@x # Ann"                         => some(:bad_person_hold)
  "a@x from"                          => some(:bad_person_hold)
  "a@x to 2015-01-01 to 2015-01-02"   => some(:bad_person_hold)
  "a@x to 2015-01-02 from 2015-01-01" => some(:bad_person_hold)
  "ann"                               => some(:bad_address)
  "ann@"                              => some(:bad_address)
  "@"                                 => some(:bad_address)
  "a@x@y"                             => some(:bad_address)
  "<a@x>"                             => some(:bad_address)
  "a@x,"                              => some(:bad_address)
  "a@x from 2015-02-29"               => some(:bad_date)
  "a@x to 2015"                       => some(:bad_date)
  "a@x from 2015-01-02 to 2015-01-01" => some(:reversed_dates)
}

test "a hold belongs to the nearest matter above it" {
  text = """
    matter  Smith v. Jones #2
    hold person ann@x
    category news: 1 month
    hold <b@x>
    matter Closed
    matter Tax
    hold <b@x>
    """
  ann = PersonHold { spelling: "ann@x", address: "ann@x" }
  named: List<Matter> = [
    Matter { name: "Smith v. Jones #2", id_holds: Set.of<Text>(["b@x"]), person_holds: [ann] },
    Matter { name: "Closed" },
    Matter { name: "Tax", id_holds: Set.of<Text>(["b@x"]) },
  ]
  expect parse(text).matters == named
  expect parse("hold <a@x>\nhold person ann@x\n{text}").matters
    == [Matter { name: "(none)", id_holds: Set.of<Text>(["a@x"]), person_holds: [ann] }] + named
}

test "a matter needs a name of its own" {
  expect parse("matter A\nmatter \t\n") fails InvalidLine { number: 2, problem: :blank_matter }
  expect parse(each("matter A\nmatter  A ", "hold <a@x>\nmatter (none)")) fails InvalidLine {
    number: 2,
    problem: :repeated_matter,
  }
}

test "a hold is never dropped, whatever lines are around it" (before: Text, after: Text) {
  policy = parse("{before}\nhold <a@x>\n{after}") catch _ { return }
  expect policy.id_holds.has("a@x")
}

// Unicode's line breaks, each of which some editor shows as one.
const line_breaks = ["\n", "\r\n", "\r", "\u{b}", "\u{c}", "\u{85}", "\u{2028}", "\u{2029}"]

test "a hold that looks like a line of its own is in force, or the policy is refused" {
  (before, after) = each(
    ("# a comment", "# another"),
    ("category a", "category b: 1 day"),
    ("category c: 1 day\nfolder A", "# see: c"),
    ("hold <b@x>", ""),
    ("", ""),
  )
  text = "{before}{each(line_breaks)}hold <a@x>{each(line_breaks)}{after}"
  policy = parse(text) catch _ { return }
  expect policy.id_holds.has("a@x")
}
