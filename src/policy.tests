test "a policy gives each folder its category, and lists the holds" {
  text = """
    # Reviewed in January.
    category newsletters: 1 month
    category tax records : 7 years

    folder .: newsletters
      folder\tAccounts/Re: 2020 #1 : tax records
    hold <a#1@x>
    hold <b@x>
    """
  policy = parse(each("", "\u{feff}") + text.replace("\n", each("\n", "\r\n")))
  expect policy.holds == ["a#1@x", "b@x"]
  expect policy.category_by_folder == Map.of_pairs([
    (".", Category { name: "newsletters", period: :months(1) }),
    ("Accounts/Re: 2020 #1", Category { name: "tax records", period: :years(7) }),
  ])
}

expect parse("") == Policy {}

fn problem_in(third_line: Str) -> Problem? {
  _ = parse("category news: 1 month\nfolder News: news\n{third_line}\n") catch invalid {
    expect invalid.number == 3
    return invalid.problem
  }

  none
}

test problem_in {
  "hodl <a@x>"           => some(:unknown_keyword)
  "<a@x>"                => some(:unknown_keyword)
  "category tax"         => some(:bad_category)
  "category : 1 year"    => some(:bad_category)
  "category a:b: 1 year" => some(:bad_category)
  "category tax: 7"      => some(:bad_period)
  "category news: 1 day" => some(:repeated_category)
  "folder Tax"           => some(:bad_folder)
  "folder Tax: tax"      => some(:unknown_category)
  "folder News: news"    => some(:repeated_folder)
  "hold"                 => some(:bad_hold)
  "hold <>"              => some(:bad_hold)
  "hold a@x"             => some(:bad_hold)
  "hold <a@x"            => some(:bad_hold)
  "hold <a@x> <b@x>"     => some(:bad_hold)
}

test "a hold is never dropped, whatever lines are around it" (before: Text, after: Text) {
  policy = parse("{before}\nhold <a@x>\n{after}") catch _ { return }
  expect policy.holds.has("a@x")
}

// Unicode's line breaks, each of which some editor shows as one.
const line_breaks = ["\n", "\r\n", "\r", "\u{b}", "\u{c}", "\u{85}", "\u{2028}", "\u{2029}"]

test "a hold that looks like a line of its own is in force, or the policy is refused" {
  (before, after) = each(
    ("# a comment", "# another"),
    ("category a", "category b: 1 day"),
    ("category c: 1 day\nfolder A", "# see: c"),
    ("hold <b@x>", ""),
    ("", ""),
  )
  text = "{before}{each(line_breaks)}hold <a@x>{each(line_breaks)}{after}"
  policy = parse(text) catch _ { return }
  expect policy.holds.has("a@x")
}
