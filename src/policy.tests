test "a policy gives each folder its category, and lists the holds" {
  text = """
    # Reviewed in January.
    category newsletters: 1 month
    category tax records : 7 years

    folder .: newsletters
      folder\tAccounts/Re: 2020 #1 : tax records
    hold <a#1@x>
    hold <b@x>
    """
  policy = parse(each("", "\u{feff}") + text.replace("\n", each("\n", "\r\n")))
  expect policy.holds == ["a#1@x", "b@x"]
  expect policy.category_by_folder == Map.of_pairs([
    (".", Category { name: "newsletters", period: :months(1) }),
    ("Accounts/Re: 2020 #1", Category { name: "tax records", period: :years(7) }),
  ])
}

expect parse("") == Policy {}

fn problem_in(third_line: Str) -> Problem? {
  _ = parse("category news: 1 month\nfolder News: news\n{third_line}\n") catch invalid {
    expect invalid.number == 3
    return invalid.problem
  }

  none
}

test problem_in {
  "hodl <a@x>"           => some(:unknown_keyword)
  "<a@x>"                => some(:unknown_keyword)
  "category tax"         => some(:bad_category)
  "category : 1 year"    => some(:bad_category)
  "category a:b: 1 year" => some(:bad_category)
  "category tax: 7"      => some(:bad_period)
  "category news: 1 day" => some(:repeated_category)
  "folder Tax"           => some(:bad_folder)
  "folder Tax: tax"      => some(:unknown_category)
  "folder News: news"    => some(:repeated_folder)
  "hold"                 => some(:bad_hold)
  "hold <>"              => some(:bad_hold)
  "hold a@x"             => some(:bad_hold)
  "hold <a@x"            => some(:bad_hold)
  "hold <a@x> <b@x>"     => some(:bad_hold)
}

test "a hold is never dropped, whatever lines are around it" (before: Text, after: Text) {
  policy = parse("{before}\nhold <a@x>\n{after}") catch _ { return }
  expect policy.holds.has("a@x")
}
