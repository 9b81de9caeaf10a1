// The policy file, which gives the categories, the folders in each, and the holds:
//
//     category invoices: 7 years
//     folder Accounts/Invoices: invoices
//     hold <1234@example.com>
//
// A line that isn't understood rejects the whole file, since it may have been meant as a hold.
import ./retention { Period }

pub data Category { name: Text, period: Period }

pub data Policy {
  category_by_folder: Map<Text, Category> = Map(),
  holds: List<Text> = [],  // Message-IDs, without their angle brackets
}

pub table Problem   | message: Str {
  unknown_keyword   | "expected a line that begins with category, folder, hold or #"
  odd_line_break    | "this line has a line break other than LF or CR LF in it"
  bad_category      | "expected `category NAME: PERIOD`"
  bad_period        | "expected a period such as 30 days, 1 month, 7 years or forever"
  repeated_category | "this category already has a period"
  bad_folder        | "expected `folder PATH: CATEGORY`"
  unknown_category  | "no line above this one defines that category"
  repeated_folder   | "this folder already has a category"
  bad_hold          | "expected `hold <MESSAGE-ID>`, with one ID and nothing after it"
}

pub data InvalidLine { number: Int, problem: Problem }

type Parser { policy: Policy = Policy {}, periods: Map<Text, Period> = Map() }

pub fn parse(text: Str) -> Policy {
  // No hold is dropped, whatever lines are around it.
  claim if succeeds {
    every line in text.trim_prefix("\u{feff}").lines() { has_hold_of(result, line.trim()) }
  }

  var parser = Parser {}
  lines = text.trim_prefix("\u{feff}").lines()
  for index, line in lines {
    invariant every done in lines[..index] { has_hold_of(parser.policy, done.trim()) }

    parser.read_line(line.trim()) catch problem { fail InvalidLine { number: index + 1, problem } }
  }

  parser.policy
}

// If the line's first word is `hold`, the policy holds the ID that it ends with, in angle brackets.
spec fn has_hold_of(policy: Policy, line: Str) -> Bool {
  if line.words().first() == "hold" {
    any id in policy.holds { line.trim_prefix("hold").trim() == "<{id}>" }
  }
}

fn Parser.read_line(edit self, line: Str) {
  claim if succeeds { has_hold_of(@policy, line) }
  claim every id in old @policy.holds { @policy.holds.has(id) }

  if line.chars.any(char => looks_like_line_break(char)) { fail Problem.odd_line_break }
  keyword = line.words().first() else return
  if keyword.starts_with("#") { return }
  rest = line.trim_prefix(keyword).trim()
  match keyword {
    "category" => @add_category(rest)
    "folder" => @add_folder(rest)
    "hold" => @add_hold(rest)
    else => fail Problem.unknown_keyword
  }
}

// An editor may show what follows one of these as a line of its own, such as a hold.
fn looks_like_line_break(char: Char) -> Bool {
  char is '\r' | '\u{b}' | '\u{c}' | '\u{85}' | '\u{2028}' | '\u{2029}'
}

fn Parser.add_category(edit self, text: Str) {
  (name, period) = split_pair(text) else fail Problem.bad_category
  if name.has(':') { fail Problem.bad_category }
  if @periods.has(name) { fail Problem.repeated_category }
  @periods[name] = Period.parse(period) else fail Problem.bad_period
}

fn Parser.add_folder(edit self, text: Str) {
  (folder, name) = split_pair(text) else fail Problem.bad_folder
  period = @periods.get(name) else fail Problem.unknown_category
  if @policy.category_by_folder.has(folder) { fail Problem.repeated_folder }
  @policy.category_by_folder[folder] = Category { name, period }
}

fn Parser.add_hold(edit self, text: Str) {
  id = text.strip_prefix("<")?.strip_suffix(">") else fail Problem.bad_hold
  if id.is_empty() or id.has('>') { fail Problem.bad_hold }
  @policy.holds.push(id)
}

// Splits "left: right" at the last colon, since a folder's name may have one.
fn split_pair(text: Str) -> (Str, Str)? {
  (left, some(right)) = text.cut_last(':') else return none
  if left.is_blank() or right.is_blank() { return none }
  (left.trim(), right.trim())
}
