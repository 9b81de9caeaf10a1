// The policy file, which gives the categories, the folders in each, and the holds in each matter:
//
//     category invoices: 7 years
//     folder Accounts/Invoices: invoices
//     matter Smith v. Jones
//     hold <1234@example.com>
//     hold person ann@client.example from 2015-01-01 to 2015-12-31
//
// A line that isn't understood rejects the whole file, since it may have been meant as a hold.
import time { Date }
import ./header { Header }
import ./people { Match, Origin, PersonHold }
import ./retention { Period }

pub data Category { name: Text, period: Period }

pub data Matter { name: Text, id_holds: Set<Text> = Set(), person_holds: List<PersonHold> = [] }

pub fn Matter.covers(self, found: Match, origin: Origin) -> Bool {
  @person_holds.any(hold => hold.covers(found, origin))
}

// Returns true if the matter would hold this message even if it had no thread.
pub fn Matter.holds_directly(self, header: Header) -> Bool {
  @id_holds.has(header.id) or (header.matched is some(found) and @covers(found, :fresh))
}

pub data Policy {
  category_by_folder: Map<Text, Category> = Map(),
  id_holds: List<Text> = [],  // Message-IDs, without their angle brackets
  person_holds: List<PersonHold> = [],
  matters: List<Matter> = [],  // These divide up the same holds.
}

// Each hold is in a matter, and matters have no others.
pub spec fn Policy.is_divided_into_matters(self) -> Bool {
  (every id in @id_holds {
    any matter in @matters { matter.id_holds.has(id) }
  })
    and (every hold in @person_holds {
      any matter in @matters { matter.person_holds.has(hold) }
    })
    and every matter in @matters {
      (every id in matter.id_holds { @id_holds.has(id) })
        and every hold in matter.person_holds { @person_holds.has(hold) }
    }
}

pub fn Policy.holds_anything(self) -> Bool {
  not @id_holds.is_empty() or not @person_holds.is_empty()
}

pub table Problem   | message: Str {
  unknown_keyword   | "expected a line that begins with category, folder, matter, hold or #"
  odd_line_break    | "this line has a line break other than LF or CR LF in it"
  bad_category      | "expected `category NAME: PERIOD`"
  bad_period        | "expected a period such as 30 days, 1 month, 7 years or forever"
  repeated_category | "this category already has a period"
  bad_folder        | "expected `folder PATH: CATEGORY`"
  unknown_category  | "no line above this one defines that category"
  repeated_folder   | "this folder already has a category"
  bad_id_hold       | "expected `hold <MESSAGE-ID>`, with one ID and nothing after it"
  bad_person_hold   | "expected `hold person ADDRESS from DATE to DATE`, where either date may be left out"
  bad_address       | "expected an address such as ann@client.example or @client.example"
  bad_date          | "expected a date that exists, such as 2015-03-31"
  reversed_dates    | "the `from` date is later than the `to` date"
  blank_matter      | "expected `matter NAME`"
  repeated_matter   | "there is already a matter with this name"
}

pub data InvalidLine { number: Int, problem: Problem }

type Parser { policy: Policy = Policy {}, periods: Map<Text, Period> = Map() }
  claim @policy.is_divided_into_matters()

pub fn parse(text: Str) -> Policy {
  // No hold is dropped, whatever lines are around it.
  claim if succeeds {
    every line in text.trim_prefix("\u{feff}").lines() { has_hold_of(result, line.trim()) }
  }

  claim if succeeds { result.is_divided_into_matters() }

  var parser = Parser {}
  lines = text.trim_prefix("\u{feff}").lines()
  for index, line in lines {
    invariant every done in lines[..index] { has_hold_of(parser.policy, done.trim()) }

    parser.read_line(line.trim()) catch problem { fail InvalidLine { number: index + 1, problem } }
  }

  parser.policy
}

// If the line's first word is `hold`, the policy holds the person that it names, or else the ID
// that it ends with, in angle brackets.
spec fn has_hold_of(policy: Policy, line: Str) -> Bool {
  if line.words().first() == "hold" {
    rest = line.trim_prefix("hold").trim()
    (any id in policy.id_holds { rest == "<{id}>" })
      or any hold in policy.person_holds { spells(rest.words().list(), hold) }
  }
}

spec fn spells(words: [Str], hold: PersonHold) -> Bool {
  words.size >= 2
    and words[1] == hold.spelling
    and hold.address == hold.spelling.lower_ascii()
    and match words[2..] {
      [] => hold.from is none and hold.to is none
      ["from", first] => hold.from == Date.parse(first) and hold.to is none
      ["to", last] => hold.from is none and hold.to == Date.parse(last)
      ["from", first, "to", last] => hold.from == Date.parse(first) and hold.to == Date.parse(last)
      else => false
    }
}

fn Parser.read_line(edit self, line: Str) {
  claim if succeeds { has_hold_of(@policy, line) }
  claim every id in old @policy.id_holds { @policy.id_holds.has(id) }
  claim every hold in old @policy.person_holds { @policy.person_holds.has(hold) }

  if line.chars.any(char => looks_like_line_break(char)) { fail Problem.odd_line_break }
  keyword = line.words().first() else return
  if keyword.starts_with("#") { return }
  rest = line.trim_prefix(keyword).trim()
  match keyword {
    "category" => @add_category(rest)
    "folder" => @add_folder(rest)
    "matter" => @add_matter(rest)
    "hold" if rest.words().first() == "person" => @add_person_hold(rest.words().list())
    "hold" => @add_id_hold(rest)
    else => fail Problem.unknown_keyword
  }
}

// An editor may show what follows one of these as a line of its own, such as a hold.
fn looks_like_line_break(char: Char) -> Bool {
  char is '\r' | '\u{b}' | '\u{c}' | '\u{85}' | '\u{2028}' | '\u{2029}'
}

fn Parser.add_category(edit self, text: Str) {
  (name, period) = split_pair(text) else fail Problem.bad_category
  if name.has(':') { fail Problem.bad_category }
  if @periods.has(name) { fail Problem.repeated_category }
  @periods[name] = Period.parse(period) else fail Problem.bad_period
}

fn Parser.add_folder(edit self, text: Str) {
  (folder, name) = split_pair(text) else fail Problem.bad_folder
  period = @periods.get(name) else fail Problem.unknown_category
  if @policy.category_by_folder.has(folder) { fail Problem.repeated_folder }
  @policy.category_by_folder[folder] = Category { name, period }
}

fn Parser.add_matter(edit self, name: Str) {
  if name.is_empty() { fail Problem.blank_matter }
  if @policy.matters.any(matter => matter.name == name) { fail Problem.repeated_matter }
  @policy.matters.push(Matter { name })
}

// Returns the position of the matter that a hold on this line belongs to.
fn Parser.current_matter(edit self) -> Size {
  if @policy.matters.is_empty() { @policy.matters.push(Matter { name: "(none)" }) }
  @policy.matters.size - 1
}

fn Parser.add_id_hold(edit self, text: Str) {
  id = text.strip_prefix("<")?.strip_suffix(">") else fail Problem.bad_id_hold
  if id.is_empty() or id.has('>') { fail Problem.bad_id_hold }
  matter = @current_matter()
  @policy.matters[matter].id_holds.add(id)
  @policy.id_holds.push(id)
}

// The first of the words is `person`.
fn Parser.add_person_hold(edit self, words: [Str]) {
  spelling = words.get(1) else fail Problem.bad_person_hold
  if not people.is_address(spelling) { fail Problem.bad_address }
  (from, to): (Date?, Date?) = match words[2..] {
    [] => (none, none)
    ["from", first] => (parse_day(first), none)
    ["to", last] => (none, parse_day(last))
    ["from", first, "to", last] => (parse_day(first), parse_day(last))
    else => fail Problem.bad_person_hold
  }

  if from is some(first) and to is some(last) and first > last { fail Problem.reversed_dates }
  hold = PersonHold { spelling, address: spelling.lower_ascii(), from, to }
  matter = @current_matter()
  @policy.matters[matter].person_holds.push(hold)
  @policy.person_holds.push(hold)
}

fn parse_day(word: Str) -> Date { Date.parse(word) else fail Problem.bad_date }

// Splits "left: right" at the last colon, since a folder's name may have one.
fn split_pair(text: Str) -> (Str, Str)? {
  (left, some(right)) = text.cut_last(':') else return none
  if left.is_blank() or right.is_blank() { return none }
  (left.trim(), right.trim())
}
