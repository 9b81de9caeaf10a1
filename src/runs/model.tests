// Whole runs, compared with a slow, plain model of the spec. The model calls none of the purger's
// own code, so that one slip can't change both.
import tasks
import server/scenarios { read_file, run_command, write_file }
import ../helpers { Styles, categories, last_year, long_ago, spell, yesterday }
import ../main { dry_run, files, list_holds, real_run, with_empty_disk }

// There are few IDs, so that they are often shared, repeated or absent.
type Number = Int where 0 <= it < 10

table Folder | path: Str {
  news       | "News"
  invoices   | "Invoices"
  inbox      | "Inbox"
}

// A letter's age on the first night.
table Age | date: Str | days: Int | iso_date: Str {
  day     | yesterday | 1         | "2027-02-28"
  year    | last_year | 424       | "2026-01-01"
  decade  | long_ago  | 4442      | "2015-01-01"
}

table Person | address: Str           | domain: Str {
  ann        | "ann@client.example"   | "@client.example"
  joann      | "joann@client.example" | "@client.example"
  eve        | "eve@tax.example"      | "@tax.example"
}

data Letter {
  id: Number,
  in_reply_to: Number?,
  reference: Number?,
  age: Age,
  folder: Folder,
  is_held: Bool,
  to: Person?,
  // How its own ID and its links are spelled, which the model doesn't look at.
  id_styles: Styles?,
  link_styles: Styles?,
}

fn Letter.ids(self) -> List<Int> { [some(@id), @in_reply_to, @reference].filter_map(id => id) }

fn Letter.path(self, number: Int) -> Text { "{@folder.path}/cur/{number}" }

fn Letter.contents(self) -> Text {
  in_reply_to = @in_reply_to.map(id => "In-Reply-To: {spell("<{id}@x>", @link_styles)}\n") else ""
  references = @reference.map(id => spell("<{id}@x>", @link_styles)) else ""
  own_id = spell("<{@id}@x>", @id_styles)
  to = @to.map(person => "To: {spell(person.address, @link_styles)}\n") else ""
  "{to}{in_reply_to}Message-ID: {own_id}\nDate: {@age.date}\nReferences: {references}\n\nHello.\n"
}

// The spec's rules, in the slowest and plainest way. `letters` is all whose links count.
fn thread_of(letter: Letter, letters: [Letter]) -> Set<Int> {
  var thread = Set.of(letter.ids())
  for _ in letters {
    for other in letters {
      if other.ids().any(id => thread.has(id)) { thread.extend(other.ids()) }
    }
  }

  thread
}

// No age that's drawn is within days of a period's end, so the calendar doesn't matter.
fn has_expired(letter: Letter, days_passed: Int) -> Bool {
  match letter.folder {
    :news => letter.age.days + days_passed > 31
    :invoices => letter.age.days + days_passed > 7 * 366
    :inbox => false
  }
}

fn should_go(letter: Letter, letters: [Letter], held: [Int], days_passed: Int = 0) -> Bool {
  has_expired(letter, days_passed) and not thread_of(letter, letters).has_any(Set.of(held))
}

// A `hold person` line.
data PersonLine { person: Person, is_domain: Bool, from: Age?, to: Age? }

fn PersonLine.words(self) -> Text {
  from = @from.map(age => " from {age.iso_date}") else ""
  to = @to.map(age => " to {age.iso_date}") else ""
  "{if @is_domain { @person.domain } else { @person.address }}{from}{to}"
}

fn PersonLine.matches(self, letter: Letter) -> Bool {
  some(person) = letter.to else return false
  if @from is some(age) and letter.age.days > age.days { return false }
  if @to is some(age) and letter.age.days < age.days { return false }
  person == @person or (@is_domain and person.domain == @person.domain)
}

// The held IDs are in no matter, and each matter's name is its position.
fn write_policy(id_holds: [Int], matters: [List<PersonLine>] = []) {
  var text = categories + id_holds.map(id => "hold <{id}@x>\n").join("")
  for name, lines in matters {
    text.add("matter {name}\n" + lines.map(line => "hold person {line.words()}\n").join(""))
  }

  write_file("policy", text)
}

// What the model knows of an archive that lasts for many nights.
type Firm {
  letters: List<Letter> = [],
  // These are positions in `letters`.
  deleted: List<Int> = [],
  logged: List<Int> = [],    // deleted since the audit log was last lost
  taken: List<Int> = [],     // removed or replaced by someone else
  was_read: List<Int> = [],  // by a real run that finished
  matched: List<Int> = [],   // by a person hold, in such a run
  torn_lines: Int = 0,
  id_holds: List<Int> = [],
  matters: List<List<PersonLine>> = [],
  days_passed: Int = 0,
}

fn Firm.deliver(edit self, letter: Letter) {
  write_file("mail/{letter.path(@letters.size)}", letter.contents())
  @letters.push(letter)
  if letter.is_held { @id_holds.push(letter.id) }
}

fn Firm.wait(edit self, days: Int) {
  _ = tasks.sleep(24h * days)
  @days_passed += days
}

fn Firm.has(self, number: Int) -> Bool { not @deleted.has(number) and not @taken.has(number) }

// What someone other than the purger may do away with.
type Loss = removed(Number) | replaced(Number) | log_rotated | log_damaged

fn Firm.suffer(edit self, loss: Loss) {
  match loss {
    :removed(drawn) | :replaced(drawn) => {
      number = drawn % @letters.size
      if not @has(number) { return }
      path = "mail/{@letters[number].path(number)}"
      if loss is :removed(_) { scenarios.remove_file(path) } else { write_file(path, "\nGone.\n") }
      @taken.push(number)
    }
    :log_rotated | :log_damaged => {
      @torn_lines = if loss is :log_damaged { @torn_lines + @logged.size } else { 0 }
      @logged.clear()
      write_file("audit", "\{\"event\":\"del\n".repeat(@torn_lines))
    }
  }
}

// The letters whose IDs and links count. One that has left no other trace counts if it had a link.
fn Firm.known(self) -> List<Letter> {
  var known = List<Letter>()
  for number, letter in @letters {
    is_remembered = @was_read.has(number) and letter.ids().any(id => id != letter.id)
    if @has(number) or @logged.has(number) or is_remembered { known.push(letter) }
  }

  known
}

// The IDs of the letters, present or remembered, that any of the lines matches.
fn Firm.matched_by(self, lines: [PersonLine]) -> List<Int> {
  var ids = List<Int>()
  for number, letter in @letters {
    counts = @has(number) or @matched.has(number)
    if counts and lines.any(line => line.matches(letter)) { ids.push(letter.id) }
  }

  ids
}

// The positions of the letters that these holds cover, in the order of their paths.
fn Firm.covered_by(self, id_holds: [Int], lines: [PersonLine]) -> List<Int> {
  held = Set.of(id_holds + @matched_by(lines))
  List
    .filled_by(@letters.size, number => Int(number))
    .filter(number => @has(number) and thread_of(@letters[number], @known()).has_any(held))
    .sorted_by(number => @letters[number].path(number))
}

fn Firm.list_matter(self, name: Str, id_holds: [Int], lines: [PersonLine]) -> Text {
  covered = @covered_by(id_holds, lines)
  var text = "matter {name}: {covered.size} held\n"
  for number in covered {
    letter = @letters[number]
    is_direct = id_holds.has(letter.id) or lines.any(line => line.matches(letter))
    text.add("  {letter.path(number)} <{letter.id}@x>: ")
    text.add(if is_direct { "direct\n" } else { "by thread\n" })
  }

  text
}

fn Firm.list_holds(self) -> Text {
  var text = if @id_holds.is_empty() { "" } else { @list_matter("(none)", @id_holds, []) }
  for name, lines in @matters { text.add(@list_matter("{name}", [], lines)) }
  text + "total: {@covered_by(@id_holds, @matters.flatten()).size} held\n"
}

// A run with --only lists just those lines of a whole run that are about the folder, and counts
// each file there once. `listing` is what its dry run printed.
fn expect_share_of_whole(folder: Folder, listing: Str) {
  lines = listing.lines()
  whole = run_command(dry_run).stdout
  expect lines[..lines.size - 1] == whole.lines().filter(line => line.contains(" {folder.path}/"))

  counts = lines[lines.size - 1].words().filter_map(word => word.trim_suffix(";").to_int())
  expect counts.sum() == files().count((path, _) => path.starts_with("mail/{folder.path}/cur/"))
}

// Does each kind of run, and compares them, the archive and the audit log with the model.
fn Firm.check_night(edit self, only: Folder? = none) {
  write_policy(@id_holds, @matters)
  known = @known()
  lines = @matters.flatten()
  is_refused = @id_holds.any(id => not known.any(letter => letter.ids().has(id)))
    or lines.any(line => @matched_by([line]).is_empty())
  expect run_command(list_holds).stdout == if is_refused { "" } else { @list_holds() }

  held = @id_holds + @matched_by(lines)
  var going = List<Int>()
  for number, letter in @letters {
    if is_refused or not @has(number) { continue }
    @was_read.push(number)
    if lines.any(line => line.matches(letter)) { @matched.push(number) }
    if only is some(folder) and letter.folder != folder { continue }
    if should_go(letter, known, held, @days_passed) { going.push(number) }
  }

  option = only.map(folder => " --only {folder.path}") else ""
  listing = run_command(dry_run + option)
  if only is some(folder) and not is_refused { expect_share_of_whole(folder, listing.stdout) }
  result = run_command(real_run + option)
  expect listing.exit_code == result.exit_code
    and result.exit_code == if is_refused { 2 } else { 0 }
  if not is_refused {
    expect result.stderr.lines().size == @torn_lines
    expect listing.stdout.ends_with(result.stdout.replace("deleted", "would delete"))
  }

  @deleted.extend(going)
  @logged.extend(going)
  log = read_file("audit") else ""
  expect log.lines().size == @torn_lines + @logged.size
  for number, letter in @letters {
    path = letter.path(number)
    expect listing.stdout.contains("delete {path} ") == going.has(number)
    expect log.contains("\"path\":\"{path}\"") == @logged.has(number)
    if @taken.has(number) { continue }
    expect read_file("mail/{path}") == if @has(number) { some(letter.contents()) } else { none }
  }
}

table Pause | days: Int {
  day       | 1
  weeks     | 40
  years     | 2600
}

// What happens before a night's run, and how long it is until the next. Holds are lifted before the
// mail comes, which may bring its own.
data Day { lifts_id_holds: Bool, mail: [Letter?; 3], losses: [Loss?; 3], pause: Pause }

// What the lawyers do to the policy at the end of a day.
data Amendment {
  lifts_id_holds: Bool = false,
  id_hold: Number? = none,  // The ID may be deleted, absent or unknown.
  // Lines for one matter, which replace its old ones or join them. One that matches nothing is a
  // mistake.
  matter: MatterNumber = 0,
  lines: [PersonLine?; 3] = [none, none, none],
  replaces_lines: Bool = false,
  allows_mistakes: Bool = false,
}

type MatterNumber = Int where 0 <= it < 2

fn Firm.amend(edit self, amendment: Amendment) {
  if amendment.lifts_id_holds { @id_holds.clear() }
  if amendment.id_hold is some(id) { @id_holds.push(id) }
  if amendment.replaces_lines { @matters[amendment.matter].clear() }
  for line in amendment.lines.filter_map(line => line) {
    if amendment.allows_mistakes or not @matched_by([line]).is_empty() {
      @matters[amendment.matter].push(line)
    }
  }
}

fn Firm.live_through(edit self, day: Day, amendment: Amendment, only: Folder? = none) {
  if day.lifts_id_holds { @id_holds.clear() }
  for letter in day.mail.filter_map(letter => letter) { @deliver(letter) }
  for loss in day.losses.filter_map(loss => loss) { @suffer(loss) }
  @amend(amendment)
  @check_night(only)
  @wait(day.pause.days)
}

test "both kinds of run match a plain model of the spec" (drawn: [Letter?; 10]) with scenarios {
  letters = drawn.filter_map(letter => letter)
  id_holds: List<Int> = letters.filter(letter => letter.is_held).map(letter => letter.id)
  with_empty_disk(() => {
    write_file("mail/index", "")
    write_policy(id_holds)
    for number, letter in letters { write_file("mail/{letter.path(number)}", letter.contents()) }

    listing = run_command(dry_run).stdout
    expect run_command(real_run).exit_code == 0
    for number, letter in letters {
      path = letter.path(number)
      goes = should_go(letter, letters, id_holds)
      expect listing.lines().any(line => line.starts_with("delete {path} ")) == goes
      expect (read_file("mail/{path}") is none) == goes
      expect (read_file("audit") else "").contains("\"path\":\"{path}\"") == goes
    }
  })
}

test "night after night, runs match the model" (
  first: [Letter; 4],
  first_pause: Pause,
  days: [(Day, Number?); 3],
) with scenarios {
  with_empty_disk(() => {
    // Nothing is held on the first night, so that it leaves gaps in the threads.
    var firm = Firm {}
    for letter in first { firm.deliver(Letter { ..letter, is_held: false }) }
    firm.check_night()
    firm.wait(first_pause.days)

    for (day, id_hold) in days { firm.live_through(day, Amendment { id_hold }) }
  })
}

test "with person holds too, runs match the model" (first: [Letter; 4], days: [(Day, Amendment); 4])
    with scenarios {
  with_empty_disk(() => {
    var firm = Firm { matters: [[], []] }
    for letter in first { firm.deliver(letter) }

    // ID holds come only with the mail and are lifted after it, so person holds often stand alone.
    for (day, amendment) in days {
      firm.live_through(
        Day { ..day, lifts_id_holds: false },
        Amendment { ..amendment, id_hold: none },
      )
    }
  })
}

test "a folder at a time, runs match the model" (
  first: [Letter; 4],
  days: [(Day, PersonLine?, Folder?); 4],
) with scenarios {
  with_empty_disk(() => {
    var firm = Firm { matters: [[]] }
    for folder in Folder.all { write_file("mail/{folder.path}/new/.keep", "") }
    for letter in first { firm.deliver(letter) }
    for (day, line, only) in days {
      firm.live_through(day, Amendment { lines: [line, none, none] }, only)
    }
  })
}

// An expired letter that answers `parent`.
fn old_letter(id: Number, folder: Folder, parent: Number?) -> Letter {
  Letter {
    id,
    in_reply_to: parent,
    reference: none,
    age: :year,
    folder,
    is_held: false,
    to: none,
    id_styles: none,
    link_styles: none,
  }
}

test "a late hold and a late reply meet across any gaps in a thread" with scenarios {
  run_as_written()  // The shorter tests above run the same code on damaged input.
  (gaps, held, answered) = (each(0..16), each(0..4), each(0..4))
  with_empty_disk(() => {
    // Each of four letters answers the one before. Those in `gaps` go on the first night.
    var firm = Firm {}
    for id in 0..4 {
      folder: Folder = if ((gaps >> id) & 1) == 1 { :news } else { :invoices }
      firm.deliver(old_letter(id, folder, Number.of(id - 1)))
    }

    firm.deliver(old_letter(9, :invoices, none))
    firm.check_night()

    firm.id_holds.push(held)
    firm.wait(Pause.years.days)
    firm.deliver(old_letter(4, :news, answered))
    firm.check_night()
    expect firm.deleted.size == u8(gaps).count_ones() + 1  // Only the unrelated letter has gone.

    firm.id_holds.clear()
    firm.check_night()
    expect firm.deleted.size == 6
  })
}

test "a late hold reaches across a thread's gaps, whoever made them" with scenarios {
  run_as_written()
  (cause, gaps, held) = (each("purged", "removed", "replaced"), each(1..16), each(0, 3))
  with_empty_disk(() => {
    var firm = Firm {}
    missing = [0, 1, 2, 3].filter(id => ((gaps >> id) & 1) == 1)
    for id in 0..4 {
      folder: Folder = if cause == "purged" and missing.has(id) { :news } else { :invoices }
      firm.deliver(old_letter(id, folder, Number.of(id - 1)))
    }

    firm.deliver(old_letter(9, :invoices, none))
    firm.check_night()

    for id in missing {
      firm.suffer(if cause == "removed" { :removed(id) } else { :replaced(id) })
    }

    firm.suffer(:log_rotated)
    firm.check_night()  // This run has only what the last one remembered, and has to pass it on.

    firm.id_holds.push(held)
    firm.wait(Pause.years.days)
    firm.check_night()
    expect firm.logged == [4]  // Only the unrelated letter has gone.
  })
}
