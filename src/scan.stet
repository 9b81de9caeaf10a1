// Reads an archive from the disk, and follows its changes for as long as the run lasts.
//
// Mail servers don't wait for the purger. A reply that arrives mid-run can bring a thread under a
// hold, and a listing can miss a message that's being moved. The kernel reports both.
import file_watch { TreeWatch }
import idmap { Id }
import io
import system
import tasks
import unix
import ./archive { Archive, HeldFile, Message, Verdict }
import ./audit
import ./audit_path
import ./header { Header }
import ./links
import ./maildir
import ./people { PersonHold }
import ./policy
import ./scope { Scope }

pub data Paths { archive: Path, policy: Path, audit: Path }

// A mistyped hold would leave the thread that it was meant for unprotected.
pub data UnmatchedHolds { ids: List<Text>, people: List<PersonHold> }

// This message's links can't be read, and may be what joins other mail to a hold.
pub data OpaqueMessage { path: Text }

// The policy may have a new hold, or be half saved.
pub data PolicyChanged {}

pub unique type Scan {
  pub readonly paths: Paths,
  pub readonly scope: Scope,
  pub readonly top: io.Folder,
  pub readonly archive: Archive,
  // The headers whose links were last saved, and the messages that have been read since.
  pub readonly saved: ProofOnly<List<Header>> = proof_only([]),
  pub readonly unsaved: Set<Id<Message>> = Set(),
  watch: TreeWatch,
  policy_text: Text,
}
  claim policy.parse(@policy_text) returns rules and identical(@archive.policy, rules)
  claim every id: Id<Message> {
    if @archive.messages.get(id) is some(message) { @unsaved.has(id) or @saved.has(message.header) }
  }
  claim every id: Id<Message> {
    if @archive.messages.get(id) is some(message) {
      maildir.folder_of(message.path) == message.folder
    }
  }

// Reads the policy, the audit log, all the mail and the file of links, whatever the scope. It fails
// if anything can't be read, since any message may be the link between a hold and a thread.
// `needs_log_folder` is for a run that adds to the audit log, and for the dry run that predicts it.
pub fn Scan.start(take top: io.Folder, paths: Paths, scope: Scope, needs_log_folder: Bool) -> Scan {
  claim if succeeds {
    result.paths == paths and result.scope == scope and result.saved.is_empty()
  }

  claim if succeeds {
    has_all_mail(result.archive) and has_only_read_mail(result.archive)
  }

  claim if succeeds { audit.has_all_deleted(result.archive) }
  claim if succeeds {
    any audit.link_deleted(log, _) returned _ { log == paths.audit }
  }

  claim if succeeds {
    links.recall returned _ and links.has_all_recalled(result.archive)
  }

  claim if succeeds {
    audit_path.check_not_reserved(paths.audit, paths.archive, _) returned _
  }

  claim if succeeds and needs_log_folder { audit_path.check_folder_exists(paths.audit) returned _ }

  // The whole tree is read once the watch has begun, and no failure to read it is passed over.
  claim before maildir.list(_) { file_watch.watch_tree(paths.archive) returned _ }
  claim if succeeds {
    maildir.list returned _ and has_read_each_listing() and has_missed_nothing()
  }

  // A user sees only the first failure, so the order of these steps is a rule (see NOTES.md).
  // Mistakes in the policy and the command line come first, before the long read of the mail.
  policy_text = io.read_text(paths.policy)
  var archive = Archive.new(policy.parse(policy_text))

  // The watch has to begin before the listing, so that no change falls between them.
  watch = file_watch.watch_tree(paths.archive, [])
  entries = maildir.list(top)
  audit_path.check_not_reserved(paths.audit, paths.archive, entries)
  scope.check_has_maildir(entries)
  if needs_log_folder { audit_path.check_folder_exists(paths.audit) }

  audit.link_deleted(paths.audit, edit archive)
  var scan = Scan { paths, scope, top, archive, watch, policy_text }
  scan.read_all(entries)
  links.recall(scan.top, edit scan.archive)
  scan.catch_up()

  // This has to be last, since anything that was read may be a hold's only match.
  check_each_hold_matches(scan.archive)
  scan
}

fn check_each_hold_matches(archive: Archive) {
  if archive.unmatched_id_holds.is_empty() and archive.unmatched_person_holds.is_empty() { return }
  fail UnmatchedHolds {
    ids: archive.unmatched_id_holds.keys().sorted(),
    people: archive.unmatched_person_holds.keys()
      .sorted()
      .map(at => archive.policy.person_holds[at]),
  }
}

// Returns the verdict on a message, or none if it's outside the run's scope. One to delete it rests
// on how things stand at this moment, and is none if its file has been moved or removed.
pub fn Scan.verdict(edit self, id: Id<Message>, now: Moment) -> Verdict? {
  claim @paths == old @paths and @scope == old @scope and @saved == old @saved
  claim adds_what_was_read(old @archive, @archive)
  claim if succeeds { has_missed_nothing() }
  claim if succeeds and result is some(:delete(expired)) {
    @archive.messages.get(id) == expired.message
      and last pending_changes returned none
      and last io.read_text(file, _) returned text
      and file == @paths.policy
      and text == @policy_text
  }

  claim if succeeds and result is some(verdict) {
    last Archive.verdict(judge, judged, time) returned answer
      and identical(judge, @archive)
      and judged == id
      and time == now
      and answer == verdict
  }

  // Nothing outside the scope gets a verdict, and all that's in it does unless it has gone.
  claim if succeeds and result is not none {
    @archive.messages.get(id) is some(message) and @scope.has_below(message.path)
  }

  claim if succeeds and result is none {
    @archive.messages.get(id) is some(message)
      and (not @scope.covers(message.folder) or io.Folder.exists(_, message.path) returned false)
  }

  verdict = try @verdict_so_far(id, now)
  if verdict is not :delete(_) { return verdict }

  @catch_up()
  @check_policy()
  if not @top.exists(@archive.messages.at(id).path) { return none }
  @verdict_so_far(id, now)
}

fn Scan.verdict_so_far(self, id: Id<Message>, now: Moment) -> Verdict? {
  message = @archive.messages.at(id)
  if not @scope.covers(message.folder) { return none }
  proof scope.covered_mail_is_below(@scope, message.path, message.folder)
  @archive.verdict(id, now)
}

// Returns the files that holds protect at this moment. A mail program may be moving one, so this
// looks again until they stay put.
pub fn Scan.held_files(edit self) -> List<HeldFile> {
  loop {
    held = @archive.held_files()
    present = held.filter(file => @top.exists(@archive.messages.at(file.id).path))
    @catch_up()
    @check_policy()
    if @archive.held_files() == held { return present }
  }
}

fn Scan.check_policy(self) {
  if io.read_text(@paths.policy) != @policy_text { fail PolicyChanged {} }
}

// Puts every link and match that has been read on the disk.
pub fn Scan.save_links(edit self) {
  links.save(@top, @archive)
  @saved = @archive.headers
  @unsaved = Set()
}

fn Scan.read_all(edit self, entries: [io.Entry]) {
  claim adds_what_was_read(old @archive, @archive)
  claim if succeeds { has_looked_at(entries) and has_missed_nothing() }

  for entry in entries {
    invariant adds_what_was_read(old @archive, @archive) and has_missed_nothing()

    @read(entry.name)
  }
}

fn Scan.read(edit self, path: Str) {
  claim adds_what_was_read(old @archive, @archive)
  claim if succeeds { maildir.read(_, path) returned _ and has_missed_nothing() }
  claim before maildir.read(_, _, holds) { holds == old @archive.policy.person_holds }

  message = maildir.read(@top, path, @archive.policy.person_holds) else return
  @unsaved.add(@archive.add(message))
  if message.header.is_opaque and @archive.policy.holds_anything() { fail OpaqueMessage { path } }
}

// Reads all that has changed, including what changes while it does so.
fn Scan.catch_up(edit self) {
  claim adds_what_was_read(old @archive, @archive)
  claim if succeeds { last pending_changes returned none and has_missed_nothing() }
  claim if succeeds { has_read_each_listing() }

  while pending_changes(edit @watch) is some(changes) {
    invariant adds_what_was_read(old @archive, @archive) and has_missed_nothing()

    for change in changes {
      path = system.decode_file_name(change.name)
      match change.kind {
        :created | :moved_here | :written | :closed_after_write => @read(path)
        :removed | :moved_away | :metadata_changed => {}
        :events_lost => @read_all(maildir.list(@top))
        :unreadable => fail @top.error(path, :denied)
        :watch_ended => fail @top.error("", :changed)
      }
    }
  }
}

// Returns the changes that the kernel has queued, without waiting for more. With a short time limit
// in place of the race, the time could run out before the queue was read.
fn pending_changes(edit watch: TreeWatch) -> List<unix.Change>? {
  var failure: io.Error? = none
  (changes, _) = tasks.race(
    () => watch.next() catch error {
      failure = error
      none
    },
    () => tasks.sleep(0s),
  )

  if failure is some(error) { fail error }
  changes
}

spec fn has_missed_nothing() -> Bool {
  maildir.list never failed and maildir.read never failed and pending_changes never failed
}

spec fn has_read_each_listing() -> Bool {
  after maildir.list returned entries { has_looked_at(entries) }
}

spec fn has_looked_at(entries: [io.Entry]) -> Bool {
  every entry in entries { maildir.read(_, entry.name) returned _ }
}

pub spec fn was_read(message: Message) -> Bool {
  any maildir.read returned some(found) { found == message }
}

// The archive has the header of every message that has been read so far.
pub spec fn has_all_mail(archive: Archive) -> Bool {
  every maildir.read returned found {
    if found is some(message) { archive.headers.has(message.header) }
  }
}

// Its messages all came from the disk.
pub spec fn has_only_read_mail(archive: Archive) -> Bool {
  every id: Id<Message> {
    if archive.messages.get(id) is some(message) { was_read(message) }
  }
}

// `after` is `before` with just what has been read meanwhile.
pub spec fn adds_what_was_read(before: Archive, after: Archive) -> Bool {
  has_all_mail(after)
    and (every header in before.headers { after.headers.has(header) })
    and archive.adds_fresh_matches(before.matches, after.matches)
    and identical(after.policy, before.policy)
    and every id: Id<Message> {
      if after.messages.get(id) is some(message) {
        before.messages.get(id) == message or was_read(message)
      }
    }
}
