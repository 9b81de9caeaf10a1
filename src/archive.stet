// The messages that have been found, and the decision about each. Nothing here touches a file.
import idmap { Id, NamedIdMap }
import ./header { Header }
import ./people { Match, Origin }
import ./policy { Category, Matter, Policy }
import ./retention
import ./threads { HeldPerson, Thread, Threads }

// `path` and `folder` are relative to the top of the archive.
pub data Message { path: Text, folder: Text, header: Header }

// A message whose retention period has ended.
pub data Expired { message: Message, category: Category, date: Moment }

// A held Message-ID, or a held address as the policy spells it.
pub type Hold = id(Text) | person(Text)

pub type Verdict =
  | delete(Expired)
  | held(by: Hold)  // It has expired, but this hold covers its thread.
  | not_expired
  | future_date
  | no_date
  | no_category

// A message that a hold protects.
pub data HeldFile { id: Id<Message>, thread: Id<Thread> }

pub type Archive {
  pub readonly policy: Policy,
  // By path. None is ever removed, so an id always finds its message.
  pub readonly messages: NamedIdMap<Text, Message> = NamedIdMap.new(),
  // Every header that has been added, including those of deleted and replaced messages.
  pub readonly headers: ProofOnly<List<Header>> = proof_only([]),
  threads: Threads,
  // The holds on IDs that no message has or names.
  pub readonly unmatched_id_holds: Set<Text>,
  // What person holds have matched. A match that's both fresh and remembered counts as remembered.
  pub readonly matches: Map<Match, Origin> = Map(),
  // The positions in the policy of the person holds that cover none of those.
  pub readonly unmatched_person_holds: Set<Size> = Set(),
}
  // Every hold is in force, and every message is linked with just what it names.
  claim @threads.id_holds == @policy.id_holds
  claim every header in @headers { has_links(@threads, header) }
  claim every link in @threads.links { @names(link.from, link.to) }
  claim every id: Id<Message> {
    if @messages.get(id) is some(message) { @headers.has(message.header) }
  }

  // Every match is kept, and holds its thread under just the person holds that cover it.
  claim every header in @headers {
    if header.matched is some(found) { @matches.has(found) }
  }
  claim every found, origin in @matches { is_in_force(@threads, @policy, found, origin) }
  claim every held in @threads.person_holds { has_match(@policy, @matches, held) }

spec fn is_in_force(threads: Threads, policy: Policy, found: Match, origin: Origin) -> Bool {
  every position, hold in policy.person_holds {
    if hold.covers(found, origin) {
      threads.person_holds.has(HeldPerson { id: found.id, position })
    }
  }
}

spec fn has_match(policy: Policy, matches: Map<Match, Origin>, held: HeldPerson) -> Bool {
  held.position < policy.person_holds.size and any found, origin in matches {
    found.id == held.id and policy.person_holds[held.position].covers(found, origin)
  }
}

// `after` has each match of `before` just as it was, and any others in it are fresh.
pub spec fn adds_fresh_matches(before: Map<Match, Origin>, after: Map<Match, Origin>) -> Bool {
  every found: Match {
    after.get(found) == before.get(found)
      or (not before.has(found) and after.get(found) == some(:fresh))
  }
}

spec fn has_links(threads: Threads, header: Header) -> Bool {
  every named in header.links { threads.has_link(header.id, named) }
}

pub fn Archive.new(take policy: Policy) -> Archive {
  claim identical(result.policy, old policy) and result.headers.is_empty()
  claim every id: Id<Message> { not result.messages.has(id) }

  var threads = Threads.new()
  for id in policy.id_holds { threads.hold_for_id(id) }

  Archive {
    unmatched_id_holds: Set.of(policy.id_holds),
    unmatched_person_holds: Set.of(
      List.filled_by(policy.person_holds.size, position => Size(position))
    ),
    policy,
    threads,
  }
}

// Adds a message, in place of any that had its path. That one's links stay.
pub fn Archive.add(edit self, message: Message) -> Id<Message> {
  claim @messages.get(result) == message
  claim @headers == old @headers + [message.header] and identical(@policy, old @policy)
  claim adds_fresh_matches(old @matches, @matches)
  claim every id: Id<Message> {
    if id != result { @messages.get(id) == (old self).messages.get(id) }
  }

  @add_links(message.header)
  id = @messages.find_or_add_by(message.path, _ => message)
  @messages.at(id) = message
  id
}

// Adds just a message's links and match. One that has been deleted still joins the rest of its
// thread.
pub fn Archive.add_links(edit self, header: Header) {
  claim @headers == old @headers + [header]
  claim every link in old @threads.links { @threads.links.has(link) }
  claim adds_fresh_matches(old @matches, @matches)
  claim identical(@messages, old @messages) and identical(@policy, old @policy)

  if header.matched is some(found) { @add_match(found, :fresh) }
  _ = @unmatched_id_holds.swap_remove(header.id)
  for at, named in header.links {
    invariant every earlier in @headers { has_links(@threads, earlier) }
    invariant every link in @threads.links {
      @names(link.from, link.to) or (link.from == header.id and header.links.has(link.to))
    }

    invariant every done in header.links[..at] { @threads.has_link(header.id, done) }

    _ = @unmatched_id_holds.swap_remove(named)
    @threads.link(header.id, named)
  }

  @headers = proof_only(@headers + [header])
}

// Holds the message's thread under each person hold that covers it.
pub fn Archive.add_match(edit self, found: Match, origin: Origin) {
  claim @matches.get(found)
    == if old @matches.get(found) is some(:remembered) { Origin.remembered } else { origin }
  claim every other: Match {
    if other != found { @matches.get(other) == (old self).matches.get(other) }
  }

  claim @headers == old @headers and @threads.links == old @threads.links
  claim identical(@messages, old @messages) and identical(@policy, old @policy)

  if origin is :fresh and @matches.has(found) { return }
  @matches[found] = origin
  for position, hold in @policy.person_holds {
    invariant every held in old @threads.person_holds { @threads.person_holds.has(held) }
    invariant every done in 0..position {
      if @policy.person_holds[done].covers(found, origin) {
        @threads.person_holds.has(HeldPerson { id: found.id, position: done })
      }
    }

    if hold.covers(found, origin) {
      _ = @unmatched_person_holds.swap_remove(position)
      @threads.hold_for_person(found.id, position)
    }
  }
}

// Returns a hold that covers this ID's thread: one on an ID, or else the policy's first on a
// person.
fn Archive.hold_on(self, id: Str) -> Hold? {
  if @threads.id_hold_on(id) is some(held) { return :id(held) }
  :person(@policy.person_holds[try @threads.person_hold_on(id)].spelling)
}

// Returns the IDs in each thread that has a link.
pub fn Archive.linked_ids(self) -> List<List<Text>> {
  claim @is_listed_in(result)

  @threads.linked_ids()
}

pub fn Archive.verdict(self, id: Id<Message>, now: Moment) -> Verdict {
  require @messages.has(id)
  claim if result is :delete(expired) {
    message = @messages.at(id)
    expired.message == message
      and message.header.date == expired.date
      and @policy.category_by_folder.get(message.folder) == expired.category
      and retention.is_older_than(expired.category.period, expired.date, now)
  }

  message = @messages.at(id)
  category = @policy.category_by_folder.get(message.folder) else return :no_category
  date = message.header.date else return :no_date
  if date > now { return :future_date }
  if not category.period.is_exceeded(date, now) { return :not_expired }
  if @hold_on(message.header.id) is some(hold) { return :held(hold) }
  :delete(Expired { message, category, date })
}

// Returns the messages that holds protect, whatever their age, date or category.
pub fn Archive.held_files(self) -> List<HeldFile> {
  claim every file in result { @protects(file.id) and @is_in_its_thread(file) }
  claim every id: Id<Message> {
    if @protects(id) {
      any file in result { file.id == id }
    }
  }

  var files = List<HeldFile>()
  ids = @messages.by_id.ids()
  for at, id in ids {
    invariant every file in files { @protects(file.id) and @is_in_its_thread(file) }
    invariant every done in ids[..at] {
      if @protects(done) {
        any file in files { file.id == done }
      }
    }

    header = @messages.at(id).header
    if @hold_on(header.id) is not none and @threads.thread_of(header.id) is some(thread) {
      files.push(HeldFile { id, thread })
    }
  }

  files
}

// Returns those of `files` that the matter's own holds cover.
pub fn Archive.held_for(self, matter: Matter, files: [HeldFile]) -> List<HeldFile> {
  claim every file in result { files.has(file) }
  claim every file in files { result.has(file) == @reaches(matter, file.thread) }

  var reached = Set<Id<Thread>>()
  for id in matter.id_holds {
    invariant every thread in reached { @reaches(matter, thread) }
    invariant every done in matter.id_holds {
      if not _rest.has(done) and @threads.thread_of(done) is some(thread) { reached.has(thread) }
    }

    if @threads.thread_of(id) is some(thread) { reached.add(thread) }
  }

  for found, origin in @matches {
    invariant every thread in reached { @reaches(matter, thread) }
    invariant every id in matter.id_holds {
      if @threads.thread_of(id) is some(thread) { reached.has(thread) }
    }

    invariant every done, its_origin in @matches {
      if not _rest.has(done)
          and matter.covers(done, its_origin)
          and @threads.thread_of(done.id) is some(thread) {
        reached.has(thread)
      }
    }

    if matter.covers(found, origin) and @threads.thread_of(found.id) is some(thread) {
      reached.add(thread)
    }
  }

  files.filter(file => reached.has(file.thread))
}

// A hold covers the message's thread.
pub spec fn Archive.protects(self, id: Id<Message>) -> Bool {
  @messages.get(id) is some(message) and @threads.is_held(message.header.id)
}

pub spec fn Archive.is_in_its_thread(self, file: HeldFile) -> Bool {
  @messages.get(file.id) is some(message) and @threads.thread_of(message.header.id) == file.thread
}

// The thread has one of the matter's IDs, or a match for one of its person holds.
pub spec fn Archive.reaches(self, matter: Matter, thread: Id<Thread>) -> Bool {
  (any id in matter.id_holds { @threads.thread_of(id) == thread })
    or any found, origin in @matches {
      matter.covers(found, origin) and @threads.thread_of(found.id) == thread
    }
}

// So the matters' lists, taken together, have just the files that are protected.
pub proof fn matters_cover_what_is_protected(archive: Archive, file: HeldFile) {
  require archive.is_in_its_thread(file) and archive.policy.is_divided_into_matters()
  claim archive.protects(file.id)
    == any matter in archive.policy.matters { archive.reaches(matter, file.thread) }
}

// The policy holds this ID, or a person hold covers a match for it, whether present or remembered.
pub spec fn Archive.has_hold_for(self, id: Str) -> Bool {
  @policy.id_holds.has(id) or any found, origin in @matches {
    found.id == id and any hold in @policy.person_holds { hold.covers(found, origin) }
  }
}

// Some message that was added, even if it has since gone, has the ID `from` and names `to`.
pub spec fn Archive.names(self, from: Str, to: Str) -> Bool {
  any header in @headers { header.id == from and header.links.has(to) }
}

// If any chain of IDs leads from a hold to a message, that message isn't deleted. This is true of
// every Archive, so it doesn't matter when or in what order its messages were added.
pub proof fn a_held_thread_survives(archive: Archive, chain: [Text], id: Id<Message>, now: Moment) {
  require archive.messages.has(id) and chain.size >= 1
  require archive.has_hold_for(chain[0])
  require chain[chain.size - 1] == archive.messages.at(id).header.id
  require every at in 1..chain.size {
    archive.names(chain[at - 1], chain[at]) or archive.names(chain[at], chain[at - 1])
  }

  claim archive.verdict(id, now) is not :delete(_) and archive.protects(id)

  threads.a_chain_is_one_thread(archive.threads, chain)
}

// Both ends of each link are in one of the lists.
pub spec fn Archive.is_listed_in(self, lists: [List<Text>]) -> Bool {
  every header in @headers {
    every named in header.links { threads.lists_together(lists, header.id, named) }
  }
}

// The IDs in each list are linked with its first.
pub spec fn Archive.links_each(self, lists: [List<Text>]) -> Bool {
  every ids in lists {
    every id in ids { @names(ids[0], id) }
  }
}

// Given what an earlier archive saved, a hold reaches along any chain of its links and new ones,
// though all its mail may have gone.
pub proof fn a_hold_keeps_its_reach(
  earlier: Archive,
  saved: [List<Text>],
  later: Archive,
  chain: [Text],
  id: Id<Message>,
  now: Moment,
) {
  require earlier.is_listed_in(saved) and later.links_each(saved)
  require later.messages.has(id) and chain.size >= 1
  require later.has_hold_for(chain[0])
  require chain[chain.size - 1] == later.messages.at(id).header.id
  require every at in 1..chain.size {
    (a, b) = (chain[at - 1], chain[at])
    earlier.names(a, b) or earlier.names(b, a) or later.names(a, b) or later.names(b, a)
  }

  claim later.verdict(id, now) is not :delete(_) and later.protects(id)

  prove every at in 1..chain.size {
    chain[at - 1] == chain[at] or later.threads.share_thread(chain[at - 1], chain[at])
  } by {
    a_link_lasts(earlier, saved, later, chain[at - 1], chain[at])
  }

  threads.a_chain_is_one_thread(later.threads, chain)
}

proof fn a_link_lasts(earlier: Archive, saved: [List<Text>], later: Archive, a: Str, b: Str) {
  require earlier.is_listed_in(saved) and later.links_each(saved)
  require earlier.names(a, b) or earlier.names(b, a) or later.names(a, b) or later.names(b, a)
  claim a == b or later.threads.share_thread(a, b)

  prove every ids in saved {
    every id in ids { later.threads.share_thread(ids[0], id) }
  }
}

// No message names an ID in `ids` without being in it, or the other way round. So it's made of
// whole threads.
pub spec fn Archive.is_closed(self, ids: Set<Text>) -> Bool {
  every header in @headers {
    every named in header.links { ids.has(header.id) == ids.has(named) }
  }
}

// A message isn't protected unless its own thread has a hold, whatever else the archive has. So
// it's deleted if it has expired.
pub proof fn expired_mail_with_no_hold_goes(
  archive: Archive,
  thread: Set<Text>,
  id: Id<Message>,
  now: Moment,
) {
  require archive.messages.has(id) and thread.has(archive.messages.at(id).header.id)
  require archive.is_closed(thread)
  require every member in thread { not archive.has_hold_for(member) }
  claim not archive.protects(id)
  claim if has_expired(archive.messages.at(id), archive.policy, now) {
    archive.verdict(id, now) is :delete(_)
  }

  // A hold on the message's thread would have to be one of these IDs.
  threads.unlinked_ids_stay_apart(archive.threads, thread, archive.messages.at(id).header.id)
}

pub spec fn has_expired(message: Message, policy: Policy, now: Moment) -> Bool {
  policy.category_by_folder.get(message.folder) is some(category)
    and message.header.date is some(date)
    and retention.is_in_calendar(date)
    and retention.is_in_calendar(now)
    and retention.is_older_than(category.period, date, now)
}
