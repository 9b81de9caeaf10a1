// The messages that have been found, and the decision about each. Nothing here touches a file.
import idmap { Id, NamedIdMap }
import ./header { Header }
import ./people { Match }
import ./policy { Category, Matter, Policy }
import ./retention
import ./threads { Thread, Threads }

// `path` and `folder` are relative to the top of the archive.
pub data Message { path: Text, folder: Text, header: Header }

// A message whose retention period has ended.
pub data Expired { message: Message, category: Category, date: Moment }

// A held Message-ID, or a held address as the policy spells it.
pub type Hold = id(Text) | person(Text)

pub type Verdict =
  | delete(Expired)
  | held(by: Hold)  // It has expired, but this hold covers its thread.
  | not_expired
  | future_date
  | no_date
  | no_category

// A message that a hold protects.
pub data HeldFile { id: Id<Message>, thread: Id<Thread> }

pub type Archive {
  pub readonly policy: Policy,
  // By path. None is ever removed, so an id always finds its message.
  pub readonly messages: NamedIdMap<Text, Message> = NamedIdMap.new(),
  // Every header that has been added, including those of deleted and replaced messages.
  pub readonly headers: ProofOnly<List<Header>> = proof_only([]),
  threads: Threads,
  // The holds on IDs that no message has or names.
  pub readonly unmatched_holds: Set<Text>,
  // What person holds have matched, and the positions in the policy of those that cover none of it.
  pub readonly matches: Set<Match> = Set(),
  pub readonly unmatched_people: Set<Size>,
}
  // Every hold is in force, and every message is linked with just what it names.
  claim @threads.holds == @policy.holds
  claim every header in @headers { has_links(@threads, header) }
  claim every link in @threads.links { @names(link.from, link.to) }
  claim every id: Id<Message> {
    if @messages.get(id) is some(message) { @headers.has(message.header) }
  }

spec fn has_links(threads: Threads, header: Header) -> Bool {
  every named in header.links { threads.has_link(header.id, named) }
}

pub fn Archive.new(take policy: Policy) -> Archive {
  claim identical(result.policy, old policy) and result.headers.is_empty()
  claim every id: Id<Message> { not result.messages.has(id) }

  var threads = Threads.new()
  for id in policy.holds { threads.hold(id) }

  Archive {
    unmatched_holds: Set.of(policy.holds),
    unmatched_people: Set.of(List.filled_by(policy.person_holds.size, position => Size(position))),
    policy,
    threads,
  }
}

// Adds a message, in place of any that had its path. That one's links stay.
pub fn Archive.add(edit self, message: Message) -> Id<Message> {
  claim @messages.get(result) == message
  claim @headers == old @headers + [message.header] and identical(@policy, old @policy)
  claim every id: Id<Message> {
    if id != result { @messages.get(id) == (old self).messages.get(id) }
  }

  @add_links(message.header)
  id = @messages.find_or_add_by(message.path, _ => message)
  @messages.at(id) = message
  id
}

// Adds just a message's links and match. One that has been deleted still joins the rest of its
// thread.
pub fn Archive.add_links(edit self, header: Header) {
  claim @headers == old @headers + [header]
  claim every link in old @threads.links { @threads.links.has(link) }
  claim identical(@messages, old @messages) and identical(@policy, old @policy)

  if header.matched is some(found) { @add_match(found) }
  _ = @unmatched_holds.swap_remove(header.id)
  for at, named in header.links {
    invariant every earlier in @headers { has_links(@threads, earlier) }
    invariant every link in @threads.links {
      @names(link.from, link.to) or (link.from == header.id and header.links.has(link.to))
    }

    invariant every done in header.links[..at] { @threads.has_link(header.id, done) }

    _ = @unmatched_holds.swap_remove(named)
    @threads.link(header.id, named)
  }

  @headers = proof_only(@headers + [header])
}

// Holds the message's thread under each person hold that covers it.
pub fn Archive.add_match(edit self, found: Match) {
  if not @matches.add(found) { return }
  for position, hold in @policy.person_holds {
    if hold.covers(found) {
      _ = @unmatched_people.swap_remove(position)
      @threads.hold_for_person(found.id, position)
    }
  }
}

// Returns a hold that covers this ID's thread: one on an ID, or else the policy's first on a
// person.
fn Archive.hold_on(self, id: Str) -> Hold? {
  if @threads.hold_on(id) is some(held) { return :id(held) }
  :person(@policy.person_holds[try @threads.person_hold_on(id)].spelling)
}

// Returns the IDs in each thread that has a link.
pub fn Archive.linked_ids(self) -> List<List<Text>> {
  claim @is_listed_in(result)

  @threads.linked_ids()
}

pub fn Archive.verdict(self, id: Id<Message>, now: Moment) -> Verdict {
  require @messages.has(id)
  claim if result is :delete(expired) {
    message = @messages.at(id)
    expired.message == message
      and message.header.date == expired.date
      and @policy.category_by_folder.get(message.folder) == expired.category
      and retention.is_older_than(expired.category.period, expired.date, now)
  }

  message = @messages.at(id)
  category = @policy.category_by_folder.get(message.folder) else return :no_category
  date = message.header.date else return :no_date
  if date > now { return :future_date }
  if not category.period.is_exceeded(date, now) { return :not_expired }
  if @hold_on(message.header.id) is some(hold) { return :held(hold) }
  :delete(Expired { message, category, date })
}

// Returns the messages that holds protect, whatever their age, date or category.
pub fn Archive.held_files(self) -> List<HeldFile> {
  var files = List<HeldFile>()
  for id in @messages.by_id.ids() {
    header = @messages.at(id).header
    if @hold_on(header.id) is not none and @threads.thread_of(header.id) is some(thread) {
      files.push(HeldFile { id, thread })
    }
  }

  files
}

// Returns those of `files` that the matter's own holds cover.
pub fn Archive.held_for(self, matter: Matter, files: [HeldFile]) -> List<HeldFile> {
  var reached = Set<Id<Thread>>()
  for id in matter.holds {
    if @threads.thread_of(id) is some(thread) { reached.add(thread) }
  }

  for found in @matches {
    if matter.covers(found) and @threads.thread_of(found.id) is some(thread) { reached.add(thread) }
  }

  files.filter(file => reached.has(file.thread))
}

// Some message that was added, even if it has since gone, has the ID `from` and names `to`.
pub spec fn Archive.names(self, from: Str, to: Str) -> Bool {
  any header in @headers { header.id == from and header.links.has(to) }
}

// If any chain of IDs leads from a hold to a message, that message isn't deleted. This is true of
// every Archive, so it doesn't matter when or in what order its messages were added.
pub proof fn a_held_thread_survives(archive: Archive, chain: [Text], id: Id<Message>, now: Moment) {
  require archive.messages.has(id) and chain.size >= 1
  require archive.policy.holds.has(chain[0])
  require chain[chain.size - 1] == archive.messages.at(id).header.id
  require every at in 1..chain.size {
    archive.names(chain[at - 1], chain[at]) or archive.names(chain[at], chain[at - 1])
  }

  claim archive.verdict(id, now) is not :delete(_)

  threads.a_chain_is_one_thread(archive.threads, chain)
}

// Both ends of each link are in one of the lists.
pub spec fn Archive.is_listed_in(self, lists: [List<Text>]) -> Bool {
  every header in @headers {
    every named in header.links { threads.lists_together(lists, header.id, named) }
  }
}

// The IDs in each list are linked with its first.
pub spec fn Archive.links_each(self, lists: [List<Text>]) -> Bool {
  every ids in lists {
    every id in ids { @names(ids[0], id) }
  }
}

// Given what an earlier archive saved, a hold reaches along any chain of its links and new ones,
// though all its mail may have gone.
pub proof fn a_hold_keeps_its_reach(
  earlier: Archive,
  saved: [List<Text>],
  later: Archive,
  chain: [Text],
  id: Id<Message>,
  now: Moment,
) {
  require earlier.is_listed_in(saved) and later.links_each(saved)
  require later.messages.has(id) and chain.size >= 1
  require later.policy.holds.has(chain[0])
  require chain[chain.size - 1] == later.messages.at(id).header.id
  require every at in 1..chain.size {
    (a, b) = (chain[at - 1], chain[at])
    earlier.names(a, b) or earlier.names(b, a) or later.names(a, b) or later.names(b, a)
  }

  claim later.verdict(id, now) is not :delete(_)

  prove every at in 1..chain.size {
    chain[at - 1] == chain[at] or later.threads.share_thread(chain[at - 1], chain[at])
  } by {
    a_link_lasts(earlier, saved, later, chain[at - 1], chain[at])
  }

  threads.a_hold_spreads(later.threads, chain)
}

proof fn a_link_lasts(earlier: Archive, saved: [List<Text>], later: Archive, a: Str, b: Str) {
  require earlier.is_listed_in(saved) and later.links_each(saved)
  require earlier.names(a, b) or earlier.names(b, a) or later.names(a, b) or later.names(b, a)
  claim a == b or later.threads.share_thread(a, b)

  prove every ids in saved {
    every id in ids { later.threads.share_thread(ids[0], id) }
  }
}

// No message names an ID in `ids` without being in it, or the other way round. So it's made of
// whole threads.
pub spec fn Archive.is_closed(self, ids: Set<Text>) -> Bool {
  every header in @headers {
    every named in header.links { ids.has(header.id) == ids.has(named) }
  }
}

// An expired message is deleted unless its own thread has a hold, whatever else the archive has.
pub proof fn expired_mail_with_no_hold_goes(
  archive: Archive,
  thread: Set<Text>,
  id: Id<Message>,
  now: Moment,
) {
  require archive.messages.has(id) and thread.has(archive.messages.at(id).header.id)
  require archive.is_closed(thread)
  require every held in archive.policy.holds { not thread.has(held) }
  require has_expired(archive.messages.at(id), archive.policy, now)
  claim archive.verdict(id, now) is :delete(_)

  // A hold on the message's thread would have to be one of these IDs.
  threads.unlinked_ids_stay_apart(archive.threads, thread, archive.messages.at(id).header.id)
}

pub spec fn has_expired(message: Message, policy: Policy, now: Moment) -> Bool {
  policy.category_by_folder.get(message.folder) is some(category)
    and message.header.date is some(date)
    and retention.is_in_calendar(date)
    and retention.is_in_calendar(now)
    and retention.is_older_than(category.period, date, now)
}
