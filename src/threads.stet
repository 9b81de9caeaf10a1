// Groups Message-IDs into threads, and knows which threads are held.
//
// Threads are made of IDs and not of messages, so two replies to a message that was never archived
// still share one. They only ever grow, so a message can be added at any time.
import idmap { Groups, Id, IdMap, NamedIdMap }

// `hold` is the ID of one of the thread's held messages.
type Thread { hold: Text? = none }
type Member {}

pub data Link { from: Text, to: Text }

pub type Threads {
  threads: IdMap<Thread> = IdMap.new(),
  members: NamedIdMap<Text, Member> = NamedIdMap.new(),
  groups: Groups<Thread, Member> = Groups.new(),
  // All that `link` and `hold` have been given.
  pub readonly links: ProofOnly<List<Link>> = proof_only([]),
  pub readonly holds: List<Text> = [],
}
  claim @groups.joins(@threads, @members.by_id)
  claim every link in @links { @share_thread(link.from, link.to) }
  claim every id in @holds { @hold_on(id) is not none }

pub fn Threads.new() -> Threads { Threads {} }

fn Threads.thread_of(self, id: Str) -> Id<Thread>? { @groups.owner_of(try @members.find(id)) }

pub fn Threads.has(self, id: Str) -> Bool { @thread_of(id) is not none }

pub fn Threads.share_thread(self, a: Str, b: Str) -> Bool {
  @has(a) and @thread_of(a) == @thread_of(b)
}

// Returns the ID of a held message in this ID's thread, if there is one.
pub fn Threads.hold_on(self, id: Str) -> Text? { @threads.at(try @thread_of(id)).hold }

// Puts the two IDs, and all that already shares a thread with either, in one thread.
pub fn Threads.link(edit self, from: Str, to: Str) {
  claim @links == old @links + [Link { from, to }] and @holds == old @holds

  first = @find_or_start(from)
  second = @find_or_start(to)
  if first != second {
    // Moving the smaller thread means that no ID moves more than log n times.
    if @groups.members_of(first).size < @groups.members_of(second).size {
      @merge(first, second)
    } else {
      @merge(second, first)
    }
  }

  @links = proof_only(@links + [Link { from, to }])
}

// Holds this ID's thread, along with whatever joins it later.
pub fn Threads.hold(edit self, id: Str) {
  claim @holds == old @holds + [id] and @links == old @links

  thread = @find_or_start(id)
  @threads.at(thread).hold = id
  @holds.push(id)
}

fn Threads.find_or_start(edit self, id: Str) -> Id<Thread> {
  claim @thread_of(id) == result
  claim every other: Text {
    if (old self).has(other) { @thread_of(other) == (old self).thread_of(other) }
  }

  claim @links == old @links and @holds == old @holds

  if @thread_of(id) is some(thread) { return thread }
  member = @members.find_or_add_by(id, _ => Member {})
  thread = @threads.add(Thread {})
  @groups.put(thread, member)
  thread
}

fn Threads.merge(edit self, from: Id<Thread>, into: Id<Thread>) {
  proved require @threads.has(from) and @threads.has(into) and from != into
  claim every id: Text {
    before = (old self).thread_of(id)
    @thread_of(id) == if before == from { some(into) } else { before }
  }

  claim @links == old @links and @holds == old @holds

  while @groups.members_of(from).last() is some(member) {
    invariant @groups.joins(@threads, @members.by_id)
    invariant every other: Id<Member> {
      before = (old self).groups.owner_of(other)
      @groups.owner_of(other) == before or (before == from and @groups.owner_of(other) == into)
    }

    @groups.put(into, member)
  }

  if @threads.remove(from)?.hold is some(id) { @threads.at(into).hold = id }
}

pub spec fn Threads.has_link(self, from: Str, to: Str) -> Bool {
  any link in @links { link.from == from and link.to == to }
}

// Each ID in `chain` was linked with the one before it, in one direction or the other.
pub spec fn Threads.is_chain(self, chain: [Text]) -> Bool {
  every at in 1..chain.size {
    @has_link(chain[at - 1], chain[at]) or @has_link(chain[at], chain[at - 1])
  }
}

// A chain of any length is in one thread, and a hold at its start reaches its end.
pub proof fn a_chain_is_one_thread(threads: Threads, chain: [Text]) {
  require chain.size >= 1 and threads.is_chain(chain)
  claim if chain.size >= 2 { threads.share_thread(chain[0], chain[chain.size - 1]) }
  claim if threads.holds.has(chain[0]) { threads.hold_on(chain[chain.size - 1]) is not none }

  if chain.size >= 2 { a_chain_is_one_thread(threads, chain[..chain.size - 1]) }
}
