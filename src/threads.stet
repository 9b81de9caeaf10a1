// Groups Message-IDs into threads, and knows which threads are held.
//
// Threads are made of IDs and not of messages, so two replies to a message that was never archived
// still share one. They only ever grow, so a message can be added at any time.
import idmap { Groups, Id, IdMap, NamedIdMap }

// A hold is on an ID or on a person, and either kind protects the thread. `id_hold` is one of its
// held IDs, and `person_hold` is the position in the policy of the first person hold that matches.
pub type Thread { id_hold: Text? = none, person_hold: Size? = none }
type Member {}

pub data Link { from: Text, to: Text }
pub data HeldPerson { id: Text, position: Size }

pub type Threads {
  sets: Sets = Sets {},
  // All that `link`, `hold_for_id` and `hold_for_person` have been given.
  pub readonly links: ProofOnly<List<Link>> = proof_only([]),
  pub readonly id_holds: List<Text> = [],
  pub readonly person_holds: ProofOnly<List<HeldPerson>> = proof_only([]),
}
  claim every link in @links { @share_thread(link.from, link.to) }
  claim every id in @id_holds { @id_hold_on(id) is not none }
  claim every held in @person_holds {
    @person_hold_on(held.id) is some(first) and first <= held.position
  }

  // Nothing but a link joins two IDs, and nothing but a hold on one of its IDs holds a thread.
  claim every ids: Set<Text> {
    if @is_closed(ids) { @sets.splits_no_thread(ids) }
  }
  claim every id: Text {
    if @id_hold_on(id) is some(held) { @id_holds.has(held) and @share_thread(id, held) }
  }
  claim every id: Text {
    if @person_hold_on(id) is some(position) {
      any held in @person_holds { held.position == position and @share_thread(id, held.id) }
    }
  }

pub fn Threads.new() -> Threads { Threads {} }

// A thread's id only lasts until the next link.
pub fn Threads.thread_of(self, id: Str) -> Id<Thread>? { @sets.thread_of(id) }

pub fn Threads.share_thread(self, a: Str, b: Str) -> Bool { @sets.share_thread(a, b) }

// Returns a held ID in this ID's thread, if there is one. If not, a person hold may still cover it.
pub fn Threads.id_hold_on(self, id: Str) -> Text? { @sets.id_hold_on(id) }

// Returns the position of the first person hold on this ID's thread, if there is one.
pub fn Threads.person_hold_on(self, id: Str) -> Size? { @sets.person_hold_on(id) }

// Returns the IDs in each thread, apart from any that's alone in its own.
pub fn Threads.linked_ids(self) -> List<List<Text>> {
  claim every link in @links { lists_together(result, link.from, link.to) }
  claim every ids in result {
    ids.size > 1 and every id in ids { @share_thread(ids[0], id) }
  }

  var linked = List<List<Text>>()
  threads = @sets.threads.ids()
  for at, thread in threads {
    invariant every link in @links {
      if @sets.thread_of(link.from) is some(done) and threads[..at].has(done) {
        lists_together(linked, link.from, link.to)
      }
    }

    invariant every ids in linked {
      ids.size > 1 and every id in ids { @share_thread(ids[0], id) }
    }

    ids = @sets.ids_in(thread)
    if ids.size > 1 { linked.push(ids) }
  }

  linked
}

// Puts the two IDs, and all that already shares a thread with either, in one thread.
pub fn Threads.link(edit self, from: Str, to: Str) {
  claim @links == old @links + [Link { from, to }] and @id_holds == old @id_holds
  claim @person_holds == old @person_holds

  first = @sets.find_or_start(from)
  second = @sets.find_or_start(to)
  if first != second {
    // Moving the smaller thread means that no ID moves more than log n times.
    if @sets.groups.members_of(first).size < @sets.groups.members_of(second).size {
      @sets.merge(first, second)
    } else {
      @sets.merge(second, first)
    }
  }

  @links = proof_only(@links + [Link { from, to }])
}

// Holds this ID's thread, along with whatever joins it later.
pub fn Threads.hold_for_id(edit self, id: Str) {
  claim @id_holds == old @id_holds + [id]
    and @links == old @links
    and @person_holds == old @person_holds

  thread = @sets.find_or_start(id)
  @sets.threads.at(thread).id_hold = id
  @id_holds.push(id)
}

// Does the same for the person hold at this position in the policy.
pub fn Threads.hold_for_person(edit self, id: Str, position: Size) {
  claim @person_holds == old @person_holds + [HeldPerson { id, position }]
  claim @links == old @links and @id_holds == old @id_holds

  thread = @sets.find_or_start(id)
  @sets.threads.at(thread).add_person_hold(position)
  @person_holds = proof_only(@person_holds + [HeldPerson { id, position }])
}

fn Thread.add_person_hold(edit self, position: Size) {
  @person_hold = min(position, @person_hold else position)
}

// Which thread each ID is in. It's apart from Threads, whose claims don't hold partway through a
// link.
type Sets {
  threads: IdMap<Thread> = IdMap.new(),
  members: NamedIdMap<Text, Member> = NamedIdMap.new(),
  groups: Groups<Thread, Member> = Groups.new(),
}
  claim @groups.joins(@threads, @members.by_id)

fn Sets.thread_of(self, id: Str) -> Id<Thread>? { @groups.owner_of(try @members.find(id)) }

fn Sets.has(self, id: Str) -> Bool { @thread_of(id) is not none }

fn Sets.share_thread(self, a: Str, b: Str) -> Bool { @has(a) and @thread_of(a) == @thread_of(b) }

fn Sets.id_hold_on(self, id: Str) -> Text? { @threads.at(try @thread_of(id)).id_hold }

fn Sets.person_hold_on(self, id: Str) -> Size? { @threads.at(try @thread_of(id)).person_hold }

fn Sets.ids_in(self, thread: Id<Thread>) -> List<Text> {
  claim every id: Text { result.has(id) == (@thread_of(id) == thread) }

  members = @groups.members_of(thread)
  prove every member in members { @members.find(@members.name_of(member)) == member }
  members.map(member => copy @members.name_of(member))
}

fn Sets.find_or_start(edit self, id: Str) -> Id<Thread> {
  claim @thread_of(id) == result
  claim every other: Text {
    if other != id or (old self).has(id) { @thread_of(other) == (old self).thread_of(other) }
  }

  // A new ID is alone in its thread.
  claim every other: Text {
    if other != id and not (old self).has(id) { @thread_of(other) != result }
  }

  claim every other: Text { @id_hold_on(other) == (old self).id_hold_on(other) }
  claim every other: Text { @person_hold_on(other) == (old self).person_hold_on(other) }

  if @thread_of(id) is some(thread) { return thread }
  member = @members.find_or_add_by(id, _ => Member {})
  thread = @threads.add(Thread {})
  @groups.put(thread, member)
  thread
}

fn Sets.merge(edit self, from: Id<Thread>, into: Id<Thread>) {
  proved require @threads.has(from) and @threads.has(into) and from != into
  claim every id: Text {
    before = (old self).thread_of(id)
    @thread_of(id) == if before == from { some(into) } else { before }
  }

  claim every id: Text {
    @id_hold_on(id)
      == if @thread_of(id) == into {
        (old self).threads.at(from).id_hold else (old self).threads.at(into).id_hold
      } else {
        (old self).id_hold_on(id)
      }
  }

  claim every id: Text {
    @person_hold_on(id)
      == if @thread_of(id) == into {
        first_of((old self).threads.at(from).person_hold, (old self).threads.at(into).person_hold)
      } else {
        (old self).person_hold_on(id)
      }
  }

  while @groups.members_of(from).last() is some(member) {
    invariant @groups.joins(@threads, @members.by_id)
    invariant every other: Id<Member> {
      before = (old self).groups.owner_of(other)
      @groups.owner_of(other) == before or (before == from and @groups.owner_of(other) == into)
    }

    @groups.put(into, member)
  }

  merged = @threads.remove(from)
  if merged?.id_hold is some(id) { @threads.at(into).id_hold = id }
  if merged?.person_hold is some(position) { @threads.at(into).add_person_hold(position) }
}

spec fn first_of(a: Size?, b: Size?) -> Size? {
  if a is some(left) and b is some(right) and right < left { b } else { a else b }
}

// A hold of either kind covers this ID's thread.
pub spec fn Threads.is_held(self, id: Str) -> Bool {
  @id_hold_on(id) is not none or @person_hold_on(id) is not none
}

// Each thread is wholly inside `ids` or wholly outside.
spec fn Sets.splits_no_thread(self, ids: Set<Text>) -> Bool {
  every a: Text {
    every b: Text {
      if @share_thread(a, b) { ids.has(a) == ids.has(b) }
    }
  }
}

// No link leads into `ids` or out of them.
pub spec fn Threads.is_closed(self, ids: Set<Text>) -> Bool {
  every link in @links { ids.has(link.from) == ids.has(link.to) }
}

pub spec fn Threads.has_link(self, from: Str, to: Str) -> Bool {
  any link in @links { link.from == from and link.to == to }
}

// One of the lists has both IDs, unless they're the same one.
pub spec fn lists_together(lists: [List<Text>], a: Str, b: Str) -> Bool {
  a == b or any ids in lists { ids.has(a) and ids.has(b) }
}

// Each ID in `chain` repeats the one before it, was linked with it in one direction or the other,
// or is already known to share its thread.
pub spec fn Threads.is_chain(self, chain: [Text]) -> Bool {
  every at in 1..chain.size {
    (a, b) = (chain[at - 1], chain[at])
    a == b or @has_link(a, b) or @has_link(b, a) or @share_thread(a, b)
  }
}

// A chain of any length is in one thread, and a hold of either kind at its start reaches its end.
pub proof fn a_chain_is_one_thread(threads: Threads, chain: [Text]) {
  require chain.size >= 1 and threads.is_chain(chain)
  claim chain[0] == chain[chain.size - 1] or threads.share_thread(chain[0], chain[chain.size - 1])
  claim if threads.is_held(chain[0]) { threads.is_held(chain[chain.size - 1]) }

  if chain.size >= 2 { a_chain_is_one_thread(threads, chain[..chain.size - 1]) }
}

// A group of IDs that no link leaves shares no thread with another ID, and has only its own holds.
pub proof fn unlinked_ids_stay_apart(threads: Threads, ids: Set<Text>, id: Str) {
  require threads.is_closed(ids) and ids.has(id)
  claim every other: Text {
    if threads.share_thread(id, other) { ids.has(other) }
  }

  claim if threads.id_hold_on(id) is some(held) { ids.has(held) and threads.id_holds.has(held) }
  claim if threads.person_hold_on(id) is not none {
    any held in threads.person_holds { ids.has(held.id) }
  }
}
