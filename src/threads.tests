test "a hold reaches what is linked before it and after it, in either direction" {
  var threads = Threads.new()
  threads.link("reply", "held")
  threads.hold_for_id("held")
  threads.link("late", "reply")
  threads.link("other", "its parent")
  expect threads.id_hold_on("reply") == "held" and threads.id_hold_on("late") == "held"
  expect threads.id_hold_on("other") is none and threads.id_hold_on("unknown") is none

  threads.link("late", "its parent")
  expect threads.id_hold_on("other") == "held"
}

type Number = Int where 0 <= it < 8
type Step = link(Number, Number) | hold(Number) | person(Number, position: Number)

// Returns all that can be reached from `start`, by following every link until nothing changes.
fn reachable(steps: [Step], start: Int) -> Set<Int> {
  var found = Set.of([start])
  for _ in 0..8 {
    for step in steps {
      if step is :link(a, b) and (found.has(a) or found.has(b)) { found.extend([a, b]) }
    }
  }

  found
}

test "threads and holds are just those of a plain search" (steps: List<Step>) {
  var threads = Threads.new()
  for step in steps {
    match step {
      :link(a, b) => threads.link("{a}", "{b}")
      :hold(id) => threads.hold_for_id("{id}")
      :person(id, position) => threads.hold_for_person("{id}", position)
    }
  }

  for a in 0..8 {
    thread = reachable(steps, a)
    id_holds =
      steps.filter_map(step => if step is :hold(id) and thread.has(id) { "{id}" } else { none })
    expect if threads.id_hold_on("{a}") is some(id) {
      id_holds.has(id)
    } else {
      id_holds.is_empty()
    }

    positions = steps.filter_map(step => {
      if step is :person(id, position) and thread.has(id) { some(Size(position)) } else { none }
    })

    expect threads.person_hold_on("{a}") == positions.min()
    for b in 0..8 {
      if a != b { expect threads.share_thread("{a}", "{b}") == thread.has(b) }
    }
  }
}
