// The proofs say which parts are listed. These check the words.
import ../share/design { Details, Note }
import ../share/outcomes { Outcome }
import ../share/snapshot { Settled }

const at_rest = Term { id: 1, name: "At rest" }
const swinging = Term { id: 2, name: "Swinging" }
const start = Term { id: 3, name: "Start" }
const done = Term { id: 4, name: "Done" }

fn settle(edit design: Snapshot, state: Term, event: Term, outcome: Outcome, note: Note = "") {
  design.agreed[Place { state: state.id, event: event.id }] = Settled {
    answer: Answer { outcome, note },
    author: "giulia",
    engineer: "marco",
    at: Moment.epoch(),
    as_proposed: none,
  }
}

fn sample(arm: Term = swinging) -> Snapshot {
  var design = Snapshot {
    details: Details { name: "Cutter change", machine: "VM 800" },
    outline: Outline { states: [at_rest, arm], events: [start, done], rest: at_rest.id },
    agreed: Map(),
  }

  settle(edit design, at_rest, start, :goes_to(arm.id))
  settle(edit design, arm, start, :stays, "Raise alarm 2010")
  design
}

fn lines(earlier: Snapshot, later: Snapshot) -> List<Text> {
  changes(earlier, later).map(it => "{it.about}: {it.before} > {it.after}")
}

test "the name, the machine, the purpose and the rest state are each a change" {
  var later = sample()
  later.details = Details { name: "Tool change", machine: "VM 1000", purpose: "Swaps the tool." }
  later.outline = Outline { ..later.outline, rest: swinging.id }
  expect lines(sample(), later) == [
    "Name: Cutter change > Tool change",
    "Machine: VM 800 > VM 1000",
    "Purpose:  > Swaps the tool.",
    "Rest state: At rest > Swinging",
  ]
}

test "a rewording is one change, even of the rest state" {
  var later = sample(Term { ..swinging, name: "Clamping" })
  later.outline = later.outline
    .with_terms(:state, [Term { ..at_rest, name: "Parked" }, later.outline.states[1]])
    .with_terms(:event, [Term { ..start, note: "M06" }, done])
  expect lines(sample(), later) == [
    "State reworded: At rest > Parked",
    "State reworded: Swinging > Clamping",
    "Event reworded: Start > Start — M06",
  ]
}

test "an outcome or its note may be new, different or gone" {
  var later = sample()
  settle(edit later, swinging, start, :stays, "Raise alarm 2011")
  settle(edit later, swinging, done, :goes_to(at_rest.id))
  _ = later.agreed.swap_remove(Place { state: at_rest.id, event: start.id })
  expect lines(sample(), later).sorted() == [
    "“Done” in “Swinging”: Unanswered > Goes to At rest",
    "“Start” in “At rest”: Goes to Swinging > Unanswered",
    "“Start” in “Swinging”: Stays — Raise alarm 2010 > Stays — Raise alarm 2011",
  ]
}

test "a new state with a removed one's name is another state" {
  expect lines(sample(), sample(Term { ..swinging, id: 5 })) == [
    "State added:  > Swinging",
    "State removed: Swinging > ",
    "“Start” in “At rest”: Goes to Swinging (removed) > Goes to Swinging",
    "“Start” in “Swinging”:  > Stays — Raise alarm 2010",
    "“Start” in “Swinging (removed)”: Stays — Raise alarm 2010 > ",
  ]
}

test "another order, other people and a space that can't be seen are no change" {
  var later = sample(Term { ..swinging, note: " " })
  later.outline = Outline {
    ..later.outline,
    states: later.outline.states.reversed(),
    events: [done, start],
  }

  settle(edit later, swinging, start, :stays, "Raise  alarm 2010 ")
  for _, edit it in later.agreed { it = Settled { ..it, author: "paolo", at: it.at + 1h } }
  expect lines(sample(), later).is_empty()
}
