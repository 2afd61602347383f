// These tests break each rule in `State.rules` on purpose. The mutations never do, so nothing else
// would notice if a rule were weakened or removed.
import ../share/outcomes { Outcome }

const place = Place { state: 1, event: 3 }
const giulias: ProposalKey = ("s", place, "giulia")

fn sample_sequence() -> Sequence {
  outline = Outline {
    states: [Term { id: 1, name: "At rest" }, Term { id: 2, name: "Swinging" }],
    events: [Term { id: 3, name: "Start" }],
    rest: 1,
  }

  Sequence {
    details: Details { name: "Cutter change", machine: "VM 800" },
    outline,
    next_term_id: 4,
  }
}

// Giulia has proposed that Start leads from At rest to Swinging.
fn sample_state() -> State {
  var db = State {}
  db.sequences.insert("s", sample_sequence())
  db.history.insert(("s", "1"), entry_by("giulia"))
  write_proposal(edit db, giulias, :goes_to(2), revision: 1)
  db
}

fn write_proposal(edit db: State, key: ProposalKey, outcome: Outcome, revision: Int = 2) {
  db.proposals.put(key, Proposal { answer: Answer { outcome }, revision, at: Moment.epoch() })
  db.last_revision = revision
}

fn entry_by(actor_id: Str) -> Entry {
  Entry { at: Moment.epoch(), actor_id, deed: :started, subject: "Cutter change", detail: "" }
}

// Returns the name of the rule that this edit breaks, or "" if it's allowed.
fn broken_by(user_id: Str, role: Role, make_edit: fn(edit State)) -> Text {
  before = sample_state()
  var after = copy before, tx = saved_state.fake_tx(user_id, Moment.epoch(), role.rank)
  make_edit(edit after)
  saved_state.run_rules(before, after, edit tx)
  if tx.broken_rule is some(rule) { "{rule.text()}" } else { "" }
}

test "only an admin can set someone else's name" {
  expect broken_by("ann", :reader, db => db.names.put("ann", "Ann")) == ""
  expect broken_by("bo", :admin, db => db.names.put("ann", "Ann")) == ""
  expect broken_by("bo", :engineer, db => db.names.put("ann", "Ann"))
    == "only an admin can set someone else's name"
}

test "a reader can't change a design" {
  expect broken_by("ann", :programmer, db => db.sequences.put("t", sample_sequence())) == ""
  expect broken_by("ann", :reader, db => db.sequences.put("t", sample_sequence()))
    == "a reader can't change a design"
}

test "the history is only added to, under one's own name" {
  expect broken_by("ann", :admin, db => db.history.put(("s", "2"), entry_by("ann"))) == ""
  expect broken_by("ann", :admin, db => db.history.put(("s", "2"), entry_by("bo")))
    == "nobody writes history under another's name"
  expect broken_by("giulia", :admin, db => db.history.remove(("s", "1")))
    == "the history is never changed"
}

test "only its author writes a proposal, and each edit has a new revision" {
  rule = "only its author writes a proposal, and each edit has a new revision"
  expect broken_by("giulia", :programmer, db => write_proposal(edit db, giulias, :stays)) == ""
  expect broken_by("marco", :engineer, db => write_proposal(edit db, giulias, :stays)) == rule
  expect broken_by(
    "giulia",
    :programmer,
    db => write_proposal(edit db, giulias, :stays, revision: 1),
  ) == rule
  expect broken_by("giulia", :programmer, db => db.last_revision = 0) == rule
}

test "an outcome's states and event exist" {
  rule = "an outcome's states and event exist"
  expect broken_by("giulia", :programmer, db => write_proposal(edit db, giulias, :goes_to(9)))
    == rule
  expect broken_by("giulia", :programmer, db => db.sequences.remove("s")) == rule
}
