// These tests break each rule in `State.rules` on purpose. The mutations never do, so nothing else
// would notice if a rule were weakened or removed.

fn sample_sequence() -> Sequence {
  Sequence(Details { name: "Cutter change", machine: "VM 800" })
}

fn entry_by(actor_id: Str) -> Entry {
  Entry { at: Moment.epoch(), actor_id, deed: :started, subject: "Cutter change", detail: "" }
}

// Returns the name of the rule that this edit breaks, or "" if it's allowed.
fn broken_by(user_id: Str, role: Role, make_edit: fn(edit State)) -> Text {
  var before = State {}
  before.history.insert(("s", "1"), entry_by("giulia"))
  var after = copy before, tx = saved_state.fake_tx(user_id, Moment.epoch(), role.rank)
  make_edit(edit after)
  saved_state.run_rules(before, after, edit tx)
  if tx.broken_rule is some(rule) { "{rule.text()}" } else { "" }
}

test "only an admin can set someone else's name" {
  expect broken_by("ann", :reader, db => db.names.put("ann", "Ann")) == ""
  expect broken_by("bo", :admin, db => db.names.put("ann", "Ann")) == ""
  expect broken_by("bo", :engineer, db => db.names.put("ann", "Ann"))
    == "only an admin can set someone else's name"
}

test "a reader can't change a design" {
  expect broken_by("ann", :programmer, db => db.sequences.put("s", sample_sequence())) == ""
  expect broken_by("ann", :reader, db => db.sequences.put("s", sample_sequence()))
    == "a reader can't change a design"
}

test "the history is only added to, under one's own name" {
  expect broken_by("ann", :admin, db => db.history.put(("s", "2"), entry_by("ann"))) == ""
  expect broken_by("ann", :admin, db => db.history.put(("s", "2"), entry_by("bo")))
    == "nobody writes history under another's name"
  expect broken_by("giulia", :admin, db => db.history.remove(("s", "1")))
    == "the history is never changed"
}
