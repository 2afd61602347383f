// These tests break each rule in `State.rules` on purpose. The mutations never do, so nothing else
// would notice if a rule were weakened or removed.
import ../share/outcomes { Outcome }

const place = Place { state: 1, event: 3 }
const giulias: ProposalKey = ("s", place, "giulia")

fn sample_sequence() -> Sequence {
  outline = Outline {
    states: [Term { id: 1, name: "At rest" }, Term { id: 2, name: "Swinging" }],
    events: [Term { id: 3, name: "Start" }],
    rest: 1,
  }

  Sequence {
    details: Details { name: "Cutter change", machine: "VM 800" },
    outline,
    next_term_id: 4,
  }
}

// Giulia has proposed that Start leads from At rest to Swinging.
fn sample_state() -> State {
  var db = State {}
  db.sequences.insert("s", sample_sequence())
  db.history.insert(("s", "1"), entry_by("giulia"))
  write_proposal(edit db, giulias, :goes_to(2), revision: 1)
  db
}

fn write_proposal(edit db: State, key: ProposalKey, outcome: Outcome, revision: Int = 2) {
  db.proposals.put(key, Proposal { answer: Answer { outcome }, revision, at: Moment.epoch() })
  db.last_revision = revision
}

fn entry_by(actor_id: Str) -> Entry {
  Entry { at: Moment.epoch(), actor_id, deed: :started, subject: "Cutter change", detail: "" }
}

fn count_edit(edit db: State) { db.edit_counts.put("s", db.edit_count("s") + 1) }

// Returns the name of the rule that this edit breaks, or "" if it's allowed.
fn broken_by(user_id: Str, role: Role, make_edit: fn(edit State)) -> Text {
  broken_from(sample_state(), user_id, role, make_edit)
}

fn broken_from(before: State, user_id: Str, role: Role, make_edit: fn(edit State)) -> Text {
  var after = copy before, tx = saved_state.fake_tx(user_id, Moment.epoch(), role.rank)
  make_edit(edit after)
  saved_state.run_rules(before, after, edit tx)
  if tx.broken_rule is some(rule) { "{rule.text()}" } else { "" }
}

test "only an admin can set someone else's name" {
  expect broken_by("ann", :reader, db => db.names.put("ann", "Ann")) == ""
  expect broken_by("bo", :admin, db => db.names.put("ann", "Ann")) == ""
  expect broken_by("bo", :engineer, db => db.names.put("ann", "Ann"))
    == "only an admin can set someone else's name"
}

test "a reader can't change a design" {
  expect broken_by("ann", :programmer, db => db.sequences.put("t", sample_sequence())) == ""
  expect broken_by("ann", :reader, db => db.sequences.put("t", sample_sequence()))
    == "a reader can't change a design"
  expect broken_by("giulia", :reader, db => db.proposals.remove(giulias))
    == "a reader can't change a design"
  walk = Walk { name: "Start", start: 1, events: [3], ending: 2 }
  expect broken_by("ann", :reader, db => db.walks.put(("s", "w"), walk))
    == "a reader can't change a design"
}

test "a name, or why something can't happen, can be seen, unless it was saved before" {
  (rule, unseen) = ("a name, or why something can't happen, can be seen", Name("\u{3164}"))
  expect broken_by("ann", :reader, db => db.names.put("ann", "\u{3164}"))
    == "a person's name can be seen"
  walk = Walk { name: unseen, start: 1, events: [3], ending: 2 }
  expect broken_by("ann", :programmer, db => db.walks.put(("s", "w"), walk)) == rule
  proposal = Proposal {
    answer: Answer { outcome: :cannot_happen, note: "\u{ad}" },
    revision: 2,
    at: Moment.epoch(),
  }

  expect broken_by("giulia", :programmer, db => {
    db.proposals.put(giulias, proposal)
    db.last_revision = 2
  }) == rule

  for details in [
    Details { name: unseen, machine: "VM 800" },
    Details { name: "Homing", machine: unseen },
  ] {
    sequence = Sequence { ..sample_sequence(), details }
    expect broken_by("ann", :programmer, db => db.sequences.put("t", sequence)) == rule

    var earlier = sample_state()
    earlier.sequences.put("t", sequence)
    archived = Sequence { ..sequence, is_archived: true }
    expect broken_from(earlier, "ann", :programmer, db => db.sequences.put("t", archived)) == ""
  }
}

test "the history is only added to, under one's own name" {
  expect broken_by("ann", :admin, db => db.history.put(("s", "2"), entry_by("ann"))) == ""
  expect broken_by("ann", :admin, db => db.history.put(("s", "2"), entry_by("bo")))
    == "nobody writes history under another's name"
  expect broken_by("giulia", :admin, db => db.history.remove(("s", "1")))
    == "the history is never changed"
}

test "only its author writes a proposal, and each edit has a new revision" {
  rule = "only its author writes a proposal, and each edit has a new revision"
  expect broken_by("giulia", :programmer, db => write_proposal(edit db, giulias, :stays)) == ""
  expect broken_by("marco", :engineer, db => write_proposal(edit db, giulias, :stays)) == rule
  expect broken_by(
    "giulia",
    :programmer,
    db => write_proposal(edit db, giulias, :stays, revision: 1),
  ) == rule
  expect broken_by("giulia", :programmer, db => db.last_revision = 0) == rule
}

test "an outcome's states and event exist" {
  rule = "an outcome's states and event exist"
  expect broken_by("giulia", :programmer, db => write_proposal(edit db, giulias, :goes_to(9)))
    == rule
  expect broken_by("giulia", :programmer, db => remove_swinging(edit db)) == rule

  var settled = sample_state()
  write_agreement(edit settled, "marco")
  settled.proposals.remove(giulias)
  expect broken_from(settled, "marco", :engineer, remove_swinging) == rule
}

fn remove_swinging(edit db: State) {
  db.sequences.put("s", sample_sequence().with_terms(:state, [Term { id: 1, name: "At rest" }]))
  count_edit(edit db)
}

test "a sequence is never deleted, even an empty one" {
  var empty = State {}
  empty.sequences.insert("s", sample_sequence())
  (before, role) = (each(empty, sample_state()), each(Role.programmer, Role.engineer, Role.admin))
  expect broken_from(before, "giulia", role, db => db.sequences.remove("s"))
    == "a sequence is never deleted"
}

fn write_agreement(
  edit db: State,
  engineer_id: Str,
  outcome: Outcome = :goes_to(2),
  revision: Int = 1,
) {
  agreement = Agreement {
    answer: Answer { outcome },
    revision,
    author_id: "giulia",
    engineer_id,
    at: Moment.epoch(),
  }

  db.agreements.put(("s", place), agreement)
  write_entry(edit db, engineer_id, :agreed)
  count_edit(edit db)
}

fn write_entry(edit db: State, actor_id: Str, deed: Deed, id: Str = "s", at: Place = place) {
  db.history.insert((id, "{db.history.size() + 1}"), Entry {
    ..entry_by(actor_id),
    deed,
    place: at,
  })
}

fn objection_key(engineer_id: Str) -> ObjectionKey {
  ("s", place, OutcomeKey(:goes_to(2)), engineer_id)
}

fn write_objection(edit db: State, engineer_id: Str) {
  db.last_revision += 1
  db.objections.put(objection_key(engineer_id), Objection {
    reason: "The arm is still out.",
    revision: db.last_revision,
    objected_to: [1],
  })
}

// Elena has objected to Giulia's proposal.
fn disputed_state() -> State {
  var db = sample_state()
  write_objection(edit db, "elena")
  db
}

fn end_objection(edit db: State) { db.objections.remove(objection_key("elena")) }

test "only an engineer decides" {
  (rule, role) = ("only an engineer decides", each(Role.programmer, Role.admin))
  var settled = disputed_state()
  write_agreement(edit settled, "elena")
  expect broken_by("ann", role, db => write_agreement(edit db, "ann")) == rule
  expect broken_by("ann", role, db => write_objection(edit db, "ann")) == rule
  expect broken_from(settled, each("giulia", "elena"), role, end_objection) == rule
  expect broken_from(settled, "giulia", role, db => db.agreements.remove(("s", place))) == rule
}

test "an objection is its engineer's own, and has a new revision each time" {
  rule = "an objection is its engineer's own, and has a new revision each time"
  expect broken_by("marco", :engineer, db => write_objection(edit db, "marco")) == ""
  expect broken_by("marco", :engineer, db => write_objection(edit db, "elena")) == rule

  disputed = disputed_state()
  expect broken_from(disputed, "elena", :engineer, db => write_objection(edit db, "elena")) == ""
  expect broken_from(disputed, "marco", :engineer, db => write_objection(edit db, "elena")) == rule
  expect broken_from(disputed, "elena", :engineer, db => {
    _ = db.objections.update(objection_key("elena"), it => { it.reason = "It's a small point." })
  }) == rule
}

test "nobody agrees to an outcome that another engineer objects to" {
  var edited = disputed_state()
  write_proposal(edit edited, giulias, :goes_to(2), revision: 3)
  (before, revision) = each((disputed_state(), 1), (edited, 3))
  for (engineer_id, broken) in [
    ("elena", ""),
    ("marco", "nobody agrees to an outcome that another engineer objects to"),
  ] {
    expect broken_from(before, engineer_id, :engineer, db => {
      write_agreement(edit db, engineer_id, revision: revision)
    }) == broken
  }
}

test "an objection goes with what it mentions, which only an engineer may then remove" {
  var before = disputed_state()
  remove_proposal(edit before)
  expect broken_from(before, "marco", :engineer, remove_swinging)
    == "an objection's states and event exist"
  for (role, broken) in [(Role.engineer, ""), (Role.programmer, "only an engineer decides")] {
    expect broken_from(before, "marco", role, db => {
      remove_swinging(edit db)
      end_objection(edit db)
    }) == broken
  }
}

test "an objection is lifted by its engineer, or by another while they're away" {
  var tx = saved_state.fake_tx("marco", Moment.epoch(), Role.engineer.rank)
  elena_id = members.add_account(edit tx, "elena", members.no_password(), database).id
  (role, is_disabled) = (each(Role.engineer, Role.admin), each(true, false))
  members.set_role(edit tx, elena_id, role.rank, members.allowed_by_app(), database)
  if is_disabled {
    members.disable(edit tx, elena_id, members.allowed_by_app(), database)
  }

  var before = sample_state()
  write_objection(edit before, elena_id)
  var after = copy before
  after.objections.remove(objection_key(elena_id))
  write_entry(edit after, "marco", :lifted)
  expect objections_end_for_a_reason(before, after, elena_id, tx.members)
  saved_state.run_rules(before, after, edit tx)
  expect (tx.broken_rule is none) == (is_disabled or role is :admin)
}

test "an objection only ends for a reason" {
  (rule, disputed) = ("an objection only ends for a reason", disputed_state())
  expect broken_from(disputed, each("marco", "elena"), :engineer, end_objection) == rule
  expect broken_from(disputed, "giulia", :engineer, db => {
    write_proposal(edit db, giulias, :stays, revision: 3)
    end_objection(edit db)
  }) == rule

  // She agrees. That only ends it if it's to this outcome, and nothing that she objected to is
  // left.
  (outcome, is_left) = (each(Outcome.goes_to(2), Outcome.stays), each(true, false))
  var before = disputed_state()
  write_proposal(edit before, giulias, outcome, revision: 3)
  if is_left {
    write_proposal(edit before, ("s", place, "paolo"), :goes_to(2), revision: 1)
    before.last_revision = 3
  }

  expect broken_from(before, "elena", :engineer, db => {
    write_agreement(edit db, "elena", outcome, revision: 3)
    remove_proposal(edit db)
    end_objection(edit db)
  }) == (if outcome is :stays or is_left { rule } else { "" })
}

test "an agreement is to someone else's proposal, exactly as it stood" {
  rule = "an agreement is to someone else's proposal, exactly as it stood"
  expect broken_by("marco", :engineer, db => write_agreement(edit db, "marco")) == ""
  expect broken_by("giulia", :engineer, db => write_agreement(edit db, each("giulia", "marco")))
    == rule
  expect broken_by("marco", :engineer, db => write_agreement(edit db, "marco", :stays)) == rule
  expect broken_by("marco", :engineer, db => write_agreement(edit db, "marco", revision: 0)) == rule
}

test "nobody changes the names that an outcome was proposed under" {
  names = Names { state: "At rest", event: "Stop", target: "Swinging" }
  expect broken_by("marco", :engineer, db => {
    _ = db.proposals.update(giulias, proposal => { proposal.names = names })
  }) == "only its author writes a proposal, and each edit has a new revision"

  expect broken_by("marco", :engineer, db => {
    write_agreement(edit db, "marco")
    _ = db.agreements.update(("s", place), agreement => { agreement.names = names })
  }) == "an agreement is to someone else's proposal, exactly as it stood"
}

fn write_old_objection(edit db: State, author_id: Str, engineer_id: Str, reason: SavedRemark) {
  key: ProposalKey = ("s", place, author_id)
  write_proposal(edit db, key, :goes_to(2), revision: db.last_revision + 1)
  _ = db.proposals.update(key, it => { it.old_objection = OldObjection { engineer_id, reason } })
}

test "old objections are carried over with all their reasons, and only once" {
  var db = sample_state()
  write_old_objection(edit db, "ann", "elena", "It hits the door.")
  write_old_objection(edit db, "bo", "elena", "It hits the cable.")
  write_old_objection(edit db, "cy", "marco", "It's still clamped.")
  keys = db.proposals.all().keys()
  expect broken_from(db, "", :reader, after => after.carry_objections_over(keys)) == ""

  // The first start is cut short.
  db.carry_objections_over(keys[..each(0..5)])
  db.carry_objections_over(keys)
  db.finish_carrying()
  expect db.objections.all().to_list().map(((key, it)) => (key, it.reason, it.objected_to)) == [
    (objection_key("elena"), "It hits the door.\nIt hits the cable.", [2, 3]),
    (objection_key("marco"), "It's still clamped.", [4]),
  ]

  end_objection(edit db)
  db.carry_objections_over(keys)
  expect db.objectors("s", place, :goes_to(2)) == ["marco"]
  expect broken_from(db, "", :reader, after => write_objection(edit after, "elena"))
    == "only an engineer decides"
  expect broken_from(db, "", :reader, after => after.has_carried_objections = false)
    == "objections are only carried over once"
}

test "carrying over makes up no objection" {
  expect broken_by("", :reader, db => write_objection(edit db, "elena"))
    == "only an engineer decides"
}

fn remove_proposal(edit db: State) { db.proposals.remove(giulias) }

test "a proposal is only removed for a reason" {
  (rule, disputed) = ("a proposal is only removed for a reason", disputed_state())
  expect broken_by("ann", each(Role.programmer, Role.engineer, Role.admin), remove_proposal) == rule
  expect broken_from(disputed, "ann", :programmer, remove_proposal) == rule

  // It's withdrawn, dismissed or agreed, or its target goes.
  expect broken_by("giulia", :programmer, remove_proposal) == ""
  expect broken_from(disputed, "marco", :engineer, remove_proposal) == ""
  expect broken_by("marco", :engineer, db => {
    write_agreement(edit db, "marco")
    remove_proposal(edit db)
  }) == ""

  expect broken_by("ann", :programmer, db => {
    remove_swinging(edit db)
    remove_proposal(edit db)
  }) == ""
}

test "agreeing to one proposal is no reason to remove its rival, or its author's next" {
  rule = "a proposal is only removed for a reason"
  var rivals = sample_state()
  write_proposal(edit rivals, ("s", place, "paolo"), :stays)
  expect broken_from(rivals, "marco", :engineer, db => {
    write_agreement(edit db, "marco")
    db.proposals.remove(("s", place, "paolo"))
  }) == rule

  var reopened = sample_state()
  write_agreement(edit reopened, "marco")
  write_proposal(edit reopened, giulias, :stays)
  expect broken_from(reopened, "marco", :engineer, remove_proposal) == rule
}

fn rename_event(edit db: State) {
  sequence = sample_sequence()
  outline = sequence.outline.with_terms(:event, [Term { id: 3, name: "Stop" }])
  db.sequences.put("s", Sequence { ..sequence, outline })
  count_edit(edit db)
}

test "only an engineer rewords what's agreed" {
  var settled = sample_state()
  write_agreement(edit settled, "marco")
  expect broken_by("giulia", :programmer, db => rename_event(edit db)) == ""
  expect broken_from(settled, "marco", :engineer, db => rename_event(edit db)) == ""
  expect broken_from(settled, "giulia", :programmer, db => rename_event(edit db))
    == "only an engineer rewords what's agreed"
}

test "only an engineer rewords what's objected to" {
  expect broken_from(disputed_state(), "marco", :engineer, rename_event) == ""
  expect broken_from(disputed_state(), "giulia", each(Role.programmer, Role.admin), rename_event)
    == "only an engineer rewords what's objected to"
}

fn change_basis(edit db: State, is_rest: Bool) {
  var sequence = sample_sequence()
  if is_rest {
    sequence.outline = Outline { ..sequence.outline, rest: 2 }
  } else {
    sequence.details.machine = "VM 900"
  }

  db.sequences.put("s", sequence)
  count_edit(edit db)
}

test "once an outcome is agreed, only an engineer changes the rest state or the machine" {
  (role, is_rest) = (each(Role.programmer, Role.admin), each(true, false))
  var settled = sample_state()
  write_agreement(edit settled, "marco")
  expect broken_by("giulia", role, db => change_basis(edit db, is_rest)) == ""
  expect broken_from(settled, "marco", :engineer, db => change_basis(edit db, is_rest)) == ""
  expect broken_from(settled, "giulia", role, db => change_basis(edit db, is_rest))
    == "once an outcome is agreed, only an engineer changes the rest state or the machine"
}

fn add_term(edit db: State, kind: Kind, id: Int, next_term_id: Int) {
  sequence = db.sequences.get("s") else panic("the sample has it")
  terms = sequence.outline.terms(kind) + [Term { id, name: "New" }]
  db.sequences.put("s", Sequence { ..sequence.with_terms(kind, terms), next_term_id })
  count_edit(edit db)
}

test "each state and event has an id of its own" {
  (rule, kind) = ("each state and event has an id of its own", each(Kind.state, Kind.event))
  expect broken_by("giulia", :programmer, db => add_term(edit db, kind, 4, 5)) == ""
  expect broken_by("giulia", :programmer, db => add_term(edit db, kind, 4, 4)) == rule

  taken = sample_sequence().outline.terms(kind)[0].id
  expect broken_by("giulia", :programmer, db => add_term(edit db, kind, taken, 5)) == rule
  expect broken_by("giulia", :programmer, db => {
    add_term(edit db, :state, 4, 5)
    add_term(edit db, :event, 4, 5)
  }) == rule
}

test "an id is never used again" {
  (rule, kind) = ("an id is never used again", each(Kind.state, Kind.event))

  // The term with id 4 has been removed.
  var later = sample_state()
  later.sequences.put("s", Sequence { ..sample_sequence(), next_term_id: 5 })
  expect broken_from(later, "giulia", :programmer, db => add_term(edit db, kind, 5, 6)) == ""
  expect broken_from(later, "giulia", :programmer, db => add_term(edit db, kind, 4, 6)) == rule
  expect broken_from(later, "giulia", :programmer, db => db.sequences.put("s", sample_sequence()))
    == rule
}

test "the history has each agreement, and each that's taken back" {
  rule = "the history has each agreement, and each that's taken back"
  expect broken_by("marco", :engineer, db => {
    write_agreement(edit db, "marco")
    db.history.remove(("s", "2"))
  }) == rule

  // An entry from an earlier change doesn't count, and nor does one about something else.
  var settled = sample_state()
  write_entry(edit settled, "marco", :took_back)
  write_agreement(edit settled, "marco")
  for (deed, id, at, broken) in [
    (Deed.took_back, "s", place, ""),
    (Deed.commented, "s", place, rule),
    (Deed.took_back, "t", place, rule),
    (Deed.took_back, "s", Place { state: 2, event: 3 }, rule),
  ] {
    expect broken_from(settled, "marco", :engineer, db => {
      db.agreements.remove(("s", place))
      write_entry(edit db, "marco", deed, id: id, at: at)
      count_edit(edit db)
    }) == broken
  }
}

fn write_request(edit db: State, author_id: Str) {
  db.last_revision += 1
  db.requests.put("s", ReleaseRequest {
    revision: db.last_revision,
    author_id,
    author: name_of(db, author_id),
    at: Moment.epoch(),
    note: "",
    reasons: [],
    design: db.working_copy("s") else panic("the sample has it"),
  })
}

// Giulia has requested a release.
fn requested_state() -> State {
  var db = sample_state()
  write_request(edit db, "giulia")
  write_entry(edit db, "giulia", :requested)
  db
}

// Returns the rule that Giulia breaks, if she makes a request that's spoiled in this way.
fn broken_by_request(before: State, role: Role, spoil: fn(edit ReleaseRequest)) -> Text {
  broken_from(before, "giulia", role, db => {
    write_request(edit db, "giulia")
    write_entry(edit db, "giulia", :requested)
    _ = db.requests.update("s", it => spoil(edit it))
  })
}

test "a request is its author's own, has the design as it stands, and is never edited" {
  rule = "a request is its author's own, has the design as it stands, and is never edited"
  db = sample_state()
  expect broken_by_request(db, :programmer, _ => {}) == ""
  expect broken_by_request(db, :reader, _ => {}) == "a reader can't change a design"
  expect broken_by_request(db, :programmer, it => { it.author_id = "paolo" }) == rule
  expect broken_by_request(db, :programmer, it => { it.author = "Paolo" }) == rule
  expect broken_by_request(db, :programmer, it => { it.revision = 1 }) == rule
  expect broken_by_request(db, :programmer, it => { it.design.details.machine = "VM 900" }) == rule
  expect broken_by_request(requested_state(), :programmer, _ => {}) == rule
  expect broken_by("giulia", :programmer, after => write_request(edit after, "giulia")) == rule
}

test "a request only ends for a reason, which is in the history" {
  rule = "a request only ends for a reason, which is in the history"
  for (user_id, role, deed, id, broken) in [
    ("giulia", Role.programmer, Deed.withdrew_request, "s", ""),
    ("giulia", Role.programmer, Deed.withdrew_request, "t", rule),
    ("giulia", Role.programmer, Deed.declined, "s", rule),
    ("marco", Role.engineer, Deed.declined, "s", ""),
    ("marco", Role.engineer, Deed.withdrew_request, "s", rule),
    ("marco", Role.engineer, Deed.lapsed, "s", rule),
    ("marco", Role.engineer, Deed.signed, "s", rule),
    ("marco", Role.engineer, Deed.commented, "s", rule),
  ] {
    expect broken_from(requested_state(), user_id, role, db => {
      db.requests.remove("s")
      write_entry(edit db, user_id, deed, id: id)
    }) == broken
  }
}

fn edit_design(edit db: State, how: Int) {
  match how {
    0 => rename_event(edit db)
    1 => change_basis(edit db, true)
    2 => change_basis(edit db, false)
    3 => add_term(edit db, :state, 4, 5)
    else => write_agreement(edit db, "marco")
  }
}

test "each edit of a design is counted, and leaves no request open" {
  (rule, how) = ("each edit of a design is counted, and leaves no request open", each(0..5))
  expect broken_from(requested_state(), "marco", :engineer, db => edit_design(edit db, how)) == rule
  expect broken_by("marco", :engineer, db => {
    edit_design(edit db, how)
    db.edit_counts.remove("s")
  }) == rule

  expect broken_from(requested_state(), "marco", :engineer, db => {
    edit_design(edit db, how)
    db.requests.remove("s")
    write_entry(edit db, "marco", :lapsed)
  }) == ""

  var edited = sample_state()
  count_edit(edit edited)
  expect broken_from(edited, "marco", :engineer, db => db.edit_counts.remove("s")) == rule
}

// Every combination has been agreed, and "Swinging" has no way back. Giulia has said why.
fn signable_state() -> State {
  var db = sample_state()
  write_agreement(edit db, "marco")
  agreement = db.agreements.get(("s", place)) else panic("it has just been written")
  db.agreements.put(("s", Place { state: 2, event: 3 }), agreement)
  write_request(edit db, "giulia")
  _ = db.requests.update("s", it => { it.reasons = [Reason { state: 2, text: "It's bolted." }] })
  db
}

fn write_release(edit db: State, engineer_id: Str, number: Int = 1) {
  request = db.requests.get("s") else panic("it's open")
  db.releases.put(("s", number), Release { request, engineer_id, engineer: "", at: Moment.epoch() })
  db.requests.remove("s")
  write_entry(edit db, engineer_id, :signed)
}

// Returns the rule that Marco breaks, if he signs and then spoils the release.
fn broken_by_release(before: State, spoil: fn(edit Release)) -> Text {
  broken_from(before, "marco", :engineer, db => {
    write_release(edit db, "marco")
    _ = db.releases.update(("s", 1), it => spoil(edit it))
  })
}

test "a release is the open request, signed by an engineer who didn't make it" {
  (rule, open) =
    ("a release is the open request, signed by an engineer who didn't make it", signable_state())
  expect broken_by_release(open, _ => {}) == ""
  expect broken_by_release(open, it => { it.request.design.details.machine = "VM 900" }) == rule
  expect broken_by_release(open, it => { it.request.note = "Tested" }) == rule
  expect broken_by_release(open, it => { it.engineer_id = "elena" }) == rule
  expect broken_by_release(open, it => { it.engineer = "Elena" }) == rule
  expect broken_from(open, "giulia", :engineer, db => write_release(edit db, "giulia")) == rule
  expect broken_from(open, "ann", :admin, db => write_release(edit db, "ann")) == rule
  expect broken_from(open, "marco", :engineer, db => {
    write_release(edit db, "marco")
    db.requests = copy open.requests
  }) == rule
}

test "a release never changes or goes, and the next has the next number" {
  var released = signable_state()
  write_release(edit released, "marco")
  expect broken_from(released, "marco", :engineer, db => db.releases.remove(("s", 1)))
    == "a release never changes or goes"
  expect broken_from(released, "marco", :engineer, db => {
    _ = db.releases.update(("s", 1), it => { it.at += 1h })
  }) == "a release never changes or goes"

  released.requests = signable_state().requests
  ((before, next), number) = (each((signable_state(), 1), (released, 2)), each(0, 2, 3))
  expect broken_from(
    before,
    "marco",
    :engineer,
    db => write_release(edit db, "marco", number: number),
  ) == (if number == next { "" } else { "releases are numbered without gaps" })
}

test "a release answers every combination, and explains every state that's cut off" {
  is_blank = each(true, false)
  var open = signable_state()
  _ = open.requests.update("s", it => {
    if is_blank {
      _ = it.design.agreed.swap_remove(Place { state: 2, event: 3 })
    } else {
      it.reasons[0].state = 1
    }
  })

  expect broken_by_release(open, _ => {})
    == "a release answers every combination, and explains every state that's cut off"
}
