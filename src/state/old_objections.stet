// An upgrade that runs once. An earlier version of the app kept each objection on its proposal, and
// the first start on such data makes those into standing ones.
part of state

pub data OldObjection { engineer_id: Text, reason: SavedRemark }

// main calls this before it serves anyone. There may be too many for one change.
pub fn upgrade_old_objections() {
  if database.state().has_carried_objections { return }
  proposals = database.state().proposals.all().keys()
  for keys in proposals.chunks(1_000) {
    database.change(rules.no_caller(), (db, _) => db.carry_objections_over(keys))
  }

  database.change(rules.no_caller(), (db, _) => db.finish_carrying())
}

// Makes the objections that were kept on these proposals into standing ones. If an
// engineer had objected to one outcome twice, their objection has both reasons.
fn State.carry_objections_over(edit self, keys: [ProposalKey]) {
  claim @has_carried_objections or every key in keys { @stands_for_old_objection(key) }
  claim @adds_only_old_objections(old self)

  if @has_carried_objections { return }
  for done, key in keys {
    invariant every earlier in keys[..done] { @stands_for_old_objection(earlier) }
    invariant @adds_only_old_objections(old self)

    proposal = @proposals.get(key) else continue
    OldObjection { engineer_id, reason } = proposal.old_objection else continue
    (id, place, _) = key
    to: ObjectionKey = (id, place, OutcomeKey(proposal.answer.outcome), engineer_id)
    var objection = @objections.get(to)
      else Objection { reason, revision: proposal.revision, objected_to: [] }
    if objection.objected_to.has(proposal.revision) { continue }  // by a start that was cut short
    if objection.reason != reason { objection.reason.add("\n{reason}") }
    objection.objected_to.push(proposal.revision)
    @objections.put(to, objection)
  }
}

// After this, an old objection that has ended can't come back.
fn State.finish_carrying(edit self) { @has_carried_objections = true }

fn old_objection_rules(before: State, after: State, edit tx: saved_state.Tx) {
  kept_carried = tx.keeps_rule(
    "objections are only carried over once",
    after.has_carried_objections or not before.has_carried_objections,
  )
  proved require kept_carried
}

// The one exception to the rules that only an engineer objects, and only in their own name.
fn is_carried_over(before: State, after: State, key: ObjectionKey) -> Bool {
  claim result
    == (not before.has_carried_objections
      and after.objections.row(key) is not none
      and before.had_objection(key))

  (id, place, outcome, engineer_id) = key
  not before.has_carried_objections
    and after.objections.has(key)
    and before.proposals_at(id, place).any(((_, it)) => {
      it.old_objection?.engineer_id == engineer_id and OutcomeKey(it.answer.outcome) == outcome
    })
}

// If this proposal had an objection on it, that now stands, and the proposal waits for its author.
spec fn State.stands_for_old_objection(self, key: ProposalKey) -> Bool {
  (id, place, _) = key
  if @proposals.row(key) is some(proposal) and proposal.old_objection is some(earlier) {
    @objections.row((id, place, OutcomeKey(proposal.answer.outcome), earlier.engineer_id))
        is some(standing)
      and standing.objected_to.has(proposal.revision)
  }
}

spec fn State.adds_only_old_objections(self, earlier: State) -> Bool {
  every key: ObjectionKey {
    @objections.row(key) == earlier.objections.row(key)
      or (not earlier.has_carried_objections
        and @objections.row(key) is not none
        and earlier.had_objection(key))
  }
}

spec fn State.had_objection(self, key: ObjectionKey) -> Bool {
  (id, place, outcome, engineer_id) = key
  any author_id: Text {
    @proposals.row((id, place, author_id)) is some(proposal)
      and proposal.old_objection?.engineer_id == engineer_id
      and OutcomeKey(proposal.answer.outcome) == outcome
  }
}
