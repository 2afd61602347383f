// The tests that `State.rules` and `State.invariants` are made of. Each compares the State before a
// change with the State after it.
part of state

fn only_designers_design(before: State, after: State, role: Int) -> Bool {
  may_design = role != Role.reader.rank
  after.sequences.all_changes(before.sequences, (_, _, _) => may_design)
    and after.proposals.all_changes(before.proposals, (_, _, _) => may_design)
}

// Every answer that's proposed is by its author, and has a revision that has never been used. So a
// reviewer who has the latest revision has seen the latest answer.
fn edits_are_own_and_numbered(before: State, after: State, user_id: Str) -> Bool {
  before.last_revision <= after.last_revision
    and after.proposals.all_changes(before.proposals, (key, old_proposal, new_proposal) => {
      proposal = new_proposal else return true
      if old_proposal?.revision == proposal.revision and old_proposal?.answer == proposal.answer {
        return true
      }

      key.2 == user_id and before.last_revision < proposal.revision <= after.last_revision
    })
}

// This can be broken by saving an outcome, or by changing the sequence that it belongs to.
fn outcomes_fit_outlines(before: State, after: State) -> Bool {
  after.proposals.all_changes(before.proposals, (key, _, proposal) => {
    if proposal is some(saved) { after.fits(key.0, key.1, saved.answer) } else { true }
  })
    and after.sequences.all_changes(before.sequences, (id, _, _) => {
      after.proposals_in(id).all(((key, proposal)) => after.fits(id, key.1, proposal.answer))
    })
}

fn State.fits(self, id: Str, place: Place, answer: Answer) -> Bool {
  @sequences.read(id, sequence => meaning(sequence.outline, place, answer.outcome) is not none)
    else false
}
