// The tests that `State.rules` and `State.invariants` are made of. Each compares the State before a
// change with the State after it.
part of state

fn only_designers_design(before: State, after: State, role: Int) -> Bool {
  may_design = role != Role.reader.rank
  after.sequences.all_changes(before.sequences, (_, _, _) => may_design)
    and after.proposals.all_changes(before.proposals, (_, _, _) => may_design)
    and after.walks.all_changes(before.walks, (_, _, _) => may_design)
    and after.requests.all_changes(before.requests, (_, _, _) => may_design)
}

// Every answer that's proposed is by its author, and has a revision that has never been used. So a
// reviewer who has the latest revision has seen the latest answer.
fn edits_are_own_and_numbered(before: State, after: State, user_id: Str) -> Bool {
  before.last_revision <= after.last_revision
    and after.proposals.all_changes(before.proposals, (key, old_proposal, new_proposal) => {
      proposal = new_proposal else return true
      if old_proposal?.revision == proposal.revision
          and old_proposal?.answer == proposal.answer
          and old_proposal?.names == proposal.names {
        return true
      }

      key.2 == user_id and before.last_revision < proposal.revision <= after.last_revision
    })
}

fn only_engineers_decide(before: State, after: State, role: Int) -> Bool {
  is_engineer = role == Role.engineer.rank
  after.agreements.all_changes(before.agreements, (_, _, _) => is_engineer)
    and after.objections.all_changes(
      before.objections,
      (key, _, _) => is_engineer or is_carried_over(before, after, key),
    )
}

fn objections_are_own(before: State, after: State, user_id: Str) -> Bool {
  after.objections.all_changes(before.objections, (key, _, new_objection) => {
    objection = new_objection else return true
    if is_carried_over(before, after, key) { return true }
    key.3 == user_id and before.last_revision < objection.revision <= after.last_revision
  })
}

fn objections_hold(before: State, after: State, user_id: Str) -> Bool {
  after.agreements.all_changes(before.agreements, (key, _, new_agreement) => {
    agreement = new_agreement else return true
    before.objectors(key.0, key.1, agreement.answer.outcome).all(id => id == user_id)
  })
}

// Otherwise an engineer could clear a colleague's objection in one change, and agree in the next.
fn objections_end_for_a_reason(
  before: State,
  after: State,
  user_id: Str,
  accounts: members.Members,
) -> Bool {
  after.objections.all_changes(before.objections, (key, old_objection, new_objection) => {
    (some(objection), none) = (old_objection, new_objection) else return true
    (id, place, outcome, engineer_id) = (key.0, key.1, key.2.outcome(), key.3)
    is_agreed = engineer_id == user_id
      and after.agreements.get((id, place))?.answer.outcome == outcome
      and has_new_entry(before, after, id, place, :agreed)
      and not after.proposals_at(id, place).any(((_, it)) => objection.objected_to.has(it.revision))
    is_lifted = (engineer_id == user_id or roles.is_away(accounts, engineer_id))
      and has_new_entry(before, after, id, place, :lifted)
    is_agreed or is_lifted or not after.fits(id, place, outcome)
  })
}

fn agreements_match_proposals(before: State, after: State, user_id: Str) -> Bool {
  after.agreements.all_changes(before.agreements, (key, _, new_agreement) => {
    agreement = new_agreement else return true
    proposal = before.proposals.get((key.0, key.1, agreement.author_id)) else return false
    agreement.engineer_id == user_id
      and agreement.author_id != user_id
      and agreement.answer == proposal.answer
      and agreement.revision == proposal.revision
      and agreement.names == proposal.names
  })
}

// A proposal goes when it's withdrawn, agreed or dismissed, or with a term that it mentions.
fn proposals_go_for_a_reason(before: State, after: State, user_id: Str, role: Int) -> Bool {
  after.proposals.all_changes(before.proposals, (key, old_proposal, new_proposal) => {
    (some(proposal), none) = (old_proposal, new_proposal) else return true
    (id, place, author_id) = key
    agreement = after.agreements.get((id, place))
    is_agreed = agreement?.author_id == author_id and agreement?.revision == proposal.revision
    is_held = not before.objectors(id, place, proposal.answer.outcome).is_empty()
    is_dismissed = role == Role.engineer.rank and is_held
    author_id == user_id
      or is_agreed
      or is_dismissed
      or not after.fits(id, place, proposal.answer.outcome)
  })
}

// A saved walk outlives its terms, and would come to mean something else if their ids were reused.
fn ids_are_new(before: State, after: State) -> Bool {
  after.sequences.all_changes(before.sequences, (_, old_sequence, new_sequence) => {
    (some(earlier), some(later)) = (old_sequence, new_sequence) else return true
    first_new = earlier.next_term_id
    first_new <= later.next_term_id
      and are_kept_or_new(later.outline.states, earlier.outline.states, first_new)
      and are_kept_or_new(later.outline.events, earlier.outline.events, first_new)
  })
}

fn are_kept_or_new(terms: [Term], earlier: [Term], first_new: Int) -> Bool {
  terms.all(term => term.id >= first_new or earlier.any(other => other.id == term.id))
}

fn has_own_ids(sequence: Sequence) -> Bool {
  claim result == sequence.is_numbered()

  Outline { states, events, .. } = sequence.outline
  have_distinct_ids(states)
    and have_distinct_ids(events)
    and states.all(state => events.all(event => event.id != state.id))
    and states.all(state => state.id < sequence.next_term_id)
    and events.all(event => event.id < sequence.next_term_id)
}

fn have_distinct_ids(terms: [Term]) -> Bool {
  claim result == terms.all_distinct(term => term.id)

  for i, term in terms {
    if terms[..i].any(other => other.id == term.id) { return false }
  }

  true
}

// Renaming "Door opens" to "Door closes" would change what was agreed without touching its row.
fn agreed_meanings_stay(before: State, after: State) -> Bool {
  after.sequences.all_changes(before.sequences, (id, old_sequence, new_sequence) => {
    (some(earlier), some(later)) = (old_sequence, new_sequence) else return true
    after.agreements_in(id).all(((key, agreement)) => {
      outcome = agreement.answer.outcome
      meaning(earlier.outline, key.1, outcome) == meaning(later.outline, key.1, outcome)
    })
  })
}

// Otherwise a programmer could rename what's objected to, and give its name to a new state.
fn objected_meanings_stay(before: State, after: State) -> Bool {
  after.sequences.all_changes(before.sequences, (id, old_sequence, new_sequence) => {
    (some(earlier), some(later)) = (old_sequence, new_sequence) else return true
    after.objections_in(id).all(key => {
      outcome = key.2.outcome()
      meaning(earlier.outline, key.1, outcome) == meaning(later.outline, key.1, outcome)
    })
  })
}

fn agreed_basis_stays(before: State, after: State) -> Bool {
  after.sequences.all_changes(before.sequences, (id, old_sequence, new_sequence) => {
    (some(earlier), some(later)) = (old_sequence, new_sequence) else return true
    is_same = earlier.outline.rest == later.outline.rest
      and earlier.details.machine == later.details.machine
    is_same or not before.has_agreements(id)
  })
}

// An earlier version saved some that can't be seen, and those may stay as they are.
fn new_words_can_be_seen(before: State, after: State) -> Bool {
  after.walks.all_new_values(before.walks, walk => walk.name, name => can_be_seen(name))
    and after.sequences.all_new_values(
      before.sequences,
      it => it.details.name,
      name => can_be_seen(name),
    )
    and after.sequences.all_new_values(
      before.sequences,
      it => it.details.machine,
      name => can_be_seen(name),
    )
    and after.proposals.all_new_values(
      before.proposals,
      it => it.answer,
      answer => answer.outcome is not :cannot_happen or can_be_seen(answer.note),
    )
}

fn agreements_are_recorded(before: State, after: State) -> Bool {
  after.agreements.all_changes(before.agreements, (key, _, agreement) => {
    deed: Deed = if agreement is none { :took_back } else { :agreed }
    has_new_entry(before, after, key.0, key.1, deed)
  })
}

// This reads the index that a combination's discussion is shown from. That may be very long, so it
// begins with the latest entry.
fn has_new_entry(before: State, after: State, id: Str, place: Place, deed: Deed) -> Bool {
  claim result == after.has_recorded(before, id, place, deed)

  for row in after.history.all_with_key(it => it.place, (id, place)).reversed() {
    if row.value().deed == deed and not before.history.has(row.key()) { return true }
  }

  false
}

// This can be broken by saving an outcome, or by changing the sequence that it belongs to.
fn outcomes_fit_outlines(before: State, after: State) -> Bool {
  proposals_fit = after.proposals.all_changes(before.proposals, (key, _, proposal) => {
    if proposal is some(saved) { after.fits(key.0, key.1, saved.answer.outcome) } else { true }
  })

  agreements_fit = after.agreements.all_changes(before.agreements, (key, _, agreement) => {
    if agreement is some(saved) { after.fits(key.0, key.1, saved.answer.outcome) } else { true }
  })

  none_is_stranded = after.sequences.all_changes(before.sequences, (id, _, _) => {
    after.proposals_in(id).all(((key, proposal)) => after.fits(id, key.1, proposal.answer.outcome))
      and after.agreements_in(id)
        .all(((key, agreement)) => after.fits(id, key.1, agreement.answer.outcome))
  })

  proposals_fit and agreements_fit and none_is_stranded
}

fn objections_fit_outlines(before: State, after: State) -> Bool {
  new_ones_fit = after.objections.all_changes(before.objections, (key, _, objection) => {
    objection is none or after.fits(key.0, key.1, key.2.outcome())
  })

  new_ones_fit and after.sequences.all_changes(before.sequences, (id, _, _) => {
    after.objections_in(id).all(key => after.fits(id, key.1, key.2.outcome()))
  })
}

fn State.fits(self, id: Str, place: Place, outcome: Outcome) -> Bool {
  claim result == @has_terms_of(id, place, outcome)

  @sequences.read(id, sequence => meaning(sequence.outline, place, outcome) is not none) else false
}
