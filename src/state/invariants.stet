// The tests that `State.invariants` is made of, and what they guarantee. They cover all of the
// saved rows, even those from an earlier version of the app.
part of state

// This can be broken by saving an outcome, or by changing the sequence that it belongs to.
fn outcomes_fit_outlines(before: State, after: State) -> Bool {
  proposals_fit = after.proposals.all_changes(before.proposals, ((id, place, _), _, proposal) => {
    if proposal is some(saved) { after.fits(id, place, saved.answer.outcome) } else { true }
  })

  agreements_fit = after.agreements.all_changes(before.agreements, ((id, place), _, agreement) => {
    if agreement is some(saved) { after.fits(id, place, saved.answer.outcome) } else { true }
  })

  none_is_stranded = after.sequences.all_changes(before.sequences, (id, _, _) => {
    after.proposals_in(id)
        .all((((_, place, _), proposal)) => after.fits(id, place, proposal.answer.outcome))
      and after.agreements_in(id)
        .all((((_, place), agreement)) => after.fits(id, place, agreement.answer.outcome))
  })

  proposals_fit and agreements_fit and none_is_stranded
}

fn objections_fit_outlines(before: State, after: State) -> Bool {
  new_ones_fit = after.objections.all_changes(
    before.objections,
    ((id, place, outcome_key, _), _, objection) => {
      objection is none or after.fits(id, place, outcome_key.outcome())
    },
  )

  new_ones_fit and after.sequences.all_changes(before.sequences, (id, _, _) => {
    after.objections_in(id)
      .all(((_, place, outcome_key, _)) => after.fits(id, place, outcome_key.outcome()))
  })
}

fn State.fits(self, id: Str, place: Place, outcome: Outcome) -> Bool {
  claim result == @fits_spec(id, place, outcome)

  @sequences.read(id, sequence => meaning(sequence.outline, place, outcome) is not none) else false
}

fn Sequence.has_own_ids(self) -> Bool {
  claim result == @has_own_ids_spec()

  Outline { states, events, .. } = @outline
  have_distinct_ids(states)
    and have_distinct_ids(events)
    and states.all(state => events.all(event => event.id != state.id))
    and states.all(state => state.id < @next_term_id)
    and events.all(event => event.id < @next_term_id)
}

fn have_distinct_ids(terms: [Term]) -> Bool {
  claim result == terms.all_distinct(term => term.id)

  for i, term in terms {
    if terms[..i].any(other => other.id == term.id) { return false }
  }

  true
}

// What `invariants` guarantees of the saved rows, for other proofs to rest on.
pub spec fn State.is_valid(self) -> Bool {
  @all_have_own_ids() and @proposals_fit() and @agreements_fit() and @objections_fit()
}

// Each id in it is distinct, and has already been given out.
pub spec fn Sequence.has_own_ids_spec(self) -> Bool {
  @outline.has_distinct_ids()
    and every term in @outline.states { term.id < @next_term_id }
    and every term in @outline.events { term.id < @next_term_id }
}

spec fn State.all_have_own_ids(self) -> Bool {
  every id: Text {
    if @sequences.row(id) is some(sequence) { sequence.has_own_ids_spec() }
  }
}

spec fn State.proposals_fit(self) -> Bool {
  every key: ProposalKey {
    (id, place, _) = key
    if @proposals.row(key) is some(proposal) { @fits_spec(id, place, proposal.answer.outcome) }
  }
}

spec fn State.agreements_fit(self) -> Bool {
  every key: AgreementKey {
    (id, place) = key
    if @agreements.row(key) is some(agreement) { @fits_spec(id, place, agreement.answer.outcome) }
  }
}

spec fn State.objections_fit(self) -> Bool {
  every key: ObjectionKey {
    (id, place, outcome_key, _) = key
    if @objections.row(key) is not none { @fits_spec(id, place, outcome_key.outcome()) }
  }
}

spec fn State.fits_spec(self, id: Str, place: Place, outcome: Outcome) -> Bool {
  @sequences.row(id) is some(sequence)
    and sequence.outline.has_state(place.state)
    and sequence.outline.has_event(place.event)
    and if outcome is :goes_to(target) { sequence.outline.has_state(target) }
}

pub proof fn new_state_is_valid() { claim State {}.is_valid() }
