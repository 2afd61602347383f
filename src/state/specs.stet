// What claims say about the saved rows. None of this runs. A name that ends in `_spec` is what the
// function without that ending is proved to return, and is written apart from it on purpose.
part of state

// Each combination has its saved agreement's outcome, or else none.
pub spec fn State.has_behavior(self, id: Str, behavior: Behavior) -> Bool {
  every place: Place {
    behavior.outcome(place.state, place.event) == @agreements.row((id, place))?.answer.outcome
  }
}

// The design of the release with this number, or else the working copy.
pub spec fn State.design_of(self, id: Str, release: Int?) -> Snapshot? {
  if release is some(number) {
    @releases.row((id, number))?.request.design
  } else {
    @working_copy(id)
  }
}

// The snapshot has the sequence's details, its outline and each of its agreements, and no others.
pub spec fn State.has_design(self, id: Str, design: Snapshot) -> Bool {
  @sequences.row(id) is some(sequence)
    and design.details == sequence.details
    and design.outline == sequence.outline
    and every place: Place {
      if design.agreed.get(place) is some(settled) {
        @has_settled(id, sequence.outline, place, settled)
      } else {
        @agreements.row((id, place)) is none
      }
    }
}

spec fn State.has_settled(self, id: Str, outline: Outline, place: Place, it: Settled) -> Bool {
  @agreements.row((id, place)) is some(saved)
    and it.answer == saved.answer
    and it.author == name_of(self, saved.author_id)
    and it.engineer == name_of(self, saved.engineer_id)
    and it.at == saved.at
    and it.as_proposed == saved.as_proposed(outline, place)
}

// This engineer has a standing objection to this outcome here.
pub spec fn State.objects(self, engineer_id: Str, id: Str, place: Place, outcome: Outcome) -> Bool {
  @objections.row((id, place, OutcomeKey(outcome), engineer_id)) is not none
}

// A proposal that this objection was made to is still open and unedited.
pub spec fn State.is_in_dispute_spec(self, key: ObjectionKey, objection: Objection?) -> Bool {
  (id, place, _, _) = key
  objection is some(made) and any author_id: Text {
    @proposals.row((id, place, author_id)) is some(proposal)
      and made.objected_to.has(proposal.revision)
  }
}

// Its cell is agreed, and the history has an agreement there after each time that it was written.
pub spec fn State.is_passed_over_spec(self, key: ProposalKey) -> Bool {
  (id, place, _) = key
  @agreements.row((id, place)) is not none and any agreed_id: Text {
    @records_agreeing((id, agreed_id), id, place) and every written_id: Text {
      if @records_writing((id, written_id), key) { written_id < agreed_id }
    }
  }
}

spec fn State.records_agreeing(self, at: EntryKey, id: Str, place: Place) -> Bool {
  (sequence_id, _) = at
  sequence_id == id
    and @history.row(at) is some(entry)
    and entry.place == place
    and entry.deed == :agreed
}

spec fn State.records_writing(self, at: EntryKey, key: ProposalKey) -> Bool {
  ((sequence_id, _), (id, place, author_id)) = (at, key)
  sequence_id == id
    and @history.row(at) is some(entry)
    and entry.place == place
    and entry.actor_id == author_id
    and entry.deed is :proposed | :revised
}

// The sequence's history has gained an entry for this deed at this place.
pub spec fn State.has_new_in_cell_spec(
  self,
  earlier: State,
  id: Str,
  place: Place,
  deed: Deed,
) -> Bool {
  any entry_id: Text {
    earlier.history.row((id, entry_id)) is none
      and @history.row((id, entry_id)) is some(entry)
      and entry.place == place
      and entry.deed == deed
  }
}

// The history has only grown.
pub spec fn State.keeps_history_of(self, earlier: State) -> Bool {
  every key: EntryKey {
    if earlier.history.row(key) is some(entry) { @history.row(key) == entry }
  }
}

// For a loop that only adds proposals.
pub spec fn State.keeps_proposals_of(self, earlier: State) -> Bool {
  every key: ProposalKey {
    if earlier.proposals.row(key) is some(proposal) { @proposals.row(key) == proposal }
  }
}
