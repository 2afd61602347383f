// Reading the saved rows. Each claim says exactly what its query finds.
part of state

pub fn State.proposals_in(self, id: Str) -> List<(ProposalKey, Proposal)> {
  claim every ((sequence_id, place, author_id), proposal) in result {
    sequence_id == id and @proposals.row((id, place, author_id)) == proposal
  }

  claim every place: Place, author_id: Text {
    if @proposals.row((id, place, author_id)) is not none {
      any (key, _) in result { key == (id, place, author_id) }
    }
  }

  @proposals.all().under(id).to_list()
}

pub fn State.proposals_at(self, id: Str, place: Place) -> List<(ProposalKey, Proposal)> {
  claim every (key, proposal) in result {
    (_, _, author_id) = key
    key == (id, place, author_id) and @proposals.row(key) == proposal
  }

  claim every author_id: Text {
    if @proposals.row((id, place, author_id)) is not none {
      any (key, _) in result { key == (id, place, author_id) }
    }
  }

  @proposals.all().under((id, place)).to_list()
}

// Whether a proposal here was made or edited after the one with this revision.
pub fn State.has_newer(self, id: Str, place: Place, revision: Int) -> Bool {
  claim result == any author_id: Text {
    @proposals.row((id, place, author_id)) is some(it) and it.revision > revision
  }

  @proposals_at(id, place).any(((_, it)) => it.revision > revision)
}

// Whether this proposal was already open when its cell's present outcome was agreed, and hasn't
// been edited since. The history's order says so exactly, where two times may be equal or out of
// order.
pub fn State.is_passed_over(self, key: ProposalKey) -> Bool {
  claim result == @is_passed_over_spec(key)

  (id, place, _) = key
  if not @agreements.has((id, place)) { return false }
  agreed = @history.all_with_key(it => it.agreed, (id, place)).keys()
  written = @history.all_with_key(it => it.written, key).keys()
  prove every at: EntryKey { agreed.has(at) == @records_agreeing(at, id, place) }
  prove every at: EntryKey { written.has(at) == @records_writing(at, key) }
  agreed.map(((_, entry_id)) => copy entry_id).max() is some(latest)
    and written.all(((_, entry_id)) => entry_id < latest)
}

pub fn State.objections_in(self, id: Str) -> List<ObjectionKey> {
  claim every key: ObjectionKey {
    (sequence_id, _, _, _) = key
    result.has(key) == (sequence_id == id and @objections.row(key) is not none)
  }

  claim every key in result {
    (sequence_id, _, _, _) = key
    sequence_id == id and @objections.row(key) is not none
  }

  @objections.all().under(id).keys()
}

// The ids of the engineers who object to this outcome here. If there are any, it's *held*.
pub fn State.objectors(self, id: Str, place: Place, outcome: Outcome) -> List<Text> {
  claim every engineer_id: Text {
    result.has(engineer_id) == @objects(engineer_id, id, place, outcome)
  }

  keys = @objections.all().under((id, place, OutcomeKey(outcome))).keys()
  keys.map(((_, _, _, engineer_id)) => engineer_id)
}

// Whether a standing objection was made to this proposal as it now reads.
pub fn State.is_objected(self, id: Str, place: Place, proposal: Proposal) -> Bool {
  claim result == any engineer_id: Text {
    @objections.row((id, place, OutcomeKey(proposal.answer.outcome), engineer_id)) is some(it)
      and it.objected_to.has(proposal.revision)
  }

  outcome = proposal.answer.outcome
  @objectors(id, place, outcome).any(engineer_id => {
    @objections.get((id, place, OutcomeKey(outcome), engineer_id)) is some(objection)
      and objection.objected_to.has(proposal.revision)
  })
}

// Whether a proposal that this objection was made to is still open and unedited.
pub fn State.is_in_dispute(self, key: ObjectionKey) -> Bool {
  claim result == @is_in_dispute_spec(key, @objections.row(key))

  (id, place, _, _) = key
  objection = @objections.get(key) else return false
  @proposals_at(id, place).any(((_, proposal)) => objection.objected_to.has(proposal.revision))
}

pub fn State.agreements_in(self, id: Str) -> List<(AgreementKey, Agreement)> {
  claim every ((sequence_id, place), agreement) in result {
    sequence_id == id and @agreements.row((id, place)) == agreement
  }

  claim every place: Place {
    if @agreements.row((id, place)) is not none {
      any (key, _) in result { key == (id, place) }
    }
  }

  claim result.all_distinct(((key, _)) => key)

  @agreements.all().under(id).to_list()
}

pub fn State.walks_in(self, id: Str) -> List<(WalkKey, Walk)> {
  claim every ((sequence_id, walk_id), walk) in result {
    sequence_id == id and @walks.row((id, walk_id)) == walk
  }

  claim every walk_id: Text {
    if @walks.row((id, walk_id)) is not none {
      any (key, _) in result { key == (id, walk_id) }
    }
  }

  @walks.all().under(id).to_list()
}

pub fn State.has_agreements(self, id: Str) -> Bool {
  claim result == any place: Place { @agreements.row((id, place)) is not none }

  @agreements.count_under(id) > 0
}

// This goes up whenever the design is edited or an agreement is made or goes, and never comes down.
pub fn State.edit_count(self, id: Str) -> Int { @edit_counts.get(id) else 0 }

pub fn State.latest_release(self, id: Str) -> Int? {
  claim if result is some(latest) { @releases.row((id, latest)) is not none }
  claim every number: Int {
    if @releases.row((id, number)) is not none { result is some(latest) and number <= latest }
  }

  @releases.all().under(id).keys().map(((_, number)) => number).max()
}

pub fn State.next_release(self, id: Str) -> Int { (@latest_release(id) else 0) + 1 }

// The design as it stands, or none if there's no such sequence.
pub fn State.working_copy(self, id: Str) -> Snapshot? {
  claim if result is some(design) { @has_design(id, design) } else { @sequences.row(id) is none }

  Sequence { details, outline, .. } = try @sequences.get(id)
  rows = @agreements_in(id)
  var agreed = Map<Place, Settled>()
  for done, ((_, here), it) in rows {
    invariant every place: Place {
      agreed.has(place) == any ((_, earlier), _) in rows[..done] { earlier == place }
    }

    invariant every place, settled in agreed { @has_settled(id, outline, place, settled) }

    agreed[here] = Settled {
      answer: it.answer,
      author: name_of(self, it.author_id),
      engineer: name_of(self, it.engineer_id),
      at: it.at,
      as_proposed: it.as_proposed(outline, here),
    }
  }

  Snapshot { details, outline, agreed }
}
