// Reading the saved rows. Each claim says exactly what its query finds.
part of state

pub fn State.proposals_in(self, id: Str) -> List<(ProposalKey, Proposal)> {
  claim every (key, proposal) in result { key.0 == id and @proposals.row(key) == proposal }
  claim every key: ProposalKey {
    if key.0 == id and @proposals.row(key) is not none {
      any row in result { row.0 == key }
    }
  }

  @proposals.all().under(id).to_list()
}

pub fn State.proposals_at(self, id: Str, place: Place) -> List<(ProposalKey, Proposal)> {
  claim every (key, proposal) in result {
    key.0 == id and key.1 == place and @proposals.row(key) == proposal
  }

  claim every key: ProposalKey {
    if key.0 == id and key.1 == place and @proposals.row(key) is not none {
      any row in result { row.0 == key }
    }
  }

  @proposals.all().under((id, place)).to_list()
}

// Whether a proposal here was made or edited after the one with this revision.
pub fn State.has_newer(self, id: Str, place: Place, revision: Int) -> Bool {
  claim result == any author_id: Text {
    @proposals.row((id, place, author_id)) is some(it) and it.revision > revision
  }

  @proposals_at(id, place).any(((_, it)) => it.revision > revision)
}

// Whether this proposal was already open when its cell's present outcome was agreed, and hasn't
// been edited since. The history's order says so exactly, where two times may be equal or out of
// order.
pub fn State.is_passed_over(self, key: ProposalKey) -> Bool {
  claim result == @was_agreed_since(key)

  if not @agreements.has((key.0, key.1)) { return false }
  agreed = @history.all_with_key(it => it.agreed, (key.0, key.1)).keys()
  written = @history.all_with_key(it => it.written, key).keys()
  prove every at: (Text, Text) { agreed.has(at) == @records_agreeing(at, key.0, key.1) }
  prove every at: (Text, Text) { written.has(at) == @records_writing(at, key) }
  agreed.map(it => copy it.1).max() is some(latest) and written.all(it => it.1 < latest)
}

pub fn State.objections_in(self, id: Str) -> List<ObjectionKey> {
  claim every key: ObjectionKey {
    result.has(key) == (key.0 == id and @objections.row(key) is not none)
  }

  claim every key in result { key.0 == id and @objections.row(key) is not none }

  @objections.all().under(id).keys()
}

// The ids of the engineers who object to this outcome here. If there are any, it's *held*.
pub fn State.objectors(self, id: Str, place: Place, outcome: Outcome) -> List<Text> {
  claim every engineer_id: Text {
    result.has(engineer_id) == @objects(engineer_id, id, place, outcome)
  }

  @objections.all().under((id, place, OutcomeKey(outcome))).keys().map(key => key.3)
}

// Whether a standing objection was made to this proposal as it now reads.
pub fn State.is_objected(self, id: Str, place: Place, proposal: Proposal) -> Bool {
  claim result == any engineer_id: Text {
    @objections.row((id, place, OutcomeKey(proposal.answer.outcome), engineer_id)) is some(it)
      and it.objected_to.has(proposal.revision)
  }

  outcome = proposal.answer.outcome
  @objectors(id, place, outcome).any(engineer_id => {
    @objections.get((id, place, OutcomeKey(outcome), engineer_id)) is some(objection)
      and objection.objected_to.has(proposal.revision)
  })
}

// Whether a proposal that this objection was made to is still open and unedited.
pub fn State.is_in_dispute(self, key: ObjectionKey) -> Bool {
  claim result == @has_open(key, @objections.row(key))

  objection = @objections.get(key) else return false
  @proposals_at(key.0, key.1).any(((_, proposal)) => objection.objected_to.has(proposal.revision))
}

pub fn State.agreements_in(self, id: Str) -> List<(AgreementKey, Agreement)> {
  claim every (key, agreement) in result { key.0 == id and @agreements.row(key) == agreement }
  claim every key: AgreementKey {
    if key.0 == id and @agreements.row(key) is not none {
      any row in result { row.0 == key }
    }
  }

  claim result.all_distinct(row => row.0)

  @agreements.all().under(id).to_list()
}

pub fn State.walks_in(self, id: Str) -> List<((Text, Text), Walk)> {
  claim every (key, walk) in result { key.0 == id and @walks.row(key) == walk }
  claim every key: (Text, Text) {
    if key.0 == id and @walks.row(key) is not none {
      any row in result { row.0 == key }
    }
  }

  @walks.all().under(id).to_list()
}

pub fn State.has_agreements(self, id: Str) -> Bool {
  claim result == any place: Place { @agreements.row((id, place)) is not none }

  @agreements.count_under(id) > 0
}

// This goes up whenever the design is edited or an agreement is made or goes, and never comes down.
pub fn State.edit_count(self, id: Str) -> Int { @edit_counts.get(id) else 0 }

pub fn State.latest_release(self, id: Str) -> Int? {
  claim if result is some(latest) { @releases.row((id, latest)) is not none }
  claim every number: Int {
    if @releases.row((id, number)) is not none { result is some(latest) and number <= latest }
  }

  @releases.all().under(id).keys().map(key => key.1).max()
}

pub fn State.next_release(self, id: Str) -> Int { (@latest_release(id) else 0) + 1 }

// The design as it stands, or none if there's no such sequence.
pub fn State.working_copy(self, id: Str) -> Snapshot? {
  claim if result is some(design) { @has_design(id, design) } else { @sequences.row(id) is none }

  Sequence { details, outline, .. } = try @sequences.get(id)
  rows = @agreements_in(id)
  var agreed = Map<Place, Settled>()
  for done, (key, it) in rows {
    invariant every place: Place {
      agreed.has(place) == any row in rows[..done] { row.0.1 == place }
    }

    invariant every place, settled in agreed { @has_settled(id, outline, place, settled) }

    agreed[key.1] = Settled {
      answer: it.answer,
      author: name_of(self, it.author_id),
      engineer: name_of(self, it.engineer_id),
      at: it.at,
      as_proposed: it.as_proposed(outline, key.1),
    }
  }

  Snapshot { details, outline, agreed }
}
