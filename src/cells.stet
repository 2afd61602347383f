// One cell of the grid in full, as a reviewer opens it, and the comments on it.
import calls
import server/backend { Request, Tx, User }
import server/members { Members }
import server/saved_state { Store }
import ../share/design { Outline, Remark, Term }
import ../share/outcomes { Answer, Place }
import ../share/versions { ObjectionVersion, Version }
import ./access
import ./account { name_of }
import ./decisions
import ./history
import ./history { Line }
import ./state { database, Objection, ObjectionKey, OutcomeKey, Proposal, State }

pub data ShownAgreement {
  answer: Answer,
  revision: Int,
  author: Text,
  engineer: Text,
  at: Moment,
  as_proposed: Text?,
}

// `refusal` says why the person who is looking can't lift it, and is none if they can.
pub data ShownObjection { version: ObjectionVersion, engineer: Text, reason: Text, refusal: Text? }

// `refusal` says why the person who is looking can't agree or object, and is none if they can.
pub data ShownProposal {
  version: Version,
  answer: Answer,
  author: Text,
  at: Moment,
  is_held: Bool,
  is_objected: Bool,
  is_mine: Bool,
  refusal: Text?,
}

// The outline comes with it, so that the names on show are the ones in each proposal's version.
pub data Cell {
  place: Place,
  outline: Outline,
  state: Term,
  event: Term,
  agreement: ShownAgreement?,
  proposals: List<ShownProposal>,
  objections: List<ShownObjection>,
  history: List<Line>,  // its latest lines
  history_size: Int,
  also_blank: List<Term>,  // the other states in which this event has no outcome or proposal
}

// allow(mass-assignment): a Place is only a key.
export query open(user: User, request: Request, id: Text, place: Place) -> Cell {
  // So the `db` in the next claim is what the store has saved.
  claim before find_cell(db, accounts, asker, _, _) {
    identical(asker, user)
      and (last Store<State>.state returned saved and identical(saved.value, db))
      and (last Store<State>.members returned people and identical(people.value, accounts))
  }

  claim if succeeds {
    any find_cell(db, _, _, _, _) returned _ {
      shows_agreement(result, db, id, place)
        and shows_proposals(result, db, id, place)
        and shows_objections(result, db, id, place)
    }
  }

  // However much has been said about it, a cell can still be opened.
  claim if succeeds { result.history.size <= 200 }

  accounts = database.members()
  database.read(request, db => find_cell(db, accounts, user, id, place))
}

fn find_cell(db: State, accounts: Members, user: User, id: Str, place: Place) -> Cell {
  claim if succeeds { shows_agreement(result, db, id, place) }
  claim if succeeds { shows_proposals(result, db, id, place) }
  claim if succeeds { shows_objections(result, db, id, place) }
  claim if succeeds { result.history.size <= 200 }

  outline = access.sequence(db, user, id).outline
  (state, event) = terms_at(outline, place)
  agreement = db.agreements.get((id, place)).map(agreed => ShownAgreement {
    answer: agreed.answer,
    revision: agreed.revision,
    author: name_of(db, agreed.author_id),
    engineer: name_of(db, agreed.engineer_id),
    at: agreed.at,
    as_proposed: agreed.as_proposed(outline, place),
  })

  proposals = db.proposals_at(id, place).map(
    (((_, _, author_id), proposal)) => shown(db, user, id, outline, place, author_id, proposal)
  )
  objections = db.objections.all()
    .under((id, place))
    .to_list()
    .map(((key, objection)) => shown_objection(db, accounts, user, key, objection))
  Cell {
    place,
    outline,
    state,
    event,
    agreement,
    proposals,
    objections,
    history: history.lines_at(db, id, place),
    history_size: history.count_at(db, id, place),
    also_blank: outline.states.filter(
      other => other.id != state.id and is_blank(db, id, Place { ..place, state: other.id })
    ),
  }
}

// allow(mass-assignment): a Place is only a key.
export mutation comment(edit db: State, edit tx: Tx, id: Text, place: Place, text: Remark) {
  outline = access.sequence_to(db, tx, :comment, id).outline
  _ = terms_at(outline, place)
  history.record_at(edit db, edit tx, id, outline, place, :commented, text)
}

fn is_blank(db: State, id: Str, place: Place) -> Bool {
  not db.agreements.has((id, place)) and db.proposals.count_under((id, place)) == 0
}

fn terms_at(outline: Outline, place: Place) -> (Term, Term) {
  state = outline.state(place.state) else fail calls.not_found("That state has been removed.")
  event = outline.event(place.event) else fail calls.not_found("That event has been removed.")
  (state, event)
}

pub fn shown(
  db: State,
  user: User,
  id: Str,
  outline: Outline,
  place: Place,
  author_id: Str,
  proposal: Proposal,
) -> ShownProposal {
  claim result.answer == proposal.answer
  claim result.version.place == place and result.version.author_id == author_id
  claim if db.sequences.row(id)?.outline == outline
      and db.proposals.row((id, place, author_id)) == proposal {
    decisions.is_current(db, id, result.version)
  }

  objectors = db.objectors(id, place, proposal.answer.outcome)
  ShownProposal {
    version: decisions.version_of(db, id, outline, place, author_id, proposal),
    answer: proposal.answer,
    author: name_of(db, author_id),
    at: proposal.at,
    is_held: not objectors.is_empty(),
    is_objected: db.is_objected(id, place, proposal),
    is_mine: author_id == user.id,
    refusal: access.decision_refusal(user.id, user.role, author_id, objectors)
      .map(reason => Text(reason)),
  }
}

fn shown_objection(
  db: State,
  accounts: Members,
  user: User,
  key: ObjectionKey,
  objection: Objection,
) -> ShownObjection {
  claim shows_objection(result, key, objection)

  (_, place, outcome_key, engineer_id) = key
  ShownObjection {
    version: ObjectionVersion {
      place,
      outcome: outcome_key.outcome(),
      engineer_id,
      revision: objection.revision,
    },
    engineer: name_of(db, engineer_id),
    reason: objection.reason,
    refusal: access.lift_refusal(accounts, user.id, user.role, engineer_id)
      .map(reason => Text(reason)),
  }
}

spec fn shows_agreement(cell: Cell, db: State, id: Str, place: Place) -> Bool {
  saved = db.agreements.row((id, place))
  cell.place == place
    and cell.outline == db.sequences.row(id)?.outline
    and cell.state == cell.outline.state(place.state)
    and cell.event == cell.outline.event(place.event)
    and cell.agreement?.answer == saved?.answer
    and cell.agreement?.as_proposed == saved?.as_proposed(cell.outline, place)
    and cell.agreement?.revision == saved?.revision
}

// What an engineer reads is what the versions that they'll send back stand for.
spec fn shows_proposals(cell: Cell, db: State, id: Str, place: Place) -> Bool {
  every it in cell.proposals {
    it.version.place == place
      and decisions.is_current(db, id, it.version)
      and it.answer == db.proposals.row((id, place, it.version.author_id))?.answer
  }
}

// Each standing objection is there, whether or not anything is proposed.
spec fn shows_objections(cell: Cell, db: State, id: Str, place: Place) -> Bool {
  every outcome: OutcomeKey, engineer_id: Text {
    key: ObjectionKey = (id, place, outcome, engineer_id)
    if db.objections.row(key) is some(saved) {
      any it in cell.objections { shows_objection(it, key, saved) }
    }
  }
}

spec fn shows_objection(it: ShownObjection, key: ObjectionKey, saved: Objection) -> Bool {
  (_, place, outcome_key, engineer_id) = key
  it.version.place == place
    and it.version.outcome == outcome_key.outcome()
    and it.version.engineer_id == engineer_id
    and it.version.revision == saved.revision
    and it.reason == saved.reason
}
