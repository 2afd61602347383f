// Starting, describing and reading sequences.
import calls { Edit }
import fields
import server/backend { Request, Tx, User }
import server/members { Members }
import server/saved_state { Store }
import ../share/design { Details, with_note }
import ../share/outcomes { Place }
import ../share/sheet { Agreed, Objected, Proposed, SavedWalk, Sheet }
import ../share/visible { check_name }
import ./access
import ./history
import ./releases
import ./releases { ReleaseStatus }
import ./requests
import ./state { database, OutcomeKey, Sequence, State }

// `to_review` and `objections` count the proposals that are waiting for the person who asked.
pub data Summary {
  key id: Text,
  details: Details,
  is_archived: Bool,
  combinations: Int,
  agreed: Int,
  unreachable: Int,
  no_way_back: Int,
  to_review: Int,
  objections: Int,
  release: ReleaseStatus,
}

pub Summary is fields.Fields

// Who a held proposal waits for depends on its objector's account, and a query that takes `db`
// can't read those. So a claim here has no `db` to speak of. The first shows that the `db` in the
// second is what the store has saved.
export query list(user: User, request: Request) -> List<Summary> {
  claim before summaries(db, accounts, asker) {
    identical(asker, user)
      and (last Store<State>.state returned saved and identical(saved.value, db))
      and (last Store<State>.members returned people and identical(people.value, accounts))
  }

  claim if succeeds {
    any summaries(db, accounts, _) returned _ { are_summaries_of(result, db, accounts, user) }
  }

  accounts = database.members()
  database.read(request, db => summaries(db, accounts, user))
}

fn summaries(db: State, accounts: Members, user: User) -> List<Summary> {
  claim succeeds and are_summaries_of(result, db, accounts, user)

  access.sequences(db, user).map(((id, sequence)) => {
    summary_of(sheet_of(db, accounts, user, id, sequence), releases.status(db, user, id))
  })
}

spec fn are_summaries_of(listed: [Summary], db: State, accounts: Members, user: User) -> Bool {
  listed.size == db.sequences.entries().size and every i, (id, sequence) in db.sequences.entries() {
    listed[i]
      == summary_of(sheet_of(db, accounts, user, id, sequence), releases.status(db, user, id))
  }
}

fn summary_of(shown: Sheet, release: ReleaseStatus) -> Summary {
  claim result.id == shown.id and result.agreed == shown.agreed.size and result.release == release
  claim result.combinations == outcomes.places(shown.outline).size
  claim result.unreachable == shown.findings().unreachable.size
  claim result.no_way_back == shown.findings().no_way_back.size

  found = shown.findings()
  Summary {
    id: shown.id,
    details: shown.details,
    is_archived: shown.is_archived,
    combinations: shown.outline.states.size * shown.outline.events.size,
    agreed: shown.agreed.size,
    unreachable: found.unreachable.size,
    no_way_back: found.no_way_back.size,
    to_review: shown.proposed.count(it => it.awaits_me),
    objections: shown.proposed.count(it => it.is_mine and it.is_objected),
    release,
  }
}

export query sheet(user: User, request: Request, id: Text) -> Sheet {
  claim before find_sheet(db, accounts, asker, asked) {
    identical(asker, user)
      and asked == id
      and (last Store<State>.state returned saved and identical(saved.value, db))
      and (last Store<State>.members returned people and identical(people.value, accounts))
  }

  claim if succeeds {
    any find_sheet(db, _, _, _) returned _ { is_sheet_of(result, db, id) }
  }

  // So the findings, the routes and the drawing begin from what's saved.
  claim if succeeds and result.behavior() returns behavior {
    any find_sheet(db, _, _, _) returned _ { db.has_behavior(id, behavior) }
  }

  accounts = database.members()
  database.read(request, db => find_sheet(db, accounts, user, id))
}

fn find_sheet(db: State, accounts: Members, user: User, id: Str) -> Sheet {
  // This can't be claimed of the query, since a busy store may turn any read away.
  claim succeeds == (db.sequences.row(id) is not none)
  claim if succeeds { is_sheet_of(result, db, id) }
  claim if succeeds { db.has_behavior(id, result.behavior()) }

  sheet_of(db, accounts, user, id, access.sequence(db, user, id))
}

// The caller gets `sequence` from access.stet, and whoever may read that may read all of this.
pub fn sheet_of(db: State, accounts: Members, user: User, id: Str, sequence: Sequence) -> Sheet {
  claim result.id == id and result.outline == sequence.outline
  claim has_agreements_of(result, db, id)
  claim every place: Place, outcome_key: OutcomeKey, engineer_id: Text {
    if db.objections.row((id, place, outcome_key, engineer_id)) is not none {
      result.objected.has(Objected { place, outcome: outcome_key.outcome() })
    }
  }

  agreed = db.agreements_in(id)
    .map((((_, place), agreement)) => Agreed { place, answer: agreement.answer })
  proposed = db.proposals_in(id).map(((key, proposal)) => {
    (_, place, author_id) = key
    objectors = db.objectors(id, place, proposal.answer.outcome)
    is_objected = db.is_objected(id, place, proposal)
    Proposed {
      place,
      outcome: proposal.answer.outcome,
      is_objected,
      is_mine: author_id == user.id,
      awaits_me: not is_objected and access.is_reviewer(accounts, user, author_id, objectors),
    }
  })

  objected = db.objections_in(id)
    .map(((_, place, outcome_key, _)) => Objected { place, outcome: outcome_key.outcome() })
  walks = db.walks_in(id).map((((_, walk_id), walk)) => {
    SavedWalk {
      id: walk_id,
      name: walk.name,
      start: walk.start,
      events: walk.events,
      ending: walk.ending,
    }
  })

  Sequence { details, is_archived, outline, .. } = sequence
  Sheet { id, details, is_archived, outline, agreed, proposed, objected, walks }
}

spec fn is_sheet_of(shown: Sheet, db: State, id: Str) -> Bool {
  db.sequences.row(id)?.outline == shown.outline
    and has_agreements_of(shown, db, id)
    and if db.is_valid() { shown.outline.has_distinct_ids() }
}

// The sheet has each of the sequence's saved agreements once, and nothing else.
spec fn has_agreements_of(shown: Sheet, db: State, id: Str) -> Bool {
  shown.agreed.all_distinct(agreed => agreed.place)
    and every agreed in shown.agreed {
      db.agreements.row((id, agreed.place))?.answer == agreed.answer
    }
    and every place: Place {
      if db.agreements.row((id, place)) is some(saved) {
        shown.agreed.has(Agreed { place, answer: saved.answer })
      }
    }
}

export mutation start(edit db: State, edit tx: Tx, details: Details) -> Text {
  access.permit(tx, :design)
  check_name(details.name)
  check_name(details.machine, field: "machine")
  id = tx.new_id()
  db.sequences.insert(id, Sequence(details))
  history.record(edit db, edit tx, id, :started, details.name, details.machine)
  id
}

export mutation describe(edit db: State, edit tx: Tx, id: Text, change: Edit<Details>) -> Details {
  sequence = access.sequence_to(db, tx, :design, id)
  details = change.over(sequence.details)

  // One that an earlier version saved may stay, since this person may not be allowed to change it.
  if details.name != sequence.details.name { check_name(details.name) }
  if details.machine != sequence.details.machine {
    check_name(details.machine, field: "machine")
    access.permit_changing_basis(db, tx, id, "machine")
  }

  if details != sequence.details {
    db.sequences.put(id, Sequence { ..sequence, details })
    history.record(
      edit db,
      edit tx,
      id,
      :described,
      details.name,
      with_note(details.machine, details.purpose),
    )
    requests.note_edit(edit db, edit tx, id)
  }

  details
}

// Nothing is ever deleted. Archiving only takes a sequence off the first screen.
export mutation set_archived(edit db: State, edit tx: Tx, id: Text, is_archived: Bool) {
  sequence = access.sequence_to(db, tx, :design, id)
  if sequence.is_archived == is_archived { return }
  db.sequences.put(id, Sequence { ..sequence, is_archived })
  history.record(
    edit db,
    edit tx,
    id,
    if is_archived { :archived } else { :restored },
    sequence.details.name,
  )
}
