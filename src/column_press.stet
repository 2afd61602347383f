// The press that agrees the ticked lines of a column's list, which columns.stet reads. As a part of
// decisions it shares `agree`'s private steps, and keeps the address that open pages call.
part of decisions

pub data Refused { place: Place, reason: Text }

// What became of each ticked line.
pub data Tally { agreed: List<Place> = [], refused: List<Refused> = [] }

// Agrees each line that `agree` would, unless it has a rival that the list had yet to show, which
// is one with a revision above `newest_shown`. A line that's refused doesn't stop the others.
// allow(mass-assignment): a Place is only a key.
export mutation agree_column(
  edit db: State,
  edit tx: Tx,
  id: Text,
  event_id: Int,
  ticked: Seen<List<Version>>,
  newest_shown: Int,
) -> Tally {
  claim succeeds
    == (tx.role == Role.engineer.rank
      and (old db).sequences.row(id) is not none
      and every it in ticked.value { it.place.event == event_id }
      and ticked.value.all_distinct(it => it.place))

  // Nothing is agreed that's unticked, or outside the column, or that isn't reported.
  claim if succeeds {
    every key: AgreementKey {
      (sequence_id, place) = key
      if db.agreements.row(key) != (old db).agreements.row(key) {
        sequence_id == id and place.event == event_id and result.agreed.has(place)
      }
    }
  }

  // Each cell that's reported has been agreed as it was ticked, and is only counted once.
  claim if succeeds {
    result.agreed.all_distinct(place => place) and every place in result.agreed {
      any it in ticked.value {
        it.place == place and has_agreed(db, old db, tx.user_id, id, it)
      }
    }
  }

  // A line is agreed just when `agree` would accept it and it has no newer rival, and is otherwise
  // reported as refused.
  claim if succeeds {
    every it in ticked.value {
      is_allowed = may_agree_ticked(old db, old tx, id, it, newest_shown)
      result.agreed.has(it.place) == is_allowed
        and result.refused.any(refused => refused.place == it.place) != is_allowed
    }
  }

  outline = access.sequence_to(db, tx, :decide, id).outline
  check_ticks(event_id, ticked.value)
  var tally = Tally {}
  for done, opened in ticked.value {
    invariant differs_only_in(db, old db, id, tally.agreed)
    invariant only_agrees(db, old db, tx.user_id)
    invariant db.keeps_history_of(old db)
    invariant tally.agreed.all_distinct(place => place)
    invariant every place in tally.agreed {
      any it in ticked.value[..done] {
        it.place == place and has_agreed(db, old db, tx.user_id, id, it)
      }
    }

    invariant every refused in tally.refused {
      any it in ticked.value[..done] { it.place == refused.place }
    }

    invariant every it in ticked.value[..done] {
      is_allowed = may_agree_ticked(old db, old tx, id, it, newest_shown)
      tally.agreed.has(it.place) == is_allowed
        and tally.refused.any(refused => refused.place == it.place) != is_allowed
    }

    prove not tally.agreed.has(opened.place)
    proposal = ticked_proposal(db, tx, id, outline, opened, newest_shown) catch refusal {
      tally.refused.push(Refused { place: opened.place, reason: refusal.message })
      continue
    }

    make_agreement(edit db, edit tx, id, outline, opened, proposal)
    tally.agreed.push(opened.place)
  }

  if not tally.agreed.is_empty() { requests.note_edit(edit db, edit tx, id) }
  tally
}

spec fn may_agree_ticked(db: State, tx: Tx, id: Str, version: Version, newest_shown: Int) -> Bool {
  is_current(db, id, version) and may_decide(db, tx, id, version) and every author_id: Text {
    if db.proposals.row((id, version.place, author_id)) is some(it) { it.revision <= newest_shown }
  }
}

// The proposal that this version stands for has become its cell's agreement, and the history says
// so.
spec fn has_agreed(db: State, earlier: State, engineer_id: Str, id: Str, version: Version) -> Bool {
  db.agreements.row((id, version.place)) is some(agreed)
    and earlier.proposals.row((id, version.place, version.author_id)) is some(proposed)
    and db.proposals.row((id, version.place, version.author_id)) is none
    and agreed.answer == proposed.answer
    and agreed.revision == version.revision
    and agreed.author_id == version.author_id
    and agreed.engineer_id == engineer_id
    and db.has_new_in_cell_spec(earlier, id, version.place, :agreed)
}

// So agreeing one cell has no bearing on whether another may be agreed.
spec fn differs_only_in(db: State, earlier: State, id: Str, places: [Place]) -> Bool {
  every key: AgreementKey {
    (sequence_id, place) = key
    (sequence_id == id and places.has(place))
      or db.agreements.row(key) == earlier.agreements.row(key)
  }
    and every key: ProposalKey {
      (sequence_id, place, _) = key
      (sequence_id == id and places.has(place))
        or db.proposals.row(key) == earlier.proposals.row(key)
    }
    and every key: ObjectionKey {
      (sequence_id, place, _, _) = key
      (sequence_id == id and places.has(place))
        or db.objections.row(key) == earlier.objections.row(key)
    }
}

// A proposal has only gone by being agreed, and an objection by its engineer agreeing.
spec fn only_agrees(db: State, earlier: State, engineer_id: Str) -> Bool {
  every key: ProposalKey {
    (id, place, author_id) = key
    db.proposals.row(key) == earlier.proposals.row(key)
      or (db.proposals.row(key) is none
        and db.agreements.row((id, place)) is some(agreed)
        and agreed.author_id == author_id
        and agreed.revision == earlier.proposals.row(key)?.revision)
  }
    and every key: ObjectionKey {
      (id, place, outcome_key, objector_id) = key
      db.objections.row(key) == earlier.objections.row(key)
        or (db.objections.row(key) is none
          and objector_id == engineer_id
          and db.agreements.row((id, place))?.answer.outcome == outcome_key.outcome()
          and db.has_new_in_cell_spec(earlier, id, place, :agreed)
          and not db.is_in_dispute_spec(key, earlier.objections.row(key)))
    }
}

// A second line in a cell could replace the first, and that cell would be counted twice.
fn check_ticks(event_id: Int, ticked: [Version]) {
  claim succeeds
    == (every it in ticked { it.place.event == event_id } and ticked.all_distinct(it => it.place))

  var places = Set<Place>()
  for it in ticked {
    if it.place.event != event_id { fail calls.invalid("A ticked line isn't in this column.") }
    if not places.add(it.place) { fail calls.invalid("Only one line of a cell can be ticked.") }
  }
}

// Each refusal is shown beside its line in the press's report, so it has other words than a cell's.
fn ticked_proposal(
  db: State,
  tx: Tx,
  id: Str,
  outline: Outline,
  opened: Version,
  newest_shown: Int,
) -> Proposal {
  claim if db.sequences.row(id)?.outline == outline {
    succeeds == may_agree_ticked(db, tx, id, opened, newest_shown)
  }

  claim if succeeds {
    db.proposals.row((id, opened.place, opened.author_id)) == result
  }

  Version { place, author_id, .. } = opened
  if not db.proposals.has((id, place, author_id)) { fail calls.not_found(why_gone(db, id, opened)) }
  (proposal, current) = as_it_stands(db, tx, id, outline, opened)
  if current != opened { fail calls.invalid(current.change_since(opened)) }
  if db.has_newer(id, place, newest_shown) {
    fail calls.invalid("Another proposal there was made or edited after it was ticked.")
  }

  proposal
}

fn why_gone(db: State, id: Str, opened: Version) -> Text {
  if db.agreements.get((id, opened.place)) is some(it) and it.revision == opened.revision {
    return "It had already been agreed by {name_of(db, it.engineer_id)}."
  }

  "It has been withdrawn, or has gone in some other way. The history says how."
}
