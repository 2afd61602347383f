// Listing a sequence's states and events.
import calls { Edit, Seen }
import unicode
import server/backend { Tx, User }
import ../share/design { Kind, Name, Note, Outline, Term, max_terms, with_note }
import ../share/outcomes { mentions }
import ../share/sheet { Usage }
import ../share/visible { check_name }
import ./access
import ./history
import ./likeness { name_key }
import ./requests
import ./sequences
import ./state { AgreementKey, ObjectionKey, ProposalKey, Sequence, State }

pub data Wording { name: Name, note: Note = "" }

export mutation add(edit db: State, edit tx: Tx, id: Text, kind: Kind, wording: Wording) -> Int {
  sequence = access.sequence_to(db, tx, :design, id)
  terms = sequence.outline.terms(kind)
  if terms.size >= max_terms {
    fail calls.invalid(
      "A sequence can have {max_terms} {kind.name}s. Try splitting this one in two."
    )
  }

  term = checked_term(terms, sequence.next_term_id, wording)
  db.sequences.put(id, with_added(sequence, kind, term))
  history.record(edit db, edit tx, id, :added, title(kind, term), term.note)
  requests.note_edit(edit db, edit tx, id)
  term.id
}

export mutation reword(
  user: User,
  edit db: State,
  edit tx: Tx,
  id: Text,
  term_id: Int,
  change: Edit<Wording>,
) -> Wording {
  sequence = access.sequence_to(db, tx, :design, id)
  (kind, saved) = find(sequence.outline, term_id)
  terms = sequence.outline.terms(kind)
  term = checked_term(terms, term_id, change.over(Wording { name: saved.name, note: saved.note }))
  if term != saved {
    access.permit_changing(tx, sequences.sheet_of(db, tx.members, user, id, sequence).usage(saved))
    db.sequences.put(id, with_reworded(sequence, kind, term))
    detail = with_note(term.name, term.note)
    history.record(edit db, edit tx, id, :reworded, title(kind, saved), detail)
    requests.note_edit(edit db, edit tx, id)
  }

  Wording { name: term.name, note: term.note }
}

// The order means nothing to the machine, so the history leaves this out.
export mutation move(edit db: State, edit tx: Tx, id: Text, term_id: Int, before: Int?) {
  claim identical(db.requests, (old db).requests) and db.edit_count(id) == (old db).edit_count(id)

  sequence = access.sequence_to(db, tx, :design, id)
  (kind, _) = find(sequence.outline, term_id)
  db.sequences.put(id, with_moved(sequence, kind, term_id, before))
}

export mutation set_rest(edit db: State, edit tx: Tx, id: Text, state_id: Int) {
  sequence = access.sequence_to(db, tx, :design, id)
  rest = sequence.outline.state(state_id) else fail calls.not_found("That state has been removed.")
  if rest.id == sequence.outline.rest { return }
  access.permit_changing_basis(db, tx, id, "rest state")
  outline = Outline { ..sequence.outline, rest: rest.id }
  db.sequences.put(id, Sequence { ..sequence, outline })
  history.record(edit db, edit tx, id, :made_rest, title(:state, rest))
  requests.note_edit(edit db, edit tx, id)
}

export mutation remove(user: User, edit db: State, edit tx: Tx, id: Text, seen: Seen<Usage>) {
  // Just the agreements that mention it go, and the history says so for each.
  claim if succeeds {
    records_removals(db, old db) and every key: AgreementKey {
      (sequence_id, place) = key
      saved = (old db).agreements.row(key)
      goes = sequence_id == id
        and saved is some(it)
        and mentions(place, it.answer.outcome, seen.value.term.id)
      db.agreements.row(key) == (if goes { none } else { saved })
    }
  }

  sequence = access.sequence_to(db, tx, :design, id)
  (kind, term) = find(sequence.outline, seen.value.term.id)
  usage = sequences.sheet_of(db, tx.members, user, id, sequence).usage(term)
  access.permit_changing(tx, usage)
  seen.check_unchanged(usage)
  if term.id == sequence.outline.rest {
    fail calls.invalid("This is the rest state. Choose another before you remove it.")
  }

  db.sequences.put(id, without(sequence, kind, term))
  remove_proposals(edit db, edit tx, id, sequence.outline, term)

  // These tests let the prover see that only an engineer removes an objection or an agreement.
  if usage.objections > 0 {
    remove_objections(edit db, edit tx, id, sequence.outline, term)
  }

  if usage.agreements > 0 {
    remove_agreements(edit db, edit tx, id, sequence.outline, term)
  }

  // Nothing that's left mentions the term, so all of it still fits the outline.
  prove every key: ObjectionKey {
    (sequence_id, place, outcome_key, _) = key
    if sequence_id == id and db.objections.row(key) is not none {
      not mentions(place, outcome_key.outcome(), term.id)
    }
  }

  prove if (old db).is_valid() { db.is_valid() }
  prove records_removals(db, old db)
  history.record(edit db, edit tx, id, :removed, title(kind, term))
  requests.note_edit(edit db, edit tx, id)
}

fn with_added(sequence: Sequence, kind: Kind, term: Term) -> Sequence {
  claim result.outline.differs_only_at(sequence.outline, term.id)

  outline = sequence.outline.with_terms(kind, sequence.outline.terms(kind) + [term])
  Sequence { ..sequence, outline, next_term_id: term.id + 1 }
}

fn with_reworded(sequence: Sequence, kind: Kind, term: Term) -> Sequence {
  claim result.outline.differs_only_at(sequence.outline, term.id)
  claim if sequence.has_own_ids_spec() { result.has_own_ids_spec() }
  claim every id: Int {
    result.outline.has_state(id) == sequence.outline.has_state(id)
      and result.outline.has_event(id) == sequence.outline.has_event(id)
  }

  terms = sequence.outline.terms(kind).map(other => if other.id == term.id { term } else { other })
  sequence.with_terms(kind, terms)
}

fn with_moved(sequence: Sequence, kind: Kind, term_id: Int, before: Int?) -> Sequence {
  claim if sequence.has_own_ids_spec() {
    result.has_own_ids_spec() and every id: Int {
      result.outline.state(id) == sequence.outline.state(id)
        and result.outline.event(id) == sequence.outline.event(id)
    }
  }

  sequence.with_terms(kind, design.moved(sequence.outline.terms(kind), term_id, before))
}

fn without(sequence: Sequence, kind: Kind, term: Term) -> Sequence {
  // Since ids are distinct, nothing in the other list can be taken for the term that has gone.
  claim if sequence.has_own_ids_spec() and sequence.outline.terms(kind).has(term) {
    result.has_own_ids_spec()
      and result.outline.state(term.id) is none
      and result.outline.event(term.id) is none
  }

  claim result.outline.differs_only_at(sequence.outline, term.id)

  sequence.with_terms(kind, sequence.outline.terms(kind).filter(other => other.id != term.id))
}

// Each combination's history says what it lost, since the term may only have been the target.
fn remove_proposals(edit db: State, edit tx: Tx, id: Str, outline: Outline, term: Term) {
  claim every key: ProposalKey {
    (sequence_id, place, _) = key
    saved = (old db).proposals.row(key)
    goes = sequence_id == id and saved is some(it) and mentions(place, it.answer.outcome, term.id)
    db.proposals.row(key) == (if goes { none } else { saved })
  }

  claim records_removals(db, old db)

  rows = db.proposals_in(id)
  for done, (key, proposal) in rows {
    invariant records_removals(db, old db)
    invariant every other: ProposalKey {
      (_, other_place, _) = other
      goes = any (listed, it) in rows[..done] {
        listed == other and mentions(other_place, it.answer.outcome, term.id)
      }

      db.proposals.row(other) == (if goes { none } else { (old db).proposals.row(other) })
    }

    (_, place, _) = key
    if not mentions(place, proposal.answer.outcome, term.id) { continue }
    db.proposals.remove(key)
    detail = "{proposal.answer.outcome.words(outline)}, since “{term.name}” was removed"
    history.record_at(edit db, edit tx, id, outline, place, :withdrew, detail)
  }
}

fn remove_objections(edit db: State, edit tx: Tx, id: Str, outline: Outline, term: Term) {
  claim every key: ObjectionKey {
    (sequence_id, place, outcome_key, _) = key
    goes = sequence_id == id and mentions(place, outcome_key.outcome(), term.id)
    db.objections.row(key) == (if goes { none } else { (old db).objections.row(key) })
  }

  claim records_removals(db, old db)

  keys = db.objections_in(id)
  for done, key in keys {
    invariant records_removals(db, old db)
    invariant every other: ObjectionKey {
      (_, other_place, other_outcome, _) = other
      goes = keys[..done].has(other) and mentions(other_place, other_outcome.outcome(), term.id)
      db.objections.row(other) == (if goes { none } else { (old db).objections.row(other) })
    }

    (_, place, outcome_key, _) = key
    if not mentions(place, outcome_key.outcome(), term.id) { continue }
    db.objections.remove(key)
    history.record_lift(edit db, edit tx, outline, key, ", since “{term.name}” was removed")
  }
}

fn remove_agreements(edit db: State, edit tx: Tx, id: Str, outline: Outline, term: Term) {
  claim every key: AgreementKey {
    (sequence_id, place) = key
    saved = (old db).agreements.row(key)
    goes = sequence_id == id and saved is some(it) and mentions(place, it.answer.outcome, term.id)
    db.agreements.row(key) == (if goes { none } else { saved })
  }

  claim records_removals(db, old db)

  rows = db.agreements_in(id)
  for done, (key, agreement) in rows {
    invariant records_removals(db, old db)
    invariant every other: AgreementKey {
      (_, other_place) = other
      goes = any (listed, it) in rows[..done] {
        listed == other and mentions(other_place, it.answer.outcome, term.id)
      }

      db.agreements.row(other) == (if goes { none } else { (old db).agreements.row(other) })
    }

    (_, place) = key
    if not mentions(place, agreement.answer.outcome, term.id) { continue }
    db.remove_agreement(key)
    detail = "{agreement.answer.outcome.words(outline)}, since “{term.name}” was removed"
    history.record_at(edit db, edit tx, id, outline, place, :took_back, detail)
  }
}

// The history has only grown, and has an entry for each agreement that has gone.
spec fn records_removals(db: State, earlier: State) -> Bool {
  db.keeps_history_of(earlier) and every key: AgreementKey {
    (id, place) = key
    if earlier.agreements.row(key) is not none and db.agreements.row(key) is none {
      db.has_new_in_cell_spec(earlier, id, place, :took_back)
    }
  }
}

fn find(outline: Outline, term_id: Int) -> (Kind, Term) {
  if outline.state(term_id) is some(term) { return (:state, term) }
  if outline.event(term_id) is some(term) { return (:event, term) }
  fail calls.not_found("That state or event has been removed.")
}

// Refuses a name that another of `terms` has, since nobody could tell the two apart.
fn checked_term(terms: [Term], id: Int, wording: Wording) -> Term {
  claim if succeeds { result.id == id }

  name = unicode.trim(wording.name)
  check_name(name)
  key = name_key(name)
  if terms.any(other => other.id != id and name_key(other.name) == key) {
    fail calls.invalid("“{name}” is already in this list.", field: "name")
  }

  Term { id, name: Name(name), note: wording.note }
}

fn title(kind: Kind, term: Term) -> Text { "{kind.title} “{term.name}”" }
