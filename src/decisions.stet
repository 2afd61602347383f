// A mechanical engineer's decisions: to agree, to object, to lift an objection, to dismiss, or to
// take an agreement back.
part column_press

import calls { Seen }
import server/backend { Tx }
import ../share/design { Outline, Remark }
import ../share/outcomes { Place }
import ../share/versions { ObjectionVersion, Version }
import ./access
import ./account { name_of }
import ./history
import ./requests
import ./roles
import ./roles { Role }
import ./state {
  Agreement, AgreementKey, Objection, ObjectionKey, OutcomeKey, Proposal, ProposalKey, State,
}

pub fn version_of(
  db: State,
  id: Str,
  outline: Outline,
  place: Place,
  author_id: Str,
  proposal: Proposal,
) -> Version {
  Version {
    place,
    author_id,
    revision: proposal.revision,
    meaning: outcomes.meaning(outline, place, proposal.answer.outcome),
    replaces: db.agreements.get((id, place))?.revision,
  }
}

// The proposal's revision, the wording of its state, its event and its target, and the agreed
// outcome that it would replace are all as this version has them.
pub spec fn is_current(db: State, id: Str, version: Version) -> Bool {
  db.sequences.row(id) is some(sequence)
    and db.proposals.row((id, version.place, version.author_id)) is some(proposal)
    and version.revision == proposal.revision
    and version.meaning
      == outcomes.meaning(sequence.outline, version.place, proposal.answer.outcome)
    and version.replaces == db.agreements.row((id, version.place))?.revision
}

spec fn may_decide(db: State, tx: Tx, id: Str, version: Version) -> Bool {
  tx.role == Role.engineer.rank
    and version.author_id != tx.user_id
    and db.proposals.row((id, version.place, version.author_id)) is some(proposal)
    and every engineer_id: Text {
      if db.objects(engineer_id, id, version.place, proposal.answer.outcome) {
        engineer_id == tx.user_id
      }
    }
}

// allow(mass-assignment): a Place is only a key.
export mutation agree(edit db: State, edit tx: Tx, id: Text, opened: Seen<Version>) {
  spec place_opened = opened.value.place
  spec author_opened = opened.value.author_id

  // What's agreed is the revision that the engineer opened, and it's somebody else's.
  claim if succeeds {
    db.agreements.row((id, place_opened)) is some(agreed)
      and (old db).proposals.row((id, place_opened, author_opened)) is some(proposed)
      and proposed.revision == opened.value.revision
      and agreed.answer == proposed.answer
      and author_opened != tx.user_id
  }

  // Nothing that they read has changed. A server that refused everyone would keep that, so this
  // also says that nothing else stops them.
  claim succeeds
    == (is_current(old db, id, opened.value) and may_decide(old db, old tx, id, opened.value))

  // Their own objection to it ends, unless another proposal that they objected to still stands.
  claim if succeeds {
    db.agreements.row((id, place_opened)) is some(agreed) and every key: ObjectionKey {
      is_own = key == (id, place_opened, OutcomeKey(agreed.answer.outcome), tx.user_id)
      saved = (old db).objections.row(key)
      db.objections.row(key)
        == (if is_own and not db.is_in_dispute_spec(key, saved) { none } else { saved })
    }
  }

  // The history says what was agreed, in the words of the time.
  claim if succeeds {
    db.sequences.row(id) is some(sequence)
      and db.agreements.row((id, place_opened)) is some(agreed)
      and any entry_id: Text {
        (old db).history.row((id, entry_id)) is none
          and db.history.row((id, entry_id)) is some(entry)
          and entry.deed == :agreed
          and entry.place == place_opened
          and entry.detail == agreed.answer.words(sequence.outline)
      }
  }

  outline = access.sequence_to(db, tx, :decide, id).outline
  proposal = unchanged_proposal(db, tx, id, outline, opened)
  make_agreement(edit db, edit tx, id, outline, opened.value, proposal)
  requests.note_edit(edit db, edit tx, id)
}

// allow(mass-assignment): a Place is only a key.
export mutation object(
  edit db: State,
  edit tx: Tx,
  id: Text,
  opened: Seen<Version>,
  reason: Remark,
) {
  claim succeeds
    == (is_current(old db, id, opened.value) and may_decide(old db, old tx, id, opened.value))
  claim if succeeds {
    db.proposals.row((id, opened.value.place, opened.value.author_id)) is some(proposal)
      and db.objections.row(
        (id, opened.value.place, OutcomeKey(proposal.answer.outcome), tx.user_id)
      ) is some(made)
      and made.reason == reason
      and made.objected_to.has(proposal.revision)
  }

  outline = access.sequence_to(db, tx, :decide, id).outline
  place = opened.value.place
  proposal = unchanged_proposal(db, tx, id, outline, opened)
  key: ObjectionKey = (id, place, OutcomeKey(proposal.answer.outcome), tx.user_id)
  var objected_to = db.objections.get(key)?.objected_to else []
  objected_to.push(proposal.revision)
  db.last_revision += 1
  db.objections.put(key, Objection { reason, revision: db.last_revision, objected_to })
  detail = "{proposal.answer.outcome.words(outline)}: “{reason}”"
  history.record_at(edit db, edit tx, id, outline, place, :objected, detail)
}

// This agrees nothing. The proposals that it held then wait for review as usual.
// allow(mass-assignment): a Place is only a key.
export mutation lift(
  edit db: State,
  edit tx: Tx,
  id: Text,
  shown: Seen<ObjectionVersion>,
  reason: Remark,
) {
  spec seen = shown.value
  spec lifted = (id, seen.place, OutcomeKey(seen.outcome), seen.engineer_id)
  claim succeeds
    == ((old db).sequences.row(id) is not none
      and (old db).objections.row(lifted)?.revision == seen.revision
      and tx.role == Role.engineer.rank
      and (seen.engineer_id == tx.user_id or roles.is_away((old tx).members, seen.engineer_id)))

  // The history says whose it was, and why it was lifted.
  claim if succeeds {
    any entry_id: Text {
      (old db).history.row((id, entry_id)) is none
        and db.history.row((id, entry_id)) is some(entry)
        and entry.deed == :lifted
        and entry.place == seen.place
        and entry.detail.starts_with(name_of(db, seen.engineer_id))
        and entry.detail.ends_with("“{reason}”")
    }
  }

  // Only the objection that the engineer was looking at goes.
  claim if succeeds {
    every key: ObjectionKey {
      db.objections.row(key) == (if key == lifted { none } else { (old db).objections.row(key) })
    }
  }

  outline = access.sequence_to(db, tx, :decide, id).outline
  ObjectionVersion { place, outcome, engineer_id, .. } = shown.value
  access.permit_lifting(tx, engineer_id)
  key: ObjectionKey = (id, place, OutcomeKey(outcome), engineer_id)
  objection = db.objections.get(key) else fail calls.not_found("That objection has already ended.")
  shown.check_unchanged(
    ObjectionVersion { ..shown.value, revision: objection.revision },
    message: "This objection has changed since it was shown. Read it again before you lift it.",
  )
  db.objections.remove(key)
  history.record_lift(edit db, edit tx, outline, key, ": “{reason}”")
}

// Otherwise a held proposal would stay for good once its author had left.
// allow(mass-assignment): a Place is only a key.
export mutation dismiss(edit db: State, edit tx: Tx, id: Text, opened: Seen<Version>) {
  claim if succeeds { is_current(old db, id, opened.value) }

  outline = access.sequence_to(db, tx, :decide, id).outline
  Version { place, author_id, .. } = opened.value
  proposal = access.find_proposal(db, id, place, author_id)
  opened.check_unchanged(version_of(db, id, outline, place, author_id, proposal))
  if db.objectors(id, place, proposal.answer.outcome).is_empty() {
    fail calls.invalid("Object first, so that its author knows why.")
  }

  db.proposals.remove((id, place, author_id))
  detail = proposal.answer.words(outline)
  history.record_at(edit db, edit tx, id, outline, place, :dismissed, detail)
}

// The combination is then unanswered. It doesn't go back to an earlier agreement.
// allow(mass-assignment): a Place is only a key.
export mutation take_back(
  edit db: State,
  edit tx: Tx,
  id: Text,
  place: Place,
  revision: Seen<Int>,
  reason: Remark,
) {
  // Only the agreement that the engineer was looking at goes.
  claim if succeeds {
    (old db).agreements.row((id, place))?.revision == revision.value and every key: AgreementKey {
      db.agreements.row(key)
        == (if key == (id, place) { none } else { (old db).agreements.row(key) })
    }
  }

  outline = access.sequence_to(db, tx, :decide, id).outline
  agreement =
    db.agreements.get((id, place)) else fail calls.not_found("That has already been taken back.")
  revision.check_unchanged(agreement.revision)
  db.remove_agreement((id, place))
  detail = "{agreement.answer.outcome.words(outline)}: “{reason}”"
  history.record_at(edit db, edit tx, id, outline, place, :took_back, detail)
  requests.note_edit(edit db, edit tx, id)
}

// Returns the proposal that was opened and its present version, if the caller may decide on it.
fn as_it_stands(
  db: State,
  tx: Tx,
  id: Str,
  outline: Outline,
  opened: Version,
) -> (Proposal, Version) {
  Version { place, author_id, .. } = opened
  proposal = access.proposal_to_decide(db, tx, id, place, author_id)
  (proposal, version_of(db, id, outline, place, author_id, proposal))
}

fn unchanged_proposal(
  db: State,
  tx: Tx,
  id: Str,
  outline: Outline,
  opened: Seen<Version>,
) -> Proposal {
  (proposal, current) = as_it_stands(db, tx, id, outline, opened.value)
  opened.check_unchanged(
    current,
    message: "{current.change_since(opened.value)} Read it again before you decide.",
  )
  proposal
}

fn make_agreement(
  edit db: State,
  edit tx: Tx,
  id: Str,
  outline: Outline,
  opened: Version,
  proposal: Proposal,
) {
  claim db.keeps_history_of(old db) and db.has_new_in_cell_spec(old db, id, opened.place, :agreed)

  Version { place, author_id, .. } = opened
  Proposal { answer, revision, names, .. } = proposal
  db.proposals.remove((id, place, author_id))
  db.put_agreement((id, place), Agreement {
    answer,
    revision,
    author_id,
    engineer_id: tx.user_id,
    at: tx.now,
    names,
  })

  own_objection: ObjectionKey = (id, place, OutcomeKey(answer.outcome), tx.user_id)
  if not db.is_in_dispute(own_objection) { db.objections.remove(own_objection) }
  history.record_at(edit db, edit tx, id, outline, place, :agreed, answer.words(outline))
}
