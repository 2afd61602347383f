// Proposing what an event does in a state. A person has at most one proposal for a combination, so
// `place` is enough to say which of theirs they mean.
import calls { Edit, Seen }
import server/backend { Tx }
import ../share/design { Outline }
import ../share/outcomes { Answer, Place }
import ../share/visible { can_be_seen }
import ./access
import ./history
import ./likeness { are_alike }
import ./state { Proposal, State }

// An event such as an emergency stop does the same in many states, and `also_in` has their ids.
// Each gets a proposal of its own, to be decided by itself. If one is refused, none is saved.
// allow(mass-assignment): a Place is only a key.
export mutation propose(
  edit db: State,
  edit tx: Tx,
  id: Text,
  place: Place,
  answer: Answer,
  also_in: List<Int> = [],
) {
  outline = access.sequence_to(db, tx, :design, id).outline
  for state in [place.state] + also_in {
    invariant db.keeps_proposals_of(old db)

    here = Place { state, event: place.event }
    if db.proposals.has((id, here, tx.user_id)) {
      fail calls.invalid("You already have a proposal for {here.words(outline)}. Edit that one.")
    }

    add(edit db, edit tx, id, outline, here, answer)
  }
}

// allow(mass-assignment): a Place is only a key.
export mutation revise(
  edit db: State,
  edit tx: Tx,
  id: Text,
  place: Place,
  change: Edit<Answer>,
) -> Answer {
  outline = access.sequence_to(db, tx, :design, id).outline
  saved = access.own_proposal(db, tx, id, place).answer
  answer = change.over(saved)

  // Saving the form as it looked mustn't pass for an answer to an objection, or make reviewers
  // start again.
  if are_alike(saved, answer) { return saved }

  proposal = new_revision(edit db, tx, outline, place, answer)
  db.proposals.put((id, place, tx.user_id), proposal)
  history.record_at(edit db, edit tx, id, outline, place, :revised, answer.words(outline))
  answer
}

// allow(mass-assignment): a Place is only a key.
export mutation withdraw(edit db: State, edit tx: Tx, id: Text, place: Place, revision: Seen<Int>) {
  outline = access.sequence_to(db, tx, :design, id).outline
  proposal = access.own_proposal(db, tx, id, place)
  revision.check_unchanged(proposal.revision)
  db.proposals.remove((id, place, tx.user_id))
  history.record_at(edit db, edit tx, id, outline, place, :withdrew, proposal.answer.words(outline))
}

// Adds a proposal where the caller has none.
pub fn add(edit db: State, edit tx: Tx, id: Str, outline: Outline, place: Place, answer: Answer) {
  proposal = new_revision(edit db, tx, outline, place, answer)
  db.proposals.insert((id, place, tx.user_id), proposal)
  history.record_at(edit db, edit tx, id, outline, place, :proposed, answer.words(outline))
}

fn new_revision(
  edit db: State,
  tx: Tx,
  outline: Outline,
  place: Place,
  answer: Answer,
) -> Proposal {
  claim if succeeds {
    result.names == outcomes.names(outline, place, answer.outcome)
  }

  check_answer(outline, place, answer)
  db.last_revision += 1
  names = outcomes.names(outline, place, answer.outcome)
  Proposal { answer, revision: db.last_revision, at: tx.now, names }
}

fn check_answer(outline: Outline, place: Place, answer: Answer) {
  if outcomes.meaning(outline, place, answer.outcome) is none {
    fail calls.invalid("That mentions a state or an event which has been removed.")
  }

  if answer.outcome == :goes_to(place.state) {
    fail calls.invalid("It's already in that state, so choose “Stays”.")
  }

  if answer.outcome is :cannot_happen and not can_be_seen(answer.note) {
    fail calls.invalid("Say why it can't happen, so that an engineer can check.", field: "note")
  }
}
