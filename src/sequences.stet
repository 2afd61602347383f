// Starting, describing and reading sequences.
import calls { Edit }
import fields
import server/backend { Tx, User }
import ../share/design { Details, with_note }
import ../share/sheet { Proposed, Sheet }
import ./access
import ./history
import ./state { Sequence, State }

pub data Summary { key id: Text, details: Details }

pub Summary is fields.Fields

export query list(user: User, db: State) -> List<Summary> {
  access.sequences(db, user).map(((id, sequence)) => Summary { id, details: sequence.details })
}

export query sheet(user: User, db: State, id: Text) -> Sheet {
  sheet_of(db, id, access.sequence(db, user, id))
}

// The caller gets `sequence` from access.stet, and whoever may read that may read all of this.
pub fn sheet_of(db: State, id: Str, sequence: Sequence) -> Sheet {
  proposed = db.proposals_in(id)
    .map(((key, proposal)) => Proposed { place: key.1, outcome: proposal.answer.outcome })
  Sheet { id, details: sequence.details, outline: sequence.outline, proposed }
}

export mutation start(edit db: State, edit tx: Tx, details: Details) -> Text {
  access.permit(tx, :design)
  id = tx.new_id()
  db.sequences.insert(id, Sequence(details))
  history.record(edit db, edit tx, id, :started, details.name, details.machine)
  id
}

export mutation describe(edit db: State, edit tx: Tx, id: Text, change: Edit<Details>) -> Details {
  sequence = access.sequence_to(db, tx, :design, id)
  details = change.over(sequence.details)
  if details != sequence.details {
    db.sequences.put(id, Sequence { ..sequence, details })
    history.record(
      edit db,
      edit tx,
      id,
      :described,
      details.name,
      with_note(details.machine, details.purpose),
    )
  }

  details
}
