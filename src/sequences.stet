// Starting a sequence, and listing them all.
import fields
import server/backend { Tx, User }
import ../share/design { Details, Sequence }
import ./access
import ./state { State }

pub data Summary { key id: Text, details: Details }

pub Summary is fields.Fields

export query list(user: User, db: State) -> List<Summary> {
  access.sequences(db, user).map(((id, sequence)) => Summary { id, details: sequence.details })
}

export mutation start(edit db: State, edit tx: Tx, details: Details) -> Text {
  access.permit(tx, :design)
  id = tx.new_id()
  db.sequences.insert(id, Sequence(details))
  id
}
