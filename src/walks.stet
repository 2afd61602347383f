// Saved walks. Each remembers where it ended, so the page can say if a later agreement changes
// that.
import calls
import server/backend { Tx, User }
import ../share/design { Name }
import ../share/traces { Trace }
import ../share/visible { check_name }
import ./access
import ./history
import ./sequences
import ./state { State, Walk }

const max_steps = 200

// `ending` is where the person saw it end.
export mutation save(
  user: User,
  edit db: State,
  edit tx: Tx,
  id: Text,
  start: Int,
  events: List<Int>,
  ending: Int,
  name: Name,
) {
  // A walk is only saved if the saved agreements lead to its ending.
  claim if succeeds {
    (old db).sequences.row(id) is some(saved)
      and sequences.sheet_of(old db, (old tx).members, user, id, saved)
          .behavior()
          .ends_at(start, events)
        == ending
  }

  claim if succeeds {
    any walk_id: Text {
      (old db).walks.row((id, walk_id)) is none
        and db.walks.row((id, walk_id)) == Walk { name, start, events, ending }
    }
  }

  sequence = access.sequence_to(db, tx, :design, id)
  check_name(name)
  if events.is_empty() or events.size > max_steps {
    fail calls.invalid("A saved walk has from 1 to {max_steps} steps.")
  }

  if Trace(sequences.sheet_of(db, tx.members, user, id, sequence).behavior(), start, events)
        .ending()
      != ending {
    fail calls.invalid("The agreed behavior has just changed, and this walk no longer ends there.")
  }

  db.walks.insert((id, tx.new_id()), Walk { name, start, events, ending })
  history.record(edit db, edit tx, id, :added, "Walk “{name}”", sequence.outline.names_of(events))
}

export mutation remove(edit db: State, edit tx: Tx, id: Text, walk_id: Text) {
  outline = access.sequence_to(db, tx, :design, id).outline
  walk = db.walks.get((id, walk_id)) else return
  db.walks.remove((id, walk_id))
  history.record(
    edit db,
    edit tx,
    id,
    :removed,
    "Walk “{walk.name}”",
    outline.names_of(walk.events),
  )
}
