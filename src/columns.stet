// The proposals for one event in every state, which an engineer can agree to in one go.
import calls
import fields
import server/backend { User }
import ../share/design { Outline, Term }
import ../share/outcomes { Answer, Place }
import ./access
import ./cells
import ./cells { ShownProposal }
import ./decisions
import ./state { State }

// `replaces` is what's agreed in its cell, and `rivals` counts the other proposals there.
pub data ColumnLine { state: Term, proposal: ShownProposal, replaces: Answer?, rivals: Int }

pub ColumnLine is fields.Fields

// The outline comes with it, so that the names on show are the ones in each proposal's version.
pub data Column { outline: Outline, event: Term, lines: List<ColumnLine> }

export query open(user: User, db: State, id: Text, event_id: Int) -> Column {
  outline = access.sequence(db, user, id).outline
  event = outline.event(event_id) else fail calls.not_found("That event has been removed.")
  lines = outline.states.flat_map(state => lines_at(db, user, id, outline, state, event_id))
  Column { outline, event, lines }
}

fn lines_at(
  db: State,
  user: User,
  id: Str,
  outline: Outline,
  state: Term,
  event_id: Int,
) -> List<ColumnLine> {
  place = Place { state: state.id, event: event_id }
  rows = db.proposals_at(id, place)
  rows.map(((key, proposal)) => ColumnLine {
    state,
    proposal: cells.shown(db, user, outline, key, proposal),
    replaces: db.agreements.get((id, place))?.answer,
    rivals: rows.size - 1,
  })
}
