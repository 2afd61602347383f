// The proposals for one event in every state, which an engineer can agree to in one go. That press
// is in column_press.stet.
import calls
import fields
import server/backend { User }
import ../share/design { Outline, Term }
import ../share/outcomes { Answer, Place }
import ./access
import ./cells
import ./cells { ShownProposal }
import ./decisions
import ./state { State }

// `replaces` is what's agreed in its cell, and `rivals` counts the other proposals there. `newest`
// is the highest revision in the cell, which any proposal that's made or edited later will pass.
pub data ColumnLine {
  state: Term,
  proposal: ShownProposal,
  replaces: Answer?,
  rivals: Int,
  newest: Int,
  is_passed_over: Bool,
}

pub ColumnLine is fields.Fields

// The outline comes with it, so that the names on show are the ones in each proposal's version.
pub data Column { outline: Outline, event: Term, lines: List<ColumnLine> }

export query open(user: User, db: State, id: Text, event_id: Int) -> Column {
  claim succeeds
    == (db.sequences.row(id) is some(sequence) and sequence.outline.has_event(event_id))
  claim if succeeds { result.outline == db.sequences.row(id)?.outline }
  claim if succeeds {
    every line in result.lines { shows_line(line, db, id, event_id) }
  }

  // No proposal in the column is left out.
  claim if succeeds {
    every state_id: Int, author_id: Text {
      place = Place { state: state_id, event: event_id }
      if result.outline.has_state(state_id)
          and db.proposals.row((id, place, author_id)) is not none {
        any line in result.lines {
          line.proposal.version.place == place and line.proposal.version.author_id == author_id
        }
      }
    }
  }

  outline = access.sequence(db, user, id).outline
  event = outline.event(event_id) else fail calls.not_found("That event has been removed.")
  lines = outline.states.flat_map(state => lines_at(db, user, id, outline, state, event_id))
  Column { outline, event, lines }
}

fn lines_at(
  db: State,
  user: User,
  id: Str,
  outline: Outline,
  state: Term,
  event_id: Int,
) -> List<ColumnLine> {
  place = Place { state: state.id, event: event_id }
  rows = db.proposals_at(id, place)
  newest = rows.map(((_, proposal)) => proposal.revision).max() else return []
  rows.map((((_, _, author_id), proposal)) => ColumnLine {
    state,
    proposal: cells.shown(db, user, id, outline, place, author_id, proposal),
    replaces: db.agreements.get((id, place))?.answer,
    rivals: rows.size - 1,
    newest,
    is_passed_over: db.is_passed_over((id, place, author_id)),
  })
}

// What an engineer reads in a line is what the version that they'll send back stands for.
spec fn shows_line(line: ColumnLine, db: State, id: Str, event_id: Int) -> Bool {
  version = line.proposal.version
  version.place == Place { state: line.state.id, event: event_id }
    and decisions.is_current(db, id, version)
    and line.proposal.answer == db.proposals.row((id, version.place, version.author_id))?.answer
    and line.replaces == db.agreements.row((id, version.place))?.answer
    and line.is_passed_over == db.is_passed_over_spec((id, version.place, version.author_id))
    and not db.has_newer(id, version.place, line.newest)
    and any author_id: Text {
      db.proposals.row((id, version.place, author_id))?.revision == line.newest
    }
}
