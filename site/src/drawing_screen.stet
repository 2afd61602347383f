// The drawing, with all that's agreed about one of its states beside it.
import ../../share/design { Term }
import ../../share/outcomes { Place }
import ../../share/sheet { Sheet }
import ../../src/sequences
import ./drawing { Drawing }
import ./outcome_label { OutcomeLabel }
import ./sequence_layout { SequenceLayout }
import ./squares { cell_address }

view DrawingScreen(
  id: Text,
  edit state: Int? = none,
) at "/sequences/{id}/drawing" in SequenceLayout {
  live sheet = await Server.sequences.sheet(id)

  <StateExplorer sheet={@sheet} state={edit @state}/>
}

pub view StateExplorer(sheet: Sheet, edit state: Int?) {
  live chosen = sheet.outline.states.first_where(term => term.id == @state)
  live its_moves = sheet.agreed.map(agreed => agreed.place).filter(place => place.state == @state)

  <div class="with-drawing">
    <Drawing sheet={sheet} current={@state} lit={@its_moves} on.pick={@state = value}/>
    <aside class="card stack">
      if @chosen is some(term) {
        <StateDetails sheet={sheet} state={term}/>
      } else {
        <h2>"The agreed behavior"</h2>
        <p>
          "An arrow is only drawn once a mechanical engineer has agreed to it. Lines join where there's a dot, and otherwise just cross."
        </p>
        <p class="muted">
          "Choose a state to see what each event does there, including those that leave it where it is."
        </p>
      }
    </aside>
  </div>
}

view StateDetails(sheet: Sheet, state: Term) {
  <hgroup>
    <h2>{state.name}</h2>
    if not state.note.is_blank() { <p>{state.note}</p> }
  </hgroup>
  <dl>
    for term in sheet.outline.events {
      place = Place { state: state.id, event: term.id }
      <div>
        <dt><a href={cell_address(sheet.id, place, release: sheet.release)}>{term.name}</a></dt>
        <dd>
          if sheet.answer(place) is some(answer) {
            <OutcomeLabel outcome={answer.outcome} outline={sheet.outline}/>
            if not answer.note.is_blank() { <small class="muted">{answer.note}</small> }
          } else {
            <span class="warning">"Unanswered"</span>
          }
        </dd>
      </div>
    }
  </dl>
}
