// Stepping through events. The walk is kept in the address, so a link shows it to a colleague.
import icons { Icon }
import ../../share/outcomes { Place }
import ../../share/sheet { Sheet }
import ../../share/traces { Trace }
import ../../src/account
import ../../src/sequences
import ./drawing { Drawing }
import ./outcome_label { OutcomeLabel }
import ./saved_walks { SaveWalkForm, WalkList }
import ./sequence_layout { SequenceLayout }
import ./squares { cell_address }

view TryScreen(
  id: Text,
  edit from: Int? = none,
  edit events: List<Int> = [],
) at "/sequences/{id}/try" in SequenceLayout {
  live me = await Server.account.me()
  live sheet = await Server.sequences.sheet(id)

  <Stepper sheet={@sheet} may_design={@me.may_design} from={edit @from} events={edit @events}/>
}

pub view Stepper(sheet: Sheet, may_design: Bool, edit from: Int?, edit events: List<Int>) {
  live start = @from else sheet.outline.rest
  live walked = Trace(sheet.behavior(), @start, @events)
  live last_step: List<Place> = if @walked.steps.last() is some(step) { [step] } else { [] }

  fn start_in(state: Int) {
    @from = state
    @events = []
  }

  // An event that was blocked never happened, so the next one takes its place.
  fn fire(event_id: Int) {
    @events.truncate(@walked.steps.size)
    @events.push(event_id)
  }

  fn undo() {
    @events.truncate(max(0, min(@events.size - 1, @walked.steps.size)))
  }

  <div class="with-drawing">
    <Drawing
      sheet={sheet}
      current={@walked.state}
      lit={@last_step}
      on.pick={if @events.is_empty() { start_in(value) }}
    />
    <aside class="card stack">
      <Position sheet={sheet} state={@walked.state}/>
      <div class="events" role="group" aria-label="What happens next?">
        for term in sheet.outline.events {
          is_blank = sheet.answer(Place { state: @walked.state, event: term.id }) is none
          <button
            class.is-blank={is_blank}
            title={if is_blank { "Unanswered here" }}
            on.click={fire(term.id)}
          >
            {term.name}
          </button>
        }
      </div>
      if @walked.blocked_by is some(event_id) {
        <Blocked sheet={sheet} place={Place { state: @walked.state, event: event_id }}/>
      }
      if @events.is_empty() {
        <p class="muted">
          "Press an event to see what it does. To start somewhere else, choose that state in the drawing."
        </p>
      } else {
        <div class="row">
          <button class="small" on.click={undo()}><Icon name={icons.undo_2}/>"Step back"</button>
          <button class="small" on.click={start_in(@start)}>"Start again"</button>
        </div>
        <Steps sheet={sheet} start={@start} steps={@walked.steps}/>
        if may_design and @walked.ending() is some(ending) {
          <SaveWalkForm id={sheet.id} start={@start} events={@events} ending={ending}/>
        }
      }
      if not sheet.walks.is_empty() {
        <h3>"Saved walks"</h3>
        <WalkList sheet={sheet} listed={sheet.walks} may_remove={may_design}/>
      }
    </aside>
  </div>
}

view Position(sheet: Sheet, state: Int) {
  live way_back = sheet.behavior().route(state, sheet.outline.rest)

  <hgroup role="status">
    <p>"The machine is in"</p>
    <h2>{sheet.outline.name_of(state)}</h2>
    match @way_back {
      none => <p class="way-back danger">"There's no agreed way back to rest from here."</p>
      some([]) => <p class="way-back">"This is the rest state."</p>
      some(route) => <p class="way-back">"Quickest way back: {sheet.outline.names_of(route)}"</p>
    }
  </hgroup>
}

view Blocked(sheet: Sheet, place: Place) {
  live words = place.words(sheet.outline)

  <div class="alert warning" role="alert">
    <p>
      if sheet.outline.state(place.state) is none or sheet.outline.event(place.event) is none {
        "The walk stops here, since it uses a state or an event that has been removed."
        return
      }
      if sheet.answer(place) is some(answer) {
        "It's agreed that {@words} can't happen: {answer.note}"
      } else {
        "Nothing has been agreed for {@words}, so the walk stops here."
      }
      " "
      <a href={cell_address(sheet.id, place, release: sheet.release)}>"Open it in the grid"</a>
    </p>
  </div>
}

// The newest step comes first, next to the buttons.
view Steps(sheet: Sheet, start: Int, steps: List<Place>) {
  <ol class="steps" aria-label="Steps so far">
    for i, step in reverse steps key i {
      answer = sheet.answer(step) else continue
      <li>
        <span class="muted number">"{i + 1}"</span>
        <div>
          <span>
            "{sheet.outline.name_of(step.event)} "
            <OutcomeLabel outcome={answer.outcome} outline={sheet.outline}/>
          </span>
          if not answer.note.is_blank() { <small class="muted">{answer.note}</small> }
        </div>
      </li>
    }
    <li><span></span><div class="muted">"Started in {sheet.outline.name_of(start)}"</div></li>
  </ol>
}
