// The forms that make a proposal and edit one.
import editing { Draft }
import ../../share/outcomes { Answer }
import ../../src/cells { Cell }
import ../../src/proposals
import ./layout { LongField }

pub view NewProposalForm(id: Text, cell: Cell, on.begin, on.done) {
  // No outcome is chosen to begin with, so nobody proposes one by accident.
  var draft = Draft<Answer>.blank()
  live others = cell.also_blank.filter(state => @draft.outcome.value() != :goes_to(state.id))

  <form
    edits={edit @draft}
    key={1}
    on.input={on.begin()}
    on.submit={
      await Server.proposals.propose(id, cell.place, form)
      await on.done()
    }
  >
    <AnswerFields cell={cell} answer={edit @draft}/>
    if not @others.is_empty() {
      <details>
        <summary>"Propose the same in other blank states"</summary>
        <fieldset name="also_in" aria-label="Other states">
          for state in @others {
            <label><input type="checkbox" name="also_in" value="{state.id}"/>{state.name}</label>
          }
        </fieldset>
      </details>
    }
    <button class="primary">"Propose"</button>
  </form>
}

pub view ProposalEditor(id: Text, cell: Cell, answer: Answer, on.close) {
  var draft = Draft.of(answer)

  <form
    edits={edit @draft}
    key={1}
    on.submit={
      await Server.proposals.revise(id, cell.place, form)
      await on.close()
    }
  >
    <AnswerFields cell={cell} answer={edit @draft}/>
    <div class="row">
      <button class="primary">"Save"</button>
      <button type="button" on.click={on.close()}>"Cancel"</button>
    </div>
  </form>
}

view AnswerFields(cell: Cell, edit answer: Draft<Answer>) {
  <fieldset>
    <legend>"What should the machine do?"</legend>
    <label>
      <input type="radio" value="goes_to" checked={edit @answer.outcome}/>"Go to another state"
    </label>
    if @answer.outcome.goes_to.is_on() {
      <select aria-label="Which state" value={edit @answer.outcome.goes_to} required>
        <option value="">"Choose a state…"</option>
        for state in cell.outline.states if state.id != cell.state.id {
          <option value="{state.id}">{state.name}</option>
        }
      </select>
    }
    <label>
      <input type="radio" value="stays" checked={edit @answer.outcome}/>"Stay in this state"
    </label>
    <label>
      <input type="radio" value="cannot_happen" checked={edit @answer.outcome}/>
      "This can't happen here"
    </label>
  </fieldset>
  <LongField
    label={
      if @answer.outcome.cannot_happen.is_on() {
        "Why can't it?"
      } else {
        "What else does it do? (optional)"
      }
    }
    value={edit @answer.note}
  />
}
