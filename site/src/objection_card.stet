// A standing objection. It's to an outcome, so it's shown whether or not that's being proposed.
import calls
import ../../src/cells { Cell, ShownObjection }
import ../../src/decisions
import ./outcome_label { OutcomeLabel }
import ./reason_form { ReasonForm }

pub view ObjectionCard(id: Text, cell: Cell, objection: ShownObjection, may_decide: Bool) {
  live decision = calls.deciding_on(objection.version)
  var is_lifting = false

  <article class="answer is-objected" aria-label="Objection by {objection.engineer}">
    <h3>"Standing objection to"</h3>
    <OutcomeLabel outcome={objection.version.outcome} outline={cell.outline}/>
    <blockquote><b>"{objection.engineer} objects: "</b>{objection.reason}</blockquote>
    if objection.refusal is some(reason) {
      if may_decide { <small>{reason}</small> }
    } else {
      <ReasonForm
        is_open={@is_lifting}
        question="Why can it be lifted?"
        confirm="Lift the objection"
        on.send={await Server.decisions.lift(id, @decision.seen, value)}
        on.cancel={@is_lifting = false}
      >
        <button class="small" on.click={@is_lifting = true}>"Lift…"</button>
      </ReasonForm>
    }
  </article>
}
