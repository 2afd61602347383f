// A standing objection. It's to an outcome, so it's shown whether or not that's being proposed.
import calls
import ../../src/cells { Cell, ShownObjection }
import ../../src/decisions
import ./layout { LongField }
import ./outcome_label { OutcomeLabel }

pub view ObjectionCard(id: Text, cell: Cell, objection: ShownObjection, may_decide: Bool) {
  live decision = calls.deciding_on(objection.version)
  var is_lifting = false

  <article class="answer is-objected" aria-label="Objection by {objection.engineer}">
    <h3>"Standing objection to"</h3>
    <OutcomeLabel outcome={objection.version.outcome} outline={cell.outline}/>
    <blockquote><b>"{objection.engineer} objects: "</b>{objection.reason}</blockquote>
    if objection.refusal is some(reason) {
      if may_decide { <small>{reason}</small> }
    } else if @is_lifting {
      <form on.submit={await Server.decisions.lift(id, @decision.seen, form)}>
        <LongField label="Why can it be lifted?" name="reason" required autofocus/>
        <div class="row">
          <button class="danger">"Lift the objection"</button>
          <button type="button" on.click={@is_lifting = false}>"Cancel"</button>
        </div>
      </form>
    } else {
      <div class="row">
        <button class="small" on.click={@is_lifting = true}>"Lift…"</button>
      </div>
    }
  </article>
}
