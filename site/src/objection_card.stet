// A standing objection. It's to an outcome, so it's shown whether or not that's being proposed.
import ../../src/cells { Cell, ShownObjection }
import ./outcome_label { OutcomeLabel }

pub view ObjectionCard(cell: Cell, objection: ShownObjection) {
  <article class="answer is-objected" aria-label="Objection by {objection.engineer}">
    <h3>"Standing objection to"</h3>
    <OutcomeLabel outcome={objection.outcome} outline={cell.outline}/>
    <blockquote><b>"{objection.engineer} objects: "</b>{objection.reason}</blockquote>
  </article>
}
