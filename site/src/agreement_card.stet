// The outcome that has been agreed for a combination.
import calls
import widgets/relative_time { RelativeTime }
import ../../src/cells { Cell, ShownAgreement }
import ../../src/decisions
import ./layout { LongField }
import ./outcome_label { OutcomeLabel }

pub view AgreementCard(id: Text, cell: Cell, agreement: ShownAgreement, may_decide: Bool) {
  live decision = calls.deciding_on(agreement.revision)
  var is_taking_back = false

  <article class="answer is-agreed" aria-label="Agreed outcome">
    <h3>"Agreed"</h3>
    <OutcomeLabel outcome={agreement.answer.outcome} outline={cell.outline}/>
    if not agreement.answer.note.is_blank() { <p>{agreement.answer.note}</p> }
    if agreement.as_proposed is some(words) { <p><b>"As proposed: "</b>{words}</p> }
    <small class="muted">
      "Proposed by {agreement.author}, and agreed by {agreement.engineer} "
      <RelativeTime at={agreement.at} is_past={true}/>
    </small>
    if may_decide and @is_taking_back {
      <form on.submit={await Server.decisions.take_back(id, cell.place, @decision.seen, form)}>
        <LongField label="Why is it wrong?" name="reason" required autofocus/>
        <div class="row">
          <button class="danger">"Leave it unanswered"</button>
          <button type="button" on.click={@is_taking_back = false}>"Cancel"</button>
        </div>
      </form>
    } else if may_decide {
      <div class="row">
        <button class="small" on.click={@is_taking_back = true}>"Take back…"</button>
      </div>
    }
  </article>
}
