// The outcome that has been agreed for a combination.
import calls
import widgets/relative_time { RelativeTime }
import ../../share/design { Outline }
import ../../share/outcomes { Answer }
import ../../src/cells { Cell, ShownAgreement }
import ../../src/decisions
import ./layout { LongField }
import ./outcome_label { OutcomeLabel }

pub view AgreementCard(id: Text, cell: Cell, agreement: ShownAgreement, may_decide: Bool) {
  live decision = calls.deciding_on(agreement.revision)
  var is_taking_back = false

  <article class="answer is-agreed" aria-label="Agreed outcome">
    <h3>"Agreed"</h3>
    <AgreedAnswer
      answer={agreement.answer}
      as_proposed={agreement.as_proposed}
      outline={cell.outline}
    />
    <small class="muted">
      "Proposed by {agreement.author}, and agreed by {agreement.engineer} "
      <RelativeTime at={agreement.at} is_past={true}/>
    </small>
    if may_decide and @is_taking_back {
      <form on.submit={await Server.decisions.take_back(id, cell.place, @decision.seen, form)}>
        <LongField label="Why is it wrong?" name="reason" required autofocus/>
        <div class="row">
          <button class="danger">"Leave it unanswered"</button>
          <button type="button" on.click={@is_taking_back = false}>"Cancel"</button>
        </div>
      </form>
    } else if may_decide {
      <div class="row">
        <button class="small" on.click={@is_taking_back = true}>"Take back…"</button>
      </div>
    }
  </article>
}

pub view AgreedAnswer(answer: Answer, as_proposed: Text?, outline: Outline) {
  <OutcomeLabel outcome={answer.outcome} outline={outline}/>
  if not answer.note.is_blank() { <p>{answer.note}</p> }
  if as_proposed is some(words) { <p><b>"As proposed: "</b>{words}</p> }
}
