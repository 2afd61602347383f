// The outcome that has been agreed for a combination.
import calls
import widgets/relative_time { RelativeTime }
import ../../share/design { Outline }
import ../../share/outcomes { Answer }
import ../../src/cells { Cell, ShownAgreement }
import ../../src/decisions
import ./outcome_label { OutcomeWithNote }
import ./reason_form { ReasonForm }

pub view AgreementCard(id: Text, cell: Cell, agreement: ShownAgreement, may_decide: Bool) {
  live decision = calls.deciding_on(agreement.revision)
  var is_taking_back = false

  <article class="answer is-agreed" aria-label="Agreed outcome">
    <h3>"Agreed"</h3>
    <AgreedAnswer
      answer={agreement.answer}
      as_proposed={agreement.as_proposed}
      outline={cell.outline}
    />
    <small class="muted">
      "Proposed by {agreement.author}, and agreed by {agreement.engineer} "
      <RelativeTime at={agreement.at} is_past={true}/>
    </small>
    if may_decide {
      <ReasonForm
        is_open={@is_taking_back}
        question="Why is it wrong?"
        confirm="Leave it unanswered"
        on.send={await Server.decisions.take_back(id, cell.place, @decision.seen, value)}
        on.cancel={@is_taking_back = false}
      >
        <button class="small" on.click={@is_taking_back = true}>"Take back…"</button>
      </ReasonForm>
    }
  </article>
}

pub view AgreedAnswer(answer: Answer, as_proposed: Text?, outline: Outline) {
  <OutcomeWithNote answer={answer} outline={outline}/>
  if as_proposed is some(words) { <p><b>"As proposed: "</b>{words}</p> }
}
