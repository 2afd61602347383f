// The step before a decision that needs a reason.
import ../../share/design { Remark }
import ./layout { LongField }

// Draws `children` as a row of buttons, one of which opens the form. While that's open it takes
// their place. `confirm` labels the button that sends the reason.
pub view ReasonForm(
  is_open: Bool,
  question: Str,
  confirm: Str,
  children: view(),
  is_disabled: Bool = false,
  on.send: Remark,
  on.cancel,
) {
  fn send(reason: Remark) { await on.send(reason) }

  if is_open {
    <form on.submit={await send(form)}>
      <LongField label={question} name="reason" required autofocus/>
      <div class="row">
        <button class="danger" disabled={is_disabled}>{confirm}</button>
        <button type="button" on.click={on.cancel()}>"Cancel"</button>
      </div>
    </form>
  } else {
    <div class="row">children()</div>
  }
}
