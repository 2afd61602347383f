// Requesting a release, and deciding on the request. Each request has an address of its own, so a
// later one never takes the place of the one that an engineer opened.
import calls
import icons { Icon }
import locale
import router
import ../../src/account { Me }
import ../../src/requests { Outlook, ShownRequest }
import ./changes_screen { ChangeTable, count_of }
import ./layout { LongField }
import ./opened_release_screens { Remarks }
import ./reason_form { ReasonForm }
import ./sequence_layout { SequenceLayout }

view NewRequestScreen(id: Text) at "/sequences/{id}/releases/request" in SequenceLayout {
  live me = await Server.account.me()
  live prospect = await Server.requests.prospect(id)
  live decision = calls.deciding_on(@prospect.edit_count)

  <section class="card stack">
    <h2>"Request a release"</h2>
    <Obstacles outlook={@prospect.outlook} title="It can't be requested yet"/>
    if @me.may_design {
      <form
        on.submit={
          revision = await Server.requests.submit(id, @decision.seen, form)
          router.replace("/sequences/{id}/releases/request/{revision}")
        }
      >
        <LongField label="Note (optional)" name="note"/>
        for state in @prospect.cut_off {
          <input type="hidden" name="reasons[{state.id}].state" value="{state.id}"/>
          <LongField
            label="“{state.name}” {state.isolation.words}. Why is that right?"
            name="reasons[{state.id}].text"
            required
          />
        }
        <div><button class="primary">"Send request"</button></div>
      </form>
    }
  </section>
  <WhatIsReleased id={id} outlook={@prospect.outlook}/>
}

view RequestScreen(
  id: Text,
  revision: Int,
) at "/sequences/{id}/releases/request/{revision}" in SequenceLayout {
  live me = await Server.account.me()
  live found = await Server.requests.open(id, revision)
  var is_declining = false

  fn sign() {
    number = await Server.requests.sign(id, revision)
    router.push("/sequences/{id}/release/{number}/sign-off")
  }

  if @found is none {
    <div class="empty">
      <h2>"This request is no longer open"</h2>
      <p>"It has been signed, declined or withdrawn, or it lapsed when the design changed."</p>
      <a class="button" href="/sequences/{id}/history">"See how it ended"</a>
    </div>
  }

  request = @found else return

  <section class="card stack">
    <hgroup>
      <h2>"{request.author}'s request for release {request.number}"</h2>
      <p>{locale.date_time(request.at)}</p>
    </hgroup>
    <Remarks note={request.note} reasons={request.reasons}/>
    <Obstacles outlook={request.outlook} title="It can't be signed yet"/>
    if @me.may_decide and request.refusal is some(reason) { <small>{reason}</small> }
    <ReasonForm
      is_open={@me.may_decide and @is_declining}
      question="Why shouldn't it be released?"
      confirm="Decline the request"
      on.send={await Server.requests.decline(id, revision, value)}
      on.cancel={@is_declining = false}
    >
      if request.refusal is none {
        <button class="primary" on.click={await sign()}>
          <Icon name={icons.stamp}/>"Sign release {request.number}"
        </button>
      }
      if @me.may_decide {
        <button on.click={@is_declining = true}>"Decline…"</button>
      }
      if request.is_mine and @me.may_design {
        <button on.click={await Server.requests.withdraw(id, revision)}>"Withdraw"</button>
      }
    </ReasonForm>
  </section>
  <WhatIsReleased id={id} outlook={request.outlook}/>
}

view Obstacles(outlook: Outlook, title: Str) {
  if outlook.obstacles.is_empty() { return }
  <div class="alert warning obstacles" role="status">
    <b>{title}</b>
    <ul>
      for obstacle in outlook.obstacles { <li>{obstacle}</li> }
    </ul>
  </div>
}

view WhatIsReleased(id: Text, outlook: Outlook) {
  <hgroup class="contents">
    if outlook.latest is some(number) {
      <h2>"{count_of(outlook.changes)} since release {number}"</h2>
    } else {
      <h2>"This is the first release"</h2>
    }
    <p>
      "The release has all that's agreed in " <a href="/sequences/{id}/grid">"the grid"</a> ". "
      match outlook.proposals {
        0 => "No proposals are open."
        1 => "1 proposal is open, and is no part of it."
        else => "{outlook.proposals.with_commas()} proposals are open, and are no part of it."
      }
    </p>
  </hgroup>
  <ChangeTable changes={outlook.changes}/>
}
