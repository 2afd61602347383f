// A proposal, with buttons for its author or for an engineer.
import calls { Seen }
import icons { Icon }
import widgets/relative_time { RelativeTime }
import ../../share/design { Remark }
import ../../share/versions { Version }
import ../../src/account { Me }
import ../../src/cells { Cell, ShownProposal }
import ../../src/decisions
import ../../src/proposals
import ./outcome_label { OutcomeWithNote }
import ./proposal_forms { ProposalEditor }
import ./reading { Reading }
import ./reason_form { ReasonForm }

pub view ProposalCard(
  id: Text,
  cell: Cell,
  proposal: ShownProposal,
  me: Me,
  reading: Reading,
  on.open,
) {
  live own_decision = calls.deciding_on(proposal.version.revision)
  live dismissal = calls.deciding_on(proposal.version)
  var is_editing = false

  <article
    class="answer {if proposal.is_objected { "is-objected" } else { "is-proposed" }}"
    aria-label="{proposal.author}'s proposal"
  >
    <h3>
      if cell.agreement is none { "Proposed" } else { "Proposed change" }
      if proposal.is_objected {
        ", with an objection"
      } else if proposal.is_held {
        ", and held by an objection"
      }
    </h3>
    if @is_editing {
      <ProposalEditor id={id} cell={cell} answer={proposal.answer} on.close={@is_editing = false}/>
    } else {
      <OutcomeWithNote answer={proposal.answer} outline={cell.outline}/>
      <small class="muted">
        "By {proposal.author}, " <RelativeTime at={proposal.at} is_past={true}/>
      </small>
    }

    if proposal.refusal is none {
      <Verdict id={id} current={proposal.version} reading={reading} on.open={on.open()}/>
    } else if me.may_decide {
      <small>{proposal.refusal else ""}</small>
    }

    if me.may_decide and proposal.is_held and not proposal.is_mine {
      <div>
        <button class="link" on.click={await Server.decisions.dismiss(id, @dismissal.seen)}>
          "Dismiss this proposal"
        </button>
      </div>
    }

    if proposal.is_mine and me.may_design and not @is_editing {
      <div class="row">
        <button class="small" on.click={@is_editing = true}>"Edit"</button>
        <button
          class="small"
          on.click={await Server.proposals.withdraw(id, cell.place, @own_decision.seen)}
        >
          "Withdraw"
        </button>
      </div>
    }
  </article>
}

view Verdict(id: Text, current: Version, reading: Reading, on.open) {
  live is_stale = reading.seen(current) is none
  var is_objecting = false

  fn seen() -> Seen<Version> {
    reading.seen(current) else panic("the buttons are disabled until it has been read")
  }

  fn object(reason: Remark) {
    await Server.decisions.object(id, seen(), reason)
    @is_objecting = false
  }

  <ReasonForm
    is_open={@is_objecting}
    question="What's wrong with it?"
    confirm="Send objection"
    is_disabled={@is_stale}
    on.send={await object(value)}
    on.cancel={@is_objecting = false}
  >
    <button
      class="primary"
      disabled={@is_stale}
      on.click={await Server.decisions.agree(id, seen())}
    >
      <Icon name={icons.check}/>"Agree"
    </button>
    <button disabled={@is_stale} on.click={@is_objecting = true}>"Object…"</button>
  </ReasonForm>

  // This comes last, so that it can't appear under a pointer that was about to press Agree.
  if @is_stale {
    <Unread current={current} reading={reading} opened="cell" on.open={on.open()}/>
  }
}

// Says why a proposal has to be read again. `opened` names what the person opened.
pub view Unread(current: Version, reading: Reading, opened: Str, on.open) {
  if reading.start is :pending { return }

  <p role="alert">
    if reading.as_read(current) is some(earlier) {
      "{current.change_since(earlier)}"
    } else if reading.start is :forgotten {
      "The page no longer knows what you had read here."
    } else {
      "This was proposed after you opened the {opened}."
    }
    " "
    <button class="link" on.click={on.open()}>"I've read it as it is now"</button>
  </p>
}
