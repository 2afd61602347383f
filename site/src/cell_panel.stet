// One combination, opened beside the grid.
import icons { Icon }
import ../../share/design { Term }
import ../../share/outcomes { Place }
import ../../src/account
import ../../src/cells
import ../../src/sequences
import ./agreement_card { AgreementCard }
import ./discussion { Discussion }
import ./grid_screen { GridLayout, square_id }
import ./next_links { NextLinks }
import ./objection_card { ObjectionCard }
import ./proposal_card { ProposalCard }
import ./proposal_forms { NewProposalForm }
import ./reading { Reading }
import ./squares { cell_address, squares_of }
import ./visits

view CellPanel(
  id: Text,
  state_id: Int,
  event_id: Int,
) at "/sequences/{id}/grid/{state_id}/{event_id}" in GridLayout {
  live me = await Server.account.me()
  live cell = await Server.cells.open(id, Place { state: state_id, event: event_id })
  live sheet = await Server.sequences.sheet(id)
  live is_blank = @cell.agreement is none and @cell.proposals.is_empty()
  live address = "{cell_address(id, @cell.place)}"
  var is_proposing = false
  var reading = Reading.empty(:pending)

  task begin_visit {
    @reading = visits.begin(@address, Reading(@cell.proposals), Reading.empty(:forgotten))
  }

  task remember_reading {
    restart on @reading

    visits.keep(@address, @reading)
  }

  <Panel state={@cell.state} event={@cell.event} grid="/sequences/{id}/grid">
    if @cell.agreement is some(agreement) {
      <AgreementCard id={id} cell={@cell} agreement={agreement} may_decide={@me.may_decide}/>
    } else {
      <p class="status warning">"Unanswered. Nothing has been agreed."</p>
    }

    for proposal in @cell.proposals key proposal.version.author_id {
      <ProposalCard
        id={id}
        cell={@cell}
        proposal={proposal}
        me={@me}
        reading={@reading}
        on.open={@reading.read_again(proposal.version)}
      />
    }

    for objection in @cell.objections
        key (objection.version.outcome, objection.version.engineer_id) {
      <ObjectionCard id={id} cell={@cell} objection={objection} may_decide={@me.may_decide}/>
    }

    if @me.may_design and not @cell.proposals.any(proposal => proposal.is_mine) {
      // Typing keeps the form open, even if a colleague fills the blank meanwhile.
      if @is_blank or @is_proposing {
        <NewProposalForm
          id={id}
          cell={@cell}
          on.begin={@is_proposing = true}
          on.done={@is_proposing = false}
        />
      } else {
        <button on.click={@is_proposing = true}>"Propose something else"</button>
      }
    }

    <Discussion id={id} cell={@cell}/>
    <footer>
      <NextLinks id={id} squares={squares_of(@sheet).values()} current={@cell.place}/>
    </footer>
  </Panel>
}

// Closing it leads to `grid`.
pub view Panel(state: Term, event: Term, grid: Href, children: view()) {
  task show_square {
    restart on (state.id, event.id)

    Window.scroll_into_view(square_id(Place { state: state.id, event: event.id }))
  }

  <aside class="panel stack" aria-label="This combination">
    <header>
      <h2><small>"What if"</small> " {event.name} " <small>"in"</small> " {state.name}?"</h2>
      <a class="button ghost icon small" href={grid} aria-label="Close"><Icon name={icons.x}/></a>
    </header>
    for term in [event, state] if not term.note.is_blank() {
      <small class="muted"><b>"{term.name}: "</b>{term.note}</small>
    }
    children()
  </aside>
}
