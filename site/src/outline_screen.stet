// The lists of a sequence's states and events.
import extra/sortable { Sortable }
import ../../share/design { Kind, Term }
import ../../share/sheet { Sheet }
import ../../src/account { Me }
import ../../src/sequences
import ../../src/terms
import ./sequence_layout { SequenceLayout }
import ./term_row { TermRow }

view OutlineScreen(id: Text) at "/sequences/{id}/outline" in SequenceLayout {
  live me = await Server.account.me()
  live sheet = await Server.sequences.sheet(id)

  <div class="columns outline">
    <TermList sheet={@sheet} kind={:state} me={@me}>
      "Where the machine can be. The grid and the drawing follow this order."
    </TermList>
    <TermList sheet={@sheet} kind={:event} me={@me}>
      "What can happen to it: commands, sensors, faults, and what an operator might do."
    </TermList>
  </div>
}

view TermList(sheet: Sheet, kind: Kind, me: Me, children: view()) {
  live listed = with_pending_moves(sheet, kind)

  <section class="stack" aria-label="{kind.title}s">
    <hgroup><h2>"{kind.title}s"</h2><p>children()</p></hgroup>
    if @listed.is_empty() {
      <p class="empty">"No {kind.name}s yet."</p>
    } else if me.may_design {
      <Sortable
        items={@listed}
        id={term => term.id}
        name={term => term.name}
        label="Order of the {kind.name}s"
        by_handle_only={true}
        on.move={Server.terms.move(sheet.id, value.id, value.before)}
      >
        view row(term) {
          <TermRow sheet={sheet} kind={kind} term={term} me={me}/>
        }
      </Sortable>
    } else {
      <ul class="list">
        for term in @listed {
          <li><TermRow sheet={sheet} kind={kind} term={term} me={me}/></li>
        }
      </ul>
    }
    if me.may_design { <NewTermForm id={sheet.id} kind={kind}/> }
  </section>
}

// A row stays where it was dropped while the server is being told.
fn with_pending_moves(sheet: Sheet, kind: Kind) -> List<Term> {
  var listed = sheet.outline.terms(kind)
  for call in Server.terms.move.pending {
    if call.args.id == sheet.id {
      listed = design.moved(listed, call.args.term_id, call.args.before)
    }
  }

  listed
}

view NewTermForm(id: Text, kind: Kind) {
  <form
    class="row"
    on.submit={
      _ = await Server.terms.add(id, kind, form)
      form.reset()
    }
  >
    <div>
      <input
        name="name"
        aria-label="New {kind.name}"
        placeholder="New {kind.name}"
        required
        autocomplete="off"
      />
    </div>
    <button>"Add {kind.name}"</button>
  </form>
}
