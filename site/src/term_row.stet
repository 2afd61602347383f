// One state or event in its list, with what can be done to it.
import calls
import editing { Draft }
import icons { Icon }
import widgets/dialog
import widgets/menus
import ../../share/design { Kind, Term }
import ../../share/sheet { Sheet, Usage }
import ../../src/account { Me }
import ../../src/terms { Wording }
import ./layout { Field, LongField }

pub view TermRow(sheet: Sheet, kind: Kind, term: Term, me: Me) {
  live is_rest = term.id == sheet.outline.rest
  live usage = sheet.usage(term)
  live is_locked = @usage.agreements + @usage.objections > 0 and not me.may_decide
  live decision = calls.deciding_on(@usage)
  var is_editing = false

  fn remove() {
    (question, detail) = ("Remove “{term.name}”?", what_goes_with(@usage))
    if await dialog.confirm(question, detail: detail, accept: "Remove", is_destructive: true) {
      await Server.terms.remove(sheet.id, @decision.seen)
    }
  }

  <div class="term">
    <div>
      <b>{term.name}</b>
      if not term.note.is_blank() { <small class="muted">{term.note}</small> }
    </div>
    if @is_rest { <span class="badge primary">"Rest state"</span> }
    if me.may_design {
      <menus.Menu class="ghost icon small" aria-label="Change {term.name}">
        view label() { <Icon name={icons.ellipsis}/> }
        if @is_locked {
          <p class="locked muted">
            if @usage.agreements > 0 { "An agreed outcome" } else { "An objection" }
            " mentions this, so only a mechanical engineer can rename or remove it."
          </p>
        } else {
          <menus.MenuItem on.click={@is_editing = true}>"Rename or describe"</menus.MenuItem>
        }
        if kind is :state and not @is_rest {
          if sheet.agreed.is_empty() or me.may_decide {
            <menus.MenuItem on.click={await Server.terms.set_rest(sheet.id, term.id)}>
              "Make this the rest state"
            </menus.MenuItem>
          } else {
            <p class="locked muted">
              "This sequence has an agreed outcome, so only a mechanical engineer can change its rest state."
            </p>
          }
        }
        if not @is_rest and not @is_locked {
          <menus.MenuItem on.click={await remove()}>"Remove…"</menus.MenuItem>
        }
      </menus.Menu>
    }
  </div>
  if @is_editing {
    <TermDialog id={sheet.id} kind={kind} term={term} on.close={@is_editing = false}/>
  }
}

fn what_goes_with(usage: Usage) -> Text {
  if usage.agreements + usage.proposals + usage.objections == 0 { return "No outcome mentions it." }
  agreements = usage.agreements.with_noun("agreed outcome", "agreed outcomes")
  proposals = usage.proposals.with_noun("proposal", "proposals")
  if usage.objections == 0 { return "{agreements} and {proposals} will go with it." }
  objections = usage.objections.with_noun("objection", "objections")
  "{agreements}, {proposals} and {objections} will go with it."
}

view TermDialog(id: Text, kind: Kind, term: Term, on.close) {
  var draft = Draft.of(Wording { name: term.name, note: term.note })

  <dialog.Dialog aria-label="Edit this {kind.name}" on.close={on.close()}>
    <h2>"Edit this {kind.name}"</h2>
    <form
      edits={edit @draft}
      key={term.id}
      on.submit={
        await Server.terms.reword(id, term.id, form)
        await on.close()
      }
    >
      <Field label="Name" value={edit @draft.name} required autofocus/>
      <LongField label="What it means (optional)" value={edit @draft.note}/>
      <footer>
        <button class="primary">"Save"</button>
        <button type="button" on.click={on.close()}>"Cancel"</button>
      </footer>
    </form>
  </dialog.Dialog>
}
