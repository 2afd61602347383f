// The heading and the tabs that all of a sequence's screens share.
import browser
import editing { Draft }
import icons { Icon }
import router
import widgets/dialog
import widgets/floating
import widgets/menus
import ../../share/design { Details }
import ../../src/account
import ../../src/sequences
import ../../src/spreadsheet
import ./layout { Field, LongField, Shell }

pub view SequenceLayout(id: Text, children: view()) at "/sequences/{id}" in Shell {
  live me = await Server.account.me()
  live sheet = await Server.sequences.sheet(id)
  live details = @sheet.details
  live finding_count = @sheet.findings().count() + @sheet.changed_walks().size
  live address: Href = "/sequences/{id}"
  var is_editing = false

  fn download() {
    text = await Server.spreadsheet.agreed_behavior(id)
    Files.download(File([text], "{@details.name}.csv"))
  }

  <title>{@details.name}</title>
  <Frame details={@details} label="This sequence">
    view badge() {
      if @sheet.is_archived { " "<span class="badge">"Archived"</span> }
    }
    view menu() {
      if @me.may_design {
        <menus.MenuItem on.click={@is_editing = true}>"Edit details"</menus.MenuItem>
        <menus.MenuItem on.click={await Server.sequences.set_archived(id, not @sheet.is_archived)}>
          if @sheet.is_archived { "Restore from the archive" } else { "Archive" }
        </menus.MenuItem>
      }
      <menus.MenuItem on.click={await download()}>"Download as a spreadsheet"</menus.MenuItem>
    }
    view tabs() {
      <Tab under={@address} section="grid"><Icon name={icons.grid_3x3}/>"Grid"</Tab>
      <Tab under={@address} section="findings">
        <Icon name={icons.triangle_alert}/>"Findings"
        if @finding_count > 0 { <span class="badge danger">"{@finding_count}"</span> }
      </Tab>
      <Tab under={@address} section="drawing"><Icon name={icons.workflow}/>"Drawing"</Tab>
      <Tab under={@address} section="try"><Icon name={icons.play}/>"Try it"</Tab>
      <Tab under={@address} section="outline"><Icon name={icons.list}/>"States and events"</Tab>
      <Tab under={@address} section="releases"><Icon name={icons.stamp}/>"Releases"</Tab>
      <Tab under={@address} section="history"><Icon name={icons.history}/>"History"</Tab>
    }
    children()
  </Frame>
  if @is_editing {
    <DetailsDialog
      id={id}
      details={@details}
      is_machine_locked={not @sheet.agreed.is_empty() and not @me.may_decide}
      on.close={@is_editing = false}
    />
  }
}

// Goes around the screens of the working copy, and those of a release.
pub view Frame(
  details: Details,
  label: Str,
  badge: view(),
  menu: view(),
  tabs: view(),
  children: view(),
) {
  <main class="sequence">
    <header class="row">
      <hgroup>
        <h1>{details.name} badge()</h1>
        <p>
          {details.machine}
          if not details.purpose.is_blank() { " · {details.purpose}" }
        </p>
      </hgroup>
      <menus.Menu
        class="ghost end"
        aria-label="More"
        placement={floating.Placement { align: :end }}
      >
        view label() {
          <Icon name={icons.ellipsis}/><span class="wide-only">"More"</span>
        }
        menu()
        <menus.MenuItem on.click={Window.print()}>"Print this screen"</menus.MenuItem>
      </menus.Menu>
    </header>
    <nav aria-label={label}>tabs()</nav>
    children()
  </main>
}

pub view Tab(under: Href, section: Text, children: view()) {
  live address: Href = "{under}/{section}"

  <a href={@address} aria-current={if router.url.starts_with("{@address}") { "page" }}>
    children()
  </a>
}

view DetailsDialog(id: Text, details: Details, is_machine_locked: Bool, on.close) {
  var draft = Draft.of(details)

  <dialog.Dialog aria-label="Edit details" on.close={on.close()}>
    <h2>"Edit details"</h2>
    <form
      edits={edit @draft}
      key={id}
      on.submit={
        await Server.sequences.describe(id, form)
        await on.close()
      }
    >
      <Field label="Name" value={edit @draft.name} required/>
      <Field label="Machine" value={edit @draft.machine} required/>
      if is_machine_locked {
        <small class="muted">
          "This sequence has an agreed outcome, so only a mechanical engineer can change its machine."
        </small>
      }
      <LongField label="What it does (optional)" value={edit @draft.purpose}/>
      <footer>
        <button class="primary">"Save"</button>
        <button type="button" on.click={on.close()}>"Cancel"</button>
      </footer>
    </form>
  </dialog.Dialog>
}
