// A release's own screens. They're drawn from the release alone, and offer no edits.
import browser
import icons { Icon }
import locale
import widgets/menus
import ../../share/outcomes { Place }
import ../../share/sheet { Sheet }
import ../../src/releases { ShownReason }
import ../../src/spreadsheet
import ./agreement_card { AgreedAnswer }
import ./cell_panel { Panel }
import ./drawing_screen { StateExplorer }
import ./grid_screen { Workbench }
import ./layout { Shell }
import ./sequence_layout { Frame, Tab }
import ./try_screen { Stepper }

view ReleaseLayout(
  id: Text,
  number: Int,
  children: view(),
) at "/sequences/{id}/release/{number}" in Shell {
  live release = await Server.releases.open(id, number)
  live details = @release.design.details
  live address: Href = "/sequences/{id}/release/{number}"

  fn download() {
    text = await Server.spreadsheet.agreed_behavior(id, number)
    Files.download(File([text], "{@details.name}, release {number}.csv"))
  }

  <title>"{@details.name}, release {number}"</title>
  <Frame details={@details} label="This release">
    view badge() {
      " "<span class="badge success release">"Release {number}"</span>
    }
    view menu() {
      <menus.MenuItem on.click={await download()}>"Download as a spreadsheet"</menus.MenuItem>
    }
    view tabs() {
      <Tab under={@address} section="grid"><Icon name={icons.grid_3x3}/>"Grid"</Tab>
      <Tab under={@address} section="drawing"><Icon name={icons.workflow}/>"Drawing"</Tab>
      <Tab under={@address} section="try"><Icon name={icons.play}/>"Try it"</Tab>
      <Tab under={@address} section="sign-off"><Icon name={icons.stamp}/>"Sign-off"</Tab>
      <Tab under="/sequences/{id}" section="releases">
        <Icon name={icons.undo_2}/>"All releases"
      </Tab>
    }
    children()
  </Frame>
}

view ReleaseGrid(
  id: Text,
  number: Int,
  children: view(),
) at "/sequences/{id}/release/{number}/grid" in ReleaseLayout {
  live release = await Server.releases.open(id, number)

  <Workbench sheet={Sheet.of_release(id, number, @release.design)}>children()</Workbench>
}

view ReleaseGridScreen(
  id: Text,
  number: Int,
) at "/sequences/{id}/release/{number}/grid" in ReleaseGrid {}

view ReleaseCell(
  id: Text,
  number: Int,
  state_id: Int,
  event_id: Int,
) at "/sequences/{id}/release/{number}/grid/{state_id}/{event_id}" in ReleaseGrid {
  live release = await Server.releases.open(id, number)
  live outline = @release.design.outline

  if @outline.state(state_id) is some(state)
      and @outline.event(event_id) is some(event)
      and @release.design.agreed.get(Place { state: state_id, event: event_id }) is some(agreed) {
    <Panel state={state} event={event} grid="/sequences/{id}/release/{number}/grid">
      // On a phone, the panel covers the heading.
      <article class="answer is-agreed" aria-label="Agreed outcome">
        <h3>"Agreed in release {number}"</h3>
        <AgreedAnswer answer={agreed.answer} as_proposed={agreed.as_proposed} outline={@outline}/>
        <small class="muted">
          "Proposed by {agreed.author}, and agreed by {agreed.engineer} on {locale.date_time(agreed.at)}"
        </small>
      </article>
    </Panel>
  } else {
    <p class="alert warning">"Release {number} has no such combination."</p>
  }
}

view ReleaseDrawing(
  id: Text,
  number: Int,
  edit state: Int? = none,
) at "/sequences/{id}/release/{number}/drawing" in ReleaseLayout {
  live release = await Server.releases.open(id, number)

  <StateExplorer sheet={Sheet.of_release(id, number, @release.design)} state={edit @state}/>
}

view ReleaseTry(
  id: Text,
  number: Int,
  edit from: Int? = none,
  edit events: List<Int> = [],
) at "/sequences/{id}/release/{number}/try" in ReleaseLayout {
  live release = await Server.releases.open(id, number)

  <Stepper
    sheet={Sheet.of_release(id, number, @release.design)}
    may_design={false}
    from={edit @from}
    events={edit @events}
  />
}

view ReleaseSignOff(
  id: Text,
  number: Int,
) at "/sequences/{id}/release/{number}/sign-off" in ReleaseLayout {
  live release = await Server.releases.open(id, number)
  live signed = @release.sign_off

  <section class="card stack" aria-label="Sign-off">
    <hgroup>
      <h2>"Signed by {@signed.engineer} on {locale.date_time(@signed.signed_at)}"</h2>
      <p>"Requested by {@signed.author} on {locale.date_time(@signed.requested_at)}"</p>
    </hgroup>
    <Remarks note={@signed.note} reasons={@signed.reasons}/>
  </section>
}

// What a request's author wrote.
pub view Remarks(note: Text, reasons: List<ShownReason>) {
  <div class="remarks">
    if not note.is_blank() { <p>{note}</p> }
    for i, reason in reasons key i {
      <p>
        <b>
          "“{reason.state}”"
          if reason.isolation is some(isolation) { " {isolation.words}" }
          ": "
        </b>
        {reason.text}
      </p>
    }
  </div>
}
