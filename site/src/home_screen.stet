// The first screen lists every sequence.
import icons { Icon }
import router
import widgets/dialog
import ../../src/account
import ../../src/example
import ../../src/sequences
import ./layout { Field, LongField, Shell }
import ./sequence_table { SequenceTable }

view HomeScreen(edit archived: Bool = false) at "/" in Shell {
  live me = await Server.account.me()
  live summaries = await Server.sequences.list()
  live archived_count = @summaries.count(summary => summary.is_archived)
  var is_starting = false

  <title>"Sequences"</title>
  <main class="flow">
    <header>
      <hgroup>
        <h1>"Sequences"</h1>
        <p>"Each one is a job that a machine does, such as changing a cutter."</p>
      </hgroup>
      if @me.may_design {
        <button class="primary" on.click={@is_starting = true}>
          <Icon name={icons.plus}/>"New sequence"
        </button>
      }
    </header>
    if @summaries.is_empty() {
      <div class="empty">
        <h2>"No sequences yet"</h2>
        <p>"A programmer starts one by listing its states, and the events that could happen."</p>
        if @me.may_design {
          <button on.click={await start_example()}>"Try an example"</button>
        }
      </div>
    } else {
      <SequenceTable summaries={@summaries.filter(summary => @archived or not summary.is_archived)}>
        if @archived_count > 0 {
          <label>
            <input type="checkbox" checked={edit @archived}/>"Include {@archived_count} archived"
          </label>
        }
      </SequenceTable>
    }
  </main>
  if @is_starting { <NewSequenceDialog on.close={@is_starting = false}/> }
}

fn start_example() {
  id = await Server.example.start()
  router.push("/sequences/{id}/grid")
}

view NewSequenceDialog(on.close) {
  <dialog.Dialog aria-label="New sequence" on.close={on.close()}>
    <h2>"New sequence"</h2>
    <form
      on.submit={
        id = await Server.sequences.start(form)
        router.push("/sequences/{id}/outline")
      }
    >
      <Field label="Name" name="name" placeholder="Cutter change" required autofocus/>
      <Field label="Machine" name="machine" placeholder="VM 800 machining center" required/>
      <LongField label="What it does (optional)" name="purpose"/>
      <footer>
        <button class="primary">"Start sequence"</button>
        <button type="button" on.click={on.close()}>"Cancel"</button>
      </footer>
    </form>
  </dialog.Dialog>
}
