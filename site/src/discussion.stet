// What has been said and done about one combination.
import widgets/relative_time { RelativeTime }
import ../../src/cells { Cell }
import ./history_screen { deed_words }

pub view Discussion(id: Text, cell: Cell) {
  <h3>"Discussion"</h3>
  if cell.history_size > cell.history.size {
    <small class="muted">
      "These are the latest {cell.history.size} of {cell.history_size.with_commas()} entries. "
      <a href="/sequences/{id}/history">"The history has them all."</a>
    </small>
  }
  if not cell.history.is_empty() {
    <ol>
      for line in cell.history {
        <li class.is-comment={line.deed is :commented}>
          <small class="muted">
            <b>{line.actor}</b>" {deed_words(line.deed).lower_ascii()} · "
            <RelativeTime at={line.at} is_past={true}/>
          </small>
          <p>{line.detail}</p>
        </li>
      }
    </ol>
  }
  <form
    on.submit={
      await Server.cells.comment(id, cell.place, form)
      form.reset()
    }
  >
    <div>
      <textarea
        name="text"
        aria-label="Your comment"
        placeholder="Ask or explain something"
        required
      ></textarea>
    </div>
    <div><button class="small">"Comment"</button></div>
  </form>
}
