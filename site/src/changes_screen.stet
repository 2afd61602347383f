// What has changed from a release to a later one, or to the working copy.
import extra/data_table
import ../../src/comparison { Change }
import ../../src/releases
import ./sequence_layout { SequenceLayout }

// With no `to`, the comparison is with the working copy.
view ChangesScreen(
  id: Text,
  edit from: Int = 1,
  edit to: Int? = none,
) at "/sequences/{id}/releases/changes" in SequenceLayout {
  live listed = await Server.releases.list(id)
  live found = await Server.releases.compare(id, @from, @to)
  live later = @found.to.map(number => "release {number}") else "the working copy"

  fn start_from(number: Int) {
    @from = number
    if @to is some(later_number) and later_number <= number { @to = none }
  }

  <div class="row choices">
    <label>
      "From"
      <select value={@from} on.change={start_from(value)}>
        for it in @listed { <option value="{it.number}">"Release {it.number}"</option> }
      </select>
    </label>
    <label>
      "To"
      <select value={edit @to}>
        <option value="">"Working copy"</option>
        for it in @listed if it.number > @from {
          <option value="{it.number}">"Release {it.number}"</option>
        }
      </select>
    </label>
  </div>
  <h2>"{count_of(@found.changes)} from release {@found.from} to {@later}"</h2>
  <ChangeTable changes={@found.changes}/>
}

pub fn count_of(changes: [Change]) -> Text {
  if changes.is_empty() { "No changes" } else { changes.size.with_noun("change", "changes") }
}

pub view ChangeTable(changes: List<Change>) {
  live columns = [("about", "What"), ("before", "Before"), ("after", "After")].map(
    ((field, label)) => data_table.column(field, label, sortable: false, cell_class: "wrap")
  )
  live table = data_table.table(changes, change => "{change.number}", @columns)

  if changes.is_empty() { return }
  <data_table.Table table={@table} label="Changes">
    view cell(change, field) {
      words = @table.cell_text(change, field)
      if words.is_blank() {
        <span class="muted">"None"</span>
      } else {
        <span class="words">{words}</span>
      }
    }
  </data_table.Table>
  <data_table.Footer table={@table}/>
}
