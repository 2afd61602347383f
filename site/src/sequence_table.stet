// How far each sequence has come.
import extra/data_table
import ../../src/sequences { Summary }

// Its children go in the toolbar.
pub view SequenceTable(summaries: List<Summary>, children: view()) {
  live columns = [
    data_table.column("details.name", "Sequence", cell_class: "wrap"),
    data_table.column("details.machine", "Machine", filter: true, cell_class: "wrap"),
    data_table.column("progress", "Agreed", has_data: false),
    data_table.column("findings", "States", has_data: false),
    data_table.column("latest", "Release", has_data: false),
    data_table.column("waiting", "Waiting for you", has_data: false),
  ]
  live table =
    data_table.table(summaries, summary => summary.id, @columns, default_sort: "details.name")

  <data_table.DataTable table={@table} label="Sequences" empty="Every sequence has been archived.">
    view filters() { children() }
    view cell(summary, field) {
      match field {
        "details.name" => <a class="row-link" href="/sequences/{summary.id}/grid">
          {summary.details.name}
        </a>
        "progress" => <Progress summary={summary}/>
        "findings" => <StateFindings summary={summary}/>
        "latest" => <LatestRelease summary={summary}/>
        "waiting" => <Waiting summary={summary}/>
        else => "{@table.cell_text(summary, field)}"
      }
    }
  </data_table.DataTable>
}

view Progress(summary: Summary) {
  <span class="row">
    <progress
      aria-label="Agreed"
      max="{max(1, summary.combinations)}"
      value="{summary.agreed}"
    ></progress>
    "{summary.agreed} of {summary.combinations}"
  </span>
}

view StateFindings(summary: Summary) {
  <span class="row">
    if summary.no_way_back > 0 {
      <span class="badge danger">"{summary.no_way_back} with no way back"</span>
    }
    if summary.unreachable > 0 {
      <span class="badge warning">"{summary.unreachable} unreachable"</span>
    }
    if summary.no_way_back + summary.unreachable == 0 { <span class="muted">"All connected"</span> }
  </span>
}

view LatestRelease(summary: Summary) {
  <span class="row release">
    if summary.release.latest is some(number) {
      "Release {number} "
      if summary.release.has_changed {
        <span class="badge warning">"Changed since"</span>
      } else {
        <span class="muted">"Unchanged"</span>
      }
    } else {
      <span class="muted">"None yet"</span>
    }
  </span>
}

view Waiting(summary: Summary) {
  <span class="row">
    if summary.release.awaits_me { <span class="badge primary">"1 release to sign"</span> }
    if summary.to_review > 0 {
      <span class="badge primary">"{summary.to_review} to review"</span>
    }
    if summary.objections > 0 {
      <span class="badge danger">{summary.objections.with_noun("objection", "objections")}</span>
    }
  </span>
}
