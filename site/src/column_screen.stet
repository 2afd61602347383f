// One event's proposals in every state, which an engineer can agree to in one go.
import icons { Icon }
import extra/data_table
import extra/data_table { Query }
import ../../share/design { Outline }
import ../../share/outcomes { Answer }
import ../../src/columns { ColumnLine }
import ./outcome_label { OutcomeLabel }
import ./sequence_layout { SequenceLayout }
import ./squares { cell_address }

view ColumnScreen(id: Text, event_id: Int) at "/sequences/{id}/grid/{event_id}" in SequenceLayout {
  live column = await Server.columns.open(id, event_id)

  <section class="stack column-list" aria-label="This column">
    <header class="row">
      <hgroup>
        <h2>"Proposals for “{@column.event.name}”"</h2>
        if not @column.event.note.is_blank() { <p>{@column.event.note}</p> }
      </hgroup>
      <a class="button ghost small end" href="/sequences/{id}/grid">
        <Icon name={icons.undo_2}/>"Back to the grid"
      </a>
    </header>
    if @column.lines.is_empty() {
      <p class="empty">"Nothing is proposed for this event."</p>
    } else {
      <LineTable id={id} outline={@column.outline} lines={@column.lines}/>
    }
  </section>
}

view LineTable(id: Text, outline: Outline, lines: List<ColumnLine>) {
  live headings = [
    data_table.column("in", "In this state", cell_class: "wrap", has_data: false),
    data_table.column("proposed", "Proposed", cell_class: "wrap", has_data: false),
    data_table.column("author", "By", cell_class: "wrap", has_data: false),
    data_table.column("replaced", "Would replace", cell_class: "wrap", has_data: false),
  ]

  // It's all one page, so that no line is out of sight.
  live table = data_table.table(
    lines,
    line => "{line.state.id} {line.proposal.version.author_id}",
    @headings,
    Query { page_size: lines.size },
  )

  <data_table.Table table={@table} label="Proposals">
    view cell(line, field) {
      match field {
        "in" => <div class="words">
          <a href={cell_address(id, line.proposal.version.place)}>{line.state.name}</a>
          if not line.state.note.is_blank() { <small class="muted">{line.state.note}</small> }
        </div>
        "proposed" => <WholeAnswer answer={line.proposal.answer} outline={outline}/>
        "author" => "{line.proposal.author}"
        else => if line.replaces is some(agreed) {
          <WholeAnswer answer={agreed} outline={outline}/>
        }
      }
    }
  </data_table.Table>
}

view WholeAnswer(answer: Answer, outline: Outline) {
  <div class="words">
    <OutcomeLabel outcome={answer.outcome} outline={outline}/>
    if not answer.note.is_blank() { <p>{answer.note}</p> }
  </div>
}
