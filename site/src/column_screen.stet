// One event's proposals in every state, which an engineer can agree to in one go.
import icons { Icon }
import extra/data_table
import extra/data_table { Query }
import ../../share/design { Outline }
import ../../src/columns { ColumnLine }
import ../../src/decisions
import ./outcome_label { OutcomeWithNote }
import ./proposal_card { Unread }
import ./sequence_layout { SequenceLayout }
import ./squares { cell_address }
import ./ticks { Ticks }
import ./visits

// What a press came to. `refused` names each line that wasn't agreed, and says why.
data Report { agreed: Int, refused: List<(Text, Text)> }

view ColumnScreen(id: Text, event_id: Int) at "/sequences/{id}/grid/{event_id}" in SequenceLayout {
  live column = await Server.columns.open(id, event_id)
  live address = "/sequences/{id}/grid/{event_id}"
  var ticks = Ticks.empty(:pending)
  live ticked = @ticks.among(@column.lines)
  var report: Report? = none

  task begin_visit {
    @ticks = visits.begin(@address, Ticks(@column.lines), Ticks.empty(:forgotten))
  }

  task follow_colleagues {
    restart on @column

    @ticks.follow(@column.lines)
  }

  task remember_ticks {
    restart on @ticks

    visits.keep(@address, @ticks)
  }

  action agree() {
    skip if running

    // A line that's refused may be gone by the time that the answer comes.
    titles = Map.of(@ticked, it => (it.proposal.version.place, title(it, @column.outline)))
    @report = none
    newest_shown = @column.lines.map(it => it.newest).max() else 0
    tally =
      await Server.decisions.agree_column(id, event_id, @ticks.seen(@column.lines), newest_shown)
    refused = tally.refused.map(it => (titles[it.place], it.reason))
    @report = Report { agreed: tally.agreed.size, refused }
    Window.focus("column-report")
  }

  <section class="stack column-list" aria-label="This column">
    <header class="row">
      <hgroup>
        <h2>"Proposals for “{@column.event.name}”"</h2>
        if not @column.event.note.is_blank() { <p>{@column.event.note}</p> }
      </hgroup>
      <a class="button ghost small end" href="/sequences/{id}/grid">
        <Icon name={icons.undo_2}/>"Back to the grid"
      </a>
    </header>
    if @report is some(latest) { <ReportNotice report={latest}/> }
    if @column.lines.is_empty() {
      <p class="empty">"Nothing is proposed for this event."</p>
    } else {
      // A box that was unticked after the press would still be agreed, so they're locked meanwhile.
      <LineTable
        id={id}
        outline={@column.outline}
        lines={@column.lines}
        ticks={edit @ticks}
        is_locked={agree.running}
      />
      <footer class="row">
        if @ticked.is_empty() {
          <span class="muted">"Nothing is ticked."</span>
        } else {
          <button class="primary" disabled={agree.running} on.click={agree()}>
            <Icon name={icons.check}/>
            "Agree to {@ticked.size.with_noun("proposal", "proposals")}"
          </button>
        }
        <small class="muted">"To object, follow a line's link to its cell."</small>
      </footer>
    }
  </section>
}

fn title(line: ColumnLine, outline: Outline) -> Text {
  "{line.state.name}: {line.proposal.answer.outcome.words(outline)}, by {line.proposal.author}"
}

view ReportNotice(report: Report) {
  <div
    id="column-report"
    class="alert report {if report.refused.is_empty() { "success" } else { "warning" }}"
    role="status"
    tabindex="-1"
  >
    <b>
      "{report.agreed.with_noun("proposal was", "proposals were")} agreed."
      if not report.refused.is_empty() {
        " {report.refused.size.with_noun("ticked line wasn't", "ticked lines weren't")}:"
      }
    </b>
    if not report.refused.is_empty() {
      <ul>
        for i, (line, reason) in report.refused key i { <li>"{line}. {reason}"</li> }
      </ul>
    }
  </div>
}

view LineTable(
  id: Text,
  outline: Outline,
  lines: List<ColumnLine>,
  edit ticks: Ticks,
  is_locked: Bool,
) {
  live headings = [
    data_table.column("in", "In this state", cell_class: "wrap", has_data: false),
    data_table.column("proposed", "Proposed", cell_class: "wrap", has_data: false),
    data_table.column("author", "By", cell_class: "wrap", has_data: false),
    data_table.column("replaced", "Would replace", cell_class: "wrap", has_data: false),
  ]

  // It's all one page, so that no line is out of sight.
  live table = data_table.table(
    lines,
    line => "{line.state.id} {line.proposal.version.author_id}",
    @headings,
    Query { page_size: lines.size },
  )

  <data_table.Table table={@table} label="Proposals">
    view cell(line, field) {
      match field {
        "in" => <div class="state">
          <input
            type="checkbox"
            aria-label={title(line, outline)}
            data-never-store=""
            disabled={is_locked or not @ticks.may_tick(line)}
            checked={@ticks.has(line)}
            on.change={@ticks.set(line, checked)}
          />
          <div class="words">
            <a href={cell_address(id, line.proposal.version.place)}>{line.state.name}</a>
            if not line.state.note.is_blank() { <small class="muted">{line.state.note}</small> }
          </div>
        </div>
        "proposed" => <div class="words">
          <OutcomeWithNote answer={line.proposal.answer} outline={outline}/>
          <Caution line={line} ticks={edit @ticks}/>
        </div>
        "author" => "{line.proposal.author}"
        else => if line.replaces is some(agreed) {
          <div class="words"><OutcomeWithNote answer={agreed} outline={outline}/></div>
        }
      }
    }
  </data_table.Table>
}

// Says why a line can't be ticked, or doesn't start ticked.
view Caution(line: ColumnLine, edit ticks: Ticks) {
  live version = line.proposal.version

  if line.is_passed_over {
    <small class="warning">"This was passed over when the present outcome was agreed."</small>
  }
  if line.proposal.refusal is some(reason) {
    <small class="warning">{reason}</small>
    return
  }

  if line.proposal.is_held {
    <small class="danger">"You have a standing objection to this outcome."</small>
  }
  if line.rivals > 0 {
    <small class="warning">"This cell has {line.rivals + 1} proposals. Tick one at most."</small>
  }
  if not @ticks.may_tick(line) {
    <Unread
      current={@version}
      reading={@ticks.reading}
      opened="list"
      on.open={@ticks.read_again(@version)}
    />
  }
}
