// The grid has a row for each state and a column for each event. A cell opens beside it.
import fields
import icons { Icon }
import router
import extra/data_table
import extra/data_table { Query }
import ../../share/design { max_terms }
import ../../share/outcomes { Place }
import ../../share/sheet { Sheet }
import ../../src/sequences
import ./outcome_label { OutcomeLabel }
import ./sequence_layout { SequenceLayout }
import ./squares { Square, Standing, cell_address, squares_of }

pub view GridLayout(id: Text, children: view()) at "/sequences/{id}/grid" in SequenceLayout {
  live sheet = await Server.sequences.sheet(id)
  live squares = squares_of(@sheet)

  if @squares.size == 0 {
    <div class="empty">
      <h2>"There's nothing to ask yet"</h2>
      <p>"The grid needs at least one event."</p>
      <a class="button" href="/sequences/{id}/outline">"List the states and events"</a>
    </div>
  } else {
    <div class="workbench">
      <div class="stack">
        <Legend squares={@squares.values()}/>
        <Grid sheet={@sheet} squares={@squares}/>
      </div>
      children()
    </div>
  }
}

view GridScreen(id: Text) at "/sequences/{id}/grid" in GridLayout {}

view Legend(squares: List<Square>) {
  <ul class="legend" aria-label="Progress">
    for standing in Standing.all {
      count = squares.count(square => square.standing() == standing)
      <li><i class="is-{standing.name}"></i>"{standing.title} "<b>"{count}"</b></li>
    }
  </ul>
}

data Row { id: Int, name: Text }

Row is fields.Fields

// Each event's column has its id for a field.
view Grid(sheet: Sheet, squares: Map<Place, Square>) {
  live rows = sheet.outline.states.map(state => Row { id: state.id, name: state.name })
  live columns = [data_table.column("name", "In this state", sortable: false)]
    + sheet.outline.events.map(
      event => data_table.column("{event.id}", event.name, has_data: false)
    )
  live table = data_table.table(@rows, row => "{row.id}", @columns, Query { page_size: max_terms })

  <data_table.Table
    table={@table}
    label="States and events"
    cards={false}
    class="pin-first review-grid"
  >
    view cell(row, field) {
      if field.to_int() is some(event) {
        square = squares.get(Place { state: row.id, event }) else return
        <SquareLink sheet={sheet} square={square}/>
      } else {
        <span class="state-name">
          {row.name}
          if row.id == sheet.outline.rest { <small class="muted">"Rest state"</small> }
        </span>
      }
    }
  </data_table.Table>
}

view SquareLink(sheet: Sheet, square: Square) {
  live address = cell_address(sheet.id, square.place)
  live standing = square.standing()

  <a
    id="square-{square.place.state}-{square.place.event}"
    class="square is-{@standing.name}"
    href={@address}
    aria-current={if router.url == "{@address}" { "true" }}
  >
    if square.agreed is some(answer) {
      <OutcomeLabel outcome={answer.outcome} outline={sheet.outline}/>
      if not square.proposed.is_empty() { <small class="pending">"Change proposed"</small> }
    } else if square.proposed is [only] {
      <OutcomeLabel outcome={only.outcome} outline={sheet.outline}/>
      <small>{@standing.title}</small>
    } else if @standing is :blank {
      <Icon name={icons.circle_help}/><span class="sr-only">"Blank"</span>
    } else {
      "{square.proposed.size} proposals"
      <small>{@standing.title}</small>
    }
  </a>
}
