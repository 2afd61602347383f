// The grid has a row for each state and a column for each event. A cell opens beside it.
import fields
import icons { Icon }
import router
import extra/data_table
import extra/data_table { Query }
import extra/data_table/cells
import ../../share/design { Outline, max_terms }
import ../../share/outcomes { Place }
import ../../share/sheet { Sheet }
import ../../src/account
import ../../src/sequences
import ./next_links { NextLinks }
import ./outcome_label { OutcomeLabel }
import ./sequence_layout { SequenceLayout }
import ./squares { Square, Standing, cell_address, squares_of }

pub view GridLayout(id: Text, children: view()) at "/sequences/{id}/grid" in SequenceLayout {
  live me = await Server.account.me()
  live sheet = await Server.sequences.sheet(id)

  if @sheet.outline.events.is_empty() {
    <div class="empty">
      <h2>"There's nothing to ask yet"</h2>
      <p>"The grid needs at least one event."</p>
      <a class="button" href="/sequences/{id}/outline">"List the states and events"</a>
    </div>
  } else {
    <Workbench sheet={@sheet} may_decide={@me.may_decide}>children()</Workbench>
  }
}

view GridScreen(id: Text) at "/sequences/{id}/grid" in GridLayout {}

pub view Workbench(sheet: Sheet, may_decide: Bool = false, children: view()) {
  live squares = squares_of(sheet)

  <div class="workbench">
    <div class="stack">
      <div class="row toolbar">
        if sheet.release is some(number) {
          <span class="muted">
            "Release {number} never changes. Open a cell for its note, and who proposed and agreed it."
          </span>
        } else {
          <Legend squares={@squares.values()}/>

          // While a cell is open, its panel has these.
          if router.segments().last() == "grid" {
            <NextLinks id={sheet.id} squares={@squares.values()}/>
          }
        }
      </div>
      <Grid sheet={sheet} squares={@squares} may_decide={may_decide}/>
    </div>
    children()
  </div>
}

view Legend(squares: List<Square>) {
  <ul class="legend" aria-label="Progress">
    for standing in Standing.all {
      count = squares.count(square => square.standing() == standing)
      <li><i class="is-{standing.name}"></i>"{standing.title} "<b>"{count}"</b></li>
    }

    // Each of these cells is in one of the counts above too.
    <li class="objection">
      <Icon name={icons.flag}/>"Cells with a standing objection "
      <b>"{squares.count(square => square.has_objection)}"</b>
    </li>
  </ul>
}

data Row { id: Int, name: Text }

Row is fields.Fields

// Each event's column has its id for a field.
view Grid(sheet: Sheet, squares: Map<Place, Square>, may_decide: Bool) {
  live rows = sheet.outline.states.map(state => Row { id: state.id, name: state.name })
  live columns = [data_table.column("name", "In this state", sortable: false)]
    + sheet.outline.events.map(
      event => data_table.column("{event.id}", event.name, has_data: false)
    )
  live table = data_table.table(@rows, row => "{row.id}", @columns, Query { page_size: max_terms })

  // Tab stops at just one cell and its heading, and the arrow keys move among the cells.
  var last_focused: Place? = none
  live tab_stop = if @last_focused is some(place) and squares.has(place) {
    place
  } else {
    squares.keys()[0]
  }

  <data_table.Table
    table={@table}
    label="States and events"
    cards={false}
    class="pin-first review-grid"
  >
    view header(index, column) {
      if column.field.to_int() is some(event_id) {
        <th scope="col">
          if not may_decide {
            <div class="event-name"><span class="name">{column.label}</span></div>
            return
          }
          <a
            class="event-name"
            href="/sequences/{sheet.id}/grid/{event_id}"
            title="List this column's proposals, to agree them in one go"
            tabindex={if event_id == @tab_stop.event { "0" } else { "-1" }}
          >
            <span class="name">{column.label}</span><Icon name={icons.list_checks}/>
          </a>
        </th>
      } else {
        <data_table.Header table={@table} index={index} column={column}/>
      }
    }
    view cell(row, field) {
      if field.to_int() is some(event_id) {
        square = squares.get(Place { state: row.id, event: event_id }) else return
        <SquareLink
          sheet={sheet}
          square={square}
          tabindex={if square.place == @tab_stop { "0" } else { "-1" }}
          on.focus={@last_focused = square.place}
          on.keydown={
            move = cells.move_for(event.key, event.ctrl or event.meta, false) else return
            if event.alt { return }
            event.prevent_default()
            Window.focus(square_id(neighbor(sheet.outline, square.place, move)))
          }
        />
      } else {
        <span class="state-name">
          {row.name}
          if row.id == sheet.outline.rest { <small class="muted">"Rest state"</small> }
        </span>
      }
    }
  </data_table.Table>
}

fn neighbor(outline: Outline, place: Place, move: cells.Move) -> Place {
  line = outline.states.find_where(term => term.id == place.state) else return place
  column = outline.events.find_where(term => term.id == place.event) else return place
  last = cells.Cell { line: outline.states.size - 1, column: outline.events.size - 1 }
  next = cells.Cell { line, column }.after(move, last, 10)
  Place { state: outline.states[next.line].id, event: outline.events[next.column].id }
}

pub fn square_id(place: Place) -> HtmlName { "square-{place.state}-{place.event}" }

view SquareLink(sheet: Sheet, square: Square, ...a) {
  live address = cell_address(sheet.id, square.place, release: sheet.release)
  live standing = square.standing()

  <a
    id={square_id(square.place)}
    class="square is-{@standing.name}"
    href={@address}
    aria-current={if router.url == "{@address}" { "true" }}
    ...
  >
    if square.agreed is some(answer) {
      <OutcomeLabel outcome={answer.outcome} outline={sheet.outline}/>
      if not square.proposed.is_empty() { <small class="pending">"Change proposed"</small> }
    } else if square.proposed is [only] {
      <OutcomeLabel outcome={only.outcome} outline={sheet.outline}/>
      <small>{@standing.title}</small>
    } else if @standing is :blank {
      <Icon name={icons.circle_help}/><span class="sr-only">"Blank"</span>
    } else {
      "{square.proposed.size} proposals"
      <small>{@standing.title}</small>
    }

    // A square that says "Objected to" needs no other mark.
    if square.has_objection and @standing is not :objected {
      <small class="objection"><Icon name={icons.flag}/>"Objection"</small>
    }
  </a>
}
