// What's missing or dangerous in the agreed behavior, with a way to look into each.
import icons { Icon }
import ../../share/outcomes { Place }
import ../../share/sheet { Sheet }
import ../../src/sequences
import ./saved_walks { WalkList, walk_address }
import ./sequence_layout { SequenceLayout }
import ./squares { cell_address, squares_of }

view FindingsScreen(id: Text) at "/sequences/{id}/findings" in SequenceLayout {
  live sheet = await Server.sequences.sheet(id)
  live found = @sheet.findings()
  live changed_walks = @sheet.changed_walks()
  live rest = @sheet.outline.name_of(@sheet.outline.rest)

  <div class="findings">
    <section class="card stack" id="no-way-back">
      <Heading count={@found.no_way_back.size} title="No way back">
        "No series of agreed outcomes leads from these states to “{@rest}”."
      </Heading>
      <ul class="list">
        for state in @found.no_way_back { <Trap sheet={@sheet} state={state}/> }
      </ul>
    </section>
    <section class="card stack" id="unreachable">
      <Heading count={@found.unreachable.size} title="Unreachable">
        "No series of agreed outcomes leads from “{@rest}” to these states."
      </Heading>
      <ul class="list">
        for state in @found.unreachable { <Island sheet={@sheet} state={state}/> }
      </ul>
    </section>
    if not @changed_walks.is_empty() {
      <section class="card stack" id="changed-walks">
        <Heading count={@changed_walks.size} title="Saved walks that have changed">
          "If the new ending is right, remove the walk under “Try it”, and save it again."
        </Heading>
        <WalkList sheet={@sheet} listed={@changed_walks} may_remove={false}/>
      </section>
    }
    <section class="card stack" id="unanswered">
      <Heading count={@found.unanswered.size} title="Unanswered">
        "Nothing has been agreed for these events, so nobody knows what the machine would do."
      </Heading>
      <Unanswered sheet={@sheet} places={@found.unanswered}/>
    </section>
  </div>
}

view Heading(count: Int, title: Str, children: view()) {
  <hgroup>
    <h2>
      {title}" "<span class="badge {if count == 0 { "success" } else { "danger" }}">"{count}"</span>
    </h2>
    <p>
      if count == 0 { "There are none." } else { children() }
    </p>
  </hgroup>
}

view Trap(sheet: Sheet, state: Int) {
  live way_in = sheet.behavior().route(sheet.outline.rest, state)
  live name = sheet.outline.name_of(state)

  <li>
    <div>
      <b>{@name}</b>
      if @way_in is some(route) {
        <small>"The machine gets stuck here after: {sheet.outline.names_of(route)}"</small>
      } else {
        <small>"It can't be reached yet either."</small>
      }
    </div>
    if @way_in is some(route) {
      <a
        class="button small"
        href={walk_address(sheet.id, sheet.outline.rest, route)}
        aria-label="Try getting stuck in {@name}"
      >
        <Icon name={icons.play}/>"Try it"
      </a>
    }
  </li>
}

view Island(sheet: Sheet, state: Int) {
  live has_way_in = sheet.agreed.any(agreed => agreed.answer.outcome == :goes_to(state))

  <li>
    <div>
      <b>{sheet.outline.name_of(state)}</b>
      <small>
        if @has_way_in {
          "Only other unreachable states lead here."
        } else {
          "No agreed outcome leads here."
        }
      </small>
    </div>
    <a class="button small" href="/sequences/{sheet.id}/drawing?state={state}">
      <Icon name={icons.workflow}/>"Show"
    </a>
  </li>
}

view Unanswered(sheet: Sheet, places: List<Place>) {
  live squares = squares_of(sheet)

  <dl>
    for state in sheet.outline.states if places.any(place => place.state == state.id) {
      <div>
        <dt>{state.name}</dt>
        <dd>
          for place in places if place.state == state.id key place.event {
            standing = @squares[place].standing()
            <a class="gap is-{standing.name}" href={cell_address(sheet.id, place)}>
              {sheet.outline.name_of(place.event)}
              if standing is not :blank { <small>" {standing.title}"</small> }
            </a>
          }
        </dd>
      </div>
    }
  </dl>
}
