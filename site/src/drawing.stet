// The agreed behavior, drawn. drawing_plan.stet says where everything goes.
import extra/zoomable { Zoomable }
import ../../share/findings { Findings }
import ../../share/outcomes { Place }
import ../../share/sheet { Sheet }
import ./drawing_plan { Arrow, Plan, StateBox, line_height }

// `current` is the state to pick out, and `lit` has the combinations whose arrows are.
pub view Drawing(sheet: Sheet, current: Int?, lit: List<Place>, on.pick: Int) {
  live plan = Plan(sheet.outline, sheet.behavior())
  live found = sheet.findings()
  live width = @plan.right - @plan.left

  // Arrows share lanes, so the lit ones are drawn last.
  live arrows = @plan.arrows.sorted_by(arrow => is_lit(arrow, lit))

  // On a narrow screen the drawing is under its panel, which has to stay in view.
  task follow_current {
    restart on current

    if current is some(id) and Window.matches_media("(min-width: 60.1rem)") {
      Window.scroll_into_view("state-{id}")
    }
  }

  <div class="paper">
    <Zoomable label="The agreed behavior">
      <svg
        viewBox="{@plan.left} 0 {@width} {@plan.height}"
        width="{@width}"
        height="{@plan.height}"
      >
        for arrow in @arrows key (arrow.from, arrow.to) { <ArrowLine arrow={arrow} lit={lit}/> }
        for box in @plan.boxes key box.state.id {
          <StateShape
            box={box}
            half_width={@plan.half_width}
            is_rest={box.state.id == sheet.outline.rest}
            is_current={box.state.id == current}
            found={@found}
            on.pick={on.pick(box.state.id)}
          />
        }
      </svg>
    </Zoomable>
  </div>
}

fn is_lit(arrow: Arrow, lit: [Place]) -> Bool {
  arrow.events.any(term => lit.has(Place { state: arrow.from, event: term.id }))
}

view ArrowLine(arrow: Arrow, lit: List<Place>) {
  live tip = arrow.points[arrow.points.size - 1]
  live turn = match arrow.side {
    :below => 90
    :right => 180
    :left => 0
  }

  <g id="arrow-{arrow.from}-{arrow.to}" class="arrow" class.is-lit={is_lit(arrow, lit)}>
    <polyline points={arrow.points.map(point => "{point.x},{point.y}").join(" ")}/>
    <path d="M0 0 -9 4.5 -9 -4.5Z" transform="translate({@tip.x} {@tip.y}) rotate({@turn})"/>

    // A dot marks where it joins a lane, to tell that from a crossing.
    if arrow.side is not :below {
      <circle cx="{arrow.points[1].x}" cy="{arrow.points[1].y}" r="3"/>
    }
    for i, term in arrow.events {
      <text
        x="{arrow.label.x}"
        y="{arrow.label.y - line_height * (arrow.events.size - 1 - i)}"
        text-anchor={if arrow.side is :left { "end" } else { "start" }}
        class.is-lit={lit.has(Place { state: arrow.from, event: term.id })}
      >
        {term.name}
      </text>
    }
  </g>
}

view StateShape(
  box: StateBox,
  half_width: Int,
  is_rest: Bool,
  is_current: Bool,
  found: Findings,
  on.pick,
) {
  live id = box.state.id
  live middle = box.top + box.height / 2
  live remarks = remarks_on(@id, is_rest, found)

  <g
    id="state-{@id}"
    class="state"
    class.is-rest={is_rest}
    class.is-trap={found.no_way_back.has(@id)}
    class.is-unreachable={found.unreachable.has(@id)}
    role="button"
    tabindex="0"
    aria-pressed={is_current}
    on.click={on.pick()}
    on.keydown.enter={on.pick()}
    on.keydown.space.prevent={on.pick()}
  >
    <rect
      x="{-half_width}"
      y="{box.top}"
      width="{2 * half_width}"
      height="{box.height}"
      rx={if is_rest { "12" } else { "5" }}
    />
    <text class="name" y="{@middle + 5 - 7 * @remarks.size}">{box.state.name}</text>
    for i, remark in @remarks key i {
      <text class="remark" y="{@middle + 20 - 7 * @remarks.size + 14 * i}">{remark}</text>
    }
  </g>
}

// There's room for two lines under a state's name.
fn remarks_on(id: Int, is_rest: Bool, found: Findings) -> List<Text> {
  var remarks = List<Text>()
  match (found.unreachable.has(id), found.no_way_back.has(id)) {
    (true, true) => remarks.push("Unreachable, and no way back")
    (true, false) => remarks.push("Unreachable")
    (false, true) => remarks.push("No way back")
    (false, false) => if is_rest { remarks.push("Rest state") }
  }

  unanswered = found.unanswered.count(place => place.state == id)
  if unanswered > 0 { remarks.push("{unanswered} unanswered") }
  remarks
}
