import ../../share/outcomes { Outcome }

type SmallState = Int where 0 <= it <= 6
type SmallEvent = Int where 10 <= it <= 13
type Moves = List<(SmallState, SmallEvent, SmallState)>

// The states are listed in the reverse order of their ids, so that the two can't be confused.
fn drawn(moves: Moves) -> (Behavior, Plan) {
  outline = Outline {
    states: List.filled_by(7, i => Term { id: 6 - i, name: "State" }),
    events: List.filled_by(4, i => Term { id: 10 + i, name: "An event with a rather long name" }),
    rest: 0,
  }

  var agreed = Behavior {}
  for (from, event, to) in moves {
    agreed.rows.get_or_insert(from, Map())[event] = if from == to {
      Outcome.stays
    } else {
      :goes_to(to)
    }
  }

  (copy agreed, Plan(outline, agreed))
}

fn is_on_box(plan: Plan, state: Int, point: Point) -> Bool {
  box = plan.boxes.first_where(it => it.state.id == state) else return false
  (is_level, is_on_end) = (
    box.top < point.y < box.top + box.height,
    point.y == box.top or point.y == box.top + box.height,
  )
  (point.x.abs() == plan.half_width and is_level) or (point.x == 0 and is_on_end)
}

// The box that a label or a straight piece of an arrow covers.
data Area { left: Int, right: Int, top: Int, bottom: Int }

fn Area.meets(self, other: Area) -> Bool {
  @left <= other.right and other.left <= @right and @top <= other.bottom and other.top <= @bottom
}

fn label_area(arrow: Arrow) -> Area {
  (x, y, width) = (arrow.label.x, arrow.label.y, text_width(arrow.events[0].name, 13))
  left = if arrow.side is :left { x - width } else { x }
  Area { left, right: left + width, top: y - line_height * arrow.events.size + 4, bottom: y + 3 }
}

fn pieces(arrow: Arrow) -> List<Area> {
  List.filled_by(arrow.points.size - 1, i => {
    (a, b) = (arrow.points[i], arrow.points[i + 1])
    Area { left: min(a.x, b.x), right: max(a.x, b.x), top: min(a.y, b.y), bottom: max(a.y, b.y) }
  })
}

test "each agreed move is drawn once, from its state's box to its target's" (moves: Moves) {
  (agreed, plan) = drawn(moves)
  for from in 0..7 {
    for event in 10..14 {
      arrows = plan.arrows.filter(it => it.from == from and it.events.any(term => term.id == event))
      expected: List<Int> = if agreed.outcome(from, event) is some(:goes_to(to)) {
        [to]
      } else {
        []
      }

      expect arrows.map(it => it.to) == expected
    }
  }

  for arrow in plan.arrows {
    expect is_on_box(plan, arrow.from, arrow.points[0])
    expect is_on_box(plan, arrow.to, arrow.points[arrow.points.size - 1])
    expect arrow.points.all(point => plan.left < point.x < plan.right and 0 < point.y < plan.height)
  }
}

test "nothing runs through a label, and arrows to different states never share a line" (
  moves: Moves,
) {
  arrows = drawn(moves).1.arrows
  for i, a in arrows {
    for j, b in arrows {
      expect i == j or not label_area(a).meets(label_area(b))
      expect not pieces(b).any(piece => piece.meets(label_area(a)))
      if a.to == b.to { continue }
      for one in pieces(a) {
        parallel = pieces(b).filter(other => (one.top == one.bottom) == (other.top == other.bottom))
        expect not parallel.any(other => one.meets(other))
      }
    }
  }
}
