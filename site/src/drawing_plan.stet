// Where everything goes in the drawing, in pixels from the top of its center line.
//
// It's laid out like a wiring diagram, so that no label can cover another. The states are in one
// column, in their listed order. An arrow to the next state goes straight down. Any other leaves by
// the side, under its own label, and joins a lane that leads to its target. Lanes run down on the
// right and up on the left.
import ../../share/behavior { Behavior }
import ../../share/design { Outline, Term }

pub const line_height = 16
const margin = 16
const lane_gap = 16
const inlet_height = 26
const least_box_height = 58

pub type Side = below | right | left

pub data Point { x: Int, y: Int }
pub data StateBox { state: Term, top: Int, height: Int }

// One arrow stands for all of the events that lead from one state to another. Its label has a line
// for each, the last of which is at `label`.
pub data Arrow {
  from: Int,
  to: Int,
  events: List<Term>,
  side: Side,
  points: List<Point> = [],
  label: Point = Point { x: 0, y: 0 },
}

pub data Plan {
  half_width: Int,  // of a box
  boxes: List<StateBox> = [],
  arrows: List<Arrow> = [],
  left: Int = 0,
  right: Int = 0,
  height: Int = 0,
}

// What an arrow says, wherever it's put.
data Move { from: Int, event: Term, to: Int }

spec fn shows(arrows: [Arrow], move: Move) -> Bool {
  any arrow in arrows {
    arrow.from == move.from and arrow.to == move.to and arrow.events.has(move.event)
  }
}

spec fn adds_moves(after: [Arrow], before: [Arrow], added: [Arrow]) -> Bool {
  every move: Move {
    shows(after, move) == (shows(before, move) or shows(added, move))
  } and (not (are_labeled(before) and are_labeled(added)) or are_labeled(after))
}

spec fn are_labeled(arrows: [Arrow]) -> Bool {
  every arrow in arrows { not arrow.events.is_empty() }
}

spec fn is_agreed(move: Move, outline: Outline, behavior: Behavior) -> Bool {
  outline.events.has(move.event)
    and outline.has_state(move.to)
    and behavior.outcome(move.from, move.event.id) == :goes_to(move.to)
}

pub fn Plan.new(outline: Outline, behavior: Behavior) -> Plan {
  claim result.boxes.map(box => box.state) == outline.states

  // Every agreed move has an arrow, and no arrow or label stands for anything else.
  claim every move: Move {
    shows(result.arrows, move)
      == (outline.has_state(move.from) and is_agreed(move, outline, behavior))
  }

  claim are_labeled(result.arrows)

  widest_name = outline.states.map(state => text_width(state.name, 15)).max() else 0
  var plan = Plan { half_width: max(108, widest_name / 2 + margin), height: margin }
  for row, state in outline.states {
    invariant plan.boxes.map(box => box.state) == outline.states[..row]
    invariant every move: Move {
      shows(plan.arrows, move)
        == (outline.states[..row].any(it => it.id == move.from)
          and is_agreed(move, outline, behavior))
    }

    invariant are_labeled(plan.arrows)

    plan.add_row(state, arrows_from(outline, behavior, row))
  }

  plan.right = plan.add_lanes(:right)
  plan.left = -plan.add_lanes(:left)
  plan
}

// The lowest target comes first, so that a state's own arrows seldom cross each other.
fn arrows_from(outline: Outline, behavior: Behavior, row: Int) -> List<Arrow> {
  claim every move: Move {
    shows(result, move)
      == (move.from == outline.states[row].id and is_agreed(move, outline, behavior))
  }

  claim are_labeled(result)
  claim result.count(arrow => arrow.side is :below) <= 1

  from = outline.states[row].id
  var arrows = List<Arrow>()
  for target_row, target in reverse outline.states {
    invariant every move: Move {
      shows(arrows, move)
        == (move.from == from
          and is_agreed(move, outline, behavior)
          and outline.states[target_row..].any(it => it.id == move.to))
    }

    invariant arrows.count(arrow => arrow.side is :below)
      <= (if target_row > row + 1 { 0 } else { 1 })

    events = outline.events.filter(event => behavior.outcome(from, event.id) == :goes_to(target.id))
    if events.is_empty() { continue }
    side: Side = if target_row == row + 1 {
      :below
    } else if target_row > row {
      :right
    } else {
      :left
    }

    arrows.push(Arrow { from, to: target.id, events, side })
  }

  arrows
}

// A box is as tall as its labels need. Lanes come in at its top right and its bottom left.
fn Plan.add_row(edit self, state: Term, arrows: [Arrow]) {
  proved require arrows.count(arrow => arrow.side is :below) <= 1
  claim @boxes.map(box => box.state) == (old @boxes).map(box => box.state) + [state]
  claim adds_moves(@arrows, old @arrows, arrows)

  top = @height
  right_end =
    @add_outlets(arrows.filter(arrow => arrow.side is :right), @half_width, top + inlet_height / 2)
  left_end = @add_outlets(arrows.filter(arrow => arrow.side is :left), -@half_width, top)
  bottom = max(top + least_box_height, max(right_end + inlet_height / 2, left_end + inlet_height))
  @boxes.push(StateBox { state, top, height: bottom - top })

  down = copy arrows.first_where(arrow => arrow.side is :below)
  @height = bottom + 2 * line_height + line_height * (down?.events.size else 0) - 6
  if down is some(arrow) {
    points = [Point { x: 0, y: bottom }, Point { x: 0, y: @height }]
    @arrows.push(Arrow { ..arrow, points, label: Point { x: 10, y: @height - 18 } })
  }
}

// Starts each arrow at a box's edge, one under another, and returns how far down that has come.
fn Plan.add_outlets(edit self, arrows: [Arrow], x: Int, top: Int) -> Int {
  claim adds_moves(@arrows, old @arrows, arrows)

  var y = top
  for done, arrow in arrows {
    invariant adds_moves(@arrows, old @arrows, arrows[..done])

    y += line_height * arrow.events.size + 8
    label = Point { x: if x > 0 { x + 10 } else { x - 10 }, y: y - 5 }
    @arrows.push(Arrow { ..arrow, points: [Point { x, y }], label })
  }

  y
}

// The stretch of a lane that all of the arrows to one state share.
data Run { target: Int, inlet: Int, top: Int, bottom: Int }

// Finishes the arrows on one side, and returns how far out that side reaches.
fn Plan.add_lanes(edit self, side: Side) -> Int {
  claim adds_moves(@arrows, old @arrows, [])

  (direction, first_lane) = (if side is :right { 1 } else { -1 }, @labels_reach(side) + lane_gap)
  edge = direction * @half_width
  var lanes = List<List<Run>>()
  for run in @runs(side).sorted_by(run => run.bottom - run.top) {
    lane = lanes.find_where(taken => taken.all(other => are_apart(run, other))) else lanes.size
    if lane == lanes.size { lanes.push([]) }
    lanes[lane].push(run)

    x = direction * (first_lane + lane * lane_gap)
    for edit arrow in @arrows {
      if arrow.side != side or arrow.to != run.target { continue }
      y = arrow.points[0].y
      arrow.points.extend([
        Point { x, y },
        Point { x, y: run.inlet },
        Point { x: edge, y: run.inlet },
      ])
    }
  }

  first_lane + lanes.size * lane_gap
}

fn Plan.runs(self, side: Side) -> List<Run> {
  @boxes.filter_map(box => {
    starts = @arrows
      .filter(arrow => arrow.side == side and arrow.to == box.state.id)
      .map(arrow => arrow.points[0].y)
    inlet = if side is :right { box.top + 10 } else { box.top + box.height - 10 }
    Run {
      target: box.state.id,
      inlet,
      top: min(inlet, try starts.min()),
      bottom: max(inlet, try starts.max()),
    }
  })
}

fn are_apart(a: Run, b: Run) -> Bool { a.bottom < b.top or b.bottom < a.top }

// The lanes begin beyond this, so that none runs through a label.
fn Plan.labels_reach(self, side: Side) -> Int {
  var reach = @half_width
  for arrow in @arrows {
    if (arrow.side is :left) != (side is :left) { continue }
    for event in arrow.events {
      reach = max(reach, arrow.label.x.abs() + text_width(event.name, 13))
    }
  }

  reach
}

// This is a generous guess, since the font isn't known.
fn text_width(text: Str, font_size: Int) -> Int {
  var percent = 0
  for letter in text.chars {
    percent += match letter {
      'a'..='l' | 'n'..='v' | ' ' => 54
      'M' | 'W' | 'm' | '@' | '%' => 104
      '!'..='~' => 84
      else => 130
    }
  }

  percent * font_size / 100
}
