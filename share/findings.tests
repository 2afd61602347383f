import ./design { Term }
import ./outcomes { Outcome }

// States are numbered from 0, which is rest, and events from 10.
fn outline_of(states: Int, events: Int) -> Outline {
  Outline {
    states: List.filled_by(states, i => Term { id: i, name: "State" }),
    events: List.filled_by(events, i => Term { id: 10 + i, name: "Event" }),
    rest: 0,
  }
}

fn behavior_of(agreed: [(Int, Int, Outcome)]) -> Behavior {
  var built = Behavior {}
  for (state, event, outcome) in agreed { built.rows.get_or_insert(state, Map())[event] = outcome }
  built
}

test "a loop that never comes back to rest has no way back, though it has ways out" {
  agreed = behavior_of([
    (0, 10, :goes_to(1)), (1, 10, :goes_to(2)), (2, 10, :goes_to(1)), (3, 10, :goes_to(0)),
  ])
  expect Findings(outline_of(4, 1), agreed)
    == Findings { unanswered: [], unreachable: [3], no_way_back: [1, 2] }
}

test "staying and can't happen are answers, but they lead nowhere" {
  found = Findings(outline_of(2, 2), behavior_of([(0, 10, :stays), (1, 11, :cannot_happen)]))
  expect found.unanswered == [Place { state: 0, event: 11 }, Place { state: 1, event: 10 }]
  expect found.unreachable == [1] and found.no_way_back == [1]
}

test "the rest state is never a finding, even with no events" {
  expect Findings(outline_of(1, 0), Behavior {})
    == Findings { unanswered: [], unreachable: [], no_way_back: [] }
}

type SmallState = Int where 0 <= it <= 5
type SmallEvent = Int where 10 <= it <= 12

// The proofs don't say that a route is short, so this compares with a search that only counts.
test "a route is one of the shortest" (
  moves: List<(SmallState, SmallEvent, SmallState)>,
  to: SmallState,
) {
  agreed = behavior_of(
    moves.map(((from, event, target)) => (Int(from), Int(event), Outcome.goes_to(target)))
  )
  var within: List<Int> = [0], steps = 0
  while steps < 6 and not within.has(to) {
    within = within.flat_map(state => [10, 11, 12].filter_map(event => agreed.next(state, event)))
    steps += 1
  }

  expect agreed.route(0, to)?.size == (if steps < 6 { some(steps) } else { none })
}
