// What's missing or dangerous in the agreed behavior.
import ./behavior { Behavior }
import ./design { Outline }
import ./outcomes { Place }

// The states are given by their ids, in the outline's order.
pub data Findings { unanswered: List<Place>, unreachable: List<Int>, no_way_back: List<Int> }

pub fn Findings.new(outline: Outline, behavior: Behavior) -> Findings {
  // Each list is under its own heading, so the claims below hold of these fields.
  claim result.unanswered == unanswered(outline, behavior)
  claim result.unreachable == unreachable(outline, behavior)
  claim result.no_way_back == no_way_back(outline, behavior)

  Findings {
    unanswered: unanswered(outline, behavior),
    unreachable: unreachable(outline, behavior),
    no_way_back: no_way_back(outline, behavior),
  }
}

pub fn Findings.count(self) -> Int { @unanswered.size + @unreachable.size + @no_way_back.size }

// How a state is cut off from the rest state. The words follow its name.
pub table Isolation | words: Str {
  unreachable       | "is unreachable"
  no_way_back       | "has no way back"
  both              | "is unreachable and has no way back"
}

// Returns none if the state isn't cut off.
pub fn isolation(behavior: Behavior, rest: Int, state: Int) -> Isolation? {
  claim (result is some(:unreachable | :both))
    == every events: List<Int> { behavior.ends_at(rest, events) != state }
  claim (result is some(:no_way_back | :both))
    == every events: List<Int> { behavior.ends_at(state, events) != rest }

  match (behavior.route(rest, state), behavior.route(state, rest)) {
    (none, none) => :both
    (none, some(_)) => :unreachable
    (some(_), none) => :no_way_back
    (some(_), some(_)) => none
  }
}

fn unanswered(outline: Outline, behavior: Behavior) -> List<Place> {
  claim every state in outline.states {
    every event in outline.events {
      result.has(Place { state: state.id, event: event.id })
        == (behavior.outcome(state.id, event.id) is none)
    }
  }

  claim every place in result {
    outline.has_state(place.state) and outline.has_event(place.event)
  }

  claim if outline.has_distinct_ids() { result.all_distinct(place => place) }

  outcomes.places(outline).filter(place => behavior.outcome(place.state, place.event) is none)
}

fn unreachable(outline: Outline, behavior: Behavior) -> List<Int> {
  claim every state in outline.states {
    result.has(state.id)
      == every events: List<Int> { behavior.ends_at(outline.rest, events) != state.id }
  }

  claim are_some_states_of(outline, result)

  outline.states.map(state => state.id).filter(id => behavior.route(outline.rest, id) is none)
}

fn no_way_back(outline: Outline, behavior: Behavior) -> List<Int> {
  claim every state in outline.states {
    result.has(state.id)
      == every events: List<Int> { behavior.ends_at(state.id, events) != outline.rest }
  }

  claim are_some_states_of(outline, result)

  outline.states.map(state => state.id).filter(id => behavior.route(id, outline.rest) is none)
}

// The counts on show are the lists' sizes, so a list has no strays and no repeats.
spec fn are_some_states_of(outline: Outline, ids: [Int]) -> Bool {
  every id in ids { outline.has_state(id) }
    and (not outline.has_distinct_ids() or ids.all_distinct(id => id))
}
