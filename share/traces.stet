// Stepping through a series of events.
import ./behavior { Behavior }
import ./outcomes { Place }

// `steps` has each combination that was passed through, and `state` is where they led. If the next
// event has no agreed outcome there, or can't happen, that's `blocked_by` and the rest aren't
// tried.
pub data Trace { steps: List<Place>, state: Int, blocked_by: Int? }

pub fn Trace.new(behavior: Behavior, start: Int, events: [Int]) -> Trace {
  claim result.steps.size <= events.size
  claim behavior.ends_at(start, events[..result.steps.size]) == result.state
  claim result.blocked_by == events.get(result.steps.size)
  claim if result.blocked_by is some(event) { behavior.next(result.state, event) is none }
  claim result.ending() == behavior.ends_at(start, events)

  // Each step has its own event, and the state that the earlier ones led to.
  claim every i, step in result.steps {
    step.event == events[i] and behavior.ends_at(start, events[..i]) == step.state
  }

  // No walk ever carries on past a blank.
  claim every step in result.steps { behavior.outcome(step.state, step.event) is not none }

  var steps = List<Place>(), state = start
  for done, event in events {
    invariant steps.size == done and behavior.ends_at(start, events[..done]) == state

    next = behavior.next(state, event) else {
      proof stays_blocked(behavior, start, events, done + 1)
      return Trace { steps, state, blocked_by: event }
    }

    steps.push(Place { state, event })
    state = next
  }

  Trace { steps, state, blocked_by: none }
}

// Where the walk ends, or none if it doesn't get to its end.
pub fn Trace.ending(self) -> Int? {
  if @blocked_by is none { @state } else { none }
}

proof fn stays_blocked(behavior: Behavior, start: Int, events: [Int], count: Int) {
  require 0 <= count <= events.size and behavior.ends_at(start, events[..count]) is none
  claim behavior.ends_at(start, events) is none

  if count < events.size {
    stays_blocked(behavior, start, events[..events.size - 1], count)
  }
}
