// The machine as it has been agreed, and the routes through it. A Behavior has no room for a
// proposal, so nothing here can use one.
import ./outcomes { Outcome }

// The agreed outcomes, by state and then by event.
pub data Behavior { rows: Map<Int, Map<Int, Outcome>> = Map() }

pub fn Behavior.outcome(self, state: Int, event: Int) -> Outcome? {
  claim if @rows.get(state) is some(found) { result == found.get(event) } else { result is none }

  row = try @rows.get(state)
  row.get(event)
}

// Returns the state that the machine is in after the event, or none if that hasn't been agreed.
pub fn Behavior.next(self, state: Int, event: Int) -> Int? {
  // A blank is never treated as doing nothing, and nor is an event that can't happen.
  claim (result is none) == (@outcome(state, event) is none | some(:cannot_happen))
  claim if result is some(target) {
    @outcome(state, event) == :goes_to(target)
      or (@outcome(state, event) == :stays and target == state)
  }

  match try @outcome(state, event) {
    :goes_to(target) => target
    :stays => state
    :cannot_happen => none
  }
}

// Where a series of events leads. This is the definition that the searches are proved against.
pub spec fn Behavior.ends_at(self, start: Int, events: [Int]) -> Int? {
  last = events.last() else return start
  state = try @ends_at(start, events[..events.size - 1])
  row = try @rows.get(state)
  match try row.get(last) {
    :goes_to(target) => target
    :stays => state
    :cannot_happen => none
  }
}

// Returns a series of events that leads from one state to the other. It's one of the shortest.
pub fn Behavior.route(self, from: Int, to: Int) -> List<Int>? {
  claim if result is some(events) { @ends_at(from, events) == to }
  claim if result is none {
    every events: List<Int> { @ends_at(from, events) != to }
  }

  routes = @routes_from(from)
  prove every events: List<Int> {
    if @ends_at(from, events) is some(end) { routes.has(end) }
  } by {
    never_leaves(self, routes, from, events)
  }

  routes.get(to)
}

// A route to each state that has one.
type Routes = Map<Int, List<Int>>

// This is a breadth-first search.
fn Behavior.routes_from(self, start: Int) -> Routes {
  claim result.has(start)
  claim every state, events in result { @ends_at(start, events) == state }
  claim every state, _ in result { @leads_only_into(result, state) }

  var routes: Routes = Map(), found: List<Int> = [start], done = 0
  routes[start] = []
  while done < found.size {
    invariant 0 <= done <= found.size and routes.has(start)
    invariant every state: Int { routes.has(state) == found.has(state) }
    invariant every state, events in routes { @ends_at(start, events) == state }
    invariant every i in 0..done { @leads_only_into(routes, found[i]) }

    from = found[done]
    row = @rows.get(from) else Map()
    for event, _ in row {
      invariant every i in 0..done { @leads_only_into(routes, found[i]) }
      invariant every tried: Int {
        if not _rest.has(tried) and @next(from, tried) is some(target) { routes.has(target) }
      }

      to = @next(from, event) else continue
      if routes.has(to) { continue }
      routes[to] = routes[from] + [event]
      found.push(to)
    }

    done += 1
  }

  routes
}

spec fn Behavior.leads_only_into(self, routes: Routes, state: Int) -> Bool {
  every event: Int {
    if @next(state, event) is some(target) { routes.has(target) }
  }
}

// If no single event leads out of a set of states, no series of them does.
proof fn never_leaves(behavior: Behavior, routes: Routes, start: Int, events: [Int]) {
  require routes.has(start)
  require every state, _ in routes { behavior.leads_only_into(routes, state) }
  claim if behavior.ends_at(start, events) is some(end) { routes.has(end) }

  if events.size > 0 {
    never_leaves(behavior, routes, start, events[..events.size - 1])
  }
}
