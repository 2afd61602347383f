// What has changed between two snapshots of one sequence. States and events are matched by their
// ids, so their order doesn't matter, and a new one never passes for one that had its name.
import fields
import ../share/design { Outline, Term, with_note }
import ../share/outcomes { Answer, Place }
import ../share/snapshot { Snapshot }
import ../share/visible { as_shown }
import ./likeness { look_alike }

// The parts of a design. Each is at most one change.
pub type Part = name | machine | purpose | rest | state(Int) | event(Int) | combination(Place)

pub fn changed_parts(earlier: Snapshot, later: Snapshot) -> List<Part> {
  claim every part: Part { result.has(part) == is_changed(part, earlier, later) }
  claim result.all_distinct(part => part)

  parts_of(earlier, later).keys().filter(part => not is_same(part, earlier, later))
}

// Every part that either snapshot has.
fn parts_of(earlier: Snapshot, later: Snapshot) -> Set<Part> {
  claim every part: Part {
    result.has(part) == (has_part(earlier, part) or has_part(later, part))
  }

  var parts = Set.of([Part.name, Part.machine, Part.purpose, Part.rest])
  parts.extend((later.outline.states + earlier.outline.states).map(it => Part.state(it.id)))
  parts.extend((later.outline.events + earlier.outline.events).map(it => Part.event(it.id)))
  parts.extend((later.agreed.keys() + earlier.agreed.keys()).map(it => Part.combination(it)))
  parts
}

spec fn has_part(design: Snapshot, part: Part) -> Bool {
  match part {
    :name | :machine | :purpose | :rest => true
    :state(id) => design.outline.has_state(id)
    :event(id) => design.outline.has_event(id)
    :combination(place) => design.agreed.has(place)
  }
}

fn is_same(part: Part, earlier: Snapshot, later: Snapshot) -> Bool {
  claim result != is_changed(part, earlier, later)

  match part {
    :name => look_alike(earlier.details.name, later.details.name)
    :machine => look_alike(earlier.details.machine, later.details.machine)
    :purpose => look_alike(earlier.details.purpose, later.details.purpose)
    :rest => earlier.outline.rest == later.outline.rest
    :state(id) => is_same_term(earlier.outline.state(id), later.outline.state(id))
    :event(id) => is_same_term(earlier.outline.event(id), later.outline.event(id))
    :combination(place) => {
      before = earlier.agreed.get(place) else return not later.agreed.has(place)
      later.agreed.get(place) is some(after) and likeness.are_alike(before.answer, after.answer)
    }
  }
}

fn is_same_term(earlier: Term?, later: Term?) -> Bool {
  before = earlier else return later is none
  later is some(after)
    and look_alike(before.name, after.name)
    and look_alike(before.note, after.note)
}

// What NOTES.md calls a change, which the code above is proved against.
pub spec fn is_changed(part: Part, earlier: Snapshot, later: Snapshot) -> Bool {
  opaque

  claim not result or has_part(earlier, part) or has_part(later, part)

  match part {
    :name => differ(earlier.details.name, later.details.name)
    :machine => differ(earlier.details.machine, later.details.machine)
    :purpose => differ(earlier.details.purpose, later.details.purpose)
    :rest => earlier.outline.rest != later.outline.rest
    :state(id) => terms_differ(earlier.outline.state(id), later.outline.state(id))
    :event(id) => terms_differ(earlier.outline.event(id), later.outline.event(id))
    :combination(place) => match (
      earlier.agreed.get(place)?.answer,
      later.agreed.get(place)?.answer,
    ) {
      (some(before), some(after)) =>
        before.outcome != after.outcome or differ(before.note, after.note)
      (none, none) => false
      else => true
    }
  }
}

spec fn terms_differ(earlier: Term?, later: Term?) -> Bool {
  match (earlier, later) {
    (some(before), some(after)) =>
      differ(before.name, after.name) or differ(before.note, after.note)
    (none, none) => false
    else => true
  }
}

spec fn differ(before: Str, after: Str) -> Bool {
  before != after and as_shown(before) != as_shown(after)
}

// Whoever is told that nothing has changed won't reprogram the machine, so it has to do the same.
pub proof fn no_changes_hide_nothing(earlier: Snapshot, later: Snapshot, place: Place) {
  claim if changes(earlier, later).is_empty() {
    earlier.outline.rest == later.outline.rest
      and earlier.behavior().outcome(place.state, place.event)
        == later.behavior().outcome(place.state, place.event)
  }

  prove if changes(earlier, later).is_empty() {
    not is_changed(:rest, earlier, later) and not is_changed(:combination(place), earlier, later)
  }
}

// A change in words. `before` or `after` is "" if there was or is no such thing.
pub data Change { key number: Int, about: Text, before: Text, after: Text }

pub Change is fields.Fields

pub fn changes(earlier: Snapshot, later: Snapshot) -> List<Change> {
  claim lists_changes(result, earlier, later)

  parts = changed_parts(earlier, later)
  List.filled_by(parts.size, number => Change {
    number,
    about: title(parts[number], earlier.outline, later.outline),
    before: words(parts[number], earlier, later.outline),
    after: words(parts[number], later, later.outline),
  })
}

// There's a line for each changed part, and each side has the words of its own snapshot.
pub spec fn lists_changes(lines: [Change], earlier: Snapshot, later: Snapshot) -> Bool {
  parts = changed_parts(earlier, later)
  lines.size == parts.size and every i, line in lines {
    line.about == title(parts[i], earlier.outline, later.outline)
      and line.before == words(parts[i], earlier, later.outline)
      and line.after == words(parts[i], later, later.outline)
  }
}

fn title(part: Part, earlier: Outline, later: Outline) -> Text {
  match part {
    :name => "Name"
    :machine => "Machine"
    :purpose => "Purpose"
    :rest => "Rest state"
    :state(id) => "State {fate(earlier.state(id), later.state(id))}"
    :event(id) => "Event {fate(earlier.event(id), later.event(id))}"
    :combination(Place { state, event }) => {
      event_name = later.event(event)?.name else "{earlier.name_of(event)} (removed)"
      state_name = later.state(state)?.name else "{earlier.name_of(state)} (removed)"
      "“{event_name}” in “{state_name}”"
    }
  }
}

fn fate(before: Term?, after: Term?) -> Str {
  if before is none { "added" } else if after is none { "removed" } else { "reworded" }
}

// What a snapshot says about a part, under its own names.
fn words(part: Part, design: Snapshot, later: Outline) -> Text {
  Snapshot { details, outline, .. } = design
  match part {
    :name => details.name
    :machine => details.machine
    :purpose => details.purpose
    :rest => "{outline.name_of(outline.rest)}{mark(outline.rest, later)}"
    :state(id) => term_words(outline.state(id))
    :event(id) => term_words(outline.event(id))
    :combination(place) => {
      if outline.state(place.state) is none or outline.event(place.event) is none { return "" }
      Answer { outcome, note } = design.agreed.get(place)?.answer else return "Unanswered"
      removed = if outcome is :goes_to(id) { mark(id, later) } else { "" }
      with_note("{outcome.words(outline)}{removed}", note)
    }
  }
}

fn term_words(term: Term?) -> Text { term.map(it => with_note(it.name, it.note)) else "" }

// This tells a state that has gone from a new one that has its name.
fn mark(state: Int, later: Outline) -> Str {
  if later.state(state) is none { " (removed)" } else { "" }
}
