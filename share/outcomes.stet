// What an event does in a state.
import json { Json }
import ./design { Note, Outline, Term, with_note }

// One combination in the grid, by the ids of its state and its event.
pub data Place { state: Int, event: Int }

pub Place is Ordered
pub Place is Json

// There's no case for a blank, so a blank can't be mistaken for any of these.
pub type Outcome = goes_to(Int) | stays | cannot_happen

// The note says what else the machine does, or why the event can't happen.
pub data Answer { outcome: Outcome, note: Note = "" }

// The state, the event and the target that give an outcome its meaning.
pub data Meaning { state: Term, event: Term, target: Term? }

pub Meaning is Json

// Returns none if any of them isn't in the outline.
pub fn meaning(outline: Outline, place: Place, outcome: Outcome) -> Meaning? {
  // The rules and the mutations both call this, so only these claims would notice a mistake in it.
  claim (result is not none)
    == (outline.has_state(place.state)
      and outline.has_event(place.event)
      and if outcome is :goes_to(id) { outline.has_state(id) })
  claim if result is some(found) {
    found.state == outline.state(place.state)
      and found.event == outline.event(place.event)
      and found.target == (if outcome is :goes_to(id) { outline.state(id) } else { none })
  }

  (state, event) = (try outline.state(place.state), try outline.event(place.event))
  target = if outcome is :goes_to(id) { some(try outline.state(id)) } else { none }
  Meaning { state, event, target }
}

// Every combination, a row of the grid at a time.
pub fn places(outline: Outline) -> List<Place> {
  claim every place: Place {
    result.has(place) == (outline.has_state(place.state) and outline.has_event(place.event))
  }

  claim result.size == outline.states.size * outline.events.size
  claim if outline.has_distinct_ids() { result.all_distinct(place => place) }

  var found = List<Place>()
  for row, state in outline.states {
    invariant found.size == row * outline.events.size
    invariant every place: Place {
      found.has(place)
        == (outline.states[..row].any(it => it.id == place.state)
          and outline.has_event(place.event))
    }

    invariant if outline.has_distinct_ids() { found.all_distinct(place => place) }

    found.extend(outline.events.map(event => Place { state: state.id, event: event.id }))
  }

  found
}

pub fn mentions(place: Place, outcome: Outcome, term_id: Int) -> Bool {
  place.state == term_id or place.event == term_id or outcome == :goes_to(term_id)
}

pub fn Place.words(self, outline: Outline) -> Text {
  "“{outline.name_of(@event)}” in “{outline.name_of(@state)}”"
}

pub fn Outcome.words(self, outline: Outline) -> Text {
  // Nothing else can be read as doing nothing, whatever the states are called.
  claim (result == "Stays") == (self is :stays)
  claim if self is :goes_to(id) { result.ends_with(outline.name_of(id)) }

  match self {
    :goes_to(id) => "Goes to {outline.name_of(id)}"
    :stays => "Stays"
    :cannot_happen => "Can't happen"
  }
}

// What an outcome's state, event and target are called at one time. `target` is "" if it has none.
pub data Names { state: Text, event: Text, target: Text }

pub fn names(outline: Outline, place: Place, outcome: Outcome) -> Names {
  claim if outline.has_distinct_ids() and meaning(outline, place, outcome) is some(it) {
    result.state == it.state.name
      and result.event == it.event.name
      and result.target == (it.target?.name else "")
  }

  Names {
    state: outline.name_of(place.state),
    event: outline.name_of(place.event),
    target: if outcome is :goes_to(id) { outline.name_of(id) } else { "" },
  }
}

pub fn Answer.words(self, outline: Outline) -> Text {
  // The claim that the history has what was agreed calls this, and would share a mistake in it.
  claim result.starts_with(@outcome.words(outline))
  claim @note.is_blank() or result.ends_with(@note)

  with_note(@outcome.words(outline), @note)
}
