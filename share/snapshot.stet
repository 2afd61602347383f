// A sequence's design at one time. It refers to no other row, so nothing that's done later can
// change what it says.
import ./behavior { Behavior }
import ./design { Details, Outline, SavedRemark, Term }
import ./findings { Findings, Isolation }
import ./outcomes { Answer, Place }

// An agreed outcome, with the names of its people.
pub data Settled { answer: Answer, author: Text, engineer: Text, at: Moment, as_proposed: Text? }

pub data Snapshot { details: Details, outline: Outline, agreed: Map<Place, Settled> }

// Why a state may be released, though it's unreachable or has no way back.
pub data Reason { state: Int, text: SavedRemark }

pub fn Snapshot.behavior(self) -> Behavior {
  claim every place: Place {
    result.outcome(place.state, place.event) == @agreed.get(place)?.answer.outcome
  }

  var built = Behavior {}
  for place, settled in @agreed {
    built.rows.get_or_insert(place.state, Map())[place.event] = settled.answer.outcome
  }

  built
}

pub fn Snapshot.unanswered(self) -> List<Place> {
  claim result.is_empty() == @is_answered()

  outcomes.places(@outline).filter(place => not @agreed.has(place))
}

pub spec fn Snapshot.is_answered(self) -> Bool {
  every place: Place {
    if @outline.has_state(place.state) and @outline.has_event(place.event) { @agreed.has(place) }
  }
}

// The states that are unreachable or have no way back.
pub fn Snapshot.cut_off(self) -> List<Term> {
  claim every state in result { @outline.states.has(state) }
  claim every state in @outline.states {
    result.has(state)
      == (every events: List<Int> { @behavior().ends_at(@outline.rest, events) != state.id }
        or every events: List<Int> { @behavior().ends_at(state.id, events) != @outline.rest })
  }

  found = Findings(@outline, @behavior())
  @outline.states.filter(it => found.unreachable.has(it.id) or found.no_way_back.has(it.id))
}

// A state that's cut off, and how.
pub data Isolated { key id: Int, name: Text, isolation: Isolation }

// Leaves out any of `states` that isn't cut off. Nothing of this is saved, so that a release from
// any version has it.
pub fn Snapshot.isolated(self, states: [Term]) -> List<Isolated> {
  claim every it in result {
    it.isolation == findings.isolation(@behavior(), @outline.rest, it.id)
  }

  claim every state in states {
    findings.isolation(@behavior(), @outline.rest, state.id) is none
      or result.any(it => it.id == state.id and it.name == state.name)
  }

  agreed = @behavior()
  states.filter_map(state => {
    isolation = try findings.isolation(agreed, @outline.rest, state.id)
    Isolated { id: state.id, name: state.name, isolation }
  })
}
