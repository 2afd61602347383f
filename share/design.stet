// A sequence is one job that a machine does, such as changing a cutter.
import json { Json }
import ./visible { can_be_seen }

// A form shows the message that follows each `where`. visible.stet says why only a Remark has to be
// visible to fit its type.
pub type Name = Text
  where not it.is_blank() and it.char_count() <= 60, "Enter a name of up to 60 characters."

pub type Note = Text where it.char_count() <= 500, "Keep this to 500 characters."

pub type Remark = Text
  where can_be_seen(it) and it.char_count() <= 1_000, "Write something, in up to 1,000 characters."

pub type SavedRemark = Text
  where not it.is_blank() and it.char_count() <= 1_000,
    "Write something, in up to 1,000 characters."

pub data Details { name: Name, machine: Name, purpose: Note = "" }

// A larger grid than this couldn't be reviewed.
pub const max_terms = 50

pub table Kind | title: Str {
  state        | "State"
  event        | "Event"
}

// States and events are both called terms.
pub data Term { key id: Int, name: Name, note: Note = "" }

pub Term is Json

// A sequence's states and events, in the order that they're listed. `rest` is a state's id.
pub data Outline { states: List<Term>, events: List<Term>, rest: Int }
  where states.any(state => state.id == rest)

// This is proved of every saved outline, in src/state.stet.
pub spec fn Outline.has_distinct_ids(self) -> Bool {
  @states.all_distinct(term => term.id)
    and @events.all_distinct(term => term.id)
    and every state in @states {
      every event in @events { state.id != event.id }
    }
}

pub spec fn Outline.has_state(self, id: Int) -> Bool {
  any term in @states { term.id == id }
}

pub spec fn Outline.has_event(self, id: Int) -> Bool {
  any term in @events { term.id == id }
}

// Many claims call these two, so only their own would notice a mistake in them.
pub fn Outline.state(self, id: Int) -> Term? {
  claim if result is some(term) { term.id == id and @states.has(term) } else { not @has_state(id) }

  @states.first_where(term => term.id == id)
}

pub fn Outline.event(self, id: Int) -> Term? {
  claim if result is some(term) { term.id == id and @events.has(term) } else { not @has_event(id) }

  @events.first_where(term => term.id == id)
}

// Every id but this one stands for the same term in both outlines, or for none.
pub spec fn Outline.differs_only_at(self, other: Outline, changed: Int) -> Bool {
  every id: Int {
    if id != changed {
      @state(id) == other.state(id)
        and @has_state(id) == other.has_state(id)
        and @event(id) == other.event(id)
        and @has_event(id) == other.has_event(id)
    }
  }
}

// A saved walk may mention a term that has since gone.
pub fn Outline.name_of(self, id: Int) -> Text {
  claim if @has_distinct_ids() {
    every state in @states {
      if state.id == id { result == state.name }
    }
      and every event in @events {
        if event.id == id { result == event.name }
      }
  }

  @state(id)?.name else @event(id)?.name else "(removed)"
}

pub fn Outline.names_of(self, ids: [Int]) -> Text { ids.map(id => @name_of(id)).join(" → ") }

pub fn Outline.terms(self, kind: Kind) -> List<Term> {
  if kind is :state { @states } else { @events }
}

pub fn Outline.with_terms(self, kind: Kind, terms: [Term]) -> Outline {
  if kind is :state { Outline { ..self, states: terms } } else { Outline { ..self, events: terms } }
}

// Puts one term just before another, or else last.
pub fn moved(terms: [Term], id: Int, before: Int?) -> List<Term> {
  claim is_permutation(result, terms)

  at = terms.find_where(other => other.id == id) else return terms
  var others: List<Term> = terms
  term = others.remove(at)
  others.insert(others.find_where(other => other.id == before) else others.size, term)
  others
}

pub fn with_note(text: Str, note: Str) -> Text {
  if note.is_blank() { text } else { "{text} — {note}" }
}
