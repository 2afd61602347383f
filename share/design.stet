// A sequence is one job that a machine does, such as changing a cutter.

// A form shows the message that follows each `where`.
pub type Name = Text
  where not it.is_blank() and it.char_count() <= 60, "Enter a name of up to 60 characters."

pub type Note = Text where it.char_count() <= 500, "Keep this to 500 characters."

pub data Details { name: Name, machine: Name, purpose: Note = "" }

// States and events are both called terms. No two in a sequence ever have the same id.
pub data Term { key id: Int, name: Name, note: Note = "" }

pub data Sequence {
  details: Details,
  states: List<Term>,
  events: List<Term>,
  rest: Int,
  next_id: Int,
} where states.any(state => state.id == rest)

pub fn Sequence.new(details: Details) -> Sequence {
  Sequence { details, states: [Term { id: 1, name: "At rest" }], events: [], rest: 1, next_id: 2 }
}
