// A sequence is one job that a machine does, such as changing a cutter.

// A form shows the message that follows each `where`.
pub type Name = Text
  where not it.is_blank() and it.char_count() <= 60, "Enter a name of up to 60 characters."

pub type Note = Text where it.char_count() <= 500, "Keep this to 500 characters."

pub data Details { name: Name, machine: Name, purpose: Note = "" }

// States and events are both called terms. No two in a sequence ever have the same id.
pub data Term { key id: Int, name: Name, note: Note = "" }

// A sequence's states and events, in the order that they're listed. `rest` is a state's id.
pub data Outline { states: List<Term>, events: List<Term>, rest: Int }
  where states.any(state => state.id == rest)

pub fn with_note(text: Str, note: Str) -> Text {
  if note.is_blank() { text } else { "{text} — {note}" }
}
