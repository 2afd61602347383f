// Whether two things that people have typed would look the same on the screen.
import unicode
import ../share/outcomes { Answer }
import ../share/visible { as_shown }

pub fn look_alike(a: Str, b: Str) -> Bool { a == b or as_shown(a) == as_shown(b) }

pub fn are_alike(a: Answer, b: Answer) -> Bool {
  a.outcome == b.outcome and look_alike(a.note, b.note)
}

// Two names that have the same key can't be told apart. A name is shown on one line.
pub fn name_key(name: Str) -> Text { unicode.name_key(as_shown(name.replace("\n", " "))) }
