// Whether two things that people have typed would look the same on the screen.
import calls
import unicode
import ../share/design { can_be_seen }
import ../share/outcomes { Answer }

// Text as a reader sees it. A page shows a run of spaces as one, and some characters not at all.
pub fn as_shown(text: Str) -> Text {
  var visible = ""
  for letter in text.chars {
    if not unicode.is_default_ignorable(letter) { visible.push_char(letter) }
  }

  lines = visible.lines().map(line => unicode.words(line).list().join(" "))
  unicode.nfc(unicode.trim(lines.join("\n")))
}

pub fn look_alike(a: Str, b: Str) -> Bool { a == b or as_shown(a) == as_shown(b) }

pub fn are_alike(a: Answer, b: Answer) -> Bool {
  a.outcome == b.outcome and look_alike(a.note, b.note)
}

// Two names that have the same key can't be told apart. A name is shown on one line.
pub fn name_key(name: Str) -> Text { unicode.name_key(as_shown(name.replace("\n", " "))) }

// Refuses a name that would look like none.
pub fn check_name(name: Str, field: Str = "name") {
  claim succeeds == can_be_seen(name)

  if not can_be_seen(name) { fail calls.invalid("Enter a name.", field: field) }
}
