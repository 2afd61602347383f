// Whatever has to be written, such as a name, a reason or a comment, has to be visible. Only this
// file says what that means.
//
// An earlier version of the app saved text that can't be seen, and a row that didn't fit its type
// would stop the data from opening. So the saved types `Name`, `UserName`, `SavedRemark` and `Note`
// are looser than this rule, and have to stay so. New text is refused as it comes in:
// - A mutation takes a reason or a comment as a `Remark`, which is strict since no row has that
//   type.
// - One that takes a new name calls `check_name`.
// - A proposal's note and a release's reasons come in saved types, and aren't always needed, so the
//   code that needs one asks `can_be_seen`.
import calls
import unicode

fn is_invisible(letter: Char) -> Bool { unicode.is_default_ignorable(letter) }

// Whether there's more to it than spaces and invisible characters.
pub fn can_be_seen(text: Str) -> Bool {
  for letter in text.chars {
    if not letter.is_space() and not is_invisible(letter) { return true }
  }

  false
}

// Refuses a name that would look like none.
pub fn check_name(name: Str, field: Str = "name") {
  claim succeeds == can_be_seen(name)

  if not can_be_seen(name) { fail calls.invalid("Enter a name.", field: field) }
}

// Text as a reader sees it. A page shows a run of spaces as one, and some characters not at all.
pub fn as_shown(text: Str) -> Text {
  var kept = ""
  for letter in text.chars {
    if not is_invisible(letter) { kept.push_char(letter) }
  }

  lines = kept.lines().map(line => unicode.words(line).list().join(" "))
  unicode.nfc(unicode.trim(lines.join("\n")))
}
