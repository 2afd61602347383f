pub table Word | text: Str {
  door         | "door"
  loud         | "Door"
  speed        | "velocit\u{e0}"
  stop         | "."
}

pub table Gap | text: Str {
  space       | " "
  tab         | "\t"
  fixed       | "\u{a0}"
  wide        | "\u{3000}"
}

pub table Unseen | text: Str {
  nothing        | ""
  zero_width     | "\u{200b}"
  hyphen         | "\u{ad}"
  direction      | "\u{200e}"
  mark           | "\u{feff}"
  filler         | "\u{3164}"
  tag            | "\u{e0041}"
}

// Three words with this much before each still fit in a name.
pub type Padding = List<(Gap, Unseen)> where it.size <= 2

// A word, with the spaces that come before it and what can't be seen after it.
pub data Typed { gap: Gap, more: Padding, word: Word, is_split: Bool, after: Unseen }

pub fn Typed.text(self) -> Text {
  padding = @more.map(((gap, unseen)) => "{gap.text}{unseen.text}").join("")
  word = if @is_split { @word.text.replace("\u{e0}", "a\u{300}") } else { Text(@word.text) }
  "{@gap.text}{padding}{word}{@after.text}"
}

test "text is shown as its words, however they were typed" (words: List<Typed>, end: List<Gap>) {
  typed = words.map(it => it.text()).join("") + end.map(gap => gap.text).join("")
  expect as_shown(typed) == words.map(it => it.word.text).join(" ")
}

// A note's line breaks are shown, apart from those at its ends.
expect as_shown("\nBrake. \r\n\n Alarm.\n") == "Brake.\n\nAlarm."

// A name is trimmed before it's checked, and one that passes then has to fit its type.
test "each character can be seen just when it's shown as something, and then isn't blank" {
  for code in 0..0x11_0000 {
    text = "{Char.of(code) else continue}"
    expect can_be_seen(text) != as_shown(text).is_empty()
    expect not (can_be_seen(text) and text.is_blank())
  }
}
