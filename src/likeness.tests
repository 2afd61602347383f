table Word | text: Str {
  door     | "door"
  loud     | "Door"
  speed    | "velocit\u{e0}"
  stop     | "."
}

table Gap | text: Str {
  space   | " "
  tab     | "\t"
  fixed   | "\u{a0}"
  wide    | "\u{3000}"
}

table Unseen | text: Str {
  nothing    | ""
  zero_width | "\u{200b}"
  hyphen     | "\u{ad}"
  direction  | "\u{200e}"
  mark       | "\u{feff}"
}

// A word, with the spaces that come before it and what can't be seen after it.
data Typed { gap: Gap, more: List<(Gap, Unseen)>, word: Word, is_split: Bool, after: Unseen }

fn Typed.text(self) -> Text {
  padding = @more.map(((gap, unseen)) => "{gap.text}{unseen.text}").join("")
  word = if @is_split { @word.text.replace("\u{e0}", "a\u{300}") } else { Text(@word.text) }
  "{@gap.text}{padding}{word}{@after.text}"
}

test "text is shown as its words, however they were typed" (words: List<Typed>, end: List<Gap>) {
  typed = words.map(it => it.text()).join("") + end.map(gap => gap.text).join("")
  expect as_shown(typed) == words.map(it => it.word.text).join(" ")
}

// A note's line breaks are shown, apart from those at its ends.
expect as_shown("\nBrake. \r\n\n Alarm.\n") == "Brake.\n\nAlarm."
