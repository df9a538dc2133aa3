const seen_as_one: List<Text> = ["b", "é", "e\u{301}", "🇳🇿", "👩\u{200d}🚀", "\r\n"]

test "the caret steps over a whole character" {
  character = seen_as_one[each(0..seen_as_one.size)]
  var draft = Draft { before: "a{character}", after: "z" }
  draft.move_left()
  expect draft == Draft { before: "a", after: "{character}z" }
  draft.move_right()
  expect draft == Draft { before: "a{character}", after: "z" }
}

test "a whole character is removed" {
  character = seen_as_one[each(0..seen_as_one.size)]
  var draft = Draft { before: "a{character}", after: "{character}z" }
  expect draft.remove_before() == character and draft.remove_after() == character
  expect draft == Draft { before: "a", after: "z" }
}

// Typing can join what's before the caret to what's after it, as half a flag does before a flag.
test "a caret that typing left inside a character goes to that character's end" {
  (before, rest, later) = each<(Text, Text, Text)>(("🇳", "🇿", "🇳🇿"), ("👩", "\u{200d}🚀", "z"))
  var moved = Draft { before, after: rest + later }, erased = Draft { before, after: rest + later }
  moved.move_right()
  expect moved == Draft { before: before + rest, after: later }
  expect erased.remove_after() == rest and erased == Draft { before, after: later }
}

test "an empty draft has nothing to remove" {
  var draft = Draft {}
  expect draft.remove_before() == "" and draft.remove_after() == "" and draft.is_empty()
}

test "the caret can't be put inside a character, or outside the text" {
  var draft = Draft { before: "a🇳🇿z" }
  draft.move_to(5)
  expect draft.before == "a"
  draft.move_to(-1)
  expect draft.before == ""
  draft.move_to(99)
  expect draft.after == ""
}

test "moving never changes the text" (start: Draft, offset: Int) {
  var draft = start
  draft.move_left()
  expect draft.text() == start.text()
  draft.move_to(offset)
  draft.move_right()
  expect draft.text() == start.text()
}
