const seen_as_one: List<Text> = ["b", "é", "e\u{301}", "🇳🇿", "👩\u{200d}🚀", "\r\n"]

test "the caret steps over a whole character" {
  character = seen_as_one[each(0..seen_as_one.size)]
  var draft = Draft { before: "a{character}", after: "z" }
  draft.move_left()
  expect draft == Draft { before: "a", after: "{character}z" }
  draft.move_right()
  expect draft == Draft { before: "a{character}", after: "z" }
}

test "a whole character is removed" {
  character = seen_as_one[each(0..seen_as_one.size)]
  var draft = Draft { before: "a{character}", after: "{character}z" }
  expect draft.remove_before() == character and draft.remove_after() == character
  expect draft == Draft { before: "a", after: "z" }
}

// Typing can join what's before the caret to what's after it, as half a flag does before a flag.
test "a caret that typing left inside a character goes to that character's end" {
  (before, rest, later) = each<(Text, Text, Text)>(("🇳", "🇿", "🇳🇿"), ("👩", "\u{200d}🚀", "z"))
  var moved = Draft { before, after: rest + later }, erased = Draft { before, after: rest + later }
  moved.move_right()
  expect moved == Draft { before: before + rest, after: later }
  expect erased.remove_after() == rest and erased == Draft { before, after: later }
}

test "an empty draft has nothing to remove" {
  var draft = Draft {}
  expect draft.remove_before() == "" and draft.remove_after() == "" and draft.is_empty()
}

test "the first quote is found on either side of the caret, even with an accent" {
  quote = each(`"`, "\"\u{301}")
  expect Draft { before: " {quote}" }.previous_is_first_quote()
  expect Draft { before: " ", after: quote }.next_is_first_quote()
  for before in ["", "{quote}a", "{quote}a{quote}"] {
    expect not Draft { before }.previous_is_first_quote()
  }

  expect not Draft { before: "{quote}a", after: quote }.next_is_first_quote()
  expect not Draft { after: " {quote}" }.next_is_first_quote()
}

test "the caret can't be put inside a character, or outside the text" {
  var draft = Draft { before: "a🇳🇿z" }
  draft.move_to(5)
  expect draft.before == "a"
  draft.move_to(-1)
  expect draft.before == ""
  draft.move_to(99)
  expect draft.after == ""
}

test "moving never changes the text" (start: Draft, offset: Int) {
  var draft = start
  draft.move_left()
  expect draft.text() == start.text()
  draft.move_to(offset)
  draft.move_right()
  expect draft.text() == start.text()
}

// One character of each kind that joins its neighbors by a rule of its own: an accent, a joiner, an
// emoji, half a flag, Hangul letters, a Devanagari letter and its link, a prefix and a line break.
const joiners: List<Char> =
  "a\u{301}\u{200d}🚀🇳\u{1100}\u{1161}\u{915}\u{94d}\u{600}\r\n".char_list()

test "from anywhere in any short text, the caret goes to the next or the previous character" {
  for number in 0..joiners.size.pow(4) {
    chars = List.filled_by(4, at => joiners[number / joiners.size.pow(at) % joiners.size])
    text = Text.from_chars(chars)
    var stops: List<Int> = [0]
    for character in unicode.graphemes(text) { stops.push(stops[stops.size - 1] + character.size) }
    for cut in 1..chars.size {
      start = Draft { before: Text.from_chars(chars[..cut]), after: Text.from_chars(chars[cut..]) }
      var left = copy start, right = copy start
      left.move_left()
      right.move_right()
      expect left.before.size == stops.last_where(stop => stop < start.before.size)
      expect right.before.size == stops.first_where(stop => stop > start.before.size)
    }
  }
}
