import tagfield { Chip, Field, Key, Move, Options }

pub fn no_digits(entry: Str) -> Text? {
  if entry.bytes.any(byte => byte.is_digit()) { "has a digit" } else { none }
}

pub fn pasted(text: Str, options: Options = Options {}) -> Field {
  var field = Field.new(options)
  field.paste(text, no_digits)
  field
}

pub fn entries_of(field: Field) -> List<Text> { field.chips().map(chip => chip.text) }

// Presses keys that the field has to use, and returns its picture.
pub fn after(edit field: Field, keys: [Key]) -> Text {
  for key in keys { expect field.press(key, no_digits) }
  picture(field)
}

// The same with Shift held.
pub fn shifted(edit field: Field, moves: [Move]) -> Text {
  for move in moves { expect field.press_with_shift(move) }
  picture(field)
}

// Draws a field, with | for the caret. An armed chip is in <>. After a chip, ! is a problem and *
// is a repeat.
pub fn picture(field: Field) -> Text {
  caret = field.caret()
  draft = field.draft()
  var parts = field.chips().map(chip_picture)
  parts.insert(caret.gap, "{draft[..caret.offset]}|{draft[caret.offset..]}")
  parts.join("")
}

fn chip_picture(chip: Chip) -> Text {
  var text = if chip.is_armed { "<{chip.text}>" } else { "[{chip.text}]" }
  if chip.problem is not none { text.add("!") }
  if chip.is_repeated { text.add("*") }
  text
}

// Every text that's made of from one to max_size of these pieces.
pub fn small_texts(pieces: [Text], max_size: Int) -> List<Text> {
  var texts = List<Text>(), longest: List<Text> = [""]
  for _ in 0..max_size {
    longest = longest.flat_map(text => pieces.map(end => "{text}{end}"))
    texts.extend(longest)
  }

  texts
}
