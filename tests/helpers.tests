import tagfield { Chip, Field, Key, Move, Options }

// The byte order mark, the zero-width space, and the marks that set the direction of text.
pub const marks = "\u{feff}\u{200b}\u{200e}\u{200f}\u{202a}\u{202b}\u{202c}\u{202d}\u{202e}"
  + "\u{2066}\u{2067}\u{2068}\u{2069}"

pub fn no_digits(entry: Str) -> Text? {
  if entry.bytes.any(byte => byte.is_digit()) { "has a digit" } else { none }
}

pub fn pasted(text: Str, options: Options = Options {}) -> Field {
  var field = Field.new(options)
  field.paste(text, no_digits)
  field
}

pub fn entries_of(field: Field) -> List<Text> { field.chips().map(chip => chip.text) }

// Presses keys that the field has to use, and returns its picture.
pub fn after(edit field: Field, keys: [Key]) -> Text {
  for key in keys { expect field.press(key, no_digits) }
  picture(field)
}

// The same with Shift held.
pub fn shifted(edit field: Field, moves: [Move]) -> Text {
  for move in moves { expect field.press_with_shift(move) }
  picture(field)
}

// The ways to select chips. A number picks one of the chips that there are.
pub type Gesture = shift(Move) | arm(u8) | select_to(u8) | toggle(u8) | select_all | select_problems

pub fn select(edit field: Field, gesture: Gesture) {
  size = field.size()
  match gesture {
    :shift(move) => _ = field.press_with_shift(move)
    :arm(pick) => if size > 0 { field.arm(Int(pick) % size, no_digits) }
    :select_to(pick) => if size > 0 { field.select_to(Int(pick) % size, no_digits) }
    :toggle(pick) => if size > 0 { field.toggle(Int(pick) % size, no_digits) }
    :select_all => field.select_all(no_digits)
    :select_problems => field.select_problems(no_digits)
  }
}

// Draws a field, with | for the caret. An armed chip is in <>. After a chip, ! is a problem and *
// is a repeat.
pub fn picture(field: Field) -> Text {
  caret = field.caret()
  draft = field.draft()
  var parts = field.chips().map(chip_picture)
  parts.insert(caret.gap, "{draft[..caret.offset]}|{draft[caret.offset..]}")
  parts.join("")
}

fn chip_picture(chip: Chip) -> Text {
  var text = if chip.is_armed { "<{chip.text}>" } else { "[{chip.text}]" }
  if chip.problem is not none { text.add("!") }
  if chip.is_repeated { text.add("*") }
  text
}

// Every text that's made of from one to max_size of these pieces.
pub fn small_texts(pieces: [Text], max_size: Int) -> List<Text> {
  var texts = List<Text>(), longest: List<Text> = [""]
  for _ in 0..max_size {
    longest = longest.flat_map(text => pieces.map(end => "{text}{end}"))
    texts.extend(longest)
  }

  texts
}
