// Runs sessions whose text is anything at all, and checks a few rules that hold of every field.
//
// model.tests checks every answer exactly, but only for a few small alphabets, since its model
// knows just their case and accents. Here the text comes from all of Unicode, and a session that
// fails is shrunk to a short list of steps.
import tagfield { Chip, Field, Key, Options }
import unicode
import ./helpers { Gesture, marks, no_digits, pasted, select }

// A step's number picks one of the positions that there are.
type Step =
  | press(Key)
  | type_text(Text)
  | paste(Text)
  | add(List<Text>)
  | complete(Text)
  | select(Gesture)
  | cut_selection
  | reopen(u8)
  | remove(u8)
  | move_to_gap(u8)
  | move_in_draft(u8)

fn apply(edit field: Field, step: Step) {
  size = field.size()
  match step {
    :press(key) => _ = field.press(key, no_digits)
    :type_text(text) => field.type_text(text, no_digits)
    :paste(text) => field.paste(text, no_digits)
    :add(entries) => field.add(entries, no_digits)
    :complete(entry) => field.complete(entry, no_digits)
    :select(gesture) => select(edit field, gesture)
    :cut_selection => _ = field.cut_selection()
    :reopen(pick) => if size > 0 { field.reopen(Int(pick) % size, no_digits) }
    :remove(pick) => if size > 0 { _ = field.remove(Int(pick) % size) }
    :move_to_gap(pick) => field.move_to_gap(Int(pick) % (size + 1), no_digits)
    :move_in_draft(offset) => field.move_in_draft(offset)
  }
}

fn hides_entries(chip: Chip) -> Bool {
  chip.problem == :open_quote
    and chip.text.chars.any(c => c is ',' | '\n'..='\r' | '\u{85}' | '\u{2028}' | '\u{2029}')
}

// The default rule for duplicates, written out again so that a slip in `default_key` would show.
fn key_of(chip: Chip) -> Text {
  unicode.name_key(Text.from_chars(chip.text.chars.filter(c => not marks.char_list().has(c))))
}

// Only selecting can arm several chips, and only Enter leaves them so.
fn may_leave_several_armed(step: Step, armed_before: Int) -> Bool {
  match step {
    :select(gesture) => gesture is not :arm(_)
    :press(:enter) => armed_before > 1
    else => false
  }
}

test "with any text, a field can be drawn, has no duplicates and accepts only what it should" (
  steps: List<Step>,
) {
  var field = pasted("a, r2, e\u{301}🇳🇿, \"b,c\", d", Options { limit: 3 })
  for step in steps {
    armed_before = field.chips().count(chip => chip.is_armed)
    apply(edit field, step)
    (chips, draft, caret) = (field.chips(), field.draft(), field.caret())
    expect caret.gap <= chips.size and draft.is_boundary(caret.offset)

    armed = chips.count(chip => chip.is_armed)
    expect armed == 0 or draft.is_empty()
    expect armed <= 1 or may_leave_several_armed(step, armed_before)

    single = chips.filter(chip => not hides_entries(chip))
    expect Set.of(single.map(key_of)).size == single.size
    expect Set.of(chips.map(chip => chip.text)).size == chips.size

    accepted = chips.filter(chip => chip.problem is none)
    expect accepted.size <= 3 and accepted.all(chip => no_digits(chip.text) is none)
  }
}
