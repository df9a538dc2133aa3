import tagfield { Chip, Field, Key, Options }
import unicode
import ./helpers { no_digits, pasted }

// A step's number picks one of the positions that there are.
type Step =
  | press(Key)
  | type_text(Text)
  | paste(Text)
  | add(List<Text>)
  | complete(Text)
  | arm(u8)
  | reopen(u8)
  | remove(u8)
  | move_to_gap(u8)
  | move_in_draft(u8)

fn apply(edit field: Field, step: Step) {
  size = field.size()
  match step {
    :press(key) => _ = field.press(key, no_digits)
    :type_text(text) => field.type_text(text, no_digits)
    :paste(text) => field.paste(text, no_digits)
    :add(entries) => field.add(entries, no_digits)
    :complete(entry) => field.complete(entry, no_digits)
    :arm(pick) => if size > 0 { field.arm(Int(pick) % size, no_digits) }
    :reopen(pick) => if size > 0 { field.reopen(Int(pick) % size, no_digits) }
    :remove(pick) => if size > 0 { _ = field.remove(Int(pick) % size) }
    :move_to_gap(pick) => field.move_to_gap(Int(pick) % (size + 1), no_digits)
    :move_in_draft(offset) => field.move_in_draft(offset)
  }
}

fn hides_entries(chip: Chip) -> Bool {
  chip.problem == :open_quote
    and chip.text.chars.any(c => c is ',' | '\n'..='\r' | '\u{85}' | '\u{2028}' | '\u{2029}')
}

test "any mix of keys, clicks and text leaves a field that can be drawn" (steps: List<Step>) {
  var field = pasted("a, r2, e\u{301}🇳🇿, \"b,c\", d", Options { limit: 3 })
  for step in steps {
    apply(edit field, step)
    (chips, draft, caret) = (field.chips(), field.draft(), field.caret())
    expect caret.gap <= chips.size and draft.is_boundary(caret.offset)
    expect chips.count(chip => chip.is_armed) <= if draft.is_empty() { 1 } else { 0 }
    single = chips.filter(chip => not hides_entries(chip))
    expect Set.of(single.map(chip => unicode.name_key(chip.text))).size == single.size
    expect Set.of(chips.map(chip => chip.text)).size == chips.size

    accepted = chips.filter(chip => chip.problem is none)
    expect accepted.size <= 3 and accepted.all(chip => no_digits(chip.text) is none)
  }
}
