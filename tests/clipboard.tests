// Chips are copied or cut as text that pastes back.
import tagfield { Field, Options }
import ./helpers { Gesture, after, entries_of, no_digits, pasted, picture, select, shifted }

test "a copy has the chips with problems too, and pastes back the same" {
  options = Options { limit: 2 }
  field = pasted(`"a,b",r2,"Doe, Jane" <j@x>,cy`, options)
  expect field.copy_all() == `"a,b", r2, "Doe, Jane" <j@x>, cy`
  expect field.copy_range(1, 3) == `r2, "Doe, Jane" <j@x>`
  expect field.copy_range(4, 4) == ""
  expect pasted(field.copy_all(), options).chips() == field.chips()
}

test "a copied chip with an open quote swallows none of the chips after it" {
  var field = pasted(`"ann`)
  field.paste("bo", no_digits)
  expect entries_of(pasted(field.copy_all())) == [`"ann`, "bo"]
}

test "any chips survive a copy and a paste" (entries: List<Text>, separators: Text, limit: Size?) {
  options = Options { separators: separators.replace(`"`, ""), limit }
  var field = Field.new(options)
  field.add(entries, no_digits)
  field.finish(no_digits)
  expect pasted(field.copy_all(), options).chips() == field.chips()
}

test "a copy leaves out the chip that's being corrected" {
  var field = pasted("a, b, c")
  field.reopen(1, no_digits)
  expect field.copy_all() == "a, c" and field.reopened() == "b"
}

test "a copy gives the selected chips in the row's order, and changes nothing" {
  var field = pasted("a, b, c, d, e")
  _ = shifted(edit field, [:left, :left, :left, :right])
  expect field.copy_selection() == "d, e" and picture(field) == "[a][b][c]|<d><e>"
  field.toggle(0, no_digits)
  expect field.copy_selection() == "a, d, e"
}

test "a cut removes scattered chips, and leaves the caret where the first was" {
  var field = pasted("a, b, c, d, e")
  field.arm(2, no_digits)
  field.select_to(2, no_digits)
  _ = shifted(edit field, [:right])
  for at in [0, 2] { field.toggle(at, no_digits) }
  expect field.cut_selection() == "a, d" and picture(field) == "|[b][c][e]"
}

test "the chips with problems can be cut, and paste back as they were" {
  var field = pasted(`a, b1, c, d, "e, f`, Options { limit: 2 })
  field.select_problems(no_digits)
  expect picture(field) == `[a]<b1>![c]<d>!<"e, f>!|`
  text = field.cut_selection()
  expect text == `b1, d, """e, f"` and picture(field) == "[a]|[c]"
  expect field.submit(no_digits) == ["a", "c"]
  expect picture(pasted(text)) == `[b1]![d]["e, f]!|`
}

test "an armed chip is a selection of one" {
  var field = pasted(`"a,b", c`)
  _ = after(edit field, [:home, :delete])
  expect field.cut_selection() == `"a,b"` and picture(field) == "|[c]"
}

test "with no selection, a copy and a cut leave the draft and the pointers alone" {
  var field = pasted("a, b")
  (typed, expected) = each(("c", "[a][b]c|"), ("A,c", "[a]*[b]c|"), ("A,", "[a]*[b]|"))
  field.type_text(typed, no_digits)
  expect field.copy_selection() == "" and field.cut_selection() == ""
  expect picture(field) == expected
}

test "selecting changes no chip, and a cut moves just those that show as armed" (
  entries: List<Text>,
  separators: Text,
  gestures: List<Gesture>,
) {
  options = Options { separators: separators.replace(`"`, ""), limit: 3 }
  var field = Field.new(options)
  field.add(["a", "r2", `"b, c`] + entries, no_digits)
  was = field.chips().map(chip => (chip.text, chip.problem))
  for gesture in gestures {
    select(edit field, gesture)
    expect field.chips().map(chip => (chip.text, chip.problem)) == was
  }

  chips = field.chips()
  other = pasted(field.cut_selection(), options)
  expect entries_of(other) == chips.filter(chip => chip.is_armed).map(chip => chip.text)
  expect entries_of(field) == chips.filter(chip => not chip.is_armed).map(chip => chip.text)
}
