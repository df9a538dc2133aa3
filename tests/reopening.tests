import tagfield { Field, Options }
import ./helpers { after, no_digits, pasted, picture }

test "Enter reopens the armed chip in its place, and the correction is checked" {
  var field = pasted("a, b2, c")
  expect after(edit field, [:left, :backspace, :enter]) == "[a]b2|[c]"
  expect field.reopened() == "b2"
  expect after(edit field, [:backspace, :enter]) == "[a][b]|[c]"
  expect field.reopened() is none
}

test "Escape puts back the chip as it was" {
  var field = pasted("a, b2, c")
  field.reopen(1, no_digits)
  expect after(edit field, [:backspace, :backspace, :escape]) == "[a][b2]!|[c]"
}

test "Escape leaves a new draft alone" {
  var field = Field.new()
  field.type_text("x", no_digits)
  expect not field.press(:escape, no_digits)
  expect picture(field) == "x|"
}

test "an entry with a separator reopens in quotes, with the caret inside them" {
  var field = pasted(`"a,b"`)
  field.reopen(0, no_digits)
  expect after(edit field, [:char(','), :char('c')]) == `"a,b,c|"`
  expect after(edit field, [:enter]) == "[a,b,c]|"
}

test "deleting an open quote frees the entries that it swallowed" {
  var field = pasted(`a, "b, c`)
  field.reopen(1, no_digits)
  expect after(edit field, [:home, :delete, :enter]) == "[a][b][c]|"
}

test "a chip that's split in two can't be put back as well" {
  var field = pasted("ab")
  field.reopen(0, no_digits)
  expect after(edit field, [:left, :char(',')]) == "[a]|b"
  expect not field.press(:escape, no_digits)
}

test "a chip that's corrected into a duplicate points to the other one" {
  var field = pasted("a, ab")
  field.reopen(1, no_digits)
  expect after(edit field, [:backspace, :enter]) == "[a]*|"
}

test "Escape adds no duplicate of a chip that was added meanwhile" {
  var field = pasted("a")
  field.reopen(0, no_digits)
  field.add(["A"], no_digits)
  expect after(edit field, [:escape]) == "[A]*|"
}

test "a reopened chip keeps its share of the limit, until it's erased and finished" {
  var field = pasted("a, b", Options { limit: 1 })
  field.reopen(0, no_digits)
  expect after(edit field, [:backspace]) == "|[b]!"
  expect after(edit field, [:enter]) == "|[b]"
}

test "reopening another chip finishes the first" {
  var field = pasted("a, b")
  field.reopen(0, no_digits)
  field.type_text("x", no_digits)
  field.reopen(0, no_digits)
  expect picture(field) == "[ax]b|"
}

test "reopening any chip and changing nothing gives it back" (
  entries: List<Text>,
  text: Text,
  limit: Size?,
) {
  var field = pasted(text, Options { separators: ", ", limit })
  field.add(entries, no_digits)
  field.finish(no_digits)
  chips = field.chips()
  for at in 0..chips.size {
    for key in [tagfield.Key.enter, :escape] {
      field.reopen(at, no_digits)
      _ = after(edit field, [key])
      expect field.chips() == chips
    }
  }
}

test "an empty paste ends a correction that's been erased" {
  var field = pasted("a, b")
  field.reopen(1, no_digits)
  expect after(edit field, [:backspace]) == "[a]|" and field.reopened() == "b"
  field.paste("", no_digits)
  expect field.reopened() is none
  expect not field.press(:escape, no_digits) and picture(field) == "[a]|"
}

test "nothing is pointed to if a chip is reopened while the draft is a duplicate of it" {
  var field = pasted("ann, bo")
  field.type_text("ANN", no_digits)
  field.reopen(0, no_digits)
  expect picture(field) == "ann|[bo]"
  expect after(edit field, [:escape]) == "[ann]|[bo]"
}
