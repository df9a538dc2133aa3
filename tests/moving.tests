import tagfield { Field, Key }
import ./helpers { after, no_digits, pasted, picture }

test "the caret moves between chips, and new chips go where it is" {
  var field = pasted("a, b, c")
  expect after(edit field, [:left]) == "[a][b]|[c]"
  expect after(edit field, [:char('x'), :enter]) == "[a][b][x]|[c]"
  expect after(edit field, [:home, :right]) == "[a]|[b][x][c]"
  field.paste("y, c, z", no_digits)
  expect picture(field) == "[a][y][z]|[b][x][c]*"
  expect after(edit field, [:end]) == "[a][y][z][b][x][c]|"
}

test "keys work inside the draft first" {
  var field = pasted("a, b")
  expect after(edit field, [:left, :char('x'), :char('y'), :char('z'), :left]) == "[a]xy|z[b]"
  expect after(edit field, [:backspace]) == "[a]x|z[b]"
  expect after(edit field, [:home]) == "[a]|xz[b]"
  expect after(edit field, [:end]) == "[a]xz|[b]"
  expect after(edit field, [:home, :right, :delete]) == "[a]x|[b]"
}

test "a separator splits the draft at the caret, and Enter finishes all of it" {
  var field = Field.new()
  field.type_text("wxyz", no_digits)
  expect after(edit field, [:left, :left, :char(',')]) == "[wx]|yz"
  expect after(edit field, [:right, :enter]) == "[wx][yz]|"
}

test "leaving the draft finishes it where it was" {
  (keys, expected) = each<(List<Key>, Text)>(
    ([:right], "[a][b][x][c]|[d]"),
    ([:end], "[a][b][x][c][d]|"),
    ([:left, :left], "[a]|[b][x][c][d]"),
    ([:home, :home], "|[a][b][x][c][d]"),
  )

  var field = pasted("a, b, c, d")
  _ = after(edit field, [:left, :left, :char('x')])
  expect after(edit field, keys) == expected
}

test "a key with nothing to do is left to the app" {
  var field = Field.new()
  expect not field.press(each(:enter, :backspace, :delete, :left, :right, :home, :end), no_digits)
  field.type_text("x", no_digits)
  expect not field.press(each(:right, :end, :delete), no_digits)
  expect picture(field) == "x|"
}

test "a click's position refers to the chips that were showing" {
  var field = pasted("a, b, c")
  _ = after(edit field, [:left, :left, :char('x'), :char('é')])
  field.move_in_draft(2)
  expect picture(field) == "[a]x|é[b][c]"
  field.move_to_gap(2, no_digits)
  expect picture(field) == "[a][xé][b]|[c]"
}

test "the limit counts from the first chip" {
  var field = pasted("a, b", tagfield.Options { limit: 2 })
  expect after(edit field, [:home, :char('x'), :enter]) == "[x]|[a][b]!"
}
