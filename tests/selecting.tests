import tagfield { Field, Move, Options }
import ./helpers { after, no_digits, pasted, picture, shifted }

const five = "a, b, c, d, e"

test "moving back shrinks the selection, and Backspace removes it without arming another chip" {
  var field = pasted(five)
  expect shifted(edit field, [:left, :left, :left, :right]) == "[a][b][c]|<d><e>"
  expect after(edit field, [:backspace]) == "[a][b][c]|"
  expect after(edit field, [:backspace]) == "[a][b]<c>|"
}

test "the anchor stays where it was, and Enter only reopens a selection of one" {
  var field = pasted(five)
  field.move_to_gap(2, no_digits)
  expect shifted(edit field, [:end]) == "[a][b]<c><d><e>|"
  expect shifted(edit field, [:right]) == "[a][b]<c><d><e>|"
  expect shifted(edit field, [:home]) == "|<a><b>[c][d][e]"
  expect after(edit field, [:enter]) == "|<a><b>[c][d][e]"
  expect shifted(edit field, [:right]) == "[a]|<b>[c][d][e]"
  expect after(edit field, [:enter]) == "[a]b|[c][d][e]" and field.reopened() == "b"
}

test "an armed chip stays selected, however it was armed and whichever way the move goes" {
  var field = pasted(five)
  match each(0..3) {
    0 => _ = after(edit field, [:left, :left, :backspace])
    1 => _ = after(edit field, [:left, :left, :left, :delete])
    else => field.arm(2, no_digits)
  }

  (move, expected) = each<(Move, Text)>(
    (:left, "[a]|<b><c>[d][e]"),
    (:right, "[a][b]<c><d>|[e]"),
    (:home, "|<a><b><c>[d][e]"),
    (:end, "[a][b]<c><d><e>|"),
  )

  expect shifted(edit field, [move]) == expected
}

test "a Shift key is the first move from an armed chip, even with no chip beyond it" {
  var field = pasted("a, b")
  _ = after(edit field, [:left, :delete])
  expect shifted(edit field, [:right]) == "[a]<b>|"
  expect shifted(edit field, [:left]) == "[a]|[b]"
}

test "deleting a selection makes room for excess chips" {
  var field = pasted("a, b, c, d", Options { limit: 2 })
  _ = after(edit field, [:home])
  expect shifted(edit field, [:right, :right]) == "<a><b>|[c]![d]!"
  expect after(edit field, [:delete]) == "|[c][d]"
  expect shifted(edit field, [:right, :left]) == "|[c][d]"
  expect not field.press_with_shift(:left)
}

test "the Shift keys are left to the app with a draft, or a correction even if it's erased" {
  var field = pasted("a, b, c")
  match each(0..3) {
    0 => _ = after(edit field, [:left, :char('x')])
    1 => field.reopen(1, no_digits)
    else => _ = after(edit field, [:left, :backspace, :enter, :backspace])
  }

  (was, original) = (picture(field), field.reopened())
  expect not field.press_with_shift(each(Move.all))
  expect picture(field) == was and field.reopened() == original
}

test "any other input ends the selection, and acts from the caret" {
  var field = pasted(five)
  _ = after(edit field, [:left])
  _ = shifted(edit field, [:left, :left])
  (key, expected) = each<(tagfield.Key, Text)>(
    (:escape, "[a][b]|[c][d][e]"),
    (:left, "[a]|[b][c][d][e]"),
    (:right, "[a][b][c]|[d][e]"),
    (:char('x'), "[a][b]x|[c][d][e]"),
    (:char(' '), "[a][b]|[c][d][e]"),
  )

  expect after(edit field, [key]) == expected
}

test "a Shift-click goes on from the anchor, and typing doesn't replace the selection" {
  var field = pasted(five)
  _ = after(edit field, [:backspace])
  expect shifted(edit field, [:left]) == "[a][b][c]|<d><e>"
  field.select_to(1, no_digits)
  expect picture(field) == "[a]|<b><c><d><e>"
  expect after(edit field, [:char('x'), :char(',')]) == "[a][x]|[b][c][d][e]"
}

test "a Shift-click keeps the armed chip, on whichever side it is" {
  var field = pasted(five)
  if each(true, false) {
    field.arm(2, no_digits)
  } else {
    _ = after(edit field, [:left, :left, :left, :delete])
  }

  (at, expected) = each((0, "|<a><b><c>[d][e]"), (2, "[a][b]<c>|[d][e]"), (3, "[a][b]<c><d>|[e]"))
  field.select_to(at, no_digits)
  expect picture(field) == expected
}

test "a Shift-click finishes a correction, so Escape then only ends the selection" {
  var field = pasted("a, b, c")
  field.reopen(1, no_digits)
  field.type_text("x", no_digits)
  field.select_to(0, no_digits)
  expect picture(field) == "|<a><bx>[c]"
  expect after(edit field, [:escape]) == "|[a][bx][c]"
}

test "a Shift-click selects the chip that was under it, even if the draft moves that" {
  var field = pasted("a, b, c")
  _ = after(edit field, [:home, :char('x')])
  field.select_to(1, no_digits)
  expect picture(field) == "[x]<a><b>|[c]"
}

test "select all includes the draft, and a paste doesn't replace the selection" {
  var field = pasted("a, b")
  field.type_text("c", no_digits)
  expect not field.press_with_shift(:left)
  expect picture(field) == "[a][b]c|"
  field.select_all(no_digits)
  expect picture(field) == "<a><b><c>|"
  field.paste("B, d", no_digits)
  expect picture(field) == "[a][b]*[c][d]|"
}

test "select all anchors at the start, and points to the draft's duplicate" {
  var field = pasted("a, b")
  _ = after(edit field, [:home, :char('B')])
  field.select_all(no_digits)
  expect picture(field) == "<a><b>*|"
  expect shifted(edit field, [:left]) == "<a>|[b]"
}

test "select all selects nothing in an empty field" {
  var field = Field.new()
  field.select_all(no_digits)
  expect not field.press(each(:backspace, :enter, :escape), no_digits)
}

test "a Ctrl-click leaves the other chips, and the next move starts a new selection" {
  var field = pasted(five)
  field.arm(2, no_digits)
  field.select_to(2, no_digits)
  expect picture(field) == "[a][b]<c>|[d][e]"
  _ = shifted(edit field, [:right])
  field.toggle(0, no_digits)
  field.toggle(2, no_digits)
  expect picture(field) == "<a>[b][c]|<d>[e]"
  expect shifted(edit field, [:left]) == "[a][b]|<c>[d][e]"
}

test "a Shift key with nowhere to go keeps the picked chips, and a Shift-click doesn't" {
  var field = pasted(five)
  field.toggle(0, no_digits)
  field.toggle(4, no_digits)
  expect shifted(edit field, [:right, :end]) == "<a>[b][c][d]<e>|"
  field.select_to(3, no_digits)
  expect picture(field) == "[a][b][c]|<d><e>"
}

test "a chip that's picked alone is reopened or deleted, however far away the caret is" {
  var field = pasted(five)
  for at in [1, 3, 3] { field.toggle(at, no_digits) }
  expect picture(field) == "[a]<b>[c][d]|[e]"
  (key, expected) =
    each<(tagfield.Key, Text)>((:enter, "[a]b|[c][d][e]"), (:backspace, "[a]|[c][d][e]"))

  expect after(edit field, [key]) == expected
}

test "unselecting the last selected chip leaves no selection" {
  var field = pasted("a, b")
  field.arm(1, no_digits)
  field.toggle(1, no_digits)
  expect not field.press_with_shift(:right) and not field.press(:enter, no_digits)
  expect after(edit field, [:backspace]) == "[a]<b>|"
}

test "select problems includes the draft's, and chips that the draft pushes over the limit" {
  var field = pasted("a, b, c1, d", Options { limit: 3 })
  _ = after(edit field, [:home, :char('x'), :enter, :char('2')])
  field.select_problems(no_digits)
  expect picture(field) == "[x]<2>![a][b]<c1>!<d>!|"
  expect after(edit field, [:delete]) == "[x]|[a][b]"
}

test "with no problems, select problems ends the selection and leaves the caret" {
  var field = pasted("a, b, c")
  _ = shifted(edit field, [:left, :left])
  field.select_problems(no_digits)
  expect picture(field) == "[a]|[b][c]"
  expect not field.press(:escape, no_digits)
}
