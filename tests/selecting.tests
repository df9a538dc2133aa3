import tagfield { Field, Move, Options }
import ./helpers { after, no_digits, pasted, picture, shifted }

const five = "a, b, c, d, e"

test "moving back shrinks the selection, and Backspace removes it without arming another chip" {
  var field = pasted(five)
  expect shifted(edit field, [:left, :left, :left, :right]) == "[a][b][c]|<d><e>"
  expect after(edit field, [:backspace]) == "[a][b][c]|"
  expect after(edit field, [:backspace]) == "[a][b]<c>|"
}

test "the anchor stays where it was, and Enter only reopens a selection of one" {
  var field = pasted(five)
  field.move_to_gap(2, no_digits)
  expect shifted(edit field, [:end]) == "[a][b]<c><d><e>|"
  expect shifted(edit field, [:right]) == "[a][b]<c><d><e>|"
  expect shifted(edit field, [:home]) == "|<a><b>[c][d][e]"
  expect after(edit field, [:enter]) == "|<a><b>[c][d][e]"
  expect shifted(edit field, [:right]) == "[a]|<b>[c][d][e]"
  expect after(edit field, [:enter]) == "[a]b|[c][d][e]" and field.reopened() == "b"
}

test "an armed chip stays selected, however it was armed and whichever way the move goes" {
  var field = pasted(five)
  match each(0..3) {
    0 => _ = after(edit field, [:left, :left, :backspace])
    1 => _ = after(edit field, [:left, :left, :left, :delete])
    else => field.arm(2, no_digits)
  }

  (move, expected) = each<(Move, Text)>(
    (:left, "[a]|<b><c>[d][e]"),
    (:right, "[a][b]<c><d>|[e]"),
    (:home, "|<a><b><c>[d][e]"),
    (:end, "[a][b]<c><d><e>|"),
  )

  expect shifted(edit field, [move]) == expected
}

test "a Shift key is the first move from an armed chip, even with no chip beyond it" {
  var field = pasted("a, b")
  _ = after(edit field, [:left, :delete])
  expect shifted(edit field, [:right]) == "[a]<b>|"
  expect shifted(edit field, [:left]) == "[a]|[b]"
}

test "deleting a selection makes room for excess chips" {
  var field = pasted("a, b, c, d", Options { limit: 2 })
  _ = after(edit field, [:home])
  expect shifted(edit field, [:right, :right]) == "<a><b>|[c]![d]!"
  expect after(edit field, [:delete]) == "|[c][d]"
  expect shifted(edit field, [:right, :left]) == "|[c][d]"
  expect not field.press_with_shift(:left)
}

test "the Shift keys are left to the app with a draft, or a correction even if it's erased" {
  var field = pasted("a, b, c")
  match each(0..3) {
    0 => _ = after(edit field, [:left, :char('x')])
    1 => field.reopen(1, no_digits)
    else => _ = after(edit field, [:left, :backspace, :enter, :backspace])
  }

  (was, original) = (picture(field), field.reopened())
  expect not field.press_with_shift(each(Move.all))
  expect picture(field) == was and field.reopened() == original
}

test "any other input ends the selection, and acts from the caret" {
  var field = pasted(five)
  _ = after(edit field, [:left])
  _ = shifted(edit field, [:left, :left])
  (key, expected) = each<(tagfield.Key, Text)>(
    (:escape, "[a][b]|[c][d][e]"),
    (:left, "[a]|[b][c][d][e]"),
    (:right, "[a][b][c]|[d][e]"),
    (:char('x'), "[a][b]x|[c][d][e]"),
    (:char(' '), "[a][b]|[c][d][e]"),
  )

  expect after(edit field, [key]) == expected
}
