import tagfield { Key, Options }
import ./helpers { after, no_digits, pasted, picture }

test "Backspace arms the chip before the caret, and then deletes it" {
  var field = pasted("a, b")
  expect after(edit field, [:backspace]) == "[a]<b>|"
  expect after(edit field, [:backspace]) == "[a]|"
  expect after(edit field, [:backspace]) == "<a>|"
  expect after(edit field, [:backspace]) == "|"
}

test "Delete does the same to the chip after the caret" {
  var field = pasted("a, b, c")
  expect after(edit field, [:home, :right, :delete]) == "[a]|<b>[c]"
  expect after(edit field, [:delete]) == "[a]|[c]"
}

test "either key deletes the armed chip, on whichever side it is" {
  var field = pasted("a, b, c, d")
  expect after(edit field, [:left, :left, :backspace, :delete]) == "[a]|[c][d]"
  expect after(edit field, [:delete, :backspace]) == "[a]|[d]"
}

test "any other key disarms the chip, and keeps it" {
  var field = pasted("a, b")
  _ = after(edit field, [:backspace])
  _ = field.press(each(:escape, :left, :right, :home, :end, :char('x'), :char(' ')), no_digits)
  expect field.size() == 2 and not field.chips().any(chip => chip.is_armed)
}

test "a paste doesn't replace the armed chip" {
  var field = pasted("a")
  _ = after(edit field, [:backspace])
  field.paste("b", no_digits)
  expect picture(field) == "[a][b]|"
}

test "no chip is armed while there's a draft" {
  var field = pasted("a")
  _ = after(edit field, [:char('x'), :left])
  expect not field.press(:backspace, no_digits)
  expect after(edit field, [:delete, :backspace]) == "<a>|"
}

test "Backspace or Delete ends an erased correction only if it arms a chip" {
  (at, key, expected) = each<(Size, Key, Text?)>(
    (0, :backspace, "a"),
    (0, :delete, none),
    (1, :backspace, none),
    (1, :delete, "b"),
  )
  var field = pasted("a, b")
  field.reopen(at, no_digits)
  _ = after(edit field, [:backspace])
  expect field.press(key, no_digits) == (expected is none)
  expect field.reopened() == expected
}

test "a click arms the chip that was under it, even if the draft moves that" {
  var field = pasted("a, b")
  _ = after(edit field, [:home, :char('x')])
  field.arm(0, no_digits)
  expect picture(field) == "[x]<a>|[b]"
}

test "removing a chip keeps the draft, and makes room for an excess chip" {
  var field = pasted("a, b, c", Options { limit: 1 })
  _ = after(edit field, [:left, :char('x')])
  expect field.remove(0) == "a"
  expect picture(field) == "[b]x|[c]!"
  expect field.remove(1) == "c"
  expect picture(field) == "[b]x|"
}
