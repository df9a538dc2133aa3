// A quote that's left open swallows the entries after it.
import tagfield { Chip }
import ./helpers { no_digits, pasted }

test "a copy of an open quote that swallowed entries keeps its problem" {
  field = pasted(`ann, "bo, cy`)
  expect pasted(field.copy_all()).chips()
    == [Chip { text: "ann" }, Chip { text: `"bo, cy`, problem: :open_quote }]
}

test "the quote that opens a later name doesn't pass for the missing one" {
  var field = pasted(`"Jo <jo@x>, cy@x, "Al" <al@x>, bo@x`)
  expect field.chips()
    == [Chip { text: `"Jo <jo@x>, cy@x, "Al" <al@x>`, problem: :open_quote }, Chip { text: "bo@x" }]

  field.reopen(0, no_digits)
  for key in [tagfield.Key.home, :delete] { _ = field.press(key, no_digits) }
  expect field.submit(no_digits) == ["Jo <jo@x>", "cy@x", `"Al" <al@x>`, "bo@x"]
}
