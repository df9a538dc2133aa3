// Text with no separator or line break is pasted into a draft as if it were typed.
import tagfield { Field, Options }
import ./helpers { after, no_digits, pasted, picture }

// The quote of the marked chip `"bo, cy, di` is deleted, and the caret is at the end.
fn freed() -> Field {
  var field = pasted(`"bo, cy, di`)
  field.reopen(0, no_digits)
  expect after(edit field, [:home, :delete, :end]) == "bo, cy, di|"
  field
}

test "a paste continues the draft, and only finishes it if it ends an entry" {
  var field = Field.new()
  field.type_text("ann@", no_digits)
  field.paste("example", no_digits)
  expect picture(field) == "ann@example|"
  field.paste(".org, bo", no_digits)
  expect picture(field) == "[ann@example.org][bo]|"
}

test "a fragment keeps its spaces, apart from those that typing drops before an entry" {
  var field = Field.new()
  field.type_text("x", no_digits)
  field.move_in_draft(0)
  field.paste(" a ", no_digits)
  expect picture(field) == "a |x"
}

test "a paste after a typed prefix is only a fragment" {
  var field = Field.new(Options { prefix: "#" })
  field.type_text("#", no_digits)
  field.paste("rust", no_digits)
  expect picture(field) == "#rust|"
  expect field.submit(no_digits) == ["rust"]
}

test "a fragment continues its entry, even if the draft has others" {
  var field = freed()
  field.paste("@x", no_digits)
  expect picture(field) == "[bo][cy]di@x|"
  field.type_text(".org", no_digits)
  expect field.submit(no_digits) == ["bo", "cy", "di@x.org"]
}

test "an empty paste isn't a fragment, and nor is one with a separator between quotes" {
  (text, expected) = each(("", "[bo][cy][di]|"), (` "a,b"`, `[bo][cy][di "a,b"]|`))
  var field = freed()
  field.paste(text, no_digits)
  expect picture(field) == expected
}

test "a correction that's been erased has no draft, so a paste is finished" {
  var field = pasted("a")
  _ = after(edit field, [:backspace, :enter, :backspace])
  field.paste("b", no_digits)
  expect picture(field) == "[b]|"
}

test "a paste whose separator is between quotes continues a draft that has no other entry" {
  var field = Field.new()
  field.type_text("Dr ", no_digits)
  field.paste(`"Doe, Jo"`, no_digits)
  expect picture(field) == `Dr "Doe, Jo"|`
  field.type_text(" <jo@x>", no_digits)
  expect after(edit field, [:enter]) == `[Dr "Doe, Jo" <jo@x>]|`
}
