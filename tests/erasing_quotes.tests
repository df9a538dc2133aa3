// A chip that needs quotes reopens with them, and erasing the opening one erases both.
import tagfield { Field, Options }
import ./helpers { after, no_digits, pasted }

test "erasing a quoted chip leaves no quote, and it's still being corrected" {
  var field = pasted(`"a, b"`)
  field.reopen(0, no_digits)
  expect after(edit field, [:backspace; 5]) == "|" and field.reopened() == "a, b"

  var escaped = copy field
  expect after(edit escaped, [:escape]) == "[a, b]|"

  field.type_text("c", no_digits)
  expect field.submit(no_digits) == ["c"]
}

test "Home and Delete take both quotes off a saved entry, which then loses its prefix" {
  var field = Field.new(Options { prefix: "#" })
  field.add(["#rust"], no_digits)
  field.reopen(0, no_digits)
  expect after(edit field, [:home, :delete]) == "|#rust"
  expect after(edit field, [:enter]) == "[rust]|"
}
