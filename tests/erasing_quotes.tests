// A chip that needs quotes reopens with them, and erasing the opening one erases both.
import tagfield { Field, Key, Options }
import ./helpers { after, no_digits, pasted, small_texts }

test "erasing a quoted chip leaves no quote, and it's still being corrected" {
  var field = pasted(`"a, b"`)
  field.reopen(0, no_digits)
  expect after(edit field, [:backspace; 5]) == "|" and field.reopened() == "a, b"

  var escaped = copy field
  expect after(edit escaped, [:escape]) == "[a, b]|"

  field.type_text("c", no_digits)
  expect field.submit(no_digits) == ["c"]
}

test "Home and Delete take both quotes off a saved entry, which then loses its prefix" {
  var field = Field.new(Options { prefix: "#" })
  field.add(["#rust"], no_digits)
  field.reopen(0, no_digits)
  expect after(edit field, [:home, :delete]) == "|#rust"
  expect after(edit field, [:enter]) == "[rust]|"
}

// Every entry of up to four characters, from one character of each kind.
fn small_entries() -> List<Text> { small_texts(["#", "a", ",", " ", `"`, "\u{301}"], 4) }

fn reopened_saved_entry(entry: Text) -> Field {
  var field = Field.new(Options { prefix: "#" })
  field.add([entry], no_digits)
  field.reopen(0, no_digits)
  field
}

test "whatever a chip was, erasing it and typing another gives just what was typed" {
  for entry in small_entries() {
    var field = reopened_saved_entry(entry)
    while field.caret().offset > 0 { _ = after(edit field, [:backspace]) }
    field.type_text("c", no_digits)
    expect field.submit(no_digits) == ["c"]
  }
}

test "whichever key erases the opening quote, just the text between the quotes is left" {
  keys = each<List<Key>>([:home, :delete], [:home, :right, :backspace])
  for entry in small_entries() {
    var field = reopened_saved_entry(entry)
    if field.draft() == entry { continue }
    _ = after(edit field, keys)
    expect field.draft() == entry.replace(`"`, `""`) and field.reopened() == entry
  }
}

test "spaces around the quotes make no difference" {
  var field = reopened_saved_entry("a, b")
  expect after(edit field, [:end, :char(' '), :home, :delete]) == "|a, b "
}

test "elsewhere a key erases one character" {
  var field = reopened_saved_entry(`a, "b"`)
  expect after(edit field, [:backspace]) == `"a, ""b"|"`

  field = reopened_saved_entry("a, b")
  expect after(edit field, [:delete]) == `"a, b|`

  field = reopened_saved_entry(`"a" "b"`)
  expect after(edit field, [:home, :delete]) == `|a" "b"`

  field = Field.new()
  field.type_text(`"a, b"`, no_digits)
  expect after(edit field, [:home, :delete]) == `|a, b"`
}
