// A suggestion replaces the entry that the caret is in, and no other.
import tagfield { Chip, Field, Options }
import ./helpers { after, no_digits, pasted, picture }

// The marked chip of `al, "bo, cy, di` is reopened.
fn reopened_stray_quote(options: Options = Options {}) -> Field {
  var field = pasted(`al, "bo, cy, di`, options)
  field.reopen(1, no_digits)
  field
}

// Picks a suggestion, and returns the field's picture.
fn completed(edit field: Field, suggestion: Str) -> Text {
  field.complete(suggestion, no_digits)
  expect field.reopened() is none
  picture(field)
}

// A field whose draft is this text, with the caret at the |. Typing it would end its entries, so
// it's built from its end, with each character put behind a quote that's then deleted.
fn drafting(text: Str) -> Field {
  var field = Field.new()
  for c in text.replace("|", "").char_list().reversed() {
    field.type_text(`"` + "{c}", no_digits)
    field.move_in_draft(0)
    _ = after(edit field, [:delete])
  }

  field.move_in_draft(text.find_or_end('|'))
  expect picture(field) == text
  field
}

test "a suggestion replaces the draft" {
  var field = Field.new()
  field.type_text("do", no_digits)
  field.complete("Doe, Jane", no_digits)
  expect picture(field) == "[Doe, Jane]|"
}

test "a suggestion replaces a reopened chip" {
  var field = pasted("a, b")
  field.reopen(0, no_digits)
  field.complete("ann", no_digits)
  expect picture(field) == "[ann]|[b]" and field.reopened() is none
}

test "a suggestion keeps the entries that deleting a quote freed" {
  var field = reopened_stray_quote()
  expect after(edit field, [:home, :delete, :right, :right]) == "[al]bo|, cy, di"
  expect completed(edit field, "bob") == "[al][bob][cy][di]|"
}

test "the suggestion and the other entries follow the rules for duplicates and the limit" {
  var field = reopened_stray_quote(Options { limit: 2 })
  expect after(edit field, [:home, :delete, :right, :right, :right]) == "[al]bo,| cy, di"
  expect completed(edit field, "AL") == "[al]*[bo][di]!|"
  expect field.chips()[2].problem == :over_limit(2)
}

test "the other entries are checked, and the first spelling of a duplicate stays" {
  var field = drafting("r2, b|, BO, cy")
  expect completed(edit field, "bo") == "[r2]![bo]*[cy]|"
}

test "saved entries and suggestions keep the prefix, but the draft's other entries don't" {
  var field = pasted(`"#a, #b, #c`, Options { prefix: "#" })
  field.reopen(0, no_digits)
  expect after(edit field, [:home, :delete, :right, :right, :right]) == "#a,| #b, #c"
  field.complete("#bob", no_digits)
  field.add(["#a", "# d"], no_digits)
  expect picture(field) == "[a][#bob][c][#a][# d]|"
}

test "a caret in a blank entry replaces nothing" {
  var field = drafting(each("a,|,b", "a,| ,b", "a, |\nb"))
  expect completed(edit field, "x") == "[a][x][b]|"
}

test "an empty suggestion only takes out the entry at the caret" {
  var field = drafting("a, b|b, c")
  expect completed(edit field, "") == "[a][c]|"
}

test "a reopened chip that still hides entries isn't replaced" {
  var field = reopened_stray_quote()
  field.complete("bob", no_digits)
  expect field.chips() == [
    Chip { text: "al" },
    Chip { text: `"bo, cy, di`, problem: :open_quote },
    Chip { text: "bob" },
  ]
}

test "nor does an empty suggestion take it out" {
  var field = reopened_stray_quote()
  expect completed(edit field, "") == `[al]["bo, cy, di]!|`
}

test "once its quote is closed, it's one entry, and is replaced" {
  var field = reopened_stray_quote()
  field.type_text(`"`, no_digits)
  expect completed(edit field, "bob") == "[al][bob]|"
}

test "a half-typed name in quotes is replaced" {
  var field = Field.new()
  field.type_text(`"Doe, J`, no_digits)
  expect completed(edit field, `"Doe, Jo" <jo@x.org>`) == `["Doe, Jo" <jo@x.org>]|`
}

test "so is one that's typed into a reopened chip which hid nothing" {
  var field = pasted(`"Doe`)
  field.reopen(0, no_digits)
  field.type_text(", J", no_digits)
  expect completed(edit field, "jo") == "[jo]|"
}

// The ways that an entry can be written, with # for its name. The last two are blank.
const ways_to_write: List<Text> = ["#", " # #  ", `"#, #" <#>`, `5" #`, "", " "]

test "wherever the caret is, a suggestion takes the place of its entry and of no other" {
  separator = each(",", "\n")
  pieces =
    ["a", "b", "c"].map(name => ways_to_write[each(0..ways_to_write.size)].replace("#", name))
  draft = pieces.join(separator)
  var start = 0
  for at, piece in pieces {
    var expected = copy pieces
    expected[at] = "x"
    for caret in start..=start + piece.size {
      var field = drafting("{draft[..caret]}|{draft[caret..]}")
      expect completed(edit field, "x") == picture(pasted(expected.join(separator)))
    }

    start += piece.size + 1
  }
}
