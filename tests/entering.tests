import tagfield { Chip, Field, Options, QuoteAsSeparator }
import ./helpers { no_digits, pasted, picture }

expect Field.new(Options { separators: `,"` }) fails QuoteAsSeparator {}

test "a typed separator makes a chip, and the rest stays in the draft" {
  var field = Field.new(Options { separators: ",;" })
  field.type_text("ann; bo, c y ", no_digits)
  expect picture(field) == "[ann][bo]c y |"
  field.finish(no_digits)
  expect picture(field) == "[ann][bo][c y]|"
}

test "a separator that's typed inside quotes makes no chip" {
  var field = Field.new()
  for c in `"Doe, Jane"`.chars { field.type_text("{c}", no_digits) }
  expect picture(field) == `"Doe, Jane"|`
  field.type_text(",", no_digits)
  expect picture(field) == "[Doe, Jane]|"
}

test "a paste needs no separator after its last entry" {
  expect picture(pasted("ann")) == "[ann]|"
  expect picture(pasted("ann, bo\r\ncy")) == "[ann][bo][cy]|"
}

test "a list whose lines end in a word processor's line breaks is split" {
  expect picture(pasted("ann\u{2028}bo\u{b}cy")) == "[ann][bo][cy]|"
}

test "invalid and excess entries stay, with their reasons" {
  expect pasted(`ann, r2, bo, cy, "di, ed`, Options { limit: 2 }).chips() == [
    Chip { text: "ann" },
    Chip { text: "r2", problem: :invalid("has a digit") },
    Chip { text: "bo" },
    Chip { text: "cy", problem: :over_limit(2) },
    Chip { text: `"di, ed`, problem: :open_quote },
  ]
}

test "added entries are checked but not split, and leave the draft alone" {
  var field = pasted("ann")
  field.type_text("cy", no_digits)
  field.add(["Doe, Jane", "", "r2", "Ann"], no_digits)
  expect picture(field) == "[ann]*[Doe, Jane][r2]!cy|"
}

test "each duplicate points to its chip, until the next input" {
  var field = pasted("ann, bo, r2, Zoë")
  field.paste("ANN, cy, r2, cy, zoe\u{308}", no_digits)
  expect picture(field) == "[ann]*[bo][r2]!*[Zoë]*[cy]*|"
  field.type_text("d", no_digits)
  expect picture(field) == "[ann][bo][r2]![Zoë][cy]d|"
}

test "the space after a typed duplicate leaves the pointer" {
  var field = pasted("ann")
  for c in "ann, ".chars { field.type_text("{c}", no_digits) }
  expect picture(field) == "[ann]*|"
}

fn address(entry: Str) -> Text { entry.cut('<').1?.trim_suffix(">") else entry }

test "the caller chooses what counts as a duplicate" {
  expect picture(pasted("a, A, a", Options { key_of: tagfield.exact })) == "[a]*[A]|"
  expect picture(pasted("Ann <a@x>, a@x", Options { key_of: address })) == "[Ann <a@x>]*|"
}

test "the check sees each entry once, without its quotes" {
  var field = Field.new(), seen = List<Text>()
  field.paste(`a, "b,c"`, entry => {
    seen.push(entry)
    none
  })

  expect seen == ["a", "b,c"]
}

test "an invisible mark leaves the pointer, and a key that's left to the app ends it" {
  var field = pasted("ann")
  field.type_text("ANN,", no_digits)
  expect picture(field) == "[ann]*|"
  field.type_text("\u{200b}", no_digits)
  expect picture(field) == "[ann]*|"
  expect not field.press(:right, no_digits) and picture(field) == "[ann]|"
}

test "curly quotes protect no separator, and nor does a quote after punctuation" {
  var field = pasted("“a, b”")
  field.paste(`label:"c, d"`, no_digits)
  expect picture(field) == `[“a][b”][label:"c][d"]|`
}
