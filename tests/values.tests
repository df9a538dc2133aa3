import tagfield { Field, Options, Unresolved }
import ./helpers { no_digits, pasted, picture }

test "submitting includes the draft" {
  var field = pasted("ann")
  field.type_text("bo", no_digits)
  expect field.submit(no_digits) == ["ann", "bo"]
  expect picture(field) == "[ann][bo]|"
}

test "submitting fails at the first problem, and keeps every chip" {
  var field = pasted("ann, bo, r2", Options { limit: 1 })
  expect field.submit(no_digits) fails Unresolved { at: 1, entry: "bo", problem: :over_limit(1) }
  expect picture(field) == "[ann][bo]![r2]!|"
}

expect "{Unresolved { at: 0, entry: "r2", problem: :invalid("has a digit") }}" == "r2: has a digit"

test "added entries are checked but not split, and leave the draft alone" {
  var field = pasted("ann")
  field.type_text("cy", no_digits)
  field.add(["Doe, Jane", "", "r2", "Ann"], no_digits)
  expect picture(field) == "[ann]*[Doe, Jane][r2]!cy|"
}

test "a suggestion replaces the draft" {
  var field = Field.new()
  field.type_text("do", no_digits)
  field.complete("Doe, Jane", no_digits)
  expect picture(field) == "[Doe, Jane]|"
}

test "a copy has the chips with problems too, and pastes back the same" {
  options = Options { limit: 2 }
  field = pasted(`"a,b",r2,"Doe, Jane" <j@x>,cy`, options)
  expect field.copy_all() == `"a,b", r2, "Doe, Jane" <j@x>, cy`
  expect field.copy_range(1, 3) == `r2, "Doe, Jane" <j@x>`
  expect field.copy_range(4, 4) == ""
  expect pasted(field.copy_all(), options).chips() == field.chips()
}

test "a copied chip with an open quote swallows none of the chips after it" {
  var field = pasted(`"ann`)
  field.paste("bo", no_digits)
  expect pasted(field.copy_all()).chips().map(chip => chip.text) == [`"ann`, "bo"]
}

test "any chips survive a copy and a paste" (entries: List<Text>, separators: Text, limit: Size?) {
  options = Options { separators: separators.replace(`"`, ""), limit }
  var field = Field.new(options)
  field.add(entries, no_digits)
  field.finish(no_digits)
  expect pasted(field.copy_all(), options).chips() == field.chips()
}
