// Text that's copied from a file or a contacts app often has characters that nobody can see.
import tagfield { Options }
import ./helpers { no_digits, pasted, picture }

const three_spellings = "\u{feff}ann@x.org,ann@x.org,\u{202a}Ann@x.org\u{202c}"

test "entries that differ only in invisible marks are duplicates, and the first spelling stays" {
  expect picture(pasted(three_spellings)) == "[\u{feff}ann@x.org]*|"
}

test "the marks count for any other key, and in text that hides entries" {
  expect pasted(three_spellings, Options { key_of: tagfield.exact }).size() == 3
  expect pasted(three_spellings, Options { key_of: lower_case }).size() == 3

  var field = pasted(`"a, b`)
  field.paste("\"a, b\u{200b}", no_digits)
  expect picture(field) == "[\"a, b]![\"a, b\u{200b}]!|"
}

fn lower_case(entry: Str) -> Text { entry.lower_ascii() }

test "a joiner counts" {
  joined = each("a\u{200d}b", "a\u{200c}b")
  var field = pasted("ab")
  field.paste(joined, no_digits)
  expect picture(field) == "[ab][{joined}]|"
}
