// Text that's copied from a file or a contacts app often has characters that nobody can see.
import tagfield { Field, Options }
import ./helpers { entries_of, marks, no_digits, pasted, picture, small_texts }

const three_spellings = "ann\u{feff}@x.org,ann@x.org,Ann@\u{202a}x\u{202c}.org"

test "entries that differ only in invisible marks are duplicates, and the first spelling stays" {
  expect picture(pasted(three_spellings)) == "[ann\u{feff}@x.org]*|"
}

test "the marks count for any other key, and in text that hides entries" {
  expect pasted(three_spellings, Options { key_of: tagfield.exact }).size() == 3
  expect pasted(three_spellings, Options { key_of: lower_case }).size() == 3

  var field = pasted(`"a, b`)
  field.paste("\"a, \u{200b}b", no_digits)
  expect picture(field) == "[\"a, b]![\"a, \u{200b}b]!|"
}

fn lower_case(entry: Str) -> Text { entry.lower_ascii() }

test "an app's own key can build on the default" {
  field = pasted("{three_spellings}, ANN@y.org", Options { key_of: user_key })
  expect picture(field) == "[ann\u{feff}@x.org]*|"
}

fn user_key(entry: Str) -> Text { tagfield.default_key(entry.cut('@').0) }

test "a joiner counts" {
  joined = each("a\u{200d}b", "a\u{200c}b")
  var field = pasted("ab")
  field.paste(joined, no_digits)
  expect picture(field) == "[ab][{joined}]|"
}

fn are_duplicates(a: Str, b: Str) -> Bool {
  var field = Field.new()
  field.add([a, b], no_digits)
  field.size() == 1
}

test "a character inside an entry is ignored exactly if it's one of the marks" {
  for code in 0..=0xffff {
    c = Char.of(u32(code)) else continue
    expect are_duplicates("ab", "a{c}b") == marks.char_list().has(c)
  }
}

// A mark mustn't shield a space at either end, part a letter from its accent or end a word.
test "wherever marks are put, an entry has the duplicates that it had without them" {
  (entry, same) = each((" Ann ", "ann"), ("Zoe\u{308}", "zoë"), ("ΟΔΟΣ", "οδος"), ("ΑΣΑ", "ασα"))
  chars = entry.char_list()
  for mark in marks.chars {
    for at in 0..=chars.size {
      marked = Text.from_chars(chars[..at] + [mark, mark] + chars[at..])
      expect are_duplicates(marked, same) and not are_duplicates(marked, "{same}x")
    }
  }
}

test "a mark at either end of a pasted entry is dropped, and a quote can open after one" {
  text = "\u{feff}\"Doe, Jo\" <jo@x.org>, \u{202a}al@x.org\u{202c}, \u{200b}"
  field = pasted(text, each(Options {}, Options { key_of: tagfield.exact }))
  expect picture(field) == `["Doe, Jo" <jo@x.org>][al@x.org]|`
}

test "a mark at the top of a file makes no chip, and doesn't shield the prefix" {
  expect picture(pasted("\u{feff}\nal")) == "[al]|"
  expect picture(pasted("\u{feff}#go, go, #\u{200b}c", Options { prefix: "#" })) == "[go]*[c]|"
}

test "a character is dropped from an entry's ends exactly if it's a space or one of the marks" {
  for code in 0..=0xffff {
    c = Char.of(u32(code)) else continue
    if c is ',' | '"' { continue }
    is_dropped = c.is_space() or marks.char_list().has(c)
    expect entries_of(pasted("{c}a{c}")) == [if is_dropped { "a" } else { "{c}a{c}" }]
  }
}

// All that can be seen of a field that this text was typed or pasted into.
fn outcome(text: Str, is_typed: Bool) -> Text {
  var field = Field.new(Options { prefix: "#", key_of: tagfield.exact })
  if is_typed {
    for c in text.chars { _ = field.press(:char(c), no_digits) }
  } else {
    field.paste(text, no_digits)
  }

  "{picture(field)} {field.copy_all()}"
}

test "wherever a mark is typed or pasted, it does just what a space would" {
  is_typed = each(false, true)
  for text in small_texts(["#", "a", ",", `"`, " "], 6) {
    expect outcome(text.replace(" ", "\u{200b}"), is_typed)
      == outcome(text.replace(" ", "\u{a0}"), is_typed).replace("\u{a0}", "\u{200b}")
  }
}

test "a mark only ends an entry if it's a separator" {
  expect picture(pasted("a\u{200b}b c", Options { separators: " " })) == "[a\u{200b}b][c]|"
  expect picture(pasted("a\u{200b}b c", Options { separators: "\u{200b}" })) == "[a][b c]|"
}

test "saved entries keep their marks, even in a copy" {
  var field = Field.new()
  field.add(["\u{feff}a", "\u{200b}"], no_digits)
  expect picture(field) == "[\u{feff}a][\u{200b}]|"
  expect pasted(field.copy_all()).chips() == field.chips()
}

test "chips with marks survive a copy and a paste" {
  var field = Field.new()
  field.add(["\u{feff}ann", "\u{200b}", "\u{202a}\"b, c\"\u{202c}", "\u{feff} d"], no_digits)
  expect field.size() == 4 and pasted(field.copy_all()).chips() == field.chips()
}
