// A field's prefix is dropped from what's typed or pasted.
import tagfield { Chip, Field, Options }
import ./helpers { after, entries_of, no_digits, pasted, picture, small_texts }

const hash = Options { prefix: "#" }

test "a paste drops the prefix from the start of each entry, with the spaces after it" {
  expect picture(pasted("#rust, go,  # web dev, c#", hash)) == "[rust][go][web dev][c#]|"
}

test "the draft shows the prefix until the entry is finished" {
  var field = Field.new(hash)
  field.type_text("#ru", no_digits)
  expect picture(field) == "#ru|"
  field.type_text("st,", no_digits)
  expect picture(field) == "[rust]|"
  field.type_text("#RUST", no_digits)
  expect after(edit field, [:enter]) == "[rust]*|"
}

fn no_colon(entry: Str) -> Text? {
  if entry.has(':') { "has a colon" } else { none }
}

test "the check and the rule for duplicates see an entry without its prefix" {
  var field = Field.new(Options { prefix: "mailto:" })
  field.paste("MAILTO:ann@x.org, mailto:bo@x.org, ann@x.org", no_colon)
  expect picture(field) == "[ann@x.org]*[bo@x.org]|"
  expect field.submit(no_colon) == ["ann@x.org", "bo@x.org"]
}

test "the prefix matches in either case, even if duplicates don't" {
  options = Options { prefix: "to:", key_of: tagfield.exact }
  expect picture(pasted("TO:a, to:A, To:a", options)) == "[a]*[A]|"
}

test "a duplicate with the prefix uses none of the limit" {
  expect pasted("#a, a, #b, #c", Options { ..hash, limit: 2 }).chips() == [
    Chip { text: "a", is_repeated: true },
    Chip { text: "b" },
    Chip { text: "c", problem: :over_limit(2) },
  ]
}

test "a corrected chip loses the prefix too" {
  var field = pasted("a, b", hash)
  field.reopen(0, no_digits)
  expect after(edit field, [:home, :char('#'), :char('x'), :enter]) == "[xa]|[b]"
}

test "an entry that's marked for an open quote keeps the prefix" {
  expect pasted(`#a, #b "c, #d`, hash).chips()
    == [Chip { text: "a" }, Chip { text: `#b "c, #d`, problem: :open_quote }]
}

test "the keycap emoji that begins with the prefix stays whole" {
  keycap = "#\u{fe0f}\u{20e3}"
  expect picture(pasted("\u{feff}#go, go, {keycap}", hash)) == "[go]*[{keycap}]|"
}

// Characters that join their neighbors by different rules: an accent, a joiner, an emoji, half a
// flag, Hangul letters, a Devanagari letter and its link, and a sign that goes before a number.
const joiners = "#\u{301}\u{200d}🚀🇳\u{1100}\u{1161}\u{915}\u{94d}\u{600}"

test "a prefix is dropped exactly if Right would stop at its end" {
  texts = small_texts(joiners.chars.map(c => "{c}"), 2)
  for prefix in texts {
    for rest in texts {
      var field = Field.new(Options { prefix })
      field.type_text(prefix + rest, no_digits)
      field.move_in_draft(0)
      while field.caret().offset < prefix.size { _ = after(edit field, [:right]) }
      expected = if field.caret().offset == prefix.size { rest } else { prefix + rest }
      expect field.submit(no_digits) == [expected]
      expect pasted(field.copy_all(), Options { prefix }).chips() == field.chips()
    }
  }
}

test "by default there's no prefix" {
  field = pasted("#a, a, mailto:b")
  expect picture(field) == "[#a][a][mailto:b]|" and field.copy_all() == "#a, a, mailto:b"
}

test "a chip that starts with the prefix is copied or cut in quotes, so that it pastes back" {
  var field = pasted(`a, ##a, "#b", #, #"c"`, hash)
  expect picture(field) == `[a][#a][#b][#]["c"]|`
  text = field.copy_all()
  expect text == `a, "#a", "#b", #, """c"""`
  expect pasted(text, hash).chips() == field.chips()
  field.select_all(no_digits)
  expect field.cut_selection() == text
}

test "it reopens in quotes too, and only loses the prefix if they're deleted" {
  var field = pasted("##a", hash)
  field.reopen(0, no_digits)
  expect picture(field) == `"#a|"`
  expect after(edit field, [:enter]) == "[#a]|"
  expect after(edit field, [:backspace, :enter, :char('b'), :enter]) == "[#ab]|"
  expect after(edit field, [:backspace, :enter, :delete, :home, :delete, :enter]) == "[ab]|"
}

test "every small entry, pasted or saved, survives a copy and an unchanged correction" {
  is_saved = each(false, true)
  for text in small_texts(["#", "a", ",", " ", `"`], 6) {
    var field = Field.new(hash)
    if is_saved { field.add([text], no_digits) } else { field.paste(text, no_digits) }
    field.finish(no_digits)
    expect entries_of(pasted(field.copy_all(), hash)) == entries_of(field)
    chips = field.chips()
    for at in 0..chips.size {
      field.reopen(at, no_digits)
      field.finish(no_digits)
      expect field.chips() == chips
    }
  }
}
