import ./tests/helpers { small_texts }

fn dialect_of(separators: Str, prefix: Str = "") -> Dialect {
  Dialect { separators: separators.char_list(), prefix }
}

fn texts_in(text: Str, separators: Str = ",;") -> List<Text> {
  entries_in(text, separators.char_list()).map(entry => entry.text)
}

test "separators and line breaks end entries, and blank entries don't count" {
  expect texts_in("a,b; c d\r\ne\rf") == ["a", "b", "c d", "e", "f"]
  expect texts_in(` ,, a ;"", `) == ["a"]
  expect texts_in("\u{a0}a\u{3000},\tb") == ["a", "b"]
  expect texts_in("").is_empty()
}

// White space either starts a new line or moves along the same one.
test "with no separators, a character ends an entry exactly if it starts a new line" {
  for code in 0..=0xffff {
    c = Char.of(u32(code)) else continue
    is_horizontal = c == '\t' or unicode.category(c) == :space_separator
    expect texts_in("a{c}b", "").size == if c.is_space() and not is_horizontal { 2 } else { 1 }
  }
}

test "the caller's separators may be any characters, or none" {
  expect texts_in("東京、大阪，a,b", "、，") == ["東京", "大阪", "a,b"]
  expect texts_in(`a  b "c d"`, " ") == ["a", "b", "c d"]
  expect texts_in("a,b\nc", "") == ["a,b", "c"]
}

test "an entry that's quoted from end to end loses its quotes" {
  expect texts_in(`"a,b", " c " ,"say ""hi"", Ann"`) == ["a,b", " c ", `say "hi", Ann`]
  expect texts_in("\"a\nb\",c") == ["a\nb", "c"]
}

test "an entry that's partly quoted keeps its quotes" {
  expect texts_in(`"Doe, Jane" <j@x.org>, b`) == [`"Doe, Jane" <j@x.org>`, "b"]
  expect texts_in(`Dr "J, D" Doe,"a" "b"`) == [`Dr "J, D" Doe`, `"a" "b"`]
}

test "a quote inside a word hides no separator" {
  expect texts_in(`5" nail, 6" nail`) == [`5" nail`, `6" nail`]
}

test "a quote that's never closed takes the rest of the text, and says so" {
  expect entries_in(`a, "b, c`, [','])
    == [Entry { text: "a" }, Entry { text: `"b, c`, has_open_quote: true }]

  text = each(`"`, `"""`, `"a""`)
  expect entries_in(text, [',']) == [Entry { text, has_open_quote: true }]
}

test "a quote that's left open over a separator hides entries" {
  text = each(`"a, b`, "\"a\nb", `a "b,`, `"a, ""b""`, `"a, "b" c`, `"a,"b" c`, `"a, b "c" d`)
  expect hides_entries(text, [','])
}

test "other quotes hide none" {
  well_quoted = [`"Doe, Jo" <j@x>`, `"Doe, Jo"<j@x>`, `"Doe, " <j@x>`, `"a, ""b""" c`, `"a,b" "c"`]
  with_no_separator = [`"a`, `"a; b`, `"a "b" c`]
  only_written_in_quotes = [`5" nail, steel`, `a, "b, c`, ` "a, b`]
  for text in well_quoted { expect not hides_entries(text, [',']) }
  for text in with_no_separator { expect not hides_entries(text, [',']) }
  for text in only_written_in_quotes { expect not hides_entries(text, [',']) }
}

test "text that's being typed keeps its unfinished entry as it was written" {
  expect split(`a, "b, c `, [',']) == Split { entries: [Entry { text: "a" }], rest: `"b, c ` }
  expect split("a, ", [',']) == Split { entries: [Entry { text: "a" }], rest: "" }
}

fn shown_in(text: Str, prefix: Str, separators: Str = ",") -> List<Text> {
  dialect = dialect_of(separators, prefix)
  entries_in(text, dialect.separators).map(entry => copy without_prefix(entry, dialect))
}

test "a prefix is dropped once, from the start, with the spaces after it" {
  expect shown_in("#a, \t# \u{3000}b c, ##d, # #e, f#, g #h", "#")
    == ["a", "b c", "#d", "#e", "f#", "g #h"]
  expect shown_in("to: a, to:b, to: ", "to: ") == ["a", "to:b", "to:"]
}

test "only the letters A to Z match in either case" {
  expect shown_in("MAILTO:A, mailto:b, mailt", each("mailto:", "MailTo:")) == ["A", "b", "mailt"]
  expect shown_in("éKa, Éka, é\u{212a}a, e\u{301}ka, 東京", "ék")
    == ["a", "Éka", "é\u{212a}a", "e\u{301}ka", "東京"]
}

test "a prefix after an opening quote is ordinary text" {
  expect shown_in(`"#a", " #b", "#c" d, "#e`, "#") == ["#a", " #b", `"#c" d`, `"#e`]
}

test "a prefix doesn't move the cuts, and what follows it keeps its quotes" {
  expect shown_in(`#"a", # "b, c", #"", #"d, e"`, "#") == [`"a"`, `"b, c"`, `""`, `"d`, `e"`]
  expect shown_in("# a #b", "#", " ") == ["#", "a", "b"]
}

test "an entry that's only the prefix is left alone, and so is one with an open quote" {
  expect shown_in("MAILTO:, mailto:\u{a0}", "mailto:") == ["MAILTO:", "mailto:"]
  text = each(`#a "b`, `# "`, `#a "b, #c`, `#a "b, "c" d`)
  expect shown_in(text, "#") == [text]
}

test "a prefix that's empty, or has a quote or a separator, never matches" {
  (prefix, text) = each(("", "a"), (`#"`, `#"a`), (`"#"`, `"#"a`), ("x:", "X:a"), (" #", " #a"))
  expect shown_in(text, prefix, "x") == [text.trim()]
}

// One character of each kind.
const kinds: List<Text> = ["é", ",", " ", `"`, "\n"]

test "splitting drops only separators, spaces and quotes" {
  for text in [""] + small_texts(kinds, 6) {
    expect texts_in(text).join("").count("é") == text.count("é")
  }
}

test "text splits the same whether it arrives at once or in two parts" {
  for text in [""] + small_texts(kinds, 5) {
    for at in 0..=text.size {
      if not text.is_boundary(at) { continue }
      first = split(text[..at], [','])
      expect first.entries + entries_in(first.rest + text[at..], [',']) == entries_in(text, [','])
    }
  }
}

test "an entry is only quoted if it would be misread" {
  plain = each("a b", "a;b", `5" nail`, `"Doe, Jane" <j@x.org>`)
  expect written(plain, dialect_of(",")) == plain
  expect written("a,b", dialect_of(",")) == `"a,b"`
  expect written("a b", dialect_of(" ")) == `"a b"`
  expect written(" a", dialect_of(",")) == `" a"`
  expect written(`"a"`, dialect_of(",")) == `"""a"""`
  expect written(`say "hi`, dialect_of(",")) == `"say ""hi"`
}

test "an entry that starts with the prefix is only quoted if it would lose it" {
  plain = each("a#", "#", `#a "b, "c" d`)
  expect written(plain, dialect_of(",", "#")) == plain
  expect written("#a", dialect_of(",", "#")) == `"#a"`
  expect joined(["TO:a", "b"], dialect_of(",", "to:")) == `"TO:a", b`
}

test "entries are joined by the first separator, or by line breaks" {
  expect joined(["a", "b,c", "d"], dialect_of(";,")) == `a; "b,c"; d`
  expect joined(["a", "b"], dialect_of(" ")) == "a b"
  expect joined(["a", "b"], dialect_of("")) == "a\nb"
  expect joined([], dialect_of(",")) == ""
}

fn as_read_back(text: Str, dialect: Dialect) -> Entry {
  Entry { text, is_literal: written(text, dialect) != text }
}

test "every small entry reads back, whatever is beside it" {
  dialect = dialect_of(each(",", " ", ", ", "é", ""))
  for text in small_texts(kinds, 5) {
    entries: List<Text> = [text, `"`, text, text]
    expect entries_in(joined(entries, dialect), dialect.separators)
      == entries.map(entry => as_read_back(entry, dialect))
  }
}

test "any entries read back" (texts: List<Text>, separators: Separators) {
  dialect = Dialect { separators, prefix: "" }
  entries = texts.filter(text => not text.is_empty())
  expect entries_in(joined(entries, dialect), dialect.separators)
    == entries.map(text => as_read_back(text, dialect))
}
