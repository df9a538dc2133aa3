// Splits text into entries, and writes entries as text that splits into the same ones.
//
// A separator or a line break ends an entry, unless it's between double quotes. A quote only opens
// at the start of a word, so the inch marks in `5" nail, 6" nail` hide nothing. An entry that's
// quoted from end to end loses its quotes, and "" inside it stands for one. Any other entry keeps
// them, since `"Doe, Jane" <jane@example.com>` wouldn't be an address without them.
//
// An invisible mark counts as a space throughout, since nobody can see where it is.
//
// A prefix plays no part in where entries are cut. It's dropped from each one afterward.

part specs/syntax, proofs/syntax

import unicode

// The characters that end an entry. Line breaks always do, so they needn't be listed.
pub type Separators = List<Char> where not it.has('"')

// How one field's entries are written. The functions that only cut text take just the separators.
pub data Dialect { separators: Separators, prefix: Text }

// A literal entry was quoted from end to end, or came from the app, so it has no prefix to drop.
pub data Entry { text: Text, has_open_quote: Bool = false, is_literal: Bool = false }

// The entries that a separator has ended, and the text after the last of them.
pub data Split { entries: List<Entry>, rest: Text }

// Splits text that's still being typed.
pub fn split(text: Str, separators: Separators) -> Split {
  spec state = scanned(ready([]), chars_of(text), separators)
  claim found(result.entries) == state.entries and chars_of(result.rest) == state.piece
  claim every entry in result.entries { entry.text.size > 0 and not entry.has_open_quote }

  proof separators_end_no_open_quote(chars_of(text), separators)
  reader = read_chars(text.char_list(), separators)
  rest = Text.from_chars(reader.piece)
  proof chars_survive(rest, reader.piece)
  Split { entries: reader.entries, rest }
}

// Splits text that's complete, so that its last entry needs no separator.
pub fn entries_in(text: Str, separators: Separators) -> List<Entry> {
  claim found(result) == ended(scanned(ready([]), chars_of(text), separators))
  claim every entry in result { entry.text.size > 0 }
  claim if text.size == 0 { result.size == 0 }
  claim every entry in result {
    not entry.has_open_quote or is_unclosed(entry.text, separators)
  }

  proof open_entries_read_back(chars_of(text), separators)
  var reader = read_chars(text.char_list(), separators)
  reader.end_entry()
  reader.entries
}

// Returns the text that an entry's chip shows.
pub fn without_prefix(entry: Entry, dialect: Dialect) -> Str {
  claim result == shown(entry, dialect)

  // No entry vanishes, or loses more than its prefix and spaces.
  spec prefix = dialect.prefix
  claim if entry.text.size > 0 { result.size > 0 }
  claim result == entry.text or result == trim(entry.text[prefix.size..])
  claim result == entry.text or entry.text[..prefix.size].equals_no_case_ascii(prefix)

  // No character is cut in two, as the keycap emoji that begins with # could be.
  claim result == entry.text or unicode.grapheme_start(entry.text, prefix.size) == prefix.size

  // Nothing is dropped from what the app gave, or from text that a stray quote has marked.
  spec is_marked = entry.has_open_quote or hides_entries_spec(entry.text, dialect.separators)
  claim if prefix.is_empty() or entry.is_literal or is_marked { result == entry.text }

  if entry.is_literal or entry.has_open_quote { return entry.text }
  after_prefix(entry.text, dialect) else entry.text
}

// Returns what follows the prefix and its spaces, or none if this text is to be left alone.
fn after_prefix(text: Str, dialect: Dialect) -> Str? {
  claim (result is not none) == loses_prefix(text, dialect)
  claim if result is some(rest) { rest == trim(text[dialect.prefix.size..]) }

  Dialect { separators, prefix } = dialect
  start = text.first_bytes(prefix.size)
  if prefix.is_empty() or not start.equals_no_case_ascii(prefix) { return none }
  if prefix.chars.any(c => c == '"' or is_separator(c, separators)) { return none }
  if unicode.grapheme_start(text, start.size) != start.size { return none }
  rest = trim(text[start.size..])
  if rest.is_empty() or hides_entries(text, separators) { none } else { rest }
}

// Where a caret is among the entries of some text: after `ahead` of them, and in the next one
// unless it's in a blank entry, which doesn't count.
pub data Place { ahead: Size, is_blank: Bool }

// Finds the caret that's between these two texts. Its entry runs to the next separator.
pub fn place_between(before: Str, after: Str, separators: Separators) -> Place {
  claim result.ahead == ended_count(before, separators)
  claim result.is_blank == not is_in_entry(before, after, separators)

  var reader = read_chars(before.char_list(), separators), end = 0
  ahead = reader.entries.size
  chars = after.char_list()
  spec at_caret = reader.state()
  while end < chars.size and not ends_entry(reader.mode, chars[end], separators) {
    invariant end <= chars.size and reader.state() == scanned(at_caret, chars[..end], separators)

    reader.extend_piece(chars[end])
    end += 1
  }

  proof first_cut_decides(before, after, end, separators)
  reader.end_entry()
  Place { ahead, is_blank: reader.entries.size == ahead }
}

// Returns an entry as it would have to be typed.
pub fn written(entry: Str, dialect: Dialect) -> Text {
  claim chars_of(result) == spelled(entry, dialect)
  claim if result != entry { result.ends_with(`"`) } by { last_quote_is_last_byte(result) }

  chars = written_chars(entry, dialect)
  text = Text.from_chars(chars)
  proof chars_survive(text, chars)
  text
}

// Returns text that splits into these entries. It uses the first separator, or else line breaks.
pub fn joined(entries: [Text], dialect: Dialect) -> Text {
  claim chars_of(result) == listed(entries, dialect)

  separator = dialect.separators.first() else '\n'
  var chars = List<Char>()
  for at, entry in entries {
    invariant chars == listed(entries[..at], dialect)

    if at > 0 {
      chars.push(separator)
      if not separator.is_space() { chars.push(' ') }
    }

    chars.extend(written_chars(entry, dialect))
  }

  text = Text.from_chars(chars)
  proof chars_survive(text, chars)
  text
}

// Says whether text is quoted from end to end, apart from any spaces around it.
pub fn is_all_quoted(text: Str) -> Bool { unquoted(trim(text).char_list()) is not none }

// Says whether an entry may really be several, which are hidden behind a stray quote. Only its text
// decides that, so the answer is the same for a copy.
pub fn hides_entries(entry: Str, separators: Separators) -> Bool {
  claim result == hides_entries_spec(entry, separators)

  if not has_runaway_quote(entry, separators) { return false }
  read_back = entries_in(entry, separators)
  prove if read_back.size == 1 and chars_of(read_back[0].text) == chars_of(entry) {
    read_back[0].text == entry
  } by {
    chars_decide(read_back[0].text, entry)
  }

  read_back.size == 1 and read_back[0].text == entry
}

// After a separator, a quote is still open at the end, or is closed by one that begins a word, as
// the second quote does in `"Jo <jo@x.org>, "Al" <al@x.org>`.
fn has_runaway_quote(text: Str, separators: Separators) -> Bool {
  var mode: Mode = :word_start, is_past_separator = false, follows_gap = false, is_suspect = false
  for c in text.chars {
    if is_suspect and c != '"' and not counts_as_space(c) { return true }
    is_suspect = is_past_separator and follows_gap and mode == :in_quotes and c == '"'
    if is_separator(c, separators) { is_past_separator = true }
    follows_gap = counts_as_space(c) or is_separator(c, separators)
    mode = mode_after(mode, c)
  }

  is_past_separator and mode == :in_quotes
}

// A closing quote leads back to word_start, so a doubled quote closes and then opens again.
type Mode = word_start | in_word | in_quotes

fn mode_after(mode: Mode, c: Char) -> Mode {
  match mode {
    :in_quotes => if c == '"' { :word_start } else { :in_quotes }
    :word_start if c == '"' => :in_quotes
    :word_start | :in_word => if counts_as_space(c) { :word_start } else { :in_word }
  }
}

fn ends_entry(mode: Mode, c: Char, separators: Separators) -> Bool {
  mode != :in_quotes and is_separator(c, separators)
}

fn is_separator(c: Char, separators: Separators) -> Bool { is_line_break(c) or separators.has(c) }

// A line break counts, and so does a separator between quotes.
pub fn has_separator(text: Str, separators: Separators) -> Bool {
  text.chars.any(c => is_separator(c, separators))
}

// These are all of Unicode's. Word processors write some of the rarer ones for Shift-Enter.
fn is_line_break(c: Char) -> Bool {
  c is '\n' | '\u{b}' | '\u{c}' | '\r' | '\u{85}' | '\u{2028}' | '\u{2029}'
}

fn counts_as_space(c: Char) -> Bool { c.is_space() or is_invisible_mark(c) }

pub fn trim(text: Str) -> Str { unicode.trim_where(text, counts_as_space) }

// The byte order mark, the zero-width space, and marks that set the direction of text. The joiners
// U+200C and U+200D aren't here, since they change how words and emoji look.
pub fn is_invisible_mark(c: Char) -> Bool {
  c is '\u{feff}' | '\u{200b}' | '\u{200e}' | '\u{200f}' | '\u{202a}'..='\u{202e}'
    | '\u{2066}'..='\u{2069}'
}

// The piece is the entry that's being read, as it was written but without the spaces before it.
type Reader { entries: List<Entry> = [], piece: List<Char> = [], mode: Mode = :word_start }

fn read_chars(chars: [Char], separators: Separators) -> Reader {
  claim result.state() == scanned(ready([]), chars, separators)
  claim every entry in result.entries { entry.text.size > 0 }

  var reader = Reader {}
  for at, c in chars {
    invariant reader.state() == scanned(ready([]), chars[..at], separators)

    if ends_entry(reader.mode, c, separators) { reader.end_entry() } else { reader.extend_piece(c) }
  }

  reader
}

fn Reader.extend_piece(edit self, c: Char) {
  if @piece.is_empty() and counts_as_space(c) { return }
  @piece.push(c)
  @mode = mode_after(@mode, c)
}

fn Reader.end_entry(edit self) {
  claim @state() == ready(ended((old self).state()))

  piece = without_trailing_spaces(@piece)
  inside_quotes = unquoted(piece)
  is_literal = inside_quotes is not none
  chars = inside_quotes else copy piece
  if not chars.is_empty() {
    text = Text.from_chars(chars)
    proof chars_survive(text, chars)
    @entries.push(Entry { text, has_open_quote: @mode == :in_quotes, is_literal })
  }

  @piece.clear()
  @mode = :word_start
}

fn without_trailing_spaces(chars: [Char]) -> [Char] {
  claim result == trimmed(chars)

  last = chars.find_last_where(c => not counts_as_space(c)) else return chars[..0]
  chars[..last + 1]
}

// Returns what's between the quotes, or none unless the piece is quoted from end to end.
fn unquoted(piece: [Char]) -> List<Char>? {
  claim (result is not none) == is_quoted(piece)
  claim if result is some(chars) { chars == meaning(piece) }

  if piece.size < 2 or piece[0] != '"' or piece[piece.size - 1] != '"' { return none }
  var chars = List<Char>(), needs_quote = false
  inner = piece[1..piece.size - 1]
  for at, c in inner {
    invariant undoubled(inner[..at])
      == Undoubled { chars, pairing: if needs_quote { :needs_quote } else { :paired } }

    if needs_quote {
      if c != '"' {
        proof stays_broken(inner, at + 1)
        return none
      }

      needs_quote = false
    } else {
      chars.push(c)
      needs_quote = c == '"'
    }
  }

  if needs_quote { none } else { chars }
}

// Quotes are only added where they're needed, so that other programs can read a copied address.
fn written_chars(text: Str, dialect: Dialect) -> List<Char> {
  claim result == spelled(text, dialect)

  entry = text.char_list()
  if reads_as_itself(entry, dialect.separators) and after_prefix(text, dialect) is none {
    return entry
  }

  var chars: List<Char> = ['"']
  for at, c in entry {
    invariant chars == ['"'] + doubled(entry[..at])

    chars.push(c)
    if c == '"' { chars.push(c) }
  }

  chars.push('"')
  chars
}

fn reads_as_itself(entry: [Char], separators: Separators) -> Bool {
  claim result == needs_no_quotes(entry, separators)

  reader = read_chars(entry, separators)
  reader.entries.is_empty()
    and reader.piece == entry
    and reader.mode != :in_quotes
    and without_trailing_spaces(entry) == entry
    and unquoted(entry) is none
}
