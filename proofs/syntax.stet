// Lemmas about the spec functions in specs/syntax.stet. They come in this order: text and its
// characters, scanning text in parts, that splitting drops no content, that whatever is written
// reads back, that text with a stray quote does too, and where the caret is among the entries.
part of syntax

// Text and its characters.

spec fn codes(chars: [Char]) -> [Int] { chars.map(c => Int(u32(c))) }

proof fn chars_survive(text: Str, chars: [Char]) {
  require text.size <= Size.max_items(), utf8_chars(text) == codes(chars)

  claim chars_of(text) == chars

  prove codes(text.char_list()) == utf8_chars(text)
}

proof fn chars_decide(a: Text, b: Text) {
  require chars_of(a) == chars_of(b)
  claim a == b
}

proof fn last_quote_is_last_byte(text: Text) {
  require text.size <= Size.max_items(), chars_of(text).last() == '"'

  claim text.ends_with(`"`)

  spec code_points = utf8_chars(text)
  prove code_points == codes(text.char_list())
  unicode.utf8_round_trips_text(text)
}

// Scanning text in parts.

proof fn stays_broken(inner: [Char], size: Int) {
  require 0 <= size <= inner.size, undoubled(inner[..size]).pairing == :broken

  claim undoubled(inner).pairing == :broken
}

proof fn scans_in_parts(state: State, a: [Char], b: [Char], separators: Separators) {
  claim scanned(state, a + b, separators) == scanned(scanned(state, a, separators), b, separators)
}

proof fn earlier_entries_stay(earlier: [Found], chars: [Char], separators: Separators) {
  spec alone = scanned(ready([]), chars, separators)
  claim scanned(ready(earlier), chars, separators)
    == State { ..alone, entries: earlier + alone.entries }
}

proof fn entries_only_grow(state: State, chars: [Char], size: Int, separators: Separators) {
  require 0 <= size <= chars.size

  claim scanned(state, chars[..size], separators).entries.size
    <= scanned(state, chars, separators).entries.size
}

proof fn piece_is_at_end(chars: [Char], separators: Separators) {
  spec piece = scanned(ready([]), chars, separators).piece
  claim piece.size <= chars.size and chars[chars.size - piece.size..] == piece
}

proof fn piece_scans_as_itself(chars: [Char], separators: Separators) {
  spec state = scanned(ready([]), chars, separators)
  claim scanned(ready([]), state.piece, separators) == State { ..state, entries: [] }
}

// Typing some text and finishing it later gives the entries that pasting all of it would. So the
// spaces and quotes that typing drops are ones that wouldn't have been in an entry.
pub proof fn typing_splits_like_pasting(first: [Char], later: [Char], separators: Separators) {
  spec typed = scanned(ready([]), first, separators)
  claim typed.entries + ended(scanned(ready([]), typed.piece + later, separators))
    == ended(scanned(ready([]), first + later, separators))

  piece_scans_as_itself(first, separators)
  scans_in_parts(ready(typed.entries), typed.piece, later, separators)
  earlier_entries_stay(typed.entries, typed.piece + later, separators)
}

// Splitting drops no content.

proof fn trimming_keeps_content(chars: [Char], separators: Separators) {
  claim content(trimmed(chars), separators) == content(chars, separators)
}

proof fn undoubling_keeps_content(inner: [Char], separators: Separators) {
  require undoubled(inner).pairing != :broken

  claim content(undoubled(inner).chars, separators) == content(inner, separators)
}

proof fn ending_keeps_content(state: State, separators: Separators) {
  claim content_of(ended(state), separators)
    == content_of(state.entries, separators) + content(state.piece, separators)

  spec piece = trimmed(state.piece)
  trimming_keeps_content(state.piece, separators)
  if is_quoted(piece) {
    undoubling_keeps_content(piece[1..piece.size - 1], separators)
    prove piece == ['"'] + piece[1..piece.size - 1] + ['"']
  }
}

proof fn scanning_keeps_content(chars: [Char], separators: Separators) {
  spec state = scanned(ready([]), chars, separators)
  claim content_of(state.entries, separators) + content(state.piece, separators)
    == content(chars, separators)

  if chars.last() is some(last) {
    spec earlier = chars[..chars.size - 1]
    scanning_keeps_content(earlier, separators)
    ending_keeps_content(scanned(ready([]), earlier, separators), separators)
  }
}

// Splitting drops nothing but separators, spaces and quotes, and keeps the rest in order.
pub fn keeps_content(text: Str, separators: Separators) -> List<Entry> {
  claim content_of(found(result), separators) == content(chars_of(text), separators)

  proof scanning_keeps_content(chars_of(text), separators)
  proof ending_keeps_content(scanned(ready([]), chars_of(text), separators), separators)
  entries_in(text, separators)
}

// The same holds for text that's being typed, whose unfinished end is kept just as it was written.
pub fn keeps_typed_content(text: Str, separators: Separators) -> Split {
  spec chars = chars_of(text)
  claim content_of(found(result.entries), separators) + content(chars_of(result.rest), separators)
    == content(chars, separators)
  claim chars_of(result.rest).reversed().is_prefix_of(chars.reversed())

  proof scanning_keeps_content(chars, separators)
  proof piece_is_at_end(chars, separators)
  split(text, separators)
}

// Whatever is written reads back.

spec fn as_found(text: Str, dialect: Dialect) -> Found {
  is_literal = not is_written_bare(text, dialect)
  Found { chars: chars_of(text), has_open_quote: false, is_literal }
}

spec fn all_found(entries: [Text], dialect: Dialect) -> [Found] {
  entries.map(entry => as_found(entry, dialect))
}

proof fn quotes_hide_separators(earlier: [Found], entry: [Char], separators: Separators) {
  claim scanned(ready(earlier), ['"'] + doubled(entry), separators)
    == State { entries: earlier, piece: ['"'] + doubled(entry), mode: :in_quotes }
}

proof fn undoubling_undoes(entry: [Char]) {
  claim undoubled(doubled(entry)) == Undoubled { chars: entry, pairing: :paired }
}

proof fn entry_reads_back(earlier: [Found], text: Text, dialect: Dialect) {
  require text.size > 0

  spec state = scanned(ready(earlier), spelled(text, dialect), dialect.separators)
  claim state.mode != :in_quotes
  claim ended(state) == earlier + [as_found(text, dialect)]

  spec entry = chars_of(text)
  if is_written_bare(text, dialect) {
    earlier_entries_stay(earlier, entry, dialect.separators)
  } else {
    quotes_hide_separators(earlier, entry, dialect.separators)
    undoubling_undoes(entry)
  }
}

proof fn joiner_ends_entry(state: State, separators: Separators) {
  require state.mode != :in_quotes
  claim scanned(state, joiner(separators), separators) == ready(ended(state))
}

proof fn list_reads_back(entries: [Text], dialect: Dialect) {
  require every entry in entries { entry.size > 0 }

  spec state = scanned(ready([]), listed(entries, dialect), dialect.separators)
  claim state.mode != :in_quotes and ended(state) == all_found(entries, dialect)

  if entries.size > 0 {
    spec earlier = entries[..entries.size - 1]
    spec last = entries[entries.size - 1]
    entry_reads_back(all_found(earlier, dialect), last, dialect)
    if entries.size > 1 {
      spec start = listed(earlier, dialect)
      list_reads_back(earlier, dialect)
      joiner_ends_entry(scanned(ready([]), start, dialect.separators), dialect.separators)
      scans_in_parts(
        ready([]),
        start + joiner(dialect.separators),
        spelled(last, dialect),
        dialect.separators,
      )
    }
  }
}

pub proof fn written_reads_back(text: Text, dialect: Dialect) {
  require text.size > 0

  spec entries = entries_in(written(text, dialect), dialect.separators)
  claim entries.size == 1 and entries[0].text == text and not entries[0].has_open_quote
  claim shown(entries[0], dialect) == text

  entry_reads_back([], text, dialect)
  chars_decide(entries[0].text, text)
}

// Copying entries and splitting the copy gives the same entries, in the same order.
pub fn reads_back(entries: [Text], dialect: Dialect) -> List<Entry> {
  proved require every entry in entries { entry.size > 0 }

  claim result == entries_in(joined(entries, dialect), dialect.separators)
  claim result.size == entries.size
  claim every at, entry in result { entry.text == entries[at] and not entry.has_open_quote }
  claim every at, entry in result { shown(entry, dialect) == entries[at] }

  read_back = entries_in(joined(entries, dialect), dialect.separators)
  proof list_reads_back(entries, dialect)
  prove every at in 0..entries.size {
    read_back[at].text == entries[at] and not read_back[at].has_open_quote
  } by {
    chars_decide(read_back[at].text, entries[at])
  }

  read_back
}

// Text with a stray quote reads back as itself.

spec fn is_open_piece(piece: [Char], separators: Separators) -> Bool {
  scanned(ready([]), piece, separators) == State { entries: [], piece, mode: :in_quotes }
}

proof fn trimming_leaves_quote_open(piece: [Char], separators: Separators) {
  require is_open_piece(piece, separators)

  claim is_open_piece(trimmed(piece), separators)

  if piece.last() is some(last) and counts_as_space(last) {
    trimming_leaves_quote_open(piece[..piece.size - 1], separators)
  }
}

proof fn pairing_follows_quotes(inner: [Char], separators: Separators) {
  require undoubled(inner).pairing != :broken

  claim scanned(ready([]), ['"'] + inner, separators).mode
    == if undoubled(inner).pairing == :paired { :in_quotes } else { :word_start }
}

proof fn open_piece_reads_back(piece: [Char], separators: Separators) {
  require is_open_piece(piece, separators)

  spec chars = trimmed(piece)
  claim not is_quoted(chars)
  claim ended(scanned(ready([]), chars, separators)) == [Found { chars, has_open_quote: true }]

  trimming_leaves_quote_open(piece, separators)
  if is_quoted(chars) { pairing_follows_quotes(chars[1..chars.size - 1], separators) }
}

proof fn separators_end_no_open_quote(chars: [Char], separators: Separators) {
  claim every entry in scanned(ready([]), chars, separators).entries { not entry.has_open_quote }
}

proof fn open_entries_read_back(chars: [Char], separators: Separators) {
  claim every entry in ended(scanned(ready([]), chars, separators)) {
    if entry.has_open_quote {
      not entry.is_literal and ended(scanned(ready([]), entry.chars, separators)) == [entry]
    }
  }

  spec state = scanned(ready([]), chars, separators)
  piece_scans_as_itself(chars, separators)
  if state.mode == :in_quotes { open_piece_reads_back(state.piece, separators) }
}

pub proof fn unclosed_reads_back(text: Text, separators: Separators) {
  require is_unclosed(text, separators)

  spec entries = entries_in(text, separators)
  claim entries.size == 1 and entries[0].text == text and entries[0].has_open_quote

  chars_decide(entries[0].text, text)
}

pub proof fn hiding_text_reads_back(text: Text, separators: Separators) {
  require hides_entries_spec(text, separators)

  spec entries = entries_in(text, separators)
  claim entries.size == 1 and entries[0].text == text

  chars_decide(entries[0].text, text)
}

// Where the caret is among the entries.

// Whether the caret's entry is blank is settled at the first place after it where Enter would cut.
proof fn first_cut_decides(before: Str, after: Str, end: Int, separators: Separators) {
  spec at_caret = scanned(ready([]), chars_of(before), separators)
  spec chars = chars_of(after)

  require 0 <= end <= chars.size
  require every at in 0..end {
    not ends_entry(scanned(at_caret, chars[..at], separators).mode, chars[at], separators)
  }

  spec state = scanned(at_caret, chars[..end], separators)

  require end == chars.size or ends_entry(state.mode, chars[end], separators)

  claim is_in_entry(before, after, separators) == (ended(state).size > at_caret.entries.size)

  prove every later in end + 1..=chars.size {
    scanned(at_caret, chars[..later], separators).entries.size >= ended(state).size
  }
}

// The caret's place is among the entries of the whole text.
pub proof fn place_is_in_range(before: Text, after: Text, whole: Text, separators: Separators) {
  require whole.bytes == before.bytes + after.bytes

  spec count = entries_in(whole, separators).size
  claim ended_count(before, separators) <= count
  claim if is_in_entry(before, after, separators) { ended_count(before, separators) < count }

  utf8_chars_join(before, after)
  prove codes(chars_of(whole)) == codes(chars_of(before)) + codes(chars_of(after))
  prove chars_of(whole) == chars_of(before) + chars_of(after)
  scans_in_parts(ready([]), chars_of(before), chars_of(after), separators)
  entries_only_grow(ready([]), chars_of(whole), chars_of(before).size, separators)
}
