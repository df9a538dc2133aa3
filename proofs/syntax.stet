// The syntax again as spec functions, which the code claims to follow, and the proofs that whatever
// is written reads back, and that splitting drops no content.
part of syntax

spec data Found { chars: List<Char>, has_open_quote: Bool, is_literal: Bool = false }
spec data State { entries: List<Found>, piece: List<Char>, mode: Mode }

spec fn ready(entries: [Found]) -> State { State { entries, piece: [], mode: :word_start } }

spec fn stepped(state: State, c: Char, separators: Separators) -> State {
  if ends_entry(state.mode, c, separators) { return ready(ended(state)) }
  if state.piece.size == 0 and counts_as_space(c) { return state }
  State { entries: state.entries, piece: state.piece + [c], mode: mode_after(state.mode, c) }
}

spec fn scanned(state: State, chars: [Char], separators: Separators) -> State {
  last = chars.last() else return state
  stepped(scanned(state, chars[..chars.size - 1], separators), last, separators)
}

spec fn ended(state: State) -> [Found] {
  chars = meaning(trimmed(state.piece))
  if chars.size == 0 { return state.entries }
  is_literal = is_quoted(trimmed(state.piece))
  state.entries + [Found { chars, has_open_quote: state.mode == :in_quotes, is_literal }]
}

spec fn trimmed(chars: [Char]) -> [Char] {
  last = chars.find_last_where(c => not counts_as_space(c)) else return []
  chars[..last + 1]
}

spec fn meaning(piece: [Char]) -> [Char] {
  if is_quoted(piece) { undoubled(piece[1..piece.size - 1]).chars } else { piece }
}

spec fn is_quoted(piece: [Char]) -> Bool {
  piece.size >= 2
    and piece[0] == '"'
    and piece[piece.size - 1] == '"'
    and undoubled(piece[1..piece.size - 1]).pairing == :paired
}

spec type Pairing = paired | needs_quote | broken
spec data Undoubled { chars: List<Char>, pairing: Pairing }

spec fn undoubled(inner: [Char]) -> Undoubled {
  last = inner.last() else return Undoubled { chars: [], pairing: :paired }
  before = undoubled(inner[..inner.size - 1])
  match before.pairing {
    :paired => Undoubled {
      chars: before.chars + [last],
      pairing: if last == '"' { :needs_quote } else { :paired },
    }
    :needs_quote => Undoubled {
      chars: before.chars,
      pairing: if last == '"' { :paired } else { :broken },
    }
    :broken => before
  }
}

spec fn doubled(chars: [Char]) -> [Char] {
  last = chars.last() else return []
  doubled(chars[..chars.size - 1]) + if last == '"' { [last, last] } else { [last] }
}

spec fn needs_no_quotes(entry: [Char], separators: Separators) -> Bool {
  state = scanned(ready([]), entry, separators)
  state.entries.size == 0
    and state.piece == entry
    and state.mode != :in_quotes
    and trimmed(entry) == entry
    and not is_quoted(entry)
}

// Text that was typed like this, outside quotes, starts with a prefix that can match, and that ends
// between characters. It has more than that, and hides no entries.
spec fn loses_prefix(text: Str, separators: Separators, prefix: Str) -> Bool {
  opaque

  prefix.size > 0
    and text.is_boundary(prefix.size)
    and unicode.grapheme_start(text, prefix.size) == prefix.size
    and text[..prefix.size].equals_no_case_ascii(prefix)
    and (every c in chars_of(prefix) { c != '"' and not is_separator(c, separators) })
    and trim(text[prefix.size..]).size > 0
    and not hides_entries_spec(text, separators)
}

// The text of an entry's chip.
pub spec fn shown(entry: Entry, separators: Separators, prefix: Str) -> Str {
  opaque

  is_dropped = not entry.is_literal
    and not entry.has_open_quote
    and loses_prefix(entry.text, separators, prefix)
  if is_dropped { trim(entry.text[prefix.size..]) } else { entry.text }
}

spec fn is_written_bare(text: Str, separators: Separators, prefix: Str) -> Bool {
  needs_no_quotes(chars_of(text), separators) and not loses_prefix(text, separators, prefix)
}

spec fn spelled(text: Str, separators: Separators, prefix: Str) -> [Char] {
  entry = chars_of(text)
  if is_written_bare(text, separators, prefix) { entry } else { ['"'] + doubled(entry) + ['"'] }
}

spec fn joiner(separators: Separators) -> [Char] {
  separator = separators.first() else '\n'
  if separator.is_space() { [separator] } else { [separator, ' '] }
}

spec fn listed(entries: [Text], separators: Separators, prefix: Str) -> [Char] {
  if entries.size == 0 { return [] }
  last = spelled(entries[entries.size - 1], separators, prefix)
  if entries.size == 1 { return last }
  listed(entries[..entries.size - 1], separators, prefix) + joiner(separators) + last
}

spec fn chars_of(text: Str) -> [Char] { text.chars.remaining() }

spec fn found(entries: [Entry]) -> [Found] {
  entries.map(entry => Found {
    chars: chars_of(entry.text),
    has_open_quote: entry.has_open_quote,
    is_literal: entry.is_literal,
  })
}

spec fn Reader.state(self) -> State {
  State { entries: found(@entries), piece: @piece, mode: @mode }
}

spec fn codes(chars: [Char]) -> [Int] { chars.map(c => Int(u32(c))) }

proof fn chars_survive(text: Str, chars: [Char]) {
  require text.size <= Size.max_items(), utf8_chars(text) == codes(chars)

  claim chars_of(text) == chars

  prove codes(text.char_list()) == utf8_chars(text)
}

proof fn stays_broken(inner: [Char], size: Int) {
  require 0 <= size <= inner.size, undoubled(inner[..size]).pairing == :broken

  claim undoubled(inner).pairing == :broken
}

proof fn chars_decide(a: Text, b: Text) {
  require chars_of(a) == chars_of(b)
  claim a == b
}

proof fn scans_in_parts(state: State, a: [Char], b: [Char], separators: Separators) {
  claim scanned(state, a + b, separators) == scanned(scanned(state, a, separators), b, separators)
}

proof fn earlier_entries_stay(earlier: [Found], chars: [Char], separators: Separators) {
  spec alone = scanned(ready([]), chars, separators)
  claim scanned(ready(earlier), chars, separators)
    == State { ..alone, entries: earlier + alone.entries }
}

proof fn quotes_hide_separators(earlier: [Found], entry: [Char], separators: Separators) {
  claim scanned(ready(earlier), ['"'] + doubled(entry), separators)
    == State { entries: earlier, piece: ['"'] + doubled(entry), mode: :in_quotes }
}

proof fn undoubling_undoes(entry: [Char]) {
  claim undoubled(doubled(entry)) == Undoubled { chars: entry, pairing: :paired }
}

spec fn as_found(text: Str, separators: Separators, prefix: Str) -> Found {
  is_literal = not is_written_bare(text, separators, prefix)
  Found { chars: chars_of(text), has_open_quote: false, is_literal }
}

proof fn entry_reads_back(earlier: [Found], text: Text, separators: Separators, prefix: Str) {
  require text.size > 0

  spec state = scanned(ready(earlier), spelled(text, separators, prefix), separators)
  claim state.mode != :in_quotes
  claim ended(state) == earlier + [as_found(text, separators, prefix)]

  spec entry = chars_of(text)
  if is_written_bare(text, separators, prefix) {
    earlier_entries_stay(earlier, entry, separators)
  } else {
    quotes_hide_separators(earlier, entry, separators)
    undoubling_undoes(entry)
  }
}

proof fn joiner_ends_entry(state: State, separators: Separators) {
  require state.mode != :in_quotes
  claim scanned(state, joiner(separators), separators) == ready(ended(state))
}

spec fn all_found(entries: [Text], separators: Separators, prefix: Str) -> [Found] {
  entries.map(entry => as_found(entry, separators, prefix))
}

proof fn list_reads_back(entries: [Text], separators: Separators, prefix: Str) {
  require every entry in entries { entry.size > 0 }

  spec state = scanned(ready([]), listed(entries, separators, prefix), separators)
  claim state.mode != :in_quotes and ended(state) == all_found(entries, separators, prefix)

  if entries.size > 0 {
    spec earlier = entries[..entries.size - 1]
    spec last = entries[entries.size - 1]
    entry_reads_back(all_found(earlier, separators, prefix), last, separators, prefix)
    if entries.size > 1 {
      spec start = listed(earlier, separators, prefix)
      list_reads_back(earlier, separators, prefix)
      joiner_ends_entry(scanned(ready([]), start, separators), separators)
      scans_in_parts(
        ready([]),
        start + joiner(separators),
        spelled(last, separators, prefix),
        separators,
      )
    }
  }
}

// Copying entries and splitting the copy gives the same entries, in the same order.
pub fn reads_back(entries: [Text], separators: Separators, prefix: Str) -> List<Entry> {
  proved require every entry in entries { entry.size > 0 }

  claim result == entries_in(joined(entries, separators, prefix), separators)
  claim result.size == entries.size
  claim every at, entry in result { entry.text == entries[at] and not entry.has_open_quote }
  claim every at, entry in result { shown(entry, separators, prefix) == entries[at] }

  read_back = entries_in(joined(entries, separators, prefix), separators)
  proof list_reads_back(entries, separators, prefix)
  prove every at in 0..entries.size {
    read_back[at].text == entries[at] and not read_back[at].has_open_quote
  } by {
    chars_decide(read_back[at].text, entries[at])
  }

  read_back
}

// What's left of some text without its separators, spaces and quotes.
spec fn content(chars: [Char], separators: Separators) -> [Char] {
  chars.filter(c => not (separators.has(c) or counts_as_space(c) or c == '"'))
}

spec fn content_of(entries: [Found], separators: Separators) -> [Char] {
  entries.flat_map(entry => content(entry.chars, separators))
}

proof fn trimming_keeps_content(chars: [Char], separators: Separators) {
  claim content(trimmed(chars), separators) == content(chars, separators)
}

proof fn undoubling_keeps_content(inner: [Char], separators: Separators) {
  require undoubled(inner).pairing != :broken

  claim content(undoubled(inner).chars, separators) == content(inner, separators)
}

proof fn ending_keeps_content(state: State, separators: Separators) {
  claim content_of(ended(state), separators)
    == content_of(state.entries, separators) + content(state.piece, separators)

  spec piece = trimmed(state.piece)
  trimming_keeps_content(state.piece, separators)
  if is_quoted(piece) {
    undoubling_keeps_content(piece[1..piece.size - 1], separators)
    prove piece == ['"'] + piece[1..piece.size - 1] + ['"']
  }
}

proof fn scanning_keeps_content(chars: [Char], separators: Separators) {
  spec state = scanned(ready([]), chars, separators)
  claim content_of(state.entries, separators) + content(state.piece, separators)
    == content(chars, separators)

  if chars.last() is some(last) {
    spec earlier = chars[..chars.size - 1]
    scanning_keeps_content(earlier, separators)
    ending_keeps_content(scanned(ready([]), earlier, separators), separators)
  }
}

// Splitting drops nothing but separators, spaces and quotes, and keeps the rest in order.
pub fn keeps_content(text: Str, separators: Separators) -> List<Entry> {
  claim content_of(found(result), separators) == content(chars_of(text), separators)

  proof scanning_keeps_content(chars_of(text), separators)
  proof ending_keeps_content(scanned(ready([]), chars_of(text), separators), separators)
  entries_in(text, separators)
}

proof fn piece_is_at_end(chars: [Char], separators: Separators) {
  spec piece = scanned(ready([]), chars, separators).piece
  claim piece.size <= chars.size and chars[chars.size - piece.size..] == piece
}

// The same holds for text that's being typed, whose unfinished end is kept just as it was written.
pub fn keeps_typed_content(text: Str, separators: Separators) -> Split {
  spec chars = chars_of(text)
  claim content_of(found(result.entries), separators) + content(chars_of(result.rest), separators)
    == content(chars, separators)
  claim chars_of(result.rest).reversed().is_prefix_of(chars.reversed())

  proof scanning_keeps_content(chars, separators)
  proof piece_is_at_end(chars, separators)
  split(text, separators)
}

proof fn piece_scans_as_itself(chars: [Char], separators: Separators) {
  spec state = scanned(ready([]), chars, separators)
  claim scanned(ready([]), state.piece, separators) == State { ..state, entries: [] }
}

// Typing some text and finishing it later gives the entries that pasting all of it would. So the
// spaces and quotes that typing drops are ones that wouldn't have been in an entry.
pub proof fn typing_splits_like_pasting(first: [Char], later: [Char], separators: Separators) {
  spec typed = scanned(ready([]), first, separators)
  claim typed.entries + ended(scanned(ready([]), typed.piece + later, separators))
    == ended(scanned(ready([]), first + later, separators))

  piece_scans_as_itself(first, separators)
  scans_in_parts(ready(typed.entries), typed.piece, later, separators)
  earlier_entries_stay(typed.entries, typed.piece + later, separators)
}

// This text, when it's finished, is one entry: itself, with an open quote.
pub spec fn is_unclosed(text: Str, separators: Separators) -> Bool {
  opaque

  ended(scanned(ready([]), chars_of(text), separators))
    == [Found { chars: chars_of(text), has_open_quote: true }]
}

spec fn is_open_piece(piece: [Char], separators: Separators) -> Bool {
  scanned(ready([]), piece, separators) == State { entries: [], piece, mode: :in_quotes }
}

proof fn trimming_leaves_quote_open(piece: [Char], separators: Separators) {
  require is_open_piece(piece, separators)

  claim is_open_piece(trimmed(piece), separators)

  if piece.last() is some(last) and counts_as_space(last) {
    trimming_leaves_quote_open(piece[..piece.size - 1], separators)
  }
}

proof fn pairing_follows_quotes(inner: [Char], separators: Separators) {
  require undoubled(inner).pairing != :broken

  claim scanned(ready([]), ['"'] + inner, separators).mode
    == if undoubled(inner).pairing == :paired { :in_quotes } else { :word_start }
}

proof fn open_piece_reads_back(piece: [Char], separators: Separators) {
  require is_open_piece(piece, separators)

  spec chars = trimmed(piece)
  claim not is_quoted(chars)
  claim ended(scanned(ready([]), chars, separators)) == [Found { chars, has_open_quote: true }]

  trimming_leaves_quote_open(piece, separators)
  if is_quoted(chars) { pairing_follows_quotes(chars[1..chars.size - 1], separators) }
}

proof fn separators_end_no_open_quote(chars: [Char], separators: Separators) {
  claim every entry in scanned(ready([]), chars, separators).entries { not entry.has_open_quote }
}

proof fn open_entries_read_back(chars: [Char], separators: Separators) {
  claim every entry in ended(scanned(ready([]), chars, separators)) {
    if entry.has_open_quote {
      not entry.is_literal and ended(scanned(ready([]), entry.chars, separators)) == [entry]
    }
  }

  spec state = scanned(ready([]), chars, separators)
  piece_scans_as_itself(chars, separators)
  if state.mode == :in_quotes { open_piece_reads_back(state.piece, separators) }
}

pub proof fn unclosed_reads_back(text: Text, separators: Separators) {
  require is_unclosed(text, separators)

  spec entries = entries_in(text, separators)
  claim entries.size == 1 and entries[0].text == text and entries[0].has_open_quote

  chars_decide(entries[0].text, text)
}

// This text has a runaway quote, and when it's finished, is one entry: itself.
pub spec fn hides_entries_spec(text: Str, separators: Separators) -> Bool {
  opaque

  entries = ended(scanned(ready([]), chars_of(text), separators))
  has_runaway_quote(text, separators) and entries.size == 1 and entries[0].chars == chars_of(text)
}

pub proof fn hiding_text_reads_back(text: Text, separators: Separators) {
  require hides_entries_spec(text, separators)

  spec entries = entries_in(text, separators)
  claim entries.size == 1 and entries[0].text == text

  chars_decide(entries[0].text, text)
}

proof fn last_quote_is_last_byte(text: Text) {
  require text.size <= Size.max_items(), chars_of(text).last() == '"'

  claim text.ends_with(`"`)

  spec code_points = utf8_chars(text)
  prove code_points == codes(text.char_list())
  unicode.utf8_round_trips_text(text)
}

pub proof fn written_reads_back(text: Text, separators: Separators, prefix: Str) {
  require text.size > 0

  spec entries = entries_in(written(text, separators, prefix), separators)
  claim entries.size == 1 and entries[0].text == text and not entries[0].has_open_quote
  claim shown(entries[0], separators, prefix) == text

  entry_reads_back([], text, separators, prefix)
  chars_decide(entries[0].text, text)
}

// How many entries the separators in this text have ended.
pub spec fn ended_count(text: Str, separators: Separators) -> Int {
  scanned(ready([]), chars_of(text), separators).entries.size
}

// A caret between these texts is in an entry that isn't blank: wherever Enter would cut after the
// caret, it has found more entries by then than those that end before the caret.
pub spec fn is_in_entry(before: Str, after: Str, separators: Separators) -> Bool {
  opaque

  at_caret = scanned(ready([]), chars_of(before), separators)
  every end in 0..=chars_of(after).size {
    state = scanned(at_caret, chars_of(after)[..end], separators)
    is_cut = end == chars_of(after).size or ends_entry(state.mode, chars_of(after)[end], separators)
    if is_cut { ended(state).size > at_caret.entries.size }
  }
}

proof fn entries_only_grow(state: State, chars: [Char], size: Int, separators: Separators) {
  require 0 <= size <= chars.size

  claim scanned(state, chars[..size], separators).entries.size
    <= scanned(state, chars, separators).entries.size
}

// Whether the caret's entry is blank is settled at the first place after it where Enter would cut.
proof fn first_cut_decides(before: Str, after: Str, end: Int, separators: Separators) {
  spec at_caret = scanned(ready([]), chars_of(before), separators)
  spec chars = chars_of(after)

  require 0 <= end <= chars.size
  require every at in 0..end {
    not ends_entry(scanned(at_caret, chars[..at], separators).mode, chars[at], separators)
  }

  spec state = scanned(at_caret, chars[..end], separators)

  require end == chars.size or ends_entry(state.mode, chars[end], separators)

  claim is_in_entry(before, after, separators) == (ended(state).size > at_caret.entries.size)

  prove every later in end + 1..=chars.size {
    scanned(at_caret, chars[..later], separators).entries.size >= ended(state).size
  }
}

// The caret's place is among the entries of the whole text.
pub proof fn place_is_in_range(before: Text, after: Text, whole: Text, separators: Separators) {
  require whole.bytes == before.bytes + after.bytes

  spec count = entries_in(whole, separators).size
  claim ended_count(before, separators) <= count
  claim if is_in_entry(before, after, separators) { ended_count(before, separators) < count }

  utf8_chars_join(before, after)
  prove codes(chars_of(whole)) == codes(chars_of(before)) + codes(chars_of(after))
  prove chars_of(whole) == chars_of(before) + chars_of(after)
  scans_in_parts(ready([]), chars_of(before), chars_of(after), separators)
  entries_only_grow(ready([]), chars_of(whole), chars_of(before).size, separators)
}
