// The syntax again as spec functions, which the code in syntax.stet claims to follow. They come in
// this order: where text is cut, stray quotes, the caret's entry, the prefix, how entries are
// written, and what splitting has to keep.
part of syntax

// Where text is cut.

// An Entry and a Reader, as a proof sees them.
spec data Found { chars: List<Char>, has_open_quote: Bool, is_literal: Bool = false }
spec data State { entries: List<Found>, piece: List<Char>, mode: Mode }

spec fn chars_of(text: Str) -> [Char] { text.chars.remaining() }

spec fn found(entries: [Entry]) -> [Found] {
  entries.map(entry => Found {
    chars: chars_of(entry.text),
    has_open_quote: entry.has_open_quote,
    is_literal: entry.is_literal,
  })
}

spec fn Reader.state(self) -> State {
  State { entries: found(@entries), piece: @piece, mode: @mode }
}

spec fn ready(entries: [Found]) -> State { State { entries, piece: [], mode: :word_start } }

spec fn stepped(state: State, c: Char, separators: Separators) -> State {
  if ends_entry(state.mode, c, separators) { return ready(ended(state)) }
  if state.piece.size == 0 and counts_as_space(c) { return state }
  State { entries: state.entries, piece: state.piece + [c], mode: mode_after(state.mode, c) }
}

spec fn scanned(state: State, chars: [Char], separators: Separators) -> State {
  last = chars.last() else return state
  stepped(scanned(state, chars[..chars.size - 1], separators), last, separators)
}

// The entries, once the piece that's being read has been ended too.
spec fn ended(state: State) -> [Found] {
  chars = meaning(trimmed(state.piece))
  if chars.size == 0 { return state.entries }
  is_literal = is_quoted(trimmed(state.piece))
  state.entries + [Found { chars, has_open_quote: state.mode == :in_quotes, is_literal }]
}

spec fn trimmed(chars: [Char]) -> [Char] {
  last = chars.find_last_where(c => not counts_as_space(c)) else return []
  chars[..last + 1]
}

spec fn meaning(piece: [Char]) -> [Char] {
  if is_quoted(piece) { undoubled(piece[1..piece.size - 1]).chars } else { piece }
}

spec fn is_quoted(piece: [Char]) -> Bool {
  piece.size >= 2
    and piece[0] == '"'
    and piece[piece.size - 1] == '"'
    and undoubled(piece[1..piece.size - 1]).pairing == :paired
}

spec type Pairing = paired | needs_quote | broken
spec data Undoubled { chars: List<Char>, pairing: Pairing }

spec fn undoubled(inner: [Char]) -> Undoubled {
  last = inner.last() else return Undoubled { chars: [], pairing: :paired }
  before = undoubled(inner[..inner.size - 1])
  match before.pairing {
    :paired => Undoubled {
      chars: before.chars + [last],
      pairing: if last == '"' { :needs_quote } else { :paired },
    }
    :needs_quote => Undoubled {
      chars: before.chars,
      pairing: if last == '"' { :paired } else { :broken },
    }
    :broken => before
  }
}

// Stray quotes.

// This text, when it's finished, is one entry: itself, with an open quote.
pub spec fn is_unclosed(text: Str, separators: Separators) -> Bool {
  opaque

  ended(scanned(ready([]), chars_of(text), separators))
    == [Found { chars: chars_of(text), has_open_quote: true }]
}

// What `hides_entries` answers. The text has a runaway quote, and when it's finished, is one entry:
// itself.
pub spec fn hides_entries_spec(text: Str, separators: Separators) -> Bool {
  opaque

  entries = ended(scanned(ready([]), chars_of(text), separators))
  has_runaway_quote(text, separators) and entries.size == 1 and entries[0].chars == chars_of(text)
}

// The caret's entry.

// How many entries the separators in this text have ended.
pub spec fn ended_count(text: Str, separators: Separators) -> Int {
  scanned(ready([]), chars_of(text), separators).entries.size
}

// A caret between these texts is in an entry that isn't blank: wherever Enter would cut after the
// caret, it has found more entries by then than those that end before the caret.
pub spec fn is_in_entry(before: Str, after: Str, separators: Separators) -> Bool {
  opaque

  at_caret = scanned(ready([]), chars_of(before), separators)
  every end in 0..=chars_of(after).size {
    state = scanned(at_caret, chars_of(after)[..end], separators)
    is_cut = end == chars_of(after).size or ends_entry(state.mode, chars_of(after)[end], separators)
    if is_cut { ended(state).size > at_caret.entries.size }
  }
}

// The prefix.

// Text that was typed like this, outside quotes, starts with a prefix that can match, and that ends
// between characters. It has more than that, and hides no entries.
spec fn loses_prefix(text: Str, dialect: Dialect) -> Bool {
  opaque

  Dialect { separators, prefix } = dialect
  prefix.size > 0
    and text.is_boundary(prefix.size)
    and unicode.grapheme_start(text, prefix.size) == prefix.size
    and text[..prefix.size].equals_no_case_ascii(prefix)
    and (every c in chars_of(prefix) { c != '"' and not is_separator(c, separators) })
    and trim(text[prefix.size..]).size > 0
    and not hides_entries_spec(text, separators)
}

// The text of an entry's chip, which `without_prefix` gives.
pub spec fn shown(entry: Entry, dialect: Dialect) -> Str {
  opaque

  is_dropped =
    not entry.is_literal and not entry.has_open_quote and loses_prefix(entry.text, dialect)
  if is_dropped { trim(entry.text[dialect.prefix.size..]) } else { entry.text }
}

// How entries are written.

spec fn doubled(chars: [Char]) -> [Char] {
  last = chars.last() else return []
  doubled(chars[..chars.size - 1]) + if last == '"' { [last, last] } else { [last] }
}

spec fn needs_no_quotes(entry: [Char], separators: Separators) -> Bool {
  state = scanned(ready([]), entry, separators)
  state.entries.size == 0
    and state.piece == entry
    and state.mode != :in_quotes
    and trimmed(entry) == entry
    and not is_quoted(entry)
}

spec fn is_written_bare(text: Str, dialect: Dialect) -> Bool {
  needs_no_quotes(chars_of(text), dialect.separators) and not loses_prefix(text, dialect)
}

// The characters that `written` gives.
spec fn spelled(text: Str, dialect: Dialect) -> [Char] {
  entry = chars_of(text)
  if is_written_bare(text, dialect) { entry } else { ['"'] + doubled(entry) + ['"'] }
}

spec fn joiner(separators: Separators) -> [Char] {
  separator = separators.first() else '\n'
  if separator.is_space() { [separator] } else { [separator, ' '] }
}

// The characters that `joined` gives.
spec fn listed(entries: [Text], dialect: Dialect) -> [Char] {
  if entries.size == 0 { return [] }
  last = spelled(entries[entries.size - 1], dialect)
  if entries.size == 1 { return last }
  listed(entries[..entries.size - 1], dialect) + joiner(dialect.separators) + last
}

// What splitting has to keep.

// What's left of some text without its separators, spaces and quotes.
spec fn content(chars: [Char], separators: Separators) -> [Char] {
  chars.filter(c => not (separators.has(c) or counts_as_space(c) or c == '"'))
}

spec fn content_of(entries: [Found], separators: Separators) -> [Char] {
  entries.flat_map(entry => content(entry.chars, separators))
}
