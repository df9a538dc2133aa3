// A field that turns typing and pasting into a row of chips, as a recipient box or a tag editor
// does. It holds the state and draws nothing: pass it input, and then read `chips`, `draft` and
// `caret`.
//
// Each call that can finish an entry takes a `check`, which returns the reason that an entry is
// invalid, or none if it's valid.
//
// This file has the public types, and the calls that make and read a field. The other calls are in
// calls/, and the spec functions that their claims name are in specs/.

pub module

part calls/keys, calls/entering, calls/finishing, calls/editing, calls/selecting, calls/clipboard
part specs/state, specs/adding, specs/changes, proofs/tagfield

import unicode
import ./draft { Draft }
import ./row { Identity, Row, Tag }
import ./selection { Selection, some_position_is_inside }
import ./syntax { Dialect, Entry, Separators, Split }

pub type Problem = row.Problem

pub data Options {
  // Each of these characters ends an entry, and so does a line break. A quote can't be one.
  separators: Text = ",",
  // How many valid chips are accepted. Any more stay visible, with the problem `over_limit`.
  limit: Size? = none,
  // Entries with the same key are duplicates. Pass `exact` to tell "Rust" from "rust". It isn't
  // asked about text that hides entries behind a stray quote.
  key_of: fn(Str) -> Text = default_key,
  // This is dropped from the start of each typed or pasted entry, as "#" or "mailto:" might be. It
  // never matches if it's empty, or has a quote or a separator.
  prefix: Text = "",
}

// The default `key_of`, which ignores case, spaces at either end, how an accent was typed, and
// invisible marks. A `key_of` of your own can call it.
pub fn default_key(entry: Str) -> Text {
  if entry.is_ascii() { return unicode.name_key(entry) }  // Most entries needn't be copied.

  // The marks go first, since one could shield a space at the end, or part a letter from its
  // accent.
  unicode.name_key(Text.from_chars(entry.chars.filter(c => not syntax.is_invisible_mark(c))))
}

// A `key_of` under which only identical entries are duplicates.
pub fn exact(entry: Str) -> Text { entry }

pub data QuoteAsSeparator {}

pub QuoteAsSeparator is Shown {
  fn text(self) -> Text {
    "a double quote can't be a separator, since it protects separators"
  }
}

pub type Key = char(Char) | enter | backspace | delete | left | right | home | end | escape

// The keys that select when Shift is held. They aren't more cases of Key, since an app's `match` on
// a Key would then stop compiling.
pub type Move = left | right | home | end

pub data Chip {
  text: Text,
  problem: Problem? = none,
  // This chip is selected, so the next Backspace or Delete removes it.
  is_armed: Bool = false,
  // The last input had a duplicate of this chip, and added nothing for it.
  is_repeated: Bool = false,
}

// The draft is drawn after the first `gap` chips, and the caret after `offset` bytes of the draft.
pub data Caret { gap: Size, offset: Size }

// The first chip that has a problem, and its position.
pub data Unresolved { at: Size, entry: Text, problem: Problem }

pub Unresolved is Shown {
  fn text(self) -> Text { "{@entry}: {@problem}" }
}

// A selection has at least one chip, and the draft is then empty. A reopened chip has left the row
// for the draft, and is kept here so that Escape can put it back.
type Activity = typing | selected(Selection) | reopened(Tag)

// The `where` has only what guards need, and `is_valid` has the rest. One that says more makes each
// importer prove most of the package's claims again, as test/importing.sh would show.
pub type Field {
  dialect: Dialect,
  limit: Size?,
  key_of: fn(Str) -> Text,
  row: Row = Row.new(),
  gap: Size = 0,
  typed: Draft = Draft {},
  activity: Activity = :typing,
  // The keys of the chips that are pointed to, since the last input had a duplicate of each.
  pointers: Set<Identity> = Set(),
}
  where gap <= row.tags.size and match activity {
    :selected(:armed(at)) => at < row.tags.size and at <= gap <= at + 1
    :selected(:span(anchor, _)) => anchor <= row.tags.size
    else => true
  }
  // This isn't a claim on the type, since each importer would then prove it again for its checks.
  claim every method except [restore, add_entries, add_tags, select_between] {
    if (old self).is_valid() { @is_valid() }
  }

  claim every pub method {
    @dialect == old @dialect and @limit == old @limit and identical(@key_of, old @key_of)
  }

pub fn Field.new(options: Options = Options {}) -> Field fails QuoteAsSeparator {
  claim fails == options.separators.char_list().has('"')
  claim if succeeds {
    result.has_options(options)
      and result.is_valid()
      and result.row.tags.size == 0
      and result.typed.is_empty()
      and result.activity == :typing
  }

  separators = Separators.of(options.separators.char_list()) else fail QuoteAsSeparator {}
  dialect = Dialect { separators, prefix: options.prefix }
  Field { dialect, limit: options.limit, key_of: options.key_of }
}

// How many chips there are, including those with a problem.
pub fn Field.size(self) -> Size { @row.tags.size }

pub fn Field.chips(self) -> List<Chip> {
  claim result.size == @row.tags.size and result.size == @size()
  claim every at, tag in @row.tags {
    result[at].text == tag.text
      and row.shows(result[at].problem, tag, @shares_ahead_of(at), @limit)
      and result[at].is_armed == (@activity is :selected(selection) and selection.has(at))
      and result[at].is_repeated == @pointers.has(tag.key)
  }

  problems = @problems()
  List.filled_by(@size(), at => Chip {
    text: @row.tags[at].text,
    problem: problems[at],
    is_armed: @is_selected(at),
    is_repeated: @pointers.has(@row.tags[at].key),
  })
}

// The text that hasn't become a chip yet.
pub fn Field.draft(self) -> Text {
  claim result == @typed.before + @typed.after

  @typed.text()
}

// The entry that the draft is correcting, if it came from a chip.
pub fn Field.reopened(self) -> Text? {
  claim if @activity is :reopened(original) { result == original.text } else { result is none }

  if @activity is :reopened(original) { original.text } else { none }
}

pub fn Field.caret(self) -> Caret {
  // An app can cut the chips and the draft there.
  claim result.gap == @gap and result.gap <= @size()
  claim result.offset == @typed.before.size and @draft().is_boundary(result.offset)

  Caret { gap: @gap, offset: @typed.before.size }
}

// A reopened chip keeps its share of the limit, so that no other chip changes while it's edited.
fn Field.problems(self) -> List<Problem?> {
  claim result.size == @row.tags.size
  claim every at, tag in @row.tags { row.shows(result[at], tag, @shares_ahead_of(at), @limit) }

  :reopened(original) = @activity else return row.problems(@row.tags, @limit)
  var problems = row.problems(@row.tags[..@gap] + [original] + @row.tags[@gap..], @limit)
  _ = problems.remove(@gap)
  problems
}

// Forgets what only lasts until the next input.
fn Field.begin_input(edit self) {
  claim @activity is not :selected(_)

  @end_selection()
  @pointers.clear()
}
