// A field that turns typing and pasting into a row of chips, as a recipient box or a tag editor
// does. It holds the state and draws nothing: pass it input, and then read `chips`, `draft` and
// `caret`.
//
// Each call that can finish an entry takes a `check`, which returns the reason that an entry is
// invalid, or none if it's valid.

pub module

part calls/entering, calls/finishing, calls/selecting, calls/clipboard
part specs/state, specs/adding, specs/changes, proofs/tagfield

import unicode
import ./draft { Draft }
import ./row { Identity, Row, Tag }
import ./selection { Selection, some_position_is_inside }
import ./syntax { Entry, Separators, Split }

pub type Problem = row.Problem

pub data Options {
  // Each of these characters ends an entry, and so does a line break. A quote can't be one.
  separators: Text = ",",
  // How many valid chips are accepted. Any more stay visible, with the problem `over_limit`.
  limit: Size? = none,
  // Entries with the same key are duplicates. Pass `exact` to tell "Rust" from "rust". It isn't
  // asked about entries that a stray quote has run together.
  key_of: fn(Str) -> Text = default_key,
  // This is dropped from the start of each typed or pasted entry, as "#" or "mailto:" might be. It
  // never matches if it's empty, or has a quote or a separator.
  prefix: Text = "",
}

// The default `key_of`, which ignores case, spaces at either end, how an accent was typed, and
// invisible marks. A `key_of` of your own can call it.
pub fn default_key(entry: Str) -> Text {
  if entry.is_ascii() { return unicode.name_key(entry) }  // Most entries needn't be copied.

  // The marks go first, since one could shield a space at the end, or part a letter from its
  // accent.
  unicode.name_key(Text.from_chars(entry.chars.filter(c => not syntax.is_invisible_mark(c))))
}

// A `key_of` under which only identical entries are duplicates.
pub fn exact(entry: Str) -> Text { entry }

pub data QuoteAsSeparator {}

pub QuoteAsSeparator is Shown {
  fn text(self) -> Text {
    "a double quote can't be a separator, since it protects separators"
  }
}

pub type Key = char(Char) | enter | backspace | delete | left | right | home | end | escape

// The keys that select when Shift is held. They aren't more cases of Key, since an app's `match` on
// a Key would then stop compiling.
pub type Move = left | right | home | end

pub data Chip {
  text: Text,
  problem: Problem? = none,
  // This chip is selected, so the next Backspace or Delete removes it.
  is_armed: Bool = false,
  // The last input had a duplicate of this chip, and added nothing for it.
  is_repeated: Bool = false,
}

// The draft is drawn after the first `gap` chips, and the caret after `offset` bytes of the draft.
pub data Caret { gap: Size, offset: Size }

// The first chip that has a problem, and its position.
pub data Unresolved { at: Size, entry: Text, problem: Problem }

pub Unresolved is Shown {
  fn text(self) -> Text { "{@entry}: {@problem}" }
}

// A selection has at least one chip, and the draft is then empty. A reopened chip has left the row
// for the draft, and is kept here so that Escape can put it back.
type Activity = typing | selected(Selection) | reopened(Tag)

// The `where` has only what guards need, and `is_valid` has the rest. One that says more makes each
// importer prove most of the package's claims again, as test/importing.sh would show.
pub type Field {
  separators: Separators,
  limit: Size?,
  key_of: fn(Str) -> Text,
  prefix: Text,
  row: Row = Row.new(),
  gap: Size = 0,
  typed: Draft = Draft {},
  activity: Activity = :typing,
  repeated_keys: Set<Identity> = Set(),
}
  where gap <= row.tags.size and match activity {
    :selected(:armed(at)) => at < row.tags.size and at <= gap <= at + 1
    :selected(:span(anchor, _)) => anchor <= row.tags.size
    else => true
  }
  // This isn't a claim on the type, since each importer would then prove it again for its checks.
  claim every method except [restore, add_entries, add_tags, select_between] {
    if (old self).is_valid() { @is_valid() }
  }

  claim every pub method {
    @separators == old @separators
      and @limit == old @limit
      and identical(@key_of, old @key_of)
      and @prefix == old @prefix
  }

pub fn Field.new(options: Options = Options {}) -> Field fails QuoteAsSeparator {
  claim fails == options.separators.char_list().has('"')
  claim if succeeds {
    result.has_options(options)
      and result.is_valid()
      and result.row.tags.size == 0
      and result.typed.is_empty()
      and result.activity == :typing
  }

  separators = Separators.of(options.separators.char_list()) else fail QuoteAsSeparator {}
  Field { separators, limit: options.limit, key_of: options.key_of, prefix: options.prefix }
}

// How many chips there are, including those with a problem.
pub fn Field.size(self) -> Size { @row.tags.size }

pub fn Field.chips(self) -> List<Chip> {
  claim result.size == @row.tags.size and result.size == @size()
  claim every at, tag in @row.tags {
    result[at].text == tag.text
      and row.shows(result[at].problem, tag, @shares_ahead_of(at), @limit)
      and result[at].is_armed == (@activity is :selected(selection) and selection.has(at))
      and result[at].is_repeated == @repeated_keys.has(tag.key)
  }

  problems = @problems()
  List.filled_by(@size(), at => Chip {
    text: @row.tags[at].text,
    problem: problems[at],
    is_armed: @is_selected(at),
    is_repeated: @repeated_keys.has(@row.tags[at].key),
  })
}

// The text that hasn't become a chip yet.
pub fn Field.draft(self) -> Text {
  claim result == @typed.before + @typed.after

  @typed.text()
}

// The entry that the draft is correcting, if it came from a chip.
pub fn Field.reopened(self) -> Text? {
  claim if @activity is :reopened(original) { result == original.text } else { result is none }

  if @activity is :reopened(original) { original.text } else { none }
}

pub fn Field.caret(self) -> Caret {
  // An app can cut the chips and the draft there.
  claim result.gap == @gap and result.gap <= @size()
  claim result.offset == @typed.before.size and @draft().is_boundary(result.offset)

  Caret { gap: @gap, offset: @typed.before.size }
}

// Handles a key. It returns false if the field had no use for it, so that the app can submit a form
// at an Enter, or move the focus at an arrow.
pub fn Field.press(edit self, key: Key, check: fn(Str) -> Text?) -> Bool {
  // Only selected chips can leave the row. Backspace and Delete remove them, and Enter reopens one
  // that's selected alone.
  claim if old @activity is :selected(_) and key is :backspace | :delete | :enter {
    if (old self).is_valid() {
      if key == :enter { @entered_selection_of(old self) } else { @removed_selection_of(old self) }
    }
  } else {
    (old self).is_kept_in(@row.tags)
  }

  // A key can arm one chip if none is selected. Only Enter can leave a selection as it was.
  claim if @activity is :selected(selection) {
    if old @activity is :selected(_) { key == :enter } else { (old self).arms(key, selection) }
  }

  // Text only leaves the draft by becoming chips, unless it's erased or Escape drops a correction.
  claim if key is :char(c) {
    @has_typed(old self, "{c}", syntax.split((old self).typed.before + "{c}", @separators))
  }

  claim if key is :left | :right | :home | :end
      or (key is :backspace | :delete | :enter and old @activity is not :selected(_)) {
    @edited_or_finished(old self, key, syntax.entries_in((old @typed).text(), old @separators))
  }

  claim if key == :enter and old @activity is not :selected(_) {
    @typed.is_empty() and @activity == :typing
  }

  claim if key == :escape and old @activity is not :reopened(_) {
    @took_nothing(old self) and @typed == old @typed
  }

  // A chip that's being corrected keeps its place, and Escape puts it back there.
  claim if old @activity is :reopened(_) { @keeps_correction_of(old self) }
  claim if old @activity is :reopened(original) and key == :escape { @restored(old self, original) }

  // A key that's left to the app does no more than end the selection and the pointers.
  claim if not result {
    @took_nothing(old self) and @typed == old @typed and @corrects_same_as(old self)
  }

  claim if (old self).obeys(check) { @obeys(check) }

  match (key, @activity) {
    (:char(c), _) => @type_text("{c}", check)
    (:backspace | :delete, :selected(_)) => @remove_selection()
    (:enter, :selected(_)) => @enter_selection(check)
    (:escape, :selected(_)) => @begin_input()
    (:enter, :reopened(_)) => @finish(check)
    (:escape, :reopened(original)) => @restore(original)
    else => return @press_at_caret(key, check)
  }

  true
}

fn Field.press_at_caret(edit self, key: Key, check: fn(Str) -> Text?) -> Bool {
  claim (old self).is_kept_in(@row.tags)
  claim if @activity is :selected(selection) { (old self).arms(key, selection) }
  claim if key == :escape { not result }
  claim if key == :enter and old @activity is not :reopened(_) {
    @typed.is_empty() and @activity == :typing
  }

  claim @keeps_correction_of(old self)
  claim @edited_or_finished(old self, key, syntax.entries_in((old @typed).text(), old @separators))
  claim if not result {
    @took_nothing(old self) and @typed == old @typed and @corrects_same_as(old self)
  }

  claim if (old self).obeys(check) { @obeys(check) }

  @begin_input()
  has_before = not @typed.before.is_empty()
  has_after = not @typed.after.is_empty()
  match key {
    :enter if not @typed.is_empty() => @finish_draft(check)
    :backspace | :delete if @activity is :reopened(_) and erases_opening_quote(@typed, key) =>
      @typed.remove_outer_quotes()
    :backspace if has_before => _ = @typed.remove_before()
    :backspace if @typed.is_empty() and @gap > 0 => @activity = :selected(:armed(@gap - 1))
    :delete if has_after => _ = @typed.remove_after()
    :delete if @typed.is_empty() and @gap < @size() => @activity = :selected(:armed(@gap))
    :left if has_before => @typed.move_left()
    :left if @gap > 0 => @move_to_gap(@gap - 1, check)
    :right if has_after => @typed.move_right()
    :right if @gap < @size() => @move_to_gap(@gap + 1, check)
    :home if has_before => @typed.move_to(0)
    :home if @gap > 0 => @move_to_gap(0, check)
    :end if has_after => @typed.move_to(@draft().size)
    :end if @gap < @size() => @move_to_gap(@size(), check)
    else => return false
  }

  true
}

// A chip may reopen in quotes that the user never typed, so the closing one mustn't be left behind.
fn erases_opening_quote(draft: Draft, key: Key) -> Bool {
  is_at_first_quote = if key == :backspace {
    draft.before.find('"') == draft.before.size - draft.previous().size
  } else {
    draft.after.starts_with(`"`) and not draft.before.has('"')
  }

  is_at_first_quote and syntax.is_all_quoted(draft.text())
}

// Finishes the draft where it is, and puts the caret after `gap` of the chips that were showing.
pub fn Field.move_to_gap(edit self, gap: Size, check: fn(Str) -> Text?) {
  require gap <= @size()

  claim (old self).is_kept_in(@row.tags)
  spec entries = syntax.entries_in((old @typed).text(), old @separators)
  claim (old self).takes(entries, @row.tags, @repeated_keys)
  claim @typed.is_empty() and @activity == :typing
  claim @gap == if gap < old @gap { gap } else { @size() - (old @row.tags.size - gap) }
  claim if (old self).obeys(check) { @obeys(check) }

  @gap = @finish_and_follow(gap, check)
}

// Puts the caret at a byte offset in the draft, or at the nearest place before it that's allowed.
pub fn Field.move_in_draft(edit self, offset: Size) {
  claim @took_nothing(old self)
  claim @draft() == (old self).draft() and @corrects_same_as(old self)

  @begin_input()
  @typed.move_to(offset)
}

// Finishes the draft, and turns a chip back into a draft in its place, as a double click would.
pub fn Field.reopen(edit self, at: Size, check: fn(Str) -> Text?) {
  require at < @size()

  claim @activity == :reopened((old @row.tags)[at])
  claim every other, tag in old @row.tags { other == at or @row.tags.has(tag) }

  // The caret is where the chip was, and the others are as `finish` would have left them.
  spec entries = syntax.entries_in((old @typed).text(), old @separators)
  claim (old self).takes(entries, @tags_with_reopened(), @repeated_keys)
  claim if (old self).typed.is_empty() { @tags_with_reopened() == old @row.tags }
  claim not row.has_key(@row.tags, (old @row.tags)[at].key)
  claim if (old self).obeys(check) { @obeys(check) }

  // The draft reads back as the chip's own entry.
  claim if (old self).is_valid()
      and syntax.entries_in(@typed.text(), @separators) returns read_back {
    are_just(read_back, (old @row.tags)[at], @separators, @prefix)
  } by {
    spec tag = (old @row.tags)[at]
    if tag.flaw != :open_quote {
      syntax.written_reads_back(tag.text, @separators, @prefix)
    } else if syntax.is_run_together(tag.text, @separators) {
      syntax.run_together_reads_back(@typed.text(), @separators)
    } else {
      syntax.unclosed_reads_back(@typed.text(), @separators)
    }
  }

  @gap = @finish_and_follow(at, check)
  original = @row.remove(@gap)

  @typed = draft_of(original, @separators, @prefix)
  @activity = :reopened(original)
}

// Removes a chip at once, as its close button would, and returns its entry. The draft is left
// alone.
pub fn Field.remove(edit self, at: Size) -> Text {
  require at < @size()

  claim result == (old @row.tags)[at].text and @row.tags == (old @row.tags).without(at)
  claim @gap == if at < old @gap { old @gap - 1 } else { old @gap }
  claim @typed == old @typed and @corrects_same_as(old self) and @repeated_keys.is_empty()

  @begin_input()
  if at < @gap { @gap -= 1 }
  @row.remove(at).text
}

// A reopened chip keeps its share of the limit, so that no other chip changes while it's edited.
fn Field.problems(self) -> List<Problem?> {
  claim result.size == @row.tags.size
  claim every at, tag in @row.tags { row.shows(result[at], tag, @shares_ahead_of(at), @limit) }

  :reopened(original) = @activity else return row.problems(@row.tags, @limit)
  var problems = row.problems(@row.tags[..@gap] + [original] + @row.tags[@gap..], @limit)
  _ = problems.remove(@gap)
  problems
}

// Forgets what only lasts until the next input.
fn Field.begin_input(edit self) {
  claim @activity is not :selected(_)

  @disarm()
  @repeated_keys.clear()
}

fn Field.restore(edit self, original: Tag) {
  claim if (old self).is_valid() and are_sound([original], @separators, @key_of) { @is_valid() }
  claim (old self).is_kept_in(@row.tags) and @restored(old self, original)

  @begin_input()
  @clear_draft()
  @add_tags([original])
  prove if @size() > old @row.tags.size { @row.tags[old @gap] == original }
}

// If the entry needs quotes, the caret starts inside them, so that typing extends the entry. An
// open quote comes back as it was written, so that closing or deleting it frees what it swallowed.
fn draft_of(tag: Tag, separators: Separators, prefix: Str) -> Draft {
  claim if tag.flaw == :open_quote { result.before == tag.text and result.after == "" }
  claim if tag.flaw != :open_quote {
    result.before + result.after == syntax.written(tag.text, separators, prefix)
  }

  written = syntax.written(tag.text, separators, prefix)
  if tag.flaw == :open_quote or written == tag.text { return Draft { before: tag.text } }
  Draft { before: written.trim_suffix(`"`), after: `"` }
}
