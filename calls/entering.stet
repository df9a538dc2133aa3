// Putting entries in: by typing, by pasting, from the app and from a suggestion.
part of tagfield

// Types text at the caret. Whatever a separator ends becomes a chip, and the rest stays in the
// draft.
pub fn Field.type_text(edit self, text: Str, check: fn(Str) -> Text?) {
  claim (old self).is_kept_in(@row.tags) and @kept_place_if_correcting(old self)
  spec before_caret = (old self).typed.before + text
  claim @has_typed(old self, text, syntax.split(before_caret, @dialect.separators))
  claim if (old self).obeys(check) { @obeys(check) }

  // The space in "ann, " mustn't wipe out the pointer to a duplicate before anyone has seen it.
  if @typed.is_empty() and syntax.trim(text).is_empty() { @end_selection() } else { @begin_input() }
  split = syntax.split(@typed.before + text, @dialect.separators)
  @typed.before = split.rest
  if split.entries.is_empty() { return }
  @activity = :typing  // A reopened chip has now been replaced.
  @add_entries(split.entries, check)
}

// Pastes text at the caret. A fragment, which is text with no separator or line break in a draft
// that's already begun, is simply typed. Any other paste finishes the draft, unless that was
// already begun and no entry ends before the caret.
pub fn Field.paste(edit self, text: Str, check: fn(Str) -> Text?) {
  claim if (old self).is_fragment(text) {
    @has_typed(old self, text, syntax.split((old self).typed.before + text, @dialect.separators))
  }

  // Other text is either still in the draft, or each of its entries is accounted for.
  spec whole = (old self).typed.before + text + (old self).typed.after
  claim if not (old self).is_fragment(text) {
    (@draft() == whole
        and @kept_row_not_pointers(old self)
        and @kept_correction_not_selection(old self))
      or (@typed.is_empty()
        and @added_before_caret(old self, syntax.entries_in(whole, @dialect.separators)))
  }

  claim if (old self).typed.is_empty() { @typed.is_empty() }
  claim if (old self).typed.is_empty() {
    @added_before_caret(old self, syntax.entries_in(text, @dialect.separators))
  }

  claim if (old self).obeys(check) { @obeys(check) }

  if @is_fragment(text) {
    @type_text(text, check)
    return
  }

  @begin_input()
  was_empty = @typed.is_empty()
  @typed.before.add(text)
  if was_empty or not syntax.split(@typed.before, @dialect.separators).entries.is_empty() {
    @finish_draft(check)
  }
}

internal fn Field.is_fragment(self, text: Str) -> Bool {
  not @typed.is_empty()
    and not text.is_empty()
    and not syntax.has_separator(text, @dialect.separators)
}

// Adds chips at the caret, such as saved entries. They're checked, but aren't split or trimmed, and
// keep any prefix. Empty ones are skipped, and the draft is left alone.
pub fn Field.add(edit self, entries: [Text], check: fn(Str) -> Text?) {
  claim @added_before_caret(old self, entries
    .filter(text => text.size > 0)
    .map(text => Entry { text, is_literal: true }))
  claim @typed == old @typed and @kept_correction_not_selection(old self)
  claim if (old self).obeys(check) { @obeys(check) }

  @begin_input()
  @add_entries(
    entries.filter(text => not text.is_empty()).map(text => Entry { text, is_literal: true }),
    check,
  )
}

// Finishes the draft with this entry in place of the one that the caret is in, as when the user
// picks a suggestion. The entry is checked, but isn't split or trimmed, and keeps any prefix.
pub fn Field.complete(edit self, entry: Str, check: fn(Str) -> Text?) {
  claim @added_before_caret(old self, (old self).with_suggestion((old self).draft_entries(), entry))
  claim @typed.is_empty() and @activity == :typing
  claim if (old self).obeys(check) { @obeys(check) }

  completed = @completed_entries(entry)
  @begin_input()
  @clear_draft()
  @add_entries(completed, check)
}

fn Field.completed_entries(self, suggestion: Str) -> List<Entry> {
  claim result == @with_suggestion(@draft_entries(), suggestion)
  claim @can_make_sound_tags(result)

  var entries = syntax.entries_in(@typed.text(), @dialect.separators)
  place = syntax.place_between(@typed.before, @typed.after, @dialect.separators)
  proof syntax.place_is_in_range(@typed.before, @typed.after, @typed.text(), @dialect.separators)
  var at = place.ahead
  if not place.is_blank {
    if @still_hides_entries(entries[at].text) { at += 1 } else { _ = entries.remove(at) }
  }

  if not suggestion.is_empty() {
    entries.insert(at, Entry { text: suggestion, is_literal: true })
  }

  entries
}

// A half-typed name such as `"Doe, J` looks as if it hides entries too. What tells them apart is
// that the draft came from a chip which hid some.
fn Field.still_hides_entries(self, text: Str) -> Bool {
  @activity is :reopened(original)
    and syntax.hides_entries(original.text, @dialect.separators)
    and syntax.hides_entries(text, @dialect.separators)
}
