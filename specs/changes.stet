// The terms in which the claims say what a call did. Most compare a field with its earlier self.
part of tagfield

// The entries went in where the caret was, and nothing else happened to the chips.
spec fn Field.added(self, earlier: Field, entries: [Entry]) -> Bool {
  earlier.slot().adding_may_give(entries, @row.tags, @pointers)
}

// The same, and the caret is just after them.
spec fn Field.added_before_caret(self, earlier: Field, entries: [Entry]) -> Bool {
  @added(earlier, entries) and @row.tags.size - @gap == earlier.row.tags.size - earlier.gap
}

// These tags have all of the field's in order, and any others are at the caret.
spec fn Field.is_kept_in(self, tags: [Tag]) -> Bool { is_kept_in(@row.tags, @gap, tags) }

// The draft became chips, and nothing else happened to them. With no draft, they're as they were.
spec fn Field.only_finished(self, earlier: Field) -> Bool {
  @added(earlier, earlier.draft_entries())
    and (not earlier.typed.is_empty() or @row.tags == earlier.row.tags)
    and @typed.is_empty()
    and @activity is not :reopened(_)
}

// The chips and the caret's gap are as they were, and nothing is pointed to.
spec fn Field.kept_row_not_pointers(self, earlier: Field) -> Bool {
  @row.tags == earlier.row.tags and @gap == earlier.gap and @pointers.is_empty()
}

// The chips, the caret's gap and the pointers are all as they were.
spec fn Field.kept_row_and_pointers(self, earlier: Field) -> Bool {
  @row.tags == earlier.row.tags and @gap == earlier.gap and @pointers == earlier.pointers
}

// No chip is selected, and the one that was reopened, if any, still is.
spec fn Field.kept_correction_not_selection(self, earlier: Field) -> Bool {
  @activity == if earlier.activity is :selected(_) { :typing } else { earlier.activity }
}

// If a chip is still reopened, it's the same one, with the same place among the same chips.
internal spec fn Field.kept_place_if_correcting(self, earlier: Field) -> Bool {
  @activity is not :reopened(_)
    or (@activity == earlier.activity and @row.tags == earlier.row.tags and @gap == earlier.gap)
}

// The text was typed, and `split` is what it made of the draft before the caret. Spaces that are
// typed with no draft leave the pointers as they were.
spec fn Field.has_typed(self, earlier: Field, text: Str, split: Split) -> Bool {
  opaque

  has_ended = split.entries.size > 0
  is_only_spacing = earlier.typed.is_empty() and syntax.trim(text).is_empty() and not has_ended
  @typed == Draft { before: split.rest, after: earlier.typed.after }
    and (if has_ended { @activity == :typing } else { @kept_correction_not_selection(earlier) })
    and if is_only_spacing {
      @kept_row_and_pointers(earlier)
    } else {
      @added_before_caret(earlier, split.entries)
    }
}

// Either the draft became chips, whose entries these are, or the key kept to the draft. Moving on
// from a reopened chip only drops it if its text was erased.
spec fn Field.edited_or_finished(self, earlier: Field, key: Key, entries: [Entry]) -> Bool {
  opaque

  (was, now) = (earlier.typed, @typed)
  is_edited = match key {
    :backspace | :delete if earlier.activity is :reopened(_) and erases_opening_quote(was, key) =>
      now.lost_only_quotes(was)
    :backspace => now.before.is_prefix_of(was.before) and now.after == was.after
    :delete => now.before == was.before and was.after.ends_with(now.after)
    else => now.before + now.after == was.before + was.after
  }

  (is_edited
      and @kept_row_not_pointers(earlier)
      and (was.is_empty() or @kept_correction_not_selection(earlier)))
    or (now.is_empty() and @added(earlier, entries))
}

// The draft's entries, with a suggestion in place of the one that the caret is in. If that one is
// what's left of a chip that hid entries, and still hides some, the suggestion follows it instead.
spec fn Field.with_suggestion(self, entries: [Entry], suggestion: Text) -> [Entry] {
  at = syntax.ended_count(@typed.before, @dialect.separators)
  (earlier, later) = (entries.first_items(at), entries.last_items(max(entries.size - at, 0)))
  suggested = if suggestion.size > 0 { [Entry { text: suggestion, is_literal: true }] } else { [] }
  if later.size == 0 or not syntax.is_in_entry(@typed.before, @typed.after, @dialect.separators) {
    return earlier + suggested + later
  }

  is_kept = @activity is :reopened(original)
    and syntax.hides_entries_spec(original.text, @dialect.separators)
    and syntax.hides_entries_spec(later[0].text, @dialect.separators)
  earlier + (if is_kept { [later[0]] } else { [] }) + suggested + later[1..]
}

// The original is back at the caret, unless the app has added a duplicate of it meanwhile.
spec fn Field.restored(self, earlier: Field, original: Tag) -> Bool {
  opaque

  (tags, gap) = (earlier.row.tags, earlier.gap)
  is_duplicate = row.has_key(tags, original.key)
  @typed.is_empty()
    and @activity == :typing
    and @row.tags == (if is_duplicate { tags[..] } else { tags[..gap] + [original] + tags[gap..] })
    and @pointers.has(original.key) == is_duplicate
    and every key in @pointers { key == original.key }
}

// With no draft, Backspace arms the chip before the caret, and Delete arms the one after it.
spec fn Field.arms(self, key: Key, selection: Selection) -> Bool {
  :armed(at) = selection else return false
  @typed.is_empty() and ((key == :backspace and at == @gap - 1) or (key == :delete and at == @gap))
}

// The chips that weren't selected are all that's left, and the caret is where the first other was.
spec fn Field.removed_selection_of(self, earlier: Field) -> Bool {
  opaque

  :selected(selection) = earlier.activity else return false
  row.are_at(@row.tags, earlier.row.tags, selection.outside(earlier.row.tags.size))
    and selection.inside(earlier.row.tags.size).first() == @gap
    and @activity == :typing
    and @typed.is_empty()
    and @pointers.is_empty()
}

// A chip that was selected alone is reopened in its place, and several are as they were.
spec fn Field.entered_selection_of(self, earlier: Field) -> Bool {
  opaque

  :selected(selection) = earlier.activity else return false
  tags = earlier.row.tags
  [at] = selection.inside(tags.size)
    else return @kept_row_not_pointers(earlier)
      and @typed.is_empty()
      and @activity == earlier.activity

  @row.tags == tags.without(at)
    and @activity == :reopened(tags[at])
    and @gap == at
    and @pointers.is_empty()
}
