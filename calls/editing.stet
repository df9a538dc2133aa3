// Moving the caret, and reopening or removing one chip.
part of tagfield

// Finishes the draft where it is, and puts the caret after `gap` of the chips that were showing.
pub fn Field.move_to_gap(edit self, gap: Size, check: fn(Str) -> Text?) {
  require gap <= @size()

  claim (old self).is_kept_in(@row.tags)
  claim @added(old self, (old self).draft_entries())
  claim @typed.is_empty() and @activity == :typing
  claim @gap == if gap < old @gap { gap } else { @size() - (old @row.tags.size - gap) }
  claim if (old self).obeys(check) { @obeys(check) }

  @gap = @finish_and_follow(gap, check)
}

// Puts the caret at a byte offset in the draft, or at the nearest place before it that's allowed.
pub fn Field.move_in_draft(edit self, offset: Size) {
  claim @kept_row_not_pointers(old self)
  claim @draft() == (old self).draft() and @kept_correction_not_selection(old self)

  @begin_input()
  @typed.move_to(offset)
}

// Finishes the draft, and turns a chip back into a draft in its place, as a double click would.
pub fn Field.reopen(edit self, at: Size, check: fn(Str) -> Text?) {
  require at < @size()

  claim @activity == :reopened((old @row.tags)[at])
  claim every other, tag in old @row.tags { other == at or @row.tags.has(tag) }

  // The caret is where the chip was, and the others are as `finish` would have left them.
  claim (old self).slot()
    .adding_may_give((old self).draft_entries(), @tags_with_reopened(), @pointers)
  claim if (old self).typed.is_empty() { @tags_with_reopened() == old @row.tags }
  claim not row.has_key(@row.tags, (old @row.tags)[at].key)
  claim if (old self).obeys(check) { @obeys(check) }

  // The draft reads back as the chip's own entry.
  claim if (old self).is_valid()
      and syntax.entries_in(@typed.text(), @dialect.separators) returns read_back {
    is_tag_of_only_entry((old @row.tags)[at], read_back, @dialect)
  } by {
    spec tag = (old @row.tags)[at]
    if tag.flaw != :open_quote {
      syntax.written_reads_back(tag.text, @dialect)
    } else if syntax.hides_entries_spec(tag.text, @dialect.separators) {
      syntax.hiding_text_reads_back(@typed.text(), @dialect.separators)
    } else {
      syntax.unclosed_reads_back(@typed.text(), @dialect.separators)
    }
  }

  @gap = @finish_and_follow(at, check)
  original = @row.remove(@gap)

  @typed = draft_of(original, @dialect)
  @activity = :reopened(original)
}

// Removes a chip at once, as its close button would, and returns its entry. The draft is left
// alone.
pub fn Field.remove(edit self, at: Size) -> Text {
  require at < @size()

  claim result == (old @row.tags)[at].text and @row.tags == (old @row.tags).without(at)
  claim @gap == if at < old @gap { old @gap - 1 } else { old @gap }
  claim @typed == old @typed and @kept_correction_not_selection(old self) and @pointers.is_empty()

  @begin_input()
  if at < @gap { @gap -= 1 }
  @row.remove(at).text
}

fn Field.restore(edit self, original: Tag) {
  claim if (old self).is_valid() and are_sound([original], @dialect.separators, @key_of) {
    @is_valid()
  }

  claim (old self).is_kept_in(@row.tags) and @restored(old self, original)

  @begin_input()
  @clear_draft()
  @add_tags([original])
  prove if @size() > old @row.tags.size { @row.tags[old @gap] == original }
}

// If the entry needs quotes, the caret starts inside them, so that typing extends the entry. An
// open quote comes back as it was written, so that closing or deleting it frees what it swallowed.
fn draft_of(tag: Tag, dialect: Dialect) -> Draft {
  claim if tag.flaw == :open_quote { result.before == tag.text and result.after == "" }
  claim if tag.flaw != :open_quote {
    result.before + result.after == syntax.written(tag.text, dialect)
  }

  written = syntax.written(tag.text, dialect)
  if tag.flaw == :open_quote or written == tag.text { return Draft { before: tag.text } }
  Draft { before: written.trim_suffix(`"`), after: `"` }
}
