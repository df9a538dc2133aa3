// What each key does when Shift isn't held.
part of tagfield

// Handles a key. It returns false if the field had no use for it, so that the app can submit a form
// at an Enter, or move the focus at an arrow.
pub fn Field.press(edit self, key: Key, check: fn(Str) -> Text?) -> Bool {
  // Only selected chips can leave the row. Backspace and Delete remove them, and Enter reopens one
  // that's selected alone.
  claim if old @activity is :selected(_) and key is :backspace | :delete | :enter {
    if (old self).is_valid() {
      if key == :enter { @entered_selection_of(old self) } else { @removed_selection_of(old self) }
    }
  } else {
    (old self).is_kept_in(@row.tags)
  }

  // A key can arm one chip if none is selected. Only Enter can leave a selection as it was.
  claim if @activity is :selected(selection) {
    if old @activity is :selected(_) { key == :enter } else { (old self).arms(key, selection) }
  }

  // Text only leaves the draft by becoming chips, unless it's erased or Escape drops a correction.
  claim if key is :char(c) {
    @has_typed(old self, "{c}", syntax.split((old self).typed.before + "{c}", @dialect.separators))
  }

  claim if key is :left | :right | :home | :end
      or (key is :backspace | :delete | :enter and old @activity is not :selected(_)) {
    @edited_or_finished(old self, key, (old self).draft_entries())
  }

  claim if key == :enter and old @activity is not :selected(_) {
    @typed.is_empty() and @activity == :typing
  }

  claim if key == :escape and old @activity is not :reopened(_) {
    @kept_row_not_pointers(old self) and @typed == old @typed
  }

  // A chip that's being corrected keeps its place, and Escape puts it back there.
  claim if old @activity is :reopened(_) { @kept_place_if_correcting(old self) }
  claim if old @activity is :reopened(original) and key == :escape { @restored(old self, original) }

  // A key that's left to the app does no more than end the selection and the pointers.
  claim if not result {
    @kept_row_not_pointers(old self)
      and @typed == old @typed
      and @kept_correction_not_selection(old self)
  }

  claim if (old self).obeys(check) { @obeys(check) }

  match (key, @activity) {
    (:char(c), _) => @type_text("{c}", check)
    (:backspace | :delete, :selected(_)) => @remove_selection()
    (:enter, :selected(_)) => @enter_selection(check)
    (:escape, :selected(_)) => @begin_input()
    (:enter, :reopened(_)) => @finish(check)
    (:escape, :reopened(original)) => @restore(original)
    else => return @press_at_caret(key, check)
  }

  true
}

fn Field.press_at_caret(edit self, key: Key, check: fn(Str) -> Text?) -> Bool {
  claim (old self).is_kept_in(@row.tags)
  claim if @activity is :selected(selection) { (old self).arms(key, selection) }
  claim if key == :escape { not result }
  claim if key == :enter and old @activity is not :reopened(_) {
    @typed.is_empty() and @activity == :typing
  }

  claim @kept_place_if_correcting(old self)
  claim @edited_or_finished(old self, key, (old self).draft_entries())
  claim if not result {
    @kept_row_not_pointers(old self)
      and @typed == old @typed
      and @kept_correction_not_selection(old self)
  }

  claim if (old self).obeys(check) { @obeys(check) }

  @begin_input()
  has_before = not @typed.before.is_empty()
  has_after = not @typed.after.is_empty()
  match key {
    :enter if not @typed.is_empty() => @finish_draft(check)
    :backspace | :delete if @activity is :reopened(_) and erases_opening_quote(@typed, key) =>
      @typed.remove_outer_quotes()
    :backspace if has_before => _ = @typed.remove_before()
    :backspace if @typed.is_empty() and @gap > 0 => @activity = :selected(:armed(@gap - 1))
    :delete if has_after => _ = @typed.remove_after()
    :delete if @typed.is_empty() and @gap < @size() => @activity = :selected(:armed(@gap))
    :left if has_before => @typed.move_left()
    :left if @gap > 0 => @move_to_gap(@gap - 1, check)
    :right if has_after => @typed.move_right()
    :right if @gap < @size() => @move_to_gap(@gap + 1, check)
    :home if has_before => @typed.move_to(0)
    :home if @gap > 0 => @move_to_gap(0, check)
    :end if has_after => @typed.move_to(@draft().size)
    :end if @gap < @size() => @move_to_gap(@size(), check)
    else => return false
  }

  true
}

// Says whether this key, which is Backspace or Delete, would erase the opening quote of a draft
// that's quoted from end to end. A chip may reopen in quotes that the user never typed, so the
// closing one mustn't be left behind.
fn erases_opening_quote(draft: Draft, key: Key) -> Bool {
  is_at_quote = if key == :backspace {
    draft.previous_is_first_quote()
  } else {
    draft.next_is_first_quote()
  }

  is_at_quote and syntax.is_all_quoted(draft.text())
}
