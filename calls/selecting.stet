// Selecting chips, and what Backspace, Delete and Enter do with a selection.
part of tagfield

// Handles a key with Shift held, by moving the caret and selecting the chips between it and the
// anchor. It returns false if the key is left to the app.
pub fn Field.press_with_shift(edit self, move: Move) -> Bool {
  claim @row.tags == old @row.tags and @typed == old @typed and @pointers.is_empty()
  claim if not result {
    @gap == old @gap and @kept_correction_not_selection(old self)
  }

  claim if old @activity is :reopened(_) { not result }

  @pointers.clear()
  if @activity is :reopened(_) or (@activity is :typing and not @typed.is_empty()) { return false }
  (anchor, caret) = @start_of_move(is_forward: move is :right | :end)
  target = match move {
    :left => if caret > 0 { caret - 1 } else { caret }
    :right => if caret < @size() { caret + 1 } else { caret }
    :home => 0
    :end => @size()
  }

  if target == caret and anchor == caret { return @activity is :selected(_) }
  @select_between(anchor, target)
  true
}

// Finishes the draft and arms a chip, as a click on it would.
pub fn Field.arm(edit self, at: Size, check: fn(Str) -> Text?) {
  require at < @size()

  claim @added(old self, (old self).draft_entries()) and @typed.is_empty()
  claim @activity is :selected(:armed(chosen)) and @row.tags[chosen] == (old @row.tags)[at]
  claim if (old self).obeys(check) { @obeys(check) }

  armed = @finish_and_follow(at, check)
  @gap = armed + 1
  @activity = :selected(:armed(armed))
}

// Finishes the draft, and takes the caret just far enough from the anchor to select a chip, as a
// Shift-click on it would.
pub fn Field.select_to(edit self, at: Size, check: fn(Str) -> Text?) {
  require at < @size()

  claim if (old self).is_valid() { @only_finished(old self) }
  claim if (old self).obeys(check) { @obeys(check) }

  clicked = @finish_for_click(at, check)
  is_behind = @activity is :selected(:armed(armed)) and clicked < armed
  (anchor, _) = @start_of_move(is_forward: not is_behind)
  @select_between(anchor, if clicked < anchor { clicked } else { clicked + 1 })
}

// Finishes the draft, selects or unselects one chip and puts the caret after it, as a Ctrl-click on
// it would.
pub fn Field.toggle(edit self, at: Size, check: fn(Str) -> Text?) {
  require at < @size()

  claim if (old self).is_valid() { @only_finished(old self) }
  claim @gap > 0 and @row.tags[@gap - 1] == (old @row.tags)[at]
  claim @is_selected(@gap - 1) != (old self).is_selected(at)
  claim every other in 0..@size() {
    other == @gap - 1 or @is_selected(other) == (old self).is_selected(other)
  }

  claim if (old self).obeys(check) { @obeys(check) }

  clicked = @finish_for_click(at, check)
  var picked = if @take_selection() is some(selection) {
    selection.into_set(@size())
  } else {
    Set<Size>()
  }

  if not picked.swap_remove(clicked) { picked.add(clicked) }
  @gap = clicked + 1
  if not picked.is_empty() { @activity = :selected(:picked(picked)) }
}

// Finishes the draft and selects every chip, with the anchor at the start and the caret at the end.
pub fn Field.select_all(edit self, check: fn(Str) -> Text?) {
  claim @only_finished(old self) and @gap == @size()
  claim every at in 0..@size() { @is_selected(at) }
  claim if (old self).obeys(check) { @obeys(check) }

  @finish(check)
  @select_between(0, @size())
}

// Finishes the draft, selects the chips that show a problem and puts the caret after the last one.
pub fn Field.select_problems(edit self, check: fn(Str) -> Text?) {
  claim @only_finished(old self)
  claim every chip in @chips() { chip.is_armed == (chip.problem is not none) }
  claim if (old self).obeys(check) { @obeys(check) }

  @finish(check)
  problems = @problems()
  last = problems.find_last_where(problem => problem is not none) else return
  var picked = Set<Size>()
  for at, problem in problems {
    invariant every done in picked { done < at and problems[done] is not none }
    invariant every done in 0..at { problems[done] is none or picked.has(done) }

    if problem is not none { picked.add(at) }
  }

  @gap = last + 1
  @activity = :selected(:picked(picked))
}

fn Field.is_selected(self, at: Int) -> Bool {
  @activity is :selected(selection) and selection.has(at)
}

fn Field.selected_positions(self) -> List<Size> {
  claim every at in result { at < @row.tags.size }

  if @activity is :selected(selection) { selection.positions(@size()) } else { [] }
}

// The anchor and the caret that a move starts from. An armed chip is put between them.
fn Field.start_of_move(self, is_forward: Bool) -> (Size, Size) {
  match @activity {
    :selected(:armed(at)) => if is_forward { (at, at + 1) } else { (at + 1, at) }
    :selected(:span(anchor, _)) => (anchor, @gap)
    :selected(:picked(_)) | :typing | :reopened(_) => (@gap, @gap)
  }
}

fn Field.select_between(edit self, anchor: Size, caret: Size) {
  require anchor <= @size() and caret <= @size()

  claim if (old self).is_valid() and @typed.is_empty() { @is_valid() }

  @activity = :typing
  @gap = caret
  if anchor != caret { @activity = :selected(:span(anchor, caret)) }
}

// The same for a click that builds on the selection. If there is one, there's no draft to finish.
fn Field.finish_for_click(edit self, at: Size, check: fn(Str) -> Text?) -> Size {
  require at < @size()

  claim result < @size() and @row.tags[result] == (old @row.tags)[at]
  claim if (old self).is_valid() { @only_finished(old self) }
  claim if old @activity is :selected(_) {
    result == at and identical(self, Field { ..old self, pointers: @pointers })
  } else {
    @activity == :typing
  }

  claim if (old self).obeys(check) { @obeys(check) }

  if @activity is not :selected(_) { return @finish_and_follow(at, check) }
  @pointers.clear()
  at
}

// Removes the selected chips, if there are any, and leaves the caret where the first was.
fn Field.remove_selection(edit self) {
  claim if (old self).is_valid() and old @activity is :selected(_) {
    @removed_selection_of(old self)
  }

  selection = @take_selection() else return
  prove if (old self).is_valid() { selection.inside(@size()).size > 0 } by {
    some_position_is_inside(selection, @gap, @size())
  }

  @begin_input()
  if @row.remove_selected(selection) is some(first) { @gap = first }
}

// Reopens a chip that's selected alone. Several stay selected.
fn Field.enter_selection(edit self, check: fn(Str) -> Text?) {
  claim if (old self).is_valid() and old @activity is :selected(_) {
    @entered_selection_of(old self)
  }

  claim if (old self).obeys(check) { @obeys(check) }

  if @selected_positions() is [at] { @reopen(at, check) } else { @pointers.clear() }
}

// Ends the selection, and returns it.
fn Field.take_selection(edit self) -> Selection? {
  claim @activity is not :selected(_)

  if @activity is not :selected(_) { return none }
  if replace(edit @activity, :typing) is :selected(selection) { selection } else { none }
}

fn Field.end_selection(edit self) {
  claim @activity is not :selected(_)

  if @activity is :selected(_) { @activity = :typing }
}
