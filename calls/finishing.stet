// Turning the draft into chips, and handing them to the app. Every new chip is made here.
part of tagfield

// Turns the draft into chips. Call it when the field loses the focus.
pub fn Field.finish(edit self, check: fn(Str) -> Text?) {
  // `added_before_caret` says this too, here and in the helpers. It's repeated since guards only
  // use short claims.
  claim @gap >= old @gap and @row.tags.size - @gap == old @row.tags.size - old @gap

  claim @added_before_caret(old self, (old self).draft_entries())
  claim @typed.is_empty() and @activity == :typing
  claim if (old self).obeys(check) { @obeys(check) }

  @begin_input()
  @finish_draft(check)
}

// Checks every chip again, finishes the draft and returns every entry. It fails if any chip has a
// problem, so that nothing which the user can see is silently left out.
pub fn Field.submit(edit self, check: fn(Str) -> Text?) -> List<Text> fails Unresolved {
  // Whether or not it succeeds, it finishes the draft and keeps every chip, with its new mark.
  spec checked = Slot { ..(old self).slot(), tags: row.checked_again(old @row.tags, check) }
  spec entries = (old self).draft_entries()
  claim checked.adding_may_give(entries, @row.tags, @pointers)
  claim @row.tags.size - @gap == old @row.tags.size - old @gap
  claim @typed.is_empty() and @activity == :typing

  claim succeeds == (@row.tags.all(tag => tag.flaw is none) and @size() <= (@limit else @size()))
  claim if succeeds { result == @row.tags.map(tag => tag.text) }
  claim if succeeds and (old self).is_valid() {
    every entry in result { not syntax.hides_entries_spec(entry, @dialect.separators) }
  }

  // Only this check counts, whatever the earlier ones said.
  claim @obeys(check)
  claim if succeeds {
    every entry in result { check(entry) is none }
  }

  claim if fails Unresolved { at, entry, problem } {
    at < @size()
      and @chips()[at].text == entry
      and @chips()[at].problem == problem
      and every chip in @chips()[..at] { chip.problem is none }
  }

  @activity = :typing  // A reopened chip is about to be replaced, so it needs no new mark.
  @row.check_again(check)
  spec slot = @slot()
  @finish(check)  // This comes last, so that the draft's entries aren't checked twice.
  proof same_slots_give_alike(slot, checked, entries, @row.tags, @pointers)
  for at, chip in @chips() {
    invariant row.flawless_count(@row.tags[..at]) == at and at <= (@limit else at)

    if chip.problem is some(problem) { fail Unresolved { at, entry: chip.text, problem } }
  }

  @row.tags.map(tag => tag.text)
}

fn Field.finish_draft(edit self, check: fn(Str) -> Text?) {
  require @activity is not :selected(_)

  claim @gap >= old @gap and @row.tags.size - @gap == old @row.tags.size - old @gap
  claim (old self).is_kept_in(@row.tags)
  claim if old @pointers.is_empty() { @added_before_caret(old self, (old self).draft_entries()) }
  claim @typed.is_empty() and @activity == :typing
  claim if (old self).obeys(check) { @obeys(check) }

  @add_entries(syntax.entries_in(@typed.text(), @dialect.separators), check)
  @clear_draft()
}

// Finishes the draft, whose chips push the later ones along, and returns where a position went.
fn Field.finish_and_follow(edit self, position: Size, check: fn(Str) -> Text?) -> Size {
  require position <= @size()

  claim @added_before_caret(old self, (old self).draft_entries())
  claim (old self).is_kept_in(@row.tags)
  claim @typed.is_empty() and @activity == :typing
  claim result <= @row.tags.size and (position == old @row.tags.size or result < @row.tags.size)
  claim result
    == if position < old @gap { position } else { @size() - (old @row.tags.size - position) }
  claim if position < old @row.tags.size {
    result < @size() and @row.tags[result] == (old @row.tags)[position]
  }

  claim if (old self).obeys(check) { @obeys(check) }

  old_gap = @gap
  @finish(check)
  if position < old_gap { position } else { position + (@gap - old_gap) }
}

fn Field.clear_draft(edit self) {
  claim @activity is :typing

  @typed = Draft {}
  @activity = :typing
}

fn Field.add_entries(edit self, entries: [Entry], check: fn(Str) -> Text?) {
  require @activity is not :selected(_)

  claim @gap >= old @gap and @row.tags.size - @gap == old @row.tags.size - old @gap
  claim if (old self).is_valid() and @can_make_sound_tags(entries) { @is_valid() }
  claim if entries.size == 0 {
    identical(self, old self)
  } else {
    @added_before_caret(old self, entries)
  }

  claim if (old self).obeys(check) { @obeys(check) }

  // Most keys end no entry, and shouldn't cost more in a field with many chips.
  if entries.is_empty() { return }
  var tags = List<Tag>()
  for done, entry in entries {
    invariant @slot().are_tags_of(tags, entries[..done])

    // The check has judged the text that each tag shows, which has lost any prefix.
    invariant every tag in tags { is_marked_by(tag, check) }

    tags.push(@tag_of(entry, check))
  }

  prove if @can_make_sound_tags(entries) { are_sound(tags, @dialect.separators, @key_of) }

  spec slot = @slot()
  @add_tags(tags)
  proof only_duplicates_are_dropped(slot, entries, @row.tags)
  proof order_is_kept(slot, entries, tags, @row.tags)
  proof duplicates_are_pointed_to(slot, entries, tags, @pointers)
}

fn Field.add_tags(edit self, tags: [Tag]) {
  require @activity is not :selected(_)

  claim @gap >= old @gap and @row.tags.size - @gap == old @row.tags.size - old @gap
  claim if (old self).is_valid() and are_sound(tags, @dialect.separators, @key_of) { @is_valid() }
  claim if row.are_all_new(old @row.tags, tags) {
    @row.tags == (old @row.tags)[..old @gap] + tags + (old @row.tags)[old @gap..]
  }

  claim (old self).is_kept_in(@row.tags)
  claim every tag in tags {
    @row.tags.has(tag) or (@pointers.has(tag.key) and row.has_key(@row.tags, tag.key))
  }

  claim @size() <= old @row.tags.size + tags.size
  claim every tag in @row.tags { (old @row.tags).has(tag) or tags.has(tag) }
  claim every key in @pointers { row.is_repeated(key, old @row.tags, tags) }
  claim every at, tag in tags {
    if row.has_key(old @row.tags, tag.key) or row.has_key(tags[..at], tag.key) {
      @pointers.has(tag.key)
    }
  }

  old_size = @size()
  @pointers = @row.insert(@gap, tags)
  @gap += @size() - old_size
}

// The app's functions expect one entry. Given text that hides several, they might judge it by one
// of them, and so accept or drop the rest unseen.
fn Field.tag_of(self, entry: Entry, check: fn(Str) -> Text?) -> Tag {
  claim result.key == identity(result.text, @dialect.separators, @key_of)
  claim is_tag_of(result, entry, @dialect)

  text = syntax.without_prefix(entry, @dialect)
  if syntax.hides_entries(text, @dialect.separators) {
    return Tag { text, key: :verbatim(text), flaw: :open_quote }
  }

  Tag {
    text,
    key: :keyed(@key_of(text)),
    flaw: if entry.has_open_quote { :open_quote } else { row.flaw_by(check, text) },
  }
}
