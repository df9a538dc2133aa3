// The terms in which the claims describe one field: when it's valid, and what it shows.
part of tagfield

// This holds of a new field, and each call keeps it so.
internal spec fn Field.is_valid(self) -> Bool {
  are_sound(@row.tags, @dialect.separators, @key_of) and match @activity {
    :typing => true
    :selected(selection) => @typed.is_empty() and selection.fits(@gap, @row.tags.size)
    :reopened(original) => are_sound([original], @dialect.separators, @key_of)
  }
}

// An empty entry wouldn't survive a copy, and a stale key could make a copy drop one as a
// duplicate.
spec fn are_sound(tags: [Tag], separators: Separators, key_of: fn(Str) -> Text) -> Bool {
  every tag in tags {
    tag.text.size > 0
      and tag.key == identity(tag.text, separators, key_of)
      and has_true_quote_mark(tag, separators)
  }
}

// Text that hides entries is marked as an open quote, and other text only is if it has one.
spec fn has_true_quote_mark(tag: Tag, separators: Separators) -> Bool {
  if syntax.hides_entries_spec(tag.text, separators) { return tag.flaw == :open_quote }
  tag.flaw != :open_quote or syntax.is_unclosed(tag.text, separators)
}

internal spec fn identity(text: Text, separators: Separators, key_of: fn(Str) -> Text) -> Identity {
  opaque

  if syntax.hides_entries_spec(text, separators) { :verbatim(text) } else { :keyed(key_of(text)) }
}

// None of these texts is empty, and no two are duplicates.
internal spec fn could_be_chips(
  texts: [Text],
  separators: Separators,
  key_of: fn(Str) -> Text,
) -> Bool {
  every i, text in texts {
    text.size > 0 and every j in 0..i {
      identity(text, separators, key_of) != identity(texts[j], separators, key_of)
    }
  }
}

// None of the entries is empty, and only one with an open quote says that it has one.
spec fn Field.can_make_sound_tags(self, entries: [Entry]) -> Bool {
  every entry in entries {
    entry.text.size > 0
      and (not entry.has_open_quote or syntax.is_unclosed(entry.text, @dialect.separators))
  }
}

// Each chip is marked as this check says. That holds of a new field and after `submit`, and each
// call that's given the same check keeps it so.
internal spec fn Field.obeys(self, check: fn(Str) -> Text?) -> Bool {
  (every tag in @row.tags { is_marked_by(tag, check) })
    and if @activity is :reopened(original) { is_marked_by(original, check) } else { true }
}

spec fn is_marked_by(tag: Tag, check: fn(Str) -> Text?) -> Bool {
  match tag.flaw {
    none => check(tag.text) is none
    some(:invalid(reason)) => check(tag.text) is some(said) and said == reason
    some(:open_quote) => true
    some(:over_limit(_)) => false
  }
}

internal spec fn Field.has_options(self, options: Options) -> Bool {
  @dialect.separators == options.separators.chars.remaining()
    and @limit == options.limit
    and identical(@key_of, options.key_of)
    and @dialect.prefix == options.prefix
}

internal spec fn Field.tags(self) -> [Tag] { @row.tags }

// The entries that finishing the draft would give.
spec fn Field.draft_entries(self) -> [Entry] {
  syntax.entries_in(@typed.text(), @dialect.separators)
}

// The row with the reopened chip, if there is one, back in its place.
spec fn Field.tags_with_reopened(self) -> [Tag] {
  :reopened(original) = @activity else return @row.tags
  @row.tags[..@gap] + [original] + @row.tags[@gap..]
}

// How much of the limit is asked for before a chip, which may include a reopened chip's share.
spec fn Field.shares_ahead_of(self, at: Size) -> Int {
  is_after_share = @activity is :reopened(original) and original.flaw is none and at >= @gap
  row.flawless_count(@row.tags.first_items(at)) + if is_after_share { 1 } else { 0 }
}

// The entries of the chips that show as armed, or of those that don't.
internal spec fn texts_where(chips: [Chip], is_armed: Bool) -> [Text] {
  chips.filter(chip => chip.is_armed == is_armed).map(chip => chip.text)
}
