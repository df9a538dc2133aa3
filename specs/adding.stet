// The terms in which the claims say what becomes of entries that are added at the caret.
part of tagfield

// All that decides what becomes of an entry. Most calls change other parts of the field before they
// finish the draft, and leaving those out keeps their proofs quick.
spec data Slot { tags: List<Tag>, gap: Size, dialect: Dialect, key_of: fn(Str) -> Text }

spec fn Field.slot(self) -> Slot {
  Slot { tags: @row.tags, gap: @gap, dialect: @dialect, key_of: @key_of }
}

// An entry is shown, and compared, without its prefix.
spec fn Slot.shown(self, entry: Entry) -> Str { syntax.shown(entry, @dialect) }

spec fn Slot.identity(self, entry: Entry) -> Identity {
  identity(@shown(entry), @dialect.separators, @key_of)
}

// If these entries go in at the caret, they may leave these tags, and pointers to these keys.
spec fn Slot.adding_may_give(self, entries: [Entry], tags: [Tag], pointers: Set<Identity>) -> Bool {
  opaque

  is_kept_in(@tags, @gap, tags)
    and tags.size <= @tags.size + entries.size
    and @loses_none_of(entries, tags, pointers)
    and @drops_only_duplicates(entries, tags)
    and @adds_only(entries, tags)
    and @keeps_order_of(entries, tags)
    and @points_to_duplicates(entries, pointers)
}

// The tags have all of the earlier ones in order, and any others are at the gap.
spec fn is_kept_in(earlier: [Tag], gap: Size, tags: [Tag]) -> Bool {
  added = tags.size - earlier.size
  added >= 0
    and gap <= earlier.size
    and tags[..gap] == earlier[..gap]
    and tags[gap + added..] == earlier[gap..]
    and every tag in earlier { tags.has(tag) }
}

// Each entry is a chip, or else the chip that it duplicates is pointed to.
spec fn Slot.loses_none_of(self, entries: [Entry], tags: [Tag], pointers: Set<Identity>) -> Bool {
  every entry in entries {
    any tag in tags {
      tag.key == @identity(entry) and (tag.text == @shown(entry) or pointers.has(tag.key))
    }
  }
}

// A chip only stands for some other text if the app calls them the same, and neither hides entries.
spec fn Slot.drops_only_duplicates(self, entries: [Entry], tags: [Tag]) -> Bool {
  opaque

  if not are_sound(@tags, @dialect.separators, @key_of) { return true }
  every entry in entries {
    any tag in tags {
      tag.text == @shown(entry) or @may_stand_for(tag.text, @shown(entry))
    }
  }
}

spec fn Slot.may_stand_for(self, kept: Str, dropped: Str) -> Bool {
  @key_of(kept) == @key_of(dropped)
    and not syntax.hides_entries_spec(kept, @dialect.separators)
    and not syntax.hides_entries_spec(dropped, @dialect.separators)
}

spec fn Slot.adds_only(self, entries: [Entry], tags: [Tag]) -> Bool {
  every tag in tags {
    @tags.has(tag) or any entry in entries { is_tag_of(tag, entry, @dialect) }
  }
}

// If none of the entries is a duplicate, they're all at the gap, in order.
spec fn Slot.keeps_order_of(self, entries: [Entry], tags: [Tag]) -> Bool {
  if any at in 0..entries.size { @is_duplicate(entries, at) } { return true }
  tags.size == @tags.size + entries.size and every at, entry in entries {
    tags.get(@gap + at) is some(tag) and is_tag_of(tag, entry, @dialect)
  }
}

// Each entry that's a duplicate points to its chip, and no other chip is pointed to.
spec fn Slot.points_to_duplicates(self, entries: [Entry], pointers: Set<Identity>) -> Bool {
  (every at, entry in entries {
    if @is_duplicate(entries, at) { pointers.has(@identity(entry)) }
  })
    and every key in pointers {
      any at, entry in entries { @identity(entry) == key and @is_duplicate(entries, at) }
    }
}

// This entry has the key of a chip, or of an entry before it.
spec fn Slot.is_duplicate(self, entries: [Entry], at: Size) -> Bool {
  entry = entries.get(at) else return false
  row.has_key(@tags, @identity(entry))
    or any before in 0..at { @identity(entries[before]) == @identity(entry) }
}

// The tag has the entry's text without its prefix, and is marked for an open quote if it should be.
spec fn is_tag_of(tag: Tag, entry: Entry, dialect: Dialect) -> Bool {
  text = syntax.shown(entry, dialect)
  is_open = entry.has_open_quote or syntax.hides_entries_spec(text, dialect.separators)
  tag.text == text and (tag.flaw == :open_quote) == is_open
}

spec fn Slot.are_tags_of(self, tags: [Tag], entries: [Entry]) -> Bool {
  tags.size == entries.size and every at, entry in entries {
    is_tag_of(tags[at], entry, @dialect) and tags[at].key == @identity(entry)
  }
}

spec fn is_tag_of_only_entry(tag: Tag, entries: [Entry], dialect: Dialect) -> Bool {
  entries.size == 1 and is_tag_of(tag, entries[0], dialect)
}
