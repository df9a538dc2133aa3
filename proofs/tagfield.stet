// Lemmas that read the field's private parts.
part of tagfield

// If the draft of a reopened chip is finished as that chip's own entry, the chip is back.
internal proof fn chip_comes_back(
  earlier: Field,
  later: Field,
  entries: [Entry],
  check: fn(Str) -> Text?,
) {
  require earlier.activity is :reopened(original)
    and is_tag_of_only_entry(original, entries, earlier.dialect)
    and not row.has_key(earlier.row.tags, original.key)
  require later.added(earlier, entries)
  require earlier.is_valid(), later.is_valid()
  require earlier.obeys(check), later.obeys(check), identical(earlier.key_of, later.key_of)
  require earlier.dialect.separators == later.dialect.separators

  claim later.row.tags == earlier.tags_with_reopened()
}

// This is plain to see, but the search is long and unsteady if it's left to `submit`'s own proof.
proof fn same_slots_give_alike(
  a: Slot,
  b: Slot,
  entries: [Entry],
  tags: [Tag],
  pointers: Set<Identity>,
) {
  require identical(a, b), a.adding_may_give(entries, tags, pointers)

  claim b.adding_may_give(entries, tags, pointers)
}

// Texts only have the same identity if they're the same, or one may stand for the other.
proof fn only_duplicates_are_dropped(slot: Slot, entries: [Entry], tags: [Tag]) {
  require every entry in entries { row.has_key(tags, slot.identity(entry)) }
  require every tag in tags {
    slot.tags.has(tag) or tag.key == identity(tag.text, slot.dialect.separators, slot.key_of)
  }

  claim slot.drops_only_duplicates(entries, tags)
}

// The last two put what the row says of the new tags in terms of their entries.
proof fn order_is_kept(slot: Slot, entries: [Entry], new: [Tag], tags: [Tag]) {
  require slot.gap <= slot.tags.size, slot.are_tags_of(new, entries)
  require if row.are_all_new(slot.tags, new) {
    tags == slot.tags[..slot.gap] + new + slot.tags[slot.gap..]
  }

  claim slot.keeps_order_of(entries, tags)
}

proof fn duplicates_are_pointed_to(
  slot: Slot,
  entries: [Entry],
  new: [Tag],
  pointers: Set<Identity>,
) {
  require slot.are_tags_of(new, entries)
  require every key in pointers { row.is_repeated(key, slot.tags, new) }
  require every at, tag in new {
    if row.has_key(slot.tags, tag.key) or row.has_key(new[..at], tag.key) { pointers.has(tag.key) }
  }

  claim slot.points_to_duplicates(entries, pointers)
}

// Picking chips by how they show is the same as picking them by the selection's positions.
proof fn texts_are_at_positions(field: Field, chips: [Chip], is_armed: Bool) {
  require chips.size <= field.row.tags.size
  require every at, chip in chips {
    chip.text == field.row.tags[at].text and chip.is_armed == field.is_selected(at)
  }

  spec texts = texts_where(chips, is_armed)
  claim if field.activity is :selected(selection) {
    positions = selection.positions_where(is_armed, chips.size)
    texts.size == positions.size and every index, at in positions { texts[index] == chips[at].text }
  } else {
    texts == if is_armed { [] } else { chips.map(chip => chip.text) }
  }

  if chips.size > 0 {
    texts_are_at_positions(field, chips[..chips.size - 1], is_armed)
  }
}
