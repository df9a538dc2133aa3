// A lemma for proved.stet, which can't read the field's private parts.
part of tagfield

// If the draft of a reopened chip is finished as that chip's own entry, the chip is back.
internal proof fn chip_comes_back(
  earlier: Field,
  later: Field,
  entries: [Entry],
  check: fn(Str) -> Text?,
) {
  require earlier.activity is :reopened(original)
    and are_just(entries, original, earlier.separators)
    and not row.has_key(earlier.row.tags, original.key)
  require earlier.takes(entries, later.row.tags, later.repeated_keys)
  require earlier.is_valid(), later.is_valid()
  require earlier.obeys(check), later.obeys(check), identical(earlier.key_of, later.key_of)
  require earlier.separators == later.separators

  claim later.row.tags == earlier.tags_with_reopened()
}
