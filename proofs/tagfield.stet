// These functions are only here for their proofs.
part of tagfield

// A stored function stands for any check, so proofs that pass it cover more than the demo's.
data AnyCheck { check: fn(Str) -> Text? }

internal fn use_any_check(edit field: Field, key: Key, text: Str, with_any: AnyCheck) {
  _ = field.press(key, entry => with_any.check(entry))
  field.add([text], entry => with_any.check(entry))
  field.complete(text, entry => with_any.check(entry))
  if field.size() > 0 { field.arm(0, entry => with_any.check(entry)) }
  _ = field.submit(entry => with_any.check(entry)) catch _ {}
}

// Copying a field's chips and pasting them into an empty field gives the same entries in order.
internal fn copy_and_paste(from: Field, with_any: AnyCheck) -> Field {
  claim result.typed.is_empty() and result.size() == from.size()
  claim every at, tag in from.row.tags { result.row.tags[at].text == tag.text }

  var field = Field { separators: from.separators, limit: from.limit, key_of: from.key_of }
  entries = from.row.tags.map(tag => tag.text)
  read_back = syntax.reads_back(entries, from.separators)
  copied = from.copy_all()
  prove copied == syntax.joined(entries, from.separators)
  prove field.are_different(read_back)
  field.paste(copied, entry => with_any.check(entry))
  field
}
