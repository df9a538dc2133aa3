// The rules that take several calls to state. These functions are only here for their proofs.

// This covers the whole package. It isn't in tagfield.stet, where each importer would have to prove
// it again.
must only panic explicitly

import ./syntax { Dialect, Separators }
import ./tagfield { Field, Key, Move, Options, Unresolved }

// A stored function stands for any check, so proofs that pass it cover more than the demo's.
pub data AnyCheck { check: fn(Str) -> Text? }

// Every call that can change a field.
pub type Call =
  | press(Key)
  | press_with_shift(Move)
  | type_text(Text)
  | paste(Text)
  | finish
  | submit
  | add(List<Text>)
  | complete(Text)
  | move_to_gap(Size)
  | move_in_draft(Size)
  | arm(Size)
  | select_to(Size)
  | toggle(Size)
  | select_all
  | select_problems
  | cut_selection
  | reopen(Size)
  | remove(Size)

fn make_call(edit field: Field, call: Call, options: Options, check: fn(Str) -> Text?) {
  claim if (old field).obeys(check) { field.obeys(check) }
  claim if (old field).is_valid() { field.is_valid() }
  claim if (old field).has_options(options) { field.has_options(options) }

  match call {
    :press(key) => _ = field.press(key, check)
    :press_with_shift(move) => _ = field.press_with_shift(move)
    :type_text(text) => field.type_text(text, check)
    :paste(text) => field.paste(text, check)
    :finish => field.finish(check)
    :submit => _ = field.submit(check) catch _ {}
    :add(entries) => field.add(entries, check)
    :complete(entry) => field.complete(entry, check)
    :move_to_gap(gap) => if gap <= field.size() { field.move_to_gap(gap, check) }
    :move_in_draft(offset) => field.move_in_draft(offset)
    :arm(at) => if at < field.size() { field.arm(at, check) }
    :select_to(at) => if at < field.size() { field.select_to(at, check) }
    :toggle(at) => if at < field.size() { field.toggle(at, check) }
    :select_all => field.select_all(check)
    :select_problems => field.select_problems(check)
    :cut_selection => _ = field.cut_selection()
    :reopen(at) => if at < field.size() { field.reopen(at, check) }
    :remove(at) => if at < field.size() { _ = field.remove(at) }
  }
}

// Any field that an app with one check can have. It meets all that the laws below require of one.
pub fn field_after(options: Options, calls: [Call], with_any: AnyCheck) -> Field {
  claim if succeeds { result.is_valid() and result.has_options(options) }
  claim if succeeds { result.obeys(entry => with_any.check(entry)) }

  var field = Field.new(options)
  for call in calls {
    // This is the heart of the proof: no call can make a mark disagree with the check.
    invariant field.obeys(entry => with_any.check(entry))

    make_call(edit field, call, options, entry => with_any.check(entry))
  }

  field
}

// Any field at all, since each call has a check of its own.
pub fn field_after_any_checks(options: Options, calls: [(Call, AnyCheck)]) -> Field {
  claim if succeeds { result.is_valid() and result.has_options(options) }

  var field = Field.new(options)
  for (call, with_any) in calls {
    make_call(edit field, call, options, entry => with_any.check(entry))
  }

  field
}

// Whatever is done to a field, and with whatever checks, the app is never handed an entry that the
// check it submits with refuses, or more entries than its limit.
pub fn submit_after(options: Options, calls: [(Call, AnyCheck)], with_any: AnyCheck) -> List<Text> {
  claim if succeeds {
    every entry in result { with_any.check(entry) is none }
  }

  // Nor is it handed text that hides entries behind a stray quote.
  claim if succeeds {
    every entry in result {
      not syntax.hides_entries_spec(entry, dialect_in(options).separators)
    }
  }

  claim if succeeds and options.limit is some(most) { result.size <= most }

  // And an entry is only called invalid for the reason that the check gives.
  claim if fails Unresolved { entry, problem: :invalid(reason), .. } {
    with_any.check(entry) is some(said) and said == reason
  }

  var field = field_after_any_checks(options, calls)
  field.submit(entry => with_any.check(entry))
}

fn dialect_in(options: Options) -> Dialect {
  separators = Separators.of(options.separators.char_list()) else panic("a field has these options")
  Dialect { separators, prefix: options.prefix }
}

// Copying any run of a field's chips and pasting it into an empty field gives the same entries in
// order.
pub fn copy_and_paste(
  from: Field,
  start: Size,
  end: Size,
  options: Options,
  with_any: AnyCheck,
) -> Field {
  require start <= end <= from.size()
  proved require from.is_valid() and from.has_options(options)

  claim succeeds and result.draft() == "" and result.size() == end - start
  claim if succeeds {
    every at, tag in result.tags() { tag.text == from.tags()[start + at].text }
  }

  entries = from.chips()[start..end].map(chip => chip.text)
  paste_back(entries, from.copy_range(start, end), options, with_any)
}

// So that holds of `copy_all` too.
pub proof fn copy_all_is_widest_range(field: Field) {
  claim field.copy_all() == field.copy_range(0, field.tags().size)
}

// A cut removes exactly the chips that show as armed, and pasting its text into an empty field
// gives those entries in order. `cut_selection` claims that a copy gives the same text.
pub fn cut_and_paste(edit from: Field, options: Options, with_any: AnyCheck) -> Field {
  proved require from.is_valid() and from.has_options(options)

  spec shown = (old from).chips()
  claim from.tags().map(tag => tag.text) == tagfield.texts_where(shown, is_armed: false)
  claim succeeds and result.draft() == ""
  claim if succeeds {
    result.tags().map(tag => tag.text) == tagfield.texts_where(shown, is_armed: true)
  }

  entries = from.selected_entries()
  paste_back(entries, from.cut_selection(), options, with_any)
}

// What a copy and a cut share: pasting the text of some chips into a new field gives their entries.
fn paste_back(entries: [Text], text: Str, options: Options, with_any: AnyCheck) -> Field {
  proved require not options.separators.char_list().has('"')
  proved require tagfield.could_be_chips(entries, dialect_in(options).separators, options.key_of)
  proved require text == syntax.joined(entries, dialect_in(options))

  claim succeeds and result.draft() == ""
  claim if succeeds { result.tags().map(tag => tag.text) == entries }

  var field = Field.new(options)
  dialect = dialect_in(options)
  read_back = syntax.reads_back(entries, dialect)
  prove every i in 0..read_back.size {
    every j in 0..i {
      tagfield.identity(read_back[i].text, dialect.separators, options.key_of)
        != tagfield.identity(read_back[j].text, dialect.separators, options.key_of)
    }
  }

  field.paste(text, entry => with_any.check(entry))
  prove field.size() == read_back.size
  prove every i, entry in read_back { field.tags()[i].text == entry.text }
  field
}

// Pasting text with no separator or line break into a draft gives what typing it gives, wherever
// the caret is and whatever else the draft holds.
pub fn paste_and_type(
  field: Field,
  text: Str,
  options: Options,
  with_any: AnyCheck,
) -> (Field, Field) {
  proved require field.has_options(options) and field.draft() != "" and text != ""
  proved require every c in text.char_list() {
    not options.separators.char_list().has(c)
      and c is not '\n'..='\r' | '\u{85}' | '\u{2028}' | '\u{2029}'
  }

  claim identical(result.0, result.1)

  paste_and_type_with(field, text, entry => with_any.check(entry))
}

// The two calls are given one closure, since the prover can't tell that two are alike.
fn paste_and_type_with(field: Field, text: Str, check: fn(Str) -> Text?) -> (Field, Field) {
  claim if field.is_fragment(text) { identical(result.0, result.1) }

  var pasted = copy field, typed = copy field
  pasted.paste(text, check)
  typed.type_text(text, check)
  (pasted, typed)
}

// If a chip is reopened, then however its text is edited, Escape gives back the row as it was. This
// returns false if one of the keys ends the correction first.
pub fn reopen_and_escape(edit field: Field, at: Size, keys: [Key], with_any: AnyCheck) -> Bool {
  require at < field.size()

  claim if result {
    field.tags().has((old field).tags()[at]) and field.draft() == ""
  }

  claim if result and (old field).draft() == "" { field.tags() == (old field).tags() }
  claim if keys.size == 0 { result }

  field.reopen(at, entry => with_any.check(entry))
  spec reopened = field
  for key in keys {
    invariant field.reopened() is not none and field.kept_place_if_correcting(reopened)

    _ = field.press(key, entry => with_any.check(entry))
    if field.reopened() is none { return false }
  }

  field.press(:escape, entry => with_any.check(entry))
}

// If a chip is reopened and then finished with no change, the row is as it was, marks and all.
pub fn reopen_and_finish(
  edit field: Field,
  at: Size,
  by_enter: Bool,
  options: Options,
  with_any: AnyCheck,
) {
  require at < field.size()
  proved require field.is_valid()
    and field.has_options(options)
    and field.obeys(entry => with_any.check(entry))

  claim field.tags().has((old field).tags()[at]) and field.draft() == ""
  claim if (old field).draft() == "" { field.tags() == (old field).tags() }

  field.reopen(at, entry => with_any.check(entry))

  read_back = syntax.entries_in(field.draft(), dialect_in(options).separators)
  spec reopened = field
  if by_enter {
    _ = field.press(:enter, entry => with_any.check(entry))
  } else {
    field.finish(entry => with_any.check(entry))
  }

  proof tagfield.chip_comes_back(reopened, field, read_back, entry => with_any.check(entry))
}
