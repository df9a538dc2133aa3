// Runs large pastes through a built field. Work that grew with the square of the size would take
// far longer than a script is allowed.
import tagfield { Field, Options }

const count = 200_000

fn any_entry(_entry: Str) -> Text? { none }

fn needs_at(entry: Str) -> Text? {
  if entry.has('@') { none } else { "needs an @" }
}

fn timed(name: Str, work: fn() -> Bool) {
  start = Clock.monotonic()
  if not work() { panic("{name} gave the wrong answer") }
  Console.print("{name}: {Clock.monotonic() - start}")
}

fn addresses(domain: Str) -> Text {
  List.filled_by(count, n => "\"Doe, {n}\" <user{n}@{domain}>").join(", ")
}

fn main() {
  var field = Field.new(Options { limit: 100 })
  (first, second) = (addresses("example.org"), addresses("example.com"))
  timed("paste", () => {
    field.paste(first, any_entry)
    field.chips().count(chip => chip.problem is not none) == count - 100
  })

  timed("paste duplicates", () => {
    field.paste(first, any_entry)
    field.size() == count and field.chips().all(chip => chip.is_repeated)
  })

  timed("paste at the front", () => {
    field.move_to_gap(0, any_entry)
    field.paste(second, any_entry)
    field.size() == 2 * count
  })

  timed("copy", () => field.copy_all() == "{second}, {first}")

  timed("type an entry", () => {
    for c in "ann@example.org,".chars { _ = field.press(:char(c), any_entry) }
    field.size() == 2 * count + 1
  })

  var other = Field.new()
  timed("correct an open quote", () => {
    other.paste(`"` + first.replace(`"`, "").replace("Doe, ", ""), any_entry)
    other.reopen(0, any_entry)
    for key in [tagfield.Key.home, :delete, :enter] { _ = other.press(key, any_entry) }
    other.size() == count
  })

  var third = Field.new()
  timed("complete one of many", () => {
    third.paste(`"` + other.copy_all(), any_entry)
    third.reopen(0, any_entry)
    for key in [tagfield.Key.home, :delete] { _ = third.press(key, any_entry) }
    third.move_in_draft(third.draft().size / 2)
    third.complete("ann@example.org", any_entry)
    third.size() == count
  })

  timed("submit", () => (third.submit(needs_at) catch _ { return false }).size == count)
  time_selections(first)
  time_prefixes(first)
  time_corrections(first)
}

fn time_corrections(text: Str) {
  var marked = Field.new()
  timed("paste with invisible marks", () => {
    marked.paste(text.replace(`"Doe`, "\u{202a}\"Doe").replace(">", ">\u{202c}"), any_entry)
    marked.size() == count
  })

  if marked.copy_all() != text { panic("the marks weren't dropped") }

  var field = Field.new()
  bare = text.replace(`"`, "").replace("Doe, ", "")
  field.add([bare], any_entry)
  field.reopen(0, any_entry)
  timed("erase a correction's quotes", () => {
    for key in [tagfield.Key.home, :delete, :end] { _ = field.press(key, any_entry) }
    field.draft() == bare
  })

  timed("paste a fragment after many entries", () => {
    field.paste("x", any_entry)
    field.size() == count - 1 and field.draft().ends_with(">x")
  })
}

fn time_prefixes(text: Str) {
  options = Options { prefix: "mailto:" }
  var field = Field.new(options)
  links = text.replace(`"Doe`, `MAILTO: "Doe`)
  timed("paste with a prefix", () => {
    field.paste(links, any_entry)
    field.size() == count
  })

  if field.copy_all() != text { panic("the prefixes weren't dropped") }

  var saved = Field.new(options), empty = Field.new(options)
  saved.add(List.filled_by(count, n => "mailto:user{n}@example.org"), any_entry)
  timed("copy and paste chips that have the prefix", () => {
    empty.paste(saved.copy_all(), any_entry)
    empty.chips() == saved.chips()
  })
}

fn refuses_odd(entry: Str) -> Text? {
  if entry.cut('@').0.bytes.last() is some(digit) and digit % 2 == 1 { "is odd" } else { none }
}

fn time_selections(text: Str) {
  var full = Field.new()
  full.paste(text, refuses_odd)
  full.paste(text, refuses_odd)  // The pointers to these duplicates mustn't slow each click down.
  chips = full.chips()
  odd = chips.filter(chip => chip.problem is not none).map(chip => chip.text).join(", ")
  even = chips.filter(chip => chip.problem is none).map(chip => chip.text).join(", ")

  var field = copy full
  timed("select problems and cut", () => {
    field.select_problems(any_entry)
    field.cut_selection() == odd and field.size() == count / 2
  })

  if field.copy_all() != even { panic("the cut left the wrong chips") }

  field = copy full
  timed("select all, Ctrl-click half and delete", () => {
    field.select_all(any_entry)
    for at in 0..count by 2 { field.toggle(at, any_entry) }
    field.press(:delete, any_entry) and field.size() == count / 2
  })

  if field.copy_all() != even { panic("Delete left the wrong chips") }

  timed("Ctrl-click half and delete", () => {
    for at in 1..count by 2 { full.toggle(at, any_entry) }
    full.press(:delete, any_entry) and full.size() == count / 2
  })

  timed("Shift-click and Shift+Left over every chip", () => {
    full.move_to_gap(0, any_entry)
    for at in 0..full.size() { full.select_to(at, any_entry) }
    while full.caret().gap > 0 { _ = full.press_with_shift(:left) }
    full.press_with_shift(:end) and full.press(:delete, any_entry) and full.size() == 0
  })

  timed("hold Backspace", () => {
    field.move_to_gap(field.size(), any_entry)
    while field.press(:backspace, any_entry) {}
    field.size() == 0
  })
}
