// Submitting returns every entry or the first problem. It goes by the check that it's given, and
// not by the ones that came before.
import tagfield { Field, Options, Problem, Unresolved }
import ./helpers { no_digits, pasted, picture }

fn any_entry(_entry: Str) -> Text? { none }

fn digit(entry: Str) -> Text? { no_digits(entry).map(_ => "digit") }

fn problems(field: Field) -> List<Problem?> { field.chips().map(chip => chip.problem) }

test "submitting includes the draft" {
  var field = pasted("ann")
  field.type_text("bo", no_digits)
  expect field.submit(no_digits) == ["ann", "bo"]
  expect picture(field) == "[ann][bo]|"
}

test "submitting fails at the first problem, and keeps every chip" {
  var field = pasted("ann, bo, r2", Options { limit: 1 })
  expect field.submit(no_digits) fails Unresolved { at: 1, entry: "bo", problem: :over_limit(1) }
  expect picture(field) == "[ann][bo]![r2]!|"
}

expect "{Unresolved { at: 0, entry: "r2", problem: :invalid("has a digit") }}" == "r2: has a digit"

test "a chip that the check now refuses is marked, and gives up its share of the limit" {
  var field = Field.new(Options { limit: 2 })
  field.paste("a1, b, c", any_entry)
  expect problems(field) == [none, none, :over_limit(2)]
  expect field.submit(digit) fails Unresolved { at: 0, entry: "a1", problem: :invalid("digit") }
  expect problems(field) == [:invalid("digit"), none, none]
  _ = field.remove(0)
  expect field.submit(digit) == ["b", "c"]
}

test "a chip that the check now accepts loses its mark, but an open quote isn't asked about" {
  var field = pasted(`a1, b, "c`), seen = List<Text>()
  expect field.submit(entry => {
    seen.push(entry)
    none
  }) fails Unresolved { at: 2, entry: `"c`, problem: :open_quote }

  expect seen == ["a1", "b"] and problems(field) == [none, none, :open_quote]
  _ = field.remove(2)
  expect field.submit(any_entry) == ["a1", "b"]
}

test "a chip that's now accepted takes a share of the limit" {
  var field = pasted("a1, b", Options { limit: 1 })
  expect field.submit(any_entry) fails Unresolved { at: 1, entry: "b", problem: :over_limit(1) }
  expect picture(field) == "[a1][b]!|"
}

test "every refused chip shows the new reason, and not just the first" {
  var field = pasted("a1, b2")
  expect field.submit(digit) fails Unresolved { at: 0, entry: "a1", problem: :invalid("digit") }
  expect problems(field) == [:invalid("digit"), :invalid("digit")]
}

test "submitting asks about each entry once, even one that's being corrected" {
  var field = pasted("a, b, c"), seen = List<Text>()
  field.reopen(1, no_digits)
  entries = field.submit(entry => {
    seen.push(entry)
    none
  })

  expect entries == ["a", "b", "c"] and seen.sorted() == entries
}

test "no other call checks chips again" {
  var field = Field.new()
  field.paste("a1", any_entry)
  field.paste("b", digit)
  field.complete("c", digit)
  field.finish(digit)
  expect picture(field) == "[a1][b][c]|"
}
