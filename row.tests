fn tag(text: Str, flaw: Problem? = none) -> Tag {
  Tag { text, key: :keyed(text.lower_ascii()), flaw }
}

test "new tags go in at the position, and a duplicate keeps its first spelling and place" {
  var row = Row.new()
  expect row.insert(0, [tag("a"), tag("z")]).is_empty()
  expect row.insert(1, [tag("b"), tag("Z"), tag("c"), tag("B")])
    == Set.of([tag("z").key, tag("b").key])
  expect row.tags == [tag("a"), tag("b"), tag("c"), tag("z")]
}

test "a removed tag can be added again" {
  var row = Row.new()
  _ = row.insert(0, [tag("a"), tag("b")])
  expect row.remove(0) == tag("a")
  expect row.insert(1, [tag("A")]).is_empty()
  expect row.tags == [tag("b"), tag("A")]
}

test "a flawed tag shows its flaw, and uses none of the limit" {
  tags = [tag("a", :open_quote), tag("b"), tag("c"), tag("d", :invalid("no"))]
  expect problems(tags, none) == [:open_quote, none, none, :invalid("no")]
  expect problems(tags, 2) == [:open_quote, none, none, :invalid("no")]
  expect problems(tags, 1) == [:open_quote, none, :over_limit(1), :invalid("no")]
  expect problems(tags, 0) == [:open_quote, :over_limit(0), :over_limit(0), :invalid("no")]
}

expect "{Problem.invalid("needs an @")}" == "needs an @"
expect "{Problem.open_quote}" == "a quote isn't closed"
expect "{Problem.over_limit(3)}" == "over the limit of 3"
