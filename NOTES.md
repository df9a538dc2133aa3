# Notes

## Open questions about the spec
- **Which entries are the excess ones?** Those past the limit in reading order, counting only valid
  chips. So an entry added at the front of a full field pushes the last chip over the limit, where
  it stays visible. The other reading, that the newest is the excess one, would let a copied field
  accept different chips than the original did.
- **Can an invalid entry be a duplicate, or have one?** Yes, and the first spelling stays. So a valid
  `rust` adds nothing beside an invalid `Rust`, and if `key_of` keeps only digits, `ann, bo` leaves
  one chip. Comparing invalid entries word for word would show both, but a copy could then lose one
  if the check changed its mind.
- **Is a copy meant for any field?** It's meant for one with the same separators. Any character may
  be a separator, so suiting every field would mean quoting every entry.
- **What does Escape do if the app has added a duplicate of the reopened chip?** The added chip stays
  and is pointed to, so I may have another spelling than I had, against rule 6. Putting mine back in
  its place would keep rules 2 and 6, but a key would delete a chip that wasn't armed, against rule 4.
- **How long can Escape undo a correction?** Until any of it is finished. Typing `bo,` before the
  text ends it. So does erasing the text and then pressing Backspace once more, or pasting nothing,
  and then the chip is gone. It could last until Enter or the loss of focus.
- **Should a copy have the chip that's being corrected?** It doesn't, so `copy_all()` is one entry
  short during a correction. It could have the original, or the draft.
- **Is it right that an entry like `"a, b` can never be accepted?** It can't be told from a list with
  a stray quote once it's copied, so it's always marked, even as a saved entry. Accepting it would
  let a copy pass several entries off as one.
- **Should other quoting protect a separator?** It doesn't, so `label:"a, b"`, `Jo <"doe,jo"@x.org>`,
  `“a, b”` and `"a \"b, c\" d"` are each cut in two. A quote could also open after punctuation.

## Rules that must always hold
1. Nothing that I paste vanishes. Each entry becomes a chip, even if it's invalid or over the limit,
   or else points to the chip that already has it. That includes entries that a stray quote swallowed.
2. A duplicate adds nothing, so I never have the same entry twice.
3. If I copy my chips and paste them into an empty field, I get the same entries in the same order.
4. A key never deletes a chip that wasn't armed first.
5. The app is never handed an entry that the check it submits with refuses, whatever checks came
   before, or more entries than its limit.
6. If I reopen a chip and change nothing, or press Escape, I have the chip that I had.
7. Picking a suggestion loses no entry but the one that it replaces.

## Other rules that a user would notice
- A chip with a problem of its own uses none of the limit, and an excess chip is accepted as soon as
  there's room for it.
- A reopened chip keeps its share of the limit, and isn't among the chips. So nothing is pointed to
  if I reopen a chip while the draft is a duplicate of it.
- Erasing a reopened chip's text and then finishing it, or moving on, removes the chip.
- An entry that needs quotes reopens with them, and the caret starts before the closing one.
- A chip that's corrected into a duplicate goes away, and points to the other chip.
- For a suggestion, the draft is cut where Enter would cut it. A caret just before a separator is in
  the entry before it, and one just after is in the next. If that's blank, nothing is replaced. The
  other entries keep their order on either side of the suggestion, and the caret ends after them all.
- The pointer to a duplicate lasts until the next input, other than a space typed with no draft.
- A key that's left to the app still disarms a chip and ends the pointers, as Right does at the end
  of the row.
- Typing can leave the caret inside a character, as half a flag does before a flag. Right and Delete
  then go as far as that character's end.
- An entry is checked when it's finished, and again at each `submit`, which counts the limit afresh.
  An entry with an open quote isn't checked, and keeps that problem.
- A chip with an open quote is copied in quotes of its own, so it pastes back as the same text. If it
  has no separator, and so hides no entries, it's then checked like any other entry.
- Each of Unicode's line breaks ends an entry, such as U+2028 or a vertical tab. A tab doesn't, unless
  it's a separator.
- Only `"` is a quote. Curly quotes, apostrophes and backslashes are ordinary characters.
- An invisible mark is only ignored when entries are compared. Elsewhere it's part of a word, so it
  isn't trimmed, and a quote just after one doesn't open.
- Quotes keep the spaces and line breaks inside them, so a chip may hold those. Drawing control
  characters safely is the app's job.
- A copy joins entries with the first separator and a space, or with line breaks if there's none.
