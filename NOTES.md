# Notes

## Open questions
- Should a paste whose only separators are between quotes continue the draft, as a fragment does?
  The ticket only names text with no separator at all. So `"Doe, Jo"` still finishes a draft like
  `bo, cy, `, though it continues one with no other entry before the caret.

## Rules that must always hold
1. Nothing that I paste vanishes. Each entry becomes a chip, even if it's invalid or over the limit,
   or else points to the chip that already has it. That includes entries that a stray quote swallowed.
2. A duplicate adds nothing, so I never have the same entry twice.
3. If I copy my chips and paste them into an empty field, I get the same entries in the same order.
4. A key never deletes a chip that wasn't armed first. Each selected chip is armed.
5. The app is never handed an entry that the check it submits with refuses, whatever checks came
   before, or more entries than its limit.
6. Escape gives a reopened chip back while it's still being corrected. Finishing it unchanged gives
   the same entry, checked again. If the app has added a duplicate meanwhile, either one points to
   that chip instead.
7. Picking a suggestion loses no entry but the one that it replaces.
8. A cut removes exactly the chips that I see selected, and pasting its text into an empty field
   gives those entries in order.
9. Selecting never removes, changes or reorders a chip.
10. The check and the rule for duplicates judge an entry as its chip shows it.
11. A field with no prefix drops none, and quotes nothing because of one.
12. Pasting text with no separator or line break into a draft gives what typing it gives.
13. When Backspace or Delete arms a chip in the demo, I can see it.

## Other rules that a user would notice
- The excess entries are the valid ones past the limit in reading order. So an entry that's added at
  the front of a full field pushes the last chip over the limit.
- An invalid entry can be a duplicate, or have one, and the first spelling stays. So a valid `rust`
  adds nothing beside an invalid `Rust`.
- A chip with a problem of its own uses none of the limit, and an excess chip is accepted as soon as
  there's room for it.
- A reopened chip keeps its share of the limit, and isn't among the chips. So nothing is pointed to
  if I reopen a chip while the draft is a duplicate of it.
- A correction ends when any of it is finished, as when I type `bo,` before the text. Once I've
  erased its text, Backspace or Delete ends it only if that key arms a chip, and an empty paste always
  does. The chip is then gone.
- Erasing a reopened chip's text and then finishing it, or moving on, removes the chip. A click,
  select all and select problems each finish it.
- An entry that needs quotes reopens with them, and the caret starts before the closing one.
- A correction still counts as quoted from end to end if it has spaces around its quotes. Erasing
  the opening one takes just the two quotes, so a doubled quote stays doubled, and an accent on the
  opening one stays. Erasing the closing one leaves the opening one.
- A correction that's been erased has no draft, so whatever is pasted there is finished at once.
- A chip that's corrected into a duplicate goes away, and points to the other chip.
- For a suggestion, the draft is cut where Enter would cut it. A caret just before a separator is in
  the entry before it, and one just after is in the next. If that's blank, nothing is replaced. The
  other entries keep their order on either side of the suggestion, and the caret ends after them all.
- The pointer to a duplicate lasts until the next input, other than a space typed with no draft, a
  copy, or a cut with no selection. So a Shift key ends it even with nowhere to go, and so does Enter
  with several chips selected.
- A key that's left to the app still ends the selection and the pointers, as Right does at the end of
  the row.
- A Shift key counts as the first move from an armed chip even if no chip is beyond it. So if I arm
  the last chip, Shift+Right keeps it selected, and Shift+Left then unselects it.
- Shift-clicking the armed chip puts the anchor before it and the caret after it, even if it was
  Delete that armed it.
- If a Shift-click finishes a draft, the anchor is after the draft's chips.
- A Shift key with nowhere to go doesn't start a new selection after a Ctrl-click or select problems.
- If no chip shows a problem, select problems ends the selection and leaves the caret.
- Typing can leave the caret inside a character, as half a flag does before a flag. Right and Delete
  then go as far as that character's end.
- An entry is checked when it's finished, and again at each `submit`, which counts the limit afresh.
  An entry with an open quote isn't checked, and keeps that problem.
- A chip with an open quote is copied in quotes of its own, so it pastes back as the same text. If it
  has no separator, and so hides no entries, it's then checked like any other entry.
- An entry like `"a, b` can never be accepted, even as a saved entry. With a space at either end,
  which only the app or quotes can keep there, it's checked like any other.
- Each of Unicode's line breaks ends an entry, such as U+2028 or a vertical tab. A tab doesn't, unless
  it's a separator.
- Only `"` is a quote. Curly quotes, apostrophes and backslashes are ordinary characters. So
  `“a, b”` and `"a \"b, c\" d"` are each cut in two. So are `label:"a, b"` and `Jo <"doe,jo"@x.org>`,
  since a quote doesn't open after punctuation.
- An invisible mark counts as a space in all of these rules. So typing one with no draft leaves the
  pointer to a duplicate, and a chip that has one at either end is copied and reopened in quotes.
- Quotes keep the spaces and line breaks inside them, so a chip may hold those. Drawing control
  characters safely is the app's job.
- A copy joins entries with the first separator and a space, or with line breaks if there's none. It's
  meant for a field with the same separators and prefix.
- A copy leaves out the chip that's being corrected.
- A chip that starts with the prefix, such as a saved `#a`, is copied and reopened in quotes if it
  would lose the prefix without them. Rules 3, 6 and 8 need that. So it keeps the prefix when it's
  corrected, unless I delete the quotes.
- A quote just after the prefix doesn't open, as after any punctuation. So `#"a` gives `"a` with no
  problem, and `#"a, b"` is cut in two.
- A line break counts as a separator in a prefix, which then never matches. Nor does a prefix that
  starts with a space, since no entry does outside quotes.
- The demo's box grows until the list has one row left, and then scrolls with the caret. Its title
  says which rows it shows. Of an armed chip that's larger than the box, the end by the caret shows.
- The demo's list keeps the row's order, and counts the duplicates that it leaves out apart from the
  problems.
- The demo compares an entry that it refuses by its whole text, and that includes one with an open
  quote. A name with an open quote is no name, so a copy of `"Jo <jo@x.org>` is refused too. An entry
  that's only over the limit is compared by its address.
