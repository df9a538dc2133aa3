# Notes

## Rules that must always hold
1. Nothing that I paste vanishes. Each entry becomes a chip, even if it's invalid or over the limit,
   or else points to the chip that already has it. That includes entries that a stray quote swallowed.
2. A duplicate adds nothing, so I never have the same entry twice.
3. If I copy or cut chips and paste them into an empty field, I get the same entries in the same
   order. A cut removes exactly the chips that I see selected.
4. A key never deletes a chip that wasn't armed first. Each selected chip is armed.
5. The app is never handed an entry that the check it submits with refuses, whatever checks came
   before, or more entries than its limit.
6. Escape gives a reopened chip back while it's still being corrected. Finishing it unchanged gives
   the same entry, checked again. If the app has added a duplicate meanwhile, either one points to
   that chip instead.
7. Picking a suggestion loses no entry but the one that it replaces.
8. Selecting never removes, changes or reorders a chip.
9. The check and the rule for duplicates judge an entry as its chip shows it.
10. Pasting text with no separator or line break into a draft gives what typing it gives.
11. When Backspace or Delete arms a chip in the demo, I can see it.

## Other rules that a user would notice

### The limit and duplicates
- The excess entries are the valid ones past the limit in reading order, so a chip with a problem of
  its own uses none of it. An entry that's added at the front of a full field pushes the last chip
  over the limit, and an excess chip is accepted as soon as there's room for it.
- An invalid entry can be a duplicate, or have one. So a valid `rust` adds nothing beside an invalid
  `Rust`.
- The pointer to a duplicate ends at the next input, even one that does nothing else or is left to
  the app: Right at the end of the row, a Shift key with nowhere to go, or Enter with several chips
  selected. It only outlasts a copy, a cut with no selection, and a space or an invisible mark that's
  typed with no draft.

### Corrections
- A reopened chip keeps its share of the limit, but a copy leaves it out.
- An entry that needs quotes reopens with them, and the caret starts before the closing one.
- A correction still counts as quoted from end to end if it has spaces around its quotes. Erasing
  the opening one takes just the two quotes, so a doubled quote stays doubled, and an accent on the
  opening one stays. Erasing the closing one leaves the opening one.
- A correction ends when any of it is finished, as when I type `bo,` before the text. If it has
  become a duplicate, it goes away and points to the other chip.
- A correction that I've erased has no draft, but goes on until I finish it or move on, and the chip
  is then gone. A click, select all, select problems and any paste, even an empty one, each finish it
  at once. Backspace or Delete ends it only if that key arms a chip.

### The caret, selecting and suggestions
- Typing can leave the caret inside a character, as half a flag does before a flag. Right and Delete
  then go as far as that character's end.
- A Shift key counts as the first move from an armed chip even if no chip is beyond it. So if I arm
  the last chip, Shift+Right keeps it selected, and Shift+Left then unselects it. After a Ctrl-click
  or select problems, one with nowhere to go doesn't start a new selection.
- Shift-clicking the armed chip puts the anchor before it and the caret after it, even if it was
  Delete that armed it. If a Shift-click finishes a draft, the anchor is after the draft's chips.
- If no chip shows a problem, select problems ends the selection and leaves the caret.
- For a suggestion, the draft is cut where Enter would cut it. A caret just before a separator is in
  the entry before it, and one just after is in the next. The other entries keep their order on
  either side of the suggestion, and the caret ends after them all.

### Separators, quotes and the prefix
- Each of Unicode's line breaks ends an entry, such as U+2028 or a vertical tab. A tab doesn't, unless
  it's a separator.
- Only `"` is a quote, and it doesn't open after punctuation or just after the prefix. Curly quotes,
  apostrophes and backslashes are ordinary characters. So `“a, b”`, `"a \"b, c\" d"`, `label:"a, b"`,
  `Jo <"doe,jo"@x.org>` and `#"a, b"` are each cut in two, and `#"a` gives `"a` with no problem.
- Quotes keep the spaces and line breaks inside them, so a chip may hold those. Drawing control
  characters safely is the app's job.
- An entry with an open quote isn't checked, even by `submit`. It's copied in quotes of its own, so
  it pastes back as the same text. If it has no separator, it's then checked like any other entry.
- A saved `"a, b` hides entries, but with a space or an invisible mark at either end it's checked
  like any other entry. A chip that has one at either end is copied and reopened in quotes.
- A copy joins entries with the first separator and a space, or with line breaks if there's none.
- A chip that starts with the prefix is only copied and reopened in quotes if it would lose the prefix
  without them. It then keeps the prefix when it's corrected, unless I delete the quotes.
- A prefix with a line break never matches. Nor does one that starts with a space, since no entry does
  outside quotes.

### The demo
- Its box grows until the list has one row left, and then scrolls with the caret. The title says which
  rows it shows. Of an armed chip that's larger than the box, the end by the caret shows.
- Its list keeps the row's order, and counts the duplicates that it leaves out apart from the problems.
- It compares an entry that it refuses by its whole text, and any other by its address, even one
  that's over the limit. A name with an open quote is no name, so a copy of `"Jo <jo@x.org>` is
  refused too.
