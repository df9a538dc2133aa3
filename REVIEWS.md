# Reviews

## 2027-01-07, at a9c00c2
There are two bugs in the demo, and one small one in the package. None is in dropping the prefix.

### What was tried
- 200,000 random texts, pasted and typed with eight prefixes, against a separate reading of the
  ticket's rules. All agreed.
- A million random calls with no prefix, against the package before the ticket. All agreed. A million
  more with prefixes, flags, joined emoji, Indic and Korean letters and odd separators didn't panic.
- 200,000 entries, and single entries of 200,000 or more accents, flags, quotes or spaces. Each was
  pasted, corrected and copied in under 1.5 s.
- By hand: the prefix with quotes, saved entries, corrections, stray quotes and the limit.
- Two apps that add the package, before and after the ticket, and the built demo in an 80×24 terminal.

### Bugs, worst first
1. **The demo hides the caret, the draft and the armed chip after a long paste.**
   - Input: at 80×24, paste `user0@example.org, user1@example.org, …` up to `user29`. Type
     `zed@x.org`, or else press Backspace twice.
   - Right: the box shows what I type, and which chip is armed before it's deleted. SPEC.md has excess
     entries "stay visible for correction", and arming is the only warning before a deletion.
   - Seen: the list of problems fills the screen, and the box shrinks to one line with the first three
     chips and `…`. It doesn't follow the caret, so typing, arming and reopening change nothing on the
     screen, and the two Backspaces delete `user29` unseen. The caret is lost from 18 addresses on.
2. **The demo drops a recipient with no address as a duplicate of someone else.**
   - Input: paste `Jo <>; Al <>; bo@x.org`. `Bo <unknown>; Cy <unknown>` does the same.
   - Right: `Jo <>` and `Al <>` are both chips that need an @. They're different people, and SPEC.md
     says that invalid entries stay visible for correction.
   - Seen: the chips are `Jo <>` and `bo@x.org`, with "Jo <> is already there". Al is nowhere.
3. **Backspace doesn't end the correction of an erased chip if that chip was first.**
   - Input: with a limit of 2, paste `a, b, c`, reopen `a` and press Backspace twice.
   - Right: NOTES.md says that the correction ends "and the chip is then gone". So `reopened()` is
     none, and `c` is accepted. That's what happens if `b` is reopened instead.
   - Seen: `reopened()` is still `a`, however often Backspace is pressed, and Escape brings it back.
     Only `b` and `c` show, but `c` is "over the limit of 2".

### For the owner to decide
Each of these was seen, and may be deliberate. The prefix is `#` unless it's the demo.

- **Should a saved `#rust` reopen in quotes?** It reopens as `"#rust"`, with the caret inside, so a
  comma no longer ends it. Paste `, go, c` there and submit: the app gets the one entry
  `#rust, go, c`, where with no prefix it gets three. Home, Delete and Enter, to take off the `#`,
  give `rust"`. And retyping it as `#go` keeps the prefix, though the ticket drops it from a corrected
  chip. These are the very chips that people saved before the ticket.
- **Should a saved `#rust` be a duplicate of a typed one?** Typing `#rust` beside it adds `rust`, so I
  end up with both. That follows from the ticket's rules, but it's the ticket's complaint too.
- **Should a quote open just after the prefix?** `#"a, b"` gives `"a` and `b"`. Neither is marked, and
  `submit` returns both. So does reopening the chip `a, b`, pressing Home and typing `#`.
- **Should an invisible mark keep the prefix?** Paste U+FEFF and then `mailto:di@x.org, di@x.org`, as
  from the top of a file. The demo sends both `mailto:di@x.org` and `di@x.org`.
- **Should the demo refuse what's left of a link?** It sends `mailto:di@x.org?subject=Hi` as
  `di@x.org?subject=Hi`, and `Di <mailto:di@x.org>` as it is. Neither is a duplicate of `di@x.org`.
- **Should the prefix be dropped from inside a character?** The keycap emoji for # becomes a chip of
  just its two marks, U+FE0F and U+20E3.
- **May an older app stop compiling?** One with `Options { separators, limit, key_of } = options`
  passed before the ticket, and now fails with `fields-left`. NOTES.md asks this too.
- **Should Delete end a correction?** Paste `a, b, c`, reopen `b`, and press Home and Delete twice. `c`
  is armed, and Escape no longer gives `b` back. NOTES.md only says that of Backspace.
- **Should a space at the start of a draft be kept?** Type `Lee`, press Home, type a space, press Home
  and type `Ann`. The draft is `AnnLee`.
- **Are the older gaps in README.md still acceptable?** They act as it says, and two can cost an entry
  with no warning. `"bolt, 5" nail` is submitted as one. And if I type `x ` and paste `"bo, cy, di`, a
  suggestion replaces all of it.

## 2027-01-07, a second review, at 1052d0c
There's one more small bug in the package, and one more in the demo. The code hasn't changed since
the review above, so its three bugs still stand.

### What was tried
- A million random keys, Shift keys, clicks, cuts, pastes and suggestions, against a separate reading
  of the ticket on selecting and of NOTES.md. All agreed. These had no quotes.
- 129,000 lists with a quote added or dropped, in 14 ways of writing a recipient, most of which the
  tests don't use. No address vanished.
- By hand: typing, pasting and picking suggestions while correcting a chip with quotes, cells from a
  spreadsheet, a space or nothing as the separator, a limit of 0, and letters with unusual cases.
- A web page that adds the package. It was proved, and ran correctly in a test's tab.
- The built demo under tmux, with long entries, control characters, a resize and pastes that arrive as
  keys. Pasting 200,000 addresses took about a second. As keys, 1,000 took 15 s.

### Bugs, worst first
1. **Pasting a fragment finishes the draft once a stray quote has been deleted, and cuts an entry in
   two.**
   - Input: paste `"bo, cy, di`. Reopen the chip and press Home and Delete, as README.md advises.
     Press End, paste `@x`, type `.org` and submit, with a check that accepts everything.
   - Right: `bo`, `cy` and `di@x.org`. README.md says that a paste doesn't finish its last entry if
     "it ends no entry and continues a draft", and `@x` has no separator. That's what happens if the
     draft is just `di`.
   - Seen: the paste makes a chip of `di@x`, and `submit` returns `bo`, `cy`, `di@x` and `.org`. It
     happens in the middle too: pasting `my` after `cy@` in `bo@x.org, cy@.org, di@x.org` finishes all
     three, and what I type next starts a new entry at the end.
2. **The demo never shows why a long entry is invalid.**
   - Input: at 80×24, paste this and press Enter:
     `"Ann Lee <ann@example.org>, Bo Chan <bo@example.org>, Cy Diaz <cy@example.org>, di@example.org`
   - Right: it says "a quote isn't closed", as it does for a shorter list. SPEC.md gives the reason
     that any entry is invalid, and the chips that a stray quote makes are the long ones.
   - Seen: the chip's text fills the problem's line and the "Not sent" line, and each ends in `…`. The
     reason is nowhere, though 16 rows are empty. A spreadsheet's row of four recipients does the same.

### For the owner to decide
Each of these was seen, and may be deliberate.

- **Should the demo cut when it can't tell that the text was copied?** README.md names this gap, and
  tmux falls into it as it's installed. Ctrl-A and Ctrl-X empty the box and say "Copied", but nothing
  is on the clipboard. The text that's shown is cut to one line, and goes at the next key.
- **Should a line break that arrives as Enter send the demo's form?** If the terminal doesn't mark
  pastes, as with tmux's plain `paste-buffer`, then `a@x.org,`, a line break and `b@x.org` sends just
  `a@x.org` and exits with 0. A blank line between addresses does the same.
- **Should a stray quote be noticed when the quotes don't pair up?** `"a@x, Al ("B") <b@x>` has three,
  and is one chip with no problem. So is `"a@x, " Al" <b@x>`. README.md only warns of a quote that
  "pairs up neatly".
- **Should quotes that do pair up be called open?** `"Doe, Jo "<jo@x.org>` is a valid address, but it's
  marked "a quote isn't closed" and can't be submitted. So is `"Doe, Jo "JJ" Doe" <jo@x>`.
- **Should retyping a quoted chip leave its closing quote?** Paste `"a, b"`, reopen it, hold Backspace,
  type `c` and submit. The app gets `c"`, with no problem.
- **Are `Maße` and `Masse` duplicates?** They're different words, but the default rule keeps only the
  first. The demo sends just one of `maße@x.de` and `masse@x.de`, and says that it's already there.
- **Should an invisible mark alone be an entry?** U+FEFF and then a line break, as at the top of a
  file, make a chip with nothing to see. It has no problem unless the app's check refuses it.
- **Is the demo's check strict in the right places?** It sends all of `<jo@x.org`, `jo@x.org>`,
  `Jo<jo@x.org` and `jo@x.org` together. But it refuses `'al@x.org' <al@x.org>` and
  `Jo@X.org <jo@x.org>` for "more than one @", and then drops a valid `jo@x.org` as a duplicate of the
  latter.
