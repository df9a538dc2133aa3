# Reviews

## 2027-01-07, at a9c00c2
There are two bugs in the demo, and one small one in the package. None is in dropping the prefix.

### What was tried
- 200,000 random texts, pasted and typed with eight prefixes, against a separate reading of the
  ticket's rules. All agreed.
- A million random calls with no prefix, against the package before the ticket. All agreed. A million
  more with prefixes, flags, joined emoji, Indic and Korean letters and odd separators didn't panic.
- 200,000 entries, and single entries of 200,000 or more accents, flags, quotes or spaces. Each was
  pasted, corrected and copied in under 1.5 s.
- By hand: the prefix with quotes, saved entries, corrections, stray quotes and the limit.
- Two apps that add the package, before and after the ticket, and the built demo in an 80×24 terminal.

### Bugs, worst first
1. **The demo hides the caret, the draft and the armed chip after a long paste.**
   - Input: at 80×24, paste `user0@example.org, user1@example.org, …` up to `user29`. Type
     `zed@x.org`, or else press Backspace twice.
   - Right: the box shows what I type, and which chip is armed before it's deleted. SPEC.md has excess
     entries "stay visible for correction", and arming is the only warning before a deletion.
   - Seen: the list of problems fills the screen, and the box shrinks to one line with the first three
     chips and `…`. It doesn't follow the caret, so typing, arming and reopening change nothing on the
     screen, and the two Backspaces delete `user29` unseen. The caret is lost from 18 addresses on.
2. **The demo drops a recipient with no address as a duplicate of someone else.**
   - Input: paste `Jo <>; Al <>; bo@x.org`. `Bo <unknown>; Cy <unknown>` does the same.
   - Right: `Jo <>` and `Al <>` are both chips that need an @. They're different people, and SPEC.md
     says that invalid entries stay visible for correction.
   - Seen: the chips are `Jo <>` and `bo@x.org`, with "Jo <> is already there". Al is nowhere.
3. **Backspace doesn't end the correction of an erased chip if that chip was first.**
   - Input: with a limit of 2, paste `a, b, c`, reopen `a` and press Backspace twice.
   - Right: NOTES.md says that the correction ends "and the chip is then gone". So `reopened()` is
     none, and `c` is accepted. That's what happens if `b` is reopened instead.
   - Seen: `reopened()` is still `a`, however often Backspace is pressed, and Escape brings it back.
     Only `b` and `c` show, but `c` is "over the limit of 2".

### For the owner to decide
Each of these was seen, and may be deliberate. The prefix is `#` unless it's the demo.

- **Should a saved `#rust` reopen in quotes?** It reopens as `"#rust"`, with the caret inside, so a
  comma no longer ends it. Paste `, go, c` there and submit: the app gets the one entry
  `#rust, go, c`, where with no prefix it gets three. Home, Delete and Enter, to take off the `#`,
  give `rust"`. And retyping it as `#go` keeps the prefix, though the ticket drops it from a corrected
  chip. These are the very chips that people saved before the ticket.
- **Should a saved `#rust` be a duplicate of a typed one?** Typing `#rust` beside it adds `rust`, so I
  end up with both. That follows from the ticket's rules, but it's the ticket's complaint too.
- **Should a quote open just after the prefix?** `#"a, b"` gives `"a` and `b"`. Neither is marked, and
  `submit` returns both. So does reopening the chip `a, b`, pressing Home and typing `#`.
- **Should an invisible mark keep the prefix?** Paste U+FEFF and then `mailto:di@x.org, di@x.org`, as
  from the top of a file. The demo sends both `mailto:di@x.org` and `di@x.org`.
- **Should the demo refuse what's left of a link?** It sends `mailto:di@x.org?subject=Hi` as
  `di@x.org?subject=Hi`, and `Di <mailto:di@x.org>` as it is. Neither is a duplicate of `di@x.org`.
- **Should the prefix be dropped from inside a character?** The keycap emoji for # becomes a chip of
  just its two marks, U+FE0F and U+20E3.
- **May an older app stop compiling?** One with `Options { separators, limit, key_of } = options`
  passed before the ticket, and now fails with `fields-left`. NOTES.md asks this too.
- **Should Delete end a correction?** Paste `a, b, c`, reopen `b`, and press Home and Delete twice. `c`
  is armed, and Escape no longer gives `b` back. NOTES.md only says that of Backspace.
- **Should a space at the start of a draft be kept?** Type `Lee`, press Home, type a space, press Home
  and type `Ann`. The draft is `AnnLee`.
- **Are the older gaps in README.md still acceptable?** They act as it says, and two can cost an entry
  with no warning. `"bolt, 5" nail` is submitted as one. And if I type `x ` and paste `"bo, cy, di`, a
  suggestion replaces all of it.
