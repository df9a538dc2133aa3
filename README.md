# tagfield
A Stet package for recipient boxes and tag editors. It turns typing and pasting into a row of
removable chips. It holds the state and draws nothing, so it suits a terminal, a page or a test.

Add it to a project with `stet add PATH_TO_THIS_FOLDER ui/tagfield`, and then:

```stet
import ui/tagfield { Field, Options }

// Returns the reason that an entry is invalid, or none.
fn check(entry: Str) -> Text? {
  if entry.has('@') { none } else { "needs an @" }
}

fn main() {
  var field = Field.new(Options { separators: ",;", limit: 5 })
  field.paste(`"Doe, Jo" <jo@x.org>; al@x.org, AL@x.org, bo`, check)
  for chip in field.chips() {
    if chip.is_repeated { Console.print("{chip.text} is already there") }
    if chip.problem is some(problem) { Console.print("{chip.text} {problem}") }
  }

  _ = field.press(:backspace, check)  // This arms the last chip,
  _ = field.press(:enter, check)  // and this reopens it.
  field.type_text("@x.org", check)
  Console.print(field.submit(check).join(" / "))
}
```
```text
al@x.org is already there
bo needs an @
"Doe, Jo" <jo@x.org> / al@x.org / bo@x.org
```

demo/main.stet is a recipient box that you can type in. To try it in a terminal, run
`stet build demo/main.stet -o tmp/demo && tmp/demo`. It drops `mailto:`. Its copy and cut need a
terminal that lets programs set the clipboard. At 80×24 or larger, it always shows the caret, and
its list of problems gives way to the box.

## Calls
| Call | What it does |
|-|-|
| `Field.new(Options { separators, limit, key_of, prefix })` | The defaults are a comma, no limit, the rule for [duplicates](#duplicates) below, and no [prefix](#a-prefix). It fails if `"` is a separator. |
| `press(key, check)` | Handles a key. It returns false if the key is left to the app, as Enter is with no draft. |
| `type_text(text, check)`, `paste(text, check)` | Put text at the caret. In a draft, pasting text with no separator or line break, even between quotes, is the same as typing it. Any other paste, even an empty one, also finishes the draft, unless it continues one and no entry ends before the caret. |
| `finish(check)` | Turns the draft into chips, as when the field loses the focus. |
| `submit(check)` | Checks every chip again, finishes the draft and returns the entries. It fails with `Unresolved` if any chip has a problem, and the new marks stay either way. No other call checks chips again. |
| `add(entries, check)` | Adds saved entries, without splitting or trimming them. |
| `complete(entry, check)` | Finishes the draft with a suggestion in place of the entry that the caret is in. The suggestion isn't split or trimmed, and an empty one just takes that entry out. |
| `arm(at, check)`, `reopen(at, check)`, `remove(at)`, `move_to_gap(gap, check)`, `move_in_draft(offset)` | For the mouse. A position counts the chips that are showing, and one that's out of range panics. |
| `press_with_shift(move)`, `select_to(at, check)`, `toggle(at, check)`, `select_all(check)`, `select_problems(check)` | [Select chips](#selecting). The first returns false if the key is left to the app. |
| `copy_all()`, `copy_range(start, end)`, `copy_selection()` | Return chips as text for the clipboard, in the row's order, quoted where that's needed. |
| `cut_selection()` | Returns what `copy_selection()` would, and removes those chips as Delete does. With no selection, both return empty text and change nothing. |
| `chips()`, `size()` | Each chip has `text`, `problem`, `is_armed` and `is_repeated`. Each selected chip is armed. A problem is `invalid(reason)`, `open_quote` or `over_limit(limit)`, and can be printed. |
| `draft()`, `caret()`, `reopened()` | Draw the draft after `caret().gap` chips, with the caret `caret().offset` bytes into it. `reopened()` is the entry that it's correcting, if any. |

## Keys
| Key | In a draft | With no draft | With a selection |
|-|-|-|-|
| `char(c)` | Types it. A separator makes a chip of the text before the caret. | Starts a draft | Ends it, and types |
| `enter` | Finishes the draft | | Reopens one chip in its place. Several stay selected, and the key isn't left to the app. |
| `backspace`, `delete` | Deletes a character. In a correction that's quoted from end to end, the closing quote goes with the opening one. | Arms the chip before, or after | Deletes its chips, and leaves the caret where the first was |
| `left`, `right` | Moves. At the draft's edge, finishes it and passes the next chip, if there is one. | Passes a chip | Ends it, and moves |
| `home`, `end` | Goes to the draft's edge, and from there to the field's | Goes to the field's edge | Ends it, and moves |
| `escape` | Puts back a reopened chip | | Ends it |

## Selecting
Selected chips show as armed, and a chip that Backspace, Delete or `arm` armed is a selection of
one.

| Input | Call | What it does |
|-|-|-|
| Shift+Left, Right, Home or End | `press_with_shift(:left)`, and so on | Moves the caret past one chip, or to the field's edge. |
| Shift-click | `select_to(at, check)` | Moves the caret just far enough from the anchor to include that chip. |
| Select all | `select_all(check)` | Puts the anchor at the start, and the caret at the end. |
| Ctrl-click | `toggle(at, check)` | Selects or unselects that chip, leaves the others, and puts the caret after it. |
| Select problems | `select_problems(check)` | Selects just the chips that show a problem, and puts the caret after the last of them. |

The first two are *moves*, which select the chips between the caret and the *anchor*. That's where
the caret was before the first move, so moving back shrinks the selection. From an armed chip, the
first move starts with the anchor behind that chip and the caret ahead of it. After the last two, it
starts a new selection from the caret.

A Shift key with nowhere to go keeps the selection, and is left to the app if there's none. It's
also left to the app if there's a draft, or a chip is being corrected. The other four finish the
draft first, as `arm` does. Any other input ends the selection, apart from a copy and the keys
above, so typing and pasting never replace selected chips.

## Duplicates
Entries with the same `key_of` are duplicates. The first spelling stays, and its text isn't altered.

The default ignores case, spaces at either end, how an accent was typed, and these invisible marks:
U+FEFF, U+200B, U+200E, U+200F, U+202A to U+202E, and U+2066 to U+2069. Any other invisible character
counts, including the joiners U+200C and U+200D, so two chips can still look alike.

Under `tagfield.exact`, only identical entries are duplicates. A `key_of` of your own is given each
entry with any marks that its chip has. It can call `tagfield.default_key` to build on the default,
as the demo's does.

## Quotes
A separator or a line break ends an entry, unless it's between double quotes. Spaces around an entry
are dropped, and so are empty entries.

In typed and pasted text, the [invisible marks](#duplicates) count as spaces, whatever `key_of` is.
They're dropped from either end of an entry and after a prefix, and a quote can open after one. Within
an entry, or between quotes, they stay. A mark only ends an entry if it's itself a separator.

| Text | Entries |
|-|-|
| `"a, b", "say ""hi"""` | `a, b` and `say "hi"`. An entry that's quoted from end to end loses its quotes. |
| `"Doe, Jo" <jo@x.org>` | The same text. Any other entry keeps them. |
| `5" nail, 6" nail` | `5" nail` and `6" nail`. A quote only opens at the start of a word. |
| `a, "b, c` | `a`, and `"b, c` with the problem `open_quote`. |
| `"Jo <jo@x.org>, "Al" <al@x.org>` | The same text, with that problem, since the quote that closes the first one begins a word. |

The marked chips in the last two rows *hide entries*: each has a separator, and a quote that was left
open. Such text has the problem `open_quote` even if it's copied, added or completed. Your `check` and
`key_of` never see it, and its only duplicate is the very same text. To free the entries, reopen the
chip and close or delete the quote. If a suggestion is picked while the reopened text still hides
entries, that text becomes a marked chip again, and the suggestion follows it.

## A prefix
A `prefix` such as `"#"` or `"mailto:"` is dropped from a typed or pasted entry when that's finished,
along with any spaces after it. Until then, the draft shows what was typed. Your `check` and `key_of`
are given the entry as its chip shows it. The letters A to Z match in either case, whatever `key_of`
is. A prefix that's empty, or that has a quote or a separator, never matches.

| Text, with the prefix `#` | Entries |
|-|-|
| `#rust, # web dev, ##a, c#` | `rust`, `web dev`, `#a` and `c#`. It's dropped once, and only from the start. |
| `"#a"` | `#a`. After an opening quote, it's ordinary text. |
| `# "a, b"` | `"a, b"`. Entries are cut before it's dropped, and what's left keeps its quotes. |
| `#, #b "c, #d` | `#` and `#b "c, #d`. It stays if it's the whole entry, or the entry has the problem `open_quote`. |
| `#️⃣` | The whole keycap. It stays if it ends inside a character, as Right would step over it. |

What you pass to `add` or `complete` keeps its prefix. A chip like `#a` is copied and reopened as
`"#a"`, so that it comes back the same.

## Limits
- Unusual quoting can be wrongly marked, or go unnoticed. `"Doe, Jo "<jo@x.org>` has the problem
  `open_quote` though its quotes pair up, and `"a@x, Al ("B") <b@x>` is one chip with no problem.
- The default rule for duplicates takes ß for ss, so `Maße` duplicates `Masse`.
- The demo's check is rough. It accepts `<jo@x.org`, and refuses `Jo@X.org <jo@x.org>`.
- The demo needs a terminal that marks pastes. In any other, a pasted line break arrives as Enter,
  which can send the addresses before it.

## What's proved
In these rules, an entry is what's left once any prefix is dropped, and the invisible marks count as
spaces.

- **No entry is lost.** Each finished entry becomes a chip, or points to the chip that it duplicates,
  whatever the limit is. That holds whether it's pasted, typed, added or completed, and whichever call
  finishes the draft. A paste that isn't finished stays in the draft.
- **Pasting a fragment is the same as typing it.** If there's a draft, and the text isn't empty and
  has no separator or line break, `paste` leaves the field just as `type_text` would.
- **A suggestion replaces only the entry at the caret.** Each of the draft's other entries becomes a
  chip or points to its duplicate. Nothing is replaced if the caret is in a blank entry. And if you
  reopen a chip that hid entries, the text at the caret is kept for as long as it still hides some.
- **Hidden entries stay visible.** Text that hides entries is only a duplicate of the very same text,
  and `submit` never returns it.
- **Splitting drops nothing but separators, spaces and quotes,** and keeps the rest in order. Typed
  text is split as pasted text is, and its unfinished end stays in the draft.
- **An entry loses its prefix just as described above,** and nothing else but spaces. It's never
  left empty, and dropping the prefix never cuts a character in two. A saved entry or a suggestion
  loses nothing, and nor does any entry if there's no prefix. The check and the rule for duplicates
  judge the text that the chip shows.
- **The other chips stay,** in order. New ones go where the caret is, and each is one of the entries.
  If none of the entries is a duplicate, they keep their order.
- **No two chips are duplicates** by the field's `key_of`, or by their text if they hide entries. A
  chip is pointed to exactly when the last input had a duplicate of it. A space typed with no draft
  doesn't count as input, and nor does a copy, or a cut with no selection.
- **A copy pastes back.** Pasting `copy_all()` or any `copy_range` into a new field with the same
  options gives the same entries in order.
- **A cut removes exactly the chips that show as armed,** keeps the others in order, and leaves the
  caret where the first was. Pasting its text into a new field with the same options gives those
  entries in order, and `copy_selection()` is the same text. With no selection, a cut changes
  nothing.
- **Selecting never removes, changes or reorders a chip.** The most that it does to the row is
  finish the draft. `select_all` selects every chip, `select_problems` exactly those that show a
  problem, and `toggle` changes whether one chip is selected and no other.
- **A key only takes out armed chips.** Backspace and Delete remove them all, Enter reopens one
  that's armed alone, and no other key takes out any chip. Without Shift, only Backspace and Delete
  arm a chip, and only with no draft. `remove` and `reopen` take out just the chip that they're
  given.
- **`submit` never returns an entry that its check refuses,** or more than the limit, whatever calls
  and checks came before. It succeeds exactly when that check passes every chip, none has an open
  quote and there are no more than the limit. Otherwise it names the first chip with a problem.
  Either way it finishes the draft and keeps every chip. A chip with an open quote keeps that problem,
  and the rest are marked as that check says.
- **A reopened chip comes back** in its place and with its problem, if it's finished unchanged by
  Enter or `finish`, or if Escape is pressed while it's still being corrected.
- `chips()` shows each stored chip's text and problem, and which are armed, pointed to or over the
  limit. `draft()`, `caret()` and `reopened()` report what's stored too.
- No index, slice or position in the package is out of range, so the caret and the selection stay
  within the row.

The rules that span several calls are in proved.stet. A project that adds the package needn't write
any proofs for it. Its `stet prove` does prove some of the package's claims again for its own checks,
which takes some seconds and may save a file in proofs/found/.

### Where the proofs stop
- They're about calls that return, with any `key_of` and any `check` that has no effects. They don't
  cover what an app draws, or the demo.
- A reopened chip that's finished unchanged is checked again, so it's only proved to keep its problem
  if the check is the same.
- "Entries" are whatever the package's own splitting finds. These are only tested: that it cuts in
  the right places, that it drops the right spaces and quotes, which characters are invisible marks,
  which text hides entries, and what the default `key_of` calls a duplicate. A stray quote that
  pairs up neatly, as in `"bolt, 5" nail`, isn't noticed.
- The draft isn't protected as chips are. Escape drops whatever was typed or pasted into a reopened
  chip, and a reopened chip whose text is erased goes with no arming, even if it's selecting that
  finishes it. Unless a chip that hid entries is being corrected, `complete` replaces all that an
  open quote holds, as it does `"Doe, J`.
- A reopened chip isn't among the chips. So if you reopen one while the draft is a duplicate of it,
  the draft goes and nothing is pointed to. If the app adds a duplicate of it, Escape points to that
  one and adds nothing.
- Two things are checked at run time, and panic if they're false: that a position which you pass is
  in range, and that the `unicode` package's characters end where it says that they do.

## What's only tested
These are tested by examples, and against a plain model over long random sessions: where entries are
cut, where a key moves the caret and how much it erases, when it erases both quotes or arms a chip,
which chips a Shift key or a Shift-click selects, where select problems leaves the caret, which keys
are left to the app, when a paste other than a fragment finishes the draft, and the order of new
chips when some are duplicates. The sessions make every call, with accents, emoji and wide spaces,
several sets of separators, a prefix or none, three rules for duplicates, and a check that changes
its mind. Other tests add or drop a quote at every place in lists of recipients, and expect that
none of them is lost or accepted as part of another. Which entries your check is asked about, and
how often, is tested by examples. Which characters the default `key_of` ignores, and which are
dropped from an entry's ends, is tested for each one up to U+FFFF.

The demo is tested by examples, and by random sessions that read back its screen: the caret, the draft
around it, an armed chip beside it, the count of problems and each line's reason.

test/importing.sh adds the package to a new project, and there proves and runs the example above and
a program whose checks have effects, and which matches on every `Key`.

test/large.stet pastes 200,000 addresses at a time, which takes less than half a second, with a
prefix or without. Finishing an entry takes time in proportion to the number of chips, as `chips()`
does, so add many in one call. Selecting 100,000 scattered chips out of 200,000, by Ctrl-clicks or
select problems, and then deleting or cutting them takes less time than the paste.
