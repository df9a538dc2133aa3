# tagfield
This Stet package is the logic of a recipient box or a tag editor. It turns typing and pasting into a
row of removable blocks, called *chips*. An entry that's invalid or over your limit stays visible with
its reason, so that the user can correct it. The package draws nothing, so it suits a terminal, a page
or a test.

## Getting started
Add the package to your project with `stet add PATH_TO_THIS_FOLDER ui/tagfield`. Then make a `Field`,
and pass it each key and paste along with a *check*, which is your function that judges one entry.
When the user is done, `submit` gives you the entries.

```stet
import ui/tagfield { Field, Options }

// Returns the reason that an entry is invalid, or none.
fn check(entry: Str) -> Text? {
  if entry.has('@') { none } else { "needs an @" }
}

fn main() {
  var field = Field.new(Options { separators: ",;", limit: 5 })
  field.paste(`"Doe, Jo" <jo@x.org>; al@x.org, AL@x.org, bo`, check)
  for chip in field.chips() {
    if chip.is_repeated { Console.print("{chip.text} is already there") }
    if chip.problem is some(problem) { Console.print("{chip.text} {problem}") }
  }

  _ = field.press(:backspace, check)  // This arms the last chip, which selects it.
  _ = field.press(:enter, check)  // This reopens it, so that it can be corrected.
  field.type_text("@x.org", check)
  Console.print(field.submit(check).join(" / "))
}
```
The program prints:
```text
al@x.org is already there
bo needs an @
"Doe, Jo" <jo@x.org> / al@x.org / bo@x.org
```

Text that isn't a chip yet is the *draft*. To draw a field, show its `chips()`, with `draft()` after
the first `caret().gap` of them and the caret `caret().offset` bytes into the draft.

demo/main.stet is a whole recipient box for the terminal, which drops `mailto:` from what you paste.
To try it, run `stet build demo/main.stet -o tmp/demo && tmp/demo`.

## What's proved
These rules are proved for every input, and your project needn't write any proofs to use them.
[Where the proofs stop](#where-the-proofs-stop) has the fine points.

- **No entry is lost.** Each finished entry becomes a chip, or points to the chip that it duplicates,
  whatever the limit is. A paste that isn't finished stays in the draft.
- **Splitting drops nothing but separators, spaces and quotes,** and keeps the rest in order. Typed
  text is split as pasted text is, and pasting a [fragment](#calls) is the same as typing it.
- **The other chips stay in order.** New ones go where the caret is, and each is one of the entries.
  They keep their order too, if none is a duplicate.
- **No two chips are duplicates.** A chip is pointed to exactly when the last input had a duplicate
  of it. A copy, a cut with no selection and a space typed with no draft don't count as input.
- **`submit` never returns an entry that its check refuses,** or more than the limit, whatever came
  before. It keeps every chip, and marks each as that check says, unless it has an open quote. It
  succeeds exactly when no chip then has a problem, and otherwise names the first that has.
- **Text that [hides entries](#quotes) behind a stray quote** is never submitted, or dropped as the
  duplicate of any other text.
- **A copy or a cut pastes back** into a new field with the same options, as the same entries in order.
  A cut removes exactly the armed chips, and leaves the caret as Delete does.
- **A key only takes out armed chips.** Backspace and Delete remove them, and Enter reopens one that's
  armed alone. Without Shift, only Backspace and Delete arm a chip, and only with no draft. `remove`
  and `reopen` take out just the chip that they're given.
- **Selecting never removes, changes or reorders a chip.** `select_all` selects every chip,
  `select_problems` exactly those that show a problem, and `toggle` changes only the one.
- **A reopened chip comes back** in its place and with its problem, if Enter or `finish` finishes it
  unchanged, or Escape is pressed while it's still being corrected.
- **A suggestion replaces only the entry at the caret,** and keeps that too if it's a reopened chip
  that still hides entries.
- **An entry loses its [prefix](#a-prefix) just as described below,** and nothing else but spaces.
  Your check and the rule for duplicates judge the text that its chip shows.
- **What you read is what the field holds,** and no index, slice or position in the package is out of
  range.

## What's only tested
The proofs take "entries" to be whatever the package's own splitting finds. So these are only tested:
- Where text is cut, which spaces and quotes are dropped, and which text hides entries.
- Which characters are invisible marks, and what the default rule calls a duplicate.
- Where a key moves the caret, how much it erases, when it erases both quotes or arms a chip, and which
  keys are left to the app.
- Which chips a Shift key or a Shift-click selects, and where `select_problems` leaves the caret.
- When a paste other than a fragment finishes the draft, and the order of new chips when some are
  duplicates.
- Which entries your check is asked about, and how often.
- Everything in the demo.

Besides examples, the tests compare every call with a plain model over long random sessions. Others
put a stray quote at every place in lists of recipients, try each character up to U+FFFF, and read
back the demo's screen.

## Reference

### Options
| Option | Default | What it does |
|-|-|-|
| `separators` | `","` | Each of these characters ends an entry, as a line break does. `Field.new` fails if one is `"`. |
| `limit` | none | Valid chips past this many have the problem `over_limit`. |
| `key_of` | `default_key` | Entries with the same key are [duplicates](#duplicates). |
| `prefix` | `""` | It's [dropped](#a-prefix) from the start of each typed or pasted entry. |

### Calls
| Call | What it does |
|-|-|
| `press(key, check)` | It handles a [key](#keys), and returns false if that's left to the app. |
| `type_text(text, check)` | It puts text at the caret. Whatever a separator ends becomes a chip. |
| `paste(text, check)` | It puts text at the caret. In a draft, a *fragment* is simply typed. That's text with no separator or line break, even between quotes. Any other paste, even an empty one, also finishes the draft, unless it continues one and no entry ends before the caret. |
| `finish(check)` | It turns the draft into chips, as when the field loses the focus. |
| `submit(check)` | It checks every chip again, which no other call does, and counts the limit afresh. It then finishes the draft and returns the entries, or fails with `Unresolved`. |
| `add(entries, check)` | It adds saved entries, without splitting or trimming them. |
| `complete(entry, check)` | It finishes the draft with a suggestion in place of the entry that the caret is in, unless that's blank. The suggestion isn't split or trimmed, and an empty one just takes that entry out. |
| `arm(at, check)`, `reopen(at, check)`, `remove(at)`, `move_to_gap(gap, check)`, `move_in_draft(offset)` | These are for the mouse. A position counts the chips that are showing, and one that's out of range panics. |
| `copy_all()`, `copy_range(start, end)`, `copy_selection()` | These return chips as text for the clipboard, in the row's order, quoted where that's needed. |
| `cut_selection()` | It returns what `copy_selection()` would, and removes those chips. With no selection, both return empty text and change nothing. |
| `chips()`, `size()` | Each chip has `text`, `problem`, `is_armed` and `is_repeated`, which is true while it's pointed to. A problem is `invalid(reason)`, `open_quote` or `over_limit(limit)`, and can be printed. |
| `reopened()` | It returns the entry that the draft is correcting, if any. |

### Keys
| Key | In a draft | With no draft | With a selection |
|-|-|-|-|
| `char(c)` | Types it. A separator makes a chip of the text before the caret. | Starts a draft | Ends it, and types |
| `enter` | Finishes the draft | Ends an erased correction, or else is left to the app | Reopens one chip in its place. Several stay selected, and the key isn't left to the app. |
| `backspace`, `delete` | Deletes a character. In a correction that's quoted from end to end, the closing quote goes with the opening one. | Arms the chip before, or after | Deletes its chips, and leaves the caret where the first was |
| `left`, `right` | Moves. At the draft's edge, finishes it and passes the next chip, if there is one. | Passes a chip | Ends it, and moves |
| `home`, `end` | Goes to the draft's edge, and from there to the field's | Goes to the field's edge | Ends it, and moves |
| `escape` | Puts back a reopened chip | Does the same, or else is left to the app | Ends it |

### Selecting
Selected chips show as armed, and a chip that Backspace, Delete or `arm` armed is a selection of one.

| Input | Call | What it does |
|-|-|-|
| Shift+Left, Right, Home or End | `press_with_shift(:left)`, and so on | It moves the caret past one chip, or to the field's edge. |
| Shift-click | `select_to(at, check)` | It moves the caret just far enough from the anchor to include that chip. |
| Select all | `select_all(check)` | It puts the anchor at the start, and the caret at the end. |
| Ctrl-click | `toggle(at, check)` | It selects or unselects that chip, and puts the caret after it. |
| Select problems | `select_problems(check)` | It selects the chips with a problem, and puts the caret after the last of them. |

The first two are *moves*, which select the chips between the caret and the *anchor*. That's where
the caret was before the first move, so moving back shrinks the selection. From an armed chip, the
first move starts with the anchor behind that chip and the caret ahead of it. After the last two, it
starts a new selection from the caret.

A Shift key with nowhere to go keeps the selection. If there's none, or there's a draft or a
correction, the key is left to the app and the call returns false. The other four finish the draft
first, as `arm` does. Apart from a copy and the keys above, any other input ends the selection, even
a key that's left to the app. So typing and pasting never replace selected chips.

### Duplicates
Of two duplicates, the first spelling stays, unaltered. The default rule ignores case, spaces at either
end, how an accent was typed, and these *invisible marks*: U+FEFF, U+200B, U+200E, U+200F, U+202A to
U+202E, and U+2066 to U+2069.

Under `tagfield.exact`, only identical entries are duplicates. A `key_of` of your own is given each
entry with any marks that its chip has. It can build on `tagfield.default_key`, as the demo's does.

### Quotes
A separator or a line break doesn't end an entry if it's between double quotes. Spaces around an entry
are dropped, and so are empty entries.

In typed and pasted text, the invisible marks count as spaces, whatever `key_of` is. They're dropped
from either end of an entry and after a prefix, and a quote can open after one. Within an entry, or
between quotes, they stay. A mark only ends an entry if it's itself a separator.

| Text | Entries |
|-|-|
| `"a, b", "say ""hi"""` | `a, b` and `say "hi"`. An entry that's quoted from end to end loses its quotes. |
| `"Doe, Jo" <jo@x.org>` | The same text. Any other entry keeps them. |
| `5" nail, 6" nail` | `5" nail` and `6" nail`. A quote only opens at the start of a word. |
| `a, "b, c` | `a`, and `"b, c` with the problem `open_quote`. |
| `"Jo <jo@x.org>, "Al" <al@x.org>` | The same text, with that problem, since the quote that closes the first one begins a word. |

The marked chips in the last two rows *hide entries*: each has a separator, and a quote that was left
open. Such text has the problem `open_quote` even if it's copied, added or completed. Your check and
`key_of` never see it. To free the entries, the user reopens the chip and closes or deletes the quote.
A suggestion that's picked before then goes after that text, which becomes a marked chip again.

### A prefix
A prefix such as `"#"` or `"mailto:"` is dropped when an entry is finished, along with any spaces after
it. Until then, the draft shows what was typed. The letters A to Z match in either case, whatever
`key_of` is. A prefix that's empty, or that has a quote or a separator, never matches.

| Text, with the prefix `#` | Entries |
|-|-|
| `#rust, # web dev, ##a, c#` | `rust`, `web dev`, `#a` and `c#`. It's dropped once, and only from the start. |
| `"#a"` | `#a`. After an opening quote, it's ordinary text. |
| `# "a, b"` | `"a, b"`. Entries are cut before it's dropped, and what's left keeps its quotes. |
| `#, #b "c, #d` | `#` and `#b "c, #d`. It stays if it's the whole entry, or the entry has the problem `open_quote`. |
| `#️⃣` | The whole keycap. It stays if it ends inside a character, as Right would step over it. |

What you pass to `add` or `complete` keeps its prefix. A chip like `#a` is copied and reopened as
`"#a"`, so that it comes back the same.

### Speed
Pasting 200,000 addresses takes less than half a second, with a prefix or without. Selecting 100,000
scattered chips among them, and deleting or cutting those, takes less time than the paste. Finishing an
entry takes time in proportion to the number of chips, as `chips()` does, so add many in one call.

### Limits
- Unusual quoting can be wrongly marked, or go unnoticed. `"Doe, Jo "<jo@x.org>` has the problem
  `open_quote` though its quotes pair up. `"a@x, Al ("B") <b@x>` is one chip with no problem, and so
  is `"bolt, 5" nail`, whose stray quote pairs up neatly.
- The default rule for duplicates takes ß for ss, so `Maße` duplicates `Masse`. It counts every
  invisible character but the marks, including the joiners U+200C and U+200D, so two chips can still
  look alike.
- The draft isn't protected as chips are. Escape drops whatever was typed or pasted into a reopened
  chip, and a reopened chip whose text is erased goes with no arming, even if it's selecting that
  finishes it. Unless a chip that hid entries is being corrected, `complete` replaces all that an
  open quote holds, as it does `"Doe, J`.
- A reopened chip isn't among the chips. So if it's reopened while the draft is a duplicate of it,
  the draft goes and nothing is pointed to. If the app adds a duplicate of it, Escape points to that
  one and adds nothing.
- Your project's `stet prove` proves some of the package's claims again for your own checks. That
  takes some seconds, and may save a file in proofs/found/.

### The demo's limits
- Its check is rough. It accepts `<jo@x.org`, and refuses `Jo@X.org <jo@x.org>`.
- It misses an open quote that directly follows an invisible mark, so a refused entry with one can
  still be compared by its address.
- It needs a terminal that marks pastes. In any other, a pasted line break arrives as Enter, which can
  send the addresses before it.
- Its copy and cut need a terminal that lets programs set the clipboard.
- It needs 80×24 or larger to always show the caret. Its list of problems gives way to the box.

### Where the proofs stop
- They're about calls that return, with any `key_of` and any check that has no effects. They don't
  cover what an app draws.
- In them, an entry is what's left once any prefix is dropped, and the invisible marks count as spaces.
- A reopened chip that's finished unchanged is checked again, so it's only proved to keep its problem
  if the check is the same.
- Two things are checked at run time, and panic if they're false: that a position which you pass is
  in range, and that the `unicode` package's characters end where it says that they do.

## Finding your way in the source
| Where | What's there |
|-|-|
| tagfield.stet, calls/ | The first has the public types and the calls that read a field. The folder has the other calls, by topic. |
| syntax.stet, draft.stet, row.stet, selection.stet | These private modules split text, and hold the draft, the chips and the selection. |
| specs/, proofs/, proved.stet | These have the terms that claims use, the lemmas, and the rules that span several calls. |
| tests/ | These tests use the package as an app would, and `stet test` runs them. A private module's tests are beside it, and so are the demo's. |
| test/ | Stet looks for scripts in a folder of this name, and only `stet test --scripts` runs them. importing.sh proves and runs the example above in a new project, and large.stet times large inputs. |
