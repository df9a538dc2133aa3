# tagfield
A Stet package for recipient boxes and tag editors. It turns typing and pasting into a row of
removable chips. It holds the state and draws nothing, so it suits a terminal, a page or a test.

Add it to a project with `stet add PATH_TO_THIS_FOLDER ui/tagfield`, and then:

```stet
import ui/tagfield { Field, Options }

// Returns the reason that an entry is invalid, or none.
fn check(entry: Str) -> Text? {
  if entry.has('@') { none } else { "needs an @" }
}

fn main() {
  var field = Field.new(Options { separators: ",;", limit: 5 })
  field.paste(`"Doe, Jo" <jo@x.org>; al@x.org, AL@x.org, bo`, check)
  for chip in field.chips() {
    if chip.is_repeated { Console.print("{chip.text} is already there") }
    if chip.problem is some(problem) { Console.print("{chip.text} {problem}") }
  }

  _ = field.press(:backspace, check)  // This arms the last chip,
  _ = field.press(:enter, check)  // and this reopens it.
  field.type_text("@x.org", check)
  Console.print(field.submit(check).join(" / "))
}
```
```text
al@x.org is already there
bo needs an @
"Doe, Jo" <jo@x.org> / al@x.org / bo@x.org
```

demo/main.stet is a recipient box that you can type in. To try it in a terminal, run
`stet build demo/main.stet -o tmp/demo && tmp/demo`.

## Calls
| Call | What it does |
|-|-|
| `Field.new(Options { separators, limit, key_of })` | The defaults are a comma, no limit, and duplicates that ignore case. Entries with the same `key_of` are duplicates, and `tagfield.exact` makes case count. It fails if `"` is a separator. |
| `press(key, check)` | Handles a key. It returns false if the key is left to the app, as Enter is with no draft. |
| `type_text(text, check)`, `paste(text, check)` | Put text at the caret. A paste also finishes its last entry, unless it ends no entry and continues a draft. |
| `finish(check)` | Turns the draft into chips, as when the field loses the focus. |
| `submit(check)` | Finishes the draft and returns the entries. It fails with `Unresolved` if any chip has a problem. |
| `add(entries, check)`, `complete(entry, check)` | Add saved entries, or replace the draft with a suggestion. Neither splits them. |
| `arm(at, check)`, `reopen(at, check)`, `remove(at)`, `move_to_gap(gap, check)`, `move_in_draft(offset)` | For the mouse. A position counts the chips that are showing, and one that's out of range panics. |
| `copy_all()`, `copy_range(start, end)` | Return chips as text for the clipboard, quoted where that's needed. |
| `chips()`, `size()` | Each chip has `text`, `problem`, `is_armed` and `is_repeated`. A problem is `invalid(reason)`, `open_quote` or `over_limit(limit)`, and can be printed. |
| `draft()`, `caret()`, `reopened()` | Draw the draft after `caret().gap` chips, with the caret `caret().offset` bytes into it. `reopened()` is the entry that it's correcting, if any. |

## Keys
| Key | In a draft | With no draft | With a chip armed |
|-|-|-|-|
| `char(c)` | Types it. A separator makes a chip of the text before the caret. | Starts a draft | Disarms it, and types |
| `enter` | Finishes the draft | | Reopens it in its place |
| `backspace`, `delete` | Deletes a character | Arms the chip before, or after | Deletes it |
| `left`, `right` | Moves. At the draft's edge, finishes it and passes the next chip, if there is one. | Passes a chip | Disarms it, and moves |
| `home`, `end` | Goes to the draft's edge, and from there to the field's | Goes to the field's edge | Disarms it, and moves |
| `escape` | Puts back a reopened chip | | Disarms it |

## Quotes
A separator or a line break ends an entry, unless it's between double quotes. Spaces around an entry
are dropped, and so are empty entries.

| Text | Entries |
|-|-|
| `"a, b", "say ""hi"""` | `a, b` and `say "hi"`. An entry that's quoted from end to end loses its quotes. |
| `"Doe, Jo" <jo@x.org>` | The same text. Any other entry keeps them. |
| `5" nail, 6" nail` | `5" nail` and `6" nail`. A quote only opens at the start of a word. |
| `a, "b, c` | `a`, and `"b, c` with the problem `open_quote`. |

## What's proved
- Splitting a paste drops nothing but separators, spaces and quotes, and keeps the rest in order.
- After a paste, either its text is still in the draft, or each of its entries is a chip or points
  to the chip that it duplicates. That holds whatever the limit is, and no earlier chip is lost.
- No two chips are duplicates by the field's `key_of`.
- Pasting `copy_all()` into a new field with the same options gives the same entries in order.
- No key takes a chip out of the row unless that chip was armed.
- `submit` returns every chip's text. It succeeds exactly when no chip is marked invalid or has an
  open quote, and there are no more than the limit. Marking a chip by your check is only tested.

The proofs about calls that take a `check` are for the checks in this project, one of which stands
for any function without effects. They're about the chips that the field stores, and that `chips()`
reports those faithfully is only tested.

## What's only tested
Where entries are cut, what each key does, reopening and Escape, and which chips show which problem
are tested by examples, and against a plain model over long random sessions. The mouse calls and
moving over emoji and accents are tested by examples and by generated sessions. That the caret and
the armed chip stay within the row is checked at run time.

test/large.stet pastes 200,000 addresses at a time, which takes about half a second. Finishing an
entry takes time in proportion to the number of chips, as `chips()` does, so add many in one call.
