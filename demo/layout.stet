// Draws the demo's screen: the box of chips, the help, a notice and the list of problems.
import tagfield { Chip, Field, Problem }
import extra/term_ui as ui
import extra/tui { Run, Style }

pub const selection_help =
  "Select: Shift-←/→/Home/End, ^A all, ^P problems. ^Y copies, and ^X cuts."

// The box's border takes two rows, the help two and the notice one.
const fixed_rows = 5

// A line about an entry. If it's too long, the subject is shortened, so that the reason shows.
pub data Message { subject: Text = "", reason: Text = "" }

fn Message.show(self, columns: Size, style: Style = Style {}) {
  room = max(columns - tui.display_width(@reason), 0)
  ui.label(tui.truncate(@subject, room) + @reason, style)
}

pub fn show(field: Field, notice: Message, columns: Size, rows: Size) {
  chips = field.chips()
  box = wrapped(field, chips, max(columns - 2, 1))

  // The list gives way to the box, apart from the row that says how much it leaves out.
  height = min(box.rows.size, max(rows - fixed_rows - 1, 1))
  show_box(box, height)
  ui.label("Backspace arms a chip, and Enter then reopens it. Ctrl-C quits.", Style { dim: true })
  ui.label(selection_help, Style { dim: true })
  notice.show(columns, Style { bold: true })
  show_problems(chips, columns, rows - fixed_rows - height)
}

fn chip_runs(chip: Chip) -> List<Run> {
  style = Style {
    color: if chip.problem is none { :cyan } else { :red },
    underline: chip.is_repeated,
    reverse: chip.is_armed,
  }

  [Run { text: "[{chip.text}]", style }, Run { text: " " }]
}

fn size_of(runs: [Run]) -> Int { runs.sum(run => run.text.size) }

// Finds the row that has this byte of the wrapped text.
fn row_at(rows: [List<Run>], offset: Int) -> Int {
  var end = 0
  for at, row in rows {
    end += size_of(row)
    if offset < end { return at }
  }

  panic("wrapping keeps all of the text")
}

// The field wrapped into rows. Those from `first` to `last` have the draft, and any armed chip
// beside it.
data Wrapped { rows: List<List<Run>>, first: Int, caret: Int, last: Int }

fn wrapped(field: Field, chips: [Chip], columns: Size) -> Wrapped {
  (draft, caret) = (field.draft(), field.caret())
  var runs = chips[..caret.gap].flat_map(chip_runs)
  start = size_of(runs)
  runs.push(Run { text: "{draft[..caret.offset]}│{draft[caret.offset..]} " })
  end = size_of(runs)
  runs.append(chips[caret.gap..].flat_map(chip_runs))
  rows = tui.wrap(runs, columns)
  Wrapped {
    first: row_at(rows, start - armed_size(chips, caret.gap - 1)),
    caret: row_at(rows, start + caret.offset),
    last: row_at(rows, end + armed_size(chips, caret.gap) - 1),
    rows,
  }
}

fn armed_size(chips: [Chip], at: Int) -> Int {
  if chips.get(at) is some(chip) and chip.is_armed { size_of(chip_runs(chip)) } else { 0 }
}

// The first row to show. The caret is kept in the middle, unless moving it shows more of the draft
// or of an armed chip, or fills the box.
fn Wrapped.top(self, height: Int) -> Int {
  (at_top, at_bottom) = (@first, @last + 1 - height)
  (@caret - height / 2)
    .clamp(min(at_top, at_bottom), max(at_top, at_bottom))
    .clamp(0, @rows.size - height)
}

fn show_box(box: Wrapped, height: Size) {
  top = box.top(height)
  title = if height == box.rows.size {
    "To"
  } else {
    "To (rows {top + 1} to {top + height} of {box.rows.size})"
  }

  ui.panel(title, () => ui.canvas(height: :fixed(height), (edit frame) => {
    for at, row in box.rows[top..top + height] { frame.put_row(0, at, row) }
  }))
}

// A line of the list, which says what's wrong with an entry or that it was repeated.
type Line = duplicate(Str) | problem(Str, Problem)

// The list's first lines, in the row's order. A chip can have one of each kind.
fn first_lines(chips: [Chip], count: Size) -> List<Line> {
  var lines = List<Line>()
  for chip in chips {
    if lines.size >= count { break }
    if chip.is_repeated { lines.push(:duplicate(chip.text)) }
    if chip.problem is some(problem) { lines.push(:problem(chip.text, problem)) }
  }

  lines.truncate(count)
  lines
}

fn Line.show(self, columns: Size) {
  match self {
    :duplicate(entry) => Message { subject: entry, reason: " is already there" }.show(columns)
    :problem(entry, problem) =>
      Message { subject: entry, reason: ": {problem}" }.show(columns, Style { color: :red })
  }
}

// Lists the duplicates and the problems in this many rows. If they don't fit, the last row counts
// the rest.
fn show_problems(chips: [Chip], columns: Size, rows: Int) {
  problems = chips.count(chip => chip.problem is not none)
  duplicates = chips.count(chip => chip.is_repeated)
  total = problems + duplicates
  lines = first_lines(chips, if total <= rows { total } else { max(rows - 1, 0) })
  for line in lines { line.show(columns) }
  show_unlisted(
    problems - lines.count(line => line is :problem(_, _)),
    duplicates - lines.count(line => line is :duplicate(_)),
  )
}

fn show_unlisted(problems: Int, duplicates: Int) {
  var counts = List<Text>()
  if problems > 0 { counts.push(problems.with_noun("problem")) }
  if duplicates > 0 { counts.push(duplicates.with_noun("duplicate")) }
  if not counts.is_empty() { ui.label("Not listed: {counts.join(" and ")}") }
}
