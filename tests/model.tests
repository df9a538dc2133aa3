// Compares every call of the field with a slow, plain model over long random sessions. The model
// shares no code with the package. It knows only ASCII, and only the comma as a separator.
import random { Rng }
import tagfield { Caret, Chip, Field, Key, Options, Problem, Unresolved }
import ./helpers { no_digits }

data Cell { text: Text, is_open: Bool = false }

// The position of the first separator outside quotes or else the end, and whether a quote is open.
fn first_break(text: Str) -> (Int, Bool) {
  var at = 0, may_open = true
  while at < text.size and text[at] is not ',' | '\n' {
    if may_open and text[at] == '"' {
      at += 2 + (text[at + 1..].bytes.find('"') else return (text.size, true))
    } else {
      may_open = text[at] == ' '
      at += 1
    }
  }

  (at, false)
}

fn meaning(piece: Str) -> Text {
  text = piece.trim()
  inner = text.strip_prefix(`"`)?.strip_suffix(`"`) else return text
  if inner.replace(`""`, "").has('"') { text } else { inner.replace(`""`, `"`) }
}

data Model {
  limit: Size?,
  left: List<Cell> = [],
  right: List<Cell> = [],
  before: Text = "",
  after: Text = "",
  armed: Text? = none,
  original: Cell? = none,
  repeats: List<Text> = [],
}

fn Model.cells(self) -> List<Cell> { @left + @right }

fn Model.place(edit self, cell: Cell) {
  key = cell.text.trim().lower_ascii()
  if @cells().first_where(other => other.text.trim().lower_ascii() == key) is some(same) {
    @repeats.push(same.text)
  } else {
    @left.push(cell)
  }
}

// Types text, and says whether that ended an entry.
fn Model.write(edit self, text: Str) -> Bool {
  @before.add(text)
  var has_ended = false
  loop {
    @before = @before.trim_start()
    (end, _) = first_break(@before)
    if end == @before.size { return has_ended }
    entry = meaning(@before[..end])
    @before = @before[end + 1..]
    if entry.is_empty() { continue }
    @place(Cell { text: entry })
    (has_ended, @original) = (true, none)
  }
}

fn Model.finish(edit self) {
  _ = @write(replace(edit @after, ""))
  last = Cell { text: meaning(@before), is_open: first_break(@before).1 }
  if not last.text.is_empty() { @place(last) }
  (@before, @original) = ("", none)
}

// Finishes the draft, and moves past this many chips: to the left of the draft, if it's negative.
fn Model.leave(edit self, steps: Int) {
  start = @left.size
  @finish()
  cells = @cells()
  gap = if steps < 0 { start + steps } else { @left.size + steps }
  (@left, @right) = (cells[..gap], cells[gap..])
}

fn Model.drop(edit self, text: Str) {
  @left.retain(cell => cell.text != text)
  @right.retain(cell => cell.text != text)
}

fn Model.reopen(edit self, text: Str) {
  cell = @cells().first_where(each => each.text == text) else panic("no such chip")
  @drop(text)
  @original = cell
  if cell.is_open or (first_break(text) == (text.size, false) and meaning(text) == text) {
    @before = text
  } else {
    (@before, @after) = (`"` + text.replace(`"`, `""`), `"`)
  }
}

fn Model.begin(edit self) { (@armed, @repeats) = (none, []) }

// Finishes the draft, and puts the caret just after the chip that was clicked. Returns its text.
fn Model.click(edit self, at: Size) -> Text {
  text = @cells()[at].text
  @begin()
  @finish()
  found = @cells().find_where(cell => cell.text == text) else panic("no such chip")
  @leave(found + 1 - @left.size)
  text
}

fn Model.add(edit self, entries: [Text]) {
  @begin()
  for text in entries {
    if text != "" { @place(Cell { text }) }
  }
}

fn Model.type_text(edit self, text: Str) {
  repeats = @repeats
  @begin()
  if @before + @after == "" and text.is_blank() { @repeats = repeats }
  _ = @write(text)
}

fn Model.paste(edit self, text: Str) {
  @begin()
  (was_empty, with_fragment) = (@before + @after == "", @before + text)
  if @write(text) or was_empty { @finish() } else { @before = with_fragment }
}

// A key is left to the app if all that it did was what any input does: disarm, and end a pointer.
fn Model.press(edit self, key: Key) -> Bool {
  var idle = copy self
  idle.begin()
  is_for_field = key is :char(_) or (key == :escape and @armed is not none)
  @obey(key)
  is_for_field or self != idle
}

fn Model.obey(edit self, key: Key) {
  (armed, draft, at) = (@armed, @before + @after, @before.size)
  if key is not :char(_) { @begin() }
  match key {
    :char(c) => @type_text("{c}")
    :enter => if armed is some(text) { @reopen(text) } else { @finish() }
    :escape => if @original.take() is some(cell) {
      (@before, @after) = ("", "")
      @place(cell)
    }
    :backspace | :delete => if armed is some(text) {
      @drop(text)
    } else if draft == "" {
      neighbor = if key == :backspace { @left.last() } else { @right.first() }
      if neighbor is some(cell) { (@armed, @original) = (cell.text, none) }
    } else if key == :backspace {
      _ = @before.pop()
    } else {
      @after = draft[min(at + 1, draft.size)..]
    }
    :left | :home => if at > 0 {
      to = if key == :left { at - 1 } else { 0 }
      (@before, @after) = (draft[..to], draft[to..])
    } else if not @left.is_empty() {
      @leave(if key == :left { -1 } else { -@left.size })
    }
    :right | :end => if at < draft.size {
      to = if key == :right { at + 1 } else { draft.size }
      (@before, @after) = (draft[..to], draft[to..])
    } else if not @right.is_empty() {
      @leave(if key == :right { 1 } else { @right.size })
    }
  }
}

fn own_problem(cell: Cell) -> Problem? {
  if cell.is_open { :open_quote } else { :invalid(try no_digits(cell.text)) }
}

fn Model.chips(self) -> List<Chip> {
  cells = @cells()
  List.filled_by(cells.size, at => {
    text = cells[at].text
    var ahead = cells[..at].count(cell => own_problem(cell) is none)
    if at >= @left.size and @original is some(cell) and own_problem(cell) is none { ahead += 1 }
    excess: Problem? = if @limit is some(most) and ahead >= most { :over_limit(most) } else { none }
    problem = own_problem(cells[at]) else excess
    Chip { text, problem, is_armed: @armed == text, is_repeated: @repeats.has(text) }
  })
}

const characters: List<Char> = ['a', 'a', 'A', 'b', 'c', '1', ',', ',', ' ', '"', '\n']

const keys: List<Key> = [
  :enter,
  :enter,
  :backspace,
  :backspace,
  :delete,
  :left,
  :left,
  :right,
  :home,
  :end,
  :escape,
]

fn any_character(edit rng: Rng) -> Char { characters[rng.below(characters.size)] }

fn any_text(edit rng: Rng, longest: Size) -> Text {
  Text.from_chars(List.filled_by(rng.below(longest + 1), _ => any_character(edit rng)))
}

// Presses a key or pastes, in both.
fn use_keyboard(edit field: Field, edit model: Model, edit rng: Rng) {
  kind = rng.below(10)
  if kind == 0 {
    text = any_text(edit rng, 11)
    field.paste(text, no_digits)
    model.paste(text)
  } else {
    key: Key = if kind < 4 { :char(any_character(edit rng)) } else { keys[rng.below(keys.size)] }
    expect field.press(key, no_digits) == model.press(key)
  }
}

type Click = arm | reopen | remove | gap | draft

fn use_mouse(edit field: Field, edit model: Model, edit rng: Rng) {
  cells = model.cells()
  match Click.all[rng.below(Click.all.size)] {
    :arm | :reopen | :remove if cells.is_empty() => {}
    :arm => {
      at = rng.below(cells.size)
      field.arm(at, no_digits)
      model.armed = model.click(at)
    }
    :reopen => {
      at = rng.below(cells.size)
      field.reopen(at, no_digits)
      model.reopen(model.click(at))
    }
    :remove => {
      at = rng.below(cells.size)
      expect field.remove(at) == cells[at].text
      model.begin()
      model.drop(cells[at].text)
    }
    :gap => {
      gap = rng.below(cells.size + 1)
      field.move_to_gap(gap, no_digits)
      model.begin()
      model.leave(gap - model.left.size)
    }
    :draft => {
      draft = model.before + model.after
      offset = rng.below(draft.size + 3)
      field.move_in_draft(offset)
      model.begin()
      to = min(offset, draft.size)
      (model.before, model.after) = (draft[..to], draft[to..])
    }
  }
}

type Call = type_text | add | complete | finish | submit

// Makes one of the calls that an app makes by itself, in both.
fn use_app(edit field: Field, edit model: Model, edit rng: Rng) {
  text = any_text(edit rng, 5)
  match Call.all[rng.below(Call.all.size)] {
    :type_text => {
      field.type_text(text, no_digits)
      model.type_text(text)
    }
    :add => {
      entries = List.filled_by(rng.below(4), _ => any_text(edit rng, 3))
      field.add(entries, no_digits)
      model.add(entries)
    }
    :complete => {
      field.complete(text, no_digits)
      (model.before, model.after, model.original) = ("", "", none)
      model.add([text])
    }
    :finish => {
      field.finish(no_digits)
      model.begin()
      model.finish()
    }
    :submit => {
      model.begin()
      model.finish()
      expect_submit(edit field, model.chips())
    }
  }
}

fn expect_submit(edit field: Field, chips: [Chip]) {
  for at, chip in chips {
    if chip.problem is some(problem) {
      _ = field.submit(no_digits) catch refusal {
        expect refusal == Unresolved { at, entry: chip.text, problem }
        return
      }

      panic("{chip.text} was submitted")
    }
  }

  expect field.submit(no_digits) == chips.map(chip => chip.text)
}

// Some sessions use only the keyboard, since a click usually ends a draft before it grows long.
test "a field agrees with the model" (seed: u64) {
  var rng = random.new(seed)
  limit: Size? = if rng.below(3) == 0 { none } else { rng.below(6) }
  uses_only_keyboard = each(true, false)
  var field = Field.new(Options { limit }), model = Model { limit }
  for _ in 0..300 {
    match if uses_only_keyboard { 0 } else { rng.below(8) } {
      6 => use_mouse(edit field, edit model, edit rng)
      7 => use_app(edit field, edit model, edit rng)
      else => use_keyboard(edit field, edit model, edit rng)
    }

    expect field.chips() == model.chips() and field.size() == model.cells().size
    expect field.draft() == model.before + model.after
    expect field.caret() == Caret { gap: model.left.size, offset: model.before.size }
    expect field.reopened() == model.original?.text
  }
}
