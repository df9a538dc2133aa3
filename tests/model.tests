// Compares the field with a slow, plain model over long random sessions. The model shares no code
// with the package. It knows only ASCII, and only the comma as a separator.
import random
import tagfield { Caret, Chip, Field, Key, Options, Problem }
import ./helpers { no_digits }

data Cell { text: Text, is_open: Bool = false }

// The position of the first separator outside quotes or else the end, and whether a quote is open.
fn first_break(text: Str) -> (Int, Bool) {
  var at = 0, may_open = true
  while at < text.size and text[at] is not ',' | '\n' {
    if may_open and text[at] == '"' {
      at += 2 + (text[at + 1..].bytes.find('"') else return (text.size, true))
    } else {
      may_open = text[at] == ' '
      at += 1
    }
  }

  (at, false)
}

fn meaning(piece: Str) -> Text {
  text = piece.trim()
  inner = text.strip_prefix(`"`)?.strip_suffix(`"`) else return text
  if inner.replace(`""`, "").has('"') { text } else { inner.replace(`""`, `"`) }
}

data Model {
  limit: Size?,
  left: List<Cell> = [],
  right: List<Cell> = [],
  before: Text = "",
  after: Text = "",
  armed: Text? = none,
  original: Cell? = none,
  repeats: List<Text> = [],
}

fn Model.add(edit self, cell: Cell) {
  key = cell.text.trim().lower_ascii()
  if (@left + @right).first_where(other => other.text.trim().lower_ascii() == key) is some(same) {
    @repeats.push(same.text)
  } else {
    @left.push(cell)
  }
}

// Types text, and says whether that ended an entry.
fn Model.write(edit self, text: Str) -> Bool {
  @before.add(text)
  var has_ended = false
  loop {
    @before = @before.trim_start()
    (end, _) = first_break(@before)
    if end == @before.size { return has_ended }
    entry = meaning(@before[..end])
    @before = @before[end + 1..]
    if entry.is_empty() { continue }
    @add(Cell { text: entry })
    (has_ended, @original) = (true, none)
  }
}

fn Model.finish(edit self) {
  _ = @write(replace(edit @after, ""))
  last = Cell { text: meaning(@before), is_open: first_break(@before).1 }
  if not last.text.is_empty() { @add(last) }
  (@before, @original) = ("", none)
}

// Finishes the draft, and moves past this many chips: to the left of the draft, if it's negative.
fn Model.leave(edit self, steps: Int) {
  start = @left.size
  @finish()
  cells = @left + @right
  gap = if steps < 0 { start + steps } else { @left.size + steps }
  (@left, @right) = (cells[..gap], cells[gap..])
}

fn Model.drop(edit self, text: Str) {
  @left.retain(cell => cell.text != text)
  @right.retain(cell => cell.text != text)
}

fn Model.reopen(edit self, text: Str) {
  cell = (@left + @right).first_where(each => each.text == text) else panic("no such chip")
  @drop(text)
  @original = cell
  if cell.is_open or (first_break(text) == (text.size, false) and meaning(text) == text) {
    @before = text
  } else {
    (@before, @after) = (`"` + text.replace(`"`, `""`), `"`)
  }
}

fn Model.begin(edit self) { (@armed, @repeats) = (none, []) }

fn Model.paste(edit self, text: Str) {
  @begin()
  (was_empty, with_fragment) = (@before + @after == "", @before + text)
  if @write(text) or was_empty { @finish() } else { @before = with_fragment }
}

fn Model.press(edit self, key: Key) {
  (armed, repeats, draft, at) = (@armed, @repeats, @before + @after, @before.size)
  @begin()
  match key {
    :char(c) => {
      if draft == "" and c.is_space() { @repeats = repeats }
      _ = @write("{c}")
    }
    :enter => if armed is some(text) { @reopen(text) } else { @finish() }
    :escape => if @original.take() is some(cell) {
      (@before, @after) = ("", "")
      @add(cell)
    }
    :backspace | :delete => if armed is some(text) {
      @drop(text)
    } else if draft == "" {
      neighbor = if key == :backspace { @left.last() } else { @right.first() }
      if neighbor is some(cell) { (@armed, @original) = (cell.text, none) }
    } else if key == :backspace {
      _ = @before.pop()
    } else {
      @after = draft[min(at + 1, draft.size)..]
    }
    :left | :home => if at > 0 {
      to = if key == :left { at - 1 } else { 0 }
      (@before, @after) = (draft[..to], draft[to..])
    } else if not @left.is_empty() {
      @leave(if key == :left { -1 } else { -@left.size })
    }
    :right | :end => if at < draft.size {
      to = if key == :right { at + 1 } else { draft.size }
      (@before, @after) = (draft[..to], draft[to..])
    } else if not @right.is_empty() {
      @leave(if key == :right { 1 } else { @right.size })
    }
  }
}

fn own_problem(cell: Cell) -> Problem? {
  if cell.is_open { :open_quote } else { :invalid(try no_digits(cell.text)) }
}

fn Model.chips(self) -> List<Chip> {
  cells = @left + @right
  List.filled_by(cells.size, at => {
    text = cells[at].text
    var ahead = cells[..at].count(cell => own_problem(cell) is none)
    if at >= @left.size and @original is some(cell) and own_problem(cell) is none { ahead += 1 }
    excess: Problem? = if @limit is some(most) and ahead >= most { :over_limit(most) } else { none }
    problem = own_problem(cells[at]) else excess
    Chip { text, problem, is_armed: @armed == text, is_repeated: @repeats.has(text) }
  })
}

const characters: List<Char> = ['a', 'a', 'A', 'b', 'c', '1', ',', ',', ' ', '"', '\n']

const keys: List<Key> = [
  :enter,
  :enter,
  :backspace,
  :backspace,
  :delete,
  :left,
  :left,
  :right,
  :home,
  :end,
  :escape,
]

test "a field agrees with the model" (seed: u64) {
  var rng = random.new(seed)
  limit: Size? = if rng.below(3) == 0 { none } else { rng.below(6) }
  var field = Field.new(Options { limit }), model = Model { limit }
  for _ in 0..300 {
    kind = rng.below(10)
    if kind == 0 {
      text =
        Text.from_chars(List.filled_by(rng.below(12), _ => characters[rng.below(characters.size)]))
      field.paste(text, no_digits)
      model.paste(text)
    } else {
      key: Key = if kind < 4 {
        :char(characters[rng.below(characters.size)])
      } else {
        keys[rng.below(keys.size)]
      }

      _ = field.press(key, no_digits)
      model.press(key)
    }

    expect field.chips() == model.chips()
    expect field.draft() == model.before + model.after
    expect field.caret() == Caret { gap: model.left.size, offset: model.before.size }
    expect field.reopened() == model.original?.text
  }
}
