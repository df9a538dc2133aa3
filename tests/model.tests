// Compares every call of the field with a slow, plain model over long random sessions. The model
// shares no code with the package. Each session draws its separators, its limit, its prefix and its
// rule for duplicates, and its check changes its mind along the way.
import random { Rng }
import tagfield { Caret, Chip, Field, Key, Move, Options, Problem, Unresolved }
import unicode

// The problem is the one that the entry had when it was finished, or last submitted.
data Cell { text: Text, problem: Problem? }

const line_breaks = "\n\u{b}\u{c}\r\u{85}\u{2028}\u{2029}"

// A space, or one of the invisible marks that the sessions use.
fn is_spacing(c: Char) -> Bool { c.is_space() or c is '\u{feff}' | '\u{202c}' }

fn trimmed(text: Str) -> Str { unicode.trim_where(text, is_spacing) }

// The text before the first separator outside quotes, and after it if there is one.
data Cut { piece: Text, rest: Text? = none, is_open: Bool = false }

fn cut_entry(text: Str, separators: Str) -> Cut {
  chars = text.char_list()
  breaks = "{separators}{line_breaks}".char_list()
  var at = 0, may_open = true
  while at < chars.size {
    if breaks.has(chars[at]) {
      return Cut { piece: Text.from_chars(chars[..at]), rest: Text.from_chars(chars[at + 1..]) }
    }

    if may_open and chars[at] == '"' {
      at += 2 + (chars[at + 1..].find('"') else return Cut { piece: text, is_open: true })
    } else {
      may_open = is_spacing(chars[at])
      at += 1
    }
  }

  Cut { piece: text }
}

fn meaning(piece: Str) -> Text {
  text = trimmed(piece)
  inner = text.strip_prefix(`"`)?.strip_suffix(`"`) else return text
  if inner.replace(`""`, "").has('"') { text } else { inner.replace(`""`, `"`) }
}

fn without_leading_spaces(text: Str) -> Text {
  chars = text.char_list()
  Text.from_chars(chars[chars.find_where(c => not is_spacing(c)) else chars.size..])
}

// The offsets between the characters that a person sees, and at either end.
fn caret_stops(draft: Str) -> List<Int> {
  var stops: List<Int> = [0], offset = 0
  for character in unicode.graphemes(draft) {
    offset += character.size
    stops.push(offset)
  }

  stops
}

// The default rule for duplicates, for the characters that the sessions use.
fn folded(entry: Str) -> Text {
  visible = entry.replace("\u{feff}", "").replace("\u{202c}", "")
  unicode.trim(visible).lower_ascii().replace("É", "é").replace("é", "e\u{301}")
}

fn itself(entry: Str) -> Text { entry }

fn first_character(entry: Str) -> Text { Text.from_chars(entry.char_list().first_items(1)) }

fn refusal(entry: Str, banned: Char) -> Text? {
  if entry.char_list().has(banned) { "{entry} has {banned}" } else { none }
}

data Model {
  separators: Text,
  limit: Size?,
  key_of: fn(Str) -> Text,
  prefix: Text,
  banned: Char = '1',
  left: List<Cell> = [],
  right: List<Cell> = [],
  before: Text = "",
  after: Text = "",
  // The selected chips, in any order.
  armed: List<Text> = [],
  // This is none until a move, and again once the selection ends.
  anchor: Int? = none,
  // The selection was made by a Ctrl-click, or by select problems.
  is_picked: Bool = false,
  original: Cell? = none,
  repeats: List<Text> = [],
}

fn Model.cells(self) -> List<Cell> { @left + @right }

fn Model.check(self, entry: Str) -> Text? { refusal(entry, @banned) }

// The text is one entry, but has a separator before a quote that looks as if it was left open.
fn Model.hides_entries(self, text: Str) -> Bool {
  cut = cut_entry(text, @separators)
  if cut.rest is not none or meaning(text) != text { return false }
  (chars, breaks) = (text.char_list(), "{@separators}{line_breaks}".char_list())
  first = chars.find_where(c => breaks.has(c)) else return false
  for at in first + 1..chars.size - 1 {
    (previous, next) = (chars[at - 1], chars[at + 1])
    closes = chars[at] == '"' and cut_entry(Text.from_chars(chars[..at]), @separators).is_open
    begins_word =
      (is_spacing(previous) or breaks.has(previous)) and next != '"' and not is_spacing(next)
    if closes and begins_word { return true }
  }

  cut.is_open
}

// What a piece with no open quote means, once it has lost any prefix.
fn Model.entry_of(self, piece: Str) -> Text {
  text = trimmed(piece)
  stops = "\"{@separators}{line_breaks}".char_list()
  can_match = @prefix != "" and not @prefix.chars.any(c => stops.has(c))
  has_prefix = text.lower_ascii().starts_with(@prefix.lower_ascii())
    and text.size > @prefix.size
    and caret_stops(text).has(@prefix.size)
  if not can_match or not has_prefix or @hides_entries(text) { return meaning(piece) }
  without_leading_spaces(text[@prefix.size..])
}

fn Model.checked(self, text: Str) -> Cell {
  if @hides_entries(text) { return Cell { text, problem: :open_quote } }
  Cell { text, problem: @check(text).map(reason => Problem.invalid(reason)) }
}

fn Model.are_duplicates(self, a: Str, b: Str) -> Bool {
  a == b or (@key_of(a) == @key_of(b) and not @hides_entries(a) and not @hides_entries(b))
}

fn Model.place(edit self, cell: Cell) {
  if @cells().first_where(other => @are_duplicates(other.text, cell.text)) is some(same) {
    @repeats.push(same.text)
  } else {
    @left.push(cell)
  }
}

// Types text, and says whether that ended an entry.
fn Model.write(edit self, text: Str) -> Bool {
  @before.add(text)
  var has_ended = false
  loop {
    @before = without_leading_spaces(@before)
    cut = cut_entry(@before, @separators)
    @before = cut.rest else return has_ended
    entry = @entry_of(cut.piece)
    if entry.is_empty() { continue }
    @place(@checked(entry))
    (has_ended, @original) = (true, none)
  }
}

fn Model.finish(edit self) {
  _ = @write(replace(edit @after, ""))
  text = meaning(@before)
  if cut_entry(@before, @separators).is_open {
    @place(Cell { text, problem: :open_quote })
  } else if text != "" {
    @place(@checked(@entry_of(@before)))
  }

  (@before, @original) = ("", none)
}

fn Model.checked_again(self, cells: [Cell]) -> List<Cell> {
  cells.map(cell => if cell.problem == :open_quote { cell } else { @checked(cell.text) })
}

// Finishes the draft, and moves past this many chips: to the left of the draft, if it's negative.
fn Model.leave(edit self, steps: Int) {
  start = @left.size
  @finish()
  cells = @cells()
  gap = if steps < 0 { start + steps } else { @left.size + steps }
  (@left, @right) = (cells[..gap], cells[gap..])
}

fn Model.drop(edit self, text: Str) {
  @left.retain(cell => cell.text != text)
  @right.retain(cell => cell.text != text)
}

fn Model.is_plain(self, text: Str) -> Bool {
  cut_entry(text, @separators) == Cut { piece: text } and @entry_of(text) == text
}

fn Model.joined(self, cells: [Cell]) -> Text {
  separator = @separators.char_list().first() else '\n'
  cells
    .map(cell => if @is_plain(cell.text) {
      cell.text
    } else {
      `"` + cell.text.replace(`"`, `""`) + `"`
    })
    .join(if separator.is_space() { "{separator}" } else { "{separator} " })
}

fn Model.reopen(edit self, text: Str) {
  cell = @cells()[@position(text)]
  @put_caret(@position(text))
  @drop(text)
  @original = cell
  if @is_plain(text) or cell.problem == :open_quote {
    @before = text
  } else {
    (@before, @after) = (`"` + text.replace(`"`, `""`), `"`)
  }
}

fn Model.begin(edit self) {
  (@armed, @anchor, @is_picked, @repeats) = ([], none, false, [])
}

fn Model.has_draft(self) -> Bool { @before + @after != "" or @original is not none }

fn Model.position(self, text: Str) -> Int {
  @cells().find_where(cell => cell.text == text) else panic("no such chip")
}

fn Model.put_caret(edit self, gap: Int) {
  cells = @cells()
  (@left, @right) = (cells[..gap], cells[gap..])
}

// Puts the anchor behind a chip that was armed, and the caret ahead of it.
fn Model.drop_anchor(edit self, is_forward: Bool) {
  if @anchor is not none or @is_picked or @armed.is_empty() { return }
  at = @position(@armed[0])
  @anchor = if is_forward { at } else { at + 1 }
  @put_caret(if is_forward { at + 1 } else { at })
}

// Takes the caret to a gap, and selects what's between it and the anchor.
fn Model.stretch(edit self, gap: Int) {
  anchor = @anchor else @left.size
  @put_caret(gap)
  @armed = @cells()[min(anchor, gap)..max(anchor, gap)].map(cell => cell.text)
  @anchor = if @armed.is_empty() { none } else { anchor }
  @is_picked = false
}

fn Model.press_with_shift(edit self, move: Move) -> Bool {
  @repeats = []
  if @has_draft() { return false }
  is_forward = move is :right | :end
  @drop_anchor(is_forward)
  room = if is_forward { @right.size } else { @left.size }
  if room == 0 { return not @armed.is_empty() }
  steps = if move is :left | :right { 1 } else { room }
  @stretch(@left.size + if is_forward { steps } else { -steps })
  true
}

// Finishes any draft, and keeps any selection.
fn Model.settle(edit self) {
  @repeats = []
  @finish()
}

fn Model.select_to(edit self, text: Str) {
  @settle()
  at = @position(text)
  @drop_anchor(is_forward: @armed.all(armed => @position(armed) <= at))
  @stretch(if at < (@anchor else @left.size) { at } else { at + 1 })
}

fn Model.select_all(edit self) {
  @settle()
  @anchor = 0
  @stretch(@cells().size)
}

fn Model.toggle(edit self, text: Str) {
  @settle()
  if @armed.has(text) { @armed.retain(other => other != text) } else { @armed.push(text) }
  (@anchor, @is_picked) = (none, not @armed.is_empty())
  @put_caret(@position(text) + 1)
}

fn Model.select_problems(edit self) {
  @begin()
  @finish()
  @armed = @chips().filter(chip => chip.problem is not none).map(chip => chip.text)
  @is_picked = not @armed.is_empty()
  if @armed.last() is some(text) { @put_caret(@position(text) + 1) }
}

fn Model.selected(self) -> List<Cell> { @cells().filter(cell => @armed.has(cell.text)) }

fn Model.drop_selected(edit self) {
  @put_caret(@position(@selected()[0].text))
  for text in copy @armed { @drop(text) }
  @begin()
}

// Finishes the draft, and puts the caret just after the chip that was clicked. Returns its text.
fn Model.click(edit self, at: Size) -> Text {
  text = @cells()[at].text
  @begin()
  @finish()
  @leave(@position(text) + 1 - @left.size)
  text
}

fn Model.add(edit self, entries: [Text]) {
  @begin()
  for text in entries {
    if text != "" { @place(@checked(text)) }
  }
}

fn Model.type_text(edit self, text: Str) {
  repeats = @repeats
  @begin()
  if @before + @after == "" and text.chars.all(c => is_spacing(c)) { @repeats = repeats }
  _ = @write(text)
}

fn Model.paste(edit self, text: Str) {
  breaks = "{@separators}{line_breaks}".char_list()
  if @before + @after != "" and text != "" and not text.chars.any(c => breaks.has(c)) {
    @type_text(text)
    return
  }

  @begin()
  (was_empty, with_fragment) = (@before + @after == "", @before + text)
  if @write(text) or was_empty { @finish() } else { @before = with_fragment }
}

// Types the draft as far as the end of the caret's entry, swaps that entry, and finishes the rest.
fn Model.complete(edit self, suggestion: Str) {
  @begin()
  hid_entries = @original is some(cell) and @hides_entries(cell.text)
  _ = @write("")
  cut = cut_entry(@before + @after, @separators)
  at_caret = meaning(cut.piece)
  if hid_entries and @hides_entries(at_caret) { @place(@checked(at_caret)) }
  if suggestion != "" { @place(@checked(suggestion)) }
  (@before, @after) = (cut.rest else "", "")
  @finish()
}

// A key is left to the app if all that it did was what any input does: end the selection, and the
// pointers.
fn Model.press(edit self, key: Key) -> Bool {
  if key is :backspace | :delete and not @armed.is_empty() {
    @drop_selected()
    return true
  }

  if key == :enter and @armed.size > 1 {
    @repeats = []
    return true
  }

  var idle = copy self
  idle.begin()
  is_for_field = key is :char(_) or (key == :escape and not @armed.is_empty())
  @obey(key)
  is_for_field or self != idle
}

// Erases this part of the draft, unless it has the opening quote of a correction that's quoted from
// end to end. Then the two quotes go instead.
fn Model.erase(edit self, start: Int, end: Int) {
  draft = @before + @after
  is_quoted = meaning(draft) != trimmed(draft)
  if @original is not none and is_quoted and start <= draft.find_or_end('"') < end {
    (ahead, behind) = (draft.cut('"').0, draft.cut_last('"').1 else "")
    bare = ahead + draft[ahead.size + 1..draft.size - behind.size - 1] + behind
    caret = max(@before.size - 1, start)
    (@before, @after) = (bare[..caret], bare[caret..])
  } else {
    (@before, @after) = (draft[..start], draft[end..])
  }
}

fn Model.obey(edit self, key: Key) {
  (armed, draft, at) = (@armed, @before + @after, @before.size)
  previous = caret_stops(draft).last_where(stop => stop < at) else at
  next = caret_stops(draft).first_where(stop => stop > at) else at
  if key is not :char(_) { @begin() }
  match key {
    :char(c) => @type_text("{c}")
    :enter => if armed is [text] { @reopen(text) } else { @finish() }
    :escape => if @original.take() is some(cell) {
      (@before, @after) = ("", "")
      @place(cell)
    }
    :backspace | :delete => if draft == "" {
      neighbor = if key == :backspace { @left.last() } else { @right.first() }
      if neighbor is some(cell) { (@armed, @original) = ([cell.text], none) }
    } else if key == :backspace {
      @erase(previous, at)
    } else {
      @erase(at, next)
    }
    :left | :home => if at > 0 {
      to = if key == :left { previous } else { 0 }
      (@before, @after) = (draft[..to], draft[to..])
    } else if not @left.is_empty() {
      @leave(if key == :left { -1 } else { -@left.size })
    }
    :right | :end => if at < draft.size {
      to = if key == :right { next } else { draft.size }
      (@before, @after) = (draft[..to], draft[to..])
    } else if not @right.is_empty() {
      @leave(if key == :right { 1 } else { @right.size })
    }
  }
}

fn Model.chips(self) -> List<Chip> {
  cells = @cells()
  List.filled_by(cells.size, at => {
    text = cells[at].text
    var ahead = cells[..at].count(cell => cell.problem is none)
    if at >= @left.size and @original is some(cell) and cell.problem is none { ahead += 1 }
    excess: Problem? = if @limit is some(most) and ahead >= most { :over_limit(most) } else { none }
    problem = cells[at].problem else excess
    Chip { text, problem, is_armed: @armed.has(text), is_repeated: @repeats.has(text) }
  })
}

// A session draws its characters from one of these. With few of them, entries are often duplicates.
const alphabets: List<Text> = [
  "aaAbc1,, \"\n",
  "aA1,;、 \"\r\n\t\u{a0}\u{2028}",
  "eéÉ\u{301}1,、 \"",
  "aAe\u{301}\u{feff}\u{202c}\u{200c},, \"",
  "🇳🇿👩🚀\u{200d}\u{301},;\"",
]

const separator_sets: List<Text> = [",", ",", ";,", " ", ", ", "、é", "\u{301}", "\u{feff}", ""]

const keys: List<Key> = [
  :enter,
  :enter,
  :backspace,
  :backspace,
  :delete,
  :left,
  :left,
  :right,
  :home,
  :end,
  :escape,
]

type Dice { rng: Rng, alphabet: List<Char> }

fn Dice.below(edit self, count: Int) -> Int { @rng.below(count) }

fn Dice.character(edit self) -> Char { @alphabet[@rng.below(@alphabet.size)] }

fn Dice.text(edit self, longest: Size) -> Text {
  Text.from_chars(List.filled_by(@below(longest + 1), _ => @character()))
}

// Presses a key or pastes, in both.
fn use_keyboard(edit field: Field, edit model: Model, edit dice: Dice) {
  kind = dice.below(12)
  if kind == 0 {
    text = dice.text(11)
    field.paste(text, entry => model.check(entry))
    model.paste(text)
  } else if kind >= 10 {
    for _ in 0..=dice.below(3) {
      move = Move.all[dice.below(Move.all.size)]
      expect field.press_with_shift(move) == model.press_with_shift(move)
      expect_same(field, model)
    }
  } else {
    key: Key = if kind < 4 { :char(dice.character()) } else { keys[dice.below(keys.size)] }
    expect field.press(key, entry => model.check(entry)) == model.press(key)
  }
}

type Click = arm | select_to | toggle | select_all | select_problems | reopen | remove | gap | draft

fn use_mouse(edit field: Field, edit model: Model, edit dice: Dice) {
  cells = model.cells()
  match Click.all[dice.below(Click.all.size)] {
    :arm | :select_to | :toggle | :reopen | :remove if cells.is_empty() => {}
    :arm => {
      at = dice.below(cells.size)
      field.arm(at, entry => model.check(entry))
      model.armed = [model.click(at)]
    }
    :select_to => {
      at = dice.below(cells.size)
      field.select_to(at, entry => model.check(entry))
      model.select_to(cells[at].text)
    }
    :select_all => {
      field.select_all(entry => model.check(entry))
      model.select_all()
    }
    :toggle => for _ in 0..=dice.below(3) {
      at = dice.below(field.size())
      text = model.cells()[at].text
      field.toggle(at, entry => model.check(entry))
      model.toggle(text)
      expect_same(field, model)
    }
    :select_problems => {
      field.select_problems(entry => model.check(entry))
      model.select_problems()
    }
    :reopen => {
      at = dice.below(cells.size)
      field.reopen(at, entry => model.check(entry))
      model.reopen(model.click(at))
    }
    :remove => {
      at = dice.below(cells.size)
      expect field.remove(at) == cells[at].text
      model.begin()
      model.drop(cells[at].text)
    }
    :gap => {
      gap = dice.below(cells.size + 1)
      field.move_to_gap(gap, entry => model.check(entry))
      model.begin()
      model.leave(gap - model.left.size)
    }
    :draft => {
      draft = model.before + model.after
      offset = dice.below(draft.size + 3)
      field.move_in_draft(offset)
      model.begin()
      to = caret_stops(draft).last_where(stop => stop <= offset) else 0
      (model.before, model.after) = (draft[..to], draft[to..])
    }
  }
}

type Call = type_text | add | complete | finish | submit | copy_range | cut | change_check

// Makes one of the calls that an app makes by itself, in both.
fn use_app(edit field: Field, edit model: Model, edit dice: Dice) {
  text = dice.text(5)
  match Call.all[dice.below(Call.all.size)] {
    :type_text => {
      field.type_text(text, entry => model.check(entry))
      model.type_text(text)
    }
    :add => {
      entries = List.filled_by(dice.below(4), _ => dice.text(3))
      field.add(entries, entry => model.check(entry))
      model.add(entries)
    }
    :complete => {
      field.complete(text, entry => model.check(entry))
      model.complete(text)
    }
    :finish => {
      field.finish(entry => model.check(entry))
      model.begin()
      model.finish()
    }
    :submit => {
      model.begin()
      model.finish()
      model.left = model.checked_again(model.left)
      model.right = model.checked_again(model.right)
      expect_submit(edit field, model)
    }
    :copy_range => {
      cells = model.cells()
      end = dice.below(cells.size + 1)
      start = dice.below(end + 1)
      expect field.copy_range(start, end) == model.joined(cells[start..end])
      expect field.copy_all() == model.joined(cells)
    }
    :cut => {
      expect field.cut_selection() == model.joined(model.selected())
      if not model.armed.is_empty() { model.drop_selected() }
    }
    :change_check => model.banned = dice.character()
  }
}

fn expect_submit(edit field: Field, model: Model) {
  chips = model.chips()
  for at, chip in chips {
    if chip.problem is some(problem) {
      _ = field.submit(entry => model.check(entry)) catch failure {
        expect failure == Unresolved { at, entry: chip.text, problem }
        return
      }

      panic("{chip.text} was submitted")
    }
  }

  expect field.submit(entry => model.check(entry)) == chips.map(chip => chip.text)
}

fn expect_same(field: Field, model: Model) {
  expect field.chips() == model.chips() and field.size() == model.cells().size
  expect field.draft() == model.before + model.after
  expect field.caret() == Caret { gap: model.left.size, offset: model.before.size }
  expect field.reopened() == model.original?.text
  expect field.copy_selection() == model.joined(model.selected())
}

// Returns a new field, and its model.
fn new_pair(edit dice: Dice, has_prefix: Bool) -> (Field, Model) {
  separators = separator_sets[dice.below(separator_sets.size)]
  limit: Size? = if dice.below(3) == 0 { none } else { dice.below(6) }
  prefix = if has_prefix { "{dice.character()}{dice.text(1)}" } else { "" }
  options = Options { separators, limit, prefix }
  model = Model { separators, limit, key_of: folded, prefix }
  match dice.below(4) {
    0 => (
      Field.new(Options { ..options, key_of: tagfield.exact }),
      Model { ..model, key_of: itself },
    )
    1 => (
      Field.new(Options { ..options, key_of: first_character }),
      Model { ..model, key_of: first_character },
    )
    else => (Field.new(options), model)
  }
}

// Some sessions use only the keyboard, since a click usually ends a draft before it grows long.
test "a field agrees with the model" (seed: u64) {
  alphabet = alphabets[each(0..alphabets.size)].char_list()
  uses_only_keyboard = each(true, false)
  var dice = Dice { rng: random.new(seed), alphabet }
  var (field, model) = new_pair(edit dice, has_prefix: each(false, true))
  for _ in 0..300 {
    match if uses_only_keyboard { 0 } else { dice.below(8) } {
      5 | 6 => use_mouse(edit field, edit model, edit dice)
      7 => use_app(edit field, edit model, edit dice)
      else => use_keyboard(edit field, edit model, edit dice)
    }

    expect_same(field, model)
  }
}
