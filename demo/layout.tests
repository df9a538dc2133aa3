import random { Rng }
import ./helpers { frame_after, paste_of, screen_after }
import ./main { App }

fn addresses(count: Size) -> Text { List.filled_by(count, n => "user{n}@example.org").join(", ") }

test "after a long paste, the armed chip and the draft still show, and the problems give way" {
  var app = App.new()
  frame = frame_after(edit app, paste_of(addresses(30)) + "\x7f")
  expect ui.highlighted_text(frame).trim() == "[user29@example.org]"
  expect frame.text().count("over the limit of 4") == 8
  expect frame.text().contains("Not listed: 18 problems")
  expect screen_after(edit app, "zed").contains("[user29@example.org] zed│")
}

// Entries are made of these, which take different amounts of room or let a row end.
const pieces: List<Text> = ["a", "bcdefghi", "@", " ", "-", "\t", "東", "e\u{301}", "🇳🇿", "\n"]

// Most texts are short, and some are several screens long.
fn any_text(edit rng: Rng) -> Text {
  size = rng.below([4, 12, 60, 1500][rng.below(4)])
  List.filled_by(size, _ => pieces[rng.below(pieces.size)]).join("")
}

const some_keys: List<Text> = [
  "\x7f", "\x7f", "\x1b[3~", "\r", "\x1b[D", "\x1b[C", "\x1b[H", "\x1b[F", "\x1b[1;2D", "\x01",
  "\x10",
]

fn any_input(edit rng: Rng) -> Text {
  match rng.below(10) {
    0 => paste_of(addresses(rng.below(120)))
    1 => paste_of(`"` + any_text(edit rng) + `"`.repeat(rng.below(2)))
    2 => "z" + paste_of(any_text(edit rng).replace("\n", ""))
    3 => "\x1b[D".repeat(rng.below(20))
    else => some_keys[rng.below(some_keys.size)]
  }
}

fn without_spaces(text: Str) -> Text { Text.from_chars(text.chars.filter(c => not c.is_space())) }

// What's inside the box's border.
fn box_text(screen: Str) -> Text {
  rows = screen.lines().filter_map(line => line.strip_prefix("│")?.strip_suffix("│"))
  without_spaces(rows.join(""))
}

// The count on the last line that comes before this noun, if there is one.
fn left_out(screen: Str, noun: Str) -> Int {
  counts = screen.cut_text("Not listed: ").1 else return 0
  (start, rest) = counts.cut_text(" {noun}")
  if rest is none {
    0
  } else {
    start.words().last()?.replace(",", "").to_int() else panic("{counts}")
  }
}

fn expect_box_in_view(app: App, frame: tui.Frame) {
  (chips, draft, caret) = (app.field.chips(), app.field.draft(), app.field.caret())
  around = "{draft[..caret.offset].last_bytes(6)}│{draft[caret.offset..].first_bytes(6)}"
  expect box_text(frame.text()).contains(without_spaces(around))

  // A chip that may not fit has to show the end that's by the caret.
  highlighted = without_spaces(ui.highlighted_text(frame))
  for at, chip in chips {
    if not chip.is_armed or not (caret.gap - 1 <= at <= caret.gap) { continue }
    text = "[{chip.text}]"
    size = if text.size < 200 and text.count("\n") < 4 { text.size } else { 6 }
    part = if at < caret.gap { text.last_bytes(size) } else { text.first_bytes(size) }
    expect highlighted.contains(without_spaces(part))
  }
}

fn expect_problems_counted(app: App, frame: tui.Frame) {
  (chips, screen) = (app.field.chips(), frame.text())
  listed = frame.runs().count(row => row.first() is some(run) and run.style.color == :red)
  expect listed + left_out(screen, "problem") == chips.count(chip => chip.problem is not none)
  expect screen.contains(selection_help)
}

test "whatever is done, the caret and what's beside it show, and each problem is counted" (
  seed: u64,
) {
  var rng = random.new(seed), app = App.new()
  size = if rng.below(2) == 0 { (80, 24) } else { (80 + rng.below(60), 24 + rng.below(20)) }
  for _ in 0..12 {
    frame = frame_after(edit app, any_input(edit rng), size)
    expect_box_in_view(app, frame)
    expect_problems_counted(app, frame)
  }
}

test "duplicates that aren't listed are counted apart from the problems" {
  var app = App.new()
  screen = screen_after(edit app, paste_of(addresses(30)).repeat(2))
  expect screen.count("is already there") == 6 and screen.count("over the limit") == 2
  expect screen.contains("Not listed: 24 problems and 24 duplicates")
}

test "a box that scrolls says which rows it shows, and shows all of an armed chip that fits" {
  long = "{"x".repeat(1000)}@x.org"
  keys = each("\x7f", "\x1b[D\x1b[3~")
  var app = App.new()
  _ = screen_after(edit app, "{paste_of(addresses(100))}{"\x1b[D".repeat(50)}{paste_of(long)}")
  frame = frame_after(edit app, keys)
  expect without_spaces(ui.highlighted_text(frame)) == "[{long}]"
  expect frame.text().contains("To (rows ")
}

test "a small screen can be drawn too" {
  var app = App.new()
  _ = frame_after(edit app, paste_of(addresses(30)) + "\x7f", (each(0, 1, 3, 20), each(0, 1, 6, 7)))
  expect app.field.chips().any(chip => chip.is_armed)
}

test "a long entry is shortened, so that its reason shows" {
  var app = App.new()
  list =
    `"Ann Lee <ann@example.org>, Bo Chan <bo@example.org>, Cy Diaz <cy@example.org>, di@example.org`
  lines = screen_after(edit app, paste_of(list) + "\r")
    .lines()
    .filter(line => line.ends_with("…: a quote isn't closed"))
  expect lines is [notice, problem]
    and notice.starts_with(`Not sent. Correct or delete "Ann Lee`)
    and problem.starts_with(`"Ann Lee`)
}

test "whatever an entry is, each line about it ends with the whole reason" (seed: u64) {
  var rng = random.new(seed), app = App.new()
  paste = paste_of(`"x` + any_text(edit rng) + `"`.repeat(rng.below(2)))
  size = (80 + rng.below(2) * rng.below(60), 400)  // This is tall enough to list every line.
  lines = frame_after(edit app, paste.repeat(2), size).text().lines().map(line => copy line)
  expect lines.count(line => line.ends_with(" is already there")) == 1

  problem = app.field.chips()[0].problem else return
  screen = frame_after(edit app, "\r", size).text()
  expect screen.lines().filter(line => line.ends_with(": {problem}")) is [notice, _]
    and notice.starts_with("Not sent")
}
