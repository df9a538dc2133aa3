// A recipient box in the terminal. It prints the addresses when Enter is pressed with no draft.
import io
import screen_io { ScreenIo }
import tagfield { Chip, Field, Key, Move, Options, default_key }
import terminal
import extra/term_ui as ui
import extra/tui { Run, Style }

type App { field: Field, notice: Text = "", recipients: List<Text> = [] }

// The address in "Ann <ann@example.org>", or else the whole entry.
fn address_in(entry: Str) -> Str {
  (name, rest) = entry.cut_last('<')
  address = rest?.strip_suffix(">") else return entry
  if is_name_for(name.trim(), address) { address } else { entry }
}

// Outside quotes, an @ may belong to another recipient, who mustn't pass for part of a name.
fn is_name_for(name: Str, address: Str) -> Bool {
  is_quoted = name.starts_with(`"`) and name.ends_with(`"`) and name.count(`"`) == 2
  is_quoted or name == address or not name.has('@')
}

// The inner call drops any invisible mark that quotes kept after the >, which would hide the
// address.
fn address_key(entry: Str) -> Text { default_key(address_in(default_key(entry))) }

fn check_address(entry: Str) -> Text? {
  if entry.chars.any(c => c.is_unsafe_to_print()) { return "can't have a control character" }
  address = address_in(entry)
  if address.count("@") > 1 { return "has more than one @" }
  (user, domain) = address.cut('@')
  if domain is none { return "needs an @" }
  if user.is_empty() or domain == "" { return "needs something on each side of the @" }
  if address.chars.any(c => c.is_space()) { "can't have a space" } else { none }
}

fn App.new() -> App {
  options = Options { separators: ",;", limit: 4, key_of: address_key, prefix: "mailto:" }
  App { field: Field.new(options) }
}

fn field_key(key: tui.Key) -> Key? {
  match key {
    :char(c) => :char(c)
    :enter => :enter
    :backspace => :backspace
    :delete => :delete
    :left => :left
    :right => :right
    :home => :home
    :end => :end
    :escape => :escape
    else => none
  }
}

fn field_move(key: tui.Key) -> Move? {
  match key {
    :left => :left
    :right => :right
    :home => :home
    :end => :end
    else => none
  }
}

fn App.handle(edit self, event: tui.Event) -> Bool {
  @notice = ""
  match event {
    :paste(text) => @field.paste(text, check_address)
    :key(pressed, :plain) => {
      key = field_key(pressed) else return false
      if not @field.press(key, check_address) and key == :enter { @send() }
    }
    :key(pressed, :shift) => return @field.press_with_shift(field_move(pressed) else return false)
    :key(:char('a'), :ctrl) => @field.select_all(check_address)
    :key(:char('p'), :ctrl) => @field.select_problems(check_address)
    :key(:char('y'), :ctrl) => @put_on_clipboard(@field.copy_selection())  // Ctrl-C quits.
    :key(:char('x'), :ctrl) => @put_on_clipboard(@field.cut_selection())
    else => return false
  }

  true
}

// The text is shown too, since some terminals ignore the request.
fn App.put_on_clipboard(edit self, text: Str) {
  if text.is_empty() { return }
  ScreenIo.write(tui.copy_to_clipboard(text))
  @notice = "Copied {text}"
}

fn App.send(edit self) {
  @recipients = @field.submit(check_address) catch e {
    @notice = "Not sent. Correct or delete {e.entry}"
    return
  }

  ui.quit()
}

fn chip_runs(chip: Chip) -> List<Run> {
  style = Style {
    color: if chip.problem is none { :cyan } else { :red },
    underline: chip.is_repeated,
    reverse: chip.is_armed,
  }

  [Run { text: "[{chip.text}]", style }, Run { text: " " }]
}

fn field_runs(field: Field) -> List<Run> {
  (chips, draft, caret) = (field.chips(), field.draft(), field.caret())
  chips[..caret.gap].flat_map(chip_runs)
    + [Run { text: "{draft[..caret.offset]}│{draft[caret.offset..]} " }]
    + chips[caret.gap..].flat_map(chip_runs)
}

const selection_help = "Select: Shift-←/→/Home/End, ^A all, ^P problems. ^Y copies, and ^X cuts."

fn view(edit app: App) {
  ui.intercept_keys(event => app.handle(event))
  ui.panel("To", () => ui.styled_text(field_runs(app.field)))
  ui.label("Backspace arms a chip, and Enter then reopens it. Ctrl-C quits.", Style { dim: true })
  ui.label(selection_help, Style { dim: true })
  ui.label(app.notice, Style { bold: true })
  for chip in app.field.chips() {
    if chip.is_repeated { ui.label("{chip.text} is already there") }
    if chip.problem is some(problem) { ui.label("{chip.text}: {problem}", Style { color: :red }) }
  }
}

fn main() -> u8 {
  var app = App.new()
  (ending, signal) = terminal.full_screen(2s, screen => with ScreenIo = screen.io() {
    ui.run(edit app, (edit next, edit provider) => with ui.View = edit provider { view(edit next) })
  }) catch e {
    return io.report(1, "can't use the terminal: {e}")
  }

  if signal is some(received) { Signals.exit_with_signal(received) }
  if ending is :interrupted { return 130 }
  for recipient in app.recipients { Console.print(recipient) }
  0
}
