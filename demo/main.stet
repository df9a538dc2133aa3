// A recipient box in the terminal. It prints the addresses when Enter is pressed with no draft.
//
// This file shows how an app makes a field and passes it input. address.stet has the check and the
// rule for duplicates, and layout.stet draws the field.
import io
import screen_io { ScreenIo }
import tagfield { Field, Key, Move, Options }
import terminal
import extra/term_ui as ui
import extra/tui
import ./address { address_key, check_address }
import ./layout { Message }

pub type App { pub field: Field, notice: Message = Message {}, pub recipients: List<Text> = [] }

pub fn App.new() -> App {
  options = Options { separators: ",;", limit: 4, key_of: address_key, prefix: "mailto:" }
  App { field: Field.new(options) }
}

// Returns false if the event was of no use.
pub fn App.handle(edit self, event: tui.Event) -> Bool {
  @notice = Message {}
  match event {
    :paste(text) => @field.paste(text, check_address)
    :key(pressed, :plain) => {
      key = field_key(pressed) else return false
      if not @field.press(key, check_address) and key == :enter { @send() }
    }
    :key(pressed, :shift) => return @field.press_with_shift(field_move(pressed) else return false)
    :key(:char('a'), :ctrl) => @field.select_all(check_address)
    :key(:char('p'), :ctrl) => @field.select_problems(check_address)
    :key(:char('y'), :ctrl) => @put_on_clipboard(@field.copy_selection())  // Ctrl-C quits.
    :key(:char('x'), :ctrl) => @put_on_clipboard(@field.cut_selection())
    else => return false
  }

  true
}

// The text is shown too, since some terminals ignore the request.
fn App.put_on_clipboard(edit self, text: Str) {
  if text.is_empty() { return }
  ScreenIo.write(tui.copy_to_clipboard(text))
  @notice = Message { subject: "Copied {text}" }
}

fn App.send(edit self) {
  @recipients = @field.submit(check_address) catch e {
    @notice = Message { subject: "Not sent. Correct or delete {e.entry}", reason: ": {e.problem}" }
    return
  }

  ui.quit()
}

fn field_key(key: tui.Key) -> Key? {
  match key {
    :char(c) => :char(c)
    :enter => :enter
    :backspace => :backspace
    :delete => :delete
    :left => :left
    :right => :right
    :home => :home
    :end => :end
    :escape => :escape
    else => none
  }
}

fn field_move(key: tui.Key) -> Move? {
  match key {
    :left => :left
    :right => :right
    :home => :home
    :end => :end
    else => none
  }
}

pub fn view(edit app: App) {
  ui.intercept_keys(event => app.handle(event))
  ui.with_size((columns, rows) => layout.show(app.field, app.notice, columns, rows))
}

fn main() -> u8 {
  var app = App.new()
  (ending, signal) = terminal.full_screen(2s, screen => with ScreenIo = screen.io() {
    ui.run(edit app, (edit next, edit provider) => with ui.View = edit provider { view(edit next) })
  }) catch e {
    return io.report(1, "can't use the terminal: {e}")
  }

  if signal is some(received) { Signals.exit_with_signal(received) }
  if ending is :interrupted { return 130 }
  for recipient in app.recipients { Console.print(recipient) }
  0
}
