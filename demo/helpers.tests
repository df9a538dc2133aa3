import extra/term_ui as ui
import extra/tui
import ./main { App, view }

pub fn frame_after(edit app: App, keys: Str, size: (Int, Int) = (80, 24)) -> tui.Frame {
  var session = ui.Session.new(size)
  session.send_keys(keys)
  session.render((edit provider) => with ui.View = edit provider { view(edit app) })
}

pub fn screen_after(edit app: App, keys: Str) -> Text { frame_after(edit app, keys).text() }

// What a terminal sends for a paste.
pub fn paste_of(text: Str) -> Text { "\x1b[200~{text}\x1b[201~" }
