fn screen_after(edit app: App, keys: Str) -> Text {
  var session = ui.Session.new((80, 12))
  session.send_keys(keys)
  session.render((edit provider) => with ui.View = edit provider { view(edit app) }).text()
}

test "a pasted list shows its problems, and is only sent once they're corrected" {
  var app = App.new()
  paste = "\x1b[200~\"Doe, Jo\" <jo@x.org>; JO@x.org; bo\x1b[201~"
  screen = screen_after(edit app, paste)
  expect screen.contains(`["Doe, Jo" <jo@x.org>] [bo] │`)
  expect screen.contains(`"Doe, Jo" <jo@x.org> is already there`)
  expect screen.contains("bo: needs an @")

  expect screen_after(edit app, "\r").contains("Not sent") and app.recipients.is_empty()

  _ = screen_after(edit app, "\x7f\r@x.org\r\r")
  expect app.recipients == [`"Doe, Jo" <jo@x.org>`, "bo@x.org"]
}
