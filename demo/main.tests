import ./helpers { frame_after, paste_of, screen_after }

test "a pasted list shows its problems, and is only sent once they're corrected" {
  var app = App.new()
  screen = screen_after(edit app, paste_of(`"Doe, Jo" <jo@x.org>; JO@x.org; bo`))
  expect screen.contains(`["Doe, Jo" <jo@x.org>] [bo] │`)
  expect screen.contains(`"Doe, Jo" <jo@x.org> is already there`)
  expect screen.contains("bo: needs an @")

  expect screen_after(edit app, "\r").contains("Not sent") and app.recipients.is_empty()

  _ = screen_after(edit app, "\x7f\r@x.org\r\r")
  expect app.recipients == [`"Doe, Jo" <jo@x.org>`, "bo@x.org"]
}

const three = "al@x.org, bo, cy@x.org"

test "the Shift keys, Ctrl-A and Ctrl-P select, and Enter doesn't send several selected chips" {
  (keys, expected) = each(
    ("\x1b[1;2D\x1b[1;2D", "[bo] [cy@x.org]"),
    ("\x1b[1;2H\x1b[1;2C", "[bo] [cy@x.org]"),
    ("\x1b[H\x1b[1;2F", "[al@x.org] [bo] [cy@x.org]"),
    ("\x01", "[al@x.org] [bo] [cy@x.org]"),
    ("\x10\x7f\x01", "[al@x.org] [cy@x.org]"),
  )

  var app = App.new()
  frame = frame_after(edit app, "{paste_of(three)}{keys}\r")
  expect ui.highlighted_text(frame).replace(" ", "").trim() == expected.replace(" ", "")
  expect app.recipients.is_empty() and not frame.text().contains("Not sent")
  expect frame.text().contains(layout.selection_help)
}

test "Ctrl-Y copies and Ctrl-X cuts, but neither empties the clipboard" {
  var app = App.new()
  _ = screen_after(edit app, "{paste_of(three)}\x19\x18")
  expect ScreenIo.write never called

  expect screen_after(edit app, "\x01\x19").contains("[al@x.org] [bo] [cy@x.org] │")
  screen = screen_after(edit app, "\x10\x18")
  expect screen.contains("[al@x.org] │ [cy@x.org]") and screen.contains("Copied bo")
  expect ScreenIo.write.calls.map(call => call.args.text)
    == [tui.copy_to_clipboard("al@x.org, bo, cy@x.org"), tui.copy_to_clipboard("bo")]
}

test "an entry that's only over the limit is compared by its address, and can be cut" {
  var app = App.new()
  five = paste_of("a@x.org; b@x.org; c@x.org; d@x.org; e@x.org")
  screen = screen_after(edit app, five + paste_of("Ed <E@x.org>"))
  expect app.field.size() == 5
  expect screen.contains("e@x.org is already there")
  expect screen.contains("e@x.org: over the limit of 4")
  expect screen_after(edit app, "\r")
    .contains("Not sent. Correct or delete e@x.org: over the limit of 4")
  expect screen_after(edit app, "\x10\x18").contains("Copied e@x.org")
  _ = screen_after(edit app, "\r")
  expect app.recipients == ["a@x.org", "b@x.org", "c@x.org", "d@x.org"]
}
