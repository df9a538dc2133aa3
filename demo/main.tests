fn screen_after(edit app: App, keys: Str) -> Text {
  var session = ui.Session.new((80, 12))
  session.send_keys(keys)
  session.render((edit provider) => with ui.View = edit provider { view(edit app) }).text()
}

test "a pasted list shows its problems, and is only sent once they're corrected" {
  var app = App.new()
  paste = "\x1b[200~\"Doe, Jo\" <jo@x.org>; JO@x.org; bo\x1b[201~"
  screen = screen_after(edit app, paste)
  expect screen.contains(`["Doe, Jo" <jo@x.org>] [bo] │`)
  expect screen.contains(`"Doe, Jo" <jo@x.org> is already there`)
  expect screen.contains("bo: needs an @")

  expect screen_after(edit app, "\r").contains("Not sent") and app.recipients.is_empty()

  _ = screen_after(edit app, "\x7f\r@x.org\r\r")
  expect app.recipients == [`"Doe, Jo" <jo@x.org>`, "bo@x.org"]
}

// Pastes some text and presses Enter.
fn sent_after(paste: Str) -> List<Text> {
  var app = App.new()
  _ = screen_after(edit app, "\x1b[200~{paste}\x1b[201~\r")
  app.recipients
}

test "a spreadsheet's row of recipients isn't sent as one, or dropped as a duplicate" {
  row = "Jo <jo@x.org>\tAl <al@x.org>"
  expect sent_after(each("jo@x.org\tal@x.org", row, "al@x.org, {row}")).is_empty()
}

test "a recipient isn't printed as two lines, or with a terminal's commands" {
  expect sent_after(each("\"Doe\nJo\" <jo@x.org>", "jo\x1b[2J@x.org")).is_empty()
}

test "an address isn't sent twice if one copy has an invisible mark" {
  mark = each("\u{feff}", "\u{200b}")
  marked = each("#ann@x.org", "ann@x.org#", "Ann <#ann@x.org>", "#<ann@x.org>", "<Ann@x.org>#")
    .replace("#", mark)
  expect sent_after("ann@x.org, {marked}") == ["ann@x.org"]
  expect sent_after("{marked}, ann@x.org") == [marked]
}

const ways_to_write: List<Text> = ["#", "<#>", "Jo <#>", "# <#>", `"#" <#>`, `"Jo @ Home, Ltd"<#>`]

test "whatever is between two recipients, both are sent or neither is" {
  jo = ways_to_write[each(0..ways_to_write.size)].replace("#", "jo@x.org")
  for way in ways_to_write {
    al = way.replace("#", "al@x.org")
    expect sent_after("al@x.org; {jo}; {al}") == ["al@x.org", jo]
    for gap in ["", " ", "\t", "\u{a0}", "，", " and "] {
      expect sent_after("{jo}{gap}{al}").size != 1
      expect sent_after("al@x.org; {jo}{gap}{al}").size != 1
    }
  }
}

test "whatever is sent is safe to print" (name: Text, user: Text) {
  entry = "{name} <{user}@x.org>"
  expect check_address(entry) is not none or not entry.chars.any(c => c.is_unsafe_to_print())
}
