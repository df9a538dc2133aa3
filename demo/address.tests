import tagfield { Chip }
import ./helpers { frame_after, paste_of, screen_after }
import ./main { App }

// Pastes some text and presses Enter.
fn sent_after(paste: Str) -> List<Text> {
  var app = App.new()
  _ = screen_after(edit app, paste_of(paste) + "\r")
  app.recipients
}

test "an address that's copied from a link is sent without its mailto:, and only once" {
  expect sent_after("mailto:di@x.org; MAILTO:al@x.org; di@x.org") == ["di@x.org", "al@x.org"]
}

test "a spreadsheet's row of recipients isn't sent as one, or dropped as a duplicate" {
  row = "Jo <jo@x.org>\tAl <al@x.org>"
  expect sent_after(each("jo@x.org\tal@x.org", row, "al@x.org, {row}")).is_empty()
}

test "a recipient isn't printed as two lines, or with a terminal's commands" {
  expect sent_after(each("\"Doe\nJo\" <jo@x.org>", "jo\x1b[2J@x.org")).is_empty()
}

test "an address isn't sent twice if one copy has an invisible mark" {
  mark = each("\u{feff}", "\u{200b}")
  marked = each("#ann@x.org", "ann@x.org#", "Ann <#ann@x.org>", "#<ann@x.org>", "<Ann@x.org>#")
    .replace("#", mark)
  expect sent_after("ann@x.org, {marked}") == ["ann@x.org"]
  expect sent_after("{marked}, ann@x.org") == [marked.trim_prefix(mark).trim_suffix(mark)]
  expect sent_after("\"{marked}\", ann@x.org") == [marked]
}

const ways_to_write: List<Text> = ["#", "<#>", "Jo <#>", "# <#>", `"#" <#>`, `"Jo @ Home, Ltd"<#>`]

test "whatever is between two recipients, both are sent or neither is" {
  jo = ways_to_write[each(0..ways_to_write.size)].replace("#", "jo@x.org")
  for way in ways_to_write {
    al = way.replace("#", "al@x.org")
    expect sent_after("al@x.org; {jo}; {al}") == ["al@x.org", jo]
    for gap in ["", " ", "\t", "\u{a0}", "，", " and "] {
      expect sent_after("{jo}{gap}{al}").size != 1
      expect sent_after("al@x.org; {jo}{gap}{al}").size != 1
    }
  }
}

test "whatever is sent is safe to print" (name: Text, user: Text) {
  entry = "{name} <{user}@x.org>"
  expect check_address(entry) is not none or not entry.chars.any(c => c.is_unsafe_to_print())
}

test "a refused entry isn't a duplicate of another recipient" {
  var app = App.new()
  _ = frame_after(edit app, paste_of("Jo <>; Al <>; Jo@X.org <jo@x.org>; jo@x.org"))
  chips = app.field.chips()
  expect chips.map(chip => chip.problem is none) == [false, false, false, true]
  expect not chips.any(chip => chip.is_repeated)

  _ = frame_after(edit app, paste_of("Jo <JO@x.org>"))
  expect app.field.chips() == chips[..3] + [Chip { text: "jo@x.org", is_repeated: true }]
}

fn chips_after(pastes: [Text]) -> List<Chip> {
  var app = App.new()
  for text in pastes { _ = app.handle(:paste(text)) }
  app.field.chips()
}

test "two entries are only duplicates if they're alike, or are both accepted and have one address" {
  var entries = List<(Text, Text)>()
  for name in ["Jo", "JO", "Al", "Jo@X.org", `"Jo"`, `"Jo`, `Al "A`, `5" Jo`, "J\x1bo"] {
    for address in ["jo@x.org", "JO@x.org", "al@x.org", "", "unknown", "@x.org", "j o@x.org"] {
      entries.push(("{name} <{address}>", address))
    }
  }

  entries.extend([("jo@x.org", "jo@x.org"), ("unknown", "unknown")])
  for (a, a_address) in entries {
    for (b, b_address) in entries {
      are_accepted = (chips_after([a]) + chips_after([b])).all(chip => chip.problem is none)
      are_duplicates = if are_accepted {
        a_address.lower_ascii() == b_address.lower_ascii()
      } else {
        a.lower_ascii() == b.lower_ascii()
      }

      expect (a, b, chips_after([a, b]).size) == (a, b, if are_duplicates { 1 } else { 2 })
    }
  }
}

// README.md lists this among the demo's limits.
test "an open quote that directly follows an invisible mark is missed" {
  expect chips_after([`Jo "J <jo@x.org>`, "jo@x.org"]).size == 2
  marked = "Jo\u{200b}\"J <jo@x.org>"
  expect chips_after([marked, "jo@x.org"])
    == [Chip { text: marked, problem: :open_quote, is_repeated: true }]
}
