// A quote that's left open swallows the entries after it.
import tagfield { Chip, Field, Options }
import ./helpers { entries_of, no_digits, pasted, picture }

test "a copy of an open quote that swallowed entries keeps its problem" {
  field = pasted(`ann, "bo, cy`)
  expect pasted(field.copy_all()).chips()
    == [Chip { text: "ann" }, Chip { text: `"bo, cy`, problem: :open_quote }]
}

test "the quote that opens a later name doesn't pass for the missing one" {
  var field = pasted(`"Jo <jo@x>, cy@x, "Al" <al@x>, bo@x`)
  expect field.chips()
    == [Chip { text: `"Jo <jo@x>, cy@x, "Al" <al@x>`, problem: :open_quote }, Chip { text: "bo@x" }]

  field.reopen(0, no_digits)
  for key in [tagfield.Key.home, :delete] { _ = field.press(key, no_digits) }
  expect field.submit(no_digits) == ["Jo <jo@x>", "cy@x", `"Al" <al@x>`, "bo@x"]
}

// The ways that a mail program writes a recipient, with # for the address.
const styles: List<Text> = ["#", "Al <#>", `"Al" <#>`, `"Doe, Jo" <#>`, `"Doe, Jo"<#>`]

// Lists of three recipients in every mix of styles.
fn lists_of(addresses: [Text; 3], joiner: Str) -> List<Text> {
  var lists = List<Text>()
  for first in styles {
    for second in styles {
      for third in styles {
        mix = [first, second, third]
        lists.push(List.filled_by(3, at => mix[at].replace("#", addresses[at])).join(joiner))
      }
    }
  }

  lists
}

// Every way to add one quote to a list, or to leave one out.
fn slips_in(list: Str) -> List<Text> {
  var slips = List<Text>()
  for at in 0..list.size {
    slips.push(list[..at] + `"` + list[at..])
    if list[at] == '"' { slips.push(list[..at] + list[at + 1..]) }
  }

  slips
}

fn is_one_recipient_or_marked(chip: Chip) -> Bool {
  chip.text.count("@") <= 1 or chip.problem is not none
}

test "wherever a quote slips, no accepted chip holds two recipients, even in a copy" {
  for list in lists_of(["a@x", "b@x", "c@x"], each(", ", ",", "\n")) {
    expect pasted(list).chips().map(chip => chip.problem) == [none, none, none]
    for slip in slips_in(list) {
      field = pasted(slip)
      expect field.chips().all(is_one_recipient_or_marked)
      expect pasted(field.copy_all()).chips().all(is_one_recipient_or_marked)
    }
  }
}

// Recipients are duplicates if they have the same address, as in the demo.
fn address_in(entry: Str) -> Text { entry.cut_last('<').1?.strip_suffix(">") else entry }

const by_address = Options { key_of: address_in }

test "entries that a quote swallowed aren't dropped when the last one is a duplicate" {
  field = pasted(`al@x, "Jo <jo@x>, cy@x, Al <al@x>`, by_address)
  expect picture(field) == `[al@x]["Jo <jo@x>, cy@x, Al <al@x>]!|`
  expect pasted(field.copy_all(), by_address).chips() == field.chips()
}

test "the entries that a quote swallowed only have their own text as a duplicate" {
  swallowed = `"Jo <jo@x>, Al <al@x>`
  var field = pasted(swallowed, by_address)
  field.paste("al@x, {swallowed}", no_digits)
  expect picture(field) == "[{swallowed}]!*[al@x]|"
}

test "wherever a quote slips, a prefix changes no cut and no mark, and the chips paste back" {
  options = Options { prefix: "to:" }
  for list in lists_of(["to:a@x", "to: b@x", "to:c@x"], each(", ", ",to:", "\nto: ")) {
    for slip in slips_in(list) {
      (field, plain) = (pasted(slip, options), pasted(slip).chips())
      expect field.size() == plain.size
      for at, chip in field.chips() {
        expect chip.problem == plain[at].problem and plain[at].text.ends_with(chip.text)
        expect chip.problem is none or chip.text == plain[at].text
      }

      expect entries_of(pasted(field.copy_all(), options)) == entries_of(field)
    }
  }
}

test "wherever a quote slips, every address can still be seen, even in a copy" {
  addresses = each<[Text; 3]>(["a@x", "b@x", "a@x"], ["a@x", "b@x", "b@x"], ["a@x", "a@x", "b@x"])
  for list in lists_of(addresses, each(", ", "\n")) {
    expect pasted(list, by_address).size() == 2
    for slip in slips_in(list) {
      field = pasted(slip, by_address)
      shown = picture(field).replace(`"`, "")
      expect shown.contains("a@x") and shown.contains("b@x")
      expect pasted(field.copy_all(), by_address).size() == field.size()
    }
  }
}

fn needs_at(entry: Str) -> Text? {
  if entry.has('@') { none } else { "needs an @" }
}

test "a copy of an open quote that swallowed nothing is checked like any other entry" {
  var field = Field.new(), other = Field.new()
  field.paste(`"ann`, needs_at)
  expect field.chips() == [Chip { text: `"ann`, problem: :open_quote }]
  expect field.copy_all() == `"""ann"`
  other.paste(field.copy_all(), needs_at)
  expect other.chips() == [Chip { text: `"ann`, problem: :invalid("needs an @") }]
}
