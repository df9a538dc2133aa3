// The text that's being typed, on either side of the caret. The caret moves by the characters that
// a person sees, so it never parts a letter from its accent, or cuts an emoji in two.
import unicode

pub data Draft { before: Text = "", after: Text = "" }

pub fn Draft.text(self) -> Text {
  claim result.bytes == @before.bytes + @after.bytes

  @before + @after
}

pub fn Draft.is_empty(self) -> Bool { @before.is_empty() and @after.is_empty() }

// Moves the caret to the start of the character that has this byte, or to the nearer end.
pub fn Draft.move_to(edit self, offset: Int) {
  claim @before + @after == old @before + old @after and @before.size <= max(offset, 0)

  text = @text()
  at = unicode.grapheme_start(text, offset)
  self = Draft { before: text[..at], after: text[at..] }
}

pub fn Draft.move_left(edit self) {
  claim @before + @after == old @before + old @after

  @after = @remove_before() + @after
}

pub fn Draft.move_right(edit self) {
  claim @before + @after == old @before + old @after

  passed = @remove_after()
  @before.add(passed)
}

// The character before the caret, which is empty if there's none.
pub fn Draft.previous(self) -> Str { @before[unicode.grapheme_start(@before, @before.size - 1)..] }

// Removes the character before the caret, if there is one, and returns it.
pub fn Draft.remove_before(edit self) -> Text {
  claim @before + result == old @before and @after == old @after

  removed = copy @previous()
  @before.truncate(@before.size - removed.size)
  removed
}

// Removes the character after the caret, if there is one, and returns it. Typing can leave the
// caret inside a character, so this looks at the whole text to find where that one ends.
pub fn Draft.remove_after(edit self) -> Text {
  claim result + @after == old @after and @before == old @before

  text = @text()
  start = unicode.grapheme_start(text, @before.size)
  end = start + unicode.first_graphemes(text[start..], 1).size
  size = Size.of(end - @before.size) else panic("a character ends after each byte that it has")
  removed = copy @after[..size]
  @after.replace_range(0, size, "")
  removed
}

// An accent on a quote is part of the same character, so the quote needn't be the last byte before
// the caret.
pub fn Draft.previous_is_first_quote(self) -> Bool {
  previous = @previous()
  previous.starts_with(`"`) and not @before[..@before.size - previous.size].has('"')
}

pub fn Draft.next_is_first_quote(self) -> Bool { @after.starts_with(`"`) and not @before.has('"') }

// Removes the first quote, and the last one after the caret. An accent on either of them stays.
pub fn Draft.remove_outer_quotes(edit self) {
  claim @lost_only_quotes(old self)

  if @after.find_last('"') is some(at) { @after.replace_range(at, at + 1, "") }
  edit side = if @before.has('"') { @before } else { @after }
  if side.find('"') is some(at) { side.replace_range(at, at + 1, "") }
}

// Each side of the caret is as it was, apart from at most two quotes in all.
pub spec fn Draft.lost_only_quotes(self, earlier: Draft) -> Bool {
  opaque

  without_quotes(@before) == without_quotes(earlier.before)
    and without_quotes(@after) == without_quotes(earlier.after)
    and 0 <= earlier.before.size + earlier.after.size - (@before.size + @after.size) <= 2
}

spec fn without_quotes(text: Str) -> [u8] { text.bytes.filter(byte => byte != '"') }
