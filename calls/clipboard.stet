// Copying and cutting chips, as text that pastes back.
part of tagfield

// Returns all the chips as text for the clipboard, including those with a problem.
pub fn Field.copy_all(self) -> Text { @copy_range(0, @size()) }

// The same for the chips from `start` up to, but not including, `end`.
pub fn Field.copy_range(self, start: Size, end: Size) -> Text {
  require start <= end <= @size()

  syntax.joined(@row.tags[start..end].map(tag => tag.text), @dialect)
}

// The same for the selected chips. The text is empty if there are none.
pub fn Field.copy_selection(self) -> Text { syntax.joined(@selected_entries(), @dialect) }

// Returns that text, and removes those chips as Delete would. With no selection, it does nothing.
pub fn Field.cut_selection(edit self) -> Text {
  claim result == (old self).copy_selection()
  claim if old @activity is not :selected(_) { identical(self, old self) }
  claim if (old self).is_valid() and old @activity is :selected(_) {
    @removed_selection_of(old self)
  }

  claim if (old self).is_valid() {
    @row.tags.map(tag => tag.text) == texts_where((old self).chips(), is_armed: false)
  }

  spec earlier = self
  text = @copy_selection()
  @remove_selection()
  proof texts_are_at_positions(earlier, earlier.chips(), false)
  text
}

internal fn Field.selected_entries(self) -> List<Text> {
  claim result == texts_where(@chips(), is_armed: true)
  claim if @is_valid() { could_be_chips(result, @dialect.separators, @key_of) }

  proof texts_are_at_positions(self, @chips(), true)
  @selected_positions().map(at => @row.tags[at].text)
}
