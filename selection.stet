// Which chips are selected, by their positions in the row.

pub type Selection =
  // One chip beside the caret, which Backspace, Delete or a click armed. It has no anchor yet.
  | armed(Size)
  // The chips between two gaps: the anchor, and the caret.
  | span(Size, Size)
  // Any chips, wherever the caret is. The next move starts afresh.
  | picked(Set<Size>)

pub fn Selection.has(self, at: Int) -> Bool {
  match self {
    :armed(armed) => at == armed
    :span(anchor, caret) => min(anchor, caret) <= at < max(anchor, caret)
    :picked(positions) => at >= 0 and positions.has(at)
  }
}

// It has at least one chip, and agrees with a row of this size whose caret is at this gap.
pub spec fn Selection.fits(self, gap: Size, size: Size) -> Bool {
  match self {
    :armed(at) => at < size and at <= gap <= at + 1
    :span(anchor, caret) => anchor <= size and anchor != caret and caret == gap
    :picked(positions) => positions.size > 0 and every at in positions { at < size }
  }
}

// The selected positions in a row of this size, in order.
pub fn Selection.positions(self, size: Size) -> List<Size> {
  claim result == @inside(size)
  claim every at in result { at < size }  // Guards only use short claims, such as this one.

  // Arming and deleting a chip shouldn't cost more in a field with many chips.
  if self is :armed(at) and at < size { return [at] }
  var found = List<Size>()
  for at in 0..size {
    if @has(at) { found.push(at) }
  }

  found
}

// The same as a set. One that was picked is handed over, so that each Ctrl-click is quick.
pub fn Selection.into_set(take self, size: Size) -> Set<Size> {
  match take self {
    :picked(positions) => positions
    other => Set.of(other.positions(size))
  }
}

pub spec fn Selection.inside(self, size: Size) -> [Int] { @positions_where(true, size) }

pub spec fn Selection.outside(self, size: Size) -> [Int] { @positions_where(false, size) }

// The positions in a row of this size that are selected, or those that aren't, in order.
pub spec fn Selection.positions_where(self, is_selected: Bool, size: Size) -> [Int] {
  claim result.size <= size
  claim every at in result { 0 <= at < size and @has(at) == is_selected }
  claim every at in 0..size { @has(at) != is_selected or result.has(at) }
  claim every i in 0..result.size {
    every j in 0..i { result[j] < result[i] }
  }

  if size == 0 { return [] }
  last = size - 1
  @positions_where(is_selected, last) + if @has(last) == is_selected { [last] } else { [] }
}

pub proof fn some_position_is_inside(selection: Selection, gap: Size, size: Size) {
  require gap <= size and selection.fits(gap, size)

  claim selection.inside(size).size > 0

  match selection {
    :armed(at) => prove selection.has(at)
    :span(anchor, caret) => prove selection.has(min(anchor, caret))
    :picked(positions) => prove selection.has(positions.key_at(0))
  }
}

// If just one position is selected, the others are all of those on either side of it.
pub proof fn all_others_are_outside(selection: Selection, only: Size, size: Size) {
  require every at in 0..size { selection.has(at) == (at == only) }

  claim selection.outside(size).size == if only < size { size - 1 } else { size }
  claim every index, at in selection.outside(size) {
    at == if index < only { index } else { index + 1 }
  }

  if size > 0 { all_others_are_outside(selection, only, size - 1) }
}
