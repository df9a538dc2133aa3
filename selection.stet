// Which chips are selected, by their positions in the row.

pub type Selection =
  // One chip beside the caret, which Backspace, Delete or a click armed. It has no anchor yet.
  | armed(Size)
  // The chips between two gaps: the anchor, and the caret.
  | span(Size, Size)
  // Any chips, wherever the caret is. The next move starts afresh.
  | picked(Set<Size>)

pub fn Selection.has(self, at: Int) -> Bool {
  match self {
    :armed(armed) => at == armed
    :span(anchor, caret) => min(anchor, caret) <= at < max(anchor, caret)
    :picked(positions) => at >= 0 and positions.has(at)
  }
}

// It agrees with a row of this size, whose caret is at this gap.
pub fn Selection.fits(self, gap: Size, size: Size) -> Bool {
  match self {
    :armed(at) => at < size and at <= gap <= at + 1
    :span(anchor, caret) => anchor <= size and anchor != caret and caret == gap
    :picked(positions) => not positions.is_empty()
  }
}

// The selected positions in a row of this size, in order.
pub fn Selection.positions(self, size: Size) -> List<Size> {
  claim result == @inside(size)

  // Arming and deleting a chip shouldn't cost more in a field with many chips.
  if self is :armed(at) and at < size { return [at] }
  var found = List<Size>()
  for at in 0..size {
    invariant found == @inside(at)

    if @has(at) { found.push(at) }
  }

  found
}

// The same as a set. One that was picked is handed over, so that each Ctrl-click is quick.
pub fn Selection.into_set(take self, size: Size) -> Set<Size> {
  match take self {
    :picked(positions) => positions
    other => Set.of(other.positions(size))
  }
}

pub spec fn Selection.inside(self, size: Int) -> [Int] {
  range_list(0, size).filter(at => @has(at))
}

pub spec fn Selection.outside(self, size: Int) -> [Int] {
  range_list(0, size).filter(at => not @has(at))
}

pub spec fn Selection.is_within(self, size: Int) -> Bool {
  :picked(positions) = self else return true
  every at in positions { at < size }
}
