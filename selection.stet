// Which chips are selected, by their positions in the row.

pub type Selection =
  // One chip beside the caret, which Backspace, Delete or a click armed. It has no anchor yet.
  | armed(Size)
  // The chips between two gaps: the anchor, and the caret.
  | span(Size, Size)

pub fn Selection.has(self, at: Int) -> Bool {
  match self {
    :armed(armed) => at == armed
    :span(anchor, caret) => min(anchor, caret) <= at < max(anchor, caret)
  }
}

// It agrees with a row of this size, whose caret is at this gap.
pub fn Selection.fits(self, gap: Size, size: Size) -> Bool {
  match self {
    :armed(at) => at < size and at <= gap <= at + 1
    :span(anchor, caret) => anchor <= size and anchor != caret and caret == gap
  }
}

// The selected positions in a row of this size, in order.
pub fn Selection.positions(self, size: Size) -> List<Size> {
  claim result == @inside(size)

  // Arming and deleting a chip shouldn't cost more in a field with many chips.
  if self is :armed(at) and at < size { return [at] }
  var found = List<Size>()
  for at in 0..size {
    invariant found == @inside(at)

    if @has(at) { found.push(at) }
  }

  found
}

pub spec fn Selection.inside(self, size: Int) -> [Int] {
  range_list(0, size).filter(at => @has(at))
}

pub spec fn Selection.outside(self, size: Int) -> [Int] {
  range_list(0, size).filter(at => not @has(at))
}
