// The finished entries in order, with no duplicates.

// Why a chip isn't accepted. `invalid` holds the reason that the caller's check gave, and
// `over_limit` holds the limit.
pub type Problem = invalid(Text) | open_quote | over_limit(Size)

pub Problem is Shown {
  fn text(self) -> Text {
    match self {
      :invalid(reason) => reason
      :open_quote => "a quote isn't closed"
      :over_limit(limit) => "over the limit of {limit}"
    }
  }
}

// Tags with the same key are duplicates. The flaw is what's wrong with the text itself. Being over
// the limit depends on the other tags, so it's never stored.
pub data Tag { text: Text, key: Text, flaw: Problem? = none }

pub type Row { pub readonly tags: List<Tag> }

pub fn Row.new() -> Row { Row { tags: [] } }

// Inserts the tags whose keys are new, and returns the keys of the rest.
pub fn Row.insert(edit self, at: Size, new: [Tag]) -> Set<Text> {
  require at <= @tags.size

  var keys = Set.of(@tags.map(tag => tag.key)), repeated = Set<Text>()
  later = @tags.split_off(at)
  for tag in new {
    if keys.add(tag.key) { @tags.push(tag) } else { repeated.add(tag.key) }
  }

  @tags.append(later)
  repeated
}

pub fn Row.remove(edit self, at: Size) -> Tag {
  require at < @tags.size

  @tags.remove(at)
}

// Returns each tag's problem. Only tags without a flaw count toward the limit.
pub fn problems(tags: [Tag], limit: Size?) -> List<Problem?> {
  var found = List<Problem?>(), accepted = 0
  for tag in tags {
    if tag.flaw is not none {
      found.push(tag.flaw)
    } else if limit is some(most) and accepted >= most {
      found.push(:over_limit(most))
    } else {
      found.push(none)
      accepted += 1
    }
  }

  found
}
