// The finished entries in order, with no duplicates.

import ./selection { Selection, all_others_are_outside }

// Why a chip isn't accepted. `invalid` holds the reason that the caller's check gave, and
// `over_limit` holds the limit.
pub type Problem = invalid(Text) | open_quote | over_limit(Size)

pub Problem is Shown {
  fn text(self) -> Text {
    match self {
      :invalid(reason) => reason
      :open_quote => "a quote isn't closed"
      :over_limit(limit) => "over the limit of {limit}"
    }
  }
}

// What an entry is compared by: the key that the app gives it, or else its very text.
pub type Identity = keyed(Text) | verbatim(Text)

// Tags with the same key are duplicates. The flaw is what's wrong with the text itself. Being over
// the limit depends on the other tags, so it's never stored.
pub data Tag { text: Text, key: Identity, flaw: Problem? = none }

pub type Row { pub readonly tags: List<Tag> }
  claim has_no_duplicates(@tags)

pub spec fn has_no_duplicates(tags: [Tag]) -> Bool {
  every i in 0..tags.size {
    every j in 0..i { tags[i].key != tags[j].key }
  }
}

pub spec fn has_key(tags: [Tag], key: Identity) -> Bool {
  any tag in tags { tag.key == key }
}

pub spec fn are_all_new(held: [Tag], new: [Tag]) -> Bool {
  has_no_duplicates(new) and every tag in new { not has_key(held, tag.key) }
}

// Among the new tags, one has this key, which a held tag or an earlier new one has already.
pub spec fn is_repeated(key: Identity, held: [Tag], new: [Tag]) -> Bool {
  any at in 0..new.size {
    new[at].key == key and (has_key(held, key) or any earlier in 0..at { new[earlier].key == key })
  }
}

pub fn Row.new() -> Row { Row { tags: [] } }

// Inserts the tags whose keys are new, and returns the keys of the rest.
pub fn Row.insert(edit self, at: Size, new: [Tag]) -> Set<Identity> {
  require at <= @tags.size

  // The old tags stay as they were, on either side of the added ones.
  claim old @tags.size <= @tags.size <= old @tags.size + new.size
  claim @tags[..at] == (old @tags)[..at]
  claim @tags[at + @tags.size - old @tags.size..] == (old @tags)[at..]

  // Nothing else is added, and the new tags keep their order if none is a duplicate.
  claim every tag in @tags { (old @tags).has(tag) or new.has(tag) }
  claim if are_all_new(old @tags, new) { @tags == (old @tags)[..at] + new + (old @tags)[at..] }

  // Each new tag is added, or else is reported as the duplicate of one that's there.
  claim every tag in new {
    @tags.has(tag) or (result.has(tag.key) and has_key(@tags, tag.key))
  }

  // A key is reported exactly if it was repeated.
  claim every key in result { is_repeated(key, old @tags, new) }
  claim every index, tag in new {
    if has_key(old @tags, tag.key) or has_key(new[..index], tag.key) { result.has(tag.key) }
  }

  var keys = Set.of(@tags.map(tag => tag.key)), repeated = Set<Identity>()
  later = @tags.split_off(at)
  for index, tag in new {
    invariant at <= @tags.size <= at + index and @tags[..at] == (old @tags)[..at]
    invariant has_no_duplicates(@tags + later)
    invariant every held in @tags { (old @tags).has(held) or new.has(held) }
    invariant if are_all_new(old @tags, new) { @tags == (old @tags)[..at] + new[..index] }
    invariant every held in @tags { keys.has(held.key) }
    invariant every held in later { keys.has(held.key) }
    invariant every key in keys { has_key(@tags, key) or has_key(later, key) }
    invariant every done in new[..index] {
      keys.has(done.key) and (@tags.has(done) or repeated.has(done.key))
    }

    invariant every key in keys { has_key(old @tags, key) or has_key(new[..index], key) }
    invariant every key in repeated { is_repeated(key, old @tags, new) }
    invariant every i, done in new[..index] {
      if has_key(old @tags, done.key) or has_key(new[..i], done.key) { repeated.has(done.key) }
    }

    if keys.add(tag.key) { @tags.push(tag) } else { repeated.add(tag.key) }
  }

  @tags.append(later)
  repeated
}

pub fn Row.remove(edit self, at: Size) -> Tag {
  require at < @tags.size

  claim result == (old @tags)[at] and @tags == (old @tags).without(at)

  @tags.remove(at)
}

// Removes the selected tags, and returns where the first of them was.
pub fn Row.remove_selected(edit self, selection: Selection) -> Size? {
  claim are_at(@tags, old @tags, selection.outside(old @tags.size))
  claim result == selection.inside(old @tags.size).first()
  claim if result is some(first) { first <= @tags.size } else { @tags.size == old @tags.size }

  positions = selection.positions(@tags.size)
  if positions is [only] {
    proof all_others_are_outside(selection, only, @tags.size)
    _ = @tags.remove(only)  // This visits no earlier tag, so holding Backspace stays quick.
    return only
  }

  var kept = List<Tag>()
  for at, tag in take replace(edit @tags, []) {
    // What's kept so far is each earlier tag that isn't selected.
    invariant are_at(kept, old @tags, selection.outside(at))
    invariant kept.size >= min(at, positions.first() else at)

    if not selection.has(at) { kept.push(tag) }
  }

  @tags = kept
  positions.first()
}

// These are the tags that were at those positions.
pub spec fn are_at(tags: [Tag], earlier: [Tag], positions: [Int]) -> Bool {
  tags.size == positions.size
    and every index, at in positions { 0 <= at < earlier.size and tags[index] == earlier[at] }
}

// Gives each tag the flaw that this check finds, unless it has an open quote.
pub fn Row.check_again(edit self, check: fn(Str) -> Text?) {
  claim @tags.size == old @tags.size
  claim @tags == checked_again(old @tags, check)

  for edit tag in @tags {
    if tag.flaw != :open_quote { tag.flaw = flaw_by(check, tag.text) }
  }
}

pub spec fn checked_again(tags: [Tag], check: fn(Str) -> Text?) -> [Tag] {
  tags.map(tag => if tag.flaw == :open_quote {
    tag
  } else {
    Tag { ..tag, flaw: flaw_by(check, tag.text) }
  })
}

pub fn flaw_by(check: fn(Str) -> Text?, text: Str) -> Problem? { :invalid(try check(text)) }

// Returns each tag's problem. Only tags without a flaw count toward the limit.
pub fn problems(tags: [Tag], limit: Size?) -> List<Problem?> {
  claim result.size == tags.size
  claim every at, tag in tags {
    if tag.flaw is not none { result[at] == tag.flaw }
  }

  claim every at in 0..tags.size {
    shows(result[at], tags[at], flawless_count(tags[..at]), limit)
  }

  // As many tags are accepted as the limit allows, and no more.
  spec sound = tags.count(tag => tag.flaw is none)
  claim result.count(problem => problem is none) == min(sound, limit else sound)

  var found = List<Problem?>(), accepted = 0
  for done, tag in tags {
    invariant found.size == done
    invariant accepted == min(flawless_count(tags[..done]), limit else done)

    if tag.flaw is not none {
      found.push(tag.flaw)
    } else if limit is some(most) and accepted >= most {
      found.push(:over_limit(most))
    } else {
      found.push(none)
      accepted += 1
    }
  }

  found
}

pub spec fn flawless_count(tags: [Tag]) -> Int { tags.count(tag => tag.flaw is none) }

// This is the problem of a tag that comes after `ahead` others which count toward the limit.
pub spec fn shows(problem: Problem?, tag: Tag, ahead: Int, limit: Size?) -> Bool {
  if tag.flaw is not none { return problem == tag.flaw }
  if limit is some(most) and ahead >= most { problem == :over_limit(most) } else { problem is none }
}
