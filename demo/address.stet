// The demo's rules for an address: which entries it accepts, and which are duplicates.
import tagfield { default_key }

// Returns the reason that an entry is refused, or none.
pub fn check_address(entry: Str) -> Text? {
  if entry.chars.any(c => c.is_unsafe_to_print()) { return "can't have a control character" }
  address = address_in(entry)
  if address.count("@") > 1 { return "has more than one @" }
  (user, domain) = address.cut('@')
  if domain is none { return "needs an @" }
  if user.is_empty() or domain == "" { return "needs something on each side of the @" }
  if address.chars.any(c => c.is_space()) { "can't have a space" } else { none }
}

// What looks like the address of a refused entry may be anyone's, so that's compared by its whole
// text. An address is looked for once any invisible mark is gone, since one after the > would hide
// it.
pub fn address_key(entry: Str) -> Text {
  whole = default_key(entry)
  if check_address(entry) is none { default_key(address_in(whole)) } else { whole }
}

// The address in "Ann <ann@example.org>", or else the whole entry.
fn address_in(entry: Str) -> Str {
  (name, rest) = entry.cut_last('<')
  address = rest?.strip_suffix(">") else return entry
  if is_name_for(name.trim(), address) { address } else { entry }
}

// Outside quotes, an @ may belong to another recipient, who mustn't pass for part of a name.
fn is_name_for(name: Str, address: Str) -> Bool {
  is_quoted = name.starts_with(`"`) and name.ends_with(`"`) and name.count(`"`) == 2
  is_quoted or name == address or not (name.has('@') or seems_to_have_open_quote(name))
}

// The field refuses an open quote without asking the check, but still asks for the entry's key, so
// the demo has to look for one itself. This is rougher than the package's rule. A quote opens at
// the start of a word in both, but here an invisible mark doesn't count as a space, so a quote that
// directly follows one can be missed.
fn seems_to_have_open_quote(text: Str) -> Bool {
  var is_open = false, may_open = true
  for c in text.chars {
    is_quote = c == '"' and (is_open or may_open)
    if is_quote { is_open = not is_open }
    may_open = is_quote or c.is_space()
  }

  is_open
}
