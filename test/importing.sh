#!/bin/sh
# Adds the package to a new project, and proves and runs two programs there. An importer proves
# some of the package's claims again for its own functions, so a proof that passes here can still
# fail there.
set -eu
package=$PWD
scratch=$(mktemp -d)
trap 'rm -rf "$scratch"' EXIT
stet new "$scratch/app" tool empty
cd "$scratch/app"
stet add "$package" ui/tagfield

# Prints the README's block of code in this language.
readme_block() { sed -n '/^```'"$1"'$/,/^```$/p' "$package/README.md" | grep -v '^```'; }

prove_and_run() {
  stet prove
  stet run >"$scratch/printed"
  diff "$scratch/expected" "$scratch/printed"
}

readme_block stet >src/main.stet
readme_block text >"$scratch/expected"
prove_and_run

# This one makes every call, with a prefix, a key of its own and checks that have effects. It also
# matches on each Key, as an older app may, so it wouldn't compile if Key had another case.
cat >src/main.stet <<'STET'
import ui/tagfield { Field, Key, Options }

fn first_word(entry: Str) -> Text { tagfield.default_key(entry.cut(' ').0) }

fn is_arrow(key: Key) -> Bool {
  match key {
    :left | :right => true
    :char(_) | :enter | :backspace | :delete | :home | :end | :escape => false
  }
}

fn announce(entry: Str) -> Text? {
  Console.print("checked {entry}")
  none
}

fn main() {
  var field = Field.new(Options { separators: ";", key_of: first_word, prefix: "#" }), checks = 0
  field.add(["a 1", "a 2", "b"], entry => {
    checks += 1
    if entry == "b" { "isn't allowed" } else { none }
  })

  field.type_text("c", announce)
  field.move_in_draft(0)
  field.complete("d", announce)
  field.paste("e; #f", announce)
  field.move_to_gap(0, announce)
  field.arm(1, announce)
  _ = field.press(:delete, announce)
  field.reopen(1, announce)
  Console.print("{field.draft()} was {field.reopened() else "new"}, at {field.caret().gap}")
  field.finish(announce)
  Console.print("{field.remove(2)} of {field.chips().size + 1}, after {checks} checks")
  Console.print("{field.copy_range(0, 2)} in {field.copy_all()}")
  Console.print(field.submit(announce).join(" / "))

  field.select_problems(announce)
  field.select_all(announce)
  field.select_to(1, announce)
  _ = field.press_with_shift(if is_arrow(:left) { :left } else { :home })
  field.toggle(2, announce)
  Console.print("{field.copy_selection()} is {field.cut_selection()}, leaving {field.copy_all()}")
}
STET
cat >"$scratch/expected" <<'TEXT'
checked d
checked e
checked f
d was d, at 1
checked d
e of 4, after 3 checks
a 1; d in a 1; d; f
checked a 1
checked d
checked f
a 1 / d / f
a 1; f is a 1; f, leaving d
TEXT
prove_and_run
