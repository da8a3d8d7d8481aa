// Runs large and awkward inputs through the built package. Each would take hours if the work grew
// with the square of its size.

import braces
import random
import ./limits { check }

fn fold_a_million_names() {
  expression = `dc{0..9}-rack{000..399}-node{000..249}.example.com`
  var names = braces.expand(expression).list(), rng = random.new(1)
  rng.shuffle(edit names)
  check("a million names", () => names.size == 1_000_000 and braces.fold(names) == expression)
}

// `fold` falls back to the plain list if its search goes wrong, so these only have to be shorter.
fn fold_awkward_names() {
  var rng = random.new(2)
  scattered = List.filled_by(100_000, _ => "10.{rng.below(256)}.{rng.below(256)}.{rng.below(256)}")
  check("scattered addresses", () => braces.fold(scattered).size < scattered.join(",").size * 2 / 3)

  chain = List.filled_by(1_000, length => "a-".repeat(length) + "b")
  check("a deep chain", () => braces.fold(chain).size < chain.join(",").size)

  long = List.filled_by(5, _ => List.filled_by(50_000, _ => "{rng.below(3)}").join("-"))
  check("long names", () => braces.fold(long).size < long.join(",").size)
}

fn expand_huge_expressions() {
  deep = `{a,`.repeat(500_000) + "b" + `}`.repeat(500_000)
  check("deep nesting", () => braces.count(deep).to_u64() == 500_001)
  check("deep nesting, listed", () => braces.expand(deep).count() == 500_001)

  wide = `{a,b}`.repeat(100_000)
  check("many groups", () => braces.count(wide).bit_length() == 100_001)
  check("many groups, listed", () => braces.expand(wide).get(1) == "a".repeat(99_999) + "b")

  check("ten million names", () => braces.expand(`n{0..9999}-{000..999}`).last() == "n9999-999")
}

fn read_many_blanks() {
  gap = " \t\r\n".repeat(500_000)
  padded = [gap, `{`, gap, "a", gap, "b", gap, ",", gap, `}`, gap].join("")
  check("long runs of blanks", () => braces.expand(padded).list() == ["a{gap}b", ""])

  lines = List.filled_by(100_000, at => "  node{at}").join(",\r\n") + "\n"
  check("an item on each line", () => braces.union(lines, "") == `node{0..99999}`)

  spaced = List.filled_by(100_000, at => " node {at} ")
  check("names with blanks at their ends", () => braces.fold(spaced) == `\ node {0..99999}\ `)
}

fn main() {
  fold_a_million_names()
  fold_awkward_names()
  expand_huge_expressions()
  read_many_blanks()
}
