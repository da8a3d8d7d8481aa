// The rules that every fold keeps, whatever its names. shapes.tests and grids.tests say what it
// looks like.

import braces { fold }
import random
import ../src/folding/folding
import ./model

fn plain_list_size(names: [Text]) -> Int {
  if names is [""] { return 2 }
  escapes = names.sum(name => name.bytes.count(byte => byte is '{' | '}' | ',' | '\\'))
  names.join(",").size + escapes + names.sum(blanks_at_ends)
}

fn blanks_at_ends(name: Text) -> Int {
  ends = if name.size > 2 {
    concat([name.bytes[..1], name.bytes.last_items(1)])
  } else {
    name.bytes
  }

  ends.count(byte => byte is ' ' | '\t' | '\r' | '\n')
}

// The model does the expanding, since `fold` has already checked itself against `expand`.
fn expect_rules_hold(names: [Text]) {
  expression = fold(names)
  set = Set.of(names).keys().sorted()
  expect model.names_in(expression).sorted() == set
  expect expression.size <= plain_list_size(set)

  // Only a slip in the search makes `fold` refuse its proposal, and the fallback would hide that.
  if set.size > 1 { expect expression == folding.compact_expression(set) }

  var shuffled = names + names[..names.size / 2], rng = random.new(u64(names.size))
  rng.shuffle(edit shuffled)
  expect fold(shuffled) == expression
}

test "names with nothing in common are listed plainly" {
  expect fold(["mail", "db", "mail"]) == "db,mail"
  expect fold(["solo"]) == "solo"
  expect fold([`{1..3}`, `a,b\`]) == `\{1..3\},a\,b\\`
}

test "no names and the empty name" {
  expect fold([]) == ""
  expect fold([""]) == `{}`
  expect fold(["a", ""]) == ",a"
}

test "the rules hold for any names" (names: List<Text>) { expect_rules_hold(names) }

fn expect_every_subset_holds(pool: [Str]) {
  for members in 0..1 << pool.size {
    var names = List<Text>()
    for at, name in pool {
      if ((members >> at) & 1) == 1 { names.push(name) }
    }

    expect_rules_hold(names)
  }
}

test "the rules hold for every set of some awkward names" {
  expect_every_subset_holds(["", "7", "07", "8", "9", "09", "10", "a7", "a,", "7..9"])
}

test "the rules hold for every set of some names with blanks" {
  expect_every_subset_holds(["", " ", "  ", "a", "a ", " a", "a b", "a\tb", "\\\n", "\r1 "])
}

// With so few fragments, the names have plenty to share.
table Fragment | written: Str {
  word         | "node"
  longer_word  | "nodes"
  letter       | "b"
  accent       | "éé"
  dash         | "-"
  space        | " "
  line_feed    | "\n"
  dots         | ".."
  comma        | ","
  backslash    | `\`
  zero         | "0"
  one          | "1"
  nine         | "9"
  long_number  | "1234567890"
}

test "the rules hold for names that overlap" (spellings: List<List<Fragment>>) {
  expect_rules_hold(spellings.map(fragments => fragments.map(part => part.written).join("")))
}

test "the rules hold for a chain that's deeper than sharing goes" {
  expect_rules_hold(List.filled_by(150, length => "a-".repeat(length) + "{length}"))
}

// The runs start on either side of 10 and of 100, where a number gets another digit.
data Run { start: u8, size: u8, step: u8, width: u8 }

test "the rules hold for runs of mixed widths" (runs: List<Run>) {
  var names = List<Text>()
  for run in runs {
    start = Int(run.start % 12) + if run.start >= 128 { 90 } else { 0 }
    for index in 0..Int(run.size % 12) {
      names.push("n" + (start + index * Int(run.step % 3 + 1)).zero_pad(run.width % 4))
    }
  }

  expect_rules_hold(names)
}

// A number of up to 27 digits.
data Numeral { head: u8, zeros: u8, tail: u8 }

test "a plain list has its numbers in order of value" (numerals: List<Numeral>) {
  numbers =
    numerals.map(each => "{Int(each.head) + 1}{"0".repeat(each.zeros % 24)}{each.tail % 10}")
  start = each("", "a")
  names = Set.of(numbers)
    .keys()
    .sorted_by(number => (number.size, number[..]))
    .map(number => start + number)
  expression = fold(names)
  if not expression.has('{') { expect expression == names.join(",") }
}

type Coordinate = Int where 0 <= it <= 4

test "the rules hold for a grid with holes and extras" (toggled: List<[Coordinate; 3]>) {
  var names = Set.of(model.names_in(`r{1..3}-c{01..03}.{1..3}`))
  for at in toggled {
    name = "r{at[0]}-c{at[1].zero_pad(2)}.{at[2]}"
    if names.has(name) { _ = names.swap_remove(name) } else { _ = names.add(name) }
  }

  expect_rules_hold(names.keys())
}

type Few = Int where 0 <= it <= 12

test "the rules hold for a grid inside a number" (
  heads: List<Few>,
  start: u8,
  size: Few,
  width: Few,
) {
  var names = List<Text>()
  for head in heads {
    for tail in Int(start)..Int(start) + size {
      names.push((head * 100 + tail).zero_pad(width * 2))
    }
  }

  expect_rules_hold(names)
}
