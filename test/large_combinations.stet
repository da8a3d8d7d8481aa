// Runs the largest combinations that are never refused, and hostile inputs of a megabyte, through
// the built package.

import braces
import random { Rng }
import ./limits { check }

fn has_count(expression: Str, expected: u64) -> Bool {
  braces.count(expression).to_u64() == expected
}

fn is_refused(first: Str, second: Str) -> Bool {
  _ = braces.difference(first, second) catch error { return error is :too_complex }
  false
}

fn word(edit rng: Rng, alphabet: Str, size: Size) -> Text {
  List.filled_by(size, _ => "{Char(alphabet[rng.below(alphabet.size)])}").join("")
}

fn group(values: [Text]) -> Text { "\{{values.join(",")}\}" }

fn grid_of(fields: [List<Text>], separator: Str) -> Text { fields.map(group).join(separator) }

fn drawn_names(edit rng: Rng, fields: [List<Text>], separator: Str, count: Size) -> List<Text> {
  List.filled_by(count, _ => fields.map(words => words[rng.below(words.size)]).join(separator))
}

fn look_up() {
  ones = "1".repeat(249) + "x"
  check(
    "ranges that all match",
    () => not braces.has(`{,{1..999999999999999999}}`.repeat(38_000), ones),
  )
  check(
    "deep nesting",
    () => not braces.has(`{,1}`.repeat(250) + `{`.repeat(333_000) + `,}`.repeat(333_000), ones),
  )
  check("a long name", () => braces.has(`{a,b}`.repeat(200_000), "ab".repeat(100_000)))
}

fn combine_listed_inputs() {
  (grid, other) = (`{0..9}-`.repeat(5) + "1-".repeat(45), "2-".repeat(45) + `{0..9}-`.repeat(5))
  check("100,000 names of 100 bytes", () => braces.difference(grid, other) == grid)
  check("twice as many", () => has_count(braces.union(grid, other), 200_000))

  // Nothing is shared between the products, so their automaton is too large.
  var rng = random.new(1)
  irregular = List.filled_by(
    2,
    _ => List
      .filled_by(
        3000,
        _ => List
          .filled_by(5, _ => group(["a", "b"].map(end => word(edit rng, "-.012", 19) + end).list()))
          .join(""),
      )
      .join(","),
  )
  check(
    "twice as many, with no shape",
    () => has_count(braces.union(irregular[0], irregular[1]), 2 * 3000 * 32),
  )

  few = "1".repeat(96) + `{000..999}x`
  hostile = `{,{1..999999999999999999}}`.repeat(38) + "x"
  check(
    "1,000 names in 1,000 bytes",
    () => braces.intersection(hostile, few) == braces.fold(braces.expand(few).list()),
  )
}

// Takes 1,000 of a grid's names out of it, and puts them back.
fn check_holes(case: Str, grid: Str, holes: [Text]) {
  list = holes.join(",")
  check(case, () => {
    rest = braces.difference(grid, list)
    braces.count(rest).add(braces.count(list)) == braces.count(grid)
      and not holes[..20].any(hole => braces.has(rest, hole))
  })

  check(case, () => braces.count(braces.union(list, grid)) == braces.count(grid))
}

// The grid is too large to list, and its answer is the largest that has to be `fold`'s text.
fn fold_up_to_the_limit() {
  grid = `a{1..11}-b{1..9091}`
  check("100,000 names", () => {
    answer = braces.difference(grid, "a5-b7")
    has_count(answer, 100_000) and answer == braces.fold(braces.expand(answer).list())
  })
}

fn combine_grids() {
  var rng = random.new(2)
  for alphabet in ["abcdefghijklmnopqrstuvwxyz", "abcdefghijklmnopqrstuvwxyz0123456789"] {
    fields = List.filled_by(8, _ => List.filled_by(100, _ => word(edit rng, alphabet, 11)))
    holes = drawn_names(edit rng, fields, "-", 1000)
    check_holes("words of {alphabet}", grid_of(fields, "-"), holes)
  }

  largest = 987_654_321_987_654_321
  holes = List.filled_by(1000, _ => List.filled_by(5, _ => "{rng.below(largest)}").join("."))
  check_holes("wide ranges", List<Text>.filled(5, "\{0..{largest}\}").join("."), holes)
}

fn distinct_words(edit rng: Rng, alphabet: Str, size: Size) -> List<Text> {
  var words = Set<Text>()
  while words.size < 100 { _ = words.add(word(edit rng, alphabet, size)) }
  words.keys()
}

fn combine_grids_of_ids() {
  var rng = random.new(5)
  fields = List.filled_by(8, _ => distinct_words(edit rng, "0123456789abcdef", 6))
  for mark in ["·", "–", "・"] {
    (grid, holes) = (grid_of(fields, mark), drawn_names(edit rng, fields, mark, 1000))
    check_holes("ids joined by {mark}", grid, holes)
    check("ids joined by {mark}, less one", () => braces.difference(grid, holes[0]).size < 20_000)
    check("ids joined by {mark}, alone", () => {
      same = braces.union(grid, "")
      same.size < 12_000 and has_count(same, 10_000_000_000_000_000)
    })
  }
}

// No promise covers this grid. Its answer is too long to write unless its words are kept whole.
fn combine_words_that_contain_their_separator() {
  var rng = random.new(3)
  fields = List.filled_by(7, _ => List.filled_by(60, _ => {
    List.filled_by(1 + rng.below(3), _ => word(edit rng, "abcdefghij", 1)).join("·")
  }))

  holes = drawn_names(edit rng, fields, "·", 100)
  check("words that contain their separator", () => {
    not is_refused(grid_of(fields, "·"), holes.join(","))
  })
}

// These look harmless, so README.md warns of them.
fn refuse_irregular_numbers() {
  check("a million names with a large step", () => {
    _ = braces.union(`{0..1125899906842624..1073741824}`, "") catch error {
      return error is :too_complex
    }

    false
  })

  var rng = random.new(6)
  scattered = List.filled_by(60_000, _ => "job{1 + rng.below(1_000_000_000_000)}").join(",")
  check("a megabyte of scattered numbers", () => is_refused(`job{1..1000000000000}`, scattered))
}

fn refuse_hostile_inputs() {
  check(
    "large steps",
    () => is_refused(`{1..999999999999999999..999983}`, `{1..999999999999999999..1000003}`),
  )
  check("many states", () => is_refused(`{,a,b}`.repeat(30) + "a" + `{a,b}`.repeat(30), "a"))
  check("many ranges", () => is_refused(`{1..999999999999999999}`.repeat(43_000), "1"))
  check("many ways into a wide state", () => {
    wide =
      group(List.filled_by(100_000, at => "{Char.of(u32(0x10000 + at)) else panic("it's valid")}"))
    is_refused(group(List.filled_by(19_000, at => "{at}-\{\{0..9\},-,.{at}.\}")) + wide, "")
  })

  // With punctuation outside ASCII, the answer is tried in two ways.
  for (start, mark) in [("", "-"), ("·", "q")] {
    check("{start}many ways into many words", () => {
      var rng = random.new(3)
      words = group(List.filled_by(40_000, at => word(edit rng, "abcdefghijklmnop", 5) + "-{at}"))
      is_refused(start + group(List.filled_by(25_000, at => "{at}{mark}\{a,.{at}.\}")) + words, "")
    })
  }

  check("many sets of nested words", () => {
    var rng = random.new(4)
    heads = group(List.filled_by(3000, at => "{at}-" + word(edit rng, "abcdefghijklmnop", 5)))
    is_refused(heads + `{bbbbb,aaaaa`.repeat(180) + `}`.repeat(180) + `.{1..999}`, "")
  })

  check("many long names", () => is_refused("x".repeat(999_000) + `{1..99999}`, "x"))
  check("deeply nested names", () => is_refused(`{b,a-`.repeat(3100) + "b" + `}`.repeat(3100), ""))
}

fn main() {
  look_up()
  combine_listed_inputs()
  fold_up_to_the_limit()
  combine_grids()
  combine_grids_of_ids()
  combine_words_that_contain_their_separator()
  refuse_irregular_numbers()
  refuse_hostile_inputs()
}
