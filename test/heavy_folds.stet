// Runs combinations whose answers are the most that's folded: about 100,000 names of 100 bytes.
// They're hardest when the names have many pieces, and differ from each other in only a few.

import braces
import random { Rng }
import ./limits { check }

// Each choice is the usual text many times over, with another in some places.
data Shape { usual: Text, others: List<Text>, changes: Size, groups: Size, choices: Size }

fn Shape.choice(self, edit rng: Rng) -> Text {
  var places = List.filled(100 / @groups / @usual.size, @usual)
  for _ in 0..@changes {
    places[rng.below(places.size)] = @others[rng.below(@others.size)]
  }

  places.join("")
}

fn Shape.group(self, edit rng: Rng) -> Text {
  "\{{List.filled_by(@choices, _ => @choice(edit rng)).join(",")}\}"
}

fn Shape.expression(self, edit rng: Rng) -> Text {
  items = 100_000 / @choices.pow(@groups)
  List.filled_by(items, _ => List.filled_by(@groups, _ => @group(edit rng)).join("")).join(",")
}

fn combine_scattered_numbers() {
  var rng = random.new(1)
  shape = Shape {
    usual: "0-",
    others: ["1-", "2-", "3-", "4-"],
    changes: 2,
    groups: 2,
    choices: 12,
  }

  heavy = shape.expression(edit rng)
  folded = braces.fold(braces.expand(heavy).list())
  check("scattered numbers, less one name", () => braces.difference(heavy, "x") == folded)
  check("scattered numbers, alone", () => braces.union(heavy, "") == folded)
  check("scattered numbers, from an automaton", () => {
    braces.difference(heavy + `,z{1..999999999999999999..1999}`, `z{1..999999999999999999}`)
      == folded
  })
}

// What varies is numbers, words, both, marks, or the letters of one long word.
fn combine_other_shapes() {
  var rng = random.new(2)
  kinds: List<(Text, List<Text>)> = [
    ("0a", ["1a", "2a", "0b", "1b"]),
    ("0-", ["1-", "2-", "0.", "a-"]),
    ("0-", ["1-"]),
    ("a-", ["b-", "c-", "d-"]),
    ("-", [".", ":", "_"]),
    ("a", ["b", "c", "d"]),
  ]

  for (usual, others) in kinds {
    (groups, choices) = [(2, 12), (2, 158), (3, 4), (5, 2)][rng.below(4)]
    shape = Shape { usual, others, changes: 2 + rng.below(2), groups, choices }
    heavy = shape.expression(edit rng)
    check("{shape}", () => {
      names = Set.of(braces.expand(heavy).list()).size
      braces.count(braces.union(heavy, "")).to_u64() == u64(names)
    })
  }
}

fn main() {
  combine_other_shapes()
  combine_scattered_numbers()
}
