// Runs combinations whose answers are the most that's folded: about 100,000 names of 100 bytes.
// They're hardest when the names have many pieces, and differ from each other in only a few.

import braces
import random { Rng }
import ./limits { check }

// Each choice is the usual text many times over, with another in some places.
data Shape { usual: Text, others: List<Text>, changes: Size, groups: Size, choices: Size }

fn Shape.choice(self, edit rng: Rng) -> Text {
  var places = List.filled(100 / @groups / @usual.size, @usual)
  for _ in 0..@changes {
    places[rng.below(places.size)] = @others[rng.below(@others.size)]
  }

  places.join("")
}

fn Shape.group(self, edit rng: Rng) -> Text {
  "\{{List.filled_by(@choices, _ => @choice(edit rng)).join(",")}\}"
}

fn Shape.expression(self, edit rng: Rng) -> Text {
  items = 100_000 / @choices.pow(@groups)
  List.filled_by(items, _ => List.filled_by(@groups, _ => @group(edit rng)).join("")).join(",")
}

fn combine_scattered_numbers() {
  var rng = random.new(1)
  shape = Shape {
    usual: "0-",
    others: ["1-", "2-", "3-", "4-"],
    changes: 2,
    groups: 2,
    choices: 12,
  }

  heavy = shape.expression(edit rng)
  folded = braces.fold(braces.expand(heavy).list())
  check("scattered numbers, less one name", () => braces.difference(heavy, "x") == folded)
  check("scattered numbers, alone", () => braces.union(heavy, "") == folded)
  check("scattered numbers, from an automaton", () => {
    braces.difference(heavy + `,z{1..999999999999999999..1999}`, `z{1..999999999999999999}`)
      == folded
  })
}

fn main() { combine_scattered_numbers() }
