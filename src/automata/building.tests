import ../../tests/drawing { Drawn }
import ../../tests/model
import ./budget { Budget }

fn new_states() -> States { States(Budget(1_000_000_000)) }

fn built(edit sets: States, expression: Str) -> State {
  state_of(edit sets, syntax.tokenize(expression))
}

fn expect_names(edit sets: States, state: State, expected: Set<Text>) {
  expect states.names_of(state, edit sets.budget) == expected.keys().sorted()
  expect state.count == expected.size
}

fn expect_same_as_model(expression: Text) {
  var sets = new_states()
  expect_names(edit sets, built(edit sets, expression), Set.of(model.names_in(expression)))
}

test "states combine as the model's sets do" (first: Drawn, second: Drawn) {
  (in_a, in_b) = (Set.of(model.names_in(first.written())), Set.of(model.names_in(second.written())))
  var sets = new_states()
  (a, b) = (built(edit sets, first.written()), built(edit sets, second.written()))
  expect_names(edit sets, sets.combine(:union, a, b), in_a.union(in_b))
  expect_names(edit sets, sets.combine(:intersection, a, b), in_a.intersection(in_b))
  expect_names(edit sets, sets.combine(:difference, a, b), in_a.difference(in_b))
}

test "every range between some awkward ends has the model's names" {
  ends = ["0", "-0", "00", "7", "-7", "-07", "10", "-10", "099", "101", "0000000000000000000012"]
  for first in ends {
    for last in ends {
      for step in [1, 3, 10, 50] { expect_same_as_model("\{{first}..{last}..{step}\}") }
    }
  }

  expect_same_as_model(`{z..a..5},{A..C},`)
  expect_same_as_model(`{}`)
}

type Few = Int where 0 <= it <= 24

test "a long range with a large step has the model's names" (
  first: range.Number,
  last: range.Number,
  parts: Few,
  width: Few,
) {
  step = max((last - first).abs() / (parts + 2), 1)
  expect_same_as_model("\{{first}..{last.zero_pad(width)}..{step}\}")
}

test "the same names are the same state, however they're spelled" {
  var sets = new_states()
  expect built(edit sets, `{10..999999999999}`).id
    == built(edit sets, `{99999999999..1}{{0..8..2},{1..9..2}}`).id
}
