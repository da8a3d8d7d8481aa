// The package only writes a state that has over 100,000 names. Here it's given small ones, whose
// names the model can list.

import ./budget { Budget }
import ./building
import ./combining { Operation }
import ../tests/drawing { Drawn }
import ../tests/model

fn written(operation: Operation, a: Text, b: Text) -> Text {
  var sets = States(Budget(1_000_000_000))
  first = building.state_of(edit sets, syntax.tokenize(a))
  second = building.state_of(edit sets, syntax.tokenize(b))
  answer = sets.combine(operation, first, second)
  expression_for(edit sets, answer)
}

fn rewritten(expression: Text) -> Text { written(:union, expression, "") }

fn expect_rules_hold(a: Text, b: Text) {
  (in_a, in_b) = (Set.of(model.names_in(a)), Set.of(model.names_in(b)))
  answers = [in_a.union(in_b), in_a.intersection(in_b), in_a.difference(in_b)]
  for at, operation in [Operation.union, :intersection, :difference] {
    names = answers[at].keys().sorted()
    if names.size < 2 { continue }
    text = written(operation, a, b)
    expect model.names_in(text).sorted() == names
    expect text.size <= names.map(name => braces.escape(name)).join(",").size
  }
}

test "a state is written with each name once, and no longer than their list" (a: Drawn, b: Drawn) {
  expect_rules_hold(a.written(), b.written())
}

test "the plain list is used where braces would cost more than they save" {
  expect rewritten(`{-,.}{\,,\\}`) == `{-,.}{\,,\\}`
  expect rewritten(`-{,.}`) == "-,-."
}

test "words are kept whole, unless there are too many" {
  grid = `{db,mail,web}-{dev,prod}.sd{a..f}`
  expect rewritten(grid) == grid
  expect rewritten("node" + `{a..z}`.repeat(9)) == "node" + `{a..z}`.repeat(9)
}

test "letters that are mixed with digits are taken one at a time" {
  hex = `{{0..9},{a..f}}`.repeat(12)
  expect rewritten(hex) == hex
}

test "a grid of words with a hole is a few products" {
  expect written(:difference, `{db,mail,web}-{dev,prod,test}.{eu,us}`, "mail-dev.us")
    == `{{db,web}-{dev,prod,test},mail-{prod,test}}.{eu,us},mail-dev.eu`
}
