// The package only writes a state that has over 100,000 names. Here it's given small ones, whose
// names the model can list.

import braces
import ../../tests/drawing { Drawn }
import ../../tests/model
import ../automata/budget { Budget }
import ../automata/building
import ../automata/operation { Operation }

fn written(operation: Operation, a: Text, b: Text) -> Text {
  var sets = States(Budget(1_000_000_000))
  first = building.state_of(edit sets, syntax.tokenize(a))
  second = building.state_of(edit sets, syntax.tokenize(b))
  answer = sets.combine(operation, first, second)
  expression_for(edit sets, answer, [a, b])
}

fn rewritten(expression: Text) -> Text { written(:union, expression, "") }

fn expect_rules_hold(a: Text, b: Text) {
  (in_a, in_b) = (Set.of(model.names_in(a)), Set.of(model.names_in(b)))
  answers = [in_a.union(in_b), in_a.intersection(in_b), in_a.difference(in_b)]
  for at, operation in [Operation.union, :intersection, :difference] {
    names = answers[at].keys().sorted()
    if names.size < 2 { continue }
    text = written(operation, a, b)
    expect model.names_in(text).sorted() == names
    expect text.size <= names.map(name => braces.escape(name)).join(",").size
  }
}

test "a state is written with each name once, and no longer than their list" (a: Drawn, b: Drawn) {
  expect_rules_hold(a.written(), b.written())
}

test "so it is with wide letters, after a first try has been undone" (drawn: Drawn) {
  var sets = States(Budget(1_000_000_000))
  state = building.state_of(edit sets, syntax.tokenize(drawn.written()))
  if state.count < 2 { return }

  steps = sets.budget.steps
  var first_text = ""
  first_try = sets.attempt((edit trial) => {
    first_text = text_for(edit trial, state, :usual)
    trial.budget.spend(steps)
  })

  expect not first_text.is_empty() and first_try is none and sets.budget.steps == steps
  expect model.names_in(text_for(edit sets, state, :wide)).sorted()
    == Set.of(model.names_in(drawn.written())).keys().sorted()
}

test "the plain list is used where braces would cost more than they save" {
  expect rewritten(`{-,.}{\,,\\}`) == `{-,.}{\,,\\}`
  expect rewritten(`-{,.}`) == "-,-."
}

test "words are kept whole, unless there are too many" {
  grid = `{db,mail,web}-{dev,prod}.sd{a..f}`
  expect rewritten(grid) == grid
  expect rewritten("node" + `{a..z}`.repeat(9)) == "node" + `{a..z}`.repeat(9)
}

test "letters that are mixed with digits are taken one at a time" {
  hex = `{{0..9},{a..f}}`.repeat(12)
  expect rewritten(hex) == hex
}

test "a grid of words with a hole is a few products" {
  expect written(:difference, `{db,mail,web}-{dev,prod,test}.{eu,us}`, "mail-dev.us")
    == `{{db,web}-{dev,prod,test},mail-{prod,test}}.{eu,us},mail-dev.eu`
}

test "a blank only has a backslash at an item's start or end" {
  expression = each(
    `rack {1..9} left`,
    `{db,web} {1..9}`,
    `\  {1..9} \ `,
    `rack{1..9}{,\ spare}`,
    `rack{{1..9},\ {1..9}}`,
    `rack{1..9}{,\ }`,
    `{1..9}{\ ,-}x`,
  )
  expect rewritten(expression) == expression
}

test "a run stays a range, across widths and steps" {
  expression = each(
    `n{0..999999999999999999}`,
    `n{0000001..1234567}`,
    `n{1..999999999999999993..7}`,
    `n{{1..4},6,7,{9..1000},{3000..9000..1000}}`,
    `n{1,5,{9..1900}}`,
    `rack{1..400}-node{001..999}`,
  )
  expect rewritten(expression) == expression
}

test "leading zeros keep runs apart" {
  expect rewritten(`node{{1..99},{001..999}}`) == `node{{1..99},{001..999}}`
  expect rewritten(`node{{0..9},{0010..0099},{100..200}}`) == `node{{0..9},{100..200},{0010..0099}}`
}

// The runs start on either side of 10, 100 and 1000, where a number gets another digit.
data Run { start: u8, size: u8, step: u8, width: u8 }
type Runs = List<Run> where it.size <= 5

fn Run.written(self) -> Text {
  first = Int(@start % 12) + [0, 90, 990][@start % 3]
  step = [1, 1, 2, 3, 10, 99][@step % 6]
  "\{{first.zero_pad(@width % 5)}..{first + step * @size}..{step}\}"
}

test "the rules hold for runs of mixed widths" (a: Runs, b: Runs) {
  expect_rules_hold(a.map(run => run.written()).join(","), b.map(run => run.written()).join(","))
}

test "a grid inside a number is a product, and with a hole it's a few" {
  rooms = `room{1..99999999}{01..16}`
  expect rewritten(rooms) == rooms
  expect written(:difference, rooms, "room500007")
    == `room{{{1..4999},{5001..99999999}}{01..16},5000{{01..06},{08..16}}}`
}

test "numbers that are too wide for a range still form runs" {
  expression = each(
    `sim-89012601234567890123{000001..500000}`,
    `1234567890{1..999999999999}`,
    `{1..500000}000000000000000007`,
  )
  expect rewritten(expression) == expression
}

test "the rules hold for grids inside numbers" (a: Runs, tails: Runs, b: Runs, zeros: u8) {
  start = each("", "1" + "0".repeat(zeros % 20))
  heads = a.map(run => Run { ..run, size: run.size % 12 }.written())
  grids = tails.first_items(2).flat_map(
    tail => heads.map(head => start + head + Run { ..tail, size: tail.size % 12 }.written())
  )
  expect_rules_hold(grids.join(","), b.map(run => start + run.written()).join(","))
}

fn steps_to_rewrite(expression: Text) -> Int {
  var sets = States(Budget(1_000_000_000))
  state = building.state_of(edit sets, syntax.tokenize(expression))
  _ = expression_for(edit sets, state, [expression])
  1_000_000_000 - sets.budget.steps
}

// The steps decide what's too complex, so a change in them changes which inputs are answered.
test "building and writing take a fixed number of steps" {
  words = `{db,mail,web}-{dev,prod}.sd{a..f},mail-test.sda,\ {\,,\\}`
  numbers = `room{1..99999999}{01..16},sim-89012601234567890123{000001..500000}`
  mixed = `{{0..9},{a..f}}`.repeat(4) + `,{1..99999..7}`
  expect steps_to_rewrite(words) == 13_751
  expect steps_to_rewrite(numbers) == 43_541
  expect steps_to_rewrite(mixed) == 136_381
}
