import braces
import ./model

fn expect_same_as_model(expression: Str) {
  names = model.names_in(expression) catch mistake {
    expect braces.expand(expression) fails error and error == mistake
    expect braces.count(expression) fails error and error == mistake
    expect braces.has(expression, "a") fails error and error == mistake
    return
  }

  expect braces.expand(expression).list() == names
  expect braces.count(expression).to_u64() == u64(names.size)
  for name in names.first_items(3) + names.last_items(3) + [""] {
    for near in names_near(name) { expect braces.has(expression, near) == names.has(near) }
  }
}

// The name itself, and some that a slip could take for it.
fn names_near(name: Str) -> List<Text> {
  var near: List<Text> = [name, name + "0", "0" + name, name.replace("-", ""), name.upper_ascii()]
  near.append([name.replace("0", ""), name.replace("0", "-0"), name.replace("1", "+1")])
  for digit in ["1", "2", "8"] { near.push(name.first_bytes(max(name.size - 1, 0)) + digit) }
  near
}

test "every short expression is listed, counted or refused as the model says" {
  symbols = [`{`, `}`, ",", `\`, "a", "..", "2", " "]
  var expressions: List<Text> = [""]
  for _ in 0..5 {
    expressions = expressions.flat_map(start => symbols.map(symbol => start + symbol))
    for expression in expressions { expect_same_as_model(expression) }
  }
}

table Leaf   | written: Str {
  word       | "né"
  dots       | ".."
  space      | " "
  line_end   | "\r\n\t"
  kept_space | `\ `
  escapes    | `\{\,\\`
  rising     | `{9..10}`
  padded     | `{010..7..2}`
  negative   | `{-1..00}`
  letters    | `{y..z}`
  lone_value | `{4..4}`
}

type Stroke = leaf(Leaf) | open | comma | close

// The model lists every name, so the size keeps that to a few thousand.
type Strokes = List<Stroke> where it.size <= 14

test "a nested expression is listed and counted as the model says" (strokes: Strokes) {
  var expression = "", depth = 0
  for stroke in strokes {
    match stroke {
      :leaf(leaf) => expression.add(leaf.written)
      :comma => expression.add(",")
      :open => {
        expression.add(`{`)
        depth += 1
      }
      :close if depth > 0 => {
        expression.add(`,x}`)
        depth -= 1
      }
      :close => {}
    }
  }

  expression.add(`,}`.repeat(depth))
  expect model.names_in(expression) succeeds
  expect_same_as_model(expression)
}

table Slip  | written: Str {
  open      | `{`
  close     | `}`
  comma     | ","
  backslash | `\`
  accent    | "é"
  blanks    | " \n"
  list      | `{a,b}`
  range     | `{1..2}`
  zero_step | `{1..2..0}`
  too_large | `{1..1000000000000000000}`
}

type Slips = List<Slip> where it.size <= 10

test "of several mistakes, the same one is reported as in the model" (slips: Slips) {
  expect_same_as_model(slips.map(slip => slip.written).join(""))
}

test "every range of some awkward parts is listed or refused as the model says" {
  small = [
    "",
    "-",
    "+1",
    "0",
    "-0",
    "-00",
    "2",
    "03",
    "-2",
    "a",
    "c",
    "C",
    "é",
    "1.",
    " 1",
    "1\n",
    `\1`,
  ]
  too_large = ["1000000000000000000", "-9223372036854775808", "99999999999999999999"]
  parts = small.list() + too_large + ["0000000000000000000001"]
  for first in parts {
    for last in parts {
      expect_same_as_model("é\{{first}..{last}\}")
      for step in parts { expect_same_as_model("é\{{first}..{last}..{step}\}") }
    }
  }
}

const largest = 999_999_999_999_999_999

type Number = Int where -largest <= it <= largest
type Step = Int where 1 <= it <= largest
type Few = Int where 0 <= it <= 24

// The end may pass 18 digits, and then the range has to be refused.
test "a short range of large numbers is listed as the model says" (
  first: Number,
  gap: i8,
  width: Few,
) {
  expect_same_as_model("\{{first.zero_pad(width)}..{first + gap}\}")
}

test "a long range with a large step is listed as the model says" (
  first: Number,
  last: Number,
  parts: Few,
  width: Few,
) {
  step = (last - first) / (parts + 1) + each(-1, 0, 1)
  expect_same_as_model("\{{first}..{last.zero_pad(width)}..{step}\}")
}

test "a range that's too long to list is counted exactly" (
  first: Number,
  last: Number,
  step: Step,
) {
  total = braces.count("\{{first}..{last}..{step}\}").to_u64() else panic("it fits")
  distance = i128(last - first).abs()
  expect (i128(total) - 1) * step <= distance < i128(total) * step
}

test "the widest ranges multiply exactly" {
  widest = "\{{-largest}..{largest}\}"
  expect braces.count(widest + widest).decimal() == "3999999999999999996000000000000000001"
  expect braces.expand(widest + widest).get(1) == "{-largest}{1 - largest}"
}

test "any text is counted or refused, without a panic" (text: Text) {
  total = braces.count(text) catch error {
    expect text[error.offset] is '{' | '}' | '\\'
    return
  }

  expect (braces.expand(text).first() is none) == total.is_zero()
}

test "escaped names are plain text inside an expression" (start: Text, a: Text, b: Text) {
  expression = braces.escape(start) + `{` + braces.escape(a) + "," + braces.escape(b) + `}`
  expect braces.expand(expression).list() == [start + a, start + b]
}

test "one escaped name alone between braces isn't a list" {
  expect braces.expand(`{` + braces.escape("1..3") + `}`).list() == ["1", "2", "3"]
  expect braces.expand(`{` + braces.escape("a,b") + `}`) fails braces.SyntaxError {
    problem: :not_a_list_or_range,
    offset: 0,
  }
}
