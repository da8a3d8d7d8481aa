import braces
import ./model

fn expect_same_as_model(expression: Str) {
  if model.names_in(expression) is some(names) {
    expect braces.expand(expression).list() == names
    expect braces.count(expression).to_u64() == u64(names.size)
  } else {
    expect braces.expand(expression) fails braces.SyntaxError { .. }
    expect braces.count(expression) fails braces.SyntaxError { .. }
  }
}

test "every short expression is listed, counted or refused as the model says" {
  symbols = [`{`, `}`, ",", `\`, "a", "..", "2"]
  var expressions: List<Text> = [""]
  for _ in 0..5 {
    expressions = expressions.flat_map(start => symbols.map(symbol => start + symbol))
    for expression in expressions { expect_same_as_model(expression) }
  }
}

table Leaf   | written: Str {
  word       | "né"
  dots       | ".."
  escapes    | `\{\,\\`
  rising     | `{9..10}`
  padded     | `{010..7..2}`
  negative   | `{-1..00}`
  letters    | `{y..z}`
  lone_value | `{4..4}`
}

type Stroke = leaf(Leaf) | open | comma | close

// The model lists every name, so the size keeps that to a few thousand.
type Strokes = List<Stroke> where it.size <= 14

test "a nested expression is listed and counted as the model says" (strokes: Strokes) {
  var expression = "", depth = 0
  for stroke in strokes {
    match stroke {
      :leaf(leaf) => expression.add(leaf.written)
      :comma => expression.add(",")
      :open => {
        expression.add(`{`)
        depth += 1
      }
      :close if depth > 0 => {
        expression.add(`,x}`)
        depth -= 1
      }
      :close => {}
    }
  }

  expression.add(`,}`.repeat(depth))
  expect model.names_in(expression) is not none
  expect_same_as_model(expression)
}

test "any text is counted or refused, without a panic" (text: Text) {
  total = braces.count(text) catch error {
    expect text[error.offset] is '{' | '}' | '\\'
    return
  }

  expect (braces.expand(text).first() is none) == total.is_zero()
}
