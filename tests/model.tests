// A plain expander to compare the package with. It rewrites the first group of an expression as
// each of its alternatives in turn, and shares only its error type with the package.

import braces { Problem, SyntaxError }

// Fails with the first mistake that a reader going from left to right could be sure of.
pub fn names_in(expression: Str) -> List<Text> fails SyntaxError {
  if trimmed(expression) == "" { return [] }
  if trimmed(expression) == `{}` { return [""] }
  check(expression)
  split_at_commas(expression).flat_map(item => expand_term(trimmed(item)))
}

// Takes the blanks off an item's ends. One that has a backslash is a character like any other.
fn trimmed(item: Str) -> Text {
  var kept = List<Size>(), is_escaped = false
  for at, byte in item.bytes {
    if is_escaped or byte is not ' ' | '\t' | '\r' | '\n' { kept.push(at) }
    is_escaped = byte == '\\' and not is_escaped
  }

  if kept.is_empty() { "" } else { item[kept[0]..kept[kept.size - 1] + 1] }
}

fn check(expression: Str) fails SyntaxError {
  marks = marks_in(expression)
  for index, close in marks {
    if close.byte != '}' { continue }
    open = marks[..index].last_where(mark => mark.byte == '{' and mark.depth == close.depth)
      else fail SyntaxError { problem: :unopened_brace, offset: close.at }
    body = expression[open.at + 1..close.at]
    if split_at_commas(body).size == 1 and range_problem(body) is some(problem) {
      fail SyntaxError { problem, offset: open.at }
    }
  }

  backslashes =
    expression.size - (expression.bytes.find_last_where(byte => byte != '\\') else -1) - 1
  if backslashes % 2 == 1 {
    fail SyntaxError { problem: :trailing_backslash, offset: expression.size - 1 }
  }

  for index, open in reverse marks {
    if open.byte == '{' and marks[index + 1..].all(later => later.depth > open.depth) {
      fail SyntaxError { problem: :unclosed_brace, offset: open.at }
    }
  }
}

fn expand_term(term: Str) -> List<Text> {
  marks = marks_in(term)
  open = marks.first() else return [unescaped(term)]
  close = marks.first_where(mark => mark.byte == '}' and mark.depth == 0) else panic("it's checked")
  body = term[open.at + 1..close.at]
  alternatives = split_at_commas(body)
  middles = if alternatives.size > 1 {
    alternatives.flat_map(item => expand_term(trimmed(item)))
  } else {
    range_values(body)
  }

  tails = expand_term(term[close.at + 1..])
  middles.flat_map(middle => tails.map(tail => unescaped(term[..open.at]) + middle + tail))
}

// A brace or a comma that isn't escaped, and how many pairs of braces are around it.
data Mark { at: Size, byte: u8, depth: Int }

fn marks_in(text: Str) -> List<Mark> {
  var marks = List<Mark>(), depth = 0, is_escaped = false
  for at, byte in text.bytes {
    if is_escaped or byte == '\\' {
      is_escaped = not is_escaped
      continue
    }

    if byte == '}' { depth -= 1 }
    if byte is '{' | '}' | ',' { marks.push(Mark { at, byte, depth }) }
    if byte == '{' { depth += 1 }
  }

  marks
}

fn split_at_commas(text: Str) -> List<Text> {
  var parts = List<Text>(), start = 0
  for mark in marks_in(text) {
    if mark.byte != ',' or mark.depth != 0 { continue }
    parts.push(text[start..mark.at])
    start = mark.at + 1
  }

  parts.push(text[start..])
  parts
}

fn unescaped(text: Str) -> Text {
  text.split_text(`\\`).map(part => part.replace(`\`, "")).join(`\`)
}

// The step is looked at first, and then the ends in order.
fn range_problem(body: Str) -> Problem? {
  parts = body.split_text("..")
  if not 2 <= parts.size <= 3 or body.bytes.any(byte => byte is '{' | '}' | '\\') {
    return :not_a_list_or_range
  }

  step = parts.get(2) else "1"
  if number_problem(step) is some(problem) { return problem }
  if step.to_int() == 0 { return :zero_step }
  if are_letters(parts[..2]) { return none }
  number_problem(parts[0]) else number_problem(parts[1])
}

fn number_problem(number: Str) -> Problem? {
  digits = number.trim_prefix("-").bytes
  if digits.is_empty() or digits.any(byte => not '0' <= byte <= '9') { return :not_a_list_or_range }
  zeros = digits.find_where(byte => byte != '0') else digits.size
  if digits.size - zeros > 18 { :number_too_large } else { none }
}

fn are_letters(ends: [Str]) -> Bool {
  alphabets = ["abcdefghijklmnopqrstuvwxyz", "ABCDEFGHIJKLMNOPQRSTUVWXYZ"]
  alphabets.any(alphabet => ends.all(end => end.size == 1 and alphabet.contains(end)))
}

fn range_values(body: Str) -> List<Text> {
  parts = body.split_text("..")
  step = number(parts.get(2) else "1").abs()
  ends = parts[..2]
  if are_letters(ends) {
    return walk(ends[0][0], ends[1][0], step).map(code => "{Char(u8(code))}")
  }

  is_padded = ends.any(end => end.trim_prefix("-") != "0" and end.trim_prefix("-").starts_with("0"))
  width = if is_padded { max(ends[0].size, ends[1].size) } else { 0 }
  walk(number(ends[0]), number(ends[1]), step).map(value => value.zero_pad(width))
}

fn number(written: Str) -> Int { written.to_int() else panic("it's checked") }

fn walk(from: Int, to: Int, step: Int) -> List<Int> {
  var values = List<Int>(), value = from
  while min(from, to) <= value <= max(from, to) {
    values.push(value)
    value += if from <= to { step } else { -step }
  }

  values
}
