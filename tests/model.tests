// A plain expander to compare the package with. It rewrites the first group of an expression as
// each of its alternatives in turn, and shares no code with the package.

// Returns none for a malformed expression. Its ranges are only tried with small numbers.
pub fn names_in(expression: Str) -> List<Text>? {
  if expression == "" { return [] }
  if expression == `{}` { return [""] }
  expand_each(try split_at_commas(expression))
}

fn expand_each(terms: [Text]) -> List<Text>? {
  var names = List<Text>()
  for term in terms { names.append(try expand_term(term)) }
  names
}

fn expand_term(term: Str) -> List<Text>? {
  marks = try marks_in(term)
  open = marks.first() else return [unescaped(term)]
  close = try marks.first_where(mark => mark.byte == '}' and mark.depth == 0)
  body = term[open.at + 1..close.at]
  alternatives = try split_at_commas(body)
  middles = try if alternatives.size > 1 { expand_each(alternatives) } else { range_values(body) }
  tails = try expand_term(term[close.at + 1..])
  middles.flat_map(middle => tails.map(tail => unescaped(term[..open.at]) + middle + tail))
}

// A brace or a comma that isn't escaped, and how many pairs of braces are around it.
data Mark { at: Size, byte: u8, depth: Int }

fn marks_in(text: Str) -> List<Mark>? {
  var marks = List<Mark>(), depth = 0, is_escaped = false
  for at, byte in text.bytes {
    if is_escaped or byte == '\\' {
      is_escaped = not is_escaped
      continue
    }

    if byte == '}' { depth -= 1 }
    if depth < 0 { return none }
    if byte is '{' | '}' | ',' { marks.push(Mark { at, byte, depth }) }
    if byte == '{' { depth += 1 }
  }

  if depth == 0 and not is_escaped { marks } else { none }
}

fn split_at_commas(text: Str) -> List<Text>? {
  var parts = List<Text>(), start = 0
  for mark in try marks_in(text) {
    if mark.byte != ',' or mark.depth != 0 { continue }
    parts.push(text[start..mark.at])
    start = mark.at + 1
  }

  parts.push(text[start..])
  parts
}

fn unescaped(text: Str) -> Text {
  text.split_text(`\\`).map(part => part.replace(`\`, "")).join(`\`)
}

fn range_values(body: Str) -> List<Text>? {
  parts = body.split_text("..")
  if not 2 <= parts.size <= 3 { return none }
  step = (try (parts.get(2) else "1").to_int()).abs()
  if step == 0 { return none }

  ends = parts[..2]
  for alphabet in ["abcdefghijklmnopqrstuvwxyz", "ABCDEFGHIJKLMNOPQRSTUVWXYZ"] {
    if ends.all(end => end.size == 1 and alphabet.contains(end)) {
      return walk(ends[0][0], ends[1][0], step).map(code => "{Char(u8(code))}")
    }
  }

  is_padded = ends.any(end => end.trim_prefix("-") != "0" and end.trim_prefix("-").starts_with("0"))
  width = if is_padded { max(ends[0].size, ends[1].size) } else { 0 }
  walk(try ends[0].to_int(), try ends[1].to_int(), step).map(number => number.zero_pad(width))
}

fn walk(from: Int, to: Int, step: Int) -> List<Int> {
  var values = List<Int>(), value = from
  while min(from, to) <= value <= max(from, to) {
    values.push(value)
    value += if from <= to { step } else { -step }
  }

  values
}
