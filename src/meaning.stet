// What an expression means, defined on its bytes. None of this is ever run: it's what the code is
// proved to agree with, so it has to stay apart from the code, and as plain as it can be.

import ./syntax/syntax { Problem }

pub type Name = List<u8>

pub spec fn bytes_of(names: [Str]) -> List<Name> { names.map(name => name.bytes) }

// The expression is well formed, and has just these names, in this order.
pub spec fn stands_for(expression: [u8], names: [Name]) -> Bool {
  mistake_in(expression) is none and names_of(expression) == names
}

// The same, in any order.
pub spec fn has_exactly(expression: [u8], names: [Str]) -> Bool {
  mistake_in(expression) is none and is_permutation(names_of(expression), bytes_of(names))
}

// The names of an expression that has no mistake, in the order that they're listed.
pub spec fn names_of(expression: [u8]) -> List<Name> {
  if after_blanks(expression).size == 0 { return [] }
  if is_lone_empty_name(expression) { return [[]] }

  // The whole expression is a group, without the braces.
  reading_of(after_blanks(expression)).after_open().endings
}

// It's `{}`, with any blanks around it.
pub spec fn is_lone_empty_name(expression: [u8]) -> Bool {
  text = after_blanks(expression)
  text.size >= 2 and text[0] == '{' and text[1] == '}' and after_blanks(text[2..]).size == 0
}

// The text without the blanks that it starts with.
pub spec fn after_blanks(text: [u8]) -> [u8] {
  claim result.size <= text.size

  if text.size > 0 and is_blank(text[0]) { after_blanks(text[1..]) } else { text }
}

// There's nothing more of the item in this text, except perhaps blanks.
pub spec fn is_item_end(text: [u8]) -> Bool {
  rest = after_blanks(text)
  rest.size == 0 or rest[0] is ',' | '}'
}

// What the text from some point on stands for: every way to finish a name from there, and the
// groups that the point is in, with the innermost last.
pub spec data Reading { endings: List<Name>, groups: List<Group> }

// The ways to finish a name from the group's end, and from the start of its later alternatives.
pub spec data Group { after: List<Name>, later: List<Name> }

pub spec fn reading_of(text: [u8]) -> Reading {
  decreases text.size

  if text.size == 0 { return Reading.at_end().after_close() }
  if text[0] == '\\' and text.size > 1 { return reading_of(text[2..]).after_text(text[1..2]) }
  if range_size(text) is some(size) {
    values = values_in(text[1..size - 1]) catch _ { [] }
    return reading_of(text[size..]).after_any_of(values)
  }

  rest = text[1..]
  match text[0] {
    '{' => reading_of(after_blanks(rest)).after_open()
    ',' => reading_of(after_blanks(rest)).after_comma()
    '}' => reading_of(rest).after_close()
    byte if is_blank(byte) and is_item_end(rest) => reading_of(rest)
    else => reading_of(rest).after_text(text[..1])
  }
}

pub spec fn Reading.at_end() -> Reading { Reading { endings: [[]], groups: [] } }

pub spec fn Reading.after_text(self, text: [u8]) -> Reading {
  Reading { ..self, endings: prefixed(text, @endings) }
}

pub spec fn Reading.after_any_of(self, starts: [Name]) -> Reading {
  Reading { ..self, endings: product(starts, @endings) }
}

// A group has the names of its first alternative, and then those of the others.
pub spec fn Reading.after_open(self) -> Reading {
  group = @groups.last() else return self
  Reading { endings: @endings + group.later, groups: @groups[..@groups.size - 1] }
}

// A name that gets to a comma carries on from the end of the group.
pub spec fn Reading.after_comma(self) -> Reading {
  group = @groups.last() else return self
  outer = @groups[..@groups.size - 1]
  Reading {
    endings: group.after,
    groups: outer + [Group { ..group, later: @endings + group.later }],
  }
}

pub spec fn Reading.after_close(self) -> Reading {
  Reading { ..self, groups: @groups + [Group { after: @endings, later: [] }] }
}

pub spec fn prefixed(start: [u8], endings: [Name]) -> List<Name> {
  endings.map(ending => start + ending)
}

// Each start with each ending, where the ending changes fastest.
pub spec fn product(starts: [Name], endings: [Name]) -> List<Name> {
  claim result.size == starts.size * endings.size

  if starts.size == 0 { [] } else { prefixed(starts[0], endings) + product(starts[1..], endings) }
}

pub spec data Mistake { problem: Problem, offset: Int }

// The first mistake that a reader going from left to right could be sure of.
pub spec fn mistake_in(expression: [u8]) -> Mistake? {
  if is_lone_empty_name(expression) { none } else { mistake_from(expression, 0, []) }
}

pub spec data Unclosed { offset: Int, has_comma: Bool }

// The text begins at `offset` in the expression, inside these groups.
pub spec fn mistake_from(text: [u8], offset: Int, groups: [Unclosed]) -> Mistake? {
  decreases text.size

  if text.size == 0 {
    return Mistake { problem: :unclosed_brace, offset: (try groups.last()).offset }
  }

  if text[0] == '\\' {
    if text.size == 1 { return Mistake { problem: :trailing_backslash, offset } }
    return mistake_from(text[2..], offset + 2, groups)
  }

  if range_size(text) is some(size) {
    _ = values_in(text[1..size - 1]) catch problem { return Mistake { problem, offset } }
    return mistake_from(text[size..], offset + size, groups)
  }

  outer = groups[..max(groups.size - 1, 0)]
  next: List<Unclosed> = match (text[0], groups.last()) {
    ('{', _) => groups + [Unclosed { offset, has_comma: false }]
    (',', some(group)) => outer + [Unclosed { ..group, has_comma: true }]
    ('}', none) => return Mistake { problem: :unopened_brace, offset }
    ('}', some(group)) if group.has_comma => outer
    ('}', some(group)) => return Mistake { problem: :not_a_list_or_range, offset: group.offset }
    else => groups
  }

  mistake_from(text[1..], offset + 1, next)
}

pub spec fn is_special(byte: u8) -> Bool { byte is '{' | '}' | ',' | '\\' }

pub spec fn is_blank(byte: u8) -> Bool { byte is ' ' | '\t' | '\r' | '\n' }

// Braces with only plain text between them have to be a range. This is their size, if the text
// begins with them.
pub spec fn range_size(text: [u8]) -> Int? {
  claim if result is some(size) { 2 <= size <= text.size }

  if text.size == 0 or text[0] != '{' { return none }
  end = 1 + try text[1..].find_where(is_special)
  if text[end] == '}' { end + 1 } else { none }
}

// The values of the range that has this text between its braces.
pub spec fn values_in(body: [u8]) -> List<Name> fails Problem {
  parts = body.text_parts("..")
  if not 2 <= parts.size <= 3 { fail :not_a_list_or_range }
  step = if parts.size == 3 { number_in(parts[2]).abs() } else { 1 }
  if step == 0 { fail :zero_step }

  (first, last) = (parts[0], parts[1])
  if are_letters(first, last, 'a', 'z') or are_letters(first, last, 'A', 'Z') {
    return letters(first[0], last[0], step)
  }

  width = if has_leading_zero(first) or has_leading_zero(last) {
    max(first.size, last.size)
  } else {
    0
  }

  numerals(number_in(first), number_in(last), step, width)
}

pub spec fn number_in(text: [u8]) -> Int fails Problem {
  if text.starts_with("+") { fail :not_a_list_or_range }
  number = parsed_int(text) else fail :not_a_list_or_range
  if number.abs() >= 1_000_000_000_000_000_000 { fail :number_too_large }
  number
}

spec fn are_letters(first: [u8], last: [u8], low: u8, high: u8) -> Bool {
  first.size == 1 and last.size == 1 and low <= first[0] <= high and low <= last[0] <= high
}

pub spec fn has_leading_zero(number: [u8]) -> Bool {
  (number.size > 1 and number[0] == '0')
    or (number.size > 2 and number[0] == '-' and number[1] == '0')
}

pub spec fn numerals(first: Int, last: Int, step: Int, width: Int) -> List<Name> {
  require step > 0

  series(first, last, step).map(number => zero_padded(number, width))
}

pub spec fn letters(first: Int, last: Int, step: Int) -> List<Name> {
  require step > 0

  series(first, last, step).map(code => [u8.wrap(code)])
}

// The numbers from `first` toward `last`, as far as they go without passing it.
spec fn series(first: Int, last: Int, step: Int) -> List<Int> {
  require step > 0

  distances = range_list(0, (last - first).abs() / step + 1)
  distances.map(n => if first <= last { first + n * step } else { first - n * step })
}
