// The syntax of expressions: how a name is escaped, and how an expression is read into a flat list
// of tokens. Nothing recurses over groups, so they can nest to any depth.

import scan
import ./range { Range }

// The characters that need a backslash to be part of a name. Two dots don't, since they only mean a
// range when they're all alone between braces.
const special = ascii_set(`{},\`)

// The empty expression has no names, so the empty name needs another spelling when it's alone.
const lone_empty_name = `{}`

spec fn escaped_size(name: [u8]) -> Int {
  name.size + name.count(byte => byte is '{' | '}' | ',' | '\\')
}

pub spec fn plain_list_size(names: [Str]) -> Int {
  if names.size == 0 { return 0 }
  if names.size == 1 and names[0].size == 0 { return 2 }
  names.sum(name => escaped_size(name.bytes)) + names.size - 1
}

pub fn escape(name: Str) -> Text {
  claim result.size == escaped_size(name.bytes)

  var escaped = List<u8>()
  escaped.reserve(name.size)
  for byte in name.bytes {
    if special.has(byte) { escaped.push('\\') }
    escaped.push(byte)
  }

  escaped.into_text() else panic("a backslash only goes before an ASCII character")
}

// Returns the expression that spells out each name, with commas between them.
pub fn plain_list(names: [Str]) -> Text {
  claim result.size == plain_list_size(names)

  if names is [""] { return lone_empty_name }

  var list = ""
  for at, name in names {
    invariant list.size == names[..at].sum(each => escaped_size(each.bytes)) + max(at - 1, 0)

    if at > 0 { list.add(",") }
    list.add(escape(name))
  }

  list
}

pub type Token = text(Text) | range(Range) | open | comma | close

pub table Problem     | message: Str {
  unclosed_brace      | `this { is never closed`
  unopened_brace      | `this } closes nothing`
  not_a_list_or_range | `braces need a list such as {a,b} or a range such as {1..9}`
  zero_step           | "a range's step can't be 0"
  number_too_large    | "a range's numbers can have at most 18 digits"
  trailing_backslash  | "this backslash has nothing to escape"
}

// The offset is in bytes, and is that of the brace or the backslash that's at fault.
pub data SyntaxError { problem: Problem, offset: Size }

SyntaxError is Shown {
  fn text(self) -> Text { "{@problem.message} (at byte {@offset})" }
}

type OpenGroup { offset: Size, has_comma: Bool = false }

// Returns the tokens of one group, which holds the whole expression, or no tokens if the expression
// has no names. Each `open` has its `close`.
pub fn tokenize(expression: Str) -> List<Token> fails SyntaxError {
  if expression.is_empty() { return [] }
  if expression == lone_empty_name { return [:open, :close] }

  var input = scan.new(expression), tokens: List<Token> = [:open], groups = List<OpenGroup>()
  while not input.is_at_end() {
    offset = input.offset()
    if input.eat(`{`) {
      if read_range(edit input, offset) is some(range) {
        tokens.push(:range(range))
      } else {
        groups.push(OpenGroup { offset })
        tokens.push(:open)
      }
    } else if input.eat(",") {
      if edit groups.last() is some(group) { group.has_comma = true }
      tokens.push(:comma)
    } else if input.eat(`}`) {
      group = groups.pop() else fail SyntaxError { problem: :unopened_brace, offset }
      if not group.has_comma {
        fail SyntaxError { problem: :not_a_list_or_range, offset: group.offset }
      }

      tokens.push(:close)
    } else if input.eat(`\`) {
      escaped = input.next() else fail SyntaxError { problem: :trailing_backslash, offset }
      tokens.push(:text("{escaped}"))
    } else {
      tokens.push(:text(input.eat_until_one_of(special)))
    }
  }

  if groups.last() is some(group) {
    fail SyntaxError { problem: :unclosed_brace, offset: group.offset }
  }

  tokens.push(:close)
  tokens
}

// Reads the rest of a range whose opening brace was at `offset`. If that brace began a group
// instead, this returns none and reads nothing.
fn read_range(edit input: scan.Scanner, offset: Size) -> Range? fails SyntaxError {
  var ahead = copy input
  body = ahead.eat_until_one_of(special)
  if not ahead.eat(`}`) { return none }

  input = ahead
  Range.parse(body) catch error { fail SyntaxError { problem: error.problem(), offset } }
}
