// The syntax of expressions: how a name is escaped, and how an expression is read into a flat list
// of tokens. Nothing recurses over groups, so they can nest to any depth.

part proofs/escaping, proofs/padding, proofs/syntax

import scan
import ../meaning {
  Group, Mistake, Name, Reading, Unclosed, bytes_of, after_blanks, stands_for, is_blank,
  is_item_end, is_lone_empty_name, is_special, mistake_from, mistake_in, names_of, range_size,
  reading_of,
}
import ./range { Range }

// The characters that need a backslash to be part of a name. Two dots don't, since they only mean a
// range when they're all alone between braces.
pub const special = ascii_set(`{},\`)

// These are ignored at an item's start and end, so they need a backslash only there.
pub const blanks = ascii_set(" \t\r\n")

// The empty expression has no names, so the empty name needs another spelling when it's alone.
const lone_empty_name = `{}`

pub spec fn escaped_bytes(name: [u8]) -> List<u8> { with_ends_escaped(with_special_escaped(name)) }

spec fn with_special_escaped(name: [u8]) -> List<u8> {
  name.flat_map(byte => if is_special(byte) { ['\\', byte] } else { [byte] })
}

spec fn with_ends_escaped(item: [u8]) -> List<u8> {
  start: List<u8> = if starts_with_blank(item) { ['\\'] } else { [] }
  last = item.size - 1
  start + if ends_with_another_blank(item) { item[..last] + ['\\', item[last]] } else { item }
}

spec fn starts_with_blank(text: [u8]) -> Bool { text.size > 0 and is_blank(text[0]) }

spec fn ends_with_another_blank(text: [u8]) -> Bool {
  text.size > 1 and is_blank(text[text.size - 1])
}

spec fn escaped_size(name: [u8]) -> Int {
  ends = Int(starts_with_blank(name)) + Int(ends_with_another_blank(name))
  name.size + name.count(byte => byte is '{' | '}' | ',' | '\\') + ends
}

pub spec fn plain_list_size(names: [Str]) -> Int {
  if names.size == 0 { return 0 }
  if names.size == 1 and names[0].size == 0 { return 2 }
  names.sum(name => escaped_size(name.bytes)) + names.size - 1
}

pub fn escape(name: Str) -> Text {
  claim result.size == escaped_size(name.bytes)
  claim result == escaped_bytes(name)
  claim never panics

  proof escaping_keeps_ends(name)
  escape_ends(escape_special(name))
}

// Keeps the blanks at a whole item's ends, which have no backslash yet, as part of its names.
pub fn escape_ends(take item: Text) -> Text {
  claim result == with_ends_escaped(old item)
  claim never panics

  escape_blanks(edit item, 0, true, true)
  item
}

// Every blank that needs a backslash gets it here. That's one that's an item's first or last byte,
// since any others are then in the middle. The text from `start` on is part of an item.
pub fn escape_blanks(edit text: Text, start: Size, starts_item: Bool, ends_item: Bool) {
  claim if start == 0 and starts_item and ends_item { text == with_ends_escaped(old text) }
  claim text.size >= old text.size
  claim never panics

  if start >= text.size { return }
  last = text.size - 1
  last_is_first = starts_item and last == start
  if ends_item and not last_is_first and blanks.has(text[last]) { text.insert(last, `\`) }
  if starts_item and blanks.has(text[start]) { text.insert(start, `\`) }
}

// Leaves blanks alone, for text whose place in an item isn't known yet.
pub fn escape_special(name: Str) -> Text {
  claim result.size == name.size + name.bytes.count(byte => byte is '{' | '}' | ',' | '\\')
  claim result == with_special_escaped(name)
  claim never panics

  var escaped = List<u8>()
  escaped.reserve(name.size)
  for at, byte in name.bytes {
    invariant escaped == with_special_escaped(name.bytes[..at])

    if special.has(byte) { escaped.push('\\') }
    escaped.push(byte)
  }

  proof escaping_keeps_utf8(name)
  escaped.into_text() else panic("a backslash only goes before an ASCII character")
}

// How many bytes `escape_special` writes for a character.
pub fn escaped_char_size(char: Char) -> Int {
  claim 1 <= result <= 4

  if Int(char) < 128 and special.has(u8(Int(char))) { 2 } else { char.utf8_size() }
}

// Returns the expression that spells out each name, with commas between them.
pub fn plain_list(names: [Str]) -> Text {
  claim result.size == plain_list_size(names)
  claim stands_for(result, bytes_of(names))

  if names is [""] { return lone_empty_name }

  var list = ""
  for at, name in names {
    invariant list.size == names[..at].sum(each => escaped_size(each.bytes)) + max(at - 1, 0)
    invariant at == 0 or list == escaped_bytes(names[0]) + each_after_a_comma(names[1..at])

    if at > 0 { list.add(",") }
    list.add(escape(name))
  }

  proof if names.size > 0 { list_reads_back(names) }
  list
}

pub type Token = text(Text) | range(Range) | open | comma | close

pub spec fn after_token(token: Token, rest: Reading) -> Reading {
  match token {
    :text(text) => rest.after_text(text.bytes)
    :range(range) => rest.after_any_of(range.values())
    :open => rest.after_open()
    :comma => rest.after_comma()
    :close => rest.after_close()
  }
}

// What the tokens from this one on stand for.
pub spec fn reading_at(tokens: [Token], at: Int) -> Reading {
  decreases tokens.size - at

  if 0 <= at < tokens.size {
    after_token(tokens[at], reading_at(tokens, at + 1))
  } else {
    Reading.at_end()
  }
}

pub spec fn names_in(tokens: [Token]) -> List<Name> {
  if tokens.size == 0 { [] } else { reading_at(tokens, 0).endings }
}

// How many groups these tokens leave open.
pub spec fn depth(tokens: [Token]) -> Int {
  tokens.sum(token => if token is :open { 1 } else if token is :close { -1 } else { 0 })
}

// The first token opens a group, which only the last one closes.
pub spec fn is_one_group(tokens: [Token]) -> Bool {
  tokens.size >= 2 and depth(tokens) == 0 and every at in 1..tokens.size { depth(tokens[..at]) > 0 }
}

pub table Problem     | message: Str {
  unclosed_brace      | `this { is never closed`
  unopened_brace      | `this } closes nothing`
  not_a_list_or_range | `braces need a list such as {a,b} or a range such as {1..9}`
  zero_step           | "a range's step can't be 0"
  number_too_large    | "a range's numbers can have at most 18 digits"
  trailing_backslash  | "this backslash has nothing to escape"
}

// The offset is in bytes, and is that of the brace or the backslash that's at fault.
pub data SyntaxError { problem: Problem, offset: Size }

SyntaxError is Shown {
  fn text(self) -> Text { "{@problem.message} (at byte {@offset})" }
}

pub spec fn mistake_of(error: SyntaxError) -> Mistake {
  Mistake { problem: error.problem, offset: error.offset }
}

type OpenGroup { offset: Size, has_comma: Bool = false }

// Returns the tokens of one group, which holds the whole expression, or no tokens if the expression
// has no names. Each `open` has its `close`.
pub fn tokenize(expression: Str) -> List<Token> fails SyntaxError {
  claim if succeeds { result.size == 0 or is_one_group(result) }
  claim if succeeds {
    mistake_in(expression) is none and names_in(result) == names_of(expression)
  }

  claim if fails error { mistake_in(expression) == mistake_of(error) }
  claim never panics
  claim terminates

  trimmed = expression.trim_chars(blanks)
  proof trimming_agrees(expression)
  if trimmed.is_empty() { return [] }
  if trimmed == lone_empty_name { return [:open, :close] }

  var input = scan.new(expression), tokens: List<Token> = [:open], groups = List<OpenGroup>()
  skip_blanks(edit input)
  while not input.is_at_end() {
    decreases input.rest.size
    invariant input.text == expression and input.rest == expression.bytes[input.offset()..]
    invariant tokens.size > 0 and depth(tokens) == groups.size + 1
    invariant every at in 1..tokens.size { depth(tokens[..at]) > 0 }
    invariant after_tokens(tokens, reading_of(input.rest))
      == reading_of(after_blanks(expression)).after_open()
    invariant mistake_from(input.rest, input.offset(), unclosed(groups)) == mistake_in(expression)

    offset = input.offset()
    spec rest = input.rest.bytes
    spec before = unclosed(groups)
    spec earlier = tokens
    if input.eat(`{`) {
      if read_range(edit input, offset) is some(range) {
        prove reading_of(rest) == reading_of(input.rest).after_any_of(range.values())
        prove mistake_from(rest, offset, before) == mistake_from(input.rest, input.offset(), before)
        tokens.push(:range(range))
      } else {
        groups.push(OpenGroup { offset })
        tokens.push(:open)
        prove range_size(rest) is none and input.rest == rest[1..]
        prove mistake_from(rest, offset, before)
          == mistake_from(input.rest, input.offset(), unclosed(groups))
        skip_blanks(edit input)
        prove reading_of(rest) == reading_of(input.rest).after_open()
      }
    } else if input.eat(",") {
      if edit groups.last() is some(group) { group.has_comma = true }
      tokens.push(:comma)
      prove mistake_from(rest, offset, before)
        == mistake_from(input.rest, input.offset(), unclosed(groups))
      skip_blanks(edit input)
      prove reading_of(rest) == reading_of(input.rest).after_comma()
    } else if input.eat(`}`) {
      group = groups.pop() else fail SyntaxError { problem: :unopened_brace, offset }
      if not group.has_comma {
        fail SyntaxError { problem: :not_a_list_or_range, offset: group.offset }
      }

      tokens.push(:close)
      prove reading_of(rest) == reading_of(input.rest).after_close()
    } else if input.eat(`\`) {
      _ = input.next() else fail SyntaxError { problem: :trailing_backslash, offset }
      tokens.push(:text(input.text_since(offset + 1)))
      proof plain_run(rest[2..], input.offset() - offset - 2, offset + 2, before)
      proof texts_join(rest[1..2], rest[2..input.offset() - offset], reading_of(input.rest))
    } else {
      text = read_text(edit input)
      if not text.is_empty() { tokens.push(:text(text)) }
    }

    prove after_tokens(tokens, reading_of(input.rest)) == after_tokens(earlier, reading_of(rest))
  }

  if groups.last() is some(group) {
    fail SyntaxError { problem: :unclosed_brace, offset: group.offset }
  }

  tokens.push(:close)
  proof reading_splits(tokens, tokens.size)
  tokens
}

fn skip_blanks(edit input: scan.Scanner) {
  proved require input.rest == input.text.bytes[input.offset()..]
  claim passes_no_mistake(old input, input) and input.rest == after_blanks(old input.rest)

  input.skip_while(blanks)
}

// Reads up to the next special character, and leaves out any blanks that end the item.
fn read_text(edit input: scan.Scanner) -> Text {
  proved require input.rest == input.text.bytes[input.offset()..]
  proved require input.rest.size > 0 and not is_special(input.rest[0])
  claim passes_no_mistake(old input, input) and input.rest.size < old input.rest.size
  claim reading_of(old input.rest) == reading_of(input.rest).after_text(result.bytes)

  spec start = input
  run = input.eat_until_one_of(special)
  text = if input.peek_byte() is none | some(',' | '}') { run.trim_end_chars(blanks) } else { run }
  prove every groups: List<Unclosed> {
    mistake_from(input.rest, input.offset(), groups)
      == mistake_from(start.rest, start.offset(), groups)
  } by {
    text_run(start.rest, text.size, run.size, start.offset(), groups)
  }

  text
}

// Reads the rest of a range whose opening brace was at `offset`. If that brace began a group
// instead, this returns none and reads nothing.
fn read_range(edit input: scan.Scanner, offset: Size) -> Range? fails SyntaxError {
  var ahead = copy input
  body = ahead.eat_until_one_of(special)
  if not ahead.eat(`}`) { return none }

  input = ahead
  Range.parse(body) catch error { fail SyntaxError { problem: error.problem(), offset } }
}
