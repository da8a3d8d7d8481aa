part of syntax

spec fn unclosed(groups: [OpenGroup]) -> List<Unclosed> {
  groups.map(group => Unclosed { offset: group.offset, has_comma: group.has_comma })
}

// The scanner has moved on through its text, and whatever mistake was ahead of it still is.
spec fn passes_no_mistake(from: scan.Scanner, to: scan.Scanner) -> Bool {
  to.text == from.text
    and to.rest == to.text.bytes[to.offset()..]
    and to.rest.size <= from.rest.size
    and every groups: List<Unclosed> {
      mistake_from(to.rest, to.offset(), groups) == mistake_from(from.rest, from.offset(), groups)
    }
}

// What these tokens stand for, with some more of an expression after them.
spec fn after_tokens(tokens: [Token], rest: Reading) -> Reading {
  last = tokens.last() else return rest
  after_tokens(tokens[..tokens.size - 1], after_token(last, rest))
}

proof fn reading_splits(tokens: [Token], at: Int) {
  require 0 <= at <= tokens.size
  claim after_tokens(tokens[..at], reading_at(tokens, at)) == reading_at(tokens, 0)

  if at > 0 { reading_splits(tokens, at - 1) }
}

proof fn texts_join(a: [u8], b: [u8], rest: Reading) {
  claim rest.after_text(b).after_text(a) == rest.after_text(a + b)
}

// Bytes that aren't special are never a mistake, and are part of every name unless they end in a
// blank that ends the item.
proof fn plain_run(text: [u8], size: Int, offset: Int, groups: [Unclosed]) {
  require 0 <= size <= text.size, every at in 0..size { not is_special(text[at]) }
  require size == 0 or not is_item_end(text[size - 1..])
  claim size == 0 or not is_item_end(text)
  claim reading_of(text) == reading_of(text[size..]).after_text(text[..size])
  claim mistake_from(text, offset, groups) == mistake_from(text[size..], offset + size, groups)

  if size > 0 { plain_run(text[1..], size - 1, offset + 1, groups) }
}

// Blanks are never a mistake, and those that end an item are part of no name.
proof fn blank_run(text: [u8], size: Int, offset: Int, groups: [Unclosed]) {
  require 0 <= size <= text.size, every at in 0..size { is_blank(text[at]) }
  claim after_blanks(text) == after_blanks(text[size..])
  claim if is_item_end(text[size..]) { reading_of(text) == reading_of(text[size..]) }
  claim mistake_from(text, offset, groups) == mistake_from(text[size..], offset + size, groups)

  if size > 0 { blank_run(text[1..], size - 1, offset + 1, groups) }
}

// The text up to the next special character, of which only the first bytes are kept.
proof fn text_run(text: [u8], kept: Int, size: Int, offset: Int, groups: [Unclosed]) {
  require 0 <= kept <= size <= text.size, every at in 0..size { not is_special(text[at]) }
  require every at in kept..size { is_blank(text[at]) }
  require if is_item_end(text[size..]) {
    kept == 0 or not is_blank(text[kept - 1])
  } else {
    kept == size
  }

  claim reading_of(text) == reading_of(text[size..]).after_text(text[..kept])
  claim mistake_from(text, offset, groups) == mistake_from(text[size..], offset + size, groups)

  plain_run(text, kept, offset, groups)
  blank_run(text[kept..], size - kept, offset + kept, groups)
}

proof fn trimming_agrees(expression: [u8]) {
  spec trimmed = expression.trim_chars(blanks)
  claim (trimmed.size == 0) == (after_blanks(expression).size == 0)
  claim (trimmed == `{}`.bytes) == is_lone_empty_name(expression)
  claim if trimmed.size == 0 { mistake_in(expression) is none }

  start = expression.skip(0, blanks)
  blank_run(expression, start, 0, [])
  if start + 2 <= expression.size {
    rest = expression[start + 2..]
    blank_run(rest, rest.skip(0, blanks), 0, [])
  }
}

pub proof fn groups_match_depth(tokens: [Token], at: Int) {
  require is_one_group(tokens), 0 <= at <= tokens.size
  decreases tokens.size - at
  claim reading_at(tokens, at).groups.size == depth(tokens[..at])

  if at < tokens.size { groups_match_depth(tokens, at + 1) }
}
