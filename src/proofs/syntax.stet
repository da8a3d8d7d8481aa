part of syntax

spec fn unclosed(groups: [OpenGroup]) -> List<Unclosed> {
  groups.map(group => Unclosed { offset: group.offset, has_comma: group.has_comma })
}

// What these tokens stand for, with some more of an expression after them.
spec fn after_tokens(tokens: [Token], rest: Reading) -> Reading {
  last = tokens.last() else return rest
  after_tokens(tokens[..tokens.size - 1], after_token(last, rest))
}

proof fn reading_splits(tokens: [Token], at: Int) {
  require 0 <= at <= tokens.size
  claim after_tokens(tokens[..at], reading_at(tokens, at)) == reading_at(tokens, 0)

  if at > 0 { reading_splits(tokens, at - 1) }
}

proof fn texts_join(a: [u8], b: [u8], rest: Reading) {
  claim rest.after_text(b).after_text(a) == rest.after_text(a + b)
}

// Bytes that aren't special are part of every name, and are never a mistake.
proof fn plain_run(text: [u8], size: Int, offset: Int, groups: [Unclosed]) {
  require 0 <= size <= text.size, every at in 0..size { not is_special(text[at]) }
  claim reading_of(text) == reading_of(text[size..]).after_text(text[..size])
  claim mistake_from(text, offset, groups) == mistake_from(text[size..], offset + size, groups)

  if size > 0 { plain_run(text[1..], size - 1, offset + 1, groups) }
}

pub proof fn groups_match_depth(tokens: [Token], at: Int) {
  require is_one_group(tokens), 0 <= at <= tokens.size
  decreases tokens.size - at
  claim reading_at(tokens, at).groups.size == depth(tokens[..at])

  if at < tokens.size { groups_match_depth(tokens, at + 1) }
}
