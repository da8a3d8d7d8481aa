part of syntax

// The offset is where an item starts or ends, which is never inside a range or an escape.
pub spec fn is_item_edge(expression: [u8], at: Int) -> Bool {
  at == 0 or is_inner_edge(expression, at)
}

spec fn is_inner_edge(text: [u8], at: Int) -> Bool {
  decreases text.size

  if at == 0 { return is_item_end(text) }
  if at < 0 or at > text.size { return false }
  size = first_size(text)
  size <= at
    and ((size == at == 1 and text[0] is '{' | ',') or is_inner_edge(text[size..], at - size))
}

// The size of the escape, the range or the other byte that the text begins with.
spec fn first_size(text: [u8]) -> Int {
  claim result >= 1

  if text.size > 0 and text[0] == '\\' { 2 } else { range_size(text) else 1 }
}

pub spec fn are_blanks(gap: [u8]) -> Bool {
  every byte in gap { is_blank(byte) }
}

pub spec fn padded(text: [u8], at: Int, gap: [u8]) -> List<u8> {
  require 0 <= at <= text.size

  text[..at] + gap + text[at..]
}

// Where a byte is, once some more have been put in at a place.
pub spec fn moved(offset: Int, place: Int, size: Int) -> Int {
  if offset < place { offset } else { offset + size }
}

spec fn moved_mistake(mistake: Mistake?, place: Int, size: Int) -> Mistake? {
  found = try mistake
  Mistake { ..found, offset: moved(found.offset, place, size) }
}

spec fn moved_groups(groups: [Unclosed], place: Int, size: Int) -> List<Unclosed> {
  groups.map(group => Unclosed { ..group, offset: moved(group.offset, place, size) })
}

pub proof fn padding_changes_nothing(expression: [u8], at: Int, gap: [u8]) {
  require 0 <= at <= expression.size, is_item_edge(expression, at), are_blanks(gap)

  spec longer = padded(expression, at, gap)
  claim names_of(longer) == names_of(expression)
  claim mistake_in(longer) == moved_mistake(mistake_in(expression), at, gap.size)

  padding_keeps_reading(expression, at, gap)
  padding_keeps_end(expression, at, gap)
  padding_keeps_empty_name(expression, at, gap)
  padding_moves_mistake(expression, at, gap, 0, [])
}

proof fn padding_at_start(text: [u8], gap: [u8], offset: Int, groups: [Unclosed]) {
  require are_blanks(gap)

  spec longer = padded(text, 0, gap)
  claim after_blanks(longer) == after_blanks(text)
  claim if is_item_end(text) { reading_of(longer) == reading_of(text) }
  claim mistake_from(longer, offset, groups) == mistake_from(text, offset + gap.size, groups)

  blank_run(longer, gap.size, offset, groups)
}

// A later edge leaves the text's first escape, range or byte as it was.
proof fn padding_later(text: [u8], at: Int, gap: [u8]) {
  require 0 < at <= text.size, is_item_edge(text, at), are_blanks(gap)

  spec longer = padded(text, at, gap)
  spec size = first_size(text)
  claim size <= at and is_item_edge(text[size..], at - size)
  claim longer[..size] == text[..size] and longer[size..] == padded(text[size..], at - size, gap)
  claim range_size(longer) == range_size(text)
}

proof fn padding_keeps_end(text: [u8], at: Int, gap: [u8]) {
  require 0 <= at <= text.size, are_blanks(gap)
  claim after_blanks(padded(text, at, gap)).first() == after_blanks(text).first()

  if at == 0 {
    padding_at_start(text, gap, 0, [])
  } else {
    padding_keeps_end(text[1..], at - 1, gap)
  }
}

proof fn padding_keeps_reading(text: [u8], at: Int, gap: [u8]) {
  require 0 <= at <= text.size, is_item_edge(text, at), are_blanks(gap)
  decreases text.size

  spec longer = padded(text, at, gap)
  claim if is_inner_edge(text, at) { reading_of(longer) == reading_of(text) }
  claim reading_of(after_blanks(longer)) == reading_of(after_blanks(text))

  if at == 0 {
    padding_at_start(text, gap, 0, [])
  } else {
    size = first_size(text)
    padding_later(text, at, gap)
    padding_keeps_end(text[size..], at - size, gap)
    padding_keeps_reading(text[size..], at - size, gap)
  }
}

proof fn padding_keeps_empty_name(text: [u8], at: Int, gap: [u8]) {
  require 0 <= at <= text.size, is_item_edge(text, at), are_blanks(gap)
  decreases text.size
  claim is_lone_empty_name(padded(text, at, gap)) == is_lone_empty_name(text)

  if at == 0 {
    padding_at_start(text, gap, 0, [])
  } else {
    size = first_size(text)
    padding_keeps_end(text[size..], at - size, gap)
    padding_keeps_empty_name(text[size..], at - size, gap)
  }
}

proof fn padding_moves_mistake(text: [u8], at: Int, gap: [u8], offset: Int, groups: [Unclosed]) {
  require 0 <= at <= text.size, is_item_edge(text, at), are_blanks(gap)
  decreases text.size

  spec place = offset + at
  claim mistake_from(padded(text, at, gap), offset, moved_groups(groups, place, gap.size))
    == moved_mistake(mistake_from(text, offset, groups), place, gap.size)

  if at == 0 {
    padding_at_start(text, gap, offset, moved_groups(groups, place, gap.size))
    later_mistake_moves(text, offset, groups, place, gap.size)
  } else {
    size = first_size(text)
    padding_later(text, at, gap)
    next = groups_after(text, offset, groups)
    groups_move(text, offset, groups, place, gap.size)
    padding_moves_mistake(text[size..], at - size, gap, offset + size, next)
  }
}

proof fn later_mistake_moves(text: [u8], offset: Int, groups: [Unclosed], place: Int, by: Int) {
  require place <= offset
  decreases text.size
  claim mistake_from(text, offset + by, moved_groups(groups, place, by))
    == moved_mistake(mistake_from(text, offset, groups), place, by)

  size = first_size(text)
  if size <= text.size {
    groups_move(text, offset, groups, place, by)
    later_mistake_moves(text[size..], offset + size, groups_after(text, offset, groups), place, by)
  }
}

// The groups that are open after the text's first escape, range or byte.
spec fn groups_after(text: [u8], offset: Int, groups: [Unclosed]) -> List<Unclosed> {
  if text.size == 0 or range_size(text) is not none { return groups }
  outer = groups[..max(groups.size - 1, 0)]
  match (text[0], groups.last()) {
    ('{', _) => groups + [Unclosed { offset, has_comma: false }]
    (',', some(group)) => outer + [Unclosed { ..group, has_comma: true }]
    ('}', _) => outer
    else => groups
  }
}

proof fn groups_move(text: [u8], offset: Int, groups: [Unclosed], place: Int, by: Int) {
  claim groups_after(text, moved(offset, place, by), moved_groups(groups, place, by))
    == moved_groups(groups_after(text, offset, groups), place, by)
}
