part of syntax

spec fn each_after_a_comma(names: [Str]) -> List<u8> {
  names.flat_map(name => [','] + escaped_bytes(name))
}

proof fn escaping_keeps_utf8(name: [u8]) {
  require is_utf8(name)
  decreases name.size
  claim is_utf8(with_special_escaped(name))

  if name.find_where(is_special) is some(at) {
    (start, rest) = (name[..at], name[at + 1..])
    utf8_chars_around(name, at, _ => false)
    escaping_keeps_utf8(rest)
    plain_text_is_unchanged(start)
    prove with_special_escaped(name) == start + ['\\', name[at]] + with_special_escaped(rest)
    utf8_join(start, ['\\', name[at]])
  }
}

proof fn plain_text_is_unchanged(name: [u8]) {
  require every byte in name { not is_special(byte) }
  claim with_special_escaped(name) == name
}

proof fn escaping_keeps_ends(name: [u8]) {
  spec escaped = with_special_escaped(name)
  claim starts_with_blank(escaped) == starts_with_blank(name)
  claim ends_with_another_blank(escaped) == ends_with_another_blank(name)
}

// The middle of a name is read as plain text, unless it ends in a blank that ends the item.
proof fn middle_reads_back(middle: [u8], rest: [u8], offset: Int, groups: [Unclosed]) {
  require middle.size == 0 or not is_blank(middle[middle.size - 1]) or not is_item_end(rest)

  spec escaped = with_special_escaped(middle)
  claim middle.size == 0 or not is_item_end(escaped + rest)
  claim reading_of(escaped + rest) == reading_of(rest).after_text(middle)
  claim mistake_from(escaped + rest, offset, groups)
    == mistake_from(rest, offset + escaped.size, groups)

  if middle.size > 0 {
    first = with_special_escaped(middle[..1])
    prove escaped + rest == first + (with_special_escaped(middle[1..]) + rest)
    middle_reads_back(middle[1..], rest, offset + first.size, groups)
    texts_join(middle[..1], middle[1..], reading_of(rest))
  }
}

spec fn all_escaped(end: [u8]) -> List<u8> {
  if end.size == 0 { [] } else { ['\\', end[0]] }
}

proof fn end_reads_back(end: [u8], rest: [u8], offset: Int, groups: [Unclosed]) {
  require end.size <= 1

  spec escaped = all_escaped(end)
  claim end.size == 0 or not is_item_end(escaped + rest)
  claim reading_of(escaped + rest) == reading_of(rest).after_text(end)
  claim mistake_from(escaped + rest, offset, groups)
    == mistake_from(rest, offset + escaped.size, groups)
}

// An escaped name is its middle, between the blanks that are its first and last bytes.
proof fn escaping_splits(name: [u8], from: Int, to: Int) {
  require from == Int(starts_with_blank(name))
  require to == name.size - Int(ends_with_another_blank(name))
  claim escaped_bytes(name)
    == all_escaped(name[..from]) + with_special_escaped(name[from..to]) + all_escaped(name[to..])

  escaping_keeps_ends(name)
}

proof fn escaped_start(name: [u8]) {
  require name.size > 0
  claim escaped_bytes(name).size > 0
  claim not is_blank(escaped_bytes(name)[0]) and escaped_bytes(name)[0] != '{'

  prove with_special_escaped(name)
    == with_special_escaped(name[..1]) + with_special_escaped(name[1..])
}

// Whatever follows an escaped name, the name is read as plain text, and has no mistake in it.
pub proof fn escaped_reads_back(name: [u8], rest: [u8], offset: Int, groups: [Unclosed]) {
  spec escaped = escaped_bytes(name)
  claim reading_of(escaped + rest) == reading_of(rest).after_text(name)
  claim mistake_from(escaped + rest, offset, groups)
    == mistake_from(rest, offset + escaped.size, groups)

  (from, to) = (Int(starts_with_blank(name)), name.size - Int(ends_with_another_blank(name)))
  (first, middle, last) = (name[..from], name[from..to], name[to..])
  (a, b, c) = (all_escaped(first), with_special_escaped(middle), all_escaped(last))
  escaping_splits(name, from, to)
  prove escaped + rest == a + (b + (c + rest))
  end_reads_back(last, rest, offset + a.size + b.size, groups)
  middle_reads_back(middle, c + rest, offset + a.size, groups)
  end_reads_back(first, b + (c + rest), offset, groups)
  texts_join(middle, last, reading_of(rest))
  texts_join(first, middle + last, reading_of(rest))
}

proof fn commas_read_back(names: [Str], offset: Int) {
  spec text = each_after_a_comma(names)
  claim reading_of(text)
    == Reading { endings: [[]], groups: [Group { after: [[]], later: bytes_of(names) }] }
  claim mistake_from(text, offset, []) is none

  if names.size > 0 {
    (first, rest) = (escaped_bytes(names[0]), each_after_a_comma(names[1..]))
    prove text == [','] + (first + rest)
    prove text[1..] == first + rest
    if names[0].size > 0 { escaped_start(names[0]) }
    prove after_blanks(first + rest) == first + rest
    escaped_reads_back(names[0], rest, offset + 1, [])
    commas_read_back(names[1..], offset + 1 + first.size)
    prove bytes_of(names) == [names[0].bytes] + bytes_of(names[1..])
  }
}

proof fn list_reads_back(names: [Str]) {
  require names.size > 1 or (names.size == 1 and names[0].size > 0)
  claim stands_for(escaped_bytes(names[0]) + each_after_a_comma(names[1..]), bytes_of(names))

  (first, rest) = (escaped_bytes(names[0]), each_after_a_comma(names[1..]))
  if names[0].size > 0 { escaped_start(names[0]) }
  escaped_reads_back(names[0], rest, 0, [])
  commas_read_back(names[1..], first.size)
  prove bytes_of(names) == [names[0].bytes] + bytes_of(names[1..])
}

pub proof fn escaped_name_reads_back(name: Str) {
  require name.size > 0
  claim stands_for(escaped_bytes(name), [name.bytes])

  list_reads_back([name])
}
