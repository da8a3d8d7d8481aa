part of syntax

spec fn each_after_a_comma(names: [Str]) -> List<u8> {
  names.flat_map(name => [','] + escaped_bytes(name))
}

proof fn escaping_keeps_utf8(name: [u8]) {
  require is_utf8(name)
  decreases name.size
  claim is_utf8(escaped_bytes(name))

  if name.find_where(is_special) is some(at) {
    (start, rest) = (name[..at], name[at + 1..])
    utf8_chars_around(name, at, _ => false)
    escaping_keeps_utf8(rest)
    plain_text_is_unchanged(start)
    prove escaped_bytes(name) == start + ['\\', name[at]] + escaped_bytes(rest)
    utf8_join(start, ['\\', name[at]])
  }
}

proof fn plain_text_is_unchanged(name: [u8]) {
  require every byte in name { not is_special(byte) }
  claim escaped_bytes(name) == name
}

// Whatever follows an escaped name, the name is read as plain text, and has no mistake in it.
pub proof fn escaped_reads_back(name: [u8], rest: [u8], offset: Int, groups: [Unclosed]) {
  spec escaped = escaped_bytes(name)
  claim reading_of(escaped + rest) == reading_of(rest).after_text(name)
  claim mistake_from(escaped + rest, offset, groups)
    == mistake_from(rest, offset + escaped.size, groups)

  if name.size > 0 {
    first = escaped_bytes(name[..1])
    prove escaped + rest == first + (escaped_bytes(name[1..]) + rest)
    escaped_reads_back(name[1..], rest, offset + first.size, groups)
    texts_join(name[..1], name[1..], reading_of(rest))
  }
}

proof fn commas_read_back(names: [Str], offset: Int) {
  spec text = each_after_a_comma(names)
  claim reading_of(text)
    == Reading { endings: [[]], groups: [Group { after: [[]], later: bytes_of(names) }] }
  claim mistake_from(text, offset, []) is none

  if names.size > 0 {
    (first, rest) = (escaped_bytes(names[0]), each_after_a_comma(names[1..]))
    prove text == [','] + (first + rest)
    prove text[1..] == first + rest
    escaped_reads_back(names[0], rest, offset + 1, [])
    commas_read_back(names[1..], offset + 1 + first.size)
    prove bytes_of(names) == [names[0].bytes] + bytes_of(names[1..])
  }
}

proof fn list_reads_back(names: [Str]) {
  require names.size > 1 or (names.size == 1 and names[0].size > 0)
  claim stands_for(escaped_bytes(names[0]) + each_after_a_comma(names[1..]), bytes_of(names))

  (first, rest) = (escaped_bytes(names[0]), each_after_a_comma(names[1..]))
  prove first
    == escaped_bytes(names[0].bytes.first_items(1))
      + escaped_bytes(names[0].bytes[min(1, names[0].size)..])
  escaped_reads_back(names[0], rest, 0, [])
  commas_read_back(names[1..], first.size)
  prove bytes_of(names) == [names[0].bytes] + bytes_of(names[1..])
}

pub proof fn escaped_name_reads_back(name: Str) {
  require name.size > 0
  claim stands_for(escaped_bytes(name), [name.bytes])

  list_reads_back([name])
}
