// Cuts words and numbers where that lets a long part of them be shared, as in
// `backup{daily,weekly}`.

import ../syntax/range { Range }
import ./ends { End }
import ./fields
import ./pieces { Piece, Pieces, Term }

// Shorter stems, in bytes, are mostly shared by chance, as in `{stag,test}ing` or `100{07,42}`.
const shortest_word_stem = 4
const shortest_number_stem = 6

// Anything smaller is clearer uncut, as `{{11..15},{21..25}}` is than `{1,2}{1..5}`.
const fewest_grid_rows = 3
const shortest_grid_tail = 2

// Where several terms have the same stem at this end, makes all that their fields have in common a
// piece of its own. Returns whether it cut any.
pub fn cut_stems(edit pieces: Pieces, edit terms: List<Term>, end: End) -> Bool {
  proved require pieces.has_all(terms)
  claim pieces.count() >= (old pieces).count() and pieces.has_all(terms)
  claim terms.size == old terms.size
  claim never panics
  claim terminates

  var clusters = Map<Text, List<Member>>()
  for at, term in terms {
    invariant every _, members in clusters {
      every member in members { member.is_in(terms) }
    }

    piece = end.piece_of(term) else continue
    stem = stem_of(pieces, piece, end) else continue
    clusters.get_or_insert(stem, []).push(Member { at, field: pieces.text(piece) })
  }

  clusters.retain((_, members) => members.size > 1)
  prove every _, members in clusters {
    members.size > 1 and every member in members { member.is_in(terms) }
  }

  for _, members in clusters {
    invariant keeps_ends(old terms, terms)

    common = common_size(members, end)
    for member in members {
      field = member.field
      cut = if end is :front { common } else { field.size - common }
      parts = fields.term_of(edit pieces, field[..cut]) + fields.term_of(edit pieces, field[cut..])
      terms[member.at] = end.replace_piece(terms[member.at], parts)
    }
  }

  not clusters.is_empty()
}

// A term's position, and the word or number at its end.
type Member { at: Size, field: Text }

spec fn Member.is_in(self, terms: [Term]) -> Bool { has_ends(terms, @at) and @field.size > 0 }

spec fn has_ends(terms: [Term], at: Int) -> Bool { 0 <= at < terms.size and terms[at].size > 0 }

// No term has gone, or become empty.
spec fn keeps_ends(before: [Term], after: [Term]) -> Bool {
  after.size == before.size
    and every at in 0..before.size { before[at].size == 0 or after[at].size > 0 }
}

// Returns the least that another field has to share with this one, in whole characters.
fn stem_of(pieces: Pieces, piece: Piece, end: End) -> Str? {
  proved require piece < pieces.count()
  claim result is none or not pieces.is_long_group(piece)

  shortest = match pieces.form(piece) {
    :word => shortest_word_stem
    :number(_) => shortest_number_stem
    :mark | :range(_) | :group(_) => return none
  }

  field = pieces.text(piece)
  for size in shortest..=field.size {
    start = if end is :front { 0 } else { field.size - size }
    if field.slice(start, start + size) is some(stem) { return stem }
  }

  none
}

fn common_size(members: [Member], end: End) -> Size {
  proved require not members.is_empty()
  claim every member in members {
    member.field.bytes.is_boundary(if end is :front { result } else { member.field.size - result })
  }

  var common = members[0].field[..]
  for at, member in members {
    invariant every done in members[..at] {
      appears_at(done.field, common, if end is :front { 0 } else { done.field.size - common.size })
    }

    common = match end {
      :front => common.common_prefix(member.field)
      :back => common.common_suffix(member.field)
    }
  }

  prove every member in members {
    member.field.bytes.is_boundary(
      if end is :front { common.size } else { member.field.size - common.size }
    )
  } by {
    utf8_match(
      member.field,
      common,
      if end is :front { 0 } else { member.field.size - common.size },
    )
  }

  common.size
}

// Cuts the ranges that end in the same run of digits, which are a grid inside a number, as rooms
// 101 to 116, 201 to 216 and 301 to 316 are. Returns whether it cut any.
pub fn cut_ranges(edit pieces: Pieces, edit terms: List<Term>) -> Bool {
  proved require pieces.has_all(terms)
  claim pieces.count() >= (old pieces).count() and pieces.has_all(terms)
  claim terms.size == old terms.size
  claim never panics

  var heads_by_tail = Map<Range, List<(Size, Text)>>()
  for at, term in terms {
    invariant every _, heads in heads_by_tail {
      every head in heads { has_ends(terms, head.0) and head.1.size > 0 }
    }

    piece = End.back.piece_of(term) else continue
    :range(range) = pieces.form(piece) else continue
    (head, tail) = head_and_tail(range) else continue
    heads_by_tail.get_or_insert(tail, []).push((at, head))
  }

  heads_by_tail.retain((_, heads) => heads.size >= fewest_grid_rows)

  for tail, heads in heads_by_tail {
    invariant keeps_ends(old terms, terms)

    for (at, head) in heads {
      terms[at] = End.back.replace_piece(terms[at], [pieces.field(head), pieces.range(tail)])
    }
  }

  not heads_by_tail.is_empty()
}

// Returns the leading digits that all of a range's numbers have, and a range for the rest.
fn head_and_tail(range: Range) -> (Text, Range)? {
  claim if result is some((head, _)) { not head.is_empty() }
  claim never panics

  first = range.style.written(range.first)
  last = range.style.written(range.last)
  head_size = min(first.common_prefix(last).size, first.size - shortest_grid_tail)
  if first.size != last.size or head_size < 1 { return none }

  width = first.size - head_size
  scale = try 10.checked_pow(width)
  tail = Range {
    ..range,
    first: range.first % scale,
    last: range.last % scale,
    style: :digits(width),
  }

  (first[..head_size], tail)
}
