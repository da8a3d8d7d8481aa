// Orders a group's terms as a person would, with 9 before 10.

import ./pieces { Piece, Pieces, Term }
import ./printing

pub fn sort(pieces: Pieces, edit terms: List<Term>) {
  proved require pieces.has_all(terms)
  claim terms.size == old terms.size and pieces.has_all(terms)
  claim never panics

  terms.sort_with((a, b) => comes_before(pieces, a, b))
}

fn comes_before(pieces: Pieces, a: [Piece], b: [Piece]) -> Bool {
  same = a.common_prefix(b).size
  if same == a.size or same == b.size { return a.size < b.size }

  // `sort` is only given known pieces, so this never applies. But without it, the proof has to
  // follow that fact through std's sort, which takes minutes.
  if max(a[same], b[same]) >= pieces.count() { return false }
  (left, right) = (rank(pieces.first_field(a[same])), rank(pieces.first_field(b[same])))
  if left != right { left < right } else { is_written_before(pieces, a[same], b[same]) }
}

// A number may be too long for an Int, so it's ranked by its digits, without the leading zeros.
fn rank(field: Str) -> (Int, Str, Str) {
  proved require not field.is_empty()
  claim never panics

  if not field[0].is_digit() { return (Int.max_value(), field, "") }
  significant = field[field.skip(0, "0")..]
  (significant.size, significant, field)
}

// Only writes about as much of the two as it takes to tell them apart.
fn is_written_before(pieces: Pieces, a: Piece, b: Piece) -> Bool {
  proved require a < pieces.count() and b < pieces.count()
  claim never panics
  claim terminates

  if not pieces.is_long_group(a) and not pieces.is_long_group(b) {
    return pieces.text(a) < pieces.text(b)
  }

  var enough = 16
  loop {
    decreases 2 * Size.largest() - enough
    invariant 0 < enough <= 2 * Size.largest()

    (left, right) = (printing.start_of(pieces, a, enough), printing.start_of(pieces, b, enough))
    if left.common_prefix(right).size < enough { return left < right }
    enough *= 2
  }
}
