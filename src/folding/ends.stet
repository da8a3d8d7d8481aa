// The two ends of a term, at either of which text can be shared.

import ./pieces { Piece, Term }

pub type End = front | back

pub fn End.opposite(self) -> End {
  if self is :front { :back } else { :front }
}

pub fn End.piece_of(self, term: [Piece]) -> Piece? {
  if self is :front { try term.first() } else { try term.last() }
}

// Returns the term with other pieces in place of the one at this end.
pub fn End.replace_piece(self, term: [Piece], parts: [Piece]) -> Term {
  proved require not term.is_empty()
  claim result.size == term.size - 1 + parts.size
  claim every piece in result { term.has(piece) or parts.has(piece) }

  if self is :front { parts + term[1..] } else { term[..term.size - 1] + parts }
}
