// Searches for a short expression for a set of names.
//
// Names that differ only in their numbers are a family. Each family is folded into grids, and then
// the families are joined by the text that they share.

import ./grids
import ./pieces { Piece, Pieces, Term }
import ./sharing

// The names are distinct, and there's at least one.
pub fn compact_expression(names: [Str]) -> Text {
  var pieces = Pieces(), families = Map<List<Piece?>, List<Term>>()
  for name in names {
    row = pieces.term_of(name)
    families.get_or_insert(without_numbers(pieces, row), []).push(row)
  }

  terms = families.map((_, rows) => grids.fold_family(edit pieces, rows))
  folded = sharing.join(edit pieces, terms)
  pieces.expression(folded)
}

fn without_numbers(pieces: Pieces, row: Term) -> List<Piece?> {
  row.map(piece => if pieces.form(piece) is :number(_) { none } else { some(piece) })
}
