// Searches for a short expression for a set of names.
//
// Names that differ only in their numbers are a family. Each family is folded into grids, and then
// the families are joined by the text that they share.

import ./grids
import ./pieces { Piece, Pieces, Term }
import ./sharing
import ./strays

// The names are distinct, and there's at least one.
pub fn compact_expression(names: [Str]) -> Text {
  var pieces = Pieces()
  rows = names.map(name => pieces.term_of(name))
  split = strays.split_off(pieces, rows)
  var folded = fold_rows(edit pieces, rows)

  // A grid with words in its columns spans several families, none of which can see its strays.
  if take split is some(parts) {
    halves = [
      fold_rows(edit pieces, take parts.regulars),
      fold_rows(edit pieces, take parts.strays),
    ]
    apart = sharing.join(edit pieces, halves)
    if pieces.size(apart) < pieces.size(folded) { folded = apart }
  }

  pieces.expression(folded)
}

fn fold_rows(edit pieces: Pieces, take rows: List<Term>) -> Term {
  var families = Map<List<Piece?>, List<Term>>()
  for row in take rows {
    families.get_or_insert(without_numbers(pieces, row), []).push(row)
  }

  terms = families.map((_, family) => grids.fold_family(edit pieces, family))
  sharing.join(edit pieces, terms)
}

fn without_numbers(pieces: Pieces, row: Term) -> List<Piece?> {
  row.map(piece => if pieces.form(piece) is :number(_) { none } else { some(piece) })
}
