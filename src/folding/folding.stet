// Searches for a short expression for a set of names. checking.stet checks what it proposes.
//
// Names that differ only in their numbers are a family. Each family is folded into grids
// (grids.stet), and then the families are joined by the text that they share (sharing.stet).
//
// A name that sticks out of a grid would break it up, so two searches look for such names:
// - extras.stet goes first. It's exact, but only finds a single name beside one complete grid. That
//   name is always kept apart.
// - strays.stet guesses at any others, by how rare their values are. They're only kept apart where
//   that's shorter. It's asked about all the names together, and about each family alone.

import ../syntax/letters { Letters }
import ../syntax/syntax
import ./extras
import ./fields
import ./grids
import ./groups
import ./pieces { Piece, Pieces, Term }
import ./printing
import ./sharing
import ./strays

// The names are sorted and distinct, and there's at least one.
pub fn compact_expression(names: [Str], letters: Letters = :usual) -> Text {
  proved require not names.is_empty()
  claim never panics except ["deep recursion"]
  claim terminates

  var pieces = Pieces(letters)
  folded = if extras.find(names, letters) is some(at) {
    // It's kept apart even where merging would be shorter, since that would hide it.
    parts = [
      fold_names(edit pieces, names[..at] + names[at + 1..]),
      fields.term_of(edit pieces, names[at]),
    ]
    sharing.join(edit pieces, parts)
  } else {
    fold_names(edit pieces, names)
  }

  expression = printing.expression(pieces, folded)
  if expression.size <= syntax.plain_list(names).size { return expression }

  // The braces cost more than they save, so the names are just listed, in a group's order.
  listed = groups.of(edit pieces, rows_of(edit pieces, names))
  printing.expression(pieces, listed)
}

// A quicker search, which finds shared text and runs, but no grids beyond those.
pub fn shared_expression(names: [Str]) -> Text {
  proved require not names.is_empty()

  var pieces = Pieces()
  rows = rows_of(edit pieces, names)
  joined = sharing.join(edit pieces, rows)
  printing.expression(pieces, joined)
}

fn fold_names(edit pieces: Pieces, names: [Str]) -> Term {
  proved require not names.is_empty()
  claim pieces.count() >= (old pieces).count() and pieces.has(result)
  claim never panics except ["deep recursion"]
  claim terminates

  rows = rows_of(edit pieces, names)
  split = strays.split_off(pieces, rows)
  var folded = fold_rows(edit pieces, rows)

  // A grid with words in its columns spans several families, none of which can see its strays. So
  // they're split off here, as well as in `grids.fold_family`.
  if take split is some(parts) {
    halves = [
      fold_rows(edit pieces, take parts.regulars),
      fold_rows(edit pieces, take parts.strays),
    ]
    apart = sharing.join(edit pieces, halves)
    if pieces.size(apart) < pieces.size(folded) { folded = apart }
  }

  folded
}

fn rows_of(edit pieces: Pieces, names: [Str]) -> List<Term> {
  claim pieces.count() >= (old pieces).count() and pieces.has_all(result)
  claim result.size == names.size

  var rows = List<Term>()
  rows.reserve(names.size)
  for name in names { rows.push(fields.term_of(edit pieces, name)) }
  rows
}

fn fold_rows(edit pieces: Pieces, take rows: List<Term>) -> Term {
  proved require not rows.is_empty() and pieces.has_all(rows)
  claim pieces.count() >= (old pieces).count() and pieces.has(result)
  claim never panics except ["deep recursion"]
  claim terminates

  var families = Map<List<Piece?>, List<Term>>()
  for at, row in take rows {
    invariant at == 0 or families.size > 0
    invariant every key, family in families {
      family.size > 0 and pieces.has_all(family) and every each in family { each.size == key.size }
    }

    families.get_or_insert(without_numbers(pieces, row), []).push(row)
  }

  var terms = List<Term>()
  for at, (_, family) in families.into_list() {
    invariant pieces.count() >= (old pieces).count() and pieces.has_all(terms) and terms.size == at

    terms.push(grids.fold_family(edit pieces, family))
  }

  sharing.join(edit pieces, terms)
}

fn without_numbers(pieces: Pieces, row: Term) -> List<Piece?> {
  proved require pieces.has(row)

  row.map(piece => if pieces.form(piece) is :number(_) { none } else { some(piece) })
}
