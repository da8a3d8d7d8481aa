// Finds the grids among names that differ only in their numbers, and splits off what doesn't fit.

import ./pieces { Piece, Pieces, Term }
import ./sharing

// Returns one term for all the rows. They're distinct, and have their numbers in the same columns.
pub fn fold_family(edit pieces: Pieces, rows: [Term]) -> Term {
  if rows.size == 1 { return rows[0] }

  grids = grids_of(edit pieces, rows)
  if grids.size == 1 { return grids[0] }

  // Scattered names form small grids by chance, and are often shorter as a plain tree.
  var candidates = [sharing.join(edit pieces, grids), sharing.join(edit pieces, rows)].list()

  (regulars, strays) = split_off_strays(rows)
  if not regulars.is_empty() and not strays.is_empty() {
    grids_apart = grids_of(edit pieces, regulars) + grids_of(edit pieces, strays)
    candidates.push(sharing.join(edit pieces, grids_apart))
  }

  candidates.min_by(term => pieces.size(term)) else panic("there are candidates")
}

// In a complete grid, each of a column's values is in equally many rows. A stray is a row with a
// value that's far rarer than its column's commonest. Left in, one such as rack2-node17 would take
// all of rack 2 out of the grid with it.
fn split_off_strays(rows: [Term]) -> (List<Term>, List<Term>) {
  var is_stray = List.filled(rows.size, false)
  for column in 0..rows[0].size {
    var counts = Map<Piece, Int>()
    for row in rows { counts.increment(row[column]) }
    commonest = counts.values().max() else panic("there are rows")
    for at, row in rows {
      if counts[row[column]] * 2 < commonest { is_stray[at] = true }
    }
  }

  var regulars = List<Term>(), strays = List<Term>()
  for at, row in rows {
    if is_stray[at] { strays.push(row) } else { regulars.push(row) }
  }

  (regulars, strays)
}

// A grid that's partly found. On the left it still has one row's values, and on the right it has a
// set of values for each column.
type Partial { left: Chain, right: Chain }

// Splits the rows into complete grids. It goes through the columns from the last to the first, and
// merges the grids that differ only in that column.
fn grids_of(edit pieces: Pieces, rows: [Term]) -> List<Term> {
  var lefts = Chains<Piece>(), rights = Chains<List<Piece>>()
  var partials = rows.map(row => Partial { left: lefts.of(row), right: none })
  for _ in 0..rows[0].size {
    var columns = Map<Partial, List<Piece>>()
    for partial in partials {
      link = lefts.link(partial.left) else panic("the rows are equally long")
      columns.get_or_insert(Partial { ..partial, left: link.rest }, []).push(link.item)
    }

    partials = columns.map((partial, values) => {
      Partial { ..partial, right: rights.add(partial.right, values.sorted()) }
    })
  }

  var folded_columns = Map<List<Piece>, Term>()
  partials.map(partial => {
    var grid = Term(), chain = partial.right
    while rights.link(chain) is some(link) {
      grid.extend(
        folded_columns.get_or_insert_by(link.item, () => fold_column(edit pieces, link.item))
      )
      chain = link.rest
    }

    grid
  })
}

fn fold_column(edit pieces: Pieces, values: [Piece]) -> Term {
  sharing.join(edit pieces, values.map(value => [value]))
}

// Linked lists, each stored once, so that two can be compared or hashed in constant time.
type Chains<T: Key + Copy + Owned> { links: Map<Link<T>, Bool> }

// A position in `links`, or none for the empty list.
type Chain = Size?

type Link<T: Key + Copy + Owned> { item: T, rest: Chain }

fn Chains.new() -> Chains<T> { Chains { links: Map() } }

fn Chains.add(edit self, rest: Chain, take item: T) -> Chain {
  @links.position_or_insert(Link { item, rest }, true)
}

// Returns a chain whose first link has the last item.
fn Chains.of(edit self, items: [T]) -> Chain {
  var chain: Chain = none
  for item in items { chain = @add(chain, item) }
  chain
}

fn Chains.link(self, chain: Chain) -> read Link<T>? { @links.key_at(try chain) }
