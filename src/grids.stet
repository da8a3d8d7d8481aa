// Finds the grids among names that differ only in their numbers, and splits off what doesn't fit.

import ./pieces { Piece, Pieces, Term }
import ./sharing
import ./strays

// Returns one term for all the rows. They're distinct, and have their numbers in the same columns.
pub fn fold_family(edit pieces: Pieces, rows: [Term]) -> Term {
  if rows.size == 1 { return rows[0] }

  grids = grids_of(edit pieces, rows)
  if grids.size == 1 { return grids[0] }

  // Scattered names form small grids by chance, and are often shorter as a plain tree.
  var candidates = [sharing.join(edit pieces, grids), sharing.join(edit pieces, rows)].list()

  if strays.split_off(pieces, rows) is some(split) {
    grids_apart = grids_of(edit pieces, split.regulars) + grids_of(edit pieces, split.strays)
    candidates.push(sharing.join(edit pieces, grids_apart))
  }

  candidates.min_by(term => pieces.size(term)) else panic("there are candidates")
}

// A grid that's partly found. On the left it still has one row's values, and on the right it has a
// set of values for each column.
type Partial { left: Chain, right: Chain }

// Splits the rows into complete grids. It goes through the columns from the last to the first, and
// merges the grids that differ only in that column.
fn grids_of(edit pieces: Pieces, rows: [Term]) -> List<Term> {
  var lefts = Chains<Piece>(), rights = Chains<List<Piece>>()
  var partials = rows.map(row => Partial { left: lefts.of(row), right: none })
  for _ in 0..rows[0].size {
    var columns = Map<Partial, List<Piece>>()
    for partial in partials {
      link = lefts.link(partial.left) else panic("the rows are equally long")
      columns.get_or_insert(Partial { ..partial, left: link.rest }, []).push(link.item)
    }

    partials = columns.map((partial, values) => {
      Partial { ..partial, right: rights.add(partial.right, values.sorted()) }
    })
  }

  var folded_columns = Map<List<Piece>, Term>()
  partials.map(partial => {
    var grid = Term(), chain = partial.right
    while rights.link(chain) is some(link) {
      grid.extend(
        folded_columns.get_or_insert_by(link.item, () => fold_column(edit pieces, link.item))
      )
      chain = link.rest
    }

    grid
  })
}

fn fold_column(edit pieces: Pieces, values: [Piece]) -> Term {
  sharing.join(edit pieces, values.map(value => [value]))
}

// Linked lists, each stored once, so that two can be compared or hashed in constant time.
type Chains<T: Key + Copy + Owned> { links: Map<Link<T>, Bool> }

// A position in `links`, or none for the empty list.
type Chain = Size?

type Link<T: Key + Copy + Owned> { item: T, rest: Chain }

fn Chains.new() -> Chains<T> { Chains { links: Map() } }

fn Chains.add(edit self, rest: Chain, take item: T) -> Chain {
  @links.position_or_insert(Link { item, rest }, true)
}

// Returns a chain whose first link has the last item.
fn Chains.of(edit self, items: [T]) -> Chain {
  var chain: Chain = none
  for item in items { chain = @add(chain, item) }
  chain
}

fn Chains.link(self, chain: Chain) -> read Link<T>? { @links.key_at(try chain) }
