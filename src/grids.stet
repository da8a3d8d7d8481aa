// Finds the grids among names that differ only in their numbers, and splits off what doesn't fit.

import ./pieces { Piece, Pieces, Term }
import ./sharing
import ./strays

pub spec fn is_family(pieces: Pieces, rows: [Term]) -> Bool {
  rows.size > 0 and pieces.has_all(rows) and every row in rows { row.size == rows[0].size }
}

// Returns one term for all the rows. They're distinct, and have their numbers in the same columns.
pub fn fold_family(edit pieces: Pieces, rows: [Term]) -> Term {
  proved require is_family(pieces, rows)
  claim pieces.count() >= (old pieces).count() and pieces.has(result)
  claim never panics except ["deep recursion"]
  claim terminates

  if rows.size == 1 { return rows[0] }

  grids = grids_of(edit pieces, rows)
  if grids.size == 1 { return grids[0] }

  // Scattered names form small grids by chance, and are often shorter as a plain tree.
  var candidates = [sharing.join(edit pieces, grids), sharing.join(edit pieces, rows)].list()

  if strays.split_off(pieces, rows) is some(split) {
    grids_apart = grids_of(edit pieces, split.regulars) + grids_of(edit pieces, split.strays)
    candidates.push(sharing.join(edit pieces, grids_apart))
  }

  candidates.min_by(term => pieces.size(term)) else panic("there are candidates")
}

// A grid that's partly found. On the left it still has one row's values, and on the right it has a
// set of values for each column.
type Partial { left: Chain, right: Chain }

// Splits the rows into complete grids. It goes through the columns from the last to the first, and
// merges the grids that differ only in that column.
fn grids_of(edit pieces: Pieces, rows: [Term]) -> List<Term> {
  proved require is_family(pieces, rows)
  claim pieces.count() >= (old pieces).count() and pieces.has_all(result)
  claim not result.is_empty()
  claim never panics except ["deep recursion"]
  claim terminates

  width = rows[0].size
  var lefts = Chains<Piece>(), rights = Chains<List<Piece>>(), partials = List<Partial>()
  partials.reserve(rows.size)
  for at, row in rows {
    invariant partials.size == at and are_pieces(pieces, lefts)
    invariant every partial in partials { lefts.has(partial.left, width) and partial.right is none }

    partials.push(Partial { left: lefts.of(row), right: none })
  }

  for done in 0..width {
    invariant partials.size > 0 and are_columns(pieces, rights)
    invariant every partial in partials {
      lefts.has(partial.left, width - done) and rights.has(partial.right, done)
    }

    var columns = Map<Partial, List<Piece>>()
    for at, partial in partials {
      invariant at == 0 or columns.size > 0
      invariant every key, values in columns {
        lefts.has(key.left, width - done - 1)
          and rights.has(key.right, done)
          and is_column(pieces, values)
      }

      link = lefts.link(partial.left) else panic("the rows are equally long")
      columns.get_or_insert(Partial { ..partial, left: link.rest }, []).push(link.item)
    }

    partials.clear()
    spec rights_before = rights
    for at in 0..columns.size {
      invariant partials.size == at
        and are_columns(pieces, rights)
        and rights.extends(rights_before)
      invariant every each in partials {
        lefts.has(each.left, width - done - 1) and rights.has(each.right, done + 1)
      }

      partial = columns.key_at(at)
      right = rights.add(partial.right, columns.value_at(at).sorted())
      partials.push(Partial { ..partial, right })
    }
  }

  var grids = List<Term>(), folded_columns = Map<List<Piece>, Term>()
  for at, partial in partials {
    invariant pieces.count() >= (old pieces).count() and pieces.has_all(grids) and grids.size == at
    invariant every _, term in folded_columns { pieces.has(term) }

    var grid = Term(), chain = partial.right
    spec var length = width
    while rights.link(chain) is some(link) {
      decreases length
      invariant rights.has(chain, length)
      invariant pieces.count() >= (old pieces).count()
        and pieces.has_all(grids)
        and pieces.has(grid)
      invariant every _, term in folded_columns { pieces.has(term) }

      grid.extend(
        folded_columns.get_or_insert_by(link.item, () => fold_column(edit pieces, link.item))
      )
      chain = link.rest
      spec length -= 1
    }

    grids.push(grid)
  }

  grids
}

spec fn are_pieces(pieces: Pieces, chains: Chains<Piece>) -> Bool {
  every link, _ in chains.lengths { link.item < pieces.count() }
}

spec fn are_columns(pieces: Pieces, chains: Chains<List<Piece>>) -> Bool {
  every link, _ in chains.lengths { is_column(pieces, link.item) }
}

spec fn is_column(pieces: Pieces, values: [Piece]) -> Bool {
  values.size > 0 and pieces.has(values)
}

fn fold_column(edit pieces: Pieces, values: [Piece]) -> Term {
  proved require is_column(pieces, values)
  claim pieces.count() >= (old pieces).count() and pieces.has(result)

  sharing.join(edit pieces, values.map(value => [value]))
}

// Linked lists, each stored once, so that two can be compared or hashed in constant time.
type Chains<T: Key + Copy + Owned> { lengths: Map<Link<T>, Size> }
  claim every at, entry in @lengths.entry_list() {
    1 <= entry.value <= at + 1 and @has(entry.key.rest, entry.value - 1)
  }

// A position in `lengths`, or none for the empty list.
type Chain = Size?

type Link<T: Key + Copy + Owned> { item: T, rest: Chain }

// The chain is one of these, and has this many items.
spec fn Chains.has(self, chain: Chain, length: Int) -> Bool {
  at = chain else return length == 0
  at < @lengths.size and @lengths.entry_list()[at].value == length
}

spec fn Chains.extends(self, before: Chains<T>) -> Bool {
  before.lengths.size <= @lengths.size and every at in 0..before.lengths.size {
    @lengths.entry_list()[at].value == before.lengths.entry_list()[at].value
  }
}

fn Chains.new() -> Chains<T> { Chains { lengths: Map() } }

fn Chains.length(self, chain: Chain) -> Size { @lengths.value_at(chain else return 0) }

fn Chains.add(edit self, rest: Chain, take item: T) -> Chain {
  proved require rest is none or (rest is some(at) and at < @lengths.size)
  claim @extends(old self) and @has(result, (old self).length(rest) + 1)
  claim every link, _ in @lengths { (old @lengths).has(link) or link.item == item }
  claim never panics

  @lengths.position_or_insert(Link { item, rest }, @length(rest) + 1)
}

// Returns a chain whose first link has the last item.
fn Chains.of(edit self, items: [T]) -> Chain {
  claim @extends(old self) and @has(result, items.size)
  claim every link, _ in @lengths { (old @lengths).has(link) or items.has(link.item) }
  claim never panics

  var chain: Chain = none
  for item in items { chain = @add(chain, item) }

  chain
}

fn Chains.link(self, chain: Chain) -> read Link<T>? {
  proved require chain is none or (chain is some(at) and at < @lengths.size)

  @lengths.key_at(try chain)
}
