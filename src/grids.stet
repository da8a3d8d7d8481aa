// Finds the grids among names that differ only in their numbers, and splits off what doesn't fit.

import ./pieces { Piece, Pieces, Term }
import ./sharing
import ./strays

pub spec fn is_family(pieces: Pieces, rows: [Term]) -> Bool {
  rows.size > 0 and pieces.has_all(rows) and every row in rows { row.size == rows[0].size }
}

// Returns one term for all the rows. They're distinct, and have their numbers in the same columns.
pub fn fold_family(edit pieces: Pieces, rows: [Term]) -> Term {
  proved require is_family(pieces, rows)
  claim pieces.count() >= (old pieces).count() and pieces.has(result)
  claim never panics except ["deep recursion"]
  claim terminates

  if rows.size == 1 { return rows[0] }

  grids = grids_of(edit pieces, rows)
  if grids.size == 1 { return grids[0] }

  // Scattered names form small grids by chance, and are often shorter as a plain tree.
  var candidates = [sharing.join(edit pieces, grids), sharing.join(edit pieces, rows)].list()

  if strays.split_off(pieces, rows) is some(split) {
    grids_apart = grids_of(edit pieces, split.regulars) + grids_of(edit pieces, split.strays)
    candidates.push(sharing.join(edit pieces, grids_apart))
  }

  candidates.min_by(term => pieces.size(term)) else panic("there are candidates")
}

// A grid that's partly found. On the left it still has one row's values, and on the right it has a
// set of values for each column.
type Partial { row: Size, right: Chain }

// Splits the rows into complete grids. It goes through the columns from the last to the first, and
// merges the grids that differ only in that column.
fn grids_of(edit pieces: Pieces, rows: [Term]) -> List<Term> {
  proved require is_family(pieces, rows)
  claim pieces.count() >= (old pieces).count() and pieces.has_all(result)
  claim not result.is_empty()
  claim never panics except ["deep recursion"]
  claim terminates

  columns = varying_columns(rows)
  var rights = Chains<List<Piece>>()
  var partials = List.filled_by(rows.size, row => Partial { row, right: none })
  for left_over, column in reverse columns {
    invariant partials.size > 0 and are_columns(pieces, rights)
    invariant every partial in partials {
      partial.row < rows.size and rights.has(partial.right, columns.size - left_over)
    }

    // Each key has the first row that it was seen in, and its values in this column.
    var merged = Map<(Size, Chain), (Size, List<Piece>)>()
    for at, partial in partials {
      invariant at == 0 or merged.size > 0
      invariant every key, value in merged {
        rights.has(key.1, columns.size - left_over - 1)
          and value.0 < rows.size
          and is_column(pieces, value.1)
      }

      cell = column.cells[partial.row]
      merged.get_or_insert((cell.left, partial.right), (partial.row, [])).1.push(cell.value)
    }

    partials.clear()
    spec rights_before = rights
    for at in 0..merged.size {
      invariant partials.size == at
        and are_columns(pieces, rights)
        and rights.extends(rights_before)
      invariant every each in partials {
        each.row < rows.size and rights.has(each.right, columns.size - left_over)
      }

      (row, values) = merged.value_at(at)
      partials.push(Partial { row, right: rights.add(merged.key_at(at).1, values.sorted()) })
    }
  }

  var grids = List<Term>(), folded_columns = Map<List<Piece>, Term>()
  for at, partial in partials {
    invariant pieces.count() >= (old pieces).count() and pieces.has_all(grids) and grids.size == at
    invariant every _, term in folded_columns { pieces.has(term) }

    var grid = Term(), chain = partial.right, copied: Size = 0
    for done, column in columns {
      invariant rights.has(chain, columns.size - done)
      invariant copied == if done == 0 { 0 } else { columns[done - 1].at + 1 }
      invariant pieces.count() >= (old pieces).count()
        and pieces.has_all(grids)
        and pieces.has(grid)
      invariant every _, term in folded_columns { pieces.has(term) }

      link = rights.link(chain) else panic("each column has a link")
      grid.extend(rows[0][copied..column.at])
      grid.extend(
        folded_columns.get_or_insert_by(link.item, () => fold_column(edit pieces, link.item))
      )
      chain = link.rest
      copied = column.at + 1
    }

    grid.extend(rows[0][copied..])
    grids.push(grid)
  }

  grids
}

type Column { at: Size, cells: List<Cell> }

// Two of a column's cells have the same `left` just when their rows are the same up to there.
type Cell { left: Size, value: Piece }

// The other columns can't merge anything, and are about half of them or more.
fn varying_columns(rows: [Term]) -> List<Column> {
  proved require rows.size > 0 and every row in rows { row.size == rows[0].size }
  claim are_in_order(result, rows[0].size) and every column in result { column.is_of(rows) }
  claim never panics

  var columns = List<Column>(), lefts = List.filled(rows.size, Size(0))
  for at, first in rows[0] {
    if rows.all(row => row[at] == first) { continue }
    cells = List.filled_by(rows.size, row => Cell { left: lefts[row], value: rows[row][at] })
    var distinct = Map<Cell, Bool>()
    for row, cell in cells { lefts[row] = distinct.position_or_insert(cell, true) }

    columns.push(Column { at, cells })
  }

  columns
}

spec fn are_in_order(columns: [Column], width: Int) -> Bool {
  (every column in columns { column.at < width })
    and every later in 1..columns.size { columns[later - 1].at < columns[later].at }
}

spec fn Column.is_of(self, rows: [Term]) -> Bool {
  @cells.size == rows.size
    and every row, cell in @cells { @at < rows[row].size and cell.value == rows[row][@at] }
}

spec fn are_columns(pieces: Pieces, chains: Chains<List<Piece>>) -> Bool {
  every link, _ in chains.lengths { is_column(pieces, link.item) }
}

spec fn is_column(pieces: Pieces, values: [Piece]) -> Bool {
  values.size > 0 and pieces.has(values)
}

fn fold_column(edit pieces: Pieces, values: [Piece]) -> Term {
  proved require is_column(pieces, values)
  claim pieces.count() >= (old pieces).count() and pieces.has(result)

  sharing.join(edit pieces, values.map(value => [value]))
}

// Linked lists, each stored once, so that two can be compared or hashed in constant time.
type Chains<T: Key + Copy + Owned> { lengths: Map<Link<T>, Size> }
  claim every at, entry in @lengths.entry_list() {
    1 <= entry.value <= at + 1 and @has(entry.key.rest, entry.value - 1)
  }

// A position in `lengths`, or none for the empty list.
type Chain = Size?

type Link<T: Key + Copy + Owned> { item: T, rest: Chain }

// The chain is one of these, and has this many items.
spec fn Chains.has(self, chain: Chain, length: Int) -> Bool {
  at = chain else return length == 0
  at < @lengths.size and @lengths.entry_list()[at].value == length
}

spec fn Chains.extends(self, before: Chains<T>) -> Bool {
  before.lengths.size <= @lengths.size and every at in 0..before.lengths.size {
    @lengths.entry_list()[at].value == before.lengths.entry_list()[at].value
  }
}

fn Chains.new() -> Chains<T> { Chains { lengths: Map() } }

fn Chains.length(self, chain: Chain) -> Size { @lengths.value_at(chain else return 0) }

fn Chains.add(edit self, rest: Chain, take item: T) -> Chain {
  proved require rest is none or (rest is some(at) and at < @lengths.size)
  claim @extends(old self) and @has(result, (old self).length(rest) + 1)
  claim every link, _ in @lengths { (old @lengths).has(link) or link.item == item }
  claim never panics

  @lengths.position_or_insert(Link { item, rest }, @length(rest) + 1)
}

fn Chains.link(self, chain: Chain) -> read Link<T>? {
  proved require chain is none or (chain is some(at) and at < @lengths.size)

  @lengths.key_at(try chain)
}
