// Finds the grids among names that differ only in their numbers, and splits off what doesn't fit.

import ./columns { Column }
import ./pieces { Piece, Pieces, Term }
import ./sharing
import ./strays

pub spec fn is_family(pieces: Pieces, rows: [Term]) -> Bool {
  rows.size > 0 and pieces.has_all(rows) and every row in rows { row.size == rows[0].size }
}

// Returns one term for all the rows. They're distinct, in the order of their names, and have their
// numbers in the same columns.
pub fn fold_family(edit pieces: Pieces, rows: [Term]) -> Term {
  proved require is_family(pieces, rows)
  claim pieces.count() >= (old pieces).count() and pieces.has(result)
  claim never panics except ["deep recursion"]
  claim terminates

  if rows.size == 1 { return rows[0] }

  grids = grids_of(edit pieces, rows)
  if grids.size == 1 { return grids[0] }

  // Scattered names form small grids by chance, and are often shorter as a plain tree.
  var candidates = [sharing.join(edit pieces, grids), sharing.join(edit pieces, rows)].list()

  // `fold_names` has judged these rows among all the names, but there a rare family's rows all look
  // like strays. Judged alone, it can have a grid and strays of its own.
  if strays.split_off(pieces, rows) is some(split) {
    grids_apart = grids_of(edit pieces, split.regulars) + grids_of(edit pieces, split.strays)
    candidates.push(sharing.join(edit pieces, grids_apart))
  }

  candidates.min_by(term => pieces.size(term)) else panic("there are candidates")
}

// Splits the rows into complete grids. It goes through the columns from the last to the first, and
// merges the grids that differ only in that column.
fn grids_of(edit pieces: Pieces, rows: [Term]) -> List<Term> {
  proved require is_family(pieces, rows)
  claim pieces.count() >= (old pieces).count() and pieces.has_all(result)
  claim not result.is_empty()
  claim never panics except ["deep recursion"]
  claim terminates

  var partials = Partials(rows), folded_sets = Map<List<Piece>, Term>()
  var replacements = List.filled(rows.size, List<Replacement>())
  for column in reverse columns.varying(rows.map(row => row[..])) {
    invariant partials.are_of(rows.size) and replacements.size == rows.size
    invariant pieces.count() >= (old pieces).count()
    invariant every _, term in folded_sets { pieces.has(term) }
    invariant every list in replacements { are_known(pieces, list) }

    sets = partials.merge(column)
    var values = partials.grids.map(grid => Values.one(column.values[grid.row]))
    for at, unsorted in sets {
      invariant values.size == partials.grids.size and replacements.size == rows.size
      invariant pieces.count() >= (old pieces).count()
      invariant every _, term in folded_sets { pieces.has(term) }
      invariant every list in replacements { are_known(pieces, list) }

      set = unsorted.sorted()
      term = folded_sets.get_or_insert_by(set, () => fold_column(edit pieces, set))
      replacements[partials.grids[at].row].push(Replacement { at: column.at, term })
      values[at] = :several(folded_sets.position(set) else panic("it has been folded"))
    }

    partials.tell_apart(values)
  }

  partials.grids.map(grid => replaced(rows[grid.row], replacements[grid.row]))
}

// What a grid has in one column, in place of its row's value.
type Replacement { at: Size, term: Term }

spec fn are_known(pieces: Pieces, replacements: [Replacement]) -> Bool {
  every replacement in replacements { pieces.has(replacement.term) }
}

fn replaced(row: Term, replacements: [Replacement]) -> Term {
  claim every piece in result {
    row.has(piece) or replacements.any(each => each.term.has(piece))
  }

  if replacements.is_empty() { return row }
  var grid = Term()
  for at, piece in row {
    found = replacements.first_where(replacement => replacement.at == at)
    if found is some(replacement) { grid.extend(replacement.term) } else { grid.push(piece) }
  }

  grid
}

// A grid that's partly found. On the left it still has one row's values, and on the right it has a
// set of values for each column.
type Partial {
  row: Size,
  // How many pieces its row begins with that the row before does too.
  shared: Size,
  // Two grids have the same number here just when their sets are the same.
  right: Size,
}

// The grids are in their rows' order, so those that are the same on the left are side by side.
type Partials { grids: List<Partial>, rights: Size }

spec fn Partials.are_of(self, rows: Int) -> Bool {
  @grids.size > 0 and every grid in @grids { grid.row < rows and grid.right < @rights }
}

fn Partials.new(rows: [Term]) -> Partials {
  proved require not rows.is_empty()
  claim result.are_of(rows.size)

  grids = List.filled_by(rows.size, row => {
    shared = if row == 0 { 0 } else { rows[row].common_prefix(rows[row - 1]).size }
    Partial { row, shared, right: 0 }
  })

  Partials { grids, rights: 1 }
}

// Of the grids that differ only in this column, keeps the first. Returns all their values, by that
// one's new position.
fn Partials.merge(edit self, column: Column) -> Map<Size, List<Piece>> {
  proved require @are_of(column.values.size)
  claim @are_of(column.values.size)
  claim every at, set in result {
    at < @grids.size and set.size > 0 and every value in set { column.values.has(value) }
  }

  claim never panics

  var sets = Map<Size, List<Piece>>(), kept = List<Partial>(), first_with_same_left = 0
  var latest_by_right = List<Size?>.filled(@rights, none)
  for done, grid in @grids {
    invariant done == 0 or kept.size > 0
    invariant latest_by_right.size == @rights
    invariant every latest in latest_by_right {
      if latest is some(at) { at < kept.size }
    }

    invariant every each in kept { each.row < column.values.size and each.right < @rights }

    if grid.shared < column.at { first_with_same_left = kept.size }
    if latest_by_right[grid.right] is some(at) and at >= first_with_same_left {
      edit set = sets.get_or_insert_by(at, () => [column.values[kept[at].row]].list())
      set.push(column.values[grid.row])
    } else {
      latest_by_right[grid.right] = kept.size
      kept.push(grid)
    }
  }

  @grids = kept
  sets
}

// The values in a grid's column. Several are known by their position among the folded sets.
type Values = one(Piece) | several(Size)

// Adds a column to each grid's right. Most grids that were alike still are, and keep their number,
// which is much quicker than looking each up.
fn Partials.tell_apart(edit self, values: [Values]) {
  proved require values.size == @grids.size and every grid in @grids { grid.right < @rights }
  claim @grids.size == old @grids.size
  claim every at, grid in @grids { grid.row == (old @grids)[at].row and grid.right < @rights }
  claim never panics

  var by_right = List<Values?>.filled(@rights, none), added = Map<(Size, Values), Size>()
  for at, value in values {
    invariant every _, number in added { number < by_right.size }

    right = @grids[at].right
    if by_right[right] is none { by_right[right] = value }
    if by_right[right] == value { continue }

    @grids[at].right = added.get_or_insert_by((right, value), () => {
      by_right.push(value)
      by_right.size - 1
    })
  }

  @rights = by_right.size
}

fn fold_column(edit pieces: Pieces, values: [Piece]) -> Term {
  proved require values.size > 0 and pieces.has(values)
  claim pieces.count() >= (old pieces).count() and pieces.has(result)

  sharing.join(edit pieces, values.map(value => [value]))
}
