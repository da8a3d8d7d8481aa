// Guesses which few names stick out from the rest. Left in, rack2-node17 and rack3-node40 would
// take both their racks out of `rack{1..4}-node{01..16}` with them.
//
// A single name beside one complete grid has already been found, exactly, by extras.stet. This is
// for several strays, for a grid with holes, and for a grid among other names. It can be wrong, so
// its callers also fold the rows unsplit, and keep whichever is shorter.

import ./columns
import ./pieces { Piece, Pieces, Term }

// The usual rarity is the one that this percentage of the rows don't exceed.
const usual_percentile = 75

// A row is clearly a stray if it's over this many times as rare as usual.
const clear_stray_factor = 2.0

// Each of a grid's values is in two rows or more. So a stray that has one too makes the other
// values of its column this rare at most.
const rarest_beside_a_stray = 1.5

pub data Split { regulars: List<Term>, strays: List<Term> }

pub spec fn is_part_of(part: [Term], rows: [Term]) -> Bool {
  part.size > 0 and every row in part { rows.has(row) }
}

// A stray is rarer than usual. Returns none if there isn't one.
pub fn split_off(pieces: Pieces, rows: [Term]) -> Split? {
  proved require not rows.is_empty() and pieces.has_all(rows)
  claim if result is some(split) {
    is_part_of(split.regulars, rows) and is_part_of(split.strays, rows)
  }

  claim never panics
  claim terminates

  rarities = rarities_of(pieces, rows)
  usual = rarities.sorted()[(rows.size - 1) * usual_percentile / 100]

  // In a small grid, or one of two rows, no stray is clear. It's still rarer than the grid's rows.
  clear_limit = clear_stray_factor * usual
  has_clear_strays = rarities.any(rarity => rarity > clear_limit)
  limit = if has_clear_strays { clear_limit } else { max(usual, rarest_beside_a_stray) }
  regulars = rarities.count(rarity => rarity <= limit)
  if not 0 < regulars < rows.size { return none }

  var split = Split { regulars: [], strays: [] }
  for at, row in rows {
    invariant split.regulars.size == rarities[..at].count(rarity => rarity <= limit)
    invariant split.regulars.size + split.strays.size == at

    if rarities[at] <= limit { split.regulars.push(row) } else { split.strays.push(row) }
  }

  split
}

// In a complete grid, each of a column's values is in equally many rows. So a row is as rare as its
// rarest value, compared with that column's commonest. Only rows of one layout have columns in
// common, and a layout can be rare too.
fn rarities_of(pieces: Pieces, rows: [Term]) -> List<F64> {
  proved require not rows.is_empty() and pieces.has_all(rows)
  claim result.size == rows.size
  claim never panics

  var rarities = List.filled(rows.size, 1.0)
  var layouts = Map<List<Slot>, List<Size>>()
  for at, row in rows {
    invariant at == 0 or layouts.size > 0
    invariant every layout, members in layouts { have_size(rows, members, layout.size) }

    layouts.get_or_insert(row.map(piece => slot_of(pieces, piece)), []).push(at)
  }

  largest = layouts.map((_, members) => members.size).max() else panic("there are rows")
  for _, members in layouts {
    for at in members { rarities[at] = F64(largest) / F64(members.size) }
    if members.size == 1 { continue }

    for column in columns.varying(members.map(at => rows[at][..])) {
      note_rare_values(members, column.values, edit rarities)
    }
  }

  rarities
}

// There are some members, and each is the position of a row of this size.
spec fn have_size(rows: [Term], members: [Size], size: Int) -> Bool {
  members.size > 0 and every at in members { at < rows.size and rows[at].size == size }
}

// Makes each member at least as rare as its value in a column is.
fn note_rare_values(members: [Size], values: [Piece], edit rarities: [F64]) {
  proved require not members.is_empty() and values.size == members.size
  proved require every at in members { at < rarities.size }
  claim never panics

  var counts = Map<Piece, Int>()
  for position, value in values {
    invariant every done in values[..position] { counts.has(done) }

    counts.increment(value)
  }

  commonest = counts.values().max() else panic("a layout has rows")
  for position, at in members {
    rarities[at] = max(rarities[at], F64(commonest) / F64(counts[values[position]]))
  }
}

// A row's layout is its marks, and where it has words and numbers between them.
type Slot = word | number | fixed(Piece)

fn slot_of(pieces: Pieces, piece: Piece) -> Slot {
  proved require piece < pieces.count()

  match pieces.form(piece) {
    :word => :word
    :number(_) => :number
    :mark | :range(_) | :group(_) => :fixed(piece)
  }
}
