// Picks out the few names that stick out from the rest. Left in, one such as rack2-node17 would
// take all of rack 2 out of `rack{1..4}-node{01..16}` with it.

import ./pieces { Piece, Pieces, Term }

// Neither list is empty.
pub data Split { regulars: List<Term>, strays: List<Term> }

// A stray is over twice as rare as three quarters of the rows are. Returns none if there isn't one.
pub fn split_off(pieces: Pieces, rows: [Term]) -> Split? {
  rarities = rarities_of(pieces, rows)
  usual = rarities.sorted()[(rows.size - 1) * 3 / 4]
  if rarities.all(rarity => rarity <= 2.0 * usual) { return none }

  var split = Split { regulars: [], strays: [] }
  for at, row in rows {
    if rarities[at] <= 2.0 * usual { split.regulars.push(row) } else { split.strays.push(row) }
  }

  split
}

// In a complete grid, each of a column's values is in equally many rows. So a row is as rare as its
// rarest value, compared with that column's commonest. Only rows of one layout have columns in
// common, and a layout can be rare too.
fn rarities_of(pieces: Pieces, rows: [Term]) -> List<F64> {
  var rarities = List.filled(rows.size, 1.0)
  var layouts = Map<List<Slot>, List<Size>>()
  for at, row in rows {
    layouts.get_or_insert(row.map(piece => slot_of(pieces, piece)), []).push(at)
  }

  largest = layouts.map((_, members) => members.size).max() else panic("there are rows")
  for layout, members in layouts {
    for at in members { rarities[at] = F64(largest) / F64(members.size) }
    if members.size == 1 { continue }

    for column, slot in layout {
      if slot is :mark(_) { continue }
      var counts = Map<Piece, Int>()
      for at in members { counts.increment(rows[at][column]) }
      commonest = counts.values().max() else panic("a layout has rows")
      for at in members {
        rarities[at] = max(rarities[at], F64(commonest) / F64(counts[rows[at][column]]))
      }
    }
  }

  rarities
}

// A row's layout is its marks, and where it has words and numbers between them.
type Slot = word | number | mark(Piece)

fn slot_of(pieces: Pieces, piece: Piece) -> Slot {
  match pieces.form(piece) {
    :word => :word
    :number(_) => :number
    :mark => :mark(piece)
    :range(_) | :group(_) => panic("a row is a single name")
  }
}
