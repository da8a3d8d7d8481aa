// Reads the columns of rows that all have the same number of pieces.

import ./pieces { Piece }

// There's a value for each row.
pub data Column { at: Size, values: List<Piece> }

pub spec fn Column.is_of(self, rows: [[Piece]]) -> Bool {
  @values.size == rows.size
    and every row, value in @values { @at < rows[row].size and value == rows[row][@at] }
}

// Returns the columns that have more than one value, from left to right. It goes a row at a time,
// since going down each column takes several times as long to read the memory.
pub fn varying(rows: [[Piece]]) -> List<Column> {
  proved require rows.size > 0 and every row in rows { row.size == rows[0].size }
  claim every column in result { column.is_of(rows) }
  claim every later in 1..result.size { result[later - 1].at < result[later].at }
  claim never panics

  var varies = List.filled(rows[0].size, false)
  for row in rows {
    for at, piece in row {
      if piece != rows[0][at] { varies[at] = true }
    }
  }

  var columns = List<Column>()
  for at, is_varying in varies {
    if is_varying { columns.push(Column { at, values: [] }) }
  }

  for edit column in columns { column.values.reserve(rows.size) }

  for row in rows {
    for edit column in columns { column.values.push(row[column.at]) }
  }

  columns
}
