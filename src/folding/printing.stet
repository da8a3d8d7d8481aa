// Writes pieces out in full. Long groups are opened from a stack, so nothing recurses.

import ../syntax/output { Output }
import ./pieces { Piece, Pieces, Term }

// Writes a term as a whole expression, where a list needs no braces around it.
pub fn expression(pieces: Pieces, term: [Piece]) -> Text {
  proved require pieces.has(term)
  claim never panics

  written_list(pieces, pieces.lone_group(term) else [copy term], none)
}

// Returns at least `enough` of the piece's first bytes, or else all of them.
pub fn start_of(pieces: Pieces, piece: Piece, enough: Int) -> Text {
  proved require piece < pieces.count()
  claim never panics

  written_list(pieces, [[piece]], enough)
}

// A list that's being written: what's left of one item, and the items after it.
type OpenList { rest: [Piece], items: [Term] }

fn OpenList.new(items: [Term]) -> OpenList {
  proved require not items.is_empty()

  OpenList { rest: items[0], items: items[1..] }
}

// Writes the terms with commas between them. Given a limit, it stops once it has that many bytes.
fn written_list(pieces: Pieces, terms: [Term], limit: Int?) -> Text {
  proved require not terms.is_empty() and pieces.has_all(terms)
  claim never panics
  claim terminates

  var output = Output(), list = OpenList(terms), outer = List<OpenList>()
  loop {
    decreases Size.largest() - output.text.size
    invariant pieces.has(list.rest) and pieces.has_all(list.items)
    invariant every each in outer { pieces.has(each.rest) and pieces.has_all(each.items) }

    if limit is some(enough) and output.text.size >= enough { break }
    if list.rest is [piece, ..] {
      list.rest = list.rest[1..]
      if pieces.is_long_group(piece) and pieces.form(piece) is :group(inner) {
        output.add_mark('{')
        outer.push(replace(edit list, OpenList(inner)))
      } else {
        output.add_part(pieces.text(piece), list.rest.is_empty())
      }
    } else if not list.items.is_empty() {
      output.add_mark(',')
      list = OpenList(list.items)
    } else {
      list = outer.pop() else break
      output.add_mark('}')
    }
  }

  output.into_text()
}
