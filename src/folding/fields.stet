// Cuts a name into its fields: its words, its numbers and the marks between them.

import ../syntax/letters { Letters }
import ../syntax/syntax
import ./pieces { Pieces, Term }

const digits = ascii_set("0123456789")

// Returns a piece for each of the name's fields.
pub fn term_of(edit pieces: Pieces, name: Str) -> Term {
  claim pieces.count() >= (old pieces).count() and pieces.has(result)
  claim name.is_empty() or not result.is_empty()
  claim never panics
  claim terminates

  var term = Term(), rest = name
  while not rest.is_empty() {
    decreases rest.size

    size = first_size(rest, pieces.letters)
    field = rest[..size]
    is_special = syntax.special.has(field[0])
    term.push(if is_special { pieces.field(syntax.escape(field)) } else { pieces.field(field) })
    rest = rest[size..]
  }

  term
}

fn first_size(name: Str, letters: Letters) -> Size {
  require not name.is_empty()
  claim result > 0 and name.bytes.is_boundary(result)

  if name[0].is_digit() { return name.skip(0, digits) }
  word = letters.leading_word(name)
  if word.is_empty() { name.first_chars(1).size } else { word.size }
}
