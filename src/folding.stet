// Searches for a short expression for a set of names.

import ./pieces { Pieces }
import ./sharing

// The names are distinct, and there's at least one.
pub fn compact_expression(names: [Str]) -> Text {
  var pieces = Pieces()
  terms = names.map(name => pieces.term_of(name))
  folded = sharing.join(edit pieces, terms)
  pieces.expression(folded)
}
