// Makes a list of alternatives into a group, in the form and the order that it's written in.

import ./fields
import ./ordering
import ./pieces { Piece, Pieces, Term }

// Returns one term for the names of all the alternatives, which have no names in common.
pub fn of(edit pieces: Pieces, take alternatives: List<Term>) -> Term {
  proved require not alternatives.is_empty() and pieces.has_all(alternatives)
  claim pieces.count() >= (old pieces).count() and pieces.has(result)
  claim never panics

  if alternatives.size == 1 { return alternatives.remove(0) }
  var listed = List<Term>()
  for term in take alternatives {
    invariant pieces.count() >= (old pieces).count() and pieces.has_all(listed)

    if take spelled_out(edit pieces, term) is some(terms) {
      listed.append(terms)
    } else {
      listed.push(term)
    }
  }

  ordering.sort(pieces, edit listed)
  [pieces.group(listed)]
}

// Inside a list, two kinds of term are longer than what they stand for: `a{1,2}`, which shares one
// byte between two alternatives, and `{1..3}`, which has three values of one byte.
fn spelled_out(edit pieces: Pieces, term: [Piece]) -> List<Term>? {
  proved require pieces.has(term)
  claim pieces.count() >= (old pieces).count()
  claim if result is some(terms) { terms.size > 0 and pieces.has_all(terms) }
  claim never panics

  match term {
    [shared, rest] if pieces.size([shared]) == 1 and pieces.form(rest) is :group([a, b]) => [
      [shared] + a,
      [shared] + b,
    ]
    [rest, shared] if pieces.size([shared]) == 1 and pieces.form(rest) is :group([a, b]) => [
      a + [shared],
      b + [shared],
    ]
    [piece]
      if pieces.form(piece) is :range(range)
        and range.size() == 3
        and pieces.size(term) == `{1..3}`.size =>
          List.filled_by(3, at => fields.term_of(edit pieces, range.style.written(range.value(at))))
    else => none
  }
}
