// Joins terms into one, so that what several of them begin or end with is written once.

import ./cutting
import ./ends { End }
import ./pieces { Piece, Pieces, Term }
import ./runs

// Deeper than this, names are listed without sharing. That bounds the stack and the time that a
// long chain like a, a-a, a-a-a takes, and nobody could read such an expression anyway.
const deepest = 64

// Returns one term for the names of all these terms, which have no names in common.
pub fn join(edit pieces: Pieces, terms: [Term]) -> Term {
  // Sharing at one end can spoil it at the other, so each end gets a turn at going first.
  from_front = join_from(edit pieces, terms, :front, 0)
  from_back = join_from(edit pieces, terms, :back, 0)
  if pieces.size(from_back) < pieces.size(from_front) { from_back } else { from_front }
}

// allow(may-not-terminate): The recursion stops at `deepest`. Each pass of the loop leaves fewer
// terms, or opens the lone groups, which no merge makes.
fn join_from(edit pieces: Pieces, take terms: List<Term>, first: End, depth: Int) -> Term {
  while terms.size > 1 and depth < deepest {
    count = terms.size
    for end in [first, first.opposite()] { terms = share(edit pieces, terms, end, depth) }
    terms = runs.gather(edit pieces, terms)
    if terms.size < count { continue }

    // A group can be shared whole, so it's only opened once that has been tried.
    if terms.any(term => pieces.lone_group(term) is not none) {
      terms = terms.flat_map(term => (pieces.lone_group(term) else [term]).list())
      continue
    }

    // Cutting a word or a number makes it harder to read, so it comes last.
    if cutting.cut_ranges(edit pieces, edit terms) {
      terms = share(edit pieces, terms, :back, depth)
    }

    for end in [first, first.opposite()] {
      if cutting.cut_stems(edit pieces, edit terms, end) {
        terms = share(edit pieces, terms, end, depth)
      }
    }

    if terms.size == count { break }
  }

  pieces.group(terms)
}

// Merges the terms that have the same piece at this end.
fn share(edit pieces: Pieces, take terms: List<Term>, end: End, depth: Int) -> List<Term> {
  var clusters = Map<Piece?, List<Term>>()
  for term in take terms { clusters.get_or_insert(end.piece_of(term), []).push(term) }

  var merged = List<Term>()
  for (_, cluster) in take clusters.into_list() {
    merged.push(merge(edit pieces, cluster, end, depth))
  }

  merged
}

// The terms are trimmed in place, since a copy at each depth would multiply the memory by it.
fn merge(edit pieces: Pieces, take cluster: List<Term>, end: End, depth: Int) -> Term {
  if cluster.size == 1 { return cluster.remove(0) }

  common = common_pieces(cluster, end)
  for edit term in cluster {
    match end {
      :front => term.remove_range(0, common.size)
      :back => term.truncate(term.size - common.size)
    }
  }

  rest = join_from(edit pieces, cluster, end, depth + 1)
  if end is :front { common + rest } else { rest + common }
}

fn common_pieces(cluster: [Term], end: End) -> Term {
  var common = cluster[0][..]
  for term in cluster {
    common = if end is :front { common.common_prefix(term) } else { common.common_suffix(term) }
  }

  common
}
