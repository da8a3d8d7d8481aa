// Joins terms into one, so that what several of them begin or end with is written once.

import ./ends { End }
import ./groups
import ./pieces { Piece, Pieces, Term }
import ./runs
import ./stems

// Deeper than this, names are listed without sharing. That bounds the stack and the time that a
// long chain like a, a-a, a-a-a takes, and nobody could read such an expression anyway.
const deepest_sharing = 64

// What's left of a term once its shared pieces are set aside. It's borrowed, since copying or
// shifting a long term at each depth would multiply the work by it.
type Rest = [Piece]

fn borrowed(terms: [Term]) -> List<Rest> { terms.map(term => term[..]) }

spec fn are_known(pieces: Pieces, rests: [Rest]) -> Bool {
  every rest in rests { pieces.has(rest) }
}

// Returns one term for the names of all these terms, which have no names in common.
pub fn join(edit pieces: Pieces, terms: [Term]) -> Term {
  proved require not terms.is_empty() and pieces.has_all(terms)
  claim pieces.count() >= (old pieces).count() and pieces.has(result)
  claim never panics except ["deep recursion"]
  claim terminates

  // Sharing at one end can spoil it at the other, so each end gets a turn at going first.
  from_front = join_from(edit pieces, borrowed(terms), :front, 0)
  from_back = join_from(edit pieces, borrowed(terms), :back, 0)
  if pieces.size(from_back) < pieces.size(from_front) { from_back } else { from_front }
}

fn join_from(edit pieces: Pieces, rests: [Rest], first: End, depth: Int) -> Term {
  require 0 <= depth <= deepest_sharing
  decreases 3 * (deepest_sharing - depth) + 2
  proved require not rests.is_empty() and are_known(pieces, rests)
  claim pieces.count() >= (old pieces).count() and pieces.has(result)
  claim never panics except ["deep recursion"]
  claim terminates

  if depth == deepest_sharing { return groups.of(edit pieces, rests.map(rest => copy rest)) }

  var terms = share(edit pieces, rests, first, depth), has_opened = false
  while terms.size > 1 {
    decreases (if has_opened { 0 } else { 1 }, terms.size)
    invariant pieces.count() >= (old pieces).count() and pieces.has_all(terms) and terms.size > 0

    count = terms.size
    for end in [first, first.opposite()] {
      if has_repeats(terms, end) { terms = share(edit pieces, borrowed(terms), end, depth) }
    }

    terms = runs.gather(edit pieces, terms)
    if terms.size < count { continue }

    // A group can be shared whole, so it's only opened once that has been tried. Once is enough,
    // since no merge makes a lone group.
    if not has_opened and terms.any(term => pieces.lone_group(term) is not none) {
      terms = with_groups_opened(pieces, terms)
      has_opened = true
      continue
    }

    // Cutting a word or a number makes it harder to read, so it comes last.
    if stems.cut_ranges(edit pieces, edit terms) {
      terms = share(edit pieces, borrowed(terms), :back, depth)
    }

    for end in [first, first.opposite()] {
      if stems.cut_stems(edit pieces, edit terms, end) {
        terms = share(edit pieces, borrowed(terms), end, depth)
      }
    }

    if terms.size >= count { break }
  }

  groups.of(edit pieces, terms)
}

// Most lists have nothing more to share, and this is quicker than copying them to find that out.
fn has_repeats(terms: [Term], end: End) -> Bool {
  var found = terms.filter_map(term => end.piece_of(term))
  count = found.size
  found.sort()
  found.dedup()
  found.size < count
}

fn with_groups_opened(pieces: Pieces, terms: [Term]) -> List<Term> {
  proved require pieces.has_all(terms)
  claim result.size >= terms.size and pieces.has_all(result)
  claim never panics

  var opened = List<Term>()
  for term in terms {
    if pieces.lone_group(term) is some(inner) { opened.extend(inner) } else { opened.push(term) }
  }

  opened
}

// Merges the terms that have the same piece at this end.
fn share(edit pieces: Pieces, terms: [Rest], end: End, depth: Int) -> List<Term> {
  require 0 <= depth < deepest_sharing
  decreases 3 * (deepest_sharing - depth) + 1
  proved require not terms.is_empty() and are_known(pieces, terms)
  claim pieces.count() >= (old pieces).count() and pieces.has_all(result)
  claim not result.is_empty()
  claim never panics except ["deep recursion"]
  claim terminates

  var clusters = Map<Piece?, List<Rest>>()
  for at, term in terms {
    invariant at == 0 or clusters.size > 0
    invariant every _, cluster in clusters { cluster.size > 0 and are_known(pieces, cluster) }

    clusters.get_or_insert(end.piece_of(term), []).push(term)
  }

  var merged = List<Term>()
  for at, (_, cluster) in take clusters.into_list() {
    invariant pieces.count() >= (old pieces).count()
      and pieces.has_all(merged)
      and merged.size == at

    merged.push(merge(edit pieces, cluster, end, depth))
  }

  merged
}

fn merge(edit pieces: Pieces, take cluster: List<Rest>, end: End, depth: Int) -> Term {
  require 0 <= depth < deepest_sharing
  decreases 3 * (deepest_sharing - depth)
  proved require not cluster.is_empty() and are_known(pieces, cluster)
  claim pieces.count() >= (old pieces).count() and pieces.has(result)
  claim never panics except ["deep recursion"]
  claim terminates

  if cluster.size == 1 { return cluster[0] }

  common = common_pieces(cluster, end)
  for edit term in cluster {
    term = if end is :front { term[common.size..] } else { term[..term.size - common.size] }
  }

  rest = join_from(edit pieces, cluster, end, depth + 1)
  if end is :front { common + rest } else { rest + common }
}

fn common_pieces(cluster: [Rest], end: End) -> Term {
  proved require not cluster.is_empty()
  claim every term in cluster { result.size <= term.size }
  claim every piece in result { cluster[0].has(piece) }

  var common = cluster[0][..]
  for term in cluster {
    common = if end is :front { common.common_prefix(term) } else { common.common_suffix(term) }
  }

  common
}
