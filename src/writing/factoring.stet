// Factors a set of names into products, each of some heads and what can follow them all.

import ../automata/costs
import ../automata/states { Edge, State, States, deepest_recursion }
import ../syntax/letters { Letters }

// More words than this in one field, as in `{a..z}{a..z}{a..z}`, are taken a letter at a time.
pub const most_words = 2000

// Where each name's head ends. The last case is for names that all have one length.
pub type Boundary = after_word(Letters) | after_number | before_last(Size)

// Says whether the edge is part of the head.
pub fn Boundary.passes(self, edge: Edge) -> Bool {
  match self {
    :after_word(letters) => letters.has(edge.char)
    :after_number => edge.char.is_digit()
    :before_last(size) => edge.to.height >= size
  }
}

pub data Part { heads: State, rest: State }

// The parts that have been worked out, by the boundary and the state's id.
pub type KnownParts = Map<(Boundary, Size), List<Part>>

// No two parts have a head in common. Numbers of different widths are in different parts, since
// what a digit is worth depends on the width. Once there are too many words, the rest are left out.
pub fn parts_of(
  edit sets: States,
  state: State,
  boundary: Boundary,
  edit known: KnownParts,
) -> List<Part> {
  max_depth deepest_recursion

  if known.get((boundary, state.id)) is some(parts) {
    sets.budget.spend(costs.copied_part * parts.size)
    return parts
  }

  var drafts = Map<(Size, Int), Draft>()
  rest = sets.make(state.is_end, state.edges.filter(edge => not boundary.passes(edge)))
  if rest.count > 0 { drafts[(rest.id, 0)] = Draft { is_end: true, rest } }

  for edge in state.edges {
    if not boundary.passes(edge) { continue }
    for part in parts_of(edit sets, edge.to, boundary, edit known) {
      if boundary is :after_word(_) and drafts.size > most_words { break }
      width = if boundary is :after_word(_) { 0 } else { part.heads.height + 1 }
      edit draft =
        drafts.get_or_insert((part.rest.id, width), Draft { is_end: false, rest: part.rest })
      draft.edges.push(Edge { char: edge.char, to: part.heads })
    }
  }

  sets.budget.spend(costs.factored_state + costs.new_part * drafts.size)
  parts =
    drafts.map((_, draft) => Part { heads: sets.make(draft.is_end, draft.edges), rest: draft.rest })
  known[(boundary, state.id)] = parts
  parts
}

// A part whose heads are still being gathered.
type Draft { is_end: Bool, edges: List<Edge> = [], rest: State }
