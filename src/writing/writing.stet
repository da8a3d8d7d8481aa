// Writes an expression for a state that has too many names to fold.
//
// The state becomes a graph whose edges are whole fields, so that words stay whole and runs of
// numbers become ranges. Each name is one route through the graph, and so it's spelled once.

import ../automata/costs
import ../automata/states { Edge, State, States, deepest_recursion }
import ../syntax/letters { Letters }
import ../syntax/syntax
import ./factoring { Boundary, KnownParts, Part, most_words }
import ./labels { Label }
import ./number_labels
import ./routes { Stop, Ways }

// The state has at least two names, which came from these expressions.
//
// Where words contain their own separator, it can be less work not to stop at it. So an answer
// that's too much work is tried again with wide letters, if its names could have any.
pub fn expression_for(edit sets: States, state: State, inputs: [Str]) -> Text {
  if not inputs.any(letters.has_wide_punctuation) { return text_for(edit sets, state, :usual) }

  sets.attempt((edit trial) => text_for(edit trial, state, :usual))
    else text_for(edit sets, state, :wide)
}

fn text_for(edit sets: States, state: State, letters: Letters) -> Text {
  var graph = Graph { letters, seen: Set.of([sets.empty_name().id]) }
  start = graph.ways_from(edit sets, state)
  ways = routes.shortened(start, take graph.stops, edit sets.budget)
  text = ways.map((_, label) => labels.written(label, edit sets.budget)).join(",")
  if text.size < state.escaped_size + state.count { return text }
  syntax.plain_list(states.names_of(state, edit sets.budget))
}

// Its stops have the ids of states, and its end is the empty name.
type Graph {
  letters: Letters,
  seen: Set<Size>,
  stops: List<Stop> = [],
  known_parts: KnownParts = Map(),
  numbers: number_labels.Writer = number_labels.Writer(),
  labels: Map<Size, Label> = Map(),
}

// Also adds the stops that the ways lead to.
fn Graph.ways_from(edit self, edit sets: States, state: State) -> Ways {
  max_depth deepest_recursion

  var ways = Ways()
  if state.is_end {
    routes.add_way(edit ways, sets.empty_name().id, labels.of_name(""))
  }

  for (label, next) in @steps_from(edit sets, state) {
    sets.budget.spend(costs.new_way)
    routes.add_way(edit ways, next.id, label)
    if @seen.add(next.id) {
      sets.budget.spend(costs.new_stop)
      onward = @ways_from(edit sets, next)
      @stops.push(Stop { id: next.id, ways: onward })
    }
  }

  ways
}

// Returns the numbers, characters and words that the state's names begin with, and what follows.
fn Graph.steps_from(edit self, edit sets: States, state: State) -> List<(Label, State)> {
  numerals = @fields_at(edit sets, state, :after_number)
  words = @words_at(edit sets, state)
  others = state.edges.filter(
    edge => (numerals.is_empty() or not Boundary.after_number.passes(edge))
      and (words.is_empty() or not @letters.has(edge.char))
  )

  var steps = List<(Label, State)>()
  for product in number_labels.products_of(numerals) {
    steps.push((@numbers.label_for(edit sets, product.heads), product.rest))
  }

  for part in by_character(edit sets, others) + words {
    steps.push((@folded(edit sets, part.heads), part.rest))
  }

  steps
}

// Returns no parts if there are too many words.
fn Graph.words_at(edit self, edit sets: States, state: State) -> List<Part> {
  parts = @fields_at(edit sets, state, :after_word(@letters))
  if parts.sum(part => i128(part.heads.count)) > most_words { [] } else { parts }
}

// Factors the names that begin with this kind of field. Returns no parts if a field's characters
// are mixed with others, as in a hexadecimal number, since that would spell out every mixture.
fn Graph.fields_at(edit self, edit sets: States, state: State, boundary: Boundary) -> List<Part> {
  inside = state.edges.filter(edge => boundary.passes(edge))
  outside = Set.of(state.edges.filter(edge => not boundary.passes(edge)).map(edge => edge.to.id))
  if inside.is_empty() { return [] }
  for edge in inside {
    if not outside.has(edge.to.id) { continue }
    sets.budget.spend(edge.to.edges.size)
    if edge.to.edges.any(next => boundary.passes(next)) { return [] }
  }

  fields = sets.make(false, inside)
  factoring.parts_of(edit sets, fields, boundary, edit @known_parts)
}

fn by_character(edit sets: States, edges: [Edge]) -> List<Part> {
  end = sets.empty_name()
  edges.group_by(edge => edge.to.id).map((_, alike) => Part {
    heads: sets.make(false, alike.map(edge => Edge { ..edge, to: end })),
    rest: alike[0].to,
  })
}

fn Graph.folded(edit self, edit sets: States, heads: State) -> Label {
  if @labels.get(heads.id) is some(label) { return label }

  for_bytes = i128(heads.escaped_size) * costs.folded_byte(heads.height)
  sets.budget.spend(costs.folded_word * heads.count + for_bytes)
  label = labels.of_names(states.names_of(heads, edit sets.budget), @letters)
  @labels[heads.id] = label
  label
}
