// Builds the state for an expression's names, without listing them.

import ../syntax/range { Range, max_digits }
import ../syntax/syntax { Token }
import ./costs
import ./progression { Progression }
import ./states { Edge, State, States, deepest_recursion }

const largest_scale = 10.pow(max_digits)

// The ways to finish a name from a group's end, and from the alternatives that have been read.
type Group { after: State, alternatives: List<State> }

// It goes from the last token to the first, keeping the ways to finish a name from there.
pub fn state_of(edit states: States, tokens: [Token]) -> State {
  proved require tokens.size == 0 or syntax.is_one_group(tokens)

  if tokens.is_empty() { return states.no_names() }

  var endings = states.empty_name(), groups = List<Group>()
  for at, token in reverse tokens {
    invariant groups.size == syntax.depth(tokens[..at])

    match token {
      :text(text) => endings = states.prefixed(text, endings)
      :range(range) => endings = after_range(edit states, range, endings)
      :close => groups.push(Group { after: endings, alternatives: [] })
      :comma => {
        edit group = groups.last() else panic("each comma is in a group")
        group.alternatives.push(endings)
        endings = group.after
      }
      :open => {
        group = groups.pop() else panic("each open has its close")
        endings = states.union_of(group.alternatives + [endings])
      }
    }
  }

  endings
}

fn after_range(edit states: States, range: Range, endings: State) -> State {
  last = range.value(range.size() - 1)
  values = Progression {
    low: min(range.first, last),
    high: max(range.first, last),
    step: range.step,
  }

  :digits(width) = range.style else {
    letters = List.filled_by(range.size(), index => range.value(index)).sorted()
    return states.make(false, letters.map(code => Edge { char: Char(u8(code)), to: endings }))
  }

  // A minus sign counts toward the width.
  var signed = [after_numbers(edit states, values, width, endings)].list()
  if values.within(values.low, -1) is some(negative) {
    sizes = Progression { ..negative, low: -negative.high, high: -negative.low }
    signed.push(states.prefixed("-", after_numbers(edit states, sizes, width - 1, endings)))
  }

  states.union_of(signed)
}

// Only takes the values that aren't negative.
fn after_numbers(edit states: States, values: Progression, width: Int, endings: State) -> State {
  var by_size = List<State>(), built = Map<(Progression, Int), State>(), low = 0, scale = 1
  for size in 1..=max_digits {
    scale *= 10
    if size < min(width, max_digits) { continue }
    if values.within(low, scale - 1) is some(part) {
      by_size.push(after_digits(edit states, part, scale, endings, edit built))
    }

    low = scale
  }

  states.prefixed("0".repeat(max(width, max_digits) - max_digits), states.union_of(by_size))
}

// The values are below `scale`, which is a power of ten, and each has a digit for each of its
// zeros.
fn after_digits(
  edit states: States,
  values: Progression,
  scale: Int,
  endings: State,
  edit built: Map<(Progression, Int), State>,
) -> State {
  proved require 0 <= scale <= largest_scale
  max_depth deepest_recursion

  unit = scale / 10
  if unit == 0 { return endings }
  if built.get((values, scale)) is some(state) { return state }

  states.budget.spend(costs.digit_place)
  var edges = List<Edge>()
  for digit in 0..10 {
    start = digit * unit
    part = values.within(start, start + unit - 1) else continue
    rest = Progression { ..part, low: part.low - start, high: part.high - start }
    to = after_digits(edit states, rest, unit, endings, edit built)
    edges.push(Edge { char: Char(u8('0' + digit)), to })
  }

  state = states.make(false, edges)
  built[(values, scale)] = state
  state
}
