// Writes a set of numerals as its runs. Where those repeat a pattern, as in `{1..99999}{01..16}`,
// or are too wide for a range, it's written as products of heads and tails.

import ../automata/budget { Budget }
import ../automata/costs
import ../automata/states { State, States, deepest_recursion }
import ../syntax/range { max_digits }
import ./factoring { KnownParts, Part }
import ./labels { Label }
import ./spacing { Finder, NumberSet, Run }

// Cutting a number makes it harder to read, so products need to have this many times fewer items.
const least_saving = 4

pub type Writer { finder: Finder, known_parts: KnownParts, labels: Map<List<Size>, Label> }

pub fn Writer.new() -> Writer {
  Writer { finder: Finder(), known_parts: Map(), labels: Map() }
}

// Some numerals, and what can follow any of them.
pub data Product { heads: NumberSet, rest: State }

// Gathers the parts that differ only in their width.
pub fn products_of(parts: [Part]) -> List<Product> {
  parts
    .sorted_by(part => part.heads.height)
    .group_by(part => part.rest.id)
    .map((_, alike) => Product { heads: alike.map(part => part.heads), rest: alike[0].rest })
}

pub fn Writer.label_for(edit self, edit sets: States, numerals: [State]) -> Label {
  max_depth deepest_recursion

  sets.budget.spend(numerals.size)
  key = numerals.map(state => state.id)
  if @labels.get(key) is some(label) { return label }

  sets.budget.spend(costs.number_label + numerals.size)
  label = @new_label_for(edit sets, numerals)
  @labels[key] = label
  label
}

fn Writer.new_label_for(edit self, edit sets: States, numerals: [State]) -> Label {
  if @finder.runs_in(numerals, least_saving, edit sets.budget) is some(runs) { return listed(runs) }

  narrow = numerals.count(state => state.height <= max_digits)
  if narrow < numerals.size {
    (start, rest) = common_start(numerals, edit sets.budget)
    if not start.is_empty() {
      return labels.product(labels.of_name(start), @label_for(edit sets, rest))
    }

    if narrow > 0 {
      halves = [numerals[..narrow], numerals[narrow..]]
      return labels.any_of(halves.map(half => @label_for(edit sets, half)))
    }
  }

  // Runs that outnumber the edges can only come from a pattern, and may be too many to find.
  inner = states_in(numerals, edit sets.budget)
  found = @finder.runs_in(numerals, 10 * inner.size, edit sets.budget)
  tail_size = @best_tail_size(inner, edit sets.budget)
  short = numerals.filter(state => state.height <= tail_size)
  products = products_of(
    numerals
      .filter(state => state.height > tail_size)
      .flat_map(
        state => factoring.parts_of(edit sets, state, :before_last(tail_size), edit @known_parts)
      )
  )

  if found is some(runs) {
    factors = [short] + products.flat_map(product => [product.heads, [product.rest]])
    if @items_in(factors, items_of(runs) / least_saving, edit sets.budget) is none {
      return listed(runs)
    }
  }

  var alternatives = List<Label>()
  if not short.is_empty() { alternatives.push(@label_for(edit sets, short)) }
  for product in products {
    heads = @label_for(edit sets, product.heads)
    alternatives.push(labels.product(heads, @label_for(edit sets, [product.rest])))
  }

  labels.any_of(alternatives)
}

fn listed(runs: [Run]) -> Label {
  labels.of_expression(runs.map(run => run.written()).join(","))
}

fn items_of(runs: [Run]) -> Int {
  claim 0 <= result <= 3 * runs.size

  runs.sum(run => run.items())
}

// Returns the digits that all the numerals begin with, short of the last, and what's left of them.
fn common_start(numerals: [State], edit budget: Budget) -> (Text, NumberSet) {
  var start = "", rest = copy numerals
  while rest.first() is some(first) and first.height > 1 and first.edges is [only] {
    budget.spend(costs.common_digit + rest.size)
    later = rest.filter_map(state => if state.edges is [edge] and edge.char == only.char {
      some(edge.to)
    } else {
      none
    })

    if later.size < rest.size { break }
    start.push_char(only.char)
    rest = later
  }

  (start, rest)
}

// Returns these states, and all that they lead to.
fn states_in(numerals: [State], edit budget: Budget) -> List<State> {
  var found = List<State>(), seen = Set<Size>(), stack = copy numerals
  while stack.pop() is some(state) {
    budget.spend(1)
    if not seen.add(state.id) { continue }
    for edge in state.edges { stack.push(edge.to) }

    found.push(state)
  }

  found
}

// Returns how many last digits take the fewest items to write. Of equals, the longest tail is best.
fn Writer.best_tail_size(edit self, inner: [State], edit budget: Budget) -> Size {
  by_height = inner.group_by(state => state.height)
  var best: Size = 1, fewest = 10 * inner.size
  for size in 1..=max_digits {
    if not by_height.has(size + 1) { break }
    tails = by_height.get(size) else break
    fewest = @items_in(tails.map(tail => [tail]), fewest, edit budget) else continue
    best = size
  }

  best
}

// Returns how many items it takes to list the runs of each set, or none if that's over `most`.
fn Writer.items_in(edit self, sets: [NumberSet], most: Int, edit budget: Budget) -> Int? {
  proved require 0 <= most <= 1 << 62
  claim if succeeds and result is some(items) { 0 <= items <= most }

  var total = 0
  for numerals in sets {
    runs = try @finder.runs_in(numerals, most - total, edit budget)
    total += items_of(runs)
    if total > most { return none }
  }

  total
}
