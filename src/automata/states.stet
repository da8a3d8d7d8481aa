// Sets of names, as the states of an automaton. A state says which characters can come next, and
// the state that follows each. Equal sets are one state, so a grid takes few however large it is.

import ../syntax/syntax
import ./budget { Budget }
import ./costs
import ./operation { Operation }

// Working on a state can recurse once for each character of a name, and is refused beyond this.
pub const deepest_recursion = 1000

pub type State = Frozen<Node>

pub data Node {
  // Two states are the same set exactly when their ids are equal.
  id: Size,
  // Whether a name can end here.
  is_end: Bool,
  // These are in order, and none leads to the empty set.
  edges: List<Edge>,
  count: Amount,
  // The bytes in all of its names, once they're escaped, leaving out the backslashes of blanks.
  escaped_size: Amount,
  // The characters in its longest name.
  height: Amount,
}

pub data Edge { char: Char, to: State }

// A number that's exact below `plenty`, which stands for that or more.
pub type Amount = Int where 0 <= it <= plenty
pub const plenty = 1 << 40

pub type States {
  pub budget: Budget,
  known: Map<(Bool, List<(Char, Size)>), State>,
  combined: Map<(Operation, Size, Size), State>,
}

pub fn States.new(budget: Budget) -> States { States { budget, known: Map(), combined: Map() } }

// Returns the one state that has these edges, which have to be in order.
pub fn States.make(edit self, is_end: Bool, take edges: List<Edge>) -> State {
  @budget.spend(costs.state_lookup + edges.size)
  edges.retain(edge => edge.to.count > 0)
  key = (is_end, edges.map(edge => (edge.char, edge.to.id)))
  if @known.get(key) is some(state) { return state }

  @budget.spend(costs.new_state + costs.new_edge * edges.size)
  var count: Amount = Int(is_end), escaped_size: Amount = 0, height: Amount = 0
  for edge in edges {
    size = syntax.escaped_char_size(edge.char)
    count = min(count + edge.to.count, plenty)
    escaped_size = min(escaped_size + size * edge.to.count + edge.to.escaped_size, plenty)
    height = min(max(height, edge.to.height + 1), plenty)
  }

  state = Frozen.of(Node { id: @known.size, is_end, edges, count, escaped_size, height })
  @known[key] = state
  state
}

// Returns the work's result, or none if it fails. Then its steps are refunded and its states are
// freed, so it mustn't keep any. That's as if it had worked on a copy, without the cost of one.
pub fn States.attempt<T, E>(edit self, work: fn(edit States) -> T fails E) -> T? {
  (budget, count) = (@budget, @known.size)
  done = work(edit self) catch _ {
    @budget = budget
    @known.retain((_, state) => state.id < count)
    @combined.clear()
    return none
  }

  done
}

pub fn States.no_names(edit self) -> State { @make(false, []) }

pub fn States.empty_name(edit self) -> State { @make(true, []) }

// Returns the set of these endings with the text before each.
pub fn States.prefixed(edit self, text: Str, take endings: State) -> State {
  for char in reverse text.char_list() { endings = @make(false, [Edge { char, to: endings }]) }

  endings
}

pub fn States.combine(edit self, operation: Operation, a: State, b: State) -> State {
  max_depth deepest_recursion

  // Here every name is in the same inputs, so all are kept or none is.
  if a.id == b.id or a.count == 0 or b.count == 0 {
    if not operation.keeps(a.count > 0, b.count > 0) { return @no_names() }
    return if a.count > 0 { a } else { b }
  }

  if @combined.get((operation, a.id, b.id)) is some(state) { return state }

  @budget.spend(costs.combined_pair + a.edges.size + b.edges.size)
  var edges = List<Edge>(), left = a.edges[..], right = b.edges[..]
  while not left.is_empty() or not right.is_empty() {
    if right.is_empty() or (not left.is_empty() and left[0].char < right[0].char) {
      if operation.keeps(true, false) { edges.push(left[0]) }
      left = left[1..]
    } else if left.is_empty() or right[0].char < left[0].char {
      if operation.keeps(false, true) { edges.push(right[0]) }
      right = right[1..]
    } else {
      edges.push(Edge { char: left[0].char, to: @combine(operation, left[0].to, right[0].to) })
      left = left[1..]
      right = right[1..]
    }
  }

  state = @make(operation.keeps(a.is_end, b.is_end), edges)
  @combined[(operation, a.id, b.id)] = state
  state
}

// Joins them in pairs, since adding each to the rest would copy a wide state again and again.
pub fn States.union_of(edit self, sets: [State]) -> State {
  var queue = Deque<State>()
  for set in sets { queue.push_back(set) }

  while queue.pop_front() is some(a) {
    b = queue.pop_front() else return a
    queue.push_back(@combine(:union, a, b))
  }

  @no_names()
}

// Returns the state's names in order. Each of their bytes is a step.
pub fn names_of(state: State, edit budget: Budget) -> List<Text> {
  var names = List<Text>(), start = ""
  add_names(state, edit start, edit names, edit budget)
  names
}

fn add_names(state: State, edit start: Text, edit names: List<Text>, edit budget: Budget) {
  max_depth deepest_recursion

  if state.is_end {
    budget.spend(start.size)
    names.push(start)
  }

  for edge in state.edges {
    start.push_char(edge.char)
    add_names(edge.to, edit start, edit names, edit budget)
    _ = start.pop()
  }
}
