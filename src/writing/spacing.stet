// Finds the evenly spaced runs in a state's numerals, without listing them. For names that are
// listed, src/folding/runs.stet does that.

import ../automata/budget { Budget }
import ../automata/costs
import ../automata/progression { Progression }
import ../automata/states { Edge, State, deepest_recursion }
import ../syntax/range { Number, Range, max_digits }

// A state of numerals for each width that there is, from the narrowest up.
pub type NumberSet = List<State>

// `width` is that of the first numeral. If that has no leading zero, later ones may be wider.
pub type Run { values: Progression, width: Size }

fn Run.is_padded(self) -> Bool { @width > 1 and "{@values.low}".size < @width }

fn Run.range(self) -> Range {
  Range { first: @values.low, last: @values.high, step: @values.step, style: :digits(@width) }
}

// How many items it takes in a list.
pub fn Run.items(self) -> Int {
  if @range().is_pattern() { 1 } else { @values.size() }
}

pub fn Run.written(self) -> Text {
  range = @range()
  if range.is_pattern() { return range.written() }
  List.filled_by(range.size(), index => range.style.written(range.value(index))).join(",")
}

fn Run.joined(self, later: Run) -> Run? {
  values = try @values.joined(later.values)
  if @width != later.width and (@is_padded() or later.is_padded()) { return none }
  Run { values, width: @width }
}

// Remembers which states are evenly spaced.
pub type Finder { progressions: Map<Size, Progression?> }

pub fn Finder.new() -> Finder { Finder { progressions: Map() } }

// Returns none if there are more than `most` runs, or the numerals are too wide for a range.
pub fn Finder.runs_in(edit self, numerals: [State], most: Int, edit budget: Budget) -> List<Run>? {
  var runs = List<Run>()
  for state in numerals {
    if state.height > max_digits { return none }
    if not @add_runs(state, 0, state.height, most, edit runs, edit budget) { return none }
  }

  runs
}

// Adds the state's values, each raised by `base`. Stops and returns false at over `most` runs, or
// at a value that's too large for a range.
fn Finder.add_runs(
  edit self,
  state: State,
  base: Number,
  width: Size,
  most: Int,
  edit runs: List<Run>,
  edit budget: Budget,
) -> Bool {
  max_depth deepest_recursion

  budget.spend(costs.run_search_visit)
  if state.count != 2 and @progression_of(state, edit budget) is some(values) {
    add_run(edit runs, Run { values: values.shifted(base) else return false, width })
    return runs.size <= most
  }

  for edge in state.edges {
    raised = raised_by(edge, base) else return false
    if not @add_runs(edge.to, raised, width, most, edit runs, edit budget) { return false }
  }

  true
}

fn add_run(edit runs: List<Run>, run: Run) {
  edit last = runs.last() else return runs.push(run)
  if last.joined(run) is some(joined) {
    last = joined
    return
  }

  // Values that only lined up by chance give their last one to a run that carries on from it.
  if not last.range().is_pattern() and last.values.without_last() is some(earlier) {
    high = last.values.high
    width = max(last.width, "{high}".size)
    if (Run { values: Progression.of(high), width }).joined(run) is some(joined) {
      last.values = earlier
      return runs.push(joined)
    }
  }

  runs.push(run)
}

// Adds what an edge's digit is worth in its place. Returns none if that's too large for a range.
fn raised_by(edge: Edge, base: Number) -> Number? {
  worth = try (try 10.checked_pow(edge.to.height)).checked_mul(Int(edge.char) - '0')
  Number.of(try worth.checked_add(base))
}

// Returns the state's values, if they're evenly spaced.
fn Finder.progression_of(edit self, state: State, edit budget: Budget) -> Progression? {
  max_depth deepest_recursion

  if state.is_end { return Progression.of(0) }
  if @progressions.get(state.id) is some(known) { return known }

  budget.spend(costs.spacing_check + state.edges.size)
  var values: Progression? = none
  for at, edge in state.edges {
    later = match (@progression_of(edge.to, edit budget), raised_by(edge, 0)) {
      (some(rest), some(worth)) => rest.shifted(worth)
      else => none
    }

    values = if at == 0 {
      later
    } else if (values, later) is (some(a), some(b)) {
      a.joined(b)
    } else {
      none
    }

    if values is none { break }
  }

  @progressions[state.id] = values
  values
}
