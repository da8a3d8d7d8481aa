// Works out the union, intersection or difference of two expressions.
//
// Inputs with few names are listed and compared. Otherwise each becomes a state of an automaton,
// whose size depends on its shape and not on its count.

part proofs/combining

import ./automata/budget { Budget, TooMuchWork }
import ./automata/building
import ./automata/operation { Operation }
import ./automata/states { States }
import ./folding/checking
import ./meaning { Name, mistake_in, names_of }
import ./reading/counting
import ./reading/listing
import ./reading/matching { Matcher }
import ./syntax/syntax { SyntaxError, Token }
import ./writing/writing

pub type Input = first | second
pub type CombineError = malformed(Input, SyntaxError) | too_complex

CombineError is Shown {
  fn text(self) -> Text {
    match self {
      :malformed(input, error) => "the {input.name} expression is malformed: {error}"
      :too_complex => "these expressions are too complex to combine"
    }
  }
}

// Up to this many names are listed and folded.
const most_listed = 100_000
const longest_usual_name = 100
const most_weight = most_listed * longest_usual_name

// Looking a name up takes about a step for each of its bytes and each of the expression's.
const most_lookup_steps = 120_000_000

// This many of a Budget's steps take up to about 5 seconds, or 750 MB.
const most_steps = 250_000_000

pub fn combine(operation: Operation, first: Str, second: Str) -> Text fails CombineError {
  claim if succeeds { are_well_formed(first, second) }
  claim if fails error { is_fair_refusal(error, first, second) }
  claim if are_well_formed(first, second) and are_small(operation, first, second) {
    succeeds and is_answer(result, operation, first, second)
  }

  (a, b) = (Operand(first, :first), Operand(second, :second))

  // The work could depend on the inputs' order, so where that's free, they're put in one order.
  if operation is not :difference and second < first {
    answer_for(operation, b, a)
  } else {
    answer_for(operation, a, b)
  }
}

fn answer_for(operation: Operation, a: Operand, b: Operand) -> Text fails CombineError {
  claim if fails error { error is :too_complex }
  claim if are_small(operation, a.expression, b.expression) {
    succeeds and is_answer(result, operation, a.expression, b.expression)
  }

  listed = by_listing(operation, a, b)
  if listed is some(names) and weight_of(names) <= most_weight { return checking.fold(names) }

  answer = by_states(operation, a, b) catch _ {
    names = listed else fail :too_complex
    if names.any(name => name.size > longest_usual_name) { fail :too_complex }
    return shared_in_batches(names)
  }

  match answer {
    :written(expression) => expression
    :names(names) => checking.fold(names)
  }
}

// For a union of two listed inputs that's too heavy to fold, and too irregular for an automaton. It
// skips the search for grids, which could take 15 seconds.
fn shared_in_batches(names: [Text]) -> Text {
  sorted = names.map(name => name[..]).sorted()
  batches = sorted.chunks(most_listed)
  batches.map(batch => checking.fold_set_quickly(batch)).join(",")
}

// The names are folded once the states have been freed.
type Answer = names(List<Text>) | written(Text)

fn by_states(operation: Operation, first: Operand, second: Operand) -> Answer {
  var sets = States(Budget(most_steps))
  a = building.state_of(edit sets, first.tokens)
  b = building.state_of(edit sets, second.tokens)
  answer = sets.combine(operation, a, b)
  if answer.count > most_listed {
    inputs = [first.expression, second.expression]
    return :written(writing.expression_for(edit sets, answer, inputs))
  }

  names = states.names_of(answer, edit sets.budget)
  if weight_of(names) > most_weight { fail TooMuchWork {} }
  :names(names)
}

// An input, and its names if there are few enough to list. Those are sorted and distinct.
type Operand { expression: Str, tokens: List<Token>, names: List<Text>? }
  claim @tokens.size == 0 or syntax.is_one_group(@tokens)
  claim syntax.names_in(@tokens) == names_of(@expression)
  claim is_listing(@names, names_of(@expression))

fn Operand.new(expression: Str, input: Input) -> Operand fails CombineError {
  tokens = syntax.tokenize(expression) catch error { fail :malformed(input, error) }
  Operand { expression, tokens, names: few_names(tokens) }
}

fn few_names(tokens: [Token]) -> List<Text>? {
  proved require tokens.size == 0 or syntax.is_one_group(tokens)
  claim is_listing(result, syntax.names_in(tokens))

  if (try counting.count(tokens).to_u64()) > most_listed { return none }

  var names = List<Text>(), total = 0
  spec all = syntax.names_in(tokens)
  for name in listing.names_in(tokens) {
    invariant bytes_in(names) + _rest.remaining() == all and 0 <= total <= most_weight
    invariant if are_few(all, most_listed) { total <= longest_usual_name * names.size }

    total += weight(name)
    if total > most_weight { return none }
    names.push(name)
  }

  names.sort()
  names.dedup()
  names
}

// Long names can nest more deeply, which takes more memory to fold, so later bytes count for three.
fn weight(name: Str) -> Int { name.size + 2 * max(name.size - longest_usual_name, 0) }

fn weight_of(names: [Text]) -> i128 { names.sum(name => i128(weight(name))) }

// Returns the answer's names, if the inputs that they could come from have been listed.
fn by_listing(operation: Operation, a: Operand, b: Operand) -> List<Text>? {
  claim if result is some(names) {
    are_kept(bytes_in(names), operation, a.expression, b.expression)
  }

  claim if are_small(operation, a.expression, b.expression) {
    result is some(names) and are_few(bytes_in(names), most_listed)
  }

  match (a.names, b.names, operation) {
    (some(first), some(second), :union) => first + compared(second, first, false)
    (some(first), some(second), :intersection) => compared(first, second, true)
    (some(first), some(second), :difference) => compared(first, second, false)
    (some(first), none, :intersection) => looked_up(first, b, true)
    (some(first), none, :difference) => looked_up(first, b, false)
    (none, some(second), :intersection) => looked_up(second, a, true)
    else => none
  }
}

// Returns the names that are among the others, or those that aren't.
fn compared(names: [Text], others: [Text], is_in_other: Bool) -> List<Text> {
  claim is_selection(bytes_in(result), bytes_in(names), bytes_in(others), is_in_other)

  set = Set.of(others)
  names.filter(name => set.has(name) == is_in_other)
}

// The same for an input that isn't listed, unless that's too much work.
fn looked_up(names: [Text], other: Operand, is_in_other: Bool) -> List<Text>? {
  claim if result is some(kept) {
    is_selection(bytes_in(kept), bytes_in(names), names_of(other.expression), is_in_other)
  }

  claim if can_look_up(bytes_in(names), other.expression) { result is not none }

  offsets = names.sum(name => i128(name.size) + 1)
  if offsets > most_lookup_steps / (other.expression.size + 1) { return none }

  matcher = Matcher(other.tokens)
  names.filter(name => matcher.has(name) == is_in_other)
}
