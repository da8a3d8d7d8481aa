// Folds lists of similar names into brace expressions such as `rack{1..4}-node{01..16}`, and counts
// or lists the names in such an expression without building them all at once. It can also look a
// name up in an expression, and combine two of them.

pub module

// Expressions and names come from outside, so every guard in the package has to be proved.
must not panic

import big
import ./src/combining { are_small, are_well_formed, is_answer, is_fair_refusal }
import ./src/folding/checking { sorted_set }
import ./src/meaning { bytes_of, mistake_in, names_of, stands_for }
import ./src/reading/counting
import ./src/reading/listing
import ./src/reading/matching { Matcher }
import ./src/syntax/syntax

pub type SyntaxError = syntax.SyntaxError
pub type Problem = syntax.Problem

// Why two expressions weren't combined: `malformed(Input, SyntaxError)` or `too_complex`.
pub type CombineError = combining.CombineError

// One of the two expressions: `first` or `second`.
pub type Input = combining.Input

// An iterator of Texts.
pub type Names = listing.Names

// Returns an expression for exactly these names. Their order, and any repeats, make no difference.
// It's never longer than the escaped names with commas between them.
pub fn fold(names: [Str]) -> Text {
  claim mistake_in(result) is none
  claim every name in names { names_of(result).count_of(name.bytes) == 1 }
  claim every name in names_of(result) { bytes_of(names).has(name) }
  claim result.size <= syntax.plain_list_size(sorted_set(names))
  claim never panics except ["deep recursion"]
  claim terminates

  checking.fold(names)
}

pub proof fn order_and_repeats_are_ignored(a: [Str], b: [Str]) {
  require every name in a { b.has(name) }
  require every name in b { a.has(name) }
  claim fold(a) == fold(b)

  same_members_sorted(sorted_set(a), sorted_set(b), (x, y) => x < y)
}

// Returns the name with a backslash before each brace, comma and backslash, and before a blank
// that's its first or last byte, so that it can be put inside an expression of your own.
pub fn escape(name: Str) -> Text {
  claim result == syntax.escaped_bytes(name)
  claim name.is_empty() or stands_for(result, [name.bytes])
  claim never panics
  claim terminates

  proof if name.size > 0 { syntax.escaped_name_reads_back(name) }
  syntax.escape(name)
}

// Returns the expression's names, in the order that a shell gives them. Each is built only when you
// ask for it. A name that the expression spells twice, as `{a,a}` does, is listed twice.
pub fn expand(expression: Str) -> Names fails SyntaxError {
  claim if succeeds {
    mistake_in(expression) is none and result.remaining() == names_of(expression)
  }

  claim if fails error { mistake_in(expression) == syntax.mistake_of(error) }
  claim never panics
  claim terminates

  listing.names_in(syntax.tokenize(expression))
}

// Returns how many names `expand` would list, without listing them. A short expression can have
// more names than an Int can count, so use `to_u64()` on the result if you need a small number.
pub fn count(expression: Str) -> big.Nat fails SyntaxError {
  claim if succeeds {
    mistake_in(expression) is none and result.value() == names_of(expression).size
  }

  claim if fails error { mistake_in(expression) == syntax.mistake_of(error) }
  claim never panics except ["deep recursion"]
  claim terminates

  counting.count(syntax.tokenize(expression))
}

// Says whether `expand` would list this name, without searching through the others. The name is
// plain text, with no escapes.
pub fn has(expression: Str, name: Str) -> Bool fails SyntaxError {
  claim if succeeds {
    mistake_in(expression) is none and result == names_of(expression).has(name.bytes)
  }

  claim if fails error { mistake_in(expression) == syntax.mistake_of(error) }
  claim never panics
  claim terminates

  Matcher(syntax.tokenize(expression)).has(name)
}

// Returns an expression for the names that are in either of these. Like an intersection or a
// difference, it spells each name once, and up to 100,000 names it's what `fold` would give.
pub fn union(first: Str, second: Str) -> Text fails CombineError {
  claim if succeeds { are_well_formed(first, second) }
  claim if fails error { is_fair_refusal(error, first, second) }
  claim if are_well_formed(first, second) and are_small(:union, first, second) {
    succeeds and is_answer(result, :union, first, second)
  }

  claim never panics except ["deep recursion"]
  claim terminates

  combining.combine(:union, first, second)
}

// Returns an expression for the names that are in both of these.
pub fn intersection(first: Str, second: Str) -> Text fails CombineError {
  claim if succeeds { are_well_formed(first, second) }
  claim if fails error { is_fair_refusal(error, first, second) }
  claim if are_well_formed(first, second) and are_small(:intersection, first, second) {
    succeeds and is_answer(result, :intersection, first, second)
  }

  claim never panics except ["deep recursion"]
  claim terminates

  combining.combine(:intersection, first, second)
}

// Returns an expression for the names that are in the first of these, and not in the second.
pub fn difference(first: Str, second: Str) -> Text fails CombineError {
  claim if succeeds { are_well_formed(first, second) }
  claim if fails error { is_fair_refusal(error, first, second) }
  claim if are_well_formed(first, second) and are_small(:difference, first, second) {
    succeeds and is_answer(result, :difference, first, second)
  }

  claim never panics except ["deep recursion"]
  claim terminates

  combining.combine(:difference, first, second)
}
