// Folds lists of similar names into brace expressions such as `rack{1..4}-node{01..16}`, and counts
// or lists the names in such an expression without building them all at once.

pub module

import big
import ./src/counting
import ./src/listing
import ./src/syntax

pub type SyntaxError = syntax.SyntaxError
pub type Problem = syntax.Problem

// An iterator of Texts.
pub type Names = listing.Names

// Returns the expression's names, in the order that a shell gives them. Each is built only when you
// ask for it. A name that the expression spells twice, as `{a,a}` does, is listed twice.
pub fn expand(expression: Str) -> Names fails SyntaxError {
  listing.names_in(syntax.tokenize(expression))
}

// Returns how many names `expand` would list, without listing them. A short expression can have
// more names than an Int can count, so use `to_u64()` on the result if you need a small number.
pub fn count(expression: Str) -> big.Nat fails SyntaxError {
  counting.count(syntax.tokenize(expression))
}
