// Folds a set of names, by searching for a short expression and then checking it.
//
// The search isn't proved to be right, and a wrong expression could send a command to the wrong
// machines. So the rest of the package only gets its proposals through here.

import ../meaning { bytes_of, has_exactly, mistake_in, names_of }
import ../reading/counting
import ../reading/listing
import ../syntax/letters { Letters }
import ../syntax/syntax
import ./folding

pub fn fold(names: [Str]) -> Text {
  claim mistake_in(result) is none
  claim every name in names { names_of(result).count_of(name.bytes) == 1 }
  claim every name in names_of(result) { bytes_of(names).has(name) }
  claim result.size <= syntax.plain_list_size(sorted_set(names))

  set = sorted_set(names)
  prove every name in names { bytes_of(set).count_of(name.bytes) == 1 }

  fold_set(set, :usual)
}

// The names are sorted and distinct.
pub fn fold_set(names: [Str], letters: Letters) -> Text {
  claim has_exactly(result, names)
  claim result.size <= syntax.plain_list_size(names)

  if names.size <= 1 { return syntax.plain_list(names) }
  accept_or_list(folding.compact_expression(names, letters), names)
}

// The same, but quicker, since it skips the search for grids.
pub fn fold_set_quickly(names: [Str]) -> Text {
  proved require not names.is_empty()

  accept_or_list(folding.shared_expression(names), names)
}

// The plain list is always right, and hides a slip in the search, so tests/folding.tests looks at
// the proposals themselves.
fn accept_or_list(take proposed: Text, names: [Str]) -> Text {
  claim has_exactly(result, names)
  claim result.size <= syntax.plain_list_size(names)

  plain = syntax.plain_list(names)
  if proposed.size <= plain.size and expands_to(proposed, names) { proposed } else { plain }
}

pub fn sorted_set(names: [Str]) -> List<Str> {
  claim every name in names { result.has(name) }
  claim every name in result { names.has(name) }
  claim result.strictly_sorted((a, b) => a < b)

  var set = names.sorted()
  set.dedup()
  set
}

fn expands_to(expression: Str, sorted_names: [Str]) -> Bool {
  claim if result { has_exactly(expression, sorted_names) }
  claim never panics except ["deep recursion"]
  claim terminates

  tokens = syntax.tokenize(expression) catch _ { return false }

  // Counting first keeps a wrong expression from being listed forever.
  if counting.count(tokens).to_u64() != u64(sorted_names.size) { return false }
  var listed = listing.names_in(tokens).list()
  spec unsorted = listed
  listed.sort()
  prove unsorted.map(name => name.bytes) == names_of(expression)
  listed.map(name => name[..]) == sorted_names
}
