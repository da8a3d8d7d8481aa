// Rules that take several of the package's calls to state. They compare the real calls with each
// other, so they don't depend on src/meaning.stet being the syntax that was intended.

import ./braces { count, escape, expand, fold, intersection, union }
import ./src/meaning

// Listing ends, after exactly as many names as were counted.
pub fn count_is_what_is_listed(expression: Str) -> ProofOnly<Bool> {
  claim if succeeds { result }
  claim terminates

  total = count(expression)
  listed = expand(expression).list()
  proof_only(listed.size == total.value())
}

pub proof fn both_refuse_alike(expression: Str) {
  claim if count(expression) fails error { expand(expression) fails same and same == error }
  claim if expand(expression) fails error { count(expression) fails same and same == error }
}

pub fn escaped_name_reads_back(name: Str) -> Bool {
  require not name.is_empty()
  claim succeeds and result

  expand(escape(name)).list() == [name]
}

// No name is lost, added or repeated. Names are compared by their bytes, so 7 and 07 stay apart.
pub fn folded_names_read_back(names: [Str]) -> ProofOnly<Bool> {
  claim succeeds and result

  listed = expand(fold(names)).list()
  spec spelled = listed.map(name => name.bytes)
  prove spelled == meaning.names_of(fold(names))
  spec none_is_lost_or_repeated = every name in names { spelled.count_of(name.bytes) == 1 }
  spec none_is_added = every name in spelled { names.map(each => each.bytes).has(name) }
  proof_only(none_is_lost_or_repeated and none_is_added)
}

pub proof fn swapping_changes_nothing(a: Str, b: Str) {
  claim if union(a, b) succeeds { union(b, a) succeeds and union(a, b) == union(b, a) }
  claim if intersection(a, b) succeeds {
    intersection(b, a) succeeds and intersection(a, b) == intersection(b, a)
  }
}
