// Rules that take several of the package's calls to state. They compare the real calls with each
// other, so they don't depend on src/meaning.stet being the syntax that was intended.

import ./braces { count, escape, expand, fold, intersection, union }
import ./src/meaning
import ./src/syntax/syntax { are_blanks, is_item_edge, moved, padded }

// Listing ends, after exactly as many names as were counted.
pub fn count_is_what_is_listed(expression: Str) -> ProofOnly<Bool> {
  claim if succeeds { result }
  claim terminates

  total = count(expression)
  listed = expand(expression).list()
  proof_only(listed.size == total.value())
}

pub proof fn both_refuse_alike(expression: Str) {
  claim if count(expression) fails error { expand(expression) fails same and same == error }
  claim if expand(expression) fails error { count(expression) fails same and same == error }
}

// Blanks that are put in where an item starts or ends change neither the names nor their order. A
// refusal keeps its problem, and still points at the same byte.
pub proof fn blanks_change_nothing(expression: Str, at: Size, gap: Str, spaced: Str) {
  require at <= expression.size, is_item_edge(expression, at), are_blanks(gap)
  require spaced.bytes == padded(expression, at, gap)
  claim if expand(expression) succeeds {
    expand(spaced) succeeds and expand(spaced).remaining() == expand(expression).remaining()
  }

  claim if expand(expression) fails error {
    expand(spaced) fails same
      and same.problem == error.problem
      and same.offset == moved(error.offset, at, gap.size)
  }

  syntax.padding_changes_nothing(expression, at, gap)
}

// That rule covers each end of each item, and no other place.
pub proof fn edges_of_an_example() {
  claim every at in 0..=13 {
    is_item_edge(`a,b{c,{1..2}}`.bytes, at) == (at is 0 | 1 | 2 | 4 | 5 | 6 | 12 | 13)
  }
}

pub fn escaped_name_reads_back(name: Str) -> Bool {
  require not name.is_empty()
  claim succeeds and result

  expand(escape(name)).list() == [name]
}

// No name is lost, added or repeated. Names are compared by their bytes, so 7 and 07 stay apart.
pub fn folded_names_read_back(names: [Str]) -> ProofOnly<Bool> {
  claim succeeds and result

  listed = expand(fold(names)).list()
  spec spelled = listed.map(name => name.bytes)
  spec none_is_lost_or_repeated = every name in names { spelled.count_of(name.bytes) == 1 }
  spec none_is_added = every name in spelled { names.map(each => each.bytes).has(name) }
  proof_only(none_is_lost_or_repeated and none_is_added)
}

pub proof fn swapping_changes_nothing(a: Str, b: Str) {
  claim if union(a, b) succeeds { union(b, a) succeeds and union(a, b) == union(b, a) }
  claim if intersection(a, b) succeeds {
    intersection(b, a) succeeds and intersection(a, b) == intersection(b, a)
  }
}
