part of combining

pub spec fn are_well_formed(first: [u8], second: [u8]) -> Bool {
  mistake_in(first) is none and mistake_in(second) is none
}

// It gives the first input's mistake, or else the second's, and is only too complex with neither.
pub spec fn is_fair_refusal(error: CombineError, first: [u8], second: [u8]) -> Bool {
  match error {
    :malformed(:first, mistake) => mistake_in(first) == syntax.mistake_of(mistake)
    :malformed(:second, mistake) =>
      mistake_in(first) is none and mistake_in(second) == syntax.mistake_of(mistake)
    :too_complex => are_well_formed(first, second)
  }
}

// The combinations that are sure to be worked out by listing. These limits are the ones that users
// are promised, so they don't use the code's constants.
pub spec fn are_small(operation: Operation, first: [u8], second: [u8]) -> Bool {
  (a, b) = (names_of(first), names_of(second))
  are_listed = are_few(a, 100_000) and are_few(b, 100_000)
  match operation {
    :union => are_listed and a.size + b.size <= 100_000
    :intersection => are_listed or can_look_up(a, second) or can_look_up(b, first)
    :difference => are_listed or can_look_up(a, second)
  }
}

spec fn are_few(names: [Name], most: Int) -> Bool {
  names.size <= most and every name in names { name.size <= 100 }
}

spec fn can_look_up(names: [Name], other: [u8]) -> Bool {
  are_few(names, 1000) and other.size <= 1000
}

// The answer is well formed, and has the names that were asked for, each once.
pub spec fn is_answer(answer: [u8], operation: Operation, first: [u8], second: [u8]) -> Bool {
  mistake_in(answer) is none
    and are_kept(names_of(answer), operation, first, second)
    and every name in names_of(answer) { names_of(answer).count_of(name) == 1 }
}

spec fn are_kept(names: [Name], operation: Operation, first: [u8], second: [u8]) -> Bool {
  every name: Name {
    names.has(name) == match operation {
      :union => names_of(first).has(name) or names_of(second).has(name)
      :intersection => names_of(first).has(name) and names_of(second).has(name)
      :difference => names_of(first).has(name) and not names_of(second).has(name)
    }
  }
}

spec fn bytes_in(names: [Text]) -> List<Name> { names.map(name => name.bytes) }

// Any list has just the expression's names, and there is one if they're few.
spec fn is_listing(listed: List<Text>?, all: [Name]) -> Bool {
  names = listed else return not are_few(all, most_listed)
  names.size <= all.size <= most_listed
    and every name: Name { bytes_in(names).has(name) == all.has(name) }
}

spec fn is_selection(kept: [Name], names: [Name], others: [Name], is_in_other: Bool) -> Bool {
  kept.size <= names.size and every name: Name {
    kept.has(name) == (names.has(name) and others.has(name) == is_in_other)
  }
}
