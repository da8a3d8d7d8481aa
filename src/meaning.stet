// What an expression means, defined on its bytes. None of this is ever run: it's what the code is
// proved to agree with, so it has to stay apart from the code, and as plain as it can be.

import ./syntax { Problem }

pub type Name = List<u8>

// The values of the range that has this text between its braces.
pub spec fn values_in(body: [u8]) -> List<Name> fails Problem {
  parts = body.text_parts("..")
  if not 2 <= parts.size <= 3 { fail :not_a_list_or_range }
  step = if parts.size == 3 { number_in(parts[2]).abs() } else { 1 }
  if step == 0 { fail :zero_step }

  (first, last) = (parts[0], parts[1])
  if are_letters(first, last, 'a', 'z') or are_letters(first, last, 'A', 'Z') {
    return letters(first[0], last[0], step)
  }

  width = if has_leading_zero(first) or has_leading_zero(last) {
    max(first.size, last.size)
  } else {
    0
  }

  numerals(number_in(first), number_in(last), step, width)
}

pub spec fn number_in(text: [u8]) -> Int fails Problem {
  if text.starts_with("+") { fail :not_a_list_or_range }
  number = parsed_int(text) else fail :not_a_list_or_range
  if number.abs() >= 1_000_000_000_000_000_000 { fail :number_too_large }
  number
}

spec fn are_letters(first: [u8], last: [u8], low: u8, high: u8) -> Bool {
  first.size == 1 and last.size == 1 and low <= first[0] <= high and low <= last[0] <= high
}

pub spec fn has_leading_zero(number: [u8]) -> Bool {
  (number.size > 1 and number[0] == '0')
    or (number.size > 2 and number[0] == '-' and number[1] == '0')
}

pub spec fn numerals(first: Int, last: Int, step: Int, width: Int) -> List<Name> {
  require step > 0

  series(first, last, step).map(number => zero_padded(number, width))
}

pub spec fn letters(first: Int, last: Int, step: Int) -> List<Name> {
  require step > 0

  series(first, last, step).map(code => [u8.wrap(code)])
}

// The numbers from `first` toward `last`, as far as they go without passing it.
spec fn series(first: Int, last: Int, step: Int) -> List<Int> {
  require step > 0

  distances = range_list(0, (last - first).abs() / step + 1)
  distances.map(n => if first <= last { first + n * step } else { first - n * step })
}
