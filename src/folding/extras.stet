// Finds the one name that keeps the others from being a complete grid. If several stick out, or the
// others aren't one grid, it finds nothing, and they're left to the guesses of strays.stet.
//
// Cut after its first field, a grid is each of some heads followed by each of some tails, whatever
// its words are made of. So each mark that could end that field is tried.

import ../syntax/letters { Letters }

// Returns the extra name's position. The names are sorted and distinct.
pub fn find(names: [Str], letters: Letters) -> Size? {
  claim if result is some(at) { at < names.size and names.size > 1 }
  claim never panics
  claim terminates

  // The smallest grid has two heads and two tails.
  if names.size < 5 { return none }

  // Wherever the extra name is, these two have the grid's first head and its last.
  (early, late) = (names[1], names[names.size - 2])
  fixed = early.common_prefix(late).size
  for char in Set.of(early[fixed..].char_list()) {
    if letters.has(char) or char.is_digit() { continue }
    mark = "{char}"
    if extra_among(names.map(name => halves_of(name, fixed, mark))) is some(at) { return at }
  }

  none
}

type Halves { head: [u8], tail: [u8] }

// The head ends with the first mark after the fixed text, or else it's the whole name.
fn halves_of(name: [u8], fixed: Size, mark: [u8]) -> Halves {
  from name

  (_, after) = name.last_items(max(name.size - fixed, 0)).cut_bytes(mark)
  tail = after else name[name.size..]
  Halves { head: name[..name.size - tail.size], tail }
}

// Each of a grid's heads has equally many names, so the extra one's head has one more, or only it.
fn extra_among(names: [Halves]) -> Size? {
  claim if result is some(at) { at < names.size }

  by_head = names.chunks_by(name => name.head)
  usual = try by_head.filter(alike => alike.size > 1).min_by(alike => alike.size)
  [odd] = by_head.filter(alike => alike.size != usual.size) else return none

  has_own_head = odd.size == 1
  if by_head.size - Int(has_own_head) < 2 or not (has_own_head or odd.size == usual.size + 1) {
    return none
  }

  tails = Set.of(usual.map(name => name.tail))
  is_extra =
    names.map(name => (has_own_head and name.head == odd[0].head) or not tails.has(name.tail))
  if is_extra.count(each => each) == 1 { is_extra.find(true) } else { none }
}
