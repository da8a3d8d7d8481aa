part of counting

// How many names there are in all, given the tallies up to some point and the reading from there
// on.
spec fn grand_total(tally: Tally, outer: [Tally], rest: Reading) -> Int {
  opaque
  total_around(
    tally.current.value() * rest.endings.size,
    tally.finished.value(),
    outer,
    rest.groups,
  )
}

// `here` is how many names go through the innermost group's current alternative.
spec fn total_around(here: Int, finished: Int, outer: [Tally], groups: [Group]) -> Int {
  decreases outer.size

  if outer.size == 0 or groups.size == 0 { return here }
  (tally, group) = (outer[outer.size - 1], groups[groups.size - 1])
  from_open = finished * group.after.size + here + group.later.size
  total_around(
    tally.current.value() * from_open,
    tally.finished.value(),
    outer[..outer.size - 1],
    groups[..groups.size - 1],
  )
}

// Each of these says that a kind of token keeps the grand total, as the tally goes from `a` to `b`.

proof fn text_keeps_total(a: Tally, outer: [Tally], text: [u8], rest: Reading) {
  claim grand_total(a, outer, rest.after_text(text)) == grand_total(a, outer, rest)
}

proof fn range_keeps_total(a: Tally, b: Tally, outer: [Tally], values: [Name], rest: Reading) {
  require b.finished == a.finished, b.current.value() == a.current.value() * values.size
  claim grand_total(a, outer, rest.after_any_of(values)) == grand_total(b, outer, rest)
}

proof fn open_keeps_total(a: Tally, b: Tally, outer: [Tally], rest: Reading) {
  require rest.groups.size > 0, b.finished.value() == 0, b.current.value() == 1
  claim grand_total(a, outer, rest.after_open()) == grand_total(b, outer + [a], rest)
}

proof fn comma_keeps_total(a: Tally, b: Tally, outer: [Tally], rest: Reading) {
  require outer.size > 0, rest.groups.size > 0
  require b.finished.value() == a.finished.value() + a.current.value(), b.current.value() == 1
  claim grand_total(a, outer, rest.after_comma()) == grand_total(b, outer, rest)
}

proof fn close_keeps_total(a: Tally, around: Tally, b: Tally, outer: [Tally], rest: Reading) {
  require b.finished == around.finished
  require b.current.value() == around.current.value() * (a.finished.value() + a.current.value())
  claim grand_total(a, outer + [around], rest.after_close()) == grand_total(b, outer, rest)
}
