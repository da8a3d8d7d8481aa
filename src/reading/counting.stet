// Counts an expression's names by arithmetic, without listing them.

part proofs/counting

import big { Nat }
import ../meaning { Group, Name, Reading }
import ../syntax/syntax { Token, depth, reading_at }
import ./totals { Total }

// A group that's partly counted: the total of its finished alternatives, and the names so far in
// the one that's being read.
type Tally { finished: Total, current: Total }

fn Tally.new() -> Tally { Tally { finished: Total(0), current: Total(1) } }

fn Tally.total(take self) -> Total { @finished.plus(@current) }

pub fn count(tokens: [Token]) -> Nat {
  proved require tokens.size == 0 or syntax.is_one_group(tokens)
  claim result.value() == syntax.names_in(tokens).size
  claim never panics except ["deep recursion"]  // big multiplies large numbers by halves.
  claim terminates

  var tally = Tally(), outer = List<Tally>()
  for at, token in tokens {
    invariant outer.size == depth(tokens[..at])
    invariant grand_total(tally, outer, reading_at(tokens, at))
      == reading_at(tokens, 0).endings.size

    spec before = tally
    spec outer_before = outer
    match token {
      :text(_) => {}
      :range(range) => tally.current = tally.current.times(Total(u64(range.size())))
      :open => outer.push(replace(edit tally, Tally()))
      :comma => tally = Tally { ..Tally(), finished: tally.total() }
      :close => {
        in_group = tally.total()
        tally = outer.pop() else panic("each close has its open")
        tally.current = tally.current.times(in_group)
      }
    }

    proof {
      syntax.groups_match_depth(tokens, at + 1)
      rest = reading_at(tokens, at + 1)
      if token is :text(text) { text_keeps_total(tally, outer, text.bytes, rest) }
      if token is :range(range) {
        range_keeps_total(before, tally, outer, range.values(), rest)
      }

      if token is :open { open_keeps_total(before, tally, outer_before, rest) }
      if token is :comma { comma_keeps_total(before, tally, outer, rest) }
      if token is :close {
        close_keeps_total(before, outer_before[outer.size], tally, outer, rest)
      }
    }
  }

  if tokens.is_empty() { Nat.zero() } else { tally.current.nat() }
}
