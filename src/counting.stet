// Counts an expression's names by arithmetic, without listing them.

import big { Nat }
import ./syntax { Token }

// A group that's partly counted: the total of its finished alternatives, and the names so far in
// the one that's being read.
type Tally { finished: Nat, current: Nat }

fn Tally.new() -> Tally { Tally { finished: Nat.zero(), current: Nat.from_u64(1) } }

fn Tally.total(self) -> Nat { @finished.add(@current) }

pub fn count(tokens: [Token]) -> Nat {
  var tally = Tally(), outer = List<Tally>()
  for token in tokens {
    match token {
      :text(_) => {}
      :range(range) => tally.current = tally.current.mul(Nat.from_u64(u64(range.size())))
      :open => outer.push(replace(edit tally, Tally()))
      :comma => tally = Tally { ..Tally(), finished: tally.total() }
      :close => {
        in_group = tally.total()
        tally = outer.pop() else panic("each close has its open")
        tally.current = tally.current.mul(in_group)
      }
    }
  }

  if tokens.is_empty() { Nat.zero() } else { tally.current }
}
