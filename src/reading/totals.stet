// Adds and multiplies counts, in a way that stays quick when one of them is huge.
//
// Even adding 1 to a Nat takes time in proportion to its length, so doing that for each token of an
// expression would take the square of the expression's size. A Total puts such small changes off,
// and combines them with each other until they're about as long as the number that they change.

import big { Nat }

// Its value is `base` after each of the changes in turn. The base is more than twice as long as the
// first change, and each change as the next, so there are few of them.
pub type Total { base: Nat, changes: List<Change> }

pub spec fn Total.value(self) -> Int { changed(@base.value(), @changes) }

spec fn changed(value: Int, changes: [Change]) -> Int {
  decreases changes.size

  last = changes.last() else return value
  changed(value, changes[..changes.size - 1]) * last.factor.value() + last.addend.value()
}

pub fn Total.new(number: u64) -> Total {
  claim result.value() == number

  Total { base: Nat.from_u64(number), changes: [] }
}

pub fn Total.plus(take self, take other: Total) -> Total {
  claim result.value() == (old self).value() + (old other).value()

  (long, short) = longer_first(self, other)
  long.after(Change { factor: Nat.from_u64(1), addend: short.nat() })
}

pub fn Total.times(take self, take other: Total) -> Total {
  claim result.value() == (old self).value() * (old other).value()

  (long, short) = longer_first(self, other)
  long.after(Change { factor: short.nat(), addend: Nat.zero() })
}

fn longer_first(take a: Total, take b: Total) -> (Total, Total) {
  if a.base.limbs.size >= b.base.limbs.size { (a, b) } else { (b, a) }
}

pub fn Total.nat(self) -> Nat {
  claim result.value() == @value()

  var number = @base
  for change in @changes { number = change.applied_to(number) }

  number
}

fn Total.after(take self, take change: Change) -> Total {
  claim result.value()
    == (old self).value() * (old change).factor.value() + (old change).addend.value()

  while @changes.last() is some(last) and last.size() <= 2 * change.size() {
    decreases @changes.size
    invariant @value() * change.factor.value() + change.addend.value()
      == (old self).value() * (old change).factor.value() + (old change).addend.value()

    change = Change {
      factor: last.factor.mul(change.factor),
      addend: change.applied_to(last.addend),
    }

    _ = @changes.pop()
  }

  if @changes.is_empty() and @base.limbs.size <= 2 * change.size() {
    @base = change.applied_to(@base)
  } else {
    @changes.push(change)
  }

  self
}

// Multiplies a number by `factor`, and then adds `addend`.
type Change { factor: Nat, addend: Nat }

fn Change.applied_to(self, number: Nat) -> Nat { number.mul(@factor).add(@addend) }

fn Change.size(self) -> Int { @factor.limbs.size + @addend.limbs.size }
