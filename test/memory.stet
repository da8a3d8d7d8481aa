// Checks that counting and listing take little memory, however many names there are. This is a
// script of its own, since a process only knows the highest that its memory has ever been.

import braces
import ./usage

data WrongAnswer { expression: Text }
data TooMuchMemory { expression: Text, bytes: Int }

// Keeping a single byte for each name would go well over this.
const allowed_growth = 2_000_000
const total = 10_000_000

fn main() {
  digit = `{0,1,{2,{3,4}},{5..8},9}`
  before = usage.so_far().peak_bytes
  for expression in [`n{1..10000000}`, `n{0..9999}-{000..999}`, digit.repeat(7)[..]] {
    var listed = 0
    for _ in braces.expand(expression) { listed += 1 }
    if listed != total or braces.count(expression).to_u64() != total {
      fail WrongAnswer { expression }
    }

    bytes = usage.so_far().peak_bytes - before
    if bytes > allowed_growth { fail TooMuchMemory { expression, bytes } }
  }
}
