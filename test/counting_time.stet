// Checks that counting stays quick when the count itself is huge. The limit isn't in seconds, so
// that it means the same on any machine. It's a multiple of the work that can't be avoided, which
// is reading the expression, and multiplying numbers that are as long as the answer.

import braces
import ./usage

data TooSlow { case: Text, time: Duration, unavoidable: Duration }

// Counting takes up to 5 times as long. Work that grew with the square would take 20 to 80 times.
const allowed_multiple = 15
const widest = `{1..999999999999999999}`

fn check_time(case: Str, expression: Str) {
  start = usage.so_far().cpu
  total = braces.count(expression)
  counted = usage.so_far().cpu
  if braces.expand(expression).next() is none or total.mul(total).is_zero() {
    panic("every case has names")
  }

  (time, unavoidable) = (counted - start, usage.so_far().cpu - counted)
  if time > unavoidable * allowed_multiple { fail TooSlow { case, time, unavoidable } }
}

// Wraps a long product in the same layer, again and again, for a megabyte.
fn check_layers(left: Str, right: Str) {
  layers = 1_000_000 / (left.size + right.size)
  check_time("{left} … {right}", left.repeat(layers) + widest.repeat(5_000) + right.repeat(layers))
}

// A layer multiplies the count or adds to it, from either side, inside a group or outside one.
fn main() {
  for left in ["", "a,", `{a,b}`, widest] {
    for right in ["", ",a", `{4..4}`, widest] {
      if left != "" or right != "" { check_layers(left, right) }
      if left == "a," or right == ",a" { check_layers(`{` + left, right + `}`) }
    }
  }
}
