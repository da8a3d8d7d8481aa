// Checks that counting stays quick when the count itself is huge. The limit isn't in seconds, so
// that it means the same on any machine. It's a multiple of the work that can't be avoided, which
// is reading the expression, and multiplying numbers that are as long as the answer.

import braces
import unix { Process }

data TooSlow { case: Text, micros: Int, unavoidable_micros: Int }

// Counting takes up to 5 times as long. Work that grew with the square would take 20 to 80 times.
const allowed_multiple = 15
const widest = `{1..999999999999999999}`

fn cpu_micros() -> Int {
  :ok(user, system, _) = Process.resource_usage() else panic("a process can see its own time")
  user + system
}

fn check(case: Str, expression: Str) {
  start = cpu_micros()
  total = braces.count(expression)
  counted = cpu_micros()
  if braces.expand(expression).next() is none or total.mul(total).is_zero() {
    panic("every case has names")
  }

  (micros, unavoidable_micros) = (counted - start, cpu_micros() - counted)
  if micros > allowed_multiple * unavoidable_micros {
    fail TooSlow { case, micros, unavoidable_micros }
  }
}

// Wraps a long product in the same layer, again and again, for a megabyte.
fn check_layers(left: Str, right: Str) {
  layers = 1_000_000 / (left.size + right.size)
  check("{left} … {right}", left.repeat(layers) + widest.repeat(5_000) + right.repeat(layers))
}

// A layer multiplies the count or adds to it, from either side, inside a group or outside one.
fn main() {
  for left in ["", "a,", `{a,b}`, widest] {
    for right in ["", ",a", `{4..4}`, widest] {
      if left != "" or right != "" { check_layers(left, right) }
      if left == "a," or right == ",a" { check_layers(`{` + left, right + `}`) }
    }
  }
}
