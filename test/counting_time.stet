// Checks that counting stays quick when the count itself is huge. The limit isn't in seconds, so
// that it means the same on any machine. It's a multiple of the work that can't be avoided, which
// is reading the expression, and multiplying numbers that are as long as the answer.

import braces
import unix { Process }

data TooSlow { case: Text, micros: Int, unavoidable_micros: Int }

const allowed_multiple = 5
const widest = `{1..999999999999999999}`

fn cpu_micros() -> Int {
  :ok(user, system, _) = Process.resource_usage() else panic("a process can see its own time")
  user + system
}

fn check(case: Str, expression: Str) {
  start = cpu_micros()
  total = braces.count(expression)
  counted = cpu_micros()
  if braces.expand(expression).next() is none or total.mul(total).is_zero() {
    panic("every case has names")
  }

  (micros, unavoidable_micros) = (counted - start, cpu_micros() - counted)
  if micros > allowed_multiple * unavoidable_micros {
    fail TooSlow { case, micros, unavoidable_micros }
  }
}

fn main() {
  check(
    "a long product, deep inside",
    `{a,`.repeat(200_000) + widest.repeat(10_000) + `}`.repeat(200_000),
  )
}
