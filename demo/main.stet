// A program that uses the package. It sums up a health check for an operator, and then looks at
// some expressions that the operator typed.

import braces

fn print_health(fleet: Str, down: [Str]) {
  up = braces.expand(fleet).filter(name => not down.has(name))
  Console.print("up:   {braces.fold(up)}")
  Console.print("down: {braces.fold(down)}")
}

// This is safe on any input, since it builds three names at most.
fn preview(expression: Str) {
  var names = braces.expand(expression) catch error {
    Console.print("{expression} is malformed: {error}")
    return
  }

  Console.print("{expression} has {braces.count(expression)} names, starting with:")
  for _ in 0..3 {
    name = names.next() else break
    Console.print("  {name}")
  }
}

fn main() {
  print_health(`rack{1..4}-node{01..16},login{1,2}`, ["rack4-node16", "login2", "rack4-node15"])
  preview(`10.{0..255}.{0..255}.{1..254}:{1..65535}`)
  preview(`web{1..3`)
}
