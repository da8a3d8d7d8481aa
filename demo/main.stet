// A program that uses the package. It sums up a health check for an operator, answers some
// questions about the fleet, and then looks at some expressions that the operator typed.

import braces

fn print_health(fleet: Str, down: [Str]) {
  folded = braces.fold(down)
  Console.print("up:   {braces.difference(fleet, folded)}")
  Console.print("down: {folded}")
}

fn print_maintenance(monday: Str, friday: Str) {
  Console.print("in either window: {braces.union(monday, friday)}")
  Console.print("in both windows:  {braces.intersection(monday, friday)}")
}

// The addresses are never listed, so there can be any number of them.
fn print_access(granted: Str, blocked: Str, address: Str) {
  allowed = braces.difference(granted, blocked) catch error {
    match error {
      :malformed(input, mistake) => Console.print("mend the {input.name} rule: {mistake}")
      :too_complex => Console.print("these rules are too complex")
    }

    return
  }

  Console.print("allowed: {allowed}")
  Console.print("{address} is {if braces.has(allowed, address) { "allowed" } else { "blocked" }}")
}

// This is safe on any input, since it builds three names at most.
fn preview(expression: Str) {
  var names = braces.expand(expression) catch error {
    Console.print("{expression} is malformed: {error}")
    return
  }

  Console.print("{expression} has {braces.count(expression)} names, starting with:")
  for _ in 0..3 {
    name = names.next() else break
    Console.print("  {name}")
  }
}

fn main() {
  print_health(`rack{1..4}-node{01..16},login{1,2}`, ["rack4-node16", "login2", "rack4-node15"])
  print_maintenance(`rack{1..2}-node{01..16}`, `rack{2..4}-node{01..16}`)
  print_access(`10.{0..255}.0.1:{1..65535}`, `10.7.0.1:22`, "10.7.0.1:22")
  print_access(`10.{0..255}.0.1:{1..65535}`, `10.7.0.1:{22`, "10.7.0.1:22")
  preview(`10.{0..255}.{0..255}.{1..254}:{1..65535}`)
  preview(`web{1..3`)
}
