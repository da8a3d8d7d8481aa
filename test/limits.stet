// Holds a script's calls to the promised 10 seconds each, and all of them to 1 GB. A slow or busy
// machine gets longer.

import braces
import unix { Process }

data Failed { case: Text }

fn usage() -> (Duration, Int) {
  :ok(user, system, bytes) = Process.resource_usage() else panic("a process can see its own usage")
  (Duration.from_ms((user + system) / 1000), bytes)
}

// Folding this grid takes a fifth of a second on the kind of machine that 10 seconds is meant for.
fn time_limit_here() -> Duration {
  (start, _) = usage()
  _ = braces.fold(braces.expand(`dc{0..9}-rack{000..099}-node{000..249}.example.com`).list())
  (usage().0 - start) * 50
}

pub fn check(case: Str, holds: fn() -> Bool fails braces.CombineError | braces.SyntaxError) {
  (start, _) = usage()
  if not holds() { fail Failed { case } }
  (end, bytes) = usage()
  if (end - start > 10s and end - start > time_limit_here()) or bytes > 1_000_000_000 {
    fail Failed { case: "{case}: {end - start}, {bytes} bytes" }
  }
}
