// Holds a script's calls to the promised 10 seconds each, and all of them to 1 GB. A slow or busy
// machine gets longer.

import braces
import ./usage

data Failed { case: Text }

// Folding this grid takes a fifth of a second on the kind of machine that 10 seconds is meant for.
fn time_limit_here() -> Duration {
  start = usage.so_far().cpu
  _ = braces.fold(braces.expand(`dc{0..9}-rack{000..099}-node{000..249}.example.com`).list())
  (usage.so_far().cpu - start) * 50
}

pub fn check(case: Str, holds: fn() -> Bool fails braces.CombineError | braces.SyntaxError) {
  start = usage.so_far().cpu
  if not holds() { fail Failed { case } }
  used = usage.so_far()
  time = used.cpu - start
  if (time > 10s and time > time_limit_here()) or used.peak_bytes > 1_000_000_000 {
    fail Failed { case: "{case}: {time}, {used.peak_bytes} bytes" }
  }
}
