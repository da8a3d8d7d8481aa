// Holds a script's calls to the promised 10 seconds each, and all of them to 1 GB. A machine
// that's over twice as slow as usual gets longer.

import braces
import ./usage

data Failed { case: Text }

const promised_time = 10s
const promised_bytes = 1_000_000_000

// How long the grid below takes to fold, on the kind of machine that the promise is meant for.
const usual_fold_time = 200ms

// This only passes the promised time once the fold takes twice as long as usual.
fn time_limit_here() -> Duration {
  start = usage.so_far().cpu
  _ = braces.fold(braces.expand(`dc{0..9}-rack{000..099}-node{000..249}.example.com`).list())
  (usage.so_far().cpu - start) * (promised_time / (usual_fold_time * 2))
}

pub fn check(case: Str, holds: fn() -> Bool fails braces.CombineError | braces.SyntaxError) {
  start = usage.so_far().cpu
  if not holds() { fail Failed { case } }
  used = usage.so_far()
  time = used.cpu - start
  if (time > promised_time and time > time_limit_here()) or used.peak_bytes > promised_bytes {
    fail Failed { case: "{case}: {time}, {used.peak_bytes} bytes" }
  }
}
