// What this process has used so far.

import unix { Process }

pub data Usage { cpu: Duration, peak_bytes: Int }

pub fn so_far() -> Usage {
  :ok(user, system, bytes) = Process.resource_usage() else panic("a process can see its own usage")
  Usage { cpu: (user + system) * 1us, peak_bytes: bytes }
}
