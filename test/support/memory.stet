// Measures a script's own memory.
import unix { Process }

// The most that it has held so far, in megabytes.
pub fn peak() -> Int {
  :ok(_, _, bytes) = Process.resource_usage() else panic("the peak can't be measured")
  bytes / 1_000_000
}
