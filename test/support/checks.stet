// How a script checks its answers and its speed.

pub data Mismatch { what: Text }

pub fn confirm(is_right: Bool, what: Str) {
  if not is_right { fail Mismatch { what } }
}

// Runs a job, prints how long it took, and fails if that reached the limit.
pub fn timed<Answer: Owned, E>(what: Str, limit: Duration, job: fn() -> Answer fails E) -> Answer
    fails Mismatch | E {
  start = Clock.monotonic()
  answer = job()
  time = Clock.monotonic() - start
  Console.print("  {what}: {time.ms()} ms")
  confirm(time < limit, "the time for {what}")
  answer
}
