// How the programs in this folder check their answers and their times.

pub data Wrong { work: Text }
pub data TooSlow { work: Text, seconds: F64, limit: F64 }

// Returns enough of a formula's text to tell which it is.
pub fn start_of(text: Str) -> Str { text.first_bytes(60) }

// Returns the best time of so many tries. The work has to use its answer, or it may be left out.
pub fn seconds_for<E>(tries: Size, work: fn() fails E) -> F64 fails E {
  var best = F64.infinity()
  for _ in 0..tries {
    started = Clock.monotonic()
    work()
    best = min(best, (Clock.monotonic() - started).float_seconds())
  }

  best
}

// Fails unless one of the tries takes at most `limit` seconds. More of them allow for a busy
// machine.
pub fn check_time<E>(title: Str, limit: F64, tries: Size, work: fn() fails E) fails E | TooSlow {
  var seconds = F64.infinity()
  for _ in 0..tries {
    seconds = seconds_for(1, work)
    if seconds <= limit { return }
  }

  fail TooSlow { work: start_of(title), seconds, limit }
}
