// What the scripts in test/ and slow/ check with. A failed check panics, which ends the script.

import primepowers { Problem }

pub fn check(what: Str, holds: Bool) {
  if not holds { panic("wrong: {what}") }
}

// A run that's too short for the clock to measure well is rounded up.
pub fn time_of(work: fn() fails Problem) -> Duration fails Problem {
  start = Clock.monotonic()
  work()
  max(Clock.monotonic() - start, 50us)
}

// Work out `allowed` from the time of some other work, so that it suits any machine. A busy machine
// can hold up any one run, so the work gets three tries.
pub fn check_time(what: Str, allowed: Duration, work: fn() fails Problem) fails Problem {
  for _ in 0..3 {
    taken = time_of(work)
    Console.print("{what}: took {taken.ms()} ms, of {allowed.ms()} ms allowed")
    if taken <= allowed { return }
  }

  panic("{what} took more than {allowed}")
}
