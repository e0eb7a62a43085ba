// What the timed checks share. Each takes the best of several tries. If that's over its limit, it
// keeps trying for a while, so that a busy machine isn't mistaken for slow code.

// How long a check goes on. It gives up at whichever of the last two it reaches first.
pub data Patience { least_tries: Int, most_tries: Int = Int.max_value(), most_time: Duration = 1h }

// Returns whether the limit was met. `try_once` is given its number, from 1, and says whether the
// limit has been met so far.
pub fn keep_trying<E>(patience: Patience, try_once: fn(Int) -> Bool fails E) -> Bool fails E {
  give_up = Clock.monotonic() + patience.most_time
  for tries in 1..=patience.most_tries {
    is_met = try_once(tries)
    if (is_met and tries >= patience.least_tries) or Clock.monotonic() > give_up { return is_met }
  }

  false
}

// Returns the best time, and panics unless that's under the limit.
pub fn check_time(what: Str, allowed: Duration, patience: Patience, work: fn()) -> Duration {
  var best = 1h
  is_met = keep_trying(patience, _ => {
    start = Clock.monotonic()
    work()
    best = min(best, Clock.monotonic() - start)
    best < allowed
  })

  if not is_met { panic("{what} took {best}, and is allowed {allowed}") }
  best
}
