import sim
import tasks

// Each try takes the next of some times, or else the last.
fn best_of(times: [Duration], patience: Patience) -> Duration {
  var tries = 0
  check_time("the work", 1s, patience, () => {
    _ = tasks.sleep(times[min(tries, times.size - 1)])
    tries += 1
  })
}

test "a check takes the best of its first tries, and goes on only while it's over its limit" {
  patience = Patience { least_tries: 2 }
  expect best_of([900ms, 500ms, 100ms], patience) == 500ms
  expect best_of([3s, 2s, 1s, 900ms, 100ms], patience) == 900ms
}

test "a check fails once it has run out of tries or of time" {
  sim.allow_panics(1)
  patience =
    each(Patience { least_tries: 1, most_tries: 3 }, Patience { least_tries: 1, most_time: 5s })
  expect best_of([2s, 2s, 100ms], patience) == 100ms
  expect tasks.isolated(() => best_of([2s, 2s, 2s, 100ms], patience)) fails tasks.StopReport { .. }
}
