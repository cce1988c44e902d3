// Hides how long some work took. A fetch may wait for a sighting to be judged, which takes longer
// if it's inside the region, so a prompt reply would tell a recipient which side it's on.
import clock { Timer }
import error

// This is far longer than an ordinary fetch needs. The eighth step then ends at 28.8 s, just within
// a request's time limit.
const first_step = 225ms

// Does the work, and then waits until the end of the step that it finished in.
pub fn in_steps<T: Owned, E>(work: fn() -> T fails E) -> T fails E | error.Error {
  // `tasks.sleep` isn't exact enough, and lets a fraction of a millisecond of the work show.
  claim if succeeds { last Timer.sleep returned :woke } except [work]

  start = Clock.monotonic()
  done = work()
  taken = Clock.monotonic() - start
  if Timer.sleep(step_for(taken) - taken) is not :woke {
    fail error.unavailable("a reply's wait was cut short")
  }

  done
}

// Each step ends twice as late as the one before, so that even slow work has few to choose from.
fn step_for(taken: Duration) -> Duration {
  var step = first_step
  while step < taken { step = step * 2 }
  step
}
