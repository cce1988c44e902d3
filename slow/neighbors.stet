// Draws ragged grants for several organizations, which all fetch for the first time at once.
// Another has to get its warnings throughout. It takes about two minutes, and README.md says how to
// run it.
import error
import io
import random
import tasks
import time
import /test/harness { Callers, side, sighting }

// They share the cores, so one may run out of time. That has to be a 503.
fn fetch_all(callers: Callers, number: Int) {
  for _ in 0..4 {
    _ = callers.fetch(number, "19.99,19.99,20,20") catch error.Error { status: 503, .. } {
      continue
    }

    return
  }

  panic("a first fetch took two minutes")
}

fn main() {
  harness.save_survey(recent_days: 30, ledge: 50)
  today = "{time.date(Clock.now())}"
  for seed in 1..=3 {
    var rng = random.new(u64(seed))
    server = harness.start()
    herders = Callers.enroll("herders")
    for _ in 0..100 {
      herders.report(List.filled_by(500, _ => sighting(rng.below(side), rng.below(side), today)))
    }

    others = List.filled_by(2 * seed, n => {
      callers = Callers.enroll("planners-{n}")
      callers.grant_ragged(edit rng)
      (callers, callers.grant_square(0, 0, side, 1 + rng.below(20), warnings: true))
    })

    herders.keep_warned(herders.grant_square(0, 0, side, 20, warnings: true), () => {
      _ = tasks.map(others, ((callers, number)) => fetch_all(callers, number))
    })

    harness.stop(server)
    io.remove_tree("data")
  }
}
