// Draws ragged grants for several organizations, which all fetch for the first time at once.
// Another has to get its warnings throughout. It needs all four cores for most of a minute, and
// README.md says how to run it.
import io
import random
import tasks
import time
import /test/harness { Callers, side, sighting }

fn main() {
  harness.save_survey(recent_days: 30, ledge: 50)
  today = "{time.date(Clock.now())}"
  for seed in 1..=3 {
    var rng = random.new(u64(seed))
    server = harness.start()
    herders = Callers.enroll("herders")
    for _ in 0..100 {
      herders.report(List.filled_by(500, _ => sighting(rng.below(side), rng.below(side), today)))
    }

    others = List.filled_by(2 * seed, n => {
      callers = Callers.enroll("planners-{n}")
      callers.grant_ragged(edit rng)
      (callers, callers.grant_square(0, 0, side, 1 + rng.below(20), warnings: true))
    })

    herders.keep_warned(herders.grant_square(0, 0, side, 20, warnings: true), () => {
      _ = tasks.map(
        others,
        ((callers, number)) => callers.fetch_in_the_end(number, "19.99,19.99,20,20"),
      )
    })

    harness.stop(server)
    io.remove_tree("data")
  }
}
