// Draws ragged grants for several organizations, which all fetch for the first time at once.
// Another has to get its warnings throughout. It needs all four cores for most of a minute, and
// README.md says how to run it.
import random
import tasks
import /test/harness { on_new_server, side, sighting, today, Server, Survey }

fn check(server: Server, seed: Int) {
  var rng = random.new(u64(seed))
  herders = server.enroll("herders")
  herders.report(50_000, _ => sighting(rng.below(side), rng.below(side), today()))
  others = List.filled_by(2 * seed, n => {
    callers = server.enroll("planners-{n}")
    callers.grant_ragged(edit rng)
    (callers, callers.grant_square(0, 0, side, 1 + rng.below(20), warnings: true))
  })

  herders.keep_warned(herders.grant_square(0, 0, side, 20, warnings: true), () => {
    _ = tasks.map(
      others,
      ((callers, number)) => callers.fetch_in_the_end(number, "19.99,19.99,20,20"),
    )
  })
}

fn main() {
  for seed in 1..=3 {
    on_new_server(Survey { recent_days: 30, ledge: 50 }, server => check(server, seed))
  }
}
