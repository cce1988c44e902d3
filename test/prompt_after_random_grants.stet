// Checks that a first fetch gets past a full store of held-back records, wherever they are and
// whatever was granted before. Some are delayed, some withheld, and some off habitat.
import random
import ./harness { in_time, on_new_server, side, sighting, today, Callers }

// The start and the end of a region along one axis. It's anything from one cell to the whole side.
fn draw_span(edit rng: random.Rng) -> (Int, Int) {
  length = 1 + rng.below(1 + rng.below(side))
  start = rng.below(side - length + 1)
  (start, start + length)
}

fn check(callers: Callers, seed: Int) {
  var rng = random.new(u64(seed))
  for _ in 0..199 {
    (west, east) = draw_span(edit rng)
    (south, north) = draw_span(edit rng)
    _ = callers.grant(west, south, east, north, 1 + rng.below(100))
  }

  callers.report(100_000, _ => sighting(rng.below(side), rng.below(side), today()))
  number = callers.grant_square(3, 3, side - 6, 1)
  page = in_time(10s, "seed {seed}", () => callers.ask(:fetch, number))
  if not page.has_nothing() { panic("seed {seed} shows some") }
}

fn main() {
  for seed in 1..=2 { on_new_server(server => check(server.enroll(), seed)) }
}
