// Checks that a first fetch gets past a full store of held-back records, wherever they are and
// whatever was granted before. Some are delayed, some withheld, and some off habitat.
import io
import random
import time
import ./harness { Callers, side, sighting }

// The start and the end of a region along one axis. It's anything from one cell to the whole side.
fn draw_span(edit rng: random.Rng) -> (Int, Int) {
  length = 1 + rng.below(1 + rng.below(side))
  start = rng.below(side - length + 1)
  (start, start + length)
}

fn main() {
  harness.save_survey()
  today = "{time.date(Clock.now())}"
  for seed in 1..=2 {
    var rng = random.new(u64(seed))
    server = harness.start()
    callers = Callers.enroll()
    for _ in 0..199 {
      (west, east) = draw_span(edit rng)
      (south, north) = draw_span(edit rng)
      _ = callers.grant(west, south, east, north, 1 + rng.below(100))
    }

    for _ in 0..200 {
      callers.report(List.filled_by(500, _ => sighting(rng.below(side), rng.below(side), today)))
    }

    number = callers.grant_square(3, 3, side - 6, 1)
    start = Clock.monotonic()
    page = callers.fetch(number)
    taken = Clock.monotonic() - start
    if not page.sightings.is_empty() or page.next is not none { panic("seed {seed} shows some") }
    if taken > 10s { panic("seed {seed} took {taken}") }
    harness.stop(server)
    io.remove_tree("data")
  }
}
