// Checks that a fetch gets past a full store of records that it holds back, whatever the cause, if
// they come from a few places.
import time
import ./harness { Callers, sighting }

fn main() {
  harness.save_survey()
  server = harness.start()
  callers = Callers.enroll()
  callers.scatter_grants(198)
  too_small = callers.grant_square(1_000, 1_000, 4, 1)
  fine = callers.grant_square(0, 0, harness.side, 1)

  // The first grant withholds its one trap. The second delays them all, but for one that's off
  // habitat, and shows only the older sighting.
  traps = [1_001, 1_015, 1_021, 1_041, 1_061]
  today = "{time.date(Clock.now())}"
  callers.report([sighting(1_001, 1_001)])
  for _ in 0..199 {
    callers.report(List.filled_by(500, n => sighting(traps[n % traps.size], 1_001, today)))
  }

  for (number, shown) in [(too_small, 0), (fine, 1)] {
    start = Clock.monotonic()
    if callers.fetch(number).sightings.size != shown { panic("grant {number} has the wrong page") }
    taken = Clock.monotonic() - start
    if taken > 3s { panic("grant {number} took {taken}") }
  }

  harness.stop(server)
}
