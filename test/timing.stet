// An organization times its fetches of two grants that show nothing, to learn which has a den.
import ./harness { Callers, sighting }

// The fastest of a few tries, since a busy machine only ever adds time.
fn fetch_time(callers: Callers, number: Int) -> Duration {
  var fastest = 1h
  for _ in 0..10 {
    start = Clock.monotonic()
    if not callers.fetch(number).sightings.is_empty() { panic("grant {number} shows something") }
    fastest = min(fastest, Clock.monotonic() - start)
  }

  fastest
}

fn main() {
  harness.save_survey()
  server = harness.start()
  callers = Callers.enroll()
  callers.report([sighting(1_001, 1_001)])
  callers.scatter_grants(197)
  (on_den, beside_den) =
    (callers.grant_square(1_001, 1_001, 1, 1), callers.grant_square(1_002, 1_001, 1, 1))
  coarse = callers.grant_square(0, 0, harness.side, 20)
  if callers.fetch(coarse).sightings.size != 1 { panic("the den isn't shown") }

  (on, beside) = (fetch_time(callers, on_den), fetch_time(callers, beside_den))
  if max(on, beside) - min(on, beside) > min(on, beside) / 10 {
    panic("a grant on the den took {on}, and one beside it took {beside}")
  }

  harness.stop(server)
}
