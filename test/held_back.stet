// Checks that a fetch gets past the records that it holds back, however many one place has.
import time
import ./harness { Callers, sighting }

fn main() {
  harness.save_survey()
  server = harness.start()
  callers = Callers.enroll()
  callers.scatter_grants(199)
  number = callers.grant_square(0, 0, harness.side, 1)

  // Ten camera traps have been busy today, and the grant shows only an older sighting.
  today = "{time.date(Clock.now())}"
  callers.report([sighting(1_001, 1_001)])
  for _ in 0..50 {
    callers.report(List.filled_by(500, n => sighting(1_001 + n % 10 * 20, 1_001, today)))
  }

  if callers.fetch(number).sightings.size != 1 { panic("the page isn't the older sighting") }
  harness.stop(server)
}
