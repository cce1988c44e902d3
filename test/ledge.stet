// Checks that a first fetch holds up nobody else, under regions that leave a ledge of 50 cells
// outside. The usual minimum then cuts the map into thousands of blocks, and the larger one
// doesn't.
import time
import ./harness { Callers, side, sighting }

fn main() {
  harness.save_survey(recent_days: 30, ledge: 50)
  server = harness.start()
  (planners, herders) = (Callers.enroll(), Callers.enroll("herders"))
  yesterday = "{time.date(Clock.now() - 24h)}"
  reports = List.filled_by(50_000, n => sighting(n % 100 * 20 + 1, n / 100 * 4 + 1, yesterday))
  for batch in reports.chunks(500) { planners.report(batch) }

  _ = planners.grant_square(0, 0, side, side)
  planners.grant_strips()
  for grid in 20..=109 { _ = planners.grant(0, 0, side - 1, side, grid) }
  number = planners.grant_square(0, 0, side, 10, warnings: true)
  herders.keep_warned(herders.grant_square(0, 0, side, 20, warnings: true), () => {
    page = planners.fetch(number)
    if not page.sightings.is_empty() or page.next is not none { panic("some aren't delayed") }
  })

  harness.stop(server)
}
