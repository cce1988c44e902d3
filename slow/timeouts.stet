// Fetches three grants at once, which take too long to judge, and checks that trying again after
// each 503 is enough. It needs all four cores for most of a minute. README.md says how to run it.
import tasks
import time
import /test/harness { Callers, side, sighting }

fn main() {
  harness.save_survey(recent_days: 30)
  server = harness.start()
  callers = Callers.enroll()
  for grid in reverse 1..=200 { _ = callers.grant_square(0, 0, side, grid) }
  today = "{time.date(Clock.now())}"
  reports =
    List.filled_by(100_000, n => sighting(n / 2 % 100 * 20 + [1, 8][n % 2], n / 200 * 4, today))
  for batch in reports.chunks(500) { callers.report(batch) }

  for page in tasks.map([198, 199, 200], number => callers.fetch_in_the_end(number)) {
    if not page.sightings.is_empty() or page.next is not none { panic("some aren't delayed") }
  }

  harness.stop(server)
}
