// Fetches three grants at once, which take too long to judge, and checks that trying again after
// each 503 is enough. It needs all four cores for most of a minute. README.md says how to run it.
import tasks
import /test/harness { on_new_server, side, sighting, today, Survey }

fn main() {
  on_new_server(Survey { recent_days: 30 }, server => {
    callers = server.enroll()
    for grid in reverse 1..=200 { _ = callers.grant_square(0, 0, side, grid) }
    callers.report(100_000, n => sighting(n / 2 % 100 * 20 + [1, 8][n % 2], n / 200 * 4, today()))

    for page in tasks.map([198, 199, 200], number => callers.fetch_in_the_end(number)) {
      if not page.has_nothing() { panic("some aren't delayed") }
    }
  })
}
