// Fetches ten grants at once, which take too long to judge, and checks that trying again after each
// 503 is enough. It needs all four cores for about a minute. README.md says how to run it.
import tasks
import /test/harness { on_new_server, side, sighting, today, Survey }

fn main() {
  on_new_server(Survey { recent_days: 30 }, server => {
    callers = server.enroll()
    for grid in reverse 1..=200 { _ = callers.grant_square(0, 0, side, grid) }
    callers.report(100_000, n => sighting(n / 2 % 100 * 20 + [1, 8][n % 2], n / 200 * 4, today()))

    // The last six grants are fine enough to delay every record, and so are renewals of the last.
    for _ in 0..4 { _ = callers.grant_square(0, 0, side, 1) }
    fetched = tasks.map_index(10, n => callers.fetch_in_the_end(195 + n))
    if not fetched.all(((page, _)) => page.has_nothing()) { panic("some aren't delayed") }

    timeouts = fetched.sum(((_, count)) => count)
    if timeouts == 0 {
      panic("no fetch ran out of time, so this machine needs more of them")
    }

    Console.print("The fetches got {timeouts} replies of 503.")
  })
}
