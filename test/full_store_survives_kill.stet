// Runs the built server on the largest map, with the most sightings and lenses that it allows, and
// checks that a full page is the same after a kill.
import ./harness { on_new_server, side, sighting }

fn main() {
  on_new_server(server => {
    callers = server.enroll()
    callers.report(100_000, n => sighting(n / 500 * 10, n % 500 * 4))
    callers.scatter_grants(199)
    number = callers.grant_square(0, 0, side, 1)
    first = callers.ask(:fetch, number)
    if first.items.size != 200 { panic("the page isn't full") }

    server.kill_and_restart()
    if callers.ask(:fetch, number) != first { panic("the blur changed") }
  })
}
