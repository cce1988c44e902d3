// Checks that a first fetch holds up nobody else, under regions that leave a ledge of 50 cells
// outside. The usual minimum then cuts the map into thousands of blocks, and the larger one
// doesn't.
import ./harness { on_new_server, side, sighting, yesterday, Survey }

fn main() {
  on_new_server(Survey { recent_days: 30, ledge: 50 }, server => {
    (planners, herders) = (server.enroll(), server.enroll("herders"))
    planners.report(50_000, n => sighting(n % 100 * 20 + 1, n / 100 * 4 + 1, yesterday()))
    _ = planners.grant_square(0, 0, side, side)
    planners.grant_strips()
    for grid in 20..=109 { _ = planners.grant(0, 0, side - 1, side, grid) }

    number = planners.grant_square(0, 0, side, 10, warnings: true)
    herders.keep_warned(herders.grant_square(0, 0, side, 20, warnings: true), () => {
      if not planners.ask(:fetch, number).has_nothing() { panic("some aren't delayed") }
    })
  })
}
