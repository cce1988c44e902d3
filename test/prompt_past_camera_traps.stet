// Checks that a fetch gets past a full store of records that it holds back, whatever the cause, if
// they come from a few places.
import ./harness { in_time, on_new_server, side, sighting, today }

fn main() {
  on_new_server(server => {
    callers = server.enroll()
    callers.scatter_grants(198)
    too_small = callers.grant_square(1_000, 1_000, 4, 1)
    fine = callers.grant_square(0, 0, side, 1)

    // The first grant withholds its one trap. The second delays them all, but for one that's off
    // habitat, and shows only the older sighting.
    traps = [1_001, 1_015, 1_021, 1_041, 1_061]
    callers.report(1, _ => sighting(1_001, 1_001))
    callers.report(99_500, n => sighting(traps[n % traps.size], 1_001, today()))

    for (number, shown) in [(too_small, 0), (fine, 1)] {
      page = in_time(3s, "grant {number}", () => callers.ask(:fetch, number))
      if page.items.size != shown { panic("grant {number} has the wrong page") }
    }
  })
}
