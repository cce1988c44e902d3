// Checks that a box in a far corner of the largest map is answered promptly, though the whole list
// has to be judged and passed over, and that many herders can ask at once.
import tasks
import ./harness { in_time, on_new_server, side, sighting, today, Bounds, Callers, Route, Survey }

// The map's south-west corner, in cells from 0 degrees.
const west = 7_000
const south = 3_900

const box = "89.8,58.8,90,59"
const corner = Bounds { west: 89.8, south: 58.8, east: 90, north: 59 }

fn check_page(callers: Callers, number: Int, route: Route, expected: Int) {
  page = in_time(10s, "{route}", () => callers.ask(route, number, box))
  if page.areas() != List.filled(expected, corner) or page.next is not none {
    panic("{route} gave {page.areas()}")
  }
}

// The grid has 100 by 100 squares, so ten sightings in each of them fill the store.
fn check(route: Route, date: Str, per_square: Int) {
  on_new_server(Survey { west: 70, south: 39, recent_days: 30 }, server => {
    callers = server.enroll()
    number = callers.grant_square(west, south, side, 20, warnings: route is :warnings)
    callers.report(per_square * 10_000, n => {
      sighting(west + n % 100 * 20 + 1, south + n / 100 * (20 / per_square), date)
    })

    check_page(callers, number, route, per_square)
    _ = tasks.map_index(64, _ => check_page(callers, number, route, per_square))
  })
}

fn main() {
  check(:fetch, "2026-06-01", per_square: 5)
  check(:fetch, "2026-06-01", per_square: 10)
  check(:warnings, today(), per_square: 10)
}
