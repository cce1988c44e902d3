// Checks that a box in a far corner of the largest map is answered promptly, though the whole list
// has to be judged and passed over, and that many herders can ask at once.
import io
import tasks
import time
import ./harness { Bounds, Callers, side, sighting }

// The map's south-west corner, in cells from 0 degrees.
const west = 7_000
const south = 3_900

const box = "89.8,58.8,90,59"
const corner = Bounds { west: 89.8, south: 58.8, east: 90, north: 59 }

type Route = fetch | warnings

fn check_page(callers: Callers, number: Int, route: Route, expected: Int) {
  start = Clock.monotonic()
  (areas, next) = match route {
    :fetch => {
      page = callers.fetch(number, box)
      (page.sightings.map(it => it.at("area").decode<Bounds>()), page.next)
    }
    :warnings => {
      page = callers.warnings_in(number, box)
      (page.warnings.map(it => it.area), page.next)
    }
  }

  taken = Clock.monotonic() - start
  if taken > 10s { panic("{route} took {taken}") }
  if areas != List.filled(expected, corner) or next is not none { panic("{route} gave {areas}") }
}

// The grid has 100 by 100 squares, so ten sightings in each of them fill the store.
fn check(route: Route, date: Str, per_square: Int) {
  server = harness.start()
  callers = Callers.enroll()
  number = callers.grant_square(west, south, side, 20, warnings: route is :warnings)
  reports = List.filled_by(per_square * 10_000, n => {
    sighting(west + n % 100 * 20 + 1, south + n / 100 * (20 / per_square), date)
  })

  for batch in reports.chunks(500) { callers.report(batch) }
  check_page(callers, number, route, per_square)
  _ = tasks.map_index(64, _ => check_page(callers, number, route, per_square))
  harness.stop(server)
  io.remove_tree("data")
}

fn main() {
  harness.save_survey(west: 70, south: 39, recent_days: 30)
  check(:fetch, "2026-06-01", per_square: 5)
  check(:fetch, "2026-06-01", per_square: 10)
  check(:warnings, "{time.date(Clock.now())}", per_square: 10)
}
