// Checks that warnings are small enough to be of use, and come promptly on the largest map.
import io
import time
import ./harness { Bounds, Callers, Report, side, sighting }

fn on_new_server<E>(size: Int, check: fn(Callers) fails E) {
  harness.save_survey(size)
  server = harness.start()
  check(Callers.enroll())
  harness.stop(server)
  io.remove_tree("data")
}

fn report(callers: Callers, count: Int, nth: fn(Int) -> Report) {
  for batch in List.filled_by(count, nth).chunks(500) { callers.report(batch) }
}

fn habitat_in(area: Bounds) -> Int {
  var columns = 0
  for x in area.west.units..area.east.units { columns += Int(x % 20 < 13) }
  columns * (area.north - area.south).units
}

// There's a sighting in each habitat cell of a small map.
fn check_sizes(callers: Callers, today: Str) {
  report(callers, 26_000, n => sighting(n % 130 / 13 * 20 + n % 13, n / 130, today))
  number = callers.grant_square(0, 0, 200, 5, warnings: true)
  var counts = Map<Bounds, Int>(), from = ""
  loop {
    page = callers.warnings(number, from)
    for warning in page.warnings { counts.increment(warning.area) }
    from = page.next else break
  }

  if not callers.fetch(number).sightings.is_empty() { panic("some aren't delayed") }
  if counts.values().sum() != 26_000 { panic("some aren't warned of") }
  for area, count in counts {
    if count < 100 or habitat_in(area) > 300 { panic("{area} is shared by {count}") }
  }
}

fn check_first_page(callers: Callers, number: Int) {
  start = Clock.monotonic()
  if callers.warnings(number).warnings.size != 200 { panic("the page isn't full") }
  taken = Clock.monotonic() - start
  if taken > 10s { panic("grant {number} took {taken}") }
}

fn check_scattered_grants(callers: Callers, today: Str) {
  callers.scatter_grants(199)
  number = callers.grant_square(0, 0, side, 1, warnings: true)
  report(callers, 50_000, n => sighting(n % 100 * 20 + 1, n / 100 * 4, today))
  check_first_page(callers, number)
}

// The store is full of old sightings, under the grants that take longest to judge by.
fn check_long_history(callers: Callers, today: Str) {
  for grid in reverse 2..=200 { _ = callers.grant_square(0, 0, side, grid) }
  number = callers.grant_square(0, 0, side, 1, warnings: true)
  report(callers, 99_500, n => sighting(n % 100 * 20 + 1, n / 100 * 2))
  report(callers, 500, n => sighting(n % 100 * 20 + 1, n * 4, today))
  check_first_page(callers, number)
}

fn main() {
  today = "{time.date(Clock.now())}"
  on_new_server(200, callers => check_sizes(callers, today))
  on_new_server(side, callers => check_scattered_grants(callers, today))
  on_new_server(side, callers => check_long_history(callers, today))
}
