// Checks that warnings are small enough to be of use, and come promptly on the largest map.
import ./harness { in_time, on_new_server, side, sighting, today, Bounds, Callers, Survey }

fn habitat_in(area: Bounds) -> Int {
  var columns = 0
  for x in area.west.units..area.east.units { columns += Int(x % 20 < 13) }
  columns * (area.north - area.south).units
}

// There's a sighting in each habitat cell of a small map.
fn check_sizes(callers: Callers) {
  callers.report(26_000, n => sighting(n % 130 / 13 * 20 + n % 13, n / 130, today()))
  number = callers.grant_square(0, 0, 200, 5, warnings: true)
  var counts = Map<Bounds, Int>(), from = ""
  loop {
    page = callers.ask(:warnings, number, from: from)
    for area in page.areas() { counts.increment(area) }
    from = page.next else break
  }

  if not callers.ask(:fetch, number).has_nothing() { panic("some aren't delayed") }
  if counts.values().sum() != 26_000 { panic("some aren't warned of") }
  for area, count in counts {
    if count < 100 or habitat_in(area) > 300 { panic("{area} is shared by {count}") }
  }
}

fn check_first_page(callers: Callers, number: Int) {
  page = in_time(10s, "grant {number}", () => callers.ask(:warnings, number))
  if page.items.size != 200 { panic("the page isn't full") }
}

fn check_scattered_grants(callers: Callers) {
  callers.scatter_grants(199)
  number = callers.grant_square(0, 0, side, 1, warnings: true)
  callers.report(50_000, n => sighting(n % 100 * 20 + 1, n / 100 * 4, today()))
  check_first_page(callers, number)
}

// The store is full of old sightings, under the grants that take longest to judge by.
fn check_long_history(callers: Callers) {
  for grid in reverse 2..=200 { _ = callers.grant_square(0, 0, side, grid) }
  number = callers.grant_square(0, 0, side, 1, warnings: true)
  callers.report(99_500, n => sighting(n % 100 * 20 + 1, n / 100 * 2))
  callers.report(500, n => sighting(n % 100 * 20 + 1, n * 4, today()))
  check_first_page(callers, number)
}

fn main() {
  on_new_server(Survey { size: 200 }, server => check_sizes(server.enroll()))
  on_new_server(server => check_scattered_grants(server.enroll()))
  on_new_server(server => check_long_history(server.enroll()))
}
