// Checks that each page of a preview or a review comes within the 10 s that the steward waits,
// after grants that leave a ragged zone.
import io
import random
import time
import ./harness { Callers, Review, side, sighting }

fn on_new_server<E>(check: fn(Callers) fails E) {
  server = harness.start()
  check(Callers.enroll())
  harness.stop(server)
  io.remove_tree("data")
}

// The sightings from column 1,900 up to `delayed_to` are delayed.
fn check_pages<E>(delayed_to: Int, ask: fn(Str) -> Review fails E) {
  first = ask("")
  second = ask(first.next else panic("there's only one page"))
  entries = first.sightings + second.sightings
  squares = List
    .filled_by(200, n => (n % 100 * 20, n / 100 * 20))
    .filter(((x, _)) => not (1_900 <= x < delayed_to))
    .map(((x, y)) => harness.cells(x, y, x + 20, y + 20))

  granted = entries.filter(it => it.outcome == "as_granted").filter_map(it => it.area)
  if entries.size != 200 or Set.of(granted) != Set.of(squares) { panic("the wrong ones are shown") }
  if entries.count(it => it.outcome == "delayed") != 200 - squares.size { panic("too few wait") }
}

fn check_coarse_grids(callers: Callers, date: Str, last_grid: Int) {
  callers.report(List.filled_by(200, n => sighting(n % 100 * 20 + 1, n / 100 * 20 + 1, date)))
  callers.grant_strips()
  for grid in 1_900..=last_grid { _ = callers.grant_square(0, 0, side, grid) }
  check_pages(last_grid, from => callers.preview(20, from))
  number = callers.grant_square(0, 0, side, 20, warnings: true)
  check_pages(last_grid, from => callers.review(number, from))
}

fn check_drawn_grants(callers: Callers, date: Str, seed: Int) {
  var rng = random.new(u64(seed))
  callers.report(List.filled_by(100, _ => sighting(rng.below(side), rng.below(side), date)))
  callers.grant_ragged(edit rng)
  if callers.preview(1 + rng.below(20)).sightings.size != 100 { panic("the page isn't full") }
}

fn main() {
  yesterday = "{time.date(Clock.now() - 24h)}"
  harness.save_survey(recent_days: 30)
  for last_grid in [1_919, 1_998] {
    on_new_server(callers => check_coarse_grids(callers, yesterday, last_grid))
  }

  harness.save_survey(recent_days: 30, ledge: 50)
  for seed in 1..=4 {
    on_new_server(callers => check_drawn_grants(callers, yesterday, seed))
  }
}
