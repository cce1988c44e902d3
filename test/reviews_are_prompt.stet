// Checks that each page of a preview or a review comes within the 10 s that the steward waits,
// after grants that leave a ragged zone.
import random
import ./harness { on_new_server, side, sighting, yesterday, Callers, Review, Survey }

// The sightings from column 1,900 up to `delayed_to` are delayed.
fn check_pages<E>(delayed_to: Int, ask: fn(Str) -> Review fails E) {
  first = ask("")
  second = ask(first.next else panic("there's only one page"))
  entries = first.sightings + second.sightings
  squares = List
    .filled_by(200, n => (n % 100 * 20, n / 100 * 20))
    .filter(((x, _)) => not (1_900 <= x < delayed_to))
    .map(((x, y)) => harness.cells(x, y, x + 20, y + 20))

  granted = entries.filter(it => it.outcome == "as_granted").filter_map(it => it.area)
  if entries.size != 200 or Set.of(granted) != Set.of(squares) { panic("the wrong ones are shown") }
  if entries.count(it => it.outcome == "delayed") != 200 - squares.size { panic("too few wait") }
}

fn check_coarse_grids(callers: Callers, last_grid: Int) {
  callers.report(200, n => sighting(n % 100 * 20 + 1, n / 100 * 20 + 1, yesterday()))
  callers.grant_strips()
  for grid in 1_900..=last_grid { _ = callers.grant_square(0, 0, side, grid) }
  check_pages(last_grid, from => callers.preview(20, from))
  number = callers.grant_square(0, 0, side, 20, warnings: true)
  check_pages(last_grid, from => callers.review(number, from))
}

fn check_drawn_grants(callers: Callers, seed: Int) {
  var rng = random.new(u64(seed))
  callers.report(100, _ => sighting(rng.below(side), rng.below(side), yesterday()))
  callers.grant_ragged(edit rng)
  if callers.preview(1 + rng.below(20)).sightings.size != 100 { panic("the page isn't full") }
}

fn main() {
  plain = Survey { recent_days: 30 }
  for last_grid in [1_919, 1_998] {
    on_new_server(plain, server => check_coarse_grids(server.enroll(), last_grid))
  }

  for seed in 1..=4 {
    on_new_server(
      Survey { ..plain, ledge: 50 },
      server => check_drawn_grants(server.enroll(), seed),
    )
  }
}
