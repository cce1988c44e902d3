// An organization has two grants that send nothing, one on a den and one beside it. It times the
// server, to learn which is which.
import tasks
import ./harness { sighting, timed, today, Callers, Route }

pub type Stakeout { callers: Callers, on_den: Int, beside_den: Int, route: Route, box: Text? }

// The organization is shown the den coarsely. That grant is its first, or else comes after the
// scattered ones. The other two have one cell each, and so are withheld.
pub fn Stakeout.withheld(take callers: Callers, scattered: Int) -> Stakeout {
  callers.report(20, _ => sighting(1_001, 1_001, "2025-06-01"))
  early = if scattered == 0 { some(callers.grant_square(0, 0, harness.side, 20)) } else { none }
  callers.scatter_grants(scattered)
  (on_den, beside_den) =
    (callers.grant_square(1_001, 1_001, 1, 1), callers.grant_square(1_002, 1_001, 1, 1))
  coarse = early else callers.grant_square(0, 0, harness.side, 20)
  if callers.ask(:fetch, coarse).items.size != 20 { panic("the den isn't shown") }
  Stakeout(callers, on_den, beside_den)
}

// The two grants are fine ones, and a camera trap at the den has many records that are delayed.
pub fn Stakeout.delayed(take callers: Callers, take box: Text? = none) -> Stakeout {
  fill_trap(callers)
  (on_den, beside_den) =
    (callers.grant_square(1_000, 1_000, 40, 1), callers.grant_square(1_040, 1_000, 40, 1))
  Stakeout(callers, on_den, beside_den, box: box)
}

// The two grants have warnings, but their regions are too small to give one.
pub fn Stakeout.unwarned(take callers: Callers) -> Stakeout {
  fill_trap(callers)
  (on_den, beside_den) = (
    callers.grant_square(1_000, 1_000, 7, 1, warnings: true),
    callers.grant_square(1_020, 1_000, 7, 1, warnings: true),
  )
  Stakeout(callers, on_den, beside_den, route: :warnings)
}

fn fill_trap(callers: Callers) { callers.report(20_000, _ => sighting(1_001, 1_001, today())) }

fn Stakeout.new(
  take callers: Callers,
  on_den: Int,
  beside_den: Int,
  route: Route = :fetch,
  take box: Text? = none,
) -> Stakeout {
  // A first fetch's time may differ.
  stakeout = Stakeout { callers, on_den, beside_den, route, box }
  for number in [on_den, beside_den] { _ = stakeout.time_fetch(number) }
  stakeout
}

fn Stakeout.time_fetch(self, number: Int) -> Duration {
  (page, taken) = timed(() => @callers.ask(@route, number, @box))
  if not page.has_nothing() { panic("grant {number} shows something") }
  taken
}

// The fastest of a few tries, since a busy machine only ever adds time.
fn Stakeout.best_time(self, number: Int) -> Duration {
  List.filled_by(10, _ => @time_fetch(number)).min() else panic("there were tries")
}

// Sends one fetch at a time, and panics if one grant is over a tenth slower than the other.
pub fn Stakeout.compare_best_times(self) {
  (on, beside) = (@best_time(@on_den), @best_time(@beside_den))
  if max(on, beside) - min(on, beside) > min(on, beside) / 10 {
    panic("a grant on the den took {on}, and one beside it took {beside}")
  }
}

// The mean time of the checks that fit in the start of a fetch, when it does its work.
fn Stakeout.time_health_checks(self) -> Duration {
  start = Clock.monotonic()
  var checks = 0
  while Clock.monotonic() - start < 20ms {
    @callers.check_health()
    checks += 1
  }

  (Clock.monotonic() - start) / max(checks, 1)
}

// In microseconds, and added up over the connections.
data Times { fetches: Int, health_checks: Int }

fn Stakeout.time_burst(self, number: Int, size: Int) -> Times {
  (fetches, checks) = tasks.all(
    () => tasks.map_index(size, _ => @time_fetch(number)),
    () => tasks.map_index(4, _ => @time_health_checks()),
  )

  Times { fetches: total(fetches), health_checks: total(checks) }
}

fn total(times: [Duration]) -> Int { times.sum(taken => taken.micros()) }

// Sends bursts of each grant's fetches, in a drawn order, and panics if one grant is the slower
// more often than chance explains.
pub fn Stakeout.compare(self, tries: Int, burst: Int) {
  var slower_fetches = 0, slower_checks = 0
  for _ in 0..tries {
    var order: List<Int> = [@on_den, @beside_den]
    if Random.below(2) == 0 { order.reverse() }
    times = Map.of(order, number => (number, @time_burst(number, burst)))
    (on, beside) = (times[@on_den], times[@beside_den])
    slower_fetches += Int(on.fetches > beside.fetches)
    slower_checks += Int(on.health_checks > beside.health_checks)
  }

  for (what, slower) in [("fetches", slower_fetches), ("health checks", slower_checks)] {
    outcome = "With {burst} at once, {what} were slower on the den in {slower} of {tries} tries."
    Console.print(outcome)

    // This is 4.5 standard deviations, which chance reaches about once in 150,000 runs.
    if 4 * (2 * slower - tries).pow(2) > 81 * tries { panic("{outcome}") }
  }
}
