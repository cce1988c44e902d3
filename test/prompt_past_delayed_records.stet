// Checks that a first fetch gets past 50,000 delayed records in different cells, whatever came
// first, and whether or not the server has been restarted since.
import ./harness { cells, in_time, on_new_server, side, sighting, today, Bounds, Callers }

type History = grants_first | sightings_first | restarted

fn report(callers: Callers) {
  callers.report(1, _ => sighting(1_001, 1_001))
  callers.report(50_000, n => sighting(n % 100 * 20 + 1, n / 100 * 4, today()))
}

// `area` is that of the one old sighting.
fn check(history: History, scattered: Int, area: Bounds) {
  on_new_server(server => {
    callers = server.enroll()
    if history is :sightings_first { report(callers) }
    callers.scatter_grants(scattered)
    number = callers.grant_square(0, 0, side, 1)
    if history is not :sightings_first { report(callers) }
    if history is :restarted { server.restart() }

    what = "a first fetch with {scattered} scattered grants, {history},"
    page = in_time(10s, what, () => callers.ask(:fetch, number))
    if page.areas() != [area] or page.next is not none { panic("{what} gave {page.areas()}") }
  })
}

fn main() {
  check(:grants_first, 19, cells(1_000, 1_001, 1_005, 1_009))
  for history in History.all { check(history, 199, cells(991, 1_001, 1_005, 1_011)) }
}
