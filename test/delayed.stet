// Checks that a first fetch gets past 50,000 delayed records in different cells, whatever came
// first, and whether or not the server has been restarted since.
import io
import json
import time
import ./harness { Callers, sighting }

type History = grants_first | sightings_first | restarted

fn report(callers: Callers) {
  today = "{time.date(Clock.now())}"
  callers.report([sighting(1_001, 1_001)])
  for batch in List
      .filled_by(50_000, n => sighting(n % 100 * 20 + 1, n / 100 * 4, today))
      .chunks(500) {
    callers.report(batch)
  }
}

fn check(history: History, scattered: Int, area: Str) {
  var server = harness.start()
  callers = Callers.enroll()
  if history is :sightings_first { report(callers) }
  callers.scatter_grants(scattered)
  number = callers.grant_square(0, 0, harness.side, 1)
  if history is not :sightings_first { report(callers) }
  if history is :restarted {
    harness.stop(server)
    server = harness.start()
  }

  start = Clock.monotonic()
  page = callers.fetch(number)
  taken = Clock.monotonic() - start
  if taken > 10s {
    panic("with {scattered} scattered grants, {history}, it took {taken}")
  }

  [shown] = page.sightings else panic("the page has {page.sightings.size} sightings")
  if shown.at("area").json() != area or page.next is not none {
    panic("the page is wrong: {json.encode(page)}")
  }

  harness.stop(server)
  io.remove_tree("data")
}

fn main() {
  harness.save_survey()
  check(
    :grants_first,
    19,
    `{"west":10.000000,"south":10.010000,"east":10.050000,"north":10.090000}`,
  )
  for history in History.all {
    check(history, 199, `{"west":9.910000,"south":10.010000,"east":10.050000,"north":10.110000}`)
  }
}
