// Renews a grant twenty times on a full store, and checks that everyone is still served. It takes
// about three minutes, and README.md says how to run it.
import io
import tasks
import time
import /test/harness { Bounds, Callers, side, sighting }

type Ending = revoked | expired

const box = "19.8,19.8,20,20"
const in_box = List.filled(10, Bounds { west: 19.8, south: 19.8, east: 20, north: 20 })

fn renew(planners: Callers, ending: Ending) {
  (start, lasts) = (Clock.monotonic(), if ending is :revoked { 1h } else { 5s })
  number = planners.grant(0, 0, side, side, 20, warnings: true, lasts: lasts)
  areas = planners.fetch(number, box).sightings.map(it => it.at("area").decode<Bounds>())
  taken = Clock.monotonic() - start
  if areas != in_box or taken > 10s { panic("grant {number} gave {areas} in {taken}") }
  match ending {
    :revoked => planners.revoke(number)
    :expired => _ = tasks.sleep(lasts - taken)
  }
}

fn check_warnings(herders: Callers) {
  if herders.warnings_in(1, box).warnings.map(it => it.area) != in_box {
    panic("the other organization's warnings are wrong")
  }
}

fn check(ending: Ending) {
  var server = harness.start()
  (planners, herders) = (Callers.enroll(), Callers.enroll("herders"))
  yesterday = "{time.date(Clock.now() - 24h)}"
  reports = List.filled_by(100_000, n => {
    sighting(n / 2 % 100 * 20 + [1, 8][n % 2], n / 200 * 4 + 1, yesterday)
  })

  for batch in reports.chunks(500) { planners.report(batch) }
  _ = herders.grant_square(0, 0, side, 20, warnings: true)
  for _ in 0..20 { renew(planners, ending) }
  check_warnings(herders)
  harness.stop(server)
  server = harness.start()
  check_warnings(herders)

  ledger = planners.disclosures()
  if ledger.disclosures.size != 200 or ledger.next is not none { panic("the record is wrong") }
  if planners.review(1).sightings.count(it => it.outcome == "as_granted") != 100 {
    panic("the first grant's review is wrong")
  }

  harness.stop(server)
  io.remove_tree("data")
}

fn main() {
  harness.save_survey(recent_days: 30)
  for ending in Ending.all { check(ending) }
}
