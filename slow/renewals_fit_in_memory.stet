// Renews a grant twenty times on a full store, and checks that everyone is still served. It takes
// about three minutes, and README.md says how to run it.
import tasks
import /test/harness {
  on_new_server, side, sighting, timed, yesterday, Bounds, Callers, Server, Survey,
}

type Ending = revoked | expired

const box = "19.8,19.8,20,20"
const in_box = List.filled(10, Bounds { west: 19.8, south: 19.8, east: 20, north: 20 })

fn renew(planners: Callers, ending: Ending) {
  lasts = if ending is :revoked { 1h } else { 5s }
  ((number, areas), taken) = timed(() => {
    granted = planners.grant(0, 0, side, side, 20, warnings: true, lasts: lasts)
    (granted, planners.ask(:fetch, granted, box).areas())
  })

  if areas != in_box or taken > 10s { panic("grant {number} gave {areas} in {taken}") }
  match ending {
    :revoked => planners.revoke(number)
    :expired => _ = tasks.sleep(lasts - taken)
  }
}

fn check_warnings(herders: Callers) {
  if herders.ask(:warnings, 1, box).areas() != in_box {
    panic("the other organization's warnings are wrong")
  }
}

fn check(edit server: Server, ending: Ending) {
  (planners, herders) = (server.enroll(), server.enroll("herders"))
  planners.report(100_000, n => {
    sighting(n / 2 % 100 * 20 + [1, 8][n % 2], n / 200 * 4 + 1, yesterday())
  })

  _ = herders.grant_square(0, 0, side, 20, warnings: true)
  for _ in 0..20 { renew(planners, ending) }
  check_warnings(herders)
  server.restart()
  check_warnings(herders)

  ledger = planners.disclosures()
  if ledger.disclosures.size != 200 or ledger.next is not none { panic("the record is wrong") }
  if planners.review(1).sightings.count(it => it.outcome == "as_granted") != 100 {
    panic("the first grant's review is wrong")
  }
}

fn main() {
  for ending in Ending.all {
    on_new_server(Survey { recent_days: 30 }, server => check(edit server, ending))
  }
}
