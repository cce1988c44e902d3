// Grants that end, on the running server.
import random
import tasks
import server/scenarios {
  TestClient, day, move_clock, power_loss, set_disk_fault, start, stored_rows, wait,
}
import ./scenes {
  Route, all_pages, ask, enroll, fetch, grant, ledger, promised, proposal, report, review, revoke,
  today, with_server,
}

with scenarios

fn grant_until(day_of_march: Int) -> Int {
  terms = proposal(0, 8, 3, warnings: true, expires_on: "2027-03-{day_of_march.zero_pad(2)}")
  grant("herders", terms).int_at("number")
}

fn is_live(herders: TestClient, number: Int) -> Bool {
  herders.get("/grants").text_at("grants.{number - 1}.status") == "live"
}

fn check_lists(herders: TestClient, number: Int) {
  for route in Route.all {
    expected = promised("herders", route, number)
    expect all_pages(query => ask(herders, route, number, query)) == expected
  }
}

// How many rows of any table are about the sighting, apart from itself and its disclosures.
fn rows_about(id: Str) -> Int {
  stored_rows().count(row => {
    row.key.contains(id[..8]) and row.table != "sightings" and row.table != "disclosures"
  })
}

test "only live grants keep anything for a sighting, and they lose nothing" (seed: u64) {
  set_time_limit(2m)
  var rng = random.new(seed)
  with_server(() => {
    herders = enroll("herders")
    (id, _) = (report(1, 1, today).text_at("ids.0"), report(5, 5))
    var day_of_march = 1
    for count in 1..=6 {
      check_lists(herders, grant_until(day_of_march + 1 + rng.below(5)))
      chosen = 1 + rng.below(count)
      if rng.below(3) == 0 { _ = revoke("herders", chosen) }

      // Setting the clock back revives a grant that has expired.
      later = 1 + rng.below(8)
      move_clock(day * (later - day_of_march))
      day_of_march = later
      if rng.below(3) == 0 {
        power_loss()
        start([])
      }

      live = List.filled_by(count, n => n + 1).filter(number => is_live(herders, number))
      _ = tasks.map(live, number => check_lists(herders, number))
      wait(2s)

      // Each has an area and a warning.
      expect rows_about(id) == 2 * live.size
    }
  })
}

test "a grant that expires and is revived while it's being judged or swept loses no sighting" {
  set_time_limit(2m)
  (expires_after, revived_after) = (100ms * each(1, 15, 25, 35), 100ms * each(15, 25, 45))
  with_server(() => {
    herders = enroll("herders").with_timeout(1m)
    number = grant_until(2)
    for _ in 0..2 {
      _ = scenes.report_all(List.filled(150, scenes.sighting(1, 1, "2026-06-01")))
    }

    set_disk_fault(:slow(1s))
    (reply, _) = tasks.all(
      () => fetch(herders, 1, "?box=78.07,41.07,79,42"),
      () => {
        _ = tasks.sleep(expires_after)
        move_clock(day)
        _ = tasks.sleep(revived_after)
        move_clock(day * -1)
      },
    )

    set_disk_fault(:ok)
    expect reply.status() == 200 or reply.text_at("error") == "grant_expired"
    check_lists(herders, number)
  })
}

test "whatever fails as a grant is revoked, its clearances go and its record stays" {
  with_server(() => {
    herders = enroll("herders")
    id = report(1, 1, today).text_at("ids.0")
    check_lists(herders, grant_until(2))
    (reviewed, recorded) = (review("herders", 1), ledger("herders"))
    simulate(() => {
      _ = revoke("herders", 1)
      _ = tasks.sleep(2s)
    })

    expect revoke("herders", 1).status() == 204
    expect scenarios.becomes_true(2m, () => rows_about(id) == 0)
    expect review("herders", 1).body == reviewed.body and ledger("herders").body == recorded.body
  })
}
