// These tests run the real server on a simulated network, disk and clock.
import json
import tasks
import server/access_test { Customer }
import server/request_search
import server/scenarios {
  Reply, TestClient, anonymous, day, kill, move_clock, run_command, set_disk_fault, start,
  write_file,
}
import server/two_worlds
import ./scenes {
  Proposal, Route, all_pages, ask, enroll, fetch, grant, ledger, preview, promised, proposal,
  report, researcher, review, revoke, steward, today, warnings, with_server, withdraw,
}

with scenarios

test "an organization's name stays taken after a crash" {
  with_server(() => {
    _ = enroll("planners")
    kill()
    start([])
    expect steward().post("/organizations", `{"name":"planners"}`).status() == 409
    expect steward().post("/organizations", `{"name":"Planners"}`).status() == 400
  })
}

test "only a steward adds an organization" {
  with_server(() => {
    expect enroll("planners").post("/organizations", `{"name":"more"}`).status() == 403
    expect anonymous().post("/organizations", `{"name":"more"}`).status() == 401
  })
}

test "the survey is only needed at the first start" {
  with_server(() => {
    kill()
    start(["SURVEY="])
    expect anonymous().get("/healthz").status() == 200
  })
}

test "a steward reads and withdraws what a researcher reports" {
  with_server(() => {
    id = report(1, 2).text_at("ids.0")
    listed = steward().get("/sightings")
    expect listed.json_at("sightings.0.latitude") == "41.025000"
    expect listed.text_at("sightings.0.reported_by") == "bakyt"
    for other in [researcher(), enroll("planners")] {
      expect other.get("/sightings").status() == 403
      expect other.delete("/sightings/{id}").status() == 403
    }

    expect withdraw(id).status() == 204
    expect steward().get("/sightings").int_at("sightings.size") == 0
  })
}

test "a batch with a sighting off the map saves nothing" {
  with_server(() => {
    swapped = researcher().post(
      "/sightings",
      """
        \{"sightings": [
          \{"date": "2026-06-01", "latitude": 41.01, "longitude": 78.01},
          \{"date": "2026-06-01", "latitude": 78.01, "longitude": 41.01}
        ]}
        """,
    )

    expect swapped.text_at("message") == "sightings[1] is off the habitat map"
    expect steward().get("/sightings").int_at("sightings.size") == 0
  })
}

test "a date can be reported once it has begun in Kyrgyzstan" {
  with_server(() => {
    move_clock(8h)
    expect report(1, 2, "2027-03-02").text_at("error") == "future_date"
    move_clock(1h)
    expect report(1, 2, "2027-03-02").status() == 201
  })
}

test "an organization lists its own grants, even once they've ended" {
  with_server(() => {
    (planners, students) = (enroll("planners"), enroll("students"))
    for number in 1..=2 {
      expect grant("planners", proposal(0, 8, 4)).int_at("number") == number
    }

    expect revoke("planners", 1).status() == 204
    expect planners.get("/grants").text_at("grants.0.status") == "revoked"
    expect planners.get("/grants").text_at("grants.1.status") == "live"
    move_clock(day * 306)
    expect planners.get("/grants").text_at("grants.1.status") == "expired"
    expect steward().get("/organizations/planners/grants").body == planners.get("/grants").body
    expect students.get("/grants").int_at("grants.size") == 0
  })
}

test "a grant needs an organization, a region, a grid, a period and time to run" {
  with_server(() => {
    terms = proposal(0, 8, 4)
    expect grant("planners", terms).status() == 404
    expect enroll("planners").post("/organizations/planners/grants", json.encode(terms)).status()
      == 403
    expect grant("planners", proposal(8, 0, 4)).text_at("error") == "empty_region"
    expect grant("planners", proposal(16, 20, 4)).text_at("error") == "empty_region"
    expect grant("planners", proposal(0, 8, 0)).status() == 400
    expect grant("planners", proposal(0, 8, 4, last_day: "2025-12-31")).status() == 400
    expired = proposal(0, 8, 4, expires_on: "2027-01-01")
    expect grant("planners", expired).text_at("error") == "already_expired"
  })
}

test "the survey can be replaced until the first grant" {
  with_server(() => {
    _ = enroll("planners")
    kill()
    write_file("survey.json", scenes.survey_file.replace(": 5,", ": 6,"))
    start([])
    expect grant("planners", proposal(0, 8, 4)).status() == 201
    kill()
    write_file("survey.json", scenes.survey_file)
    refused = run_command("")
    expect refused.exit_code == 2 and refused.stderr.contains("grants were made under")
  })
}

test "a survey is refused if it leaves the globe, or asks less for a recent sighting" {
  (good, bad, complaint) = each(
    (`"south": 41`, `"south": 89.93`, "past a pole"),
    (`"minimum_cells": 16`, `"minimum_cells": 4`, "is less than minimum_cells"),
  )

  with_server(() => {
    kill()
    write_file("survey.json", scenes.survey_file.replace(good, bad))
    refused = run_command("")
    expect refused.exit_code == 2 and refused.stderr.contains(complaint)
  })
}

// Makes the grants to a new organization, and sums up what the last does with a new sighting.
fn verdict(x: Int, y: Int, proposals: [Proposal]) -> Text {
  id = report(x, y).text_at("ids.0")
  _ = enroll(id)
  for terms in proposals { expect grant(id, terms).status() == 201 }
  reviewed = review(id, proposals.size)
  expect withdraw(id).status() == 204
  outcome = reviewed.text_at("sightings.0.outcome")
  if reviewed.int_at("sightings.0.reasons.size") == 0 { return outcome }
  "{outcome}: {reviewed.text_at("sightings.0.reasons.0.code")}"
}

test "the steward is told why a record is coarsened or withheld" {
  with_server(() => {
    expect verdict(0, 0, [proposal(0, 16, 4)]) == "as_granted"
    expect verdict(12, 7, [proposal(0, 16, 4)]) == "coarsened: sparse_habitat"
    expect verdict(10, 5, [proposal(0, 16, 4)]) == "coarsened: shields_neighbor"
    expect verdict(3, 0, [proposal(3, 8, 4)]) == "coarsened: grant_border"
    expect verdict(3, 0, [proposal(0, 8, 4), proposal(0, 8, 3)]) == "coarsened: earlier_grants"
    expect verdict(12, 7, [proposal(12, 16, 4)]) == "withheld: small_region"
    expect verdict(3, 0, [proposal(0, 8, 4), proposal(3, 8, 4)]) == "withheld: earlier_grants"
    expect verdict(0, 0, [proposal(0, 8, 4), proposal(0, 3, 4)]) == "withheld: telling_absence"
    expect verdict(9, 0, [proposal(0, 16, 4)]) == "withheld: off_habitat"
  })
}

test "a grant that has expired or been revoked still counts, but another organization's doesn't" {
  with_server(() => {
    _ = (enroll("planners"), enroll("students"), report(3, 0))
    _ = grant("planners", proposal(0, 8, 4, expires_on: "2027-03-02"))
    if each(true, false) { move_clock(day) } else { _ = revoke("planners", 1) }

    for name in ["planners", "students"] { _ = grant(name, proposal(3, 8, 8)) }
    expect review("planners", 2).text_at("sightings.0.reasons.0.message")
      == "The whole region, together with earlier grants, would leave 4 habitat cells possible, and the minimum is 5."
    expect review("students", 1).contains("as_granted")
  })
}

test "a preview shows what a grant would do, and doesn't count as one" {
  with_server(() => {
    _ = (enroll("planners"), report(3, 0), report(12, 7), report(3, 0, "2025-12-31"))
    expect preview("planners", proposal(0, 8, 4)).status() == 200
    previewed = preview("planners", proposal(0, 8, 3))
    expect previewed.int_at("sightings.size") == 1 and previewed.contains("as_granted")
    _ = grant("planners", proposal(0, 8, 3))
    expect review("planners", 1).body == previewed.body
  })
}

test "a recipient gets an id, a date and an area for just the sightings that its grant shows" {
  with_server(() => {
    planners = enroll("planners")
    id = report(5, 1, "2026-01-01").text_at("ids.0")
    _ = (report(5, 1, "2025-12-31"), report(12, 7), report(9, 0))
    _ = grant("planners", proposal(0, 12, 4))
    area = `{"west":78.040000,"south":41.000000,"east":78.080000,"north":41.040000}`
    expect fetch(planners, 1).body
      == "\{\"sightings\":[\{\"id\":\"{id}\",\"date\":\"2026-01-01\",\"area\":{area}}],\"next\":null}"
    expect fetch(enroll("students"), 1).status() == 404
    expect fetch(each(steward(), researcher()), 1).status() == 403
  })
}

test "a region's border may cut a grid square, if the minimum is met" {
  with_server(() => {
    planners = enroll("planners")
    _ = report(1, 1, "2025-06-01")
    _ = grant("planners", proposal(1, 2, 8, first_day: "2025-01-01"))
    expect review("planners", 1).text_at("sightings.0.outcome") == "as_granted"
    expect fetch(planners, 1).json_at("sightings.0.area")
      == `{"west":78.010000,"south":41.000000,"east":78.020000,"north":41.080000}`
  })
}

test "a grant that has ended shows nothing, and what it showed stays on record" {
  with_server(() => {
    planners = enroll("planners")
    id = report(5, 1).text_at("ids.0")
    for _ in 0..2 { _ = grant("planners", proposal(0, 8, 4)) }
    area = fetch(planners, 1).json_at("sightings.0.area")
    _ = revoke("planners", 1)
    expect fetch(planners, 1).text_at("error") == "grant_revoked"
    move_clock(day * 306)
    expect fetch(planners, 2).text_at("error") == "grant_expired"
    _ = withdraw(id)
    expect ledger("planners").int_at("disclosures.size") == 1
    expect ledger("planners").json_at("disclosures.0.area") == area
    expect ledger("planners").text_at("disclosures.0.kind") == "fetch"
  })
}

test "the same question gets the same blur after other grants, a renewal and a crash" {
  with_server(() => {
    planners = enroll("planners")
    _ = (report(3, 0), report(12, 7), grant("planners", proposal(0, 16, 4)))
    first = fetch(planners, 1)
    expect first.int_at("sightings.size") == 2
    _ = (grant("planners", proposal(0, 16, 1)), grant("planners", proposal(0, 16, 4)))
    expect fetch(planners, 2).body != first.body
    kill()
    start([])
    expect fetch(planners, 1).body == first.body and fetch(planners, 3).body == first.body
  })
}

test "sightings at one den can't be crossed through grants for different periods" {
  with_server(() => {
    planners = enroll("planners")
    _ = (report(3, 0, "2026-12-31"), report(3, 0, "2027-01-01"))
    _ = grant("planners", proposal(0, 8, 4, last_day: "2026-12-31"))
    _ = grant("planners", proposal(3, 8, 8, first_day: "2027-01-01"))
    expect fetch(planners, 1).int_at("sightings.size") == 1
    expect fetch(planners, 2).int_at("sightings.size") == 0
  })
}

test "pages go by date, and leave no gap where a sighting is withheld" {
  with_server(() => {
    planners = enroll("planners")
    for (x, month) in [(1, 3), (9, 2), (0, 1), (9, 4)] { _ = report(x, 0, "2026-0{month}-01") }
    _ = grant("planners", proposal(0, 16, 4))
    first = fetch(planners, 1, "?limit=1")
    second = fetch(planners, 1, "?limit=1&from={first.text_at("next")}")
    expect first.text_at("sightings.0.date") == "2026-01-01"
    expect second.text_at("sightings.0.date") == "2026-03-01" and second.json_at("next") == "null"
  })
}

test "of two grants that would cross, only one shows the sighting, though both come at once" {
  with_server(() => {
    planners = enroll("planners")
    _ = report(3, 0)
    crossing = [proposal(0, 4, 4), proposal(3, 8, 4)]
    counts = simulate(only: [], () => tasks.map_index(2, i => {
      fetch(planners, grant("planners", crossing[i]).int_at("number")).int_at("sightings.size")
    }))

    expect counts.sum() == 1 and ledger("planners").int_at("disclosures.size") == 1
  })
}

test "whatever fails, an area that was sent is on record, once" {
  with_server(() => {
    planners = enroll("planners")
    _ = (report(3, 0), grant("planners", proposal(0, 8, 4)))
    replies = simulate(() => tasks.map_index(2, _ => fetch(planners, 1)))
    for reply in replies {
      if reply.end is :status(200) {
        expect ledger("planners").json_at("disclosures.0.area") == reply.json_at("sightings.0.area")
      }
    }

    expect fetch(planners, 1).status() == 200 and ledger("planners").int_at("disclosures.size") == 1
  })
}

// A fetch decides at once, and records after its first step. A steward may act at either moment.
fn each_moment_of_fetch() -> Duration { each(0s, 225ms) }

test "a fetch that races a revocation is either sent and recorded, or neither" {
  moment = each_moment_of_fetch()
  with_server(() => {
    planners = enroll("planners")
    _ = (report(3, 0), grant("planners", proposal(0, 8, 4)))
    (fetched, revoked) = simulate(
      only: [],
      () => tasks.all(
        () => fetch(planners, 1),
        () => {
          _ = tasks.sleep(moment)
          revoke("planners", 1)
        },
      ),
    )

    expect revoked.status() == 204
    if fetched.status() == 200 {
      expect ledger("planners").json_at("disclosures.0.area") == fetched.json_at("sightings.0.area")
    } else {
      expect fetched.text_at("error") == "grant_revoked"
        and ledger("planners").int_at("disclosures.size") == 0
    }
  })
}

test "once a sighting is withdrawn, a fetch that's under way doesn't disclose it" {
  moment = each_moment_of_fetch()
  with_server(() => {
    planners = enroll("planners")
    id = report(3, 0).text_at("ids.0")
    _ = (report(5, 1, "2026-06-02"), grant("planners", proposal(0, 8, 4)))
    (fetched, was_on_record) = simulate(
      only: [],
      () => tasks.all(
        () => fetch(planners, 1),
        () => {
          _ = tasks.sleep(moment)
          expect withdraw(id).status() == 204
          ledger("planners").contains(id)
        },
      ),
    )

    expect fetched.contains(id) == was_on_record
      and ledger("planners").contains(id) == was_on_record
    expect fetched.int_at("sightings.size") == 1 + Int(was_on_record)
  })
}

test "a recent sighting is shown coarsely at once, and finely after 30 days" {
  with_server(() => {
    planners = enroll("planners")
    _ = report(0, 0, today)
    _ = (grant("planners", proposal(0, 6, 8)), grant("planners", proposal(0, 6, 3)))
    coarse = fetch(planners, 1)
    expect coarse.int_at("sightings.size") == 1
    expect review("planners", 2).text_at("sightings.0.outcome") == "delayed"
    expect review("planners", 2).text_at("sightings.0.delayed_until") == "2027-03-31"
    expect review("planners", 2).text_at("sightings.0.reasons.0.code") == "recent_sighting"
    promised = review("planners", 2).json_at("sightings.0.area")

    move_clock(day * 29)
    expect fetch(planners, 2).int_at("sightings.size") == 0
    move_clock(day)
    expect fetch(planners, 2).json_at("sightings.0.area") == promised
    expect fetch(planners, 1).body == coarse.body
  })
}

// Each of them is in the cell (1, 1), and has its square of a grid of 3.
fn check_page(recipient: TestClient, ids: [Text]) {
  page = fetch(recipient, 1)
  expect page.int_at("sightings.size") == ids.size and page.json_at("next") == "null"
  for at, id in ids {
    expect page.text_at("sightings.{at}.id") == id
    expect page.json_at("sightings.{at}.area")
      == `{"west":78.000000,"south":41.000000,"east":78.030000,"north":41.030000}`
  }
}

test "a fetch keeps up with the days, with reports and with withdrawals" {
  with_server(() => {
    planners = enroll("planners")
    _ = grant("planners", proposal(0, 16, 3, first_day: "2025-01-01"))
    older = report(1, 1, "2027-01-30").text_at("ids.0")
    newer = report(1, 1, "2027-01-31").text_at("ids.0")
    check_page(planners, [older])
    move_clock(day)
    check_page(planners, [older, newer])

    oldest = report(1, 1, "2025-05-01").text_at("ids.0")
    expect withdraw(older).status() == 204
    check_page(planners, [oldest, newer])
    kill()
    start([])
    check_page(planners, [oldest, newer])
  })
}

test "a record is delayed again if the clock is set back, as the review says" {
  with_server(() => {
    planners = enroll("planners")
    _ = grant("planners", proposal(0, 16, 3))
    check_page(planners, [report(1, 1, "2027-01-30").text_at("ids.0")])
    move_clock(day * -1)
    expect review("planners", 1).text_at("sightings.0.outcome") == "delayed"
    check_page(planners, [])
  })
}

test "a fetch can go on from the `next` of a review, which is what it used to give" {
  with_server(() => {
    planners = enroll("planners")
    _ = (grant("planners", proposal(0, 16, 3)), report(1, 1, "2026-01-01"), report(9, 0))
    last = report(1, 1, "2026-12-01").text_at("ids.0")
    from = review("planners", 1, "?limit=1").text_at("next")
    rest = fetch(planners, 1, "?from={from}")
    expect rest.int_at("sightings.size") == 1 and rest.contains(last)
    expect fetch(planners, 1, "?from={each("x", ".", "x.y")}").body == fetch(planners, 1).body
  })
}

test "fetches that race a report and a withdrawal lose no sighting, whatever fails" {
  with_server(() => {
    planners = enroll("planners")
    _ = grant("planners", proposal(0, 16, 3))
    kept = report(1, 1, "2026-06-02").text_at("ids.0")
    mistaken = report(1, 1, "2026-06-03").text_at("ids.0")
    (replies, _, _) = simulate(
      () => tasks.all(
        () => tasks.map_index(2, _ => fetch(planners, 1)),
        () => report(1, 1, "2026-06-01"),
        () => withdraw(mistaken),
      )
    )

    expect replies.all(reply => reply.end is not :status(200) or reply.contains(kept))
    stored = steward().get("/sightings")
    count = stored.int_at("sightings.size")
    check_page(planners, List.filled_by(count, at => stored.text_at("sightings.{at}.id")))
  })
}

test "what was judged while the disk was full is saved once there's room, with no new fetch" {
  with_server(() => {
    planners = enroll("planners")
    _ = grant("planners", proposal(0, 16, 3))
    id = report(1, 1).text_at("ids.0")
    set_disk_fault(:full)
    expect fetch(planners.with_timeout(60s), 1).status() == 503
    set_disk_fault(:ok)
    expect scenarios.becomes_true(10s, () => scenarios.stored_rows("clearances.progress").size == 1)
    check_page(planners, [id])
  })
}

test "a new token shuts out the old one, and keeps the organization's grants" {
  with_server(() => {
    leaked = enroll("planners")
    _ = grant("planners", proposal(0, 8, 4))
    token = steward().post("/organizations/planners/token", "").text_at("token")
    expect fetch(leaked, 1).status() == 401
    expect fetch(scenes.bearing("renewed", token), 1).status() == 200
    expect steward().get("/organizations").json_at("organizations") == `["planners"]`
  })
}

fn set_up_customer(name: Str) -> Customer {
  recipient = enroll(name)
  terms = proposal(0, 8, 4, warnings: true)
  _ = (report(3, 0), preview(name, terms), grant(name, terms))
  _ = (report(3, 0, today), fetch(recipient, 1), warnings(recipient, 1))
  for route in Route.all { _ = ask(recipient, route, 1, "?box=78,41,78.04,41.04") }

  Customer {
    people: [recipient],
    staff: [steward(), researcher()],
    staff_only: ["/organizations/*", "/sightings/*"],
    refused: [(researcher(), "/organizations/*"), (researcher(), "GET DELETE /sightings/*")],
  }
}

test "each route keeps organizations apart" {
  set_time_limit(5m)

  // Each set-up reports sightings, which the other organization's grant rightly shows too.
  access_test.run(with_server, set_up_customer, [
    :shared_reply("POST /grants/:number/fetch"),
    :shared_reply("POST /grants/:number/warnings"),
  ])
}

test "no sequence of requests breaks a rule" (seed: request_search.Seed) {
  request_search.run(with_server, seed, set_up_customer)
}

// Reports a sighting in one of two cells, and fails if a recipient is sent anything different.
fn check_alike(first: (Int, Int), second: (Int, Int)?) {
  two_worlds.run(with_server, worlds => {
    planners = enroll("planners")
    _ = (report(0, 0), grant("planners", proposal(0, 16, 4)))
    outsiders = [planners, anonymous()]
    _ = if second is some((x, y)) {
      worlds.secretly_either(
        steward(),
        outsiders,
        () => report(first.0, first.1),
        () => report(x, y),
      )
    } else {
      worlds.secretly(steward(), outsiders, () => report(first.0, first.1))
    }

    expect fetch(planners, 1).int_at("sightings.size") == if second is none { 1 } else { 2 }
  })
}

test "a recipient can't tell a lone ledge from the slope that shares its area" {
  check_alike((12, 7), (10, 5))
}

test "a recipient can't tell that a sighting was withheld" { check_alike((9, 0), none) }

// Follows a grant's pages of one sighting each, and returns their bodies.
fn pages_of(recipient: TestClient, number: Int) -> List<Text> {
  var pages = List<Text>(), from = ""
  loop {
    page = fetch(recipient, number, "?limit=1&from={from}")
    pages.push(page.body)
    if page.json_at("next") == "null" { return pages }
    from = page.text_at("next")
  }
}

fn count_shown(recipient: TestClient, number: Int) -> Int {
  fetch(recipient, number).int_at("sightings.size")
}

// The first two grids overlap on the cell (3, 3) alone. The third region has that cell and not the
// other, and the fourth has just the other.
test "a recipient can't tell two cells apart by grants that cross, even once one is revoked" {
  two_worlds.run(with_server, worlds => {
    planners = enroll("planners")
    _ = worlds.secretly_either(
      steward(),
      [planners, anonymous()],
      () => report(3, 3),
      () => report(0, 0),
    )
    _ = grant("planners", proposal(0, 8, 4))
    expect count_shown(planners, 1) == 1
    _ = revoke("planners", 1)
    for terms in [proposal(0, 8, 3), proposal(3, 8, 8), proposal(0, 3, 8)] {
      _ = grant("planners", terms)
    }

    expect [2, 3, 4].map(number => count_shown(planners, number)) == [1, 0, 0]
  })
}

// The second grid puts one of them in a square of 49 cells, and the other in a strip of 8.
test "a recipient can't tell which side of a cut a recent sighting is on, by its delay" {
  two_worlds.run(with_server, worlds => {
    planners = enroll("planners")
    _ = worlds.secretly_either(
      steward(),
      [planners, anonymous()],
      () => report(0, 0, today),
      () => report(7, 0, today),
    )

    _ = (grant("planners", proposal(0, 8, 8)), grant("planners", proposal(0, 8, 7)))
    for days in [0, 29] {
      move_clock(day * days)
      expect count_shown(planners, 1) == 1 and count_shown(planners, 2) == 0
    }
  })
}

test "a recipient learns no more from the day that a delay ends" {
  two_worlds.run(with_server, worlds => {
    planners = enroll("planners")
    _ = worlds.secretly_either(
      steward(),
      [planners, anonymous()],
      () => report(0, 0, today),
      () => report(2, 2, today),
    )

    _ = grant("planners", proposal(0, 6, 3))
    for (days, shown) in [(0, 0), (29, 0), (1, 1)] {
      move_clock(day * days)
      expect count_shown(planners, 1) == shown
    }
  })
}

// A cell whose sightings a grant holds back for this reason, if it comes after the earlier grant.
data HeldBack { x: Int, y: Int, earlier: Proposal, why: Text }

fn each_held_back() -> HeldBack {
  each(
    HeldBack { x: 9, y: 0, earlier: proposal(0, 8, 4), why: "off_habitat" },
    HeldBack { x: 12, y: 7, earlier: proposal(0, 8, 4), why: "recent_sighting" },
    HeldBack { x: 12, y: 7, earlier: proposal(8, 16, 8), why: "telling_absence" },
  )
}

// Makes the two grants, and reports two sightings that the second shows.
fn HeldBack.set_up(self) -> TestClient {
  planners = enroll("planners")
  _ = (report(0, 0, "2027-02-21"), report(0, 0, "2027-02-23"))
  _ = (grant("planners", @earlier), grant("planners", proposal(0, 13, 4)))
  planners
}

// Their dates come before, between and after those two, and on the same days.
fn HeldBack.report(self, count: Int) -> Reply {
  reply =
    scenes.report_all(List.filled_by(count, n => scenes.sighting(@x, @y, "2027-02-{20 + n % 5}")))
  expect review("planners", 2).contains(@why)
  reply
}

test "a recipient can't tell that its pages pass over held-back records" {
  set_time_limit(5m)
  held_back = each_held_back()
  two_worlds.run(with_server, worlds => {
    planners = held_back.set_up()
    _ = worlds.secretly(steward(), [planners, anonymous()], () => held_back.report(5))
    expect pages_of(planners, 2).size == 2
  })
}

test "many pages' worth of held-back records change no page, and no `next`" {
  held_back = each_held_back()
  with_server(() => {
    planners = held_back.set_up()
    before = pages_of(planners, 2)
    for _ in 0..3 { _ = held_back.report(500) }
    expect before.size == 2 and pages_of(planners, 2) == before
  })
}

test "pages that take several batches to judge have just what the review shows" {
  with_server(() => {
    planners = enroll("planners")
    _ = grant("planners", proposal(0, 16, 3))
    dates = ["2026-06-01", "2026-06-02", today]
    batch = List.filled_by(500, n => scenes.sighting(n % 16, n % 7, dates[n % 3]))

    // The second report adds to the part of the list that's already been judged.
    for _ in 0..2 {
      _ = (scenes.report_all(batch), scenes.report_all(batch))
      expect fetch(planners, 1, "?limit=1").status() == 200
    }

    sent = all_pages(query => fetch(planners, 1, query))
    expect sent.size > 600 and sent == promised("planners", :fetch, 1)
  })
}
