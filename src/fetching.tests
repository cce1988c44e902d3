// What a fetch sends and records, on the running server.
import time
import server/scenarios { day, kill, move_clock, start, wait }
import ./scenes {
  Item, bounds, check_corner_page, enroll, fetch, grant, items_of, ledger, proposal, report,
  researcher, review, revoke, steward, today, with_server, withdraw,
}

with scenarios

test "a recipient gets an id, a date and an area for just the sightings that its grant shows" {
  with_server(() => {
    planners = enroll("planners")
    id = report(5, 1, "2026-01-01").text_at("ids.0")
    _ = (report(5, 1, "2025-12-31"), report(12, 7), report(9, 0))
    _ = grant("planners", proposal(0, 12, 4))
    area = `{"west":78.040000,"south":41.000000,"east":78.080000,"north":41.040000}`
    expect fetch(planners, 1).body
      == "\{\"sightings\":[\{\"id\":\"{id}\",\"date\":\"2026-01-01\",\"area\":{area}}],\"next\":null}"
    expect fetch(enroll("students"), 1).status() == 404
    expect fetch(each(steward(), researcher()), 1).status() == 403
  })
}

test "a region's border may cut a grid square, if the minimum is met" {
  with_server(() => {
    planners = enroll("planners")
    _ = report(1, 1, "2025-06-01")
    _ = grant("planners", proposal(1, 2, 8, first_day: "2025-01-01"))
    expect review("planners", 1).text_at("sightings.0.outcome") == "as_granted"
    expect fetch(planners, 1).json_at("sightings.0.area")
      == `{"west":78.010000,"south":41.000000,"east":78.020000,"north":41.080000}`
  })
}

test "a grant that has ended shows nothing, and what it showed stays on record" {
  with_server(() => {
    planners = enroll("planners")
    id = report(5, 1).text_at("ids.0")
    for _ in 0..2 { _ = grant("planners", proposal(0, 8, 4)) }
    area = fetch(planners, 1).json_at("sightings.0.area")
    _ = revoke("planners", 1)
    expect fetch(planners, 1).text_at("error") == "grant_revoked"
    move_clock(day * 306)
    expect fetch(planners, 2).text_at("error") == "grant_expired"
    _ = withdraw(id)
    expect ledger("planners").int_at("disclosures.size") == 1
    expect ledger("planners").json_at("disclosures.0.area") == area
    expect ledger("planners").text_at("disclosures.0.kind") == "fetch"
  })
}

test "an area goes on record once for each grant, when it's first sent, and outlasts its sighting" {
  with_server(() => {
    planners = enroll("planners")
    id = report(1, 1).text_at("ids.0")
    _ = (grant("planners", proposal(0, 8, 4)), fetch(planners, 1))
    first = ledger("planners")
    wait(2s)
    expect fetch(planners, 1).status() == 200 and ledger("planners").body == first.body

    _ = (grant("planners", proposal(0, 8, 4)), fetch(planners, 2))
    both = ledger("planners")
    entry = Item { sighting: id, grant: 1, kind: "fetch", area: bounds(0, 0, 4, 4) }
    expect items_of(both) == [entry, Item { ..entry, grant: 2 }]
    expect both.json_at("disclosures.0") == first.json_at("disclosures.0")
    moments = [0, 1].map(at => time.parse(both.text_at("disclosures.{at}.disclosed_at")))
    expect moments is [some(earlier), some(later)] and earlier < later

    expect withdraw(id).status() == 204 and withdraw(id).status() == 404
    expect ledger("planners").body == both.body
  })
}

test "the same question gets the same blur after other grants, a renewal and a crash" {
  with_server(() => {
    planners = enroll("planners")
    _ = (report(3, 0), report(12, 7), grant("planners", proposal(0, 16, 4)))
    first = fetch(planners, 1)
    expect first.int_at("sightings.size") == 2
    _ = (grant("planners", proposal(0, 16, 1)), grant("planners", proposal(0, 16, 4)))
    expect fetch(planners, 2).body != first.body
    kill()
    start([])
    expect fetch(planners, 1).body == first.body and fetch(planners, 3).body == first.body
  })
}

test "sightings at one den can't be crossed through grants for different periods" {
  with_server(() => {
    planners = enroll("planners")
    _ = (report(3, 0, "2026-12-31"), report(3, 0, "2027-01-01"))
    _ = grant("planners", proposal(0, 8, 4, last_day: "2026-12-31"))
    _ = grant("planners", proposal(3, 8, 8, first_day: "2027-01-01"))
    expect fetch(planners, 1).int_at("sightings.size") == 1
    expect fetch(planners, 2).int_at("sightings.size") == 0
  })
}

test "a recent sighting is shown coarsely at once, and finely after 30 days" {
  with_server(() => {
    planners = enroll("planners")
    _ = report(0, 0, today)
    _ = (grant("planners", proposal(0, 6, 8)), grant("planners", proposal(0, 6, 3)))
    coarse = fetch(planners, 1)
    expect coarse.int_at("sightings.size") == 1
    expect review("planners", 2).text_at("sightings.0.outcome") == "delayed"
    expect review("planners", 2).text_at("sightings.0.delayed_until") == "2027-03-31"
    expect review("planners", 2).text_at("sightings.0.reasons.0.code") == "recent_sighting"
    promised = review("planners", 2).json_at("sightings.0.area")

    move_clock(day * 29)
    expect fetch(planners, 2).int_at("sightings.size") == 0
    move_clock(day)
    expect fetch(planners, 2).json_at("sightings.0.area") == promised
    expect fetch(planners, 1).body == coarse.body
  })
}

test "a fetch keeps up with the days, with reports and with withdrawals" {
  with_server(() => {
    planners = enroll("planners")
    _ = grant("planners", proposal(0, 16, 3, first_day: "2025-01-01"))
    older = report(1, 1, "2027-01-30").text_at("ids.0")
    newer = report(1, 1, "2027-01-31").text_at("ids.0")
    check_corner_page(planners, [older])
    move_clock(day)
    check_corner_page(planners, [older, newer])

    oldest = report(1, 1, "2025-05-01").text_at("ids.0")
    expect withdraw(older).status() == 204
    check_corner_page(planners, [oldest, newer])
    kill()
    start([])
    check_corner_page(planners, [oldest, newer])
  })
}

test "a record is delayed again if the clock is set back, as the review says" {
  with_server(() => {
    planners = enroll("planners")
    _ = grant("planners", proposal(0, 16, 3))
    check_corner_page(planners, [report(1, 1, "2027-01-30").text_at("ids.0")])
    move_clock(day * -1)
    expect review("planners", 1).text_at("sightings.0.outcome") == "delayed"
    check_corner_page(planners, [])
  })
}
