// A fetch's pages, on the running server.
import server/scenarios
import ./scenes {
  all_pages, enroll, fetch, grant, promised, proposal, report, review, today, with_server,
}

with scenarios

test "pages go by date, and leave no gap where a sighting is withheld" {
  with_server(() => {
    planners = enroll("planners")
    for (x, month) in [(1, 3), (9, 2), (0, 1), (9, 4)] { _ = report(x, 0, "2026-0{month}-01") }
    _ = grant("planners", proposal(0, 16, 4))
    first = fetch(planners, 1, "?limit=1")
    second = fetch(planners, 1, "?limit=1&from={first.text_at("next")}")
    expect first.text_at("sightings.0.date") == "2026-01-01"
    expect second.text_at("sightings.0.date") == "2026-03-01" and second.json_at("next") == "null"
  })
}

test "a fetch can go on from the `next` of a review, which is what it used to give" {
  with_server(() => {
    planners = enroll("planners")
    _ = (grant("planners", proposal(0, 16, 3)), report(1, 1, "2026-01-01"), report(9, 0))
    last = report(1, 1, "2026-12-01").text_at("ids.0")
    from = review("planners", 1, "?limit=1").text_at("next")
    rest = fetch(planners, 1, "?from={from}")
    expect rest.int_at("sightings.size") == 1 and rest.contains(last)
    expect fetch(planners, 1, "?from={each("x", ".", "x.y")}").body == fetch(planners, 1).body
  })
}

test "pages that take several batches to judge have just what the review shows" {
  with_server(() => {
    planners = enroll("planners")
    _ = grant("planners", proposal(0, 16, 3))
    dates = ["2026-06-01", "2026-06-02", today]
    batch = List.filled_by(500, n => scenes.sighting(n % 16, n % 7, dates[n % 3]))

    // The second report adds to the part of the list that's already been judged.
    for _ in 0..2 {
      _ = (scenes.report_all(batch), scenes.report_all(batch))
      expect fetch(planners, 1, "?limit=1").status() == 200
    }

    sent = all_pages(query => fetch(planners, 1, query))
    expect sent.size > 600 and sent == promised("planners", :fetch, 1)
  })
}
