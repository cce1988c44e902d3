// Exact sightings, on the running server.
import server/scenarios { move_clock }
import ./scenes { all_pages, enroll, report, researcher, steward, with_server, withdraw }

with scenarios

test "a steward reads and withdraws what a researcher reports" {
  with_server(() => {
    id = report(1, 2).text_at("ids.0")
    listed = steward().get("/sightings")
    expect listed.json_at("sightings.0.latitude") == "41.025000"
    expect listed.text_at("sightings.0.reported_by") == "bakyt"
    for other in [researcher(), enroll("planners")] {
      expect other.get("/sightings").status() == 403
      expect other.delete("/sightings/{id}").status() == 403
    }

    expect withdraw(id).status() == 204
    expect steward().get("/sightings").int_at("sightings.size") == 0
  })
}

test "a batch with a sighting off the map saves nothing" {
  with_server(() => {
    swapped = researcher().post(
      "/sightings",
      """
        \{"sightings": [
          \{"date": "2026-06-01", "latitude": 41.01, "longitude": 78.01},
          \{"date": "2026-06-01", "latitude": 78.01, "longitude": 41.01}
        ]}
        """,
    )

    expect swapped.text_at("message") == "sightings[1] is off the habitat map"
    expect steward().get("/sightings").int_at("sightings.size") == 0
  })
}

test "a date can be reported once it has begun in Kyrgyzstan" {
  with_server(() => {
    move_clock(8h)
    expect report(1, 2, "2027-03-02").text_at("error") == "future_date"
    move_clock(1h)
    expect report(1, 2, "2027-03-02").status() == 201
  })
}

test "a steward reports 1 to 500 sightings at a time, and lists them in pages" {
  with_server(() => {
    for (count, status) in [(0, 400), (501, 400), (500, 201)] {
      batch = List.filled(count, scenes.sighting(1, 1, "2026-06-01"))
      expect scenes.report_all(batch, by: steward()).status() == status
    }

    var sizes = List<Int>()
    listed = all_pages(200, query => {
      page = steward().get("/sightings{query}")
      sizes.push(page.int_at("sightings.size"))
      page
    })

    expect sizes == [200, 200, 100] and Set.of(listed.map(it => copy it.id)).size == 500
    expect listed.all(it => it.reported_by == "aigul")
  })
}
