// These tests run the real server on a simulated network, disk and clock.
import server/scenarios { Reply, anonymous, day, kill, move_clock, run_command, start, write_file }
import ./scenes { enroll, grant, proposal, report, researcher, steward }

with scenarios

fn with_server(scene: fn()) {
  scenarios.run(
    main,
    settings: scenes.variables,
    files: [("survey.json", scenes.survey_file)],
    scene,
  )
}

test "an organization's name stays taken after a crash" {
  with_server(() => {
    _ = enroll("planners")
    kill()
    start([])
    expect steward().post("/organizations", `{"name":"planners"}`).status() == 409
    expect steward().post("/organizations", `{"name":"Planners"}`).status() == 400
  })
}

test "only a steward adds an organization" {
  with_server(() => {
    expect enroll("planners").post("/organizations", `{"name":"more"}`).status() == 403
    expect anonymous().post("/organizations", `{"name":"more"}`).status() == 401
  })
}

test "the survey is only needed at the first start" {
  with_server(() => {
    kill()
    start(["SURVEY="])
    expect anonymous().get("/healthz").status() == 200
  })
}

test "a steward reads and withdraws what a researcher reports" {
  with_server(() => {
    id = report(1, 2).text_at("ids.0")
    listed = steward().get("/sightings")
    expect listed.json_at("sightings.0.latitude") == "41.025000"
    expect listed.text_at("sightings.0.reported_by") == "bakyt"
    for other in [researcher(), enroll("planners")] {
      expect other.get("/sightings").status() == 403
      expect other.delete("/sightings/{id}").status() == 403
    }

    expect steward().delete("/sightings/{id}").status() == 204
    expect steward().get("/sightings").int_at("sightings.size") == 0
  })
}

test "a batch with a sighting off the map saves nothing" {
  with_server(() => {
    swapped = researcher().post(
      "/sightings",
      """
        \{"sightings": [
          \{"date": "2026-06-01", "latitude": 41.01, "longitude": 78.01},
          \{"date": "2026-06-01", "latitude": 78.01, "longitude": 41.01}
        ]}
        """,
    )

    expect swapped.text_at("message") == "sightings[1] is off the habitat map"
    expect steward().get("/sightings").int_at("sightings.size") == 0
  })
}

test "a date can be reported once it has begun in Kyrgyzstan" {
  with_server(() => {
    move_clock(8h)
    expect report(1, 2, "2027-03-02").text_at("error") == "future_date"
    move_clock(1h)
    expect report(1, 2, "2027-03-02").status() == 201
  })
}

test "an organization lists its own grants, even once they've ended" {
  with_server(() => {
    (planners, students) = (enroll("planners"), enroll("students"))
    for number in 1..=2 {
      expect grant("planners", proposal(0, 8, 4)).int_at("number") == number
    }

    expect steward().delete("/organizations/planners/grants/1").status() == 204
    expect planners.get("/grants").text_at("grants.0.status") == "revoked"
    expect planners.get("/grants").text_at("grants.1.status") == "live"
    move_clock(day * 306)
    expect planners.get("/grants").text_at("grants.1.status") == "expired"
    expect steward().get("/organizations/planners/grants").body == planners.get("/grants").body
    expect students.get("/grants").int_at("grants.size") == 0
  })
}

test "a grant needs an organization, a region, a grid, a period and time to run" {
  with_server(() => {
    terms = proposal(0, 8, 4)
    expect grant("planners", terms).status() == 404
    expect enroll("planners").post("/organizations/planners/grants", terms).status() == 403
    expect grant("planners", proposal(8, 0, 4)).text_at("error") == "empty_region"
    expect grant("planners", proposal(16, 20, 4)).text_at("error") == "empty_region"
    expect grant("planners", proposal(0, 8, 0)).status() == 400
    expect grant("planners", terms.replace("2027-12-31", "2025-12-31")).status() == 400
    expect grant("planners", terms.replace("2028", "2027")).text_at("error") == "already_expired"
  })
}

test "the survey can be replaced until the first grant" {
  with_server(() => {
    _ = enroll("planners")
    kill()
    write_file("survey.json", scenes.survey_file.replace(": 5,", ": 6,"))
    start([])
    expect grant("planners", proposal(0, 8, 4)).status() == 201
    kill()
    write_file("survey.json", scenes.survey_file)
    refused = run_command("")
    expect refused.exit_code == 2 and refused.stderr.contains("grants were made under")
  })
}

fn review(number: Int) -> Reply {
  steward().get("/organizations/planners/grants/{number}/review")
}

// Makes the grants to a new organization, and sums up what the last does with a new sighting.
fn verdict(x: Int, y: Int, proposals: [Text]) -> Text {
  id = report(x, y).text_at("ids.0")
  _ = enroll(id)
  for terms in proposals { expect grant(id, terms).status() == 201 }
  reviewed = steward().get("/organizations/{id}/grants/{proposals.size}/review")
  expect steward().delete("/sightings/{id}").status() == 204
  outcome = reviewed.text_at("sightings.0.outcome")
  if reviewed.int_at("sightings.0.reasons.size") == 0 { return outcome }
  "{outcome}: {reviewed.text_at("sightings.0.reasons.0.code")}"
}

test "the steward is told why a record is coarsened or withheld" {
  with_server(() => {
    expect verdict(0, 0, [proposal(0, 16, 4)]) == "as_granted"
    expect verdict(12, 7, [proposal(0, 16, 4)]) == "coarsened: sparse_habitat"
    expect verdict(10, 5, [proposal(0, 16, 4)]) == "coarsened: shields_neighbor"
    expect verdict(3, 0, [proposal(3, 8, 4)]) == "coarsened: grant_border"
    expect verdict(3, 0, [proposal(0, 8, 4), proposal(0, 8, 3)]) == "coarsened: earlier_grants"
    expect verdict(12, 7, [proposal(12, 16, 4)]) == "withheld: small_region"
    expect verdict(3, 0, [proposal(0, 8, 4), proposal(3, 8, 4)]) == "withheld: earlier_grants"
    expect verdict(0, 0, [proposal(0, 8, 4), proposal(0, 3, 4)]) == "withheld: telling_absence"
    expect verdict(9, 0, [proposal(0, 16, 4)]) == "withheld: off_habitat"
  })
}

test "a grant that has expired or been revoked still counts, but another organization's doesn't" {
  with_server(() => {
    _ = (enroll("planners"), enroll("students"), report(3, 0))
    _ = grant("planners", proposal(0, 8, 4).replace("2028-01-01", "2027-03-02"))
    if each(true, false) {
      move_clock(day)
    } else {
      _ = steward().delete("/organizations/planners/grants/1")
    }

    for name in ["planners", "students"] { _ = grant(name, proposal(3, 8, 8)) }
    expect review(2).text_at("sightings.0.reasons.0.message")
      == "The whole region, together with earlier grants, would leave 4 habitat cells possible, and the minimum is 5."
    expect steward().get("/organizations/students/grants/1/review").contains("as_granted")
  })
}

test "a preview shows what a grant would do, and doesn't count as one" {
  with_server(() => {
    _ = (enroll("planners"), report(3, 0), report(12, 7), report(3, 0, "2025-12-31"))
    expect steward().post("/organizations/planners/preview", proposal(0, 8, 4)).status() == 200
    previewed = steward().post("/organizations/planners/preview", proposal(0, 8, 3))
    expect previewed.int_at("sightings.size") == 1 and previewed.contains("as_granted")
    _ = grant("planners", proposal(0, 8, 3))
    expect review(1).body == previewed.body
  })
}
