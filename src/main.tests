// How the server starts, and what holds of all its routes.
import json
import server/access_test { Customer }
import server/request_search
import server/scenarios { anonymous, kill, run_command, start, write_file }
import ./scenes {
  Item, Route, ask, bounds, enroll, example_survey, fetch, grant, items_of, preview, proposal,
  report, researcher, review, steward, today, warnings, with_server, written,
}

with scenarios

test "the survey is only needed at the first start" {
  with_server(() => {
    kill()
    start(["SURVEY="])
    expect anonymous().get("/healthz").status() == 200
  })
}

test "the survey can be replaced until the first grant" {
  with_server(() => {
    _ = enroll("planners")
    kill()
    write_file("survey.json", json.encode(Survey { ..example_survey(), minimum_cells: 6 }))
    start([])
    expect grant("planners", proposal(0, 8, 4)).status() == 201
    kill()
    write_file("survey.json", scenes.survey_file)
    refused = run_command("")
    expect refused.exit_code == 2 and refused.stderr.contains("grants were made under")
  })
}

test "a sighting that a smaller survey leaves off the map stays stored, but no grant covers it" {
  western = Survey { ..example_survey(), rows: List.filled(8, "########") }
  with_server(() => {
    planners = enroll("planners")
    (id, _) = (report(1, 1).text_at("ids.0"), report(12, 7))
    write_file("survey.json", json.encode(western))
    start([])
    expect steward().get("/sightings").int_at("sightings.size") == 2
    expect grant("planners", proposal(0, 16, 4)).json_at("region") == written(bounds(0, 0, 8, 8))

    shown = Item { id, area: bounds(0, 0, 4, 4) }
    expect items_of(review("planners", 1)) == [Item { ..shown, outcome: "as_granted" }]
    expect items_of(fetch(planners, 1)) == [shown]
    refused = report(12, 7)
    expect refused.status() == 422 and refused.text_at("error") == "off_map"
  })
}

test "a survey is refused if it leaves the globe, or asks less for a recent sighting" {
  lax = survey.Recent { days: 30, minimum_cells: 4 }
  (wrong, complaint) = each(
    (Survey { ..example_survey(), south: 89.93 }, "past a pole"),
    (Survey { ..example_survey(), recent: lax }, "is less than minimum_cells"),
  )

  with_server(() => {
    kill()
    write_file("survey.json", json.encode(wrong))
    refused = run_command("")
    expect refused.exit_code == 2 and refused.stderr.contains(complaint)
  })
}

fn set_up_customer(name: Str) -> Customer {
  recipient = enroll(name)
  terms = proposal(0, 8, 4, warnings: true)
  _ = (report(3, 0), preview(name, terms), grant(name, terms))
  _ = (report(3, 0, today), fetch(recipient, 1), warnings(recipient, 1))
  for route in Route.all { _ = ask(recipient, route, 1, "?box=78,41,78.04,41.04") }

  Customer {
    people: [recipient],
    staff: [steward(), researcher()],
    staff_only: ["/organizations/*", "/sightings/*"],
    refused: [(researcher(), "/organizations/*"), (researcher(), "GET DELETE /sightings/*")],
  }
}

test "each route keeps organizations apart" {
  set_time_limit(5m)

  // Each set-up reports sightings, which the other organization's grant rightly shows too.
  access_test.run(with_server, set_up_customer, [
    :shared_reply("POST /grants/:number/fetch"),
    :shared_reply("POST /grants/:number/warnings"),
  ])
}

test "no sequence of requests breaks a rule" (seed: request_search.Seed) {
  request_search.run(with_server, seed, set_up_customer)
}
