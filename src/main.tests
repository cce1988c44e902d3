// These tests run the real server on a simulated network, disk and clock.
import server/scenarios { anonymous, kill, start }
import ./scenes { enroll, steward }

with scenarios

fn with_server(scene: fn()) {
  scenarios.run(
    main,
    settings: scenes.variables,
    files: [("survey.json", scenes.survey_file)],
    scene,
  )
}

test "an organization's name stays taken after a crash" {
  with_server(() => {
    _ = enroll("planners")
    kill()
    start([])
    expect steward().post("/organizations", `{"name":"planners"}`).status() == 409
    expect steward().post("/organizations", `{"name":"Planners"}`).status() == 400
  })
}

test "only a steward adds an organization" {
  with_server(() => {
    expect enroll("planners").post("/organizations", `{"name":"more"}`).status() == 403
    expect anonymous().post("/organizations", `{"name":"more"}`).status() == 401
  })
}

test "the survey is only needed at the first start" {
  with_server(() => {
    kill()
    start(["SURVEY="])
    expect anonymous().get("/healthz").status() == 200
  })
}
