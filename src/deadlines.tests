// Requests that run out of time, on the running server. Judging takes no time in a scene, so a slow
// disk keeps the clerk busy instead.
import server/scenarios { TestClient, set_disk_fault }
import ./main
import ./scenes { enroll, grant, proposal, report, with_warnings }

with scenarios

fn with_server(scene: fn()) {
  files = [("survey.json", scenes.survey_file)]
  scenarios.run(main.main, settings: scenes.variables, files: files, scene)
}

// Returns an organization with a grant that has yet to judge a sighting of today.
fn set_up(name: Str) -> TestClient {
  recipient = enroll(name).with_timeout(5m)
  _ = (grant(name, with_warnings(proposal(0, 8, 4))), report(1, 1, "2027-03-01"))
  recipient
}

// The clerk saves twice, so it ends between the last step and the time limit.
test "a page that's judged just too late gets 503" {
  route = each("fetch", "warnings")
  with_server(() => {
    herders = set_up("herders")
    set_disk_fault(:slow(14.7s))
    expect herders.post("/grants/1/{route}", "").status() == 503
    set_disk_fault(:ok)
    expect herders.post("/grants/1/{route}", "").status() == 200
  })
}
