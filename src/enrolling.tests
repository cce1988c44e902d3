// Organizations and their tokens, on the running server.
import server/scenarios { anonymous, kill, start }
import ./scenes { enroll, fetch, grant, proposal, steward, with_server }

with scenarios

test "an organization's name stays taken after a crash" {
  with_server(() => {
    _ = enroll("planners")
    kill()
    start([])
    expect steward().post("/organizations", `{"name":"planners"}`).status() == 409
    expect steward().post("/organizations", `{"name":"Planners"}`).status() == 400
  })
}

test "only a steward adds an organization" {
  with_server(() => {
    expect enroll("planners").post("/organizations", `{"name":"more"}`).status() == 403
    expect anonymous().post("/organizations", `{"name":"more"}`).status() == 401
  })
}

test "a new token shuts out the old one, and keeps the organization's grants" {
  with_server(() => {
    leaked = enroll("planners")
    _ = grant("planners", proposal(0, 8, 4))
    token = steward().post("/organizations/planners/token", "").text_at("token")
    expect fetch(leaked, 1).status() == 401
    expect fetch(scenes.bearing("renewed", token), 1).status() == 200
    expect steward().get("/organizations").json_at("organizations") == `["planners"]`
  })
}

test "organizations are listed by name, in pages" {
  with_server(() => {
    for name in ["a", "c", "b"] { _ = enroll(name) }
    first = steward().get("/organizations?limit=2")
    expect first.json_at("organizations") == `["a","b"]`
    expect steward().get("/organizations?limit=2&from={first.text_at("next")}").body
      == `{"organizations":["c"],"next":null}`
  })
}
