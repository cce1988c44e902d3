// Making and listing grants, on the running server.
import json
import server/scenarios { day, move_clock }
import ./scenes { enroll, grant, proposal, revoke, steward, with_server }

with scenarios

test "an organization lists its own grants, even once they've ended" {
  with_server(() => {
    (planners, students) = (enroll("planners"), enroll("students"))
    for number in 1..=2 {
      expect grant("planners", proposal(0, 8, 4)).int_at("number") == number
    }

    expect revoke("planners", 1).status() == 204
    expect planners.get("/grants").text_at("grants.0.status") == "revoked"
    expect planners.get("/grants").text_at("grants.1.status") == "live"
    move_clock(day * 306)
    expect planners.get("/grants").text_at("grants.1.status") == "expired"
    expect steward().get("/organizations/planners/grants").body == planners.get("/grants").body
    expect students.get("/grants").int_at("grants.size") == 0
  })
}

test "a grant needs an organization, a region, a grid, a period and time to run" {
  with_server(() => {
    terms = proposal(0, 8, 4)
    expect grant("planners", terms).status() == 404
    expect enroll("planners").post("/organizations/planners/grants", json.encode(terms)).status()
      == 403
    expect grant("planners", proposal(8, 0, 4)).text_at("error") == "empty_region"
    expect grant("planners", proposal(16, 20, 4)).text_at("error") == "empty_region"
    expect grant("planners", proposal(0, 8, 0)).status() == 400
    expect grant("planners", proposal(0, 8, 4, last_day: "2025-12-31")).status() == 400
    expired = proposal(0, 8, 4, expires_on: "2027-01-01")
    expect grant("planners", expired).text_at("error") == "already_expired"
  })
}
