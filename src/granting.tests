// Making and listing grants, on the running server.
import json
import server/scenarios { day, move_clock }
import ./degrees { Bounds }
import ./scenes {
  Item, Proposal, bounds, enroll, fetch, grant, items_of, preview, proposal, review, revoke,
  sighting_at, steward, with_server, written,
}

with scenarios

test "an organization lists its own grants, even once they've ended" {
  with_server(() => {
    (planners, students) = (enroll("planners"), enroll("students"))
    for number in 1..=2 {
      expect grant("planners", proposal(0, 8, 4)).int_at("number") == number
    }

    expect revoke("planners", 1).status() == 204
    expect planners.get("/grants").text_at("grants.0.status") == "revoked"
    expect planners.get("/grants").text_at("grants.1.status") == "live"
    move_clock(day * 306)
    expect planners.get("/grants").text_at("grants.1.status") == "expired"
    expect steward().get("/organizations/planners/grants").body == planners.get("/grants").body
    expect students.get("/grants").int_at("grants.size") == 0
  })
}

test "a grant needs an organization, a region, a grid, a period and time to run" {
  with_server(() => {
    terms = proposal(0, 8, 4)
    expect grant("planners", terms).status() == 404
    expect enroll("planners").post("/organizations/planners/grants", json.encode(terms)).status()
      == 403
    expect grant("planners", proposal(8, 0, 4)).text_at("error") == "empty_region"
    expect grant("planners", proposal(16, 20, 4)).text_at("error") == "empty_region"
    expect grant("planners", proposal(0, 8, 0)).status() == 400
    expect grant("planners", proposal(0, 8, 4, last_day: "2025-12-31")).status() == 400
    expired = proposal(0, 8, 4, expires_on: "2027-01-01")
    expect grant("planners", expired).text_at("error") == "already_expired"
  })
}

test "a grant with a 201st pair of a region and a grid is refused, but not its preview" {
  with_server(() => {
    _ = enroll("planners")
    for grid in 1..=200 {
      expect grant("planners", proposal(0, 16, grid)).status() == 201
    }

    expect preview("planners", proposal(0, 16, 201)).status() == 200

    refused = grant("planners", proposal(0, 16, 201))
    expect refused.status() == 409 and refused.text_at("error") == "conflict"
    expect refused.text_at("message")
      == "An organization's grants have at most 200 different pairs of a region and a grid."
    expect grant("planners", proposal(0, 16, 200)).int_at("number") == 201
  })
}

test "a region shrinks to whole cells, and a place on a line is in the cell to its north or east" {
  region = Bounds { west: 78.005, south: 41.005, east: 78.079, north: 41.079 }
  with_server(() => {
    planners = enroll("planners")
    granted = grant("planners", Proposal { ..proposal(0, 8, 4), region })
    expect granted.json_at("region") == written(bounds(1, 1, 7, 7))

    receipt = scenes.report_all([
      sighting_at("78.039999", "41.039999", "2026-06-01"),
      sighting_at("78.04", "41.04", "2026-06-02"),
      sighting_at("78.07", "41.02", "2026-06-03"),
    ])

    shown = [
      Item { id: receipt.text_at("ids.0"), area: bounds(1, 1, 4, 4) },
      Item { id: receipt.text_at("ids.1"), area: bounds(4, 4, 7, 7) },
    ]

    expect items_of(fetch(planners, 1)) == shown
    expect items_of(review("planners", 1)) == shown.map(it => Item { ..it, outcome: "as_granted" })
  })
}

test "a revocation needs a grant, and a preview needs an organization and a whole cell" {
  with_server(() => {
    _ = (enroll("planners"), grant("planners", proposal(0, 8, 4)))
    expect revoke("planners", 9).status() == 404
    expect preview("students", proposal(0, 8, 4)).status() == 404

    region = Bounds { west: 78.001, south: 41, east: 78.019, north: 41.08 }
    refused = preview("planners", Proposal { ..proposal(0, 8, 4), region })
    expect refused.status() == 422 and refused.text_at("error") == "empty_region"
  })
}
