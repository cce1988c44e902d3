// Reviews and previews, on the running server.
import server/scenarios { day, move_clock }
import ./scenes {
  Proposal, enroll, grant, preview, proposal, report, review, revoke, with_server, withdraw,
}

with scenarios

// Makes the grants to a new organization, and sums up what the last does with a new sighting.
fn verdict(x: Int, y: Int, proposals: [Proposal]) -> Text {
  id = report(x, y).text_at("ids.0")
  _ = enroll(id)
  for terms in proposals { expect grant(id, terms).status() == 201 }
  reviewed = review(id, proposals.size)
  expect withdraw(id).status() == 204
  outcome = reviewed.text_at("sightings.0.outcome")
  if reviewed.int_at("sightings.0.reasons.size") == 0 { return outcome }
  "{outcome}: {reviewed.text_at("sightings.0.reasons.0.code")}"
}

test "the steward is told why a record is coarsened or withheld" {
  with_server(() => {
    expect verdict(0, 0, [proposal(0, 16, 4)]) == "as_granted"
    expect verdict(12, 7, [proposal(0, 16, 4)]) == "coarsened: sparse_habitat"
    expect verdict(10, 5, [proposal(0, 16, 4)]) == "coarsened: shields_neighbor"
    expect verdict(3, 0, [proposal(3, 8, 4)]) == "coarsened: grant_border"
    expect verdict(3, 0, [proposal(0, 8, 4), proposal(0, 8, 3)]) == "coarsened: earlier_grants"
    expect verdict(12, 7, [proposal(12, 16, 4)]) == "withheld: small_region"
    expect verdict(3, 0, [proposal(0, 8, 4), proposal(3, 8, 4)]) == "withheld: earlier_grants"
    expect verdict(0, 0, [proposal(0, 8, 4), proposal(0, 3, 4)]) == "withheld: telling_absence"
    expect verdict(9, 0, [proposal(0, 16, 4)]) == "withheld: off_habitat"
  })
}

test "a grant that has expired or been revoked still counts, but another organization's doesn't" {
  with_server(() => {
    _ = (enroll("planners"), enroll("students"), report(3, 0))
    _ = grant("planners", proposal(0, 8, 4, expires_on: "2027-03-02"))
    if each(true, false) { move_clock(day) } else { _ = revoke("planners", 1) }

    for name in ["planners", "students"] { _ = grant(name, proposal(3, 8, 8)) }
    expect review("planners", 2).text_at("sightings.0.reasons.0.message")
      == "The whole region, together with earlier grants, would leave 4 habitat cells possible, and the minimum is 5."
    expect review("students", 1).contains("as_granted")
  })
}

test "a preview shows what a grant would do, and doesn't count as one" {
  with_server(() => {
    _ = (enroll("planners"), report(3, 0), report(12, 7), report(3, 0, "2025-12-31"))
    expect preview("planners", proposal(0, 8, 4)).status() == 200
    previewed = preview("planners", proposal(0, 8, 3))
    expect previewed.int_at("sightings.size") == 1 and previewed.contains("as_granted")
    _ = grant("planners", proposal(0, 8, 3))
    expect review("planners", 1).body == previewed.body
  })
}
