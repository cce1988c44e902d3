// What a recipient can't tell from its replies, on the running server.
import server/scenarios { Reply, TestClient, anonymous, day, move_clock }
import server/two_worlds
import ./scenes {
  Proposal, enroll, fetch, grant, proposal, report, review, revoke, steward, today, with_server,
}

with scenarios

// Reports a sighting in one of two cells, and fails if a recipient is sent anything different.
fn check_alike(first: (Int, Int), second: (Int, Int)?) {
  two_worlds.run(with_server, worlds => {
    planners = enroll("planners")
    _ = (report(0, 0), grant("planners", proposal(0, 16, 4)))
    outsiders = [planners, anonymous()]
    _ = if second is some((x, y)) {
      worlds.secretly_either(
        steward(),
        outsiders,
        () => report(first.0, first.1),
        () => report(x, y),
      )
    } else {
      worlds.secretly(steward(), outsiders, () => report(first.0, first.1))
    }

    expect fetch(planners, 1).int_at("sightings.size") == if second is none { 1 } else { 2 }
  })
}

test "a recipient can't tell a lone ledge from the slope that shares its area" {
  check_alike((12, 7), (10, 5))
}

test "a recipient can't tell that a sighting was withheld" { check_alike((9, 0), none) }

// Follows a grant's pages of one sighting each, and returns their bodies.
fn pages_of(recipient: TestClient, number: Int) -> List<Text> {
  var pages = List<Text>(), from = ""
  loop {
    page = fetch(recipient, number, "?limit=1&from={from}")
    pages.push(page.body)
    if page.json_at("next") == "null" { return pages }
    from = page.text_at("next")
  }
}

fn count_shown(recipient: TestClient, number: Int) -> Int {
  fetch(recipient, number).int_at("sightings.size")
}

// The first two grids overlap on the cell (3, 3) alone. The third region has that cell and not the
// other, and the fourth has just the other.
test "a recipient can't tell two cells apart by grants that cross, even once one is revoked" {
  two_worlds.run(with_server, worlds => {
    planners = enroll("planners")
    _ = worlds.secretly_either(
      steward(),
      [planners, anonymous()],
      () => report(3, 3),
      () => report(0, 0),
    )
    _ = grant("planners", proposal(0, 8, 4))
    expect count_shown(planners, 1) == 1
    _ = revoke("planners", 1)
    for terms in [proposal(0, 8, 3), proposal(3, 8, 8), proposal(0, 3, 8)] {
      _ = grant("planners", terms)
    }

    expect [2, 3, 4].map(number => count_shown(planners, number)) == [1, 0, 0]
  })
}

// The second grid puts one of them in a square of 49 cells, and the other in a strip of 8.
test "a recipient can't tell which side of a cut a recent sighting is on, by its delay" {
  two_worlds.run(with_server, worlds => {
    planners = enroll("planners")
    _ = worlds.secretly_either(
      steward(),
      [planners, anonymous()],
      () => report(0, 0, today),
      () => report(7, 0, today),
    )

    _ = (grant("planners", proposal(0, 8, 8)), grant("planners", proposal(0, 8, 7)))
    for days in [0, 29] {
      move_clock(day * days)
      expect count_shown(planners, 1) == 1 and count_shown(planners, 2) == 0
    }
  })
}

test "a recipient learns no more from the day that a delay ends" {
  two_worlds.run(with_server, worlds => {
    planners = enroll("planners")
    _ = worlds.secretly_either(
      steward(),
      [planners, anonymous()],
      () => report(0, 0, today),
      () => report(2, 2, today),
    )

    _ = grant("planners", proposal(0, 6, 3))
    for (days, shown) in [(0, 0), (29, 0), (1, 1)] {
      move_clock(day * days)
      expect count_shown(planners, 1) == shown
    }
  })
}

// A cell whose sightings a grant holds back for this reason, if it comes after the earlier grant.
data HeldBack { x: Int, y: Int, earlier: Proposal, why: Text }

fn each_held_back() -> HeldBack {
  each(
    HeldBack { x: 9, y: 0, earlier: proposal(0, 8, 4), why: "off_habitat" },
    HeldBack { x: 12, y: 7, earlier: proposal(0, 8, 4), why: "recent_sighting" },
    HeldBack { x: 12, y: 7, earlier: proposal(8, 16, 8), why: "telling_absence" },
  )
}

// Makes the two grants, and reports two sightings that the second shows.
fn HeldBack.set_up(self) -> TestClient {
  planners = enroll("planners")
  _ = (report(0, 0, "2027-02-21"), report(0, 0, "2027-02-23"))
  _ = (grant("planners", @earlier), grant("planners", proposal(0, 13, 4)))
  planners
}

// Their dates come before, between and after those two, and on the same days.
fn HeldBack.report(self, count: Int) -> Reply {
  reply =
    scenes.report_all(List.filled_by(count, n => scenes.sighting(@x, @y, "2027-02-{20 + n % 5}")))
  expect review("planners", 2).contains(@why)
  reply
}

test "a recipient can't tell that its pages pass over held-back records" {
  set_time_limit(5m)
  held_back = each_held_back()
  two_worlds.run(with_server, worlds => {
    planners = held_back.set_up()
    _ = worlds.secretly(steward(), [planners, anonymous()], () => held_back.report(5))
    expect pages_of(planners, 2).size == 2
  })
}

test "many pages' worth of held-back records change no page, and no `next`" {
  held_back = each_held_back()
  with_server(() => {
    planners = held_back.set_up()
    before = pages_of(planners, 2)
    for _ in 0..3 { _ = held_back.report(500) }
    expect before.size == 2 and pages_of(planners, 2) == before
  })
}
