// Lists that are narrowed to a box, on the running server.
import json
import random
import tasks
import server/scenarios { Reply, TestClient, anonymous, day, move_clock }
import server/two_worlds
import ./degrees { Bounds }
import ./scenes {
  Item, Proposal, Route, all_pages, ask, bounds, enroll, example_survey, fetch, grant, items_of,
  on_record, preview, promised, proposal, report, review, revoke, sighting_at, steward, today,
  warnings, with_server, with_survey, withdraw,
}
import ./sketches
import ./survey { Survey }

with scenarios

fn in_box(recipient: TestClient, route: Route, box: Str, limit: Int = 60) -> List<Item> {
  all_pages(limit, query => ask(recipient, route, 1, "{query}&box={box}"))
}

// Grants four squares, and returns the items of a sighting in each of three of them.
fn three_sightings() -> List<Item> {
  _ = grant("herders", proposal(0, 8, 4))
  [
    Item { id: report(1, 1, "2026-06-01").text_at("ids.0"), area: bounds(0, 0, 4, 4) },
    Item { id: report(5, 1, "2026-06-02").text_at("ids.0"), area: bounds(4, 0, 8, 4) },
    Item { id: report(5, 5, "2026-06-03").text_at("ids.0"), area: bounds(4, 4, 8, 8) },
  ]
}

// The items of a page that has to be the last.
fn only_page(reply: Reply) -> List<Item> {
  expect reply.json_at("next") == "null"
  items_of(reply)
}

test "a box narrows a fetch, its pages and what goes on record" {
  with_server(() => {
    herders = enroll("herders")
    all = three_sightings()
    expect only_page(fetch(herders, 1, "?box=78.00,41.00,78.04,41.04")) == all[..1]
    expect on_record("herders").map(it => it.sighting) == [all[0].id]

    east = "?box=78.04,41,78.08,41.08&limit=1"
    first = fetch(herders, 1, east)
    expect first.int_at("sightings.size") == 1 and first.text_at("sightings.0.id") == all[1].id
    expect on_record("herders").size == 2
    second = fetch(herders, 1, "{east}&from={first.text_at("next")}")
    expect items_of(second) == all[2..]
    expect only_page(fetch(herders, 1, "{east}&from={second.text_at("next")}")).is_empty()
    expect only_page(fetch(herders, 1)) == all and on_record("herders").size == 3

    expect only_page(fetch(herders, 1, "?box=77.5,40.5,78.04,41.055555")) == all[..1]
    expect fetch(herders, 1, "?box=-180,-90,180,90").body == fetch(herders, 1).body
    expect fetch(herders, 1, "?box=79,42,80,43").body == `{"sightings":[],"next":null}`
  })
}

test "a box gets each whole area that it overlaps, and none that it only touches" {
  with_server(() => {
    herders = enroll("herders")
    all = three_sightings()
    for (box, expected) in [
      ("78.039999,41,78.04,41.000001", all[..1]),
      ("78.04,41.039999,78.040001,41.04", all[1..2]),
      ("78.04,41.04,78.040001,41.040001", all[2..]),
      ("78.039999,41.039999,78.040001,41.040001", all[..]),
      ("78,41.04,78.04,41.08", all[..0]),
      ("78.08,41,79,42", all[..0]),
      ("77,40,78,42", all[..0]),
    ] {
      expect in_box(herders, :fetch, box) == expected
    }
  })
}

test "a box that misses the region waits for nothing to be judged" {
  with_server(() => {
    herders = enroll("herders")
    _ = three_sightings()
    expect in_box(herders, :fetch, "78.08,41,78.16,41.08").is_empty()
    expect scenarios.stored_rows("clearances.areas").is_empty()
  })
}

// Returns the ids of a sighting of today in each of the grant's 64 cells, row by row.
fn fill_with_recent() -> List<Text> {
  _ = grant("herders", proposal(0, 8, 1, warnings: true))
  receipt = scenes.report_all(List.filled_by(64, n => scenes.sighting(n % 8, n / 8, today)))
  List.filled_by(64, n => receipt.text_at("ids.{n}"))
}

const southern_half = "78,41,78.08,41.04"

test "a box narrows warnings, and `limit` counts what's sent" {
  with_server(() => {
    herders = enroll("herders")
    ids = fill_with_recent()
    var sizes = List<Int>()
    warned = all_pages(7, query => {
      reply = warnings(herders, 1, "{query}&box={southern_half}")
      sizes.push(reply.int_at("warnings.size"))
      reply
    })

    expected = List.filled_by(32, n => {
      west = n % 8 / 4 * 4
      Item { id: ids[n], area: bounds(west, 0, west + 4, 4) }
    })

    expect sizes == [7, 7, 7, 7, 4] and warned == expected.sorted_by(it => it.id[..])
    expect in_box(herders, :fetch, southern_half).is_empty()
    expect on_record("herders")
      == warned.map(it => Item { sighting: it.id, grant: 1, kind: "warning", area: it.area })
  })
}

test "a bad box is refused and records nothing, and a good one gets the grant's refusals" {
  route = each(Route.all)
  with_server(() => {
    herders = enroll("herders")
    _ = (fill_with_recent(), report(1, 1))
    for box in [
      "",
      "78,41,78.08",
      "a,b,c,d",
      "78.04,41,78.04,41.08",
      "78,41.08,78.08,41",
      "78,41,78.08,91",
      "78.0000001,41,78.08,41.08",
      "{southern_half}&box=79,42,80,43",
      "%ff",
    ] {
      refused = ask(herders, route, 1, "?box={box}")
      expect refused.status() == 400 and refused.text_at("error") == "bad_request"
      expect refused.text_at("field") == "box"
    }

    expect ask(herders, route, 1, "?box").text_at("field") == "box"
    expect ask(herders, route, 1, "?box={southern_half}&limit=0").text_at("field") == "limit"
    _ = revoke("herders", 1)
    for box in [southern_half, "79,42,80,43"] {
      revoked = ask(herders, route, 1, "?box={box}")
      expect revoked.status() == 403 and revoked.text_at("error") == "grant_revoked"
      expect ask(herders, route, 2, "?box={box}").status() == 404
    }

    expect on_record("herders").is_empty()
  })
}

test "a bad box is refused before a grant that has ended, and that before one without warnings" {
  with_server(() => {
    herders = enroll("herders")
    _ = (grant("herders", proposal(0, 8, 4)), revoke("herders", 1))
    revoked = warnings(herders, 1)
    expect revoked.status() == 403 and revoked.text_at("error") == "grant_revoked"

    refused = ask(herders, each(Route.all), each(1, 9), "?box=x")
    expect refused.status() == 400 and refused.text_at("field") == "box"
  })
}

test "a box works west and south of zero degrees" {
  with_survey(json.encode(Survey { ..example_survey(), west: -0.08, south: -0.04 }), () => {
    herders = enroll("herders")
    region = Bounds { west: -0.08, south: -0.04, east: 0, north: 0.04 }
    _ = grant("herders", Proposal { ..proposal(0, 8, 4), region })
    id = scenes.report_all([sighting_at("-0.000001", "-0.000001", "2026-06-01")]).text_at("ids.0")

    expect in_box(herders, :fetch, "0,0,0.01,0.01").is_empty() and on_record("herders").is_empty()
    expect in_box(herders, :fetch, "-0.04,-0.04,-0.039999,-0.039999")
      == [Item { id, area: Bounds { west: -0.04, south: -0.04, east: 0, north: 0 } }]
  })
}

test "reviews and previews ignore a box" {
  box = each("", "79,42,80,43")
  with_server(() => {
    _ = (enroll("herders"), three_sightings())
    expect review("herders", 1, "?box={box}").body == review("herders", 1).body
    previewed = preview("herders", proposal(0, 8, 4), "?box={box}")
    expect previewed.int_at("sightings.size") == 3
  })
}

// Recent sightings at (5, 5) and (10, 5) are delayed, and a month later they're listed among those
// that never were. The box has a few of each kind, and leaves out many.
test "pages that are far apart in a long list have just what the review shows in the box" {
  set_time_limit(2m)
  (route, days, limit) =
    each((Route.fetch, 0, 3), (Route.fetch, 30, 3), (Route.fetch, 30, 200), (Route.warnings, 0, 60))
  with_server(() => {
    herders = enroll("herders")
    _ = grant("herders", proposal(0, 16, 4, warnings: true))
    dates = ["2026-06-01", "2027-02-28", today]
    for _ in 0..3 {
      _ = scenes.report_all(List.filled_by(500, n => {
        (x, y) = (if n < 8 { [(5, 1), (5, 5)] } else { [(1, 5), (10, 5)] })[n % 2]
        scenes.sighting(x, y, dates[n % 3])
      }))
    }

    move_clock(day * days)
    whole = promised("herders", route, 1, limit: 200)
    sent = in_box(herders, route, "78.05,41.03,78.06,41.05", limit)
    expect sent == whole.filter(it => it.overlaps(bounds(5, 3, 6, 5)))
    expect sent.size >= 12 and whole.size - sent.size > 402
    expect on_record("herders").map(it => it.sighting) == sent.map(it => copy it.id).sorted()
  })
}

// The list is read in runs of 201, as box_search.stet says.
test "an item at either end of a run is sent once" {
  before = each(199..=202)
  with_server(() => {
    herders = enroll("herders")
    _ = scenes.report_all(List.filled(before, scenes.sighting(1, 5, "2026-05-31")))
    all = three_sightings()
    expect only_page(fetch(herders, 1, "?box=78,41,78.08,41.04&limit=3")) == all[..2]
    expect in_box(herders, :fetch, "78,41,78.08,41.04", 2) == all[..2]
  })
}

test "a recipient can't close in on a sighting by shrinking a box" {
  (route, date) = each((Route.fetch, "2026-06-01"), (Route.warnings, today))
  two_worlds.run(with_server, worlds => {
    herders = enroll("herders")
    _ = worlds.secretly_either(
      steward(),
      [herders, anonymous()],
      () => report(0, 0, date),
      () => report(2, 2, date),
    )
    _ = grant("herders", proposal(0, 6, 3, warnings: true))
    for box in ["78,41,78.01,41.01", "78.02,41.02,78.03,41.03", "78.004,41.004,78.006,41.006"] {
      expect in_box(herders, route, box).size == 1
    }

    // Only the warning's area takes this in, and the one that's delayed mustn't show through.
    expect in_box(herders, route, "78.03,41,78.06,41.03").size == Int(route is :warnings)
  })
}

test "held-back records in a box change no page of it, and no `next`" {
  (x, y) = each((9, 0), (5, 5))  // One is off habitat, and the other is delayed.
  with_server(() => {
    herders = enroll("herders")
    _ = grant("herders", proposal(0, 16, 4))
    _ = (report(1, 1, "2027-02-21"), report(1, 1, "2027-02-23"))
    query = "?box=78,41,78.16,41.08&limit=1"
    var queries: List<Text> = [copy query]
    for at in 0..2 {
      queries.push("{query}&from={fetch(herders, 1, queries[at]).text_at("next")}")
    }

    before = queries.map(it => fetch(herders, 1, it).body)
    _ = scenes.report_all(List.filled_by(500, n => scenes.sighting(x, y, "2027-02-{20 + n % 5}")))
    expect before[2] == `{"sightings":[],"next":null}`
    expect queries.map(it => fetch(herders, 1, it).body) == before
  })
}

test "whatever fails, boxes that are asked for at once record only what's in them" {
  with_server(() => {
    herders = enroll("herders")
    all = three_sightings()
    boxes = ["78,41,78.04,41.04", "78,41,78.08,41.04"]
    replies = simulate(() => tasks.map(boxes, box => fetch(herders, 1, "?box={box}")))
    recorded = on_record("herders").map(it => it.sighting)
    for at, reply in replies {
      if reply.end is :status(200) {
        expect only_page(reply) == all[..=at] and all[..=at].all(it => recorded.has(it.id))
      }
    }

    expect in_box(herders, :fetch, boxes[1]) == all[..2] and on_record("herders").size == 2
  })
}

test "a box's `next` doesn't tell whether a later sighting's area overlaps it" {
  route = each(Route.all)
  with_server(() => {
    herders = enroll("herders")
    _ = grant("herders", proposal(0, 8, 4, warnings: true))
    both = [
      Item { id: report(1, 1, "2027-02-28").text_at("ids.0"), area: bounds(0, 0, 4, 4) },
      Item { id: report(5, 5, today).text_at("ids.0"), area: bounds(4, 4, 8, 8) },
    ]

    (narrow, wide) = ("?box=78,41,78.04,41.08", "?box=78,41,78.040001,41.08")
    first = ask(herders, route, 1, "{narrow}&limit=1")
    expect first.body == ask(herders, route, 1, "{wide}&limit=1").body
    expect items_of(first) == both[..1]

    onward = "&limit=1&from={first.text_at("next")}"
    expect only_page(ask(herders, route, 1, "{narrow}{onward}")).is_empty()
    expect on_record("herders").map(it => it.sighting) == [both[0].id]
    second = ask(herders, route, 1, "{wide}{onward}")
    expect items_of(second) == both[1..] and on_record("herders").size == 2
    expect only_page(ask(herders, route, 1, "{wide}&limit=1&from={second.text_at("next")}"))
      .is_empty()
    expect only_page(ask(herders, route, 1, "{wide}&limit=3")) == both
    expect only_page(ask(herders, route, 1, "?limit=2")) == both
  })
}

// If the replies would be the same without a sighting, then they've told nothing of it.
test "what boxes are sent depends only on the sightings that are on record" (seed: u64) {
  var rng = random.new(seed)
  sightings = List.filled_by(12, _ => {
    scenes.sighting(rng.below(8), rng.below(8), "2027-02-{26 + rng.below(3)}")
  })

  asked = List.filled_by(3, _ => {
    (Route.all[rng.below(2)], "?box={sketches.random_box(edit rng)}&limit={1 + rng.below(2)}")
  })

  mistaken = rng.below(6)
  with_server(() => {
    herders = enroll("herders")
    (_, receipt) =
      (grant("herders", proposal(0, 8, 4, warnings: true)), scenes.report_all(sightings))

    // Some are withdrawn once the pages have been found, and before they're sent.
    (replies, _) = tasks.all(
      () => tasks.map(asked, ((route, query)) => ask(herders, route, 1, query)),
      () => {
        _ = tasks.sleep(100ms)
        for n in 0..mistaken { _ = withdraw(receipt.text_at("ids.{n}")) }
      },
    )

    recorded = on_record("herders").map(it => it.sighting)
    for n in 0..sightings.size {
      id = receipt.text_at("ids.{n}")
      if not recorded.has(id) { _ = withdraw(id) }
    }

    for at, (route, query) in asked {
      expect replies[at].status() == 200 and ask(herders, route, 1, query).body == replies[at].body
    }
  })
}

test "a box's page that's found again is still sent once for its idempotency key" {
  with_server(() => {
    herders = enroll("herders").with_header("idempotency-key", "the-same-key-each-time")
    all = three_sightings()
    query = "?box=78,41,78.08,41.08&limit=1"
    (reply, _) = tasks.all(
      () => fetch(herders, 1, query),
      () => {
        _ = tasks.sleep(100ms)
        withdraw(all[0].id)
      },
    )

    expect items_of(reply) == all[1..2] and not reply.contains(all[0].id)
    expect fetch(herders, 1, query).body == reply.body and on_record("herders").size == 1
  })
}
