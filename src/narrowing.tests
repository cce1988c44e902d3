// Lists that are narrowed to a box, on the running server. A scene starts on 2027-03-01.
import server/scenarios { Reply, TestClient }
import ./degrees { Bounds, Degrees }
import ./main
import ./scenes { Item, all_pages, enroll, grant, proposal, report, steward, with_warnings }

with scenarios

fn with_server(scene: fn()) {
  files = [("survey.json", scenes.survey_file)]
  scenarios.run(main.main, settings: scenes.variables, files: files, scene)
}

const today = "2027-03-01"

// An area as it's sent, from its edges in cells.
fn bounds(west: Int, south: Int, east: Int, north: Int) -> Bounds {
  (x, y) = (
    [west, east].map(n => Degrees.units(78_000_000 + n * 10_000)),
    [south, north].map(n => Degrees.units(41_000_000 + n * 10_000)),
  )

  Bounds { west: x[0], south: y[0], east: x[1], north: y[1] }
}

fn ask(recipient: TestClient, route: Str, query: Str) -> Reply {
  recipient.post("/grants/1/{route}{query}", "")
}

fn in_box(recipient: TestClient, route: Str, box: Str, limit: Int = 60) -> List<Item> {
  all_pages(limit, query => ask(recipient, route, "{query}&box={box}"))
}

fn ledger() -> List<Item> {
  all_pages(query => steward().get("/organizations/herders/disclosures{query}"))
}

// Grants four squares, and returns the items of a sighting in each of three of them.
fn three_sightings() -> List<Item> {
  _ = grant("herders", proposal(0, 8, 4))
  [
    Item { id: report(1, 1, "2026-06-01").text_at("ids.0"), area: bounds(0, 0, 4, 4) },
    Item { id: report(5, 1, "2026-06-02").text_at("ids.0"), area: bounds(4, 0, 8, 4) },
    Item { id: report(5, 5, "2026-06-03").text_at("ids.0"), area: bounds(4, 4, 8, 8) },
  ]
}

// The items of a page that has to be the last.
fn only_page(reply: Reply) -> List<Item> {
  expect reply.json_at("next") == "null"
  all_pages(_ => reply)
}

test "a box narrows a fetch, its pages and what goes on record" {
  with_server(() => {
    herders = enroll("herders")
    all = three_sightings()
    expect only_page(ask(herders, "fetch", "?box=78.00,41.00,78.04,41.04")) == all[..1]
    expect ledger().map(it => it.sighting) == [all[0].id]

    east = "?box=78.04,41,78.08,41.08&limit=1"
    first = ask(herders, "fetch", east)
    expect first.int_at("sightings.size") == 1 and first.text_at("sightings.0.id") == all[1].id
    expect ledger().size == 2
    expect only_page(ask(herders, "fetch", "{east}&from={first.text_at("next")}")) == all[2..]
    expect only_page(ask(herders, "fetch", "")) == all and ledger().size == 3

    expect only_page(ask(herders, "fetch", "?box=77.5,40.5,78.04,41.055555")) == all[..1]
    expect ask(herders, "fetch", "?box=-180,-90,180,90").body == ask(herders, "fetch", "").body
    expect ask(herders, "fetch", "?box=79,42,80,43").body == `{"sightings":[],"next":null}`
  })
}

test "a box gets each whole area that it overlaps, and none that it only touches" {
  with_server(() => {
    herders = enroll("herders")
    all = three_sightings()
    for (box, expected) in [
      ("78.039999,41,78.04,41.000001", all[..1]),
      ("78.04,41.039999,78.040001,41.04", all[1..2]),
      ("78.04,41.04,78.040001,41.040001", all[2..]),
      ("78.039999,41.039999,78.040001,41.040001", all[..]),
      ("78,41.04,78.04,41.08", all[..0]),
      ("78.08,41,79,42", all[..0]),
      ("77,40,78,42", all[..0]),
    ] {
      expect in_box(herders, "fetch", box) == expected
    }
  })
}

test "a box that misses the region waits for nothing to be judged" {
  with_server(() => {
    herders = enroll("herders")
    _ = three_sightings()
    expect in_box(herders, "fetch", "78.08,41,78.16,41.08").is_empty()
    expect scenarios.stored_rows("clearances.areas").is_empty()
  })
}

// Returns the ids of a sighting of today in each of the grant's 64 cells, row by row.
fn fill_with_recent() -> List<Text> {
  _ = grant("herders", with_warnings(proposal(0, 8, 1)))
  receipt = scenes.report_all(List.filled_by(64, n => scenes.sighting(n % 8, n / 8, today)))
  List.filled_by(64, n => receipt.text_at("ids.{n}"))
}

const southern_half = "78,41,78.08,41.04"

test "a box narrows warnings, and `limit` counts what's sent" {
  with_server(() => {
    herders = enroll("herders")
    ids = fill_with_recent()
    var sizes = List<Int>()
    warned = all_pages(7, query => {
      reply = ask(herders, "warnings", "{query}&box={southern_half}")
      sizes.push(reply.int_at("warnings.size"))
      reply
    })

    expected = List.filled_by(32, n => {
      west = n % 8 / 4 * 4
      Item { id: ids[n], area: bounds(west, 0, west + 4, 4) }
    })

    expect sizes == [7, 7, 7, 7, 4] and warned == expected.sorted_by(it => it.id[..])
    expect in_box(herders, "fetch", southern_half).is_empty()
    expect ledger()
      == warned.map(it => Item { sighting: it.id, grant: 1, kind: "warning", area: it.area })
  })
}

test "a bad box is refused and records nothing, and a good one gets the grant's refusals" {
  route = each("fetch", "warnings")
  with_server(() => {
    herders = enroll("herders")
    _ = (fill_with_recent(), report(1, 1))
    for box in [
      "",
      "78,41,78.08",
      "a,b,c,d",
      "78.04,41,78.04,41.08",
      "78,41.08,78.08,41",
      "78,41,78.08,91",
      "78.0000001,41,78.08,41.08",
      "{southern_half}&box=79,42,80,43",
      "%ff",
    ] {
      refused = ask(herders, route, "?box={box}")
      expect refused.status() == 400 and refused.text_at("error") == "bad_request"
      expect refused.text_at("field") == "box"
    }

    expect ask(herders, route, "?box").text_at("field") == "box"
    expect ask(herders, route, "?box={southern_half}&limit=0").text_at("field") == "limit"
    _ = steward().delete("/organizations/herders/grants/1")
    for box in [southern_half, "79,42,80,43"] {
      revoked = ask(herders, route, "?box={box}")
      expect revoked.status() == 403 and revoked.text_at("error") == "grant_revoked"
      expect herders.post("/grants/2/{route}?box={box}", "").status() == 404
    }

    expect ledger().is_empty()
  })
}

test "reviews and previews ignore a box" {
  box = each("", "79,42,80,43")
  with_server(() => {
    _ = (enroll("herders"), three_sightings())
    review = "/organizations/herders/grants/1/review"
    expect steward().get("{review}?box={box}").body == steward().get(review).body
    previewed = steward().post("/organizations/herders/preview?box={box}", proposal(0, 8, 4))
    expect previewed.int_at("sightings.size") == 3
  })
}
