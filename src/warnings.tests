// Early warnings, on the running server. A scene starts on 2027-03-01.
import json
import tasks
import server/scenarios { Reply, TestClient, anonymous, day, kill, move_clock, start }
import server/two_worlds
import ./main
import ./scenes { all_pages, enroll, grant, report, steward }

with scenarios

fn with_server(scene: fn()) {
  files = [("survey.json", scenes.survey_file)]
  scenarios.run(main.main, settings: scenes.variables, files: files, scene)
}

// Terms for the cells that are west of `east` and south of `north`.
fn plain_terms(east: Int, north: Int, grid: Int) -> Text {
  scenes.proposal(0, east, grid).replace("41.08", "41.{north.zero_pad(2)}")
}

fn terms(east: Int, north: Int, grid: Int, warnings: Str = "true") -> Text {
  scenes.with_warnings(plain_terms(east, north, grid), warnings)
}

test "both lists of grants show the option, which is off unless it's asked for" {
  with_server(() => {
    herders = enroll("herders")
    expect grant("herders", plain_terms(6, 3, 3)).json_at("warnings") == "false"
    expect grant("herders", terms(6, 3, 3)).json_at("warnings") == "true"
    for listed in [herders.get("/grants"), steward().get("/organizations/herders/grants")] {
      expect [0, 1].map(at => listed.json_at("grants.{at}.warnings")) == ["false", "true"]
    }
  })
}

test "the option has to be true or false" {
  wrong = terms(3, 3, 3, each(`"yes"`, "1", "null"))
  with_server(() => {
    _ = enroll("herders")
    expect grant("herders", wrong).status() == 400
    expect steward().post("/organizations/herders/preview", wrong).status() == 400
  })
}

const today = "2027-03-01"

// An area as it's sent, from its edges in cells.
fn bounds(west: Int, south: Int, east: Int, north: Int) -> Text {
  (x, y) = ([west, east].map(n => n.zero_pad(2)), [south, north].map(n => n.zero_pad(2)))
  "\{\"west\":78.{x[0]}0000,\"south\":41.{y[0]}0000,\"east\":78.{x[1]}0000,\"north\":41.{y[1]}0000}"
}

fn review(number: Int) -> Reply {
  steward().get("/organizations/herders/grants/{number}/review")
}

// The codes of the first entry's reasons.
fn reasons(reviewed: Reply) -> List<Text> {
  count = reviewed.int_at("sightings.0.reasons.size")
  List.filled_by(count, at => reviewed.text_at("sightings.0.reasons.{at}.code"))
}

test "a review has a warning's area just while the sighting is recent" {
  with_server(() => {
    _ = (enroll("herders"), report(1, 1, "2027-01-30"), report(1, 1, "2027-01-31"))
    _ = grant("herders", terms(6, 3, 3))
    reviewed = review(1)
    expect not reviewed.json_at("sightings.0").contains("warning")
    expect reviewed.text_at("sightings.1.outcome") == "delayed"
    expect reviewed.json_at("sightings.1.warning_area") == bounds(0, 0, 6, 3)
    expect not reviewed.contains("no_safe_warning")
  })
}

test "a review says nothing of warnings unless the grant has them" {
  with_server(() => {
    _ = (enroll("herders"), report(1, 1, today), grant("herders", plain_terms(each(3, 6), 3, 3)))
    expect reasons(review(1)) == ["recent_sighting"] and not review(1).body.contains("warning")
  })
}

test "a review and a preview say that a small region has no safe warning" {
  with_server(() => {
    (herders, _) = (enroll("herders"), report(1, 1, today))
    previewed = steward().post("/organizations/herders/preview", terms(3, 3, 3))
    expect reasons(previewed) == ["recent_sighting", "no_safe_warning"]
    expect not previewed.contains("warning_area")
    _ = grant("herders", terms(3, 3, 3))
    expect review(1).body == previewed.body and warnings(herders, 1).body == no_warnings
  })
}

fn warnings(recipient: TestClient, number: Int, query: Str = "") -> Reply {
  recipient.post("/grants/{number}/warnings{query}", "")
}

fn fetch(recipient: TestClient, number: Int) -> Reply {
  recipient.post("/grants/{number}/fetch", "")
}

fn ledger() -> Reply { steward().get("/organizations/herders/disclosures") }

const no_warnings = `{"warnings":[],"next":null}`

// A whole page that has one item.
fn page_with(list: Str, id: Str, date: Str, area: Str) -> Text {
  "\{\"{list}\":[\{\"id\":\"{id}\",\"date\":\"{date}\",\"area\":{area}}],\"next\":null}"
}

test "a delayed sighting is warned of until it can be fetched, and both are on record" {
  with_server(() => {
    herders = enroll("herders")
    _ = grant("herders", terms(6, 3, 3))
    younger = report(1, 1, "2027-01-31").text_at("ids.0")
    older = report(1, 1, "2027-01-30").text_at("ids.0")
    expect warnings(herders, 1).body
      == page_with("warnings", younger, "2027-01-31", bounds(0, 0, 6, 3))
    expect fetch(herders, 1).body == page_with("sightings", older, "2027-01-30", bounds(0, 0, 3, 3))

    move_clock(day)
    expect warnings(herders, 1).body == no_warnings
    expect fetch(herders, 1).int_at("sightings.size") == 2
    recorded = all_pages(1, query => steward().get("/organizations/herders/disclosures{query}"))
    expect recorded.map(it => "{it.sighting} {it.kind} {json.encode(it.area)}").sorted()
      == [
        "{younger} warning {bounds(0, 0, 6, 3)}",
        "{younger} fetch {bounds(0, 0, 3, 3)}",
        "{older} fetch {bounds(0, 0, 3, 3)}",
      ].sorted()
  })
}

test "a renewal turns warnings on, and later grants carry them over unless a border cuts them" {
  with_server(() => {
    herders = enroll("herders")
    _ = grant("herders", plain_terms(6, 3, 3))
    id = report(1, 1, today).text_at("ids.0")
    refused = warnings(herders, 1)
    expect refused.status() == 403 and refused.text_at("error") == "no_warnings"

    _ = grant("herders", terms(6, 3, 3))
    for _ in 0..2 {
      expect warnings(herders, 2).body == page_with("warnings", id, today, bounds(0, 0, 6, 3))
      kill()
      start([])
    }

    for number in [1, 2] {
      _ = steward().delete("/organizations/herders/grants/{number}")
      revoked = warnings(herders, number)
      expect revoked.status() == 403 and revoked.text_at("error") == "grant_revoked"
    }

    _ = (grant("herders", terms(8, 8, 2)), grant("herders", terms(3, 8, 1)))
    expect warnings(herders, 3).body == page_with("warnings", id, today, bounds(0, 0, 6, 4))
    expect warnings(herders, 4).body == no_warnings
    expect review(4).text_at("sightings.0.outcome") == "delayed"
    expect reasons(review(4)).last_items(2) == ["recent_sighting", "no_safe_warning"]

    _ = grant("herders", terms(6, 3, 3))
    expect warnings(herders, 5).body == page_with("warnings", id, today, bounds(0, 0, 6, 3))
  })
}

test "warnings are refused as a fetch is, and come even if the grant ends before the delay" {
  with_server(() => {
    herders = enroll("herders")
    _ = (report(1, 1, today), grant("herders", terms(6, 3, 3).replace("2028-01-01", "2027-03-02")))
    expect warnings(herders, 1).int_at("warnings.size") == 1
    expect warnings(herders, 1, "?limit=201").status() == 400
    expect warnings(herders, 2).status() == 404 and warnings(enroll("students"), 1).status() == 404
    expect warnings(steward(), 1).status() == 403
    move_clock(day)
    expect warnings(herders, 1).text_at("error") == "grant_expired"
  })
}

test "warnings have prompt and delayed sightings, but none that's withheld or withdrawn" {
  with_server(() => {
    herders = enroll("herders")
    _ = grant("herders", terms(16, 8, 4))
    ids = [(1, 1), (5, 5), (15, 4), (8, 0)].map(((x, y)) => report(x, y, today).text_at("ids.0"))
    expect fetch(herders, 1).body == page_with("sightings", ids[0], today, bounds(0, 0, 4, 4))
    listed = all_pages(query => warnings(herders, 1, query))
    expect Map.of(listed, it => (copy it.id, json.encode(it.area))) == Map.of_pairs([
      (copy ids[0], bounds(0, 0, 4, 4)),
      (copy ids[1], bounds(0, 0, 16, 8)),
      (copy ids[2], bounds(0, 0, 16, 8)),
    ])

    _ = steward().delete("/sightings/{ids[1]}")
    expect all_pages(query => warnings(herders, 1, query)) == listed.filter(it => it.id != ids[1])
    expect ledger().contains(ids[1])
  })
}

test "a sighting in each of 64 cells gives four areas of 16, in pages of any size" {
  with_server(() => {
    herders = enroll("herders")
    _ = grant("herders", terms(8, 8, 1))
    _ = scenes.report_all(List.filled_by(64, n => scenes.sighting(n % 8, n / 8, today)))
    expect fetch(herders, 1).int_at("sightings.size") == 0
    listed = all_pages(7, query => warnings(herders, 1, query))
    expect listed == all_pages(200, query => warnings(herders, 1, query))
    var counts = Map<Text, Int>()
    for item in listed { counts.increment(json.encode(item.area)) }
    expect counts
      == Map.of([(0, 0), (0, 4), (4, 0), (4, 4)], ((x, y)) => (bounds(x, y, x + 4, y + 4), 16))
  })
}

test "warnings don't wait for older sightings to be judged, unless the clock is set back" {
  with_server(() => {
    herders = enroll("herders")
    _ = (report(1, 1, "2027-01-30"), report(1, 1, today), grant("herders", terms(6, 3, 3)))
    expect warnings(herders, 1).int_at("warnings.size") == 1
    expect scenarios.stored_rows("clearances.areas").size == 1
    if each(true, false) { expect fetch(herders, 1).int_at("sightings.size") == 1 }
    move_clock(day * -1)
    expect warnings(herders, 1).int_at("warnings.size") == 2
  })
}

test "whatever fails, a warning that was sent is on record, once, beside the fetch's area" {
  with_server(() => {
    herders = enroll("herders")
    _ = (report(1, 1, today), grant("herders", terms(16, 8, 4)))
    (replies, _) = simulate(
      () => tasks.all(() => tasks.map_index(2, _ => warnings(herders, 1)), () => fetch(herders, 1))
    )
    for reply in replies {
      if reply.end is :status(200) {
        expect ledger().contains("warning")
          and reply.json_at("warnings.0.area") == bounds(0, 0, 4, 4)
      }
    }

    expect warnings(herders, 1).status() == 200 and fetch(herders, 1).status() == 200
    expect ledger().int_at("disclosures.size") == 2
  })
}

test "warnings that race a withdrawal or a revocation are sent and recorded, or neither" {
  (moment, is_revoked) = (each(0s, 225ms), each(true, false))
  with_server(() => {
    herders = enroll("herders")
    id = report(1, 1, today).text_at("ids.0")
    _ = grant("herders", terms(6, 3, 3))
    path = if is_revoked { "/organizations/herders/grants/1" } else { "/sightings/{id}" }
    (warned, was_on_record) = simulate(
      only: [],
      () => tasks.all(
        () => warnings(herders, 1),
        () => {
          _ = tasks.sleep(moment)
          expect steward().delete(path).status() == 204
          ledger().contains(id)
        },
      ),
    )

    expect warned.contains(id) == was_on_record and ledger().contains(id) == was_on_record
  })
}

// The second grid has a line between the two cells, and the third region has just one of them.
test "a recipient can't tell cells of one warning apart, even once the delay ends" {
  two_worlds.run(with_server, worlds => {
    herders = enroll("herders")
    _ = worlds.secretly_either(
      steward(),
      [herders, anonymous()],
      () => report(0, 0, today),
      () => report(2, 2, today),
    )
    _ = (
      grant("herders", terms(6, 3, 3)),
      grant("herders", terms(8, 8, 2)),
      grant("herders", terms(2, 8, 1)),
    )
    for (days, counts) in [(0, [1, 1, 0]), (30, [0, 0, 0])] {
      move_clock(day * days)
      expect [1, 2, 3].map(number => warnings(herders, number).int_at("warnings.size")) == counts
    }

    expect fetch(herders, 1).int_at("sightings.size") == 1
  })
}

test "sightings that get no warning change no page of warnings, and no `next`" {
  with_server(() => {
    herders = enroll("herders")
    _ = (report(7, 0, "2027-02-21"), report(7, 0, "2027-02-23"))
    _ = (grant("herders", terms(16, 8, 4)), grant("herders", terms(13, 8, 4)))
    ask = ["?limit=1", "?limit=1&from={warnings(herders, 2, "?limit=1").text_at("next")}"]
    before = ask.map(query => warnings(herders, 2, query).body)
    (x, y, why) = each((9, 0, "off_habitat"), (5, 5, "no_safe_warning"))
    _ = scenes.report_all(List.filled_by(500, n => scenes.sighting(x, y, "2027-02-{20 + n % 5}")))
    expect review(2).contains(why) and before[1].ends_with(`"next":null}`)
    expect ask.map(query => warnings(herders, 2, query).body) == before
  })
}
