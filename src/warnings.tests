// Early warnings, on the running server.
import json
import tasks
import server/scenarios { Reply, TestClient, anonymous, day, kill, move_clock, start }
import server/two_worlds
import ./degrees { Bounds }
import ./scenes {
  Item, Proposal, all_pages, bounds, enroll, example_survey, fetch, grant, ledger, on_record,
  preview, proposal, report, review, revoke, steward, today, warnings, with_server, with_survey,
  withdraw, written,
}
import ./survey { Recent, Survey }

with scenarios

test "both lists of grants show the option, which is off unless it's asked for" {
  with_server(() => {
    herders = enroll("herders")
    expect grant("herders", proposal(0, 6, 3, north: 3)).json_at("warnings") == "false"
    expect grant("herders", proposal(0, 6, 3, north: 3, warnings: true)).json_at("warnings")
      == "true"
    for listed in [herders.get("/grants"), steward().get("/organizations/herders/grants")] {
      expect [0, 1].map(at => listed.json_at("grants.{at}.warnings")) == ["false", "true"]
    }
  })
}

test "the option has to be true or false" {
  value = json.decode<json.Tree>(each(`"yes"`, "1", "null"))
  wrong = Proposal { ..proposal(0, 3, 3, north: 3), warnings: some(value) }
  with_server(() => {
    _ = enroll("herders")
    expect grant("herders", wrong).status() == 400
    expect preview("herders", wrong).status() == 400
  })
}

// The codes of the first entry's reasons.
fn reasons(reviewed: Reply) -> List<Text> {
  count = reviewed.int_at("sightings.0.reasons.size")
  List.filled_by(count, at => reviewed.text_at("sightings.0.reasons.{at}.code"))
}

test "a review has a warning's area just while the sighting is recent" {
  with_server(() => {
    _ = (enroll("herders"), report(1, 1, "2027-01-30"), report(1, 1, "2027-01-31"))
    _ = grant("herders", proposal(0, 6, 3, north: 3, warnings: true))
    reviewed = review("herders", 1)
    expect not reviewed.json_at("sightings.0").contains("warning")
    expect reviewed.text_at("sightings.1.outcome") == "delayed"
    expect reviewed.json_at("sightings.1.warning_area") == written(bounds(0, 0, 6, 3))
    expect not reviewed.contains("no_safe_warning")
  })
}

test "a review says nothing of warnings unless the grant has them" {
  with_server(() => {
    _ = enroll("herders")
    _ = report(1, 1, today)
    _ = grant("herders", proposal(0, each(3, 6), 3, north: 3))
    expect reasons(review("herders", 1)) == ["recent_sighting"]
      and not review("herders", 1).body.contains("warning")
  })
}

test "a review and a preview say that a small region has no safe warning" {
  with_server(() => {
    (herders, _) = (enroll("herders"), report(1, 1, today))
    previewed = preview("herders", proposal(0, 3, 3, north: 3, warnings: true))
    expect reasons(previewed) == ["recent_sighting", "no_safe_warning"]
    expect not previewed.contains("warning_area")
    _ = grant("herders", proposal(0, 3, 3, north: 3, warnings: true))
    expect review("herders", 1).body == previewed.body and warnings(herders, 1).body == no_warnings
  })
}

const no_warnings = `{"warnings":[],"next":null}`

// A whole page that has one item.
fn page_with(list: Str, id: Str, date: Str, area: Bounds) -> Text {
  "\{\"{list}\":[\{\"id\":\"{id}\",\"date\":\"{date}\",\"area\":{written(area)}}],\"next\":null}"
}

test "a delayed sighting is warned of until it can be fetched, and both are on record" {
  with_server(() => {
    herders = enroll("herders")
    _ = grant("herders", proposal(0, 6, 3, north: 3, warnings: true))
    younger = report(1, 1, "2027-01-31").text_at("ids.0")
    older = report(1, 1, "2027-01-30").text_at("ids.0")
    expect warnings(herders, 1).body
      == page_with("warnings", younger, "2027-01-31", bounds(0, 0, 6, 3))
    expect fetch(herders, 1).body == page_with("sightings", older, "2027-01-30", bounds(0, 0, 3, 3))

    move_clock(day)
    expect warnings(herders, 1).body == no_warnings
    expect fetch(herders, 1).int_at("sightings.size") == 2
    recorded = on_record("herders", limit: 1)
    expect recorded.size == 3
      and Set.of(recorded) == Set.of([
        Item { sighting: younger, grant: 1, kind: "warning", area: bounds(0, 0, 6, 3) },
        Item { sighting: younger, grant: 1, kind: "fetch", area: bounds(0, 0, 3, 3) },
        Item { sighting: older, grant: 1, kind: "fetch", area: bounds(0, 0, 3, 3) },
      ])
  })
}

test "a renewal turns warnings on, and later grants carry them over unless a border cuts them" {
  with_server(() => {
    herders = enroll("herders")
    _ = grant("herders", proposal(0, 6, 3, north: 3))
    id = report(1, 1, today).text_at("ids.0")
    refused = warnings(herders, 1)
    expect refused.status() == 403 and refused.text_at("error") == "no_warnings"

    _ = grant("herders", proposal(0, 6, 3, north: 3, warnings: true))
    for _ in 0..2 {
      expect warnings(herders, 2).body == page_with("warnings", id, today, bounds(0, 0, 6, 3))
      kill()
      start([])
    }

    for number in [1, 2] {
      _ = revoke("herders", number)
      revoked = warnings(herders, number)
      expect revoked.status() == 403 and revoked.text_at("error") == "grant_revoked"
    }

    _ = grant("herders", proposal(0, 8, 2, warnings: true))
    _ = grant("herders", proposal(0, 3, 1, warnings: true))
    expect warnings(herders, 3).body == page_with("warnings", id, today, bounds(0, 0, 6, 4))
    expect warnings(herders, 4).body == no_warnings
    expect review("herders", 4).text_at("sightings.0.outcome") == "delayed"
    expect reasons(review("herders", 4)).last_items(2) == ["recent_sighting", "no_safe_warning"]

    _ = grant("herders", proposal(0, 6, 3, north: 3, warnings: true))
    expect warnings(herders, 5).body == page_with("warnings", id, today, bounds(0, 0, 6, 3))
  })
}

test "warnings are refused as a fetch is, and come even if the grant ends before the delay" {
  with_server(() => {
    herders = enroll("herders")
    _ = report(1, 1, today)
    _ = grant("herders", proposal(0, 6, 3, north: 3, warnings: true, expires_on: "2027-03-02"))
    expect warnings(herders, 1).int_at("warnings.size") == 1
    expect warnings(herders, 1, "?limit=201").status() == 400
    expect warnings(herders, 2).status() == 404 and warnings(enroll("students"), 1).status() == 404
    expect warnings(steward(), 1).status() == 403
    move_clock(day)
    expect warnings(herders, 1).text_at("error") == "grant_expired"
  })
}

test "warnings have prompt and delayed sightings, but none that's withheld or withdrawn" {
  with_server(() => {
    herders = enroll("herders")
    _ = grant("herders", proposal(0, 16, 4, warnings: true))
    ids = [(1, 1), (5, 5), (15, 4), (8, 0)].map(((x, y)) => report(x, y, today).text_at("ids.0"))
    expect fetch(herders, 1).body == page_with("sightings", ids[0], today, bounds(0, 0, 4, 4))
    listed = all_pages(query => warnings(herders, 1, query))
    expect Set.of(listed) == Set.of([
      Item { id: ids[0], area: bounds(0, 0, 4, 4) },
      Item { id: ids[1], area: bounds(0, 0, 16, 8) },
      Item { id: ids[2], area: bounds(0, 0, 16, 8) },
    ])

    _ = withdraw(ids[1])
    expect all_pages(query => warnings(herders, 1, query)) == listed.filter(it => it.id != ids[1])
    expect ledger("herders").contains(ids[1])
  })
}

test "a sighting in each of 64 cells gives four areas of 16, in pages of any size" {
  with_server(() => {
    herders = enroll("herders")
    _ = grant("herders", proposal(0, 8, 1, warnings: true))
    _ = scenes.report_all(List.filled_by(64, n => scenes.sighting(n % 8, n / 8, today)))
    expect fetch(herders, 1).int_at("sightings.size") == 0
    listed = all_pages(7, query => warnings(herders, 1, query))
    expect listed == all_pages(200, query => warnings(herders, 1, query))
    var counts = Map<Bounds?, Int>()
    for item in listed { counts.increment(item.area) }
    expect counts == Map.of(
      [(0, 0), (0, 4), (4, 0), (4, 4)],
      ((x, y)) => (some(bounds(x, y, x + 4, y + 4)), 16),
    )
  })
}

test "warnings don't wait for older sightings to be judged, unless the clock is set back" {
  with_server(() => {
    herders = enroll("herders")
    _ = report(1, 1, "2027-01-30")
    _ = report(1, 1, today)
    _ = grant("herders", proposal(0, 6, 3, north: 3, warnings: true))
    expect warnings(herders, 1).int_at("warnings.size") == 1
    expect scenarios.stored_rows("clearances.areas").size == 1
    if each(true, false) { expect fetch(herders, 1).int_at("sightings.size") == 1 }
    move_clock(day * -1)
    expect warnings(herders, 1).int_at("warnings.size") == 2
  })
}

test "whatever fails, a warning that was sent is on record, once, beside the fetch's area" {
  with_server(() => {
    herders = enroll("herders")
    _ = (report(1, 1, today), grant("herders", proposal(0, 16, 4, warnings: true)))
    (replies, _) = simulate(
      () => tasks.all(() => tasks.map_index(2, _ => warnings(herders, 1)), () => fetch(herders, 1))
    )
    for reply in replies {
      if reply.end is :status(200) {
        expect ledger("herders").contains("warning")
          and reply.json_at("warnings.0.area") == written(bounds(0, 0, 4, 4))
      }
    }

    expect warnings(herders, 1).status() == 200 and fetch(herders, 1).status() == 200
    expect ledger("herders").int_at("disclosures.size") == 2
  })
}

test "warnings that race a withdrawal or a revocation are sent and recorded, or neither" {
  (moment, is_revoked) = (each(0s, 225ms), each(true, false))
  with_server(() => {
    herders = enroll("herders")
    id = report(1, 1, today).text_at("ids.0")
    _ = grant("herders", proposal(0, 6, 3, north: 3, warnings: true))
    path = if is_revoked { "/organizations/herders/grants/1" } else { "/sightings/{id}" }
    (warned, was_on_record) = simulate(
      only: [],
      () => tasks.all(
        () => warnings(herders, 1),
        () => {
          _ = tasks.sleep(moment)
          expect steward().delete(path).status() == 204
          ledger("herders").contains(id)
        },
      ),
    )

    expect warned.contains(id) == was_on_record and ledger("herders").contains(id) == was_on_record
  })
}

// The second grid has a line between the two cells, and the third region has just one of them.
test "a recipient can't tell cells of one warning apart, even once the delay ends" {
  two_worlds.run(with_server, worlds => {
    herders = enroll("herders")
    _ = worlds.secretly_either(
      steward(),
      [herders, anonymous()],
      () => report(0, 0, today),
      () => report(2, 2, today),
    )
    _ = grant("herders", proposal(0, 6, 3, north: 3, warnings: true))
    _ = grant("herders", proposal(0, 8, 2, warnings: true))
    _ = grant("herders", proposal(0, 2, 1, warnings: true))
    for (days, counts) in [(0, [1, 1, 0]), (30, [0, 0, 0])] {
      move_clock(day * days)
      expect [1, 2, 3].map(number => warnings(herders, number).int_at("warnings.size")) == counts
    }

    expect fetch(herders, 1).int_at("sightings.size") == 1
  })
}

test "sightings that get no warning change no page of warnings, and no `next`" {
  with_server(() => {
    herders = enroll("herders")
    _ = (report(7, 0, "2027-02-21"), report(7, 0, "2027-02-23"))
    _ = grant("herders", proposal(0, 16, 4, warnings: true))
    _ = grant("herders", proposal(0, 13, 4, warnings: true))
    queries = ["?limit=1", "?limit=1&from={warnings(herders, 2, "?limit=1").text_at("next")}"]
    before = queries.map(query => warnings(herders, 2, query).body)
    (x, y, why) = each((9, 0, "off_habitat"), (5, 5, "no_safe_warning"))
    _ = scenes.report_all(List.filled_by(500, n => scenes.sighting(x, y, "2027-02-{20 + n % 5}")))
    expect review("herders", 2).contains(why) and before[1].ends_with(`"next":null}`)
    expect queries.map(query => warnings(herders, 2, query).body) == before
  })
}

test "where no day is recent, a sighting of today is fetched at once, and never warned of" {
  recent = Recent { ..example_survey().recent, days: 0 }
  with_survey(json.encode(Survey { ..example_survey(), recent }), () => {
    herders = enroll("herders")
    _ = grant("herders", proposal(0, 6, 3, north: 3, warnings: true))
    id = report(1, 1, today).text_at("ids.0")
    expect fetch(herders, 1).body == page_with("sightings", id, today, bounds(0, 0, 3, 3))
    expect warnings(herders, 1).body == no_warnings
    reviewed = review("herders", 1)
    expect reviewed.text_at("sightings.0.outcome") == "as_granted"
    expect not reviewed.contains("warning_area")
  })
}
