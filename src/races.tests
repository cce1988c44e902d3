// Fetches that meet other requests, crashes and a failing disk, on the running server.
import tasks
import server/scenarios { set_disk_fault }
import ./scenes {
  check_corner_page, enroll, fetch, grant, ledger, proposal, report, revoke, steward, with_server,
  withdraw,
}

with scenarios

test "of two grants that would cross, only one shows the sighting, though both come at once" {
  with_server(() => {
    planners = enroll("planners")
    _ = report(3, 0)
    crossing = [proposal(0, 4, 4), proposal(3, 8, 4)]
    counts = simulate(only: [], () => tasks.map_index(2, i => {
      fetch(planners, grant("planners", crossing[i]).int_at("number")).int_at("sightings.size")
    }))

    expect counts.sum() == 1 and ledger("planners").int_at("disclosures.size") == 1
  })
}

test "whatever fails, an area that was sent is on record, once" {
  with_server(() => {
    planners = enroll("planners")
    _ = (report(3, 0), grant("planners", proposal(0, 8, 4)))
    replies = simulate(() => tasks.map_index(2, _ => fetch(planners, 1)))
    for reply in replies {
      if reply.end is :status(200) {
        expect ledger("planners").json_at("disclosures.0.area") == reply.json_at("sightings.0.area")
      }
    }

    expect fetch(planners, 1).status() == 200 and ledger("planners").int_at("disclosures.size") == 1
  })
}

// A fetch decides at once, and records after its first step. A steward may act at either moment.
fn each_moment_of_fetch() -> Duration { each(0s, 225ms) }

test "a fetch that races a revocation is either sent and recorded, or neither" {
  moment = each_moment_of_fetch()
  with_server(() => {
    planners = enroll("planners")
    _ = (report(3, 0), grant("planners", proposal(0, 8, 4)))
    (fetched, revoked) = simulate(
      only: [],
      () => tasks.all(
        () => fetch(planners, 1),
        () => {
          _ = tasks.sleep(moment)
          revoke("planners", 1)
        },
      ),
    )

    expect revoked.status() == 204
    if fetched.status() == 200 {
      expect ledger("planners").json_at("disclosures.0.area") == fetched.json_at("sightings.0.area")
    } else {
      expect fetched.text_at("error") == "grant_revoked"
        and ledger("planners").int_at("disclosures.size") == 0
    }
  })
}

test "once a sighting is withdrawn, a fetch that's under way doesn't disclose it" {
  moment = each_moment_of_fetch()
  with_server(() => {
    planners = enroll("planners")
    id = report(3, 0).text_at("ids.0")
    _ = (report(5, 1, "2026-06-02"), grant("planners", proposal(0, 8, 4)))
    (fetched, was_on_record) = simulate(
      only: [],
      () => tasks.all(
        () => fetch(planners, 1),
        () => {
          _ = tasks.sleep(moment)
          expect withdraw(id).status() == 204
          ledger("planners").contains(id)
        },
      ),
    )

    expect fetched.contains(id) == was_on_record
      and ledger("planners").contains(id) == was_on_record
    expect fetched.int_at("sightings.size") == 1 + Int(was_on_record)
  })
}

test "fetches that race a report and a withdrawal lose no sighting, whatever fails" {
  with_server(() => {
    planners = enroll("planners")
    _ = grant("planners", proposal(0, 16, 3))
    kept = report(1, 1, "2026-06-02").text_at("ids.0")
    mistaken = report(1, 1, "2026-06-03").text_at("ids.0")
    (replies, _, _) = simulate(
      () => tasks.all(
        () => tasks.map_index(2, _ => fetch(planners, 1)),
        () => report(1, 1, "2026-06-01"),
        () => withdraw(mistaken),
      )
    )

    expect replies.all(reply => reply.end is not :status(200) or reply.contains(kept))
    stored = steward().get("/sightings")
    count = stored.int_at("sightings.size")
    check_corner_page(planners, List.filled_by(count, at => stored.text_at("sightings.{at}.id")))
  })
}

test "what was judged while the disk was full is saved once there's room, with no new fetch" {
  with_server(() => {
    planners = enroll("planners")
    _ = grant("planners", proposal(0, 16, 3))
    id = report(1, 1).text_at("ids.0")
    set_disk_fault(:full)
    expect fetch(planners.with_timeout(60s), 1).status() == 503
    set_disk_fault(:ok)
    expect scenarios.becomes_true(10s, () => scenarios.stored_rows("clearances.progress").size == 1)
    check_corner_page(planners, [id])
  })
}
