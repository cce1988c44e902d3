// Requests that run out of time, on the running server. Judging takes no time in a scene, so a slow
// disk keeps the clerk busy instead.
import random
import tasks
import server/scenarios { TestClient, set_disk_fault }
import ./scenes {
  Route, ask, enroll, grant, ledger, proposal, report, today, warnings, with_server,
}

with scenarios

// Returns an organization with a grant that has yet to judge a sighting of today.
fn set_up(name: Str) -> TestClient {
  recipient = enroll(name).with_timeout(5m)
  _ = (grant(name, proposal(0, 8, 4, warnings: true)), report(1, 1, today))
  recipient
}

// The clerk saves twice, so it ends between the last step and the time limit.
test "a page that's judged just too late gets 503" {
  route = each(Route.all)
  with_server(() => {
    herders = set_up("herders")
    set_disk_fault(:slow(14.7s))
    expect ask(herders, route, 1).status() == 503
    set_disk_fault(:ok)
    expect ask(herders, route, 1).status() == 200
  })
}

// Time may run out in line for the clerk, while it works, or in the pause that follows.
test "wherever time runs out, the caller is told to try again, and nothing is on record" (
  seed: u64,
) {
  var rng = random.new(seed)
  disk_time = Duration.from_ms(3_000 + rng.below(15_000))
  starts = List.filled_by(4, _ => Duration.from_ms(rng.below(20_000)))
  query = if rng.below(2) == 0 { "" } else { "?box=78,41,79,42" }
  with_server(() => {
    names = ["herders", "planners"]
    recipients = names.map(name => set_up(name))
    set_disk_fault(:slow(disk_time))
    replies = tasks.map_index(4, at => {
      _ = tasks.sleep(starts[at])
      ask(recipients[at / 2], Route.all[at % 2], 1, query)
    })

    set_disk_fault(:ok)
    for late in replies.filter(reply => reply.status() != 200) {
      expect late.status() == 503 and late.text_at("error") == "unavailable"
      expect late.header("retry-after").to_int() is not none
    }

    recorded = names.sum(name => ledger(name).int_at("disclosures.size"))

    // Each set-up reported one sighting, and a page has both.
    expect recorded == 2 * replies.count(reply => reply.status() == 200)
  })
}

// Each takes two saves, so one after another they'd take 48 s.
test "one organization's judging doesn't wait for others' to end" {
  with_server(() => {
    recipients = List.filled_by(6, n => set_up("herders-{n}"))
    set_disk_fault(:slow(4s))
    replies = tasks.map(recipients, recipient => warnings(recipient, 1))
    set_disk_fault(:ok)
    expect replies.all(reply => reply.status() == 200)
  })
}
