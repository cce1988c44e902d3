// Grants that end, on the running server. A scene starts on 2027-03-01.
import random
import tasks
import server/scenarios { TestClient, day, move_clock, power_loss, start, stored_rows, wait }
import ./main
import ./scenes { all_pages, enroll, grant, proposal, report, steward, with_warnings }

with scenarios

fn with_server(scene: fn()) {
  files = [("survey.json", scenes.survey_file)]
  scenarios.run(main.main, settings: scenes.variables, files: files, scene)
}

fn grant_until(day_of_march: Int) -> Int {
  terms = proposal(0, 8, 3).replace("2028-01-01", "2027-03-{day_of_march.zero_pad(2)}")
  grant("herders", with_warnings(terms)).int_at("number")
}

fn is_live(herders: TestClient, number: Int) -> Bool {
  herders.get("/grants").text_at("grants.{number - 1}.status") == "live"
}

fn check_lists(herders: TestClient, number: Int) {
  reviewed =
    all_pages(query => steward().get("/organizations/herders/grants/{number}/review{query}"))
  expect all_pages(query => herders.post("/grants/{number}/fetch{query}", ""))
    == reviewed.filter_map(it => it.as_fetched())
  expect all_pages(query => herders.post("/grants/{number}/warnings{query}", ""))
    == reviewed.filter_map(it => it.as_warned())
}

// How many rows of any table are about the sighting, apart from itself and its disclosures.
fn rows_about(id: Str) -> Int {
  stored_rows().count(row => {
    row.key.contains(id[..8]) and row.table != "sightings" and row.table != "disclosures"
  })
}

test "only live grants keep anything for a sighting, and they lose nothing" (seed: u64) {
  set_time_limit(2m)
  var rng = random.new(seed)
  with_server(() => {
    herders = enroll("herders")
    (id, _) = (report(1, 1, "2027-03-01").text_at("ids.0"), report(5, 5))
    var today = 1
    for count in 1..=6 {
      check_lists(herders, grant_until(today + 1 + rng.below(5)))
      chosen = 1 + rng.below(count)
      if rng.below(3) == 0 {
        _ = steward().delete("/organizations/herders/grants/{chosen}")
      }

      // Setting the clock back revives a grant that has expired.
      later = 1 + rng.below(8)
      move_clock(day * (later - today))
      today = later
      if rng.below(3) == 0 {
        power_loss()
        start([])
      }

      live = List.filled_by(count, n => n + 1).filter(number => is_live(herders, number))
      _ = tasks.map(live, number => check_lists(herders, number))
      wait(2s)

      // Each has an area and a warning.
      expect rows_about(id) == 2 * live.size
    }
  })
}
