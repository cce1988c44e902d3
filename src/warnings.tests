// Early warnings, on the running server. A scene starts on 2027-03-01.
import server/scenarios { Reply }
import ./main
import ./scenes { enroll, grant, report, steward }

with scenarios

fn with_server(scene: fn()) {
  files = [("survey.json", scenes.survey_file)]
  scenarios.run(main.main, settings: scenes.variables, files: files, scene)
}

// Terms for the cells that are west of `east` and south of `north`.
fn plain_terms(east: Int, north: Int, grid: Int) -> Text {
  scenes.proposal(0, east, grid).replace("41.08", "41.{north.zero_pad(2)}")
}

fn terms(east: Int, north: Int, grid: Int, warnings: Str = "true") -> Text {
  plain_terms(east, north, grid).replace(`"grid"`, "\"warnings\": {warnings}, \"grid\"")
}

test "both lists of grants show the option, which is off unless it's asked for" {
  with_server(() => {
    herders = enroll("herders")
    expect grant("herders", plain_terms(6, 3, 3)).json_at("warnings") == "false"
    expect grant("herders", terms(6, 3, 3)).json_at("warnings") == "true"
    for listed in [herders.get("/grants"), steward().get("/organizations/herders/grants")] {
      expect [0, 1].map(at => listed.json_at("grants.{at}.warnings")) == ["false", "true"]
    }
  })
}

test "the option has to be true or false" {
  wrong = terms(3, 3, 3, each(`"yes"`, "1", "null"))
  with_server(() => {
    _ = enroll("herders")
    expect grant("herders", wrong).status() == 400
    expect steward().post("/organizations/herders/preview", wrong).status() == 400
  })
}

const today = "2027-03-01"

// An area as it's sent, from its edges in cells.
fn bounds(west: Int, south: Int, east: Int, north: Int) -> Text {
  (x, y) = ([west, east].map(n => n.zero_pad(2)), [south, north].map(n => n.zero_pad(2)))
  "\{\"west\":78.{x[0]}0000,\"south\":41.{y[0]}0000,\"east\":78.{x[1]}0000,\"north\":41.{y[1]}0000}"
}

fn review(number: Int) -> Reply {
  steward().get("/organizations/herders/grants/{number}/review")
}

// The codes of the first entry's reasons.
fn reasons(reviewed: Reply) -> List<Text> {
  count = reviewed.int_at("sightings.0.reasons.size")
  List.filled_by(count, at => reviewed.text_at("sightings.0.reasons.{at}.code"))
}

test "a review has a warning's area just while the sighting is recent" {
  with_server(() => {
    _ = (enroll("herders"), report(1, 1, "2027-01-30"), report(1, 1, "2027-01-31"))
    _ = grant("herders", terms(6, 3, 3))
    reviewed = review(1)
    expect not reviewed.json_at("sightings.0").contains("warning")
    expect reviewed.text_at("sightings.1.outcome") == "delayed"
    expect reviewed.json_at("sightings.1.warning_area") == bounds(0, 0, 6, 3)
    expect not reviewed.contains("no_safe_warning")
  })
}

test "a review says nothing of warnings unless the grant has them" {
  with_server(() => {
    _ = (enroll("herders"), report(1, 1, today), grant("herders", plain_terms(each(3, 6), 3, 3)))
    expect reasons(review(1)) == ["recent_sighting"] and not review(1).body.contains("warning")
  })
}

test "a review and a preview say that a small region has no safe warning" {
  with_server(() => {
    _ = (enroll("herders"), report(1, 1, today))
    previewed = steward().post("/organizations/herders/preview", terms(3, 3, 3))
    expect reasons(previewed) == ["recent_sighting", "no_safe_warning"]
    expect not previewed.contains("warning_area")
    _ = grant("herders", terms(3, 3, 3))
    expect review(1).body == previewed.body
  })
}
