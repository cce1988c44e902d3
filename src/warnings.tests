// Early warnings, on the running server. A scene starts on 2027-03-01.
import server/scenarios
import ./main
import ./scenes { enroll, grant, steward }

with scenarios

fn with_server(scene: fn()) {
  files = [("survey.json", scenes.survey_file)]
  scenarios.run(main.main, settings: scenes.variables, files: files, scene)
}

// Terms for the cells that are west of `east` and south of `north`.
fn plain_terms(east: Int, north: Int, grid: Int) -> Text {
  scenes.proposal(0, east, grid).replace("41.08", "41.{north.zero_pad(2)}")
}

fn terms(east: Int, north: Int, grid: Int, warnings: Str = "true") -> Text {
  plain_terms(east, north, grid).replace(`"grid"`, "\"warnings\": {warnings}, \"grid\"")
}

test "both lists of grants show the option, which is off unless it's asked for" {
  with_server(() => {
    herders = enroll("herders")
    expect grant("herders", plain_terms(6, 3, 3)).json_at("warnings") == "false"
    expect grant("herders", terms(6, 3, 3)).json_at("warnings") == "true"
    for listed in [herders.get("/grants"), steward().get("/organizations/herders/grants")] {
      expect [0, 1].map(at => listed.json_at("grants.{at}.warnings")) == ["false", "true"]
    }
  })
}

test "the option has to be true or false" {
  wrong = terms(3, 3, 3, each(`"yes"`, "1", "null"))
  with_server(() => {
    _ = enroll("herders")
    expect grant("herders", wrong).status() == 400
    expect steward().post("/organizations/herders/preview", wrong).status() == 400
  })
}
