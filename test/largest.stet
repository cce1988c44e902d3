// Runs the built server on the largest map, with the most sightings and lenses that it allows, and
// checks that a full page is the same after a kill.
import exec
import io
import json { Json }
import settings
import web

type Degrees = Decimal(2)

data Report is Json { date: Text, latitude: Degrees, longitude: Degrees }
data Enrolled is Json { token: Text }
data Granted is Json { number: Int }
data Page is Json { sightings: List<json.Tree> }

const side = 2_000
const steward_token = "a-token-for-the-steward"

// The map starts at 0 degrees, and has ridges of habitat with valleys between them.
fn save_survey() {
  row = ("#".repeat(13) + ".".repeat(7)).repeat(side / 20)
  survey = json.object()
    .put("west", 0)
    .put("south", 0)
    .put("cell_degrees", Degrees.units(1))
    .put("minimum_cells", 25)
    .object("recent", json.object().put("days", 90).put("minimum_cells", 100))
    .put("rows", List.filled(side, row))

  io.save("survey.json", survey.finish())
}

// Starts the server, and waits until it says that it's ready.
fn start() -> exec.Child {
  program = settings.program("PROGRAM") else panic("PROGRAM isn't set")
  options = exec.Start {
    output: :pipe,
    error: :inherit,
    env: [
      exec.Variable { name: "SURVEY", value: "survey.json" },
      exec.Variable { name: "STEWARD_TOKENS", value: "aigul:{steward_token}" },
    ],
    overrides: exec.any_environment(),
  }

  :started(server) = exec.start(program, options) else panic("the server didn't start")
  if Exec.stream(server, :output)?.next() is none { panic("the server didn't start") }
  server
}

fn report_sightings(steward: web.Client) {
  for column in 0..200 {
    batch = List.filled_by(500, row => Report {
      date: "2020-06-01",
      latitude: Degrees.units(row * 4),
      longitude: Degrees.units(column * 10),
    })

    _ = steward.post_json<json.Tree>("/sightings", json.object().put("sightings", batch).finish())
  }
}

fn grant_square(steward: web.Client, west: Int, south: Int, size: Int, grid: Int) -> Int {
  region = json.object()
    .put("west", Degrees.units(west))
    .put("south", Degrees.units(south))
    .put("east", Degrees.units(west + size))
    .put("north", Degrees.units(south + size))

  terms = json
    .object()
    .object("region", region)
    .put("grid", grid)
    .object("period", json.object().put("first_day", "2020-01-01").put("last_day", "2020-12-31"))
    .put("expires_at", Clock.now() + 1h)

  steward.post_json<Granted>("/organizations/planners/grants", terms.finish()).number
}

fn main() {
  url = settings.url("URL") else panic("URL isn't set")
  save_survey()
  var server = start()
  steward = web.Client { site: web.site(url), auth: web.bearer_from_secret(steward_token, url) }
  token = steward.post_json<Enrolled>("/organizations", `{"name":"planners"}`).token
  planners = web.Client { site: web.site(url), auth: web.bearer_from_secret(copy token, url) }
  report_sightings(steward)

  // Small regions that are scattered about leave the most ragged zone between them.
  for n in 0..199 { _ = grant_square(steward, n * 9, n * 733 % 1_960, 40, 7) }
  number = grant_square(steward, 0, 0, side, 1)
  first = planners.post_json<Page>("/grants/{number}/fetch?limit=200", "\{}")
  if first.sightings.size != 200 { panic("the page isn't full") }

  _ = exec.stop(server, :kill, 0s)
  server = start()
  again = planners.post_json<Page>("/grants/{number}/fetch?limit=200", "\{}")
  if again != first { panic("the blur changed") }
  if exec.stop(server, :term, 10s) is not :exited(0) { panic("the server didn't stop cleanly") }
}
