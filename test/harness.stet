// What the scripts share: the built server, on the largest map, and its callers.
import error
import exec
import io
import json { Json }
import random
import settings
import tasks
import time
import web

// The number of cells along the map's side.
pub const side = 2_000

const steward_token = "a-token-for-the-steward"

// A cell is one unit of these.
pub type Degrees = Decimal(2)

pub data Report is Json { date: Text, latitude: Degrees, longitude: Degrees }
pub data Item { id: Text, date: Text, area: Bounds }
pub data Bounds is Json { west: Degrees, south: Degrees, east: Degrees, north: Degrees }
pub data Review is Json { sightings: List<Entry>, next: Text? }
pub data Entry { outcome: Text, area: Bounds? }
pub data Ledger is Json { disclosures: List<json.Tree>, next: Text? }
data Reply is Json { sightings: List<Item>?, warnings: List<Item>?, next: Text? }
data Enrolled is Json { token: Text }
data Granted is Json { number: Int }

// The two routes that send an organization areas.
pub type Route = fetch | warnings

pub data Page { items: List<Item>, next: Text? }

pub fn Page.areas(self) -> List<Bounds> { @items.map(item => item.area) }

// Whether the whole list is empty.
pub fn Page.has_nothing(self) -> Bool { @items.is_empty() and @next is none }

// The map has ridges of habitat with valleys between them. Its corner is in degrees, but the other
// helpers count cells from 0 degrees.
pub data Survey {
  size: Int = side,
  west: Int = 0,
  south: Int = 0,
  recent_days: Int = 90,
  ledge: Int = 0,  // how many rows of the last column are habitat too, from the south
}

fn Survey.save(self) {
  Survey { size, west, south, recent_days, ledge } = self
  row = ("#".repeat(13) + ".".repeat(7)).repeat(size / 20)
  survey = json.object()
    .put("west", west)
    .put("south", south)
    .put("cell_degrees", Degrees.units(1))
    .put("minimum_cells", 25)
    .object("recent", json.object().put("days", recent_days).put("minimum_cells", 100))
    .put("rows", List.filled(size - ledge, row) + List.filled(ledge, row[..size - 1] + "#"))

  io.save("survey.json", survey.finish())
}

pub type Server { process: exec.Child }

// Runs a check on a server that has no data, and expects the server to stop cleanly afterward.
pub fn on_new_server<E>(survey: Survey = Survey {}, check: fn(edit Server) fails E) {
  survey.save()
  var server = Server { process: start() }
  check(edit server)
  server.stop()
  io.remove_tree("data")
}

pub fn Server.restart(edit self) {
  @stop()
  @process = start()
}

pub fn Server.kill_and_restart(edit self) {
  _ = exec.stop(@process, :kill, 0s)
  @process = start()
}

// Starts the server, and waits until it says that it's ready.
fn start() -> exec.Child {
  program = settings.program("PROGRAM") else panic("PROGRAM isn't set")
  options = exec.Start {
    output: :pipe,
    error: :inherit,
    env: [
      exec.Variable { name: "SURVEY", value: "survey.json" },
      exec.Variable { name: "STET_MEMORY", value: "512M" },
      exec.Variable { name: "STEWARD_TOKENS", value: "aigul:{steward_token}" },
    ],
    overrides: exec.any_environment(),
  }

  :started(server) = exec.start(program, options) else panic("the server didn't start")
  if Exec.stream(server, :output)?.next() is none { panic("the server didn't start") }
  server
}

fn Server.stop(self) {
  if exec.stop(@process, :term, 10s) is not :exited(0) { panic("the server didn't stop cleanly") }
}

pub fn timed<T: Owned, E>(work: fn() -> T fails E) -> (T, Duration) {
  began = Clock.monotonic()
  done = work()
  (done, Clock.monotonic() - began)
}

// Panics if the work takes longer than the limit.
pub fn in_time<T: Owned, E>(limit: Duration, what: Str, work: fn() -> T fails E) -> T {
  (done, taken) = timed(work)
  if taken > limit { panic("{what} took {taken}") }
  done
}

pub fn today() -> Text { "{time.date(Clock.now())}" }

pub fn yesterday() -> Text { "{time.date(Clock.now() - 24h)}" }

pub fn sighting(x: Int, y: Int, date: Str = "2020-06-01") -> Report {
  Report { date, latitude: Degrees.units(y), longitude: Degrees.units(x) }
}

// The steward, and one organization.
pub type Callers { steward: web.Client, name: Text, recipient: web.Client }

pub fn Server.enroll(self, name: Str = "planners") -> Callers {
  url = settings.url("URL") else panic("URL isn't set")
  steward = web.Client {
    site: web.site(url),
    auth: web.bearer_from_secret(steward_token, url),
    timeout: 10s,
  }

  token =
    steward.post_json<Enrolled>("/organizations", json.object().put("name", name).finish()).token
  auth = web.bearer_from_secret(copy token, url)
  recipient = web.Client { site: web.site(url), auth, timeout: 1m }
  Callers { steward, name, recipient }
}

// Reports this many sightings, in the largest batches that are allowed.
pub fn Callers.report(self, count: Int, nth: fn(Int) -> Report) {
  for batch in List.filled_by(count, nth).chunks(500) {
    _ = @steward.post_json<json.Tree>("/sightings", json.object().put("sightings", batch).finish())
  }
}

pub fn Callers.grant_square(
  self,
  west: Int,
  south: Int,
  size: Int,
  grid: Int,
  warnings: Bool = false,
) -> Int {
  @grant(west, south, west + size, south + size, grid, warnings)
}

// Returns the grant's number.
pub fn Callers.grant(
  self,
  west: Int,
  south: Int,
  east: Int,
  north: Int,
  grid: Int,
  warnings: Bool = false,
  lasts: Duration = 1h,
) -> Int {
  terms = proposal(cells(west, south, east, north), grid, warnings, lasts)
  @steward.post_json<Granted>("/organizations/{@name}/grants", terms).number
}

// Previews the whole map, with warnings.
pub fn Callers.preview(self, grid: Int, from: Str = "") -> Review {
  terms = proposal(cells(0, 0, side, side), grid, true, 1h)
  @steward.post_json<Review>("/organizations/{@name}/preview?from={from}", terms)
}

pub fn cells(west: Int, south: Int, east: Int, north: Int) -> Bounds {
  Bounds {
    west: Degrees.units(west),
    south: Degrees.units(south),
    east: Degrees.units(east),
    north: Degrees.units(north),
  }
}

fn proposal(region: Bounds, grid: Int, warnings: Bool, lasts: Duration) -> Text {
  json.object()
    .put("region", region)
    .put("grid", grid)
    .put("warnings", warnings)
    .object("period", json.object().put("first_day", "2020-01-01").put("last_day", "9999-12-31"))
    .put("expires_at", Clock.now() + lasts)
    .finish()
}

pub fn Callers.revoke(self, number: Int) {
  _ = @steward.request("/organizations/{@name}/grants/{number}", web.Request { method: "DELETE" })
}

pub fn Callers.review(self, number: Int, from: Str = "") -> Review {
  @steward.get_json<Review>("/organizations/{@name}/grants/{number}/review?from={from}")
}

pub fn Callers.disclosures(self) -> Ledger {
  @steward.get_json<Ledger>("/organizations/{@name}/disclosures?limit=200")
}

// Small regions that are scattered about leave a ragged zone between them.
pub fn Callers.scatter_grants(self, count: Int) {
  for n in 0..count { _ = @grant_square(n * 9, n * 733 % 1_960, 40, 7) }
}

// Strips that cross leave a zone of 2,601 pieces between them.
pub fn Callers.grant_strips(self) {
  for n in 0..50 { _ = @grant(40 * n + 3, 0, 40 * n + 5, side, 5) }
  for n in 0..50 { _ = @grant(0, 40 * n + 3, side, 40 * n + 5, 5) }
}

// Makes 199 grants. After the strips, many are ones that only the usual minimum allows, if the map
// has a ledge. Their grids are coarse at first, which leaves a zone ragged for longer.
pub fn Callers.grant_ragged(self, edit rng: random.Rng) {
  _ = @grant_square(0, 0, side, side)
  @grant_strips()
  coarse = rng.below(98)
  for n in 0..98 {
    grid = if n < coarse { side - rng.below(500) } else { 5 + rng.below(200) }
    _ = match rng.below(4) {
      0 => @grant_square(rng.below(99) * 20, rng.below(1_980), 7 + rng.below(6), grid)
      1 => @grant_square(0, 0, side, side - rng.below(500))
      else => @grant(0, 0, side - 1, side, grid)
    }
  }
}

// Asks for a page of up to 200.
pub fn Callers.ask(self, route: Route, number: Int, box: Str? = none, from: Str = "") -> Page {
  url: Url = if box is some(edges) {
    "/grants/{number}/{route.name}?limit=200&from={from}&box={edges}"
  } else {
    "/grants/{number}/{route.name}?limit=200&from={from}"
  }

  Reply { sightings, warnings, next } = @recipient.post_json<Reply>(url, "\{}")
  items = if route is :fetch { sightings } else { warnings }
  Page { items: items else panic("the reply has the wrong list"), next }
}

// Tries again after a 503, and fails on any other error. It also returns how many 503s it got.
pub fn Callers.fetch_in_the_end(self, number: Int, box: Str? = none) -> (Page, Int) {
  for timeouts in 0..4 {
    page = @ask(:fetch, number, box) catch error.Error { status: 503, .. } { continue }
    return (page, timeouts)
  }

  panic("a first fetch took two minutes")
}

pub fn Callers.check_health(self) { _ = @recipient.get("/healthz") }

// Keeps reporting a sighting and asking for this organization's warnings, for as long as the work
// takes, and panics if a list is late.
pub fn Callers.keep_warned(self, number: Int, work: fn() fails error.Error) {
  tasks.cancel_when(
    work,
    () => loop {
      page = {
        @report(1, _ => sighting(1, 1, today()))
        tasks.limit_waits(4s, () => @ask(:warnings, number))
      } catch e {
        if tasks.is_canceled() { break } else { panic("warnings failed: {e}") }
      }

      if page.items.size != 200 { panic("the list of warnings isn't full") }
    },
  )
}
