// What the tests of the running server share. They run the real `main` on a simulated network, disk
// and clock.
import json { Json }
import server/scenarios { Reply, TestClient, as_user }
import ./degrees { Bounds, Degrees }
import ./main
import ./survey { Survey }

// A scene starts on this day.
pub const today = "2027-03-01"

// Its cells are 0.01 degrees, from 78 east and 41 north, and at least 5 have to stay possible.
// For 30 days, 16 do.
pub const survey_file: [u8] = embed "../examples/survey.json"

pub fn example_survey() -> Survey { json.decode<Survey>(survey_file) }

const variables: [Str] = [
  "STEWARD_TOKENS=aigul:a-token-for-the-steward",
  "RESEARCHER_TOKENS=bakyt:a-token-for-the-researcher", "SURVEY=survey.json",
]

pub fn with_server(scene: fn()) { with_survey(survey_file, scene) }

pub fn with_survey(file: [u8], scene: fn()) {
  scenarios.run(main.main, settings: variables, files: [("survey.json", file)], scene)
}

pub fn bearing(name: Str, token: Str) -> TestClient {
  as_user(name).with_header("authorization", "Bearer {token}")
}

pub fn steward() -> TestClient { bearing("aigul", "a-token-for-the-steward") }

pub fn researcher() -> TestClient { bearing("bakyt", "a-token-for-the-researcher") }

// Adds an organization, and returns a client that has its token.
pub fn enroll(name: Str) -> TestClient {
  added = steward().post("/organizations", json.object().put("name", name).finish())
  bearing(name, added.text_at("token"))
}

// A sighting, as JSON.
pub fn sighting_at(longitude: Str, latitude: Str, date: Str) -> Text {
  "\{\"date\":\"{date}\",\"latitude\":{latitude},\"longitude\":{longitude}}"
}

// One in the middle of a cell.
pub fn sighting(x: Int, y: Int, date: Str) -> Text {
  sighting_at("78.{x.zero_pad(2)}5", "41.{y.zero_pad(2)}5", date)
}

pub fn report_all(sightings: [Text], by: TestClient = researcher()) -> Reply {
  by.post("/sightings", "\{\"sightings\":[{sightings.join(",")}]}")
}

pub fn report(x: Int, y: Int, date: Str = "2026-06-01") -> Reply {
  report_all([sighting(x, y, date)])
}

pub fn withdraw(id: Str) -> Reply { steward().delete("/sightings/{id}") }

// An area in degrees, from its edges in cells.
pub fn bounds(west: Int, south: Int, east: Int, north: Int) -> Bounds {
  (x, y) = (
    [west, east].map(n => Degrees.units(78_000_000 + n * 10_000)),
    [south, north].map(n => Degrees.units(41_000_000 + n * 10_000)),
  )

  Bounds { west: x[0], south: y[0], east: x[1], north: y[1] }
}

// An area as it has to appear in a reply.
pub fn written(area: Bounds) -> Text {
  Bounds { west, south, east, north } = area
  "\{\"west\":{west},\"south\":{south},\"east\":{east},\"north\":{north}}"
}

// The body of a grant or a preview. Its types are loose, so that a test can send what's refused.
pub data Proposal is Json {
  region: Bounds,
  grid: Int,
  period: Period,
  expires_at: Text,
  warnings: json.Tree?,
}

pub data Period { first_day: Text, last_day: Text }

// Terms for the map's columns from `west` up to `east`, and its rows up to `north`. The grant
// expires as `expires_on` begins in UTC.
pub fn proposal(
  west: Int,
  east: Int,
  grid: Int,
  north: Int = 8,
  warnings: Bool = false,
  first_day: Str = "2026-01-01",
  last_day: Str = "2027-12-31",
  expires_on: Str = "2028-01-01",
) -> Proposal {
  Proposal {
    region: bounds(west, 0, east, north),
    grid,
    period: Period { first_day, last_day },
    expires_at: "{expires_on}T00:00:00Z",
    warnings: if warnings { some(json.Tree.bool(true)) } else { none },
  }
}

pub fn grant(name: Str, terms: Proposal) -> Reply {
  steward().post("/organizations/{name}/grants", json.encode(terms))
}

pub fn revoke(name: Str, number: Int) -> Reply {
  steward().delete("/organizations/{name}/grants/{number}")
}

// Here and below, a query starts with its `?`.
pub fn preview(name: Str, terms: Proposal, query: Str = "") -> Reply {
  steward().post("/organizations/{name}/preview{query}", json.encode(terms))
}

pub fn review(name: Str, number: Int, query: Str = "") -> Reply {
  steward().get("/organizations/{name}/grants/{number}/review{query}")
}

pub fn ledger(name: Str, query: Str = "") -> Reply {
  steward().get("/organizations/{name}/disclosures{query}")
}

// The two routes that send an organization areas.
pub type Route = fetch | warnings

pub fn ask(recipient: TestClient, route: Route, number: Int, query: Str = "") -> Reply {
  recipient.post("/grants/{number}/{route}{query}", "")
}

pub fn fetch(recipient: TestClient, number: Int, query: Str = "") -> Reply {
  ask(recipient, :fetch, number, query)
}

pub fn warnings(recipient: TestClient, number: Int, query: Str = "") -> Reply {
  ask(recipient, :warnings, number, query)
}

// An item of any list of sightings, warnings or disclosures.
pub data Item {
  id: Text = "",
  sighting: Text = "",
  grant: Int = 0,
  kind: Text = "",
  outcome: Text = "",
  reported_by: Text = "",
  area: Bounds?,
  warning_area: Bounds? = none,
}

// What the route should send a recipient for a review's entry.
fn Item.as_sent(self, route: Route) -> Item? {
  match route {
    :fetch if @outcome == "as_granted" or @outcome == "coarsened" => Item { id: @id, area: @area }
    :fetch => none
    :warnings => Item { id: @id, area: try @warning_area }
  }
}

pub fn Item.overlaps(self, box: Bounds) -> Bool {
  area = @area else panic("an item that's sent has an area")
  area.west < box.east
    and box.west < area.east
    and area.south < box.north
    and box.south < area.north
}

data Page is Json {
  sightings: List<Item> = [],
  warnings: List<Item> = [],
  disclosures: List<Item> = [],
  next: Text?,
}

pub fn items_of(reply: Reply) -> List<Item> {
  expect reply.status() == 200
  page = json.decode<Page>(reply.body)
  page.sightings + page.warnings + page.disclosures
}

pub fn all_pages(limit: Int = 60, page_for: fn(Str) -> Reply) -> List<Item> {
  var items = List<Item>(), from = ""
  loop {
    reply = page_for("?limit={limit}&from={from}")
    items.append(items_of(reply))
    from = json.decode<Page>(reply.body).next else return items
  }
}

// The whole list that the route should send, going by the steward's review.
pub fn promised(name: Str, route: Route, number: Int, limit: Int = 60) -> List<Item> {
  all_pages(limit, query => review(name, number, query)).filter_map(it => it.as_sent(route))
}

pub fn on_record(name: Str, limit: Int = 60) -> List<Item> {
  all_pages(limit, query => ledger(name, query))
}

// Expects grant 1 to send just these sightings, each as the south-western square of a grid of 3.
pub fn check_corner_page(recipient: TestClient, ids: [Text]) {
  page = fetch(recipient, 1)
  expect page.int_at("sightings.size") == ids.size and page.json_at("next") == "null"
  for at, id in ids {
    expect page.text_at("sightings.{at}.id") == id
    expect page.json_at("sightings.{at}.area")
      == `{"west":78.000000,"south":41.000000,"east":78.030000,"north":41.030000}`
  }
}
