// What the tests of the running server share.
import json { Json }
import server/scenarios { Reply, TestClient, as_user }
import ./degrees { Bounds }

pub const variables: [Str] = [
  "STEWARD_TOKENS=aigul:a-token-for-the-steward",
  "RESEARCHER_TOKENS=bakyt:a-token-for-the-researcher", "SURVEY=survey.json",
]

// Its cells are 0.01 degrees, from 78 east and 41 north, and at least 5 have to stay possible.
// For 30 days, 16 do.
pub const survey_file: [u8] = embed "../examples/survey.json"

pub fn bearing(name: Str, token: Str) -> TestClient {
  as_user(name).with_header("authorization", "Bearer {token}")
}

pub fn steward() -> TestClient { bearing("aigul", "a-token-for-the-steward") }

pub fn researcher() -> TestClient { bearing("bakyt", "a-token-for-the-researcher") }

// Adds an organization, and returns a client that has its token.
pub fn enroll(name: Str) -> TestClient {
  added = steward().post("/organizations", json.object().put("name", name).finish())
  bearing(name, added.text_at("token"))
}

// A sighting in the middle of a cell, as JSON.
pub fn sighting(x: Int, y: Int, date: Str) -> Text {
  place = "\"latitude\":41.{y.zero_pad(2)}5,\"longitude\":78.{x.zero_pad(2)}5"
  "\{\"date\":\"{date}\",{place}}"
}

pub fn report_all(sightings: [Text]) -> Reply {
  researcher().post("/sightings", "\{\"sightings\":[{sightings.join(",")}]}")
}

// A scene starts on 2027-03-01.
pub fn report(x: Int, y: Int, date: Str = "2026-06-01") -> Reply {
  report_all([sighting(x, y, date)])
}

// Terms for these columns of the map, from 2026 to 2027, which expire on 2028-01-01.
pub fn proposal(west: Int, east: Int, grid: Int) -> Text {
  """
    \{
      "region": \{"west": 78.{west.zero_pad(2)}, "south": 41, "east": 78.{east.zero_pad(2)}, "north": 41.08},
      "grid": {grid},
      "period": \{"first_day": "2026-01-01", "last_day": "2027-12-31"},
      "expires_at": "2028-01-01T00:00:00Z"
    }
    """
}

pub fn with_warnings(terms: Str, value: Str = "true") -> Text {
  terms.replace(`"grid"`, "\"warnings\": {value}, \"grid\"")
}

pub fn grant(name: Str, terms: Str) -> Reply {
  steward().post("/organizations/{name}/grants", terms)
}

// This reads the pages of a fetch, of warnings, of a review and of the record of disclosures.
pub data Item {
  id: Text = "",
  sighting: Text = "",
  grant: Int = 0,
  kind: Text = "",
  outcome: Text = "",
  area: Bounds?,
  warning_area: Bounds? = none,
}

// What a recipient should be sent for a review's entry.
pub fn Item.as_fetched(self) -> Item? {
  if @outcome != "as_granted" and @outcome != "coarsened" { return none }
  Item { id: @id, area: @area }
}

pub fn Item.as_warned(self) -> Item? { Item { id: @id, area: try @warning_area } }

pub fn Item.overlaps(self, box: Bounds) -> Bool {
  area = @area else panic("an item that's sent has an area")
  area.west < box.east
    and box.west < area.east
    and area.south < box.north
    and box.south < area.north
}

data Page is Json {
  sightings: List<Item> = [],
  warnings: List<Item> = [],
  disclosures: List<Item> = [],
  next: Text?,
}

pub fn items_of(reply: Reply) -> List<Item> {
  expect reply.status() == 200
  page = json.decode<Page>(reply.body)
  page.sightings + page.warnings + page.disclosures
}

pub fn all_pages(limit: Int = 60, ask: fn(Str) -> Reply) -> List<Item> {
  var items = List<Item>(), from = ""
  loop {
    reply = ask("?limit={limit}&from={from}")
    items.append(items_of(reply))
    from = json.decode<Page>(reply.body).next else return items
  }
}
