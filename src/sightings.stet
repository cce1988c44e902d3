// The routes for exact sightings, which researchers report and only stewards can read.
import codec
import error
import json { Json }
import time { Date }
import server/http { Request, Response }
import server/verbs { Verbs }
import ./access { Researcher, Steward }
import ./calendar
import ./degrees { Latitude, Longitude, Point }
import ./paging { Wanted }
import ./state { database, Sighting }
import ./survey { Terrain }

pub fn add_routes(edit router: http.Router<Text>) {
  router.write("POST /sightings", report)
  router.read("GET /sightings", list)
  router.write("DELETE /sightings/:id", withdraw)
}

data Report { date: Date, latitude: Latitude, longitude: Longitude }
type Batch = List<Report> where 1 <= it.size <= 500
data Reports is Json { sightings: Batch }
data Receipt is Json { ids: List<Text> }

fn report(researcher: Researcher, request: Request, reports: Reports) -> Response {
  terrain = Terrain.current()
  database.write(request, researcher.caller, (state, tx) => {
    state.last_report += 1
    var ids = List<Text>()
    for at, Report { date, latitude, longitude } in reports.sightings {
      place = Point { latitude, longitude }
      if terrain.cell_at(place) is none {
        fail error.new(422, "sightings[{at}] is off the habitat map", code: "off_map")
      }

      if date > calendar.date_at(tx.now) {
        fail error.new(422, "sightings[{at}] is dated in the future", code: "future_date")
      }

      // Recipients see this id, and gaps in a counter would tell them how much is withheld.
      id = codec.hex(Random.bytes(16))
      sighting = Sighting { date, place, reported_by: tx.user_id, report: state.last_report }
      state.sightings.insert(id, sighting)
      ids.push(id)
    }

    http.json_of(201, Receipt { ids })
  })
}

data Exact { id: Text, date: Date, latitude: Latitude, longitude: Longitude, reported_by: Text }
data ExactPage { sightings: List<Exact>, next: Text? }
ExactPage is Json { writes_null = true }

fn list(_: Steward, request: Request, wanted: Wanted) -> ExactPage {
  database.read(request, state => {
    page = state.sightings.all_by(it => it.date).page(wanted.from, wanted.limit, (id, sighting) => {
      Sighting { date, place, reported_by, .. } = sighting
      Exact { id, date, latitude: place.latitude, longitude: place.longitude, reported_by }
    })

    ExactPage { sightings: page.items, next: page.next }
  })
}

// Removes a mistaken report.
fn withdraw(steward: Steward, request: Request, id: Str) -> Response {
  database.write(request, steward, (state, _) => {
    if not state.sightings.has(id) { fail error.not_found() }
    state.sightings.remove(id)
    state.clearances.forget(id)
    http.empty(204)
  })
}
