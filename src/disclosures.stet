// The route that gives a recipient its blurred sightings, and the record of what it has given.
import error
import json { Json }
import time { Date }
import server/http { Request, Response }
import server/verbs { Verbs }
import ./access { Recipient, Steward }
import ./degrees { Bounds }
import ./geometry { Area }
import ./paging { Wanted }
import ./rulings { Judge }
import ./state { database, Disclosure, State, Terms }
import ./survey { Terrain }

pub fn add_routes(edit router: http.Router<Text>) {
  router.write("POST /grants/:number/fetch", fetch)
  router.read("GET /organizations/:name/disclosures", list)
}

data Shown { id: Text, date: Date, area: Area }

data Blurred { id: Text, date: Date, area: Bounds }
data BlurredPage { sightings: List<Blurred>, next: Text? }
BlurredPage is Json { writes_null = true }

fn fetch(recipient: Recipient, request: Request, number: Int, wanted: Wanted) -> Response {
  (name, terrain, now) = (recipient.organization, Terrain.current(), Clock.now())

  // This is the slow part, so it stays out of the write. A grant that's made in between can't
  // change its answers.
  page = database.read(request, state => {
    terms = live_terms(state, name, number, now)
    judge = Judge(state, terrain, name, terms, now)

    state.page_of_period(judge.terms.period, wanted, (id, sighting) => {
      some(Shown { id, date: sighting.date, area: try judge.shown_area(sighting) })
    })
  })

  database.write(request, recipient.caller, (state, tx) => {
    _ = live_terms(state, name, number, tx.now)
    var sightings = List<Blurred>()
    for Shown { id, date, area } in page.items {
      recorded = record(edit state, (name, id, number), Disclosure { area, at: tx.now })
      sightings.push(Blurred { id, date, area: terrain.bounds_of(recorded.area) })
    }

    http.json_of(200, BlurredPage { sightings, next: page.next })
  })
}

fn live_terms(state: State, name: Str, number: Int, now: Moment) -> Terms {
  claim succeeds
    == (state.grants.row((name, number)) is some(grant)
      and not grant.is_revoked
      and now < grant.terms.expires_at)

  grant = error.found(state.grants.get((name, number)))
  status = grant.status(now)
  if status is not :live {
    fail error.forbidden("The grant is {status}.", code: "grant_{status}")
  }

  grant.terms
}

// Saves a disclosure unless it has been made before, and returns the one that's on record.
fn record(edit state: State, key: (Text, Text, Int), disclosure: Disclosure) -> Disclosure {
  if state.disclosures.get(key) is some(first) { return first }
  state.disclosures.insert(key, disclosure)
  disclosure
}

data Entry { sighting: Text, grant: Int, area: Bounds, disclosed_at: Moment }
data Ledger { disclosures: List<Entry>, next: Text? }
Ledger is Json { writes_null = true }

fn list(_: Steward, request: Request, name: Str, wanted: Wanted) -> Ledger {
  terrain = Terrain.current()
  database.read(request, state => {
    if not state.organizations.has(name) { fail error.not_found() }
    rows = state.disclosures.all().under(name)
    page = rows.page(wanted.from, wanted.limit, ((_, sighting, grant), disclosure) => {
      Entry {
        sighting,
        grant,
        area: terrain.bounds_of(disclosure.area),
        disclosed_at: disclosure.at,
      }
    })

    Ledger { disclosures: page.items, next: page.next }
  })
}
