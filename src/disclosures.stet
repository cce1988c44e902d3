// The record of every area that an organization has been sent, and the steward's route to it.
import error
import json { Json }
import time { Date }
import server/http { Request }
import server/store
import server/verbs { Verbs }
import ./access { Steward }
import ./degrees { Bounds }
import ./inquiries { Inquiry }
import ./keys { DisclosureKey }
import ./page_search { Listed }
import ./paging { Wanted }
import ./state { database, Disclosure, State }
import ./survey { Terrain }

pub fn add_routes(edit router: http.Router<Text>) {
  router.read("GET /organizations/:name/disclosures", list)
}

pub data Blurred { id: Text, date: Date, area: Bounds }
pub data BlurredPage { sightings: List<Blurred>, next: Text? }
BlurredPage is Json { writes_null = true }

// Puts a page's areas on record, and returns the page as it's to be sent.
pub fn disclose(
  edit state: State,
  terrain: Terrain,
  inquiry: Inquiry,
  page: store.Page<Listed>,
  now: Moment,
) -> BlurredPage {
  // The grant may have ended since the page was found.
  claim succeeds == inquiry.is_allowed(old state, now)

  // Each sighting of the page that's still stored is sent, with the area that's on record for it.
  claim if succeeds {
    (name, number) = inquiry.grant
    stored = page.items.filter(item => (old state).sightings.row(item.id) is not none)
    result.next == page.next
      and result.sightings.size == stored.size
      and every at, sent in result.sightings {
        sent.id == stored[at].id
          and sent.date == stored[at].date
          and state.disclosures.row((name, sent.id, number, inquiry.kind.name)) is some(recorded)
          and sent.area == terrain.bounds_of(recorded.area)
      }
  }

  // Nothing is recorded but the page's areas.
  claim every key: DisclosureKey {
    (name, number) = inquiry.grant
    state.disclosures.row(key) == (old state).disclosures.row(key)
      or (old state).disclosures.row(key) is none and any item in page.items {
        key == (name, item.id, number, inquiry.kind.name)
          and state.disclosures.row(key) == Disclosure { area: item.area, at: now }
      }
  }

  _ = inquiry.live_terms(state, now)
  (name, number) = inquiry.grant

  // A sighting may have been withdrawn since then, too.
  remaining = page.items.filter(item => state.sightings.has(item.id))
  var sightings = List<Blurred>()
  for Listed { id, date, area } in remaining {
    recorded =
      record(edit state, (name, id, number, inquiry.kind.name), Disclosure { area, at: now })
    sightings.push(Blurred { id, date, area: terrain.bounds_of(recorded.area) })
  }

  BlurredPage { sightings, next: page.next }
}

// Saves a disclosure unless it has been made before, and returns the one that's on record.
fn record(edit state: State, key: DisclosureKey, disclosure: Disclosure) -> Disclosure {
  if state.disclosures.get(key) is some(first) { return first }
  state.disclosures.insert(key, disclosure)
  disclosure
}

data Entry { sighting: Text, grant: Int, kind: Text, area: Bounds, disclosed_at: Moment }
data Ledger { disclosures: List<Entry>, next: Text? }
Ledger is Json { writes_null = true }

fn list(_: Steward, request: Request, name: Str, wanted: Wanted) -> Ledger {
  terrain = Terrain.current()
  database.read(request, state => {
    if not state.organizations.has(name) { fail error.not_found() }
    rows = state.disclosures.all().under(name)
    page = rows.page(wanted.from, wanted.limit, ((_, sighting, grant, kind), disclosure) => {
      Entry {
        sighting,
        grant,
        kind,
        area: terrain.bounds_of(disclosure.area),
        disclosed_at: disclosure.at,
      }
    })

    Ledger { disclosures: page.items, next: page.next }
  })
}
