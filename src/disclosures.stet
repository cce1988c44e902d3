// The routes that give a recipient its blurred sightings and its warnings, and the record of what
// they have given.
import error
import json { Json }
import time { Date, DayNumber }
import server/http { Request, Response }
import server/saved_state
import server/store
import server/verbs { Verbs }
import ./access { Recipient, Steward }
import ./boxes { Narrowing, SearchBox }
import ./clearances { Due }
import ./clerk { Order }
import ./degrees { Bounds }
import ./inquiries { Inquiry }
import ./keys { DisclosureKey, GrantKey }
import ./listings { Listing }
import ./pacing
import ./page_search { continues_if_full, find_page, Listed }
import ./paging { PageSize, Wanted }
import ./progress { Mark }
import ./state { database, Disclosure, Kind, Sighting, State, Terms }
import ./survey { Terrain }

pub fn add_routes(edit router: http.Router<Text>) {
  router.write("POST /grants/:number/fetch", fetch)
  router.write("POST /grants/:number/warnings", warnings)
  router.read("GET /organizations/:name/disclosures", list)
}

data Blurred { id: Text, date: Date, area: Bounds }
data BlurredPage { sightings: List<Blurred>, next: Text? }
BlurredPage is Json { writes_null = true }

data WarningPage { warnings: List<Blurred>, next: Text? }
WarningPage is Json { writes_null = true }

fn fetch(
  recipient: Recipient,
  request: Request,
  number: Int,
  wanted: Wanted,
  narrowing: Narrowing,
) -> Response {
  claim before send(by, _, inquiry) {
    by.organization == recipient.organization
      and inquiry.grant == (recipient.organization, number)
      and inquiry.kind is :fetch
      and inquiry.box == narrowing.box
  }

  claim if succeeds {
    any send returned reply { identical(reply, result) }
  }

  grant = (recipient.organization, number)
  send(recipient, request, Inquiry { grant, kind: :fetch, wanted, box: narrowing.box })
}

fn warnings(
  recipient: Recipient,
  request: Request,
  number: Int,
  wanted: Wanted,
  narrowing: Narrowing,
) -> Response {
  claim before send(by, _, inquiry) {
    by.organization == recipient.organization
      and inquiry.grant == (recipient.organization, number)
      and inquiry.kind is :warning
      and inquiry.box == narrowing.box
  }

  claim if succeeds {
    any send returned reply { identical(reply, result) }
  }

  grant = (recipient.organization, number)
  send(recipient, request, Inquiry { grant, kind: :warning, wanted, box: narrowing.box })
}

fn send(recipient: Recipient, request: Request, inquiry: Inquiry) -> Response {
  // It finds the page that was asked for, records that page, and replies with what it recorded.
  claim before find_page(_, _, asked, _, at) { asked == inquiry and Clock.now returned at }
  claim before disclose(_, _, asked, page, _) {
    asked == inquiry and any find_page returned found { found == some(page) }
  }

  // A box can be moved until a reply changes, so its `next` may only repeat what's being sent.
  claim before reply_with(sent, _) {
    inquiry.box is none
      or if sent.sightings.size == inquiry.wanted.limit {
        Blurred { id, date, .. } = sent.sightings[inquiry.wanted.limit - 1]
        sent.next == Mark { day: date.day_number(), id }.cursor()
      } else {
        sent.next is none
      }
  }

  claim if succeeds {
    any saved_state.Database<State>.write returned reply { identical(reply, result) }
  }

  (terrain, now) = (Terrain.current(), Clock.now())
  loop {
    // This may be slow, so it stays out of the write. A grant that's made in between can't change
    // its answers.
    page = pacing.in_steps(() => find_when_judged(request, terrain, inquiry, now))

    prove if inquiry.box is not none { continues_if_full(page, inquiry.wanted.limit) }
    return database.write(request, recipient.caller, (state, tx) => {
      claim before disclose(_, _, _, _, at) { at == old tx.now }
      claim before reply_with(sent, asked) { asked == inquiry.kind and last disclose returned sent }
      claim if succeeds { last reply_with returned reply and identical(reply, result) }

      // A gap in a box's page would tell where a withdrawn sighting was, so it's found again.
      if inquiry.box is not none and not page.items.all(item => state.sightings.has(item.id)) {
        tx.rollback()
        fail error.conflict(code: "page_changed")
      }

      reply_with(disclose(edit state, terrain, inquiry, page, tx.now), inquiry.kind)
    }) catch error.Error { code: "page_changed", .. } {
      continue
    }
  }
}

fn reply_with(page: BlurredPage, kind: Kind) -> Response {
  claim before http.json_of<BlurredPage>(_, sent) { sent == page }
  claim before http.json_of<WarningPage>(_, sent) {
    sent.warnings == page.sightings and sent.next == page.next
  }

  claim match kind {
    :fetch => last http.json_of<BlurredPage> returned reply and identical(reply, result)
    :warning => last http.json_of<WarningPage> returned reply and identical(reply, result)
  }

  match kind {
    :fetch => http.json_of(200, page)
    :warning => http.json_of(200, WarningPage { warnings: page.sightings, next: page.next })
  }
}

// A batch starts at about a page. It grows if that isn't enough, as when many are held back.
const first_batch = 256
const largest_batch = 65_536

fn find_when_judged(
  request: Request,
  terrain: Terrain,
  inquiry: Inquiry,
  now: Moment,
) -> store.Page<Listed> {
  claim if succeeds and inquiry.box is not none { continues_if_full(result, inquiry.wanted.limit) }

  // It doesn't wait for the reports that come after it, since they might never stop.
  last_report = database.state().last_report
  var size = first_batch
  loop {
    seen = database.state().clearances.progress_of(inquiry.grant)
    found = database.read(request, state => find_page(state, terrain, inquiry, last_report, now))
    if found is some(page) { return page }

    // A grant that has ended meanwhile loses its clearances, and mustn't have them made again.
    _ = inquiry.live_terms(database.state(), Clock.now())
    since = Listing(inquiry, terrain, now).needed_since()
    clerk.ask(Order { grant: inquiry.grant, seen, size, since })

    size = min(size * 4, largest_batch)
  }
}

// Puts a page's areas on record, and returns the page as it's to be sent.
fn disclose(
  edit state: State,
  terrain: Terrain,
  inquiry: Inquiry,
  page: store.Page<Listed>,
  now: Moment,
) -> BlurredPage {
  // The grant may have ended since the page was found.
  claim succeeds == inquiry.is_allowed(old state, now)

  // Each sighting of the page that's still stored is sent, with the area that's on record for it.
  claim if succeeds {
    (name, number) = inquiry.grant
    stored = page.items.filter(item => (old state).sightings.row(item.id) is not none)
    result.next == page.next
      and result.sightings.size == stored.size
      and every at, sent in result.sightings {
        sent.id == stored[at].id
          and sent.date == stored[at].date
          and state.disclosures.row((name, sent.id, number, inquiry.kind.name)) is some(recorded)
          and sent.area == terrain.bounds_of(recorded.area)
      }
  }

  // Nothing is recorded but the page's areas.
  claim every key: DisclosureKey {
    (name, number) = inquiry.grant
    state.disclosures.row(key) == (old state).disclosures.row(key)
      or (old state).disclosures.row(key) is none and any item in page.items {
        key == (name, item.id, number, inquiry.kind.name)
          and state.disclosures.row(key) == Disclosure { area: item.area, at: now }
      }
  }

  _ = inquiry.live_terms(state, now)
  (name, number) = inquiry.grant

  // A sighting may have been withdrawn since then, too.
  remaining = page.items.filter(item => state.sightings.has(item.id))
  var sightings = List<Blurred>()
  for Listed { id, date, area } in remaining {
    recorded =
      record(edit state, (name, id, number, inquiry.kind.name), Disclosure { area, at: now })
    sightings.push(Blurred { id, date, area: terrain.bounds_of(recorded.area) })
  }

  BlurredPage { sightings, next: page.next }
}

// Saves a disclosure unless it has been made before, and returns the one that's on record.
fn record(edit state: State, key: DisclosureKey, disclosure: Disclosure) -> Disclosure {
  if state.disclosures.get(key) is some(first) { return first }
  state.disclosures.insert(key, disclosure)
  disclosure
}

data Entry { sighting: Text, grant: Int, kind: Text, area: Bounds, disclosed_at: Moment }
data Ledger { disclosures: List<Entry>, next: Text? }
Ledger is Json { writes_null = true }

fn list(_: Steward, request: Request, name: Str, wanted: Wanted) -> Ledger {
  terrain = Terrain.current()
  database.read(request, state => {
    if not state.organizations.has(name) { fail error.not_found() }
    rows = state.disclosures.all().under(name)
    page = rows.page(wanted.from, wanted.limit, ((_, sighting, grant, kind), disclosure) => {
      Entry {
        sighting,
        grant,
        kind,
        area: terrain.bounds_of(disclosure.area),
        disclosed_at: disclosure.at,
      }
    })

    Ledger { disclosures: page.items, next: page.next }
  })
}
