// The routes that give a recipient its blurred sightings and its warnings, and the record of what
// they have given.
import error
import json { Json }
import time { Date, DayNumber }
import server/http { Request, Response }
import server/saved_state
import server/store
import server/verbs { Verbs }
import ./access { Recipient, Steward }
import ./boxes { Narrowing, SearchBox }
import ./calendar { Period }
import ./clearances { Due }
import ./clerk { Order }
import ./degrees { Bounds }
import ./geometry { Area }
import ./inquiries { Inquiry }
import ./keys { DisclosureKey, GrantKey }
import ./pacing
import ./paging { PageSize, Wanted }
import ./progress { Mark }
import ./state { database, Disclosure, Kind, Sighting, State, Terms }
import ./survey { Terrain }

pub fn add_routes(edit router: http.Router<Text>) {
  router.write("POST /grants/:number/fetch", fetch)
  router.write("POST /grants/:number/warnings", warnings)
  router.read("GET /organizations/:name/disclosures", list)
}

data Listed { id: Text, date: Date, area: Area }

data Blurred { id: Text, date: Date, area: Bounds }
data BlurredPage { sightings: List<Blurred>, next: Text? }
BlurredPage is Json { writes_null = true }

data WarningPage { warnings: List<Blurred>, next: Text? }
WarningPage is Json { writes_null = true }

fn fetch(
  recipient: Recipient,
  request: Request,
  number: Int,
  wanted: Wanted,
  narrowing: Narrowing,
) -> Response {
  claim before send(by, _, inquiry) {
    by.organization == recipient.organization
      and inquiry.grant == (recipient.organization, number)
      and inquiry.kind is :fetch
      and inquiry.box == narrowing.box
  }

  claim if succeeds {
    any send returned reply { identical(reply, result) }
  }

  grant = (recipient.organization, number)
  send(recipient, request, Inquiry { grant, kind: :fetch, wanted, box: narrowing.box })
}

fn warnings(
  recipient: Recipient,
  request: Request,
  number: Int,
  wanted: Wanted,
  narrowing: Narrowing,
) -> Response {
  claim before send(by, _, inquiry) {
    by.organization == recipient.organization
      and inquiry.grant == (recipient.organization, number)
      and inquiry.kind is :warning
      and inquiry.box == narrowing.box
  }

  claim if succeeds {
    any send returned reply { identical(reply, result) }
  }

  grant = (recipient.organization, number)
  send(recipient, request, Inquiry { grant, kind: :warning, wanted, box: narrowing.box })
}

fn send(recipient: Recipient, request: Request, inquiry: Inquiry) -> Response {
  // It finds the page that was asked for, records that page, and replies with what it recorded.
  claim before find_page(_, _, asked, _, at) { asked == inquiry and Clock.now returned at }
  claim before disclose(_, _, asked, page, _) {
    asked == inquiry and any find_page returned found { found == some(page) }
  }

  // A box can be moved until a reply changes, so its `next` may only repeat what's being sent.
  claim before reply_with(sent, _) {
    inquiry.box is none
      or if sent.sightings.size == inquiry.wanted.limit {
        Blurred { id, date, .. } = sent.sightings[inquiry.wanted.limit - 1]
        sent.next == Mark { day: date.day_number(), id }.cursor()
      } else {
        sent.next is none
      }
  }

  claim if succeeds {
    any saved_state.Database<State>.write returned reply { identical(reply, result) }
  }

  (terrain, now) = (Terrain.current(), Clock.now())
  loop {
    // This may be slow, so it stays out of the write. A grant that's made in between can't change
    // its answers.
    page = pacing.in_steps(() => find_when_judged(request, terrain, inquiry, now))

    prove if inquiry.box is not none { continues_if_full(page, inquiry.wanted.limit) }
    return database.write(request, recipient.caller, (state, tx) => {
      claim before disclose(_, _, _, _, at) { at == old tx.now }
      claim before reply_with(sent, asked) { asked == inquiry.kind and last disclose returned sent }
      claim if succeeds { last reply_with returned reply and identical(reply, result) }

      // A gap in a box's page would tell where a withdrawn sighting was, so it's found again.
      if inquiry.box is not none and not page.items.all(item => state.sightings.has(item.id)) {
        tx.rollback()
        fail error.conflict(code: "page_changed")
      }

      reply_with(disclose(edit state, terrain, inquiry, page, tx.now), inquiry.kind)
    }) catch error.Error { code: "page_changed", .. } {
      continue
    }
  }
}

fn reply_with(page: BlurredPage, kind: Kind) -> Response {
  claim before http.json_of<BlurredPage>(_, sent) { sent == page }
  claim before http.json_of<WarningPage>(_, sent) {
    sent.warnings == page.sightings and sent.next == page.next
  }

  claim match kind {
    :fetch => last http.json_of<BlurredPage> returned reply and identical(reply, result)
    :warning => last http.json_of<WarningPage> returned reply and identical(reply, result)
  }

  match kind {
    :fetch => http.json_of(200, page)
    :warning => http.json_of(200, WarningPage { warnings: page.sightings, next: page.next })
  }
}

// A batch starts at about a page. It grows if that isn't enough, as when many are held back.
const first_batch = 256
const largest_batch = 65_536

fn find_when_judged(
  request: Request,
  terrain: Terrain,
  inquiry: Inquiry,
  now: Moment,
) -> store.Page<Listed> {
  claim if succeeds and inquiry.box is not none { continues_if_full(result, inquiry.wanted.limit) }

  // It doesn't wait for the reports that come after it, since they might never stop.
  last_report = database.state().last_report
  var size = first_batch
  loop {
    seen = database.state().clearances.progress_of(inquiry.grant)
    found = database.read(request, state => find_page(state, terrain, inquiry, last_report, now))
    if found is some(page) { return page }

    // A grant that has ended meanwhile loses its clearances, and mustn't have them made again.
    _ = inquiry.live_terms(database.state(), Clock.now())
    clerk.ask(Order {
      grant: inquiry.grant,
      seen,
      size,
      since: needed_since(terrain, inquiry.kind, now),
    })

    size = min(size * 4, largest_batch)
  }
}

// Returns a page of what a grant shows or warns of, or none if more sightings have to be judged
// first.
fn find_page(
  state: State,
  terrain: Terrain,
  inquiry: Inquiry,
  last_report: Int,
  now: Moment,
) -> store.Page<Listed>? {
  claim succeeds == inquiry.is_allowed(state, now)

  // Each item is a stored sighting, with the area that the grant has cleared it for today.
  claim if succeeds and result is some(page) {
    every item in page.items {
      state.sightings.row(item.id) is some(sighting)
        and item.date == sighting.date
        and is_cleared(
          state,
          inquiry.grant,
          inquiry.kind,
          terrain.last_old_day(calendar.date_at(now)),
          Due { mark: Mark { day: sighting.date.day_number(), id: item.id }, area: item.area },
        )
    }
  }

  // promises.stet says what this means in degrees.
  claim if succeeds and result is some(page) and inquiry.box is some(asked) {
    every item in page.items { item.area.meets(terrain.cells_touching(asked.bounds)) }
  }

  claim if succeeds and result is some(page) and inquiry.box is not none {
    continues_if_full(page, inquiry.wanted.limit)
  }

  terms = inquiry.live_terms(state, now)
  in_box = inquiry.box.map(it => terrain.cells_touching(it.bounds))

  // Every area is inside the region, so there's no need to wait for any to be judged.
  if in_box is some(cells) and not cells.meets(terms.lens.region) { return store.Page {} }
  start = start_of_page(state, terms.period, inquiry.wanted.from) else return store.Page {}
  last_old_day = terrain.last_old_day(calendar.date_at(now))

  // One more than the page holds says whether there's another page. With a box, that would tell
  // where a sighting is before it's on record.
  count = if inquiry.box is none { inquiry.wanted.limit + 1 } else { inquiry.wanted.limit }
  due = if in_box is some(cells) {
    listed_meeting(state, inquiry.grant, inquiry.kind, last_old_day, start, count, cells)
  } else {
    listed(state, inquiry.grant, inquiry.kind, last_old_day, start, count)
  }

  // This is none if the list ended first.
  stop = due.get(count - 1)?.mark

  // If it has come to a later report, it waits for the rest of that one too.
  needed = max(last_report, due.map(it => sighting_of(state, it).report).max() else last_report)
  done = state.clearances.progress_of(inquiry.grant)
  if not done.reaches(needed, stop, needed_since(terrain, inquiry.kind, now)) { return none }
  store.Page {
    items: due.first_items(inquiry.wanted.limit)
      .map(it => Listed { id: it.mark.id, date: sighting_of(state, it).date, area: it.area }),
    next: if stop is none { none } else { due[inquiry.wanted.limit - 1].mark.cursor() },
  }
}

spec fn continues_if_full(page: store.Page<Listed>, limit: PageSize) -> Bool {
  if page.items.size != limit { return page.next is none }
  Listed { id, date, .. } = page.items[limit - 1]
  page.next == Mark { day: date.day_number(), id }.cursor()
}

// The first few of a grant's list, from `start` on.
fn listed(
  state: State,
  grant: GrantKey,
  kind: Kind,
  last_old_day: DayNumber,
  start: Mark,
  count: Size,
) -> List<Due> {
  match kind {
    :fetch => state.clearances.due(grant, last_old_day, start, count)
    :warning => state.clearances.warned(grant, last_old_day, start, count)
  }
}

// A box reads the list in runs that are as long as what the largest page reads. So its time tells
// no more than paging through that list would, such as how far the clerk has got beyond the page.
const run_size = 201

// The first few whose areas have any of these cells. It mustn't go by a sighting's own cell, or a
// caller could shrink a box onto a den.
fn listed_meeting(
  state: State,
  grant: GrantKey,
  kind: Kind,
  last_old_day: DayNumber,
  start: Mark,
  count: Size,
  cells: Area,
) -> List<Due> {
  claim every due in result {
    due.area.meets(cells) and is_cleared(state, grant, kind, last_old_day, due)
  }

  // It drops nothing else that it reads, unless it has enough.
  claim result.size == count or every listed returned run {
    every due in run {
      if due.area.meets(cells) { result.has(due) }
    }
  }

  var found = List<Due>(), from = start
  loop {
    run = listed(state, grant, kind, last_old_day, from, run_size)
    found.append(run.filter(due => due.area.meets(cells)))
    if found.size >= count or run.size < run_size { break }
    from = run[run_size - 1].mark.just_after()
  }

  found.truncate(count)
  found
}

// Warnings don't wait for a grant's older sightings to be judged.
fn needed_since(terrain: Terrain, kind: Kind, now: Moment) -> DayNumber? {
  match kind {
    :fetch => none
    :warning => terrain.last_old_day(calendar.date_at(now)) + 1
  }
}

spec fn is_cleared(
  state: State,
  grant: GrantKey,
  kind: Kind,
  last_old_day: DayNumber,
  due: Due,
) -> Bool {
  match kind {
    :fetch => state.clearances.is_due(grant, last_old_day, due)
    :warning => state.clearances.is_warned(grant, last_old_day, due)
  }
}

// Returns none if no sighting is left.
fn start_of_page(state: State, period: Period, from: Text) -> Mark? {
  if from.is_empty() { return Mark { day: period.first_day.day_number(), id: "" } }
  if Mark.after_cursor(from) is some(start) { return start }

  // It may be the `next` of a review, or of a fetch from an earlier release.
  page = state.page_of_period(period, Wanted { from, limit: 1 }, (id, sighting) => {
    some(Mark { day: sighting.date.day_number(), id })
  })

  page.items.first()
}

fn sighting_of(state: State, due: Due) -> Sighting {
  sighting = state.sightings.get(due.mark.id) else panic("a withdrawn sighting has no clearance")
  if sighting.date.day_number() != due.mark.day { panic("a clearance has its sighting's date") }
  sighting
}

// Puts a page's areas on record, and returns the page as it's to be sent.
fn disclose(
  edit state: State,
  terrain: Terrain,
  inquiry: Inquiry,
  page: store.Page<Listed>,
  now: Moment,
) -> BlurredPage {
  // The grant may have ended since the page was found.
  claim succeeds == inquiry.is_allowed(old state, now)

  // Each sighting of the page that's still stored is sent, with the area that's on record for it.
  claim if succeeds {
    (name, number) = inquiry.grant
    stored = page.items.filter(item => (old state).sightings.row(item.id) is not none)
    result.next == page.next
      and result.sightings.size == stored.size
      and every at, sent in result.sightings {
        sent.id == stored[at].id
          and sent.date == stored[at].date
          and state.disclosures.row((name, sent.id, number, inquiry.kind.name)) is some(recorded)
          and sent.area == terrain.bounds_of(recorded.area)
      }
  }

  // Nothing is recorded but the page's areas.
  claim every key: DisclosureKey {
    (name, number) = inquiry.grant
    state.disclosures.row(key) == (old state).disclosures.row(key)
      or (old state).disclosures.row(key) is none and any item in page.items {
        key == (name, item.id, number, inquiry.kind.name)
          and state.disclosures.row(key) == Disclosure { area: item.area, at: now }
      }
  }

  _ = inquiry.live_terms(state, now)
  (name, number) = inquiry.grant

  // A sighting may have been withdrawn since then, too.
  remaining = page.items.filter(item => state.sightings.has(item.id))
  var sightings = List<Blurred>()
  for Listed { id, date, area } in remaining {
    recorded =
      record(edit state, (name, id, number, inquiry.kind.name), Disclosure { area, at: now })
    sightings.push(Blurred { id, date, area: terrain.bounds_of(recorded.area) })
  }

  BlurredPage { sightings, next: page.next }
}

// Saves a disclosure unless it has been made before, and returns the one that's on record.
fn record(edit state: State, key: DisclosureKey, disclosure: Disclosure) -> Disclosure {
  if state.disclosures.get(key) is some(first) { return first }
  state.disclosures.insert(key, disclosure)
  disclosure
}

data Entry { sighting: Text, grant: Int, kind: Text, area: Bounds, disclosed_at: Moment }
data Ledger { disclosures: List<Entry>, next: Text? }
Ledger is Json { writes_null = true }

fn list(_: Steward, request: Request, name: Str, wanted: Wanted) -> Ledger {
  terrain = Terrain.current()
  database.read(request, state => {
    if not state.organizations.has(name) { fail error.not_found() }
    rows = state.disclosures.all().under(name)
    page = rows.page(wanted.from, wanted.limit, ((_, sighting, grant, kind), disclosure) => {
      Entry {
        sighting,
        grant,
        kind,
        area: terrain.bounds_of(disclosure.area),
        disclosed_at: disclosure.at,
      }
    })

    Ledger { disclosures: page.items, next: page.next }
  })
}
