// The routes that give a recipient its blurred sightings and its warnings, and the record of what
// they have given.
import error
import json { Json }
import time { Date, DayNumber }
import server/http { Request, Response }
import server/saved_state
import server/store
import server/verbs { Verbs }
import ./access { Recipient, Steward }
import ./boxes { Narrowing, SearchBox }
import ./calendar { Period }
import ./clearances { Due }
import ./clerk { Order }
import ./degrees { Bounds }
import ./geometry { Area }
import ./keys { DisclosureKey, GrantKey }
import ./pacing
import ./paging { PageSize, Wanted }
import ./progress { Mark }
import ./state { database, Disclosure, Kind, Sighting, State, Terms }
import ./survey { Terrain }

pub fn add_routes(edit router: http.Router<Text>) {
  router.write("POST /grants/:number/fetch", fetch)
  router.write("POST /grants/:number/warnings", warnings)
  router.read("GET /organizations/:name/disclosures", list)
}

data Shown { id: Text, date: Date, area: Area }

data Blurred { id: Text, date: Date, area: Bounds }
data BlurredPage { sightings: List<Blurred>, next: Text? }
BlurredPage is Json { writes_null = true }

data WarningPage { warnings: List<Blurred>, next: Text? }
WarningPage is Json { writes_null = true }

fn fetch(
  recipient: Recipient,
  request: Request,
  number: Int,
  wanted: Wanted,
  narrowing: Narrowing,
) -> Response {
  claim before send(by, _, grant, kind, _, box) {
    by.organization == recipient.organization
      and grant == number
      and kind is :fetch
      and box == narrowing.box
  }

  claim if succeeds {
    any send returned reply { identical(reply, result) }
  }

  send(recipient, request, number, :fetch, wanted, narrowing.box)
}

fn warnings(
  recipient: Recipient,
  request: Request,
  number: Int,
  wanted: Wanted,
  narrowing: Narrowing,
) -> Response {
  claim before send(by, _, grant, kind, _, box) {
    by.organization == recipient.organization
      and grant == number
      and kind is :warning
      and box == narrowing.box
  }

  claim if succeeds {
    any send returned reply { identical(reply, result) }
  }

  send(recipient, request, number, :warning, wanted, narrowing.box)
}

fn send(
  recipient: Recipient,
  request: Request,
  number: Int,
  kind: Kind,
  wanted: Wanted,
  box: SearchBox?,
) -> Response {
  // It decides for the caller's own grant, records that decision, and replies with what it
  // recorded.
  claim before decide(_, _, name, grant, asked, _, within, _, at) {
    name == recipient.organization
      and grant == number
      and asked == kind
      and within == box
      and Clock.now returned at
  }

  claim before disclose(_, _, name, grant, asked, page, _) {
    name == recipient.organization
      and grant == number
      and asked == kind
      and any decide returned decided { decided == some(page) }
  }

  // A box can be moved until a reply changes, so its `next` may only repeat what's being sent.
  claim before reply_with(sent, _) {
    box is none
      or if sent.sightings.size == wanted.limit {
        Blurred { id, date, .. } = sent.sightings[wanted.limit - 1]
        sent.next == Mark { day: date.day_number(), id }.cursor()
      } else {
        sent.next is none
      }
  }

  claim if succeeds {
    any saved_state.Database<State>.write returned reply { identical(reply, result) }
  }

  (name, terrain, now) = (recipient.organization, Terrain.current(), Clock.now())
  loop {
    // This may be slow, so it stays out of the write. A grant that's made in between can't change
    // its answers.
    page = pacing.in_steps(
      () => decide_when_judged(request, terrain, name, number, kind, wanted, box, now)
    )

    prove if box is not none { continues_if_full(page, wanted.limit) }
    return database.write(request, recipient.caller, (state, tx) => {
      claim before disclose(_, _, _, _, _, _, at) { at == old tx.now }
      claim before reply_with(sent, asked) { asked == kind and last disclose returned sent }
      claim if succeeds { last reply_with returned reply and identical(reply, result) }

      // A gap in a box's page would tell where a withdrawn sighting was, so it's found again.
      if box is not none and not page.items.all(shown => state.sightings.has(shown.id)) {
        tx.rollback()
        fail error.conflict(code: "page_changed")
      }

      reply_with(disclose(edit state, terrain, name, number, kind, page, tx.now), kind)
    }) catch error.Error { code: "page_changed", .. } {
      continue
    }
  }
}

fn reply_with(page: BlurredPage, kind: Kind) -> Response {
  claim before http.json_of<BlurredPage>(_, sent) { sent == page }
  claim before http.json_of<WarningPage>(_, sent) {
    sent.warnings == page.sightings and sent.next == page.next
  }

  claim match kind {
    :fetch => last http.json_of<BlurredPage> returned reply and identical(reply, result)
    :warning => last http.json_of<WarningPage> returned reply and identical(reply, result)
  }

  match kind {
    :fetch => http.json_of(200, page)
    :warning => http.json_of(200, WarningPage { warnings: page.sightings, next: page.next })
  }
}

// A batch starts at about a page. It grows if that isn't enough, as when many are held back.
const first_batch = 256
const largest_batch = 65_536

fn decide_when_judged(
  request: Request,
  terrain: Terrain,
  name: Text,
  number: Int,
  kind: Kind,
  wanted: Wanted,
  box: SearchBox?,
  now: Moment,
) -> store.Page<Shown> {
  claim if succeeds and box is not none { continues_if_full(result, wanted.limit) }

  // It doesn't wait for the reports that come after it, since they might never stop.
  last_report = database.state().last_report
  var size = first_batch
  loop {
    seen = database.state().clearances.progress_of((name, number))
    decided = database.read(
      request,
      state => decide(state, terrain, name, number, kind, wanted, box, last_report, now),
    )
    if decided is some(page) { return page }

    // A grant that has ended meanwhile loses its clearances, and mustn't have them made again.
    _ = live_terms(database.state(), name, number, kind, Clock.now())
    clerk.ask(Order { grant: (name, number), seen, size, since: needed_since(terrain, kind, now) })
    size = min(size * 4, largest_batch)
  }
}

// Returns a page of what a grant shows or warns of, or none if more sightings have to be judged
// first.
fn decide(
  state: State,
  terrain: Terrain,
  name: Text,
  number: Int,
  kind: Kind,
  wanted: Wanted,
  box: SearchBox?,
  last_report: Int,
  now: Moment,
) -> store.Page<Shown>? {
  claim succeeds == may_ask(state, name, number, kind, now)

  // Each item is a stored sighting, with the area that the grant has cleared it for today.
  claim if succeeds and result is some(page) {
    every shown in page.items {
      state.sightings.row(shown.id) is some(sighting)
        and shown.date == sighting.date
        and is_cleared(
          state,
          (name, number),
          kind,
          terrain.last_old_day(calendar.date_at(now)),
          Due { mark: Mark { day: sighting.date.day_number(), id: shown.id }, area: shown.area },
        )
    }
  }

  // promises.stet says what this means in degrees.
  claim if succeeds and result is some(page) and box is some(asked) {
    every shown in page.items { shown.area.meets(terrain.cells_touching(asked.bounds)) }
  }

  claim if succeeds and result is some(page) and box is not none {
    continues_if_full(page, wanted.limit)
  }

  terms = live_terms(state, name, number, kind, now)
  in_box = box.map(it => terrain.cells_touching(it.bounds))

  // Every area is inside the region, so there's no need to wait for any to be judged.
  if in_box is some(cells) and not cells.meets(terms.lens.region) { return store.Page {} }
  start = start_of_page(state, terms.period, wanted.from) else return store.Page {}
  last_old_day = terrain.last_old_day(calendar.date_at(now))

  // One more than the page holds says whether there's another page. With a box, that would tell
  // where a sighting is before it's on record.
  count = if box is none { wanted.limit + 1 } else { wanted.limit }
  due = if in_box is some(cells) {
    listed_meeting(state, (name, number), kind, last_old_day, start, count, cells)
  } else {
    listed(state, (name, number), kind, last_old_day, start, count)
  }

  // This is none if the list ended first.
  stop = due.get(count - 1)?.mark

  // If it has come to a later report, it waits for the rest of that one too.
  needed = max(last_report, due.map(it => sighting_of(state, it).report).max() else last_report)
  done = state.clearances.progress_of((name, number))
  if not done.reaches(needed, stop, needed_since(terrain, kind, now)) { return none }
  store.Page {
    items: due.first_items(wanted.limit)
      .map(it => Shown { id: it.mark.id, date: sighting_of(state, it).date, area: it.area }),
    next: if stop is none { none } else { due[wanted.limit - 1].mark.cursor() },
  }
}

spec fn continues_if_full(page: store.Page<Shown>, limit: PageSize) -> Bool {
  if page.items.size != limit { return page.next is none }
  Shown { id, date, .. } = page.items[limit - 1]
  page.next == Mark { day: date.day_number(), id }.cursor()
}

// The first few of a grant's list, from `start` on.
fn listed(
  state: State,
  grant: GrantKey,
  kind: Kind,
  last_old_day: DayNumber,
  start: Mark,
  count: Size,
) -> List<Due> {
  match kind {
    :fetch => state.clearances.due(grant, last_old_day, start, count)
    :warning => state.clearances.warned(grant, last_old_day, start, count)
  }
}

// A box reads the list in runs that are as long as what the largest page reads. So its time tells
// no more than paging through that list would, such as how far the clerk has got beyond the page.
const run_size = 201

// The first few whose areas have any of these cells. It mustn't go by a sighting's own cell, or a
// caller could shrink a box onto a den.
fn listed_meeting(
  state: State,
  grant: GrantKey,
  kind: Kind,
  last_old_day: DayNumber,
  start: Mark,
  count: Size,
  cells: Area,
) -> List<Due> {
  claim every due in result {
    due.area.meets(cells) and is_cleared(state, grant, kind, last_old_day, due)
  }

  // It drops nothing else that it reads, unless it has enough.
  claim result.size == count or every listed returned run {
    every due in run {
      if due.area.meets(cells) { result.has(due) }
    }
  }

  var found = List<Due>(), from = start
  loop {
    run = listed(state, grant, kind, last_old_day, from, run_size)
    found.append(run.filter(due => due.area.meets(cells)))
    if found.size >= count or run.size < run_size { break }
    from = run[run_size - 1].mark.just_after()
  }

  found.truncate(count)
  found
}

// Warnings don't wait for a grant's older sightings to be judged.
fn needed_since(terrain: Terrain, kind: Kind, now: Moment) -> DayNumber? {
  match kind {
    :fetch => none
    :warning => terrain.last_old_day(calendar.date_at(now)) + 1
  }
}

spec fn is_cleared(
  state: State,
  grant: GrantKey,
  kind: Kind,
  last_old_day: DayNumber,
  due: Due,
) -> Bool {
  match kind {
    :fetch => state.clearances.is_due(grant, last_old_day, due)
    :warning => state.clearances.is_warned(grant, last_old_day, due)
  }
}

// Returns none if no sighting is left.
fn start_of_page(state: State, period: Period, from: Text) -> Mark? {
  if from.is_empty() { return Mark { day: period.first_day.day_number(), id: "" } }
  if Mark.after_cursor(from) is some(start) { return start }

  // It may be the `next` of a review, or of a fetch from an earlier release.
  page = state.page_of_period(period, Wanted { from, limit: 1 }, (id, sighting) => {
    some(Mark { day: sighting.date.day_number(), id })
  })

  page.items.first()
}

fn sighting_of(state: State, due: Due) -> Sighting {
  sighting = state.sightings.get(due.mark.id) else panic("a withdrawn sighting has no clearance")
  if sighting.date.day_number() != due.mark.day { panic("a clearance has its sighting's date") }
  sighting
}

// Puts a page's areas on record, and returns the page as it's to be sent.
fn disclose(
  edit state: State,
  terrain: Terrain,
  name: Text,
  number: Int,
  kind: Kind,
  page: store.Page<Shown>,
  now: Moment,
) -> BlurredPage {
  // The grant may have ended since the page was decided.
  claim succeeds == may_ask(old state, name, number, kind, now)

  // Each sighting of the page that's still stored is sent, with the area that's on record for it.
  claim if succeeds {
    stored = page.items.filter(shown => (old state).sightings.row(shown.id) is not none)
    result.next == page.next
      and result.sightings.size == stored.size
      and every at, sent in result.sightings {
        sent.id == stored[at].id
          and sent.date == stored[at].date
          and state.disclosures.row((name, sent.id, number, kind.name)) is some(recorded)
          and sent.area == terrain.bounds_of(recorded.area)
      }
  }

  // Nothing is recorded but the page's areas.
  claim every key: DisclosureKey {
    state.disclosures.row(key) == (old state).disclosures.row(key)
      or (old state).disclosures.row(key) is none and any shown in page.items {
        key == (name, shown.id, number, kind.name)
          and state.disclosures.row(key) == Disclosure { area: shown.area, at: now }
      }
  }

  _ = live_terms(state, name, number, kind, now)

  // A sighting may have been withdrawn since then, too.
  remaining = page.items.filter(shown => state.sightings.has(shown.id))
  var sightings = List<Blurred>()
  for Shown { id, date, area } in remaining {
    recorded = record(edit state, (name, id, number, kind.name), Disclosure { area, at: now })
    sightings.push(Blurred { id, date, area: terrain.bounds_of(recorded.area) })
  }

  BlurredPage { sightings, next: page.next }
}

spec fn may_ask(state: State, name: Text, number: Int, kind: Kind, now: Moment) -> Bool {
  state.grants.row((name, number)) is some(grant)
    and not grant.is_revoked
    and now < grant.terms.expires_at
    and (kind is :fetch or grant.terms.has_warnings)
}

fn live_terms(state: State, name: Text, number: Int, kind: Kind, now: Moment) -> Terms {
  claim succeeds == may_ask(state, name, number, kind, now)

  grant = error.found(state.grants.get((name, number)))
  status = grant.status(now)
  if status is not :live {
    fail error.forbidden("The grant is {status}.", code: "grant_{status}")
  }

  if kind is :warning and not grant.terms.has_warnings {
    fail error.forbidden("The grant has no warnings.", code: "no_warnings")
  }

  grant.terms
}

// Saves a disclosure unless it has been made before, and returns the one that's on record.
fn record(edit state: State, key: DisclosureKey, disclosure: Disclosure) -> Disclosure {
  if state.disclosures.get(key) is some(first) { return first }
  state.disclosures.insert(key, disclosure)
  disclosure
}

data Entry { sighting: Text, grant: Int, kind: Text, area: Bounds, disclosed_at: Moment }
data Ledger { disclosures: List<Entry>, next: Text? }
Ledger is Json { writes_null = true }

fn list(_: Steward, request: Request, name: Str, wanted: Wanted) -> Ledger {
  terrain = Terrain.current()
  database.read(request, state => {
    if not state.organizations.has(name) { fail error.not_found() }
    rows = state.disclosures.all().under(name)
    page = rows.page(wanted.from, wanted.limit, ((_, sighting, grant, kind), disclosure) => {
      Entry {
        sighting,
        grant,
        kind,
        area: terrain.bounds_of(disclosure.area),
        disclosed_at: disclosure.at,
      }
    })

    Ledger { disclosures: page.items, next: page.next }
  })
}
