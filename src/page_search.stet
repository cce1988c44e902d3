// Finds the page that a recipient has asked for, among the sightings that have been judged.
import time { Date }
import server/store
import ./box_search
import ./calendar { Period }
import ./clearances { Due }
import ./geometry { Area }
import ./inquiries { Inquiry }
import ./listings { Excerpt, Listing }
import ./paging { PageSize, Wanted }
import ./progress { Mark }
import ./state { Sighting, State }
import ./survey { Terrain }

// A sighting, with the area that its grant has cleared it for.
pub data Listed { id: Text, date: Date, area: Area }

// Returns none if more sightings have to be judged first. It needs those of the reports up to
// `last_report`.
pub fn find_page(
  state: State,
  terrain: Terrain,
  inquiry: Inquiry,
  last_report: Int,
  now: Moment,
) -> store.Page<Listed>? {
  claim succeeds == inquiry.is_allowed(state, now)

  // Each item is a stored sighting, with the area that the grant has cleared it for today.
  claim if succeeds and result is some(page) {
    last_old_day = terrain.last_old_day(calendar.date_at(now))
    asked = Listing { grant: inquiry.grant, kind: inquiry.kind, last_old_day }
    every item in page.items {
      mark = Mark { day: item.date.day_number(), id: item.id }
      state.sightings.row(item.id)?.date == item.date
        and asked.has(state.clearances, Due { mark, area: item.area })
    }
  }

  // promises.stet says what this means in degrees.
  claim if succeeds and result is some(page) and inquiry.box is some(box) {
    every item in page.items { item.area.meets(terrain.cells_touching(box.bounds)) }
  }

  claim if succeeds and result is some(page) and inquiry.box is not none {
    continues_if_full(page, inquiry.wanted.limit)
  }

  terms = inquiry.live_terms(state, now)
  (listing, limit) = (Listing(inquiry, terrain, now), inquiry.wanted.limit)
  start = start_of_page(state, terms.period, inquiry.wanted.from) else return store.Page {}
  excerpt = if inquiry.box is some(box) {
    // Every area is inside the region, so a box that misses it needn't wait for any to be judged.
    cells = terrain.cells_touching(box.bounds)
    if not cells.meets(terms.lens.region) { return store.Page {} }
    box_search.excerpt(listing, state.clearances, start, limit, cells)
  } else {
    listing.excerpt(state.clearances, start, limit)
  }

  if not is_judged(state, listing, excerpt, last_report) { return none }
  store.Page {
    items: excerpt.due.first_items(limit)
      .map(it => Listed { id: it.mark.id, date: sighting_of(state, it).date, area: it.area }),
    next: if excerpt.stop is none { none } else { excerpt.due[limit - 1].mark.cursor() },
  }
}

pub spec fn continues_if_full(page: store.Page<Listed>, limit: PageSize) -> Bool {
  if page.items.size != limit { return page.next is none }
  Listed { id, date, .. } = page.items[limit - 1]
  page.next == Mark { day: date.day_number(), id }.cursor()
}

// Returns none if no sighting is left.
fn start_of_page(state: State, period: Period, from: Text) -> Mark? {
  if from.is_empty() { return Mark { day: period.first_day.day_number(), id: "" } }
  if Mark.after_cursor(from) is some(start) { return start }

  // It may be the `next` of a review, or of a fetch from an earlier release.
  page = state.page_of_period(period, Wanted { from, limit: 1 }, (id, sighting) => {
    some(Mark { day: sighting.date.day_number(), id })
  })

  page.items.first()
}

// Whether the clerk has judged every sighting that could belong in the excerpt.
fn is_judged(state: State, listing: Listing, excerpt: Excerpt, last_report: Int) -> Bool {
  // If the reading has come to a later report, it waits for the rest of that one too.
  latest = excerpt.due.map(it => sighting_of(state, it).report).max() else last_report
  done = state.clearances.progress_of(listing.grant)
  done.reaches(max(last_report, latest), excerpt.stop, listing.needed_since())
}

fn sighting_of(state: State, due: Due) -> Sighting {
  sighting = state.sightings.get(due.mark.id) else panic("a withdrawn sighting has no clearance")
  if sighting.date.day_number() != due.mark.day { panic("a clearance has its sighting's date") }
  sighting
}
