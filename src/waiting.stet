// Has the clerk judge sightings for a recipient, until its page can be found.
import server/http { Request }
import server/store
import ./clerk { Order }
import ./inquiries { Inquiry }
import ./listings { Listing }
import ./page_search { continues_if_full, find_page, Listed }
import ./state { database }
import ./survey { Terrain }

// A batch starts at about a page. It grows if that isn't enough, as when many are held back.
const first_batch = 256
const largest_batch = 65_536

pub fn find_when_judged(
  request: Request,
  terrain: Terrain,
  inquiry: Inquiry,
  now: Moment,
) -> store.Page<Listed> {
  claim if succeeds and inquiry.box is not none { continues_if_full(result, inquiry.wanted.limit) }

  // It doesn't wait for the reports that come after it, since they might never stop.
  last_report = database.state().last_report
  var size = first_batch
  loop {
    seen = database.state().clearances.progress_of(inquiry.grant)
    found = database.read(request, state => find_page(state, terrain, inquiry, last_report, now))
    if found is some(page) { return page }

    // A grant that has ended meanwhile loses its clearances, and mustn't have them made again.
    _ = inquiry.live_terms(database.state(), Clock.now())
    since = Listing(inquiry, terrain, now).needed_since()
    clerk.ask(Order { grant: inquiry.grant, seen, size, since })

    size = min(size * 4, largest_batch)
  }
}
