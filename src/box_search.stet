// Reads a grant's list for the areas that overlap a box.
import ./clearances { Clearances, Due }
import ./geometry { Area }
import ./listings { Excerpt, Listing }
import ./paging { max_page_size, PageSize }
import ./progress { Mark }

// It reads no further than the page. Whether another area overlaps the box would tell where a
// sighting is before it's on record.
pub fn excerpt(
  listing: Listing,
  saved: Clearances,
  start: Mark,
  limit: PageSize,
  cells: Area,
) -> Excerpt {
  Excerpt(first_meeting(listing, saved, start, limit, cells), limit)
}

// The list is read in runs that are as long as what the largest page without a box reads. So the
// time tells no more than paging through that list would, such as how far the clerk has got.
const run_size = max_page_size + 1

// The first few whose areas have any of these cells. It mustn't go by a sighting's own cell, or a
// caller could shrink a box onto a den.
fn first_meeting(
  listing: Listing,
  saved: Clearances,
  start: Mark,
  count: Size,
  cells: Area,
) -> List<Due> {
  claim every due in result { due.area.meets(cells) and listing.has(saved, due) }

  // It drops nothing else that it reads, unless it has enough.
  claim result.size == count
    or every Listing.read returned run {
      every due in run {
        if due.area.meets(cells) { result.has(due) }
      }
    }

  var found = List<Due>(), from = start
  loop {
    run = listing.read(saved, from, run_size)
    found.append(run.filter(due => due.area.meets(cells)))
    if found.size >= count or run.size < run_size { break }
    from = run[run_size - 1].mark.just_after()
  }

  found.truncate(count)
  found
}
