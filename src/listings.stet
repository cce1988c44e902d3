// Reads one of a grant's two lists from the clearances that the clerk has saved.
import time { DayNumber }
import ./calendar
import ./clearances { Clearances, Due }
import ./inquiries { Inquiry }
import ./keys { GrantKey }
import ./paging { PageSize }
import ./progress { Mark }
import ./state { Kind }
import ./survey { Terrain }

// What a grant shows or warns of, on a day when sightings after `last_old_day` are recent.
pub data Listing { grant: GrantKey, kind: Kind, last_old_day: DayNumber }

pub fn Listing.new(inquiry: Inquiry, terrain: Terrain, now: Moment) -> Listing {
  last_old_day = terrain.last_old_day(calendar.date_at(now))
  Listing { grant: inquiry.grant, kind: inquiry.kind, last_old_day }
}

// The first few of the list, from `start` on.
pub fn Listing.read(self, saved: Clearances, start: Mark, count: Size) -> List<Due> {
  match @kind {
    :fetch => saved.due(@grant, @last_old_day, start, count)
    :warning => saved.warned(@grant, @last_old_day, start, count)
  }
}

pub spec fn Listing.has(self, saved: Clearances, due: Due) -> Bool {
  match @kind {
    :fetch => saved.is_due(@grant, @last_old_day, due)
    :warning => saved.is_warned(@grant, @last_old_day, due)
  }
}

// Warnings don't wait for a grant's older sightings to be judged.
pub fn Listing.needed_since(self) -> DayNumber? {
  match @kind {
    :fetch => none
    :warning => @last_old_day + 1
  }
}

// What was read for one page. `stop` is where the reading stopped, or none if the list ended first.
pub data Excerpt { due: List<Due>, stop: Mark? }

// For a reading that would stop once it had `count`.
pub fn Excerpt.new(take due: List<Due>, count: Size) -> Excerpt {
  stop = copy due.get(count - 1)?.mark
  Excerpt { due, stop }
}

// It reads one more than the page holds, which says whether there's another page.
pub fn Listing.excerpt(self, saved: Clearances, start: Mark, limit: PageSize) -> Excerpt {
  Excerpt(@read(saved, start, limit + 1), limit + 1)
}
