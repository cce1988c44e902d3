# Notes

## Open questions
- An empty page for a box tells that no area overlaps it, and records nothing. An organization that
  knows of a sighting, as from the `next` of a page without a box, can rule areas out that way. It
  gets no closer than the area that it would be sent. Should empty boxes go on record too?

## Rules that must always hold
1. All that an organization is told about a sighting, by fetches and warnings, leaves at least the
   minimum number of habitat cells possible, even if it knows the map and the method, and notices
   what either leaves out.
2. A grant that has expired or been revoked still counts as known.
3. Asking the same question again never yields a different blur or warning, whatever has been
   granted since.
4. A disclosed area really contains the sighting, and is made of whole squares of the grant's grid,
   except that the region's border may cut a square if the minimum is still met.
5. An organization sees only what its own live grants cover, and never an exact place or a reason.
6. No area is disclosed before it's on record, and that record is never changed or lost.
7. The steward is told why for each record that's coarsened, delayed or withheld.
8. While a sighting is recent, all that an organization has been told about it leaves at least the
   larger minimum possible. A delay ends when it's no longer recent, and itself tells nothing.
9. Timing the service over and over, singly or with many requests at once, tells an organization no
   more of where a sighting is than its replies do. Only work that's done once for a sighting and a
   grant may differ.
10. A fetch or a list of warnings sends just what the steward's review shows that day, less what a
    box leaves out. Nothing in a page, its `next` included, tells of a record that's held back.
11. All of an organization's grants count against each other, whatever their periods, since a den
    gives sightings on many dates.
12. The map and the minimums are fixed by the first grant.
13. Warnings cost nothing later. Turning them on changes no area that any fetch gives, nor the day
    on which it's first given.
14. A warning is only of a recent sighting that's neither withheld nor withdrawn. Its area is the
    fetch's if that isn't delayed, and otherwise contains the one that a fetch gives later.
15. A delayed record is warned of under an organization's first region and grid, if the region has
    the larger minimum. So is one that an earlier region and grid would warn of with an area wholly
    inside the region, and its warning lies within that area, grown to whole squares of the grid.
16. A list with a box has just those items of the list without it whose areas overlap the box, in
    the same order and with the same areas. So it never misses a sighting that's in the box, and
    tells nothing of a place that the area doesn't.
17. A request puts on record what it sends, and nothing else.
18. With a box, a page has a `next` just if it has `limit` items, whether or not more follow. Its
    text tells nothing of a sighting that wasn't sent.
19. A grant that has ended keeps nothing in memory for each sighting, other than its disclosures.

## Other rules
- Each organization is counted alone. Partners that share their data are enrolled as one.
- A delay is a larger minimum while a sighting is recent. A recent record waits whenever that
  minimum would blur it differently, even if the cause is far away or in a grant for another period.
- A grant counts as known from when it's made, even if it's never fetched.
- A grant with the region and grid of one of the organization's earlier grants gives the same areas,
  and the same warnings.
- Every region and grid counts as having given its warnings, since a renewal could turn them on.
- A delayed record's warning may be no wider than its later area, as under a grid that's coarser
  than an earlier warning.
- A review has `warning_area` only where there's a warning, and never as null. That of a grant that
  has ended shows the warnings that it would give, as it does the areas.
- If several causes leave too few cells, the steward is told the first of the habitat, the border
  and earlier grants, with the count before the later causes are taken into account.
- A region shrinks to the whole cells of the map that are inside it. Every grid starts at the map's
  south-west corner.
- A place on the line between two cells is in the one to the north or east. Degrees have at most six
  decimal places.
- Dates are Kyrgyzstan's (UTC+6), and aren't blurred. A period includes its first and last days.
- An area that only touches a box's edge or corner doesn't overlap it. Any sliver more does, even
  one that isn't habitat. A warning goes by its own area, and not by the one that a fetch will give.
- A box's numbers are plain decimals, such as `78` or `-0.5`. A plus sign, an exponent, a point
  without a digit on each side and a seventh place, even a zero, are refused.
- A bad box is refused before the grant is looked at, as a bad `limit` is. A box that misses the
  region is still refused if the grant would be.
- A sighting that's off the map or dated in the future is refused. One that a replaced survey leaves
  off the map stays stored, but no grant or review covers it.
- A preview doesn't check the limits on grants.
- A record may be delayed until after its grant expires, and is then never fetched under it. It's
  still warned of while the grant is live.
- A withdrawn sighting is no longer shown, but what was disclosed of it stays on record. A fetch
  or a list of warnings that's under way leaves it out. Without a box, a short or empty page may
  then not be the last. With one, the page is found again, which takes another step.
- A fetch or a list of warnings that runs out of time waiting for its page gets 503 `unavailable`,
  with Retry-After, and records nothing. One that's already saving its record waits for the disk.
- While the disk is full, a fetch or a list of warnings that needs a sighting to be judged waits,
  and gets a 503 after 30 s.
- A grant that ends while a request waits for judging gets its 403 without waiting for the rest.
- An organization can't be removed or renamed.
