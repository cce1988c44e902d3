# Notes

README.md explains the words that are used here.

## Rules that must always hold
1. All that an organization is told about a sighting, by fetches and warnings, leaves at least the
   minimum number of habitat cells possible, and the larger minimum while the sighting is recent.
   That's so even if it knows the map and the method, and notices what's left out or delayed.
2. Each of an organization's grants counts as known from when it's made, even if it's never fetched,
   has expired or has been revoked. They all count against each other, whatever their periods, since
   a den gives sightings on many dates.
3. Asking the same question again never yields a different blur or warning, whatever has been
   granted since. Nor does asking under another grant with the same region and grid.
4. A disclosed area really contains the sighting, and is made of whole squares of the grant's grid,
   except that the region's border may cut a square if the minimum is still met.
5. An organization sees only what its own live grants cover, and never an exact place or a reason.
6. A request puts on record what it sends, before it sends it, and nothing else. That record is
   never changed or lost, even if the sighting is withdrawn.
7. The steward is told why for each record that's coarsened, delayed or withheld.
8. A delay ends when the sighting is no longer recent.
9. Timing the service over and over, singly or with many requests at once, tells an organization no
   more of where a sighting is than its replies do. Only work that's done once for a sighting and a
   grant may differ.
10. A fetch or a list of warnings sends just what the steward's review shows that day. With a box,
    it has just those items whose areas overlap the box, in the same order and with the same areas.
    So a box misses no sighting that's in it, and tells nothing of a place that the area doesn't.
11. Nothing in a page, its `next` included, tells of a record that's held back. With a box, `next`
    tells nothing of any sighting that wasn't sent: a page has one just if it has `limit` items.
12. The map and the minimums are fixed by the first grant.
13. Warnings cost nothing later. Turning them on changes no area that any fetch gives, nor the day
    on which it's first given.
14. A warning is only of a recent sighting that's neither withheld nor withdrawn. Its area is the
    fetch's if that isn't delayed, and otherwise contains the one that a fetch gives later.
15. A delayed record is warned of under an organization's first region and grid, if the region has
    the larger minimum. So is one that an earlier region and grid would warn of with an area wholly
    inside the region, and its warning lies within that area, grown to whole squares of the grid.
16. A grant that has ended keeps nothing in memory for each sighting, other than its disclosures.

## Other rules
- A recent record waits whenever the larger minimum would blur it differently, even if the cause is
  far away or in a grant for another period.
- A record may be delayed until after its grant expires, and is then never fetched under it. It's
  still warned of while the grant is live.
- Every region and grid counts as having given its warnings, since a renewal could turn them on.
- A delayed record's warning may be no wider than its later area, as under a grid that's coarser
  than an earlier warning.
- A review's `warning_area` is never null. The review of a grant that has ended shows the warnings
  that it would give, as it does the areas.
- If several causes leave too few cells, the steward is told the first of the habitat, the border
  and earlier grants, with the count before the later causes are taken into account.
- A region shrinks to the whole cells of the map that are inside it. Every grid starts at the map's
  south-west corner.
- A place on the line between two cells is in the one to the north or east. Degrees have at most six
  decimal places.
- Dates are Kyrgyzstan's (UTC+6), and aren't blurred. A period includes its first and last days.
- An area that only touches a box's edge or corner doesn't overlap it. Any sliver more does, even
  one that isn't habitat. A warning goes by its own area, and not by the one that a fetch will give.
- A box's numbers are plain decimals, such as `78` or `-0.5`. A plus sign, an exponent, a point
  without a digit on each side and a seventh place, even a zero, are refused.
- A bad box or `limit` gets 400, with the field's name, before the grant is looked at. A box that
  misses the region is still refused if the grant would be.
- A sighting that's off the map or dated in the future is refused. One that a replaced survey leaves
  off the map stays stored, but no grant or review covers it.
- A preview doesn't check the limits on grants.
- A fetch or a list of warnings that's under way leaves out a sighting that's withdrawn meanwhile.
  Without a box, a short or empty page may then not be the last. With one, the page is found again,
  which takes another step.
- A fetch or a list of warnings that runs out of time waiting for its page gets 503 `unavailable`,
  with Retry-After, and records nothing. So does one that needs a sighting to be judged while the
  disk is full. One that's already saving its record waits for the disk.
- A grant that ends while a request waits for judging gets its 403 without waiting for the rest.
- An organization can't be removed or renamed.
