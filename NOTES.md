# Notes

## Open questions
1. **Must the rules hold against a recipient who times the server under load?** Judging a withheld
   sighting takes longer than passing over one outside the region, which tells where it is. A
   fetch's wait hides that from one request at a time, unless the work runs past a step. But with
   200 pairs of a region and a grid, 64 fetches at once still differed by a few milliseconds.
   Closing that means deciding each record ahead of time and storing it for each grant, which would
   also end the slow fetches in README.md's limits.
2. **What does a delay achieve, when nothing disclosed is ever forgotten?** We read it as: a recent
   sighting needs a larger minimum, since the cat may still be there. A record that meets the usual
   minimum but not that one waits until it's no longer recent.
3. **The rule is about a sighting, but the aim is to hide a den.** A den gives many sightings, on
   different dates. So all of an organization's grants count against each other, even when their
   periods don't overlap. That withholds more than the rule alone would.
4. **May the habitat map or the minimum change?** A new map could make old disclosures too narrow,
   and would change their blurs. So both are fixed once the first grant is made.
5. **Should organizations that might share their data be counted together?** The spec counts each
   alone, and so do we. Enroll such partners as one organization.
6. **Should a record be delayed only when showing it at once would be unsafe?** Today it waits
   whenever the larger minimum would blur it differently, which a small patch of habitat far away
   can cause. One fine grant, even for a period long past, can delay every recent record of a later
   grant that shows just the whole map. That errs toward the cats, and we kept it.
7. **May a region's border cut an area finer than the grid?** Today it does, if the minimum is met:
   a region one cell wide gives areas one cell wide, whatever its grid. Rule 4 is kept only in that
   sense. The alternative is to shrink each region to whole squares of its grid.

## Rules that must always hold
1. All that an organization is told about a sighting leaves at least the minimum number of habitat
   cells possible, even if it knows the map and the method, and notices what a grant leaves out.
2. A grant that has expired or been revoked still counts as known.
3. Asking the same question again never yields a different blur.
4. A disclosed area really contains the sighting, and is never finer than the grant's grid.
5. An organization sees only what its own live grants cover, and never an exact place or a reason.
6. No area is disclosed before it's on record, and that record is never changed or lost.
7. The steward is told why for each record that's coarsened, delayed or withheld.
8. While a sighting is recent, all that an organization has been told about it leaves at least the
   larger minimum possible. A delay ends when it's no longer recent, and itself tells nothing.

## Other rules
- A grant counts as known from when it's made, even if it's never fetched.
- A grant with the region and grid of one of the organization's earlier grants gives the same areas.
- If several causes leave too few cells, the steward is told the first of the habitat, the border
  and earlier grants, with the count before the later causes are taken into account.
- A region shrinks to the whole cells of the map that are inside it. Every grid starts at the map's
  south-west corner.
- A place on the line between two cells is in the one to the north or east. Degrees have at most six
  decimal places.
- Dates are Kyrgyzstan's (UTC+6), and aren't blurred. A period includes its first and last days.
- A sighting that's off the map or dated in the future is refused. One that a replaced survey leaves
  off the map stays stored, but no grant or review covers it.
- A preview doesn't check the limits on grants.
- A record may be delayed until after its grant expires, and is then never sent under it.
- A withdrawn sighting is no longer shown, but what was disclosed of it stays on record. A fetch
  that's under way leaves it out, so a short or empty page may not be the last.
- An organization can't be removed or renamed.
