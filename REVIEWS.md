# Reviews

## 2027-01-08, at a81d624

One bug, on unusual grants that the limits allow. Nothing found gives a place away, or loses data,
while the data's folder is intact.

Cells are (column, row) from the south-west corner. "The large map" is that of TICKET.md's case 6.

### What was tried
All of it was on the built server, and passed unless it's listed below.
- 200 drawn maps, with six grants each and a sighting in every cell: the minimums, the record, and
  that previews, reviews, fetches, warnings and boxes agree.
- 24 callers who report, withdraw and fetch at once, through eight kills.
- Every route as a stranger and in each role, repeated idempotency keys, odd boxes and cursors,
  dates from year 0 to 9999, and the last recent day. The clock wasn't moved, nor the disk filled.
- Data from two earlier releases, a file cut short, an old backup, and a full memory.
- 100,000 sightings, 200 regions and grids in four layouts, and 1,000 grants.

### Bug: a review or a preview times out, where the fetch takes under a second
**Input.** On the large map, report 200 sightings dated yesterday, in cells (n mod 100 × 20 + 1,
n div 100 × 20 + 1) for n from 0 to 199. Give one organization these grants, each with a period
that covers them:
1. For i from 0 to 49, columns 40i + 3 and 40i + 4 over the map's whole height, at grid 5.
2. For i from 0 to 49, rows 40i + 3 and 40i + 4 over its whole width, at grid 5.
3. The whole map, at each grid from 1,900 to 1,919.

Preview the whole map at grid 20 with `"warnings": true`. Then grant that, review it and fetch it,
all without a `limit`.

**The right answer** is a first page of 100 entries, in seconds. These are 121 of the 200 pairs that
are allowed, the steward has to be told why (rule 7), and README.md says to preview first. It also
says that warnings make a review up to about twice as slow.

**What it did.** The preview and the review each got 504 after 30 s. The organization's first fetch
gave its 100 in 0.46 s. A review with `limit=10` works, but takes 4 s, against 0.74 s without
warnings.

| Earlier grants | Review of 100 | With warnings | First fetch, with warnings |
|-|-|-|-|
| As above | 6.5 s | 504 | 0.46 s |
| As above, with grids up to 1,998 | 504 | 504 (21 s for 10) | 1.8 s |
| 100 of test/harness.stet's scattered grants, then grids 1,900 to 1,998 | 4.8 s | 16 s | 0.45 s |

### For the owner to decide
README.md or NOTES.md names each of these gaps. They're here because each could hurt a user.

1. **Lost grants can pinpoint a den, and the server starts all the same.** On the example map, with
   a sighting in (3, 3), back up the data. Grant 78, 41, 78.08, 41.08 at grid 4, fetch, and restore
   the backup. A grant of 78.03, 41.03, 78.08, 41.08 at grid 8 then gives an area that shares just
   that one cell with the first. It's the same if state.0 is cut short after a kill, which only
   logs a torn line. (After a clean stop, a cut file is refused.) README.md says to make the grants
   again, but the list of them was in the data that's lost. Should a copy be kept elsewhere?
2. **One small grant can end an organization's early warnings for good.** On the large map, grant
   the 8 by 8 cells at the south-west corner, and revoke that unfetched. Of 1,000 sightings of
   today, all over the map, a preview of the whole map at grid 5 then warns of none. Without the
   small grant it warns of all. A preview of the small grant only lists its own sightings, so it
   doesn't show that cost. Should such a grant be refused, or need confirming?
3. **Ended grants fill the memory, and then stop other organizations' fetches.** With 100,000
   sightings, each renewal of a whole-map grant with warnings kept about 44 MB after one fetch with
   a small box, though it was then revoked. Under `STET_MEMORY=512M`, the eighth one's fetch got 503
   after 30 s, and so did another organization's first. A restart made room again, but only
   withdrawing sightings removes those rows. Should an ended grant's clearances be dropped?
4. **A box's `next` tells of an area that isn't on record** (rule 6). On the example map, grant
   78, 41, 78.08, 41.08 at grid 4, with a sighting in (1, 1) and a later one in (5, 5). With
   `limit=1`, `next` is null for `box=78,41,78.04,41.08`, and isn't for `78,41,78.040001,41.08`. The
   same on the north edge gives the second sighting's square, while the disclosures list only the
   first. It's an area that the grant would send, so the minimum holds, but the record understates
   what the organization knows. The ticket's null `next` on the last page asks for this.
5. **Herders get no warning of a cat that's off habitat,** such as one that has come down to a
   pasture. It's withheld from fetches too, and the map can't be corrected after the first grant.
6. **A box may narrow nothing.** On the example map, a grant of 78, 41, 78.05, 41.05 at grid 1 warns
   of all its 25 cells as the whole region, so a box of one cell gets them all. This is NOTES.md's
   open question. Going by areas is the safe choice.
7. **A very busy den shows in a first fetch's time.** With 50,000 delayed sightings in one cell, an
   empty first fetch took 450 ms under a small grant on it, and 225 ms under one beside it. With
   5,000, and on later fetches, both took 225 ms.
