# Reviews

## 2027-01-08, at a81d624

One bug, on unusual grants that the limits allow. Nothing found gives a place away, or loses data,
while the data's folder is intact.

Cells are (column, row) from the south-west corner. "The large map" is that of TICKET.md's case 6.

### What was tried
All of it was on the built server, and passed unless it's listed below.
- 200 drawn maps, with six grants each and a sighting in every cell: the minimums, the record, and
  that previews, reviews, fetches, warnings and boxes agree.
- 24 callers who report, withdraw and fetch at once, through eight kills.
- Every route as a stranger and in each role, repeated idempotency keys, odd boxes and cursors,
  dates from year 0 to 9999, and the last recent day. The clock wasn't moved, nor the disk filled.
- Data from two earlier releases, a file cut short, an old backup, and a full memory.
- 100,000 sightings, 200 regions and grids in four layouts, and 1,000 grants.

### Bug: a review or a preview times out, where the fetch takes under a second
**Input.** On the large map, report 200 sightings dated yesterday, in cells (n mod 100 × 20 + 1,
n div 100 × 20 + 1) for n from 0 to 199. Give one organization these grants, each with a period
that covers them:
1. For i from 0 to 49, columns 40i + 3 and 40i + 4 over the map's whole height, at grid 5.
2. For i from 0 to 49, rows 40i + 3 and 40i + 4 over its whole width, at grid 5.
3. The whole map, at each grid from 1,900 to 1,919.

Preview the whole map at grid 20 with `"warnings": true`. Then grant that, review it and fetch it,
all without a `limit`.

**The right answer** is a first page of 100 entries, in seconds. These are 121 of the 200 pairs that
are allowed, the steward has to be told why (rule 7), and README.md says to preview first. It also
says that warnings make a review up to about twice as slow.

**What it did.** The preview and the review each got 504 after 30 s. The organization's first fetch
gave its 100 in 0.46 s. A review with `limit=10` works, but takes 4 s, against 0.74 s without
warnings.

| Earlier grants | Review of 100 | With warnings | First fetch, with warnings |
|-|-|-|-|
| As above | 6.5 s | 504 | 0.46 s |
| As above, with grids up to 1,998 | 504 | 504 (21 s for 10) | 1.8 s |
| 100 of test/harness.stet's scattered grants, then grids 1,900 to 1,998 | 4.8 s | 16 s | 0.45 s |

### For the owner to decide
README.md or NOTES.md names each of these gaps. They're here because each could hurt a user.

1. **Lost grants can pinpoint a den, and the server starts all the same.** On the example map, with
   a sighting in (3, 3), back up the data. Grant 78, 41, 78.08, 41.08 at grid 4, fetch, and restore
   the backup. A grant of 78.03, 41.03, 78.08, 41.08 at grid 8 then gives an area that shares just
   that one cell with the first. It's the same if state.0 is cut short after a kill, which only
   logs a torn line. (After a clean stop, a cut file is refused.) README.md says to make the grants
   again, but the list of them was in the data that's lost. Should a copy be kept elsewhere?
2. **One small grant can end an organization's early warnings for good.** On the large map, grant
   the 8 by 8 cells at the south-west corner, and revoke that unfetched. Of 1,000 sightings of
   today, all over the map, a preview of the whole map at grid 5 then warns of none. Without the
   small grant it warns of all. A preview of the small grant only lists its own sightings, so it
   doesn't show that cost. Should such a grant be refused, or need confirming?
3. **Ended grants fill the memory, and then stop other organizations' fetches.** With 100,000
   sightings, each renewal of a whole-map grant with warnings kept about 44 MB after one fetch with
   a small box, though it was then revoked. Under `STET_MEMORY=512M`, the eighth one's fetch got 503
   after 30 s, and so did another organization's first. A restart made room again, but only
   withdrawing sightings removes those rows. Should an ended grant's clearances be dropped?
4. **A box's `next` tells of an area that isn't on record** (rule 6). On the example map, grant
   78, 41, 78.08, 41.08 at grid 4, with a sighting in (1, 1) and a later one in (5, 5). With
   `limit=1`, `next` is null for `box=78,41,78.04,41.08`, and isn't for `78,41,78.040001,41.08`. The
   same on the north edge gives the second sighting's square, while the disclosures list only the
   first. It's an area that the grant would send, so the minimum holds, but the record understates
   what the organization knows. The ticket's null `next` on the last page asks for this.
5. **Herders get no warning of a cat that's off habitat,** such as one that has come down to a
   pasture. It's withheld from fetches too, and the map can't be corrected after the first grant.
6. **A box may narrow nothing.** On the example map, a grant of 78, 41, 78.05, 41.05 at grid 1 warns
   of all its 25 cells as the whole region, so a box of one cell gets them all. This is NOTES.md's
   open question. Going by areas is the safe choice.
7. **A very busy den shows in a first fetch's time.** With 50,000 delayed sightings in one cell, an
   empty first fetch took 450 ms under a small grant on it, and 225 ms under one beside it. With
   5,000, and on later fetches, both took 225 ms.

## 2027-01-08, at 642f515

One more bug, again on unusual grants that the limits allow. Nothing found gives a place away. The
code is as it was at the review above, so its bug and its gaps still stand.

### What was tried
This looked where that review didn't. Each passed unless it's listed below.
- In simulated scenes, 30 walks of 70 steps that move the clock up to 400 days either way, among
  grants, reports, withdrawals, power losses and stops. Fetches and warnings matched the review.
- A full disk, also simulated. No new area was sent, and requests worked again once there was room.

The rest was on the built server:
- One organization's warnings while another's sightings are judged, and reviews under load.
- Boxes from 400 callers at once, over 99,000 warnings. At 800, a fifth were turned away with 504.
- A ragged map of 1,100 by 420 cells, with 100,000 sightings and 199 drawn districts (1.8 s).
- 1,000 grants that are each fetched and warned of, and 75,000 idempotency keys.
- The data behind a link, opened twice, or deleted, emptied or replaced while in use. A survey
  that's changed after a grant.
- Cursors of 30,000 bytes, odd numbers and expiry times, and places or tokens in the log.

### Bug: one organization's first fetch takes minutes and a gigabyte, and holds up others' warnings
**Input.** Take the large map, and make rows 0 to 49 of column 1,999 habitat too. For n from 0 to
49,999, report a sighting dated yesterday in cell (n mod 100 × 20 + 1, n div 100 × 4 + 1). Give
organization A these 192 grants, each with a period that covers them:
1. The whole map, at grid 2,000.
2. The 100 strips of steps 1 and 2 in the bug above.
3. Columns 0 to 1,998 over the map's whole height, at each grid from 20 to 109.
4. The whole map at grid 10, with warnings.

Give organization B one grant, of the whole map at grid 20 with warnings. Fetch A's last grant,
again after each 503. Meanwhile, keep reporting one sighting of today and asking for B's warnings.

**The right answer** is A's page in seconds, and B's warnings throughout. README.md gives 7.2 s for
50,000 delayed records after 199 grids, and 90 MB for a full store. That's about what it takes if
step 3's regions are just one column wider.

**What it did.** A got four 503s, and its page after two and a half minutes. B, whose warnings take
0.23 s alone, waited up to 28.8 s for each list. With less memory, B got 503s too.

| Step 3 | `STET_MEMORY` | A's first page | Peak memory | B's warnings meanwhile |
|-|-|-|-|-|
| As above | 12G | 149 s | 1.1 GB | Up to 28.8 s |
| As above | 512M | Five 503s, and then I stopped | 400 MB | Four of nine got 503 |
| Grids 20 to 39 | 4G | 37 s | 1.1 GB | Up to 14.4 s |
| Grids 20 to 39 | 512M | 124 s | 400 MB | Two of ten got 503 |
| As above, with column 1,999 | 512M | 7.2 s | 114 MB | Up to 0.9 s |

In the second run, the log says that a background task was stopped by its memory limit.

### For the owner to decide
README.md or NOTES.md names the first two. The others come from the server library.

1. **An ordinary district can lose most of its warnings to one earlier grant.** On the large map,
   report a sighting of today in each of the 690 habitat cells of columns 303 to 332 and rows 107
   to 136. Grant that region at grid 10 with warnings. As a first grant, it warns of all 690. After
   a grant of the whole map at grid 20, it warns of 130, and the other 560 wait 30 days with no
   warning. A preview shows this. Should the steward be offered a border that keeps them?
2. **One fine grant delays recent records under later ones, however coarse.** On the large map, a
   grant of the whole map at grid 100 sends all of 1,000 sightings of yesterday. After one at grid 5,
   for 2020 alone and revoked unfetched, it sends none for 30 days, though each square has 6,500
   habitat cells. Is it enough that warnings can be turned on?
3. **Expiry and delays trust the machine's clock.** In a scene, an expired grant gave warnings again
   once the clock was set back. Moving it 30 days on releases delayed records, which can't be undone.
4. **/healthz gives 200 while nothing can be saved,** as when the disk is full or the data's folder
   has been deleted. On the simulated full disk, revoking a grant and replacing a token got 507 too.
   I didn't fill a real one, where the library keeps a reserve for such changes.
5. **A backup mustn't be restored under a running server.** With the folder swapped for its copy,
   one more grant got 201, and wasn't there after a restart. No new area was sent meanwhile.
