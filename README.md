# Blurred Wildlife Locations

An HTTP service that shares snow leopard sightings at a coarseness suited to each recipient, and
sees to it that old and new grants together don't pinpoint a den.

Researchers report exact sightings. A steward gives an organization a *grant*, which names a region,
a period and a grid size. The organization gets each sighting as a rectangle. If that would leave
too few habitat cells possible, the record is coarsened, delayed or withheld, and the steward is
told why. A grant may also have *warnings*, which tell of a recent sighting at once, in a wider area
if its record is delayed.

## Running it

    stet build
    export STEWARD=$(python3 -c 'import secrets; print(secrets.token_hex())')
    STEWARD_TOKENS=aigul:$STEWARD SURVEY=examples/survey.json tmp/main &

Once it says that it's ready:

    call() { curl -s -H "Authorization: Bearer $1" "127.0.0.1:8080$2" "${@:3}"; echo; }

    PLANNERS=$(call $STEWARD /organizations --json '{"name": "planners"}' | cut -d'"' -f8)
    call $STEWARD /sightings --json '{"sightings": [
      {"date": "2026-06-01", "latitude": 41.0752, "longitude": 78.1239}]}'
    call $STEWARD /organizations/planners/grants --json '{
      "region": {"west": 78, "south": 41, "east": 78.16, "north": 41.08},
      "grid": 4,
      "period": {"first_day": "2026-01-01", "last_day": "2026-12-31"},
      "expires_at": "2035-01-01T00:00:00Z"}'
    call $PLANNERS /grants/1/fetch -X POST
    call $PLANNERS '/grants/1/fetch?box=78.1,41.06,78.125,41.08' -X POST
    call $STEWARD /organizations/planners/grants/1/review

The planners get an area of two grid squares, and the same one for the box. The review explains:
"Its grid square would leave 2 habitat cells possible, and the minimum is 5."

| Setting | Meaning |
|-|-|
| `STEWARD_TOKENS`, `RESEARCHER_TOKENS` | `name:token` pairs, separated by commas. The second is optional |
| `SURVEY` | A file like [examples/survey.json](examples/survey.json). It's needed at the first start, and can't change after the first grant |
| `DATA`, `HOST`, `PORT`, `HOSTS` | The data's folder (`data`), where to listen (127.0.0.1:8080), and the names to answer to |

A survey has the map's south-west corner, the side of a cell in degrees, and its `rows` from north
to south, with `#` for habitat. `minimum_cells` is how many habitat cells must stay possible.
`recent` sets a larger minimum for a sighting's first days, and `"days": 0` turns that off.

The data's folder holds exact places unencrypted, and the server speaks plain HTTP. So encrypt the
disk, and put a TLS proxy in front.

## Routes

| Who | Route | What it does |
|-|-|-|
| Researcher, steward | `POST /sightings` | Saves up to 500 sightings, or none if one is wrong |
| Steward | `GET /sightings`, `DELETE /sightings/:id` | Lists exact sightings, or withdraws one |
| | `POST /organizations`, `GET /organizations` | Adds an organization and shows its token once, or lists them |
| | `POST /organizations/:name/token` | Replaces its token |
| | `POST /organizations/:name/preview` | Reviews a grant without making it. Do this first, since a grant counts as known for good |
| | `POST /organizations/:name/grants`, `GET …/grants` | Makes a grant, or lists them. `grid` is a square's side, in cells. `"warnings": true`, here or in a preview, turns warnings on |
| | `DELETE /organizations/:name/grants/:number` | Revokes a grant |
| | `GET /organizations/:name/grants/:number/review` | Gives each covered sighting's `outcome`, `area` and `reasons`, and a `warning_area` if it's warned of today |
| | `GET /organizations/:name/disclosures` | Lists every area that the organization has been sent, with its `kind`: `fetch` or `warning` |
| Organization | `GET /grants` | Lists its grants |
| | `POST /grants/:number/fetch` | Gives each sighting's `id`, `date` and `area`, and records them |
| | `POST /grants/:number/warnings` | The same for warnings of recent sightings. A grant without the option gets 403 `no_warnings` |

Lists other than those of grants come in pages. Pass `?limit=` (up to 200) and `?from=` the last
page's `next`, until that is null.

To narrow a fetch or its warnings to one pasture, add `?box=west,south,east,north` in degrees, and
pass the same box with each `from`. The list then has each sighting whose *area* overlaps the box,
and only those go on record. So it has all that are really in the box, and may have some that are
outside it. Going by exact places would let a caller shrink a box onto a den. Areas aren't trimmed,
and one that only shares an edge with the box is left out. A bad box gets 400, with the field `box`.
With a box, a full page always has a `next`, so the last page may be empty.

A fetch's time could give a place away. So it's answered after 225 ms, or if it needs longer, after
450 ms, 900 ms and so on. So is a list of warnings.

| Outcome | Reason | Meaning |
|-|-|-|
| `as_granted` | | The area is the sighting's grid square |
| `coarsened` | `sparse_habitat`, `grant_border`, `earlier_grants` | That is what leaves its square too few cells |
| | `shields_neighbor` | It shares an area with such a square |
| `delayed` | `recent_sighting` | It waits until `delayed_until`, when the usual minimum applies |
| | `no_safe_warning` | This comes last, if the grant has warnings and there's none for this record |
| `withheld` | `small_region`, `earlier_grants` | Even the whole region would leave too few cells |
| | `telling_absence` | A known sighting just beyond the border would be exposed by being left out |
| | `off_habitat` | The map says that its cell isn't habitat |

## How it blurs

Growing a box around a sighting until it's large enough would give the place away, since anyone with
the map can see which square needed growing. So the service cuts each region along the grid into
blocks, *without looking at any sighting*, and only where each side keeps enough possible cells or
has none. A sighting is shown as its block. A later grant can only subdivide what earlier ones left
possible, under the same condition. Start reading at [src/blur.stet](src/blur.stet).

## Warnings

A recent sighting that a fetch would send is warned of with the fetch's area. A delayed one gets an
area around the one that a fetch will give, in either of two ways:
- **From the cuts.** The region is cut for the usual minimum and for the larger one, for as long as
  both choose the same line. The warning is the area at which they part ways. That's often a few
  blocks, but it can be the whole region if they differ at the first cut.
- **From earlier warnings.** The overlap of those that the organization's earlier regions and grids
  would give is repeated, grown to whole squares, whether or not those grants had warnings on.

Either way, a warning only tells apart cells that both minimums do. So it's safe now and after the
delay, and no fetch has to change. See [src/warning_model.stet](src/warning_model.stet).

**A delayed record gets no warning** if both ways fail:
- The cuts fail if the larger minimum would withhold the record, because the region's border leaves
  too few possible cells on one side. They also fail if earlier grants have left different cells
  possible under the two minimums, in the area at which the cuts part ways. That's usual where an
  earlier grant delays records.
- Earlier warnings fail if there were none for its cell, or if the region's border cuts their
  overlap.

So under an organization's first region and grid, only a region with fewer habitat cells than the
larger minimum gives none. Take care with such a region, since it can also cost warnings under later
ones that take it in, even far from it. A preview shows that. A finer grid that comes later seldom
narrows a delayed record's warning.

## What the clock tells

Judging a sighting takes a time that depends on where it is. So no request of an organization does
that. The [clerk](src/clerk.stet) judges each sighting once for a grant, when a fetch
first needs it, and saves a *clearance*: the area, and whether it has to wait while it's recent. A
fetch reads only the clearances that are due, and passes over no record that's held back.

Under a grant with warnings, that same judging finds the warning's area too, whichever route first
needs it. So what's said of a fetch here goes for a list of warnings.

A box changes nothing that the clerk does for a sighting. Its request reads the list without the
box, a full page at a time, and drops the areas that miss it.

These limits are left:
- **The one judging can be timed.** It comes at a grant's first fetch, at a page that's further on
  than any before, and at the first fetch after a report. The fetch's wait hides it unless it runs
  past a step, but other requests may be slower meanwhile. That's one measurement for each sighting
  and grant, so a busy den or many renewals give more. It can also show that something was reported.
- **A batch is judged again** if the server stops before it's all saved. So is an expired grant's
  whole list, if the clock is set back and revives it.
- **An ended grant's clearances are dropped,** by the [sweeper](src/sweeper.stet). That takes longer
  the more there are, and can slow other requests as saving them did. It too happens once, and no
  request of an organization sets it off.
- **Held-back records are in the same store as the rest.** So they add to its size, which slightly
  changes the time of a lookup and of the store's upkeep. With 20,000 delayed records under one
  grant and none under another, 100 tries of 64 fetches at once showed no difference.

## What's proved, and what's tested

The proofs hold for every map and series of grants. They cover the calls that return, and take the
store library's word for what its tables do. The main ones are in
[src/promises.stet](src/promises.stet) and [src/warning_laws.stet](src/warning_laws.stet).

The first three lists are about what's *decided* for a sighting, under the grants as they're stored.
**That a reply has just what was decided is only tested.** The later lists prove some steps between
the two, but no proof follows an area or a delay through the store to a fetch.

A habitat cell is *possible* for a sighting if the organization's grants would answer just the same
had the sighting been there. A grant counts for this whatever its period is.

**Proved of what a grant shows:**
- Once a sighting is shown, at least the minimum number of habitat cells stay possible, on every day
  and under all of the organization's grants together. That includes grants that have ended, and
  those that delay the sighting or leave it out.
- While the sighting is recent, the same is true with the larger minimum.
- No later grant changes the area that a region and grid give, or what they withhold.
- An area contains the sighting's exact place. It's made of whole grid squares, cut only by the
  region's border.
- A sighting is shown only if it's in the grant's region and period.

**Proved of what it holds back:**
- A sighting in the region and period is withheld only if it's off habitat, or if the region's
  border would leave too few possible cells on one side.
- An area can't be made smaller: any line of the grid across it would leave too few possible cells
  on one side.
- A record is delayed only while it's recent, and only if blurring with the larger minimum would
  give another area or leave other cells possible. That can delay one that would be safe.
- A review's entry has the outcome and area that were decided, and a reason unless it's
  `as_granted`. The reason that's chosen for a coarsening or for too few cells is a real cause, with
  the true count.

**Proved of warnings:**
- Warnings rule out none of the cells that stay possible above. A sighting that's warned of keeps
  the larger minimum while it's recent, and the usual one for good.
- Turning warnings on changes no area or delay, under that grant or any other.
- No later grant changes a warning, and grants with the same region and grid give the same one.
- Only a recent sighting that's shown or delayed is warned of. The warning's area contains the
  fetch's, follows the grid as that does, and is the same one unless the record is delayed.
- An organization's first region and grid warn of every recent sighting that the grant covers on
  habitat, if the region has the larger minimum.
- A later region and grid repeat or narrow each earlier warning that's wholly inside the region,
  grown to whole squares.
- A review's entry has the warning's area. If the grant has warnings, a delayed entry without one
  ends with `no_safe_warning`.

**Proved of a fetch, and of a list of warnings:**
- It goes by the caller's own grant, and refuses one that has expired or been revoked, even while
  the request ran. It refuses warnings under a grant that doesn't have them.
- Each item is a stored sighting, and the area that's sent is the one on record.
- It records only its own page's areas, as the clerk saved them for that grant, and only where
  there was no record yet.
- It finds its page, and waits for the clerk, before the pause that hides its time.

**Proved of a box:**
- Each item's area, as the clerk saved it, overlaps the caller's box.
- If a sighting's exact place is in the box, its area and its warning's both count as overlapping.
  The search for a page keeps each such area that it reads, unless the page is full.
- A reply has a `next` just if it has `limit` items, and that's made from its last item's date and
  id alone.

That the list then has *every* area that overlaps the box is only tested. So two things rest on
tests: that a herder misses no sighting, and that shrinking a box can't find a den.

**Proved of the clerk:**
- Only the clerk, a report and the steward's review or preview look up a sighting's cell. That
  doesn't cover code that would compare a place's degrees for itself.
- Only the clerk saves clearances. It works each one out from the grant and all of the
  organization's others, in their order.
- What it works out has the same area, delay and warning as the review would on any day, whatever
  is granted since.
- It never picks a sighting that's saved as already judged for that grant.
- Only the sweeper drops a grant's clearances, and only once the grant has been revoked or has
  expired. A withdrawal drops its own sighting's.

**Proved of every route, and checked at every change too:**
- A recorded disclosure is never altered or removed, and nor are a grant's terms or its place in
  the order.
- A sighting is never edited, and gets no new disclosure once it's withdrawn.
- An organization is never removed, and the survey is fixed after the first grant.

**Only checked as the server runs:**
- The areas on record for one organization and sighting overlap on enough habitat, and its warnings
  on the larger minimum.
- A record that's saved as delayed isn't sent early, and a warning is of a recent sighting.
- A withdrawn sighting has no clearance, and the limits on sightings and grants below are kept.

**Also only tested:**
- A grant is saved with the terms that the steward gave, and revoking it marks it as revoked.
- A review or a preview counts the right organization's grants, and lists every sighting that it
  should.
- A delay gets the right reason, and each reason reaches the reply in the right words.
- Paging leaves no sighting off, and `next` says nothing of the records that are held back.
- A record is on disk before its area is sent, through crashes and races.
- An ended grant's clearances are all dropped, and one that's revived loses no sighting.
- One organization's judging doesn't hold up another's, and the times and memory under "Limits".
- A request that runs out of time waiting for its page gets 503.
- The pause has the right length, and the clerk judges each sighting just once for a grant.
- The server blurs by the saved survey's map, takes today's date from Kyrgyzstan, and reads a box's
  text correctly.
- Each token belongs to the right caller, who may use only their own routes, and no other route
  tells a recipient anything about a sighting.
- Warnings are small enough to be of use.

[src/attacks.tests](src/attacks.tests) attacks the running server with a sighting in every cell, and
[src/reviews.tests](src/reviews.tests) checks the reasons by counting cells one at a time.
[test/fetch_bursts_hide_den.stet](test/fetch_bursts_hide_den.stet) times the built server. Run the scripts by `stet test
--thorough --scripts`, since a development build may miss their deadlines. The scripts in slow/ need
the machine to themselves. Each says at its top how long it takes. Run one like this:

    stet build && stet build slow/long_timing_hides_den.stet -o tmp/script
    (built=$PWD/tmp; cd "$(mktemp -d)" &&
      PROGRAM=$built/main PORT=8090 URL=http://127.0.0.1:8090 $built/script 2>log)

**Not covered:** organizations that pool what they know (enroll them as one), guesses from sightings in different cells or from where cats are likelier to be, and
the limits under "What the clock tells". Restoring an older backup forgets the grants made since,
and so can a data file that's cut short after a crash. A new grant could then pinpoint a den. So
keep a list of the grants elsewhere, and make the lost ones again, in their order, before any other.

## Limits

A map has up to 2,000 by 2,000 cells, and the service holds 100,000 sightings. An organization has
up to 1,000 grants, with 200 different pairs of a region and a grid. On a full map and store, with
200 pairs and four cores, a page of 200 was answered in the first step, in 90 MB.

A fetch waits for the held-back records before the end of its page to be judged, but only once:

| Earlier pairs | Delayed records, in different cells | First fetch | Later ones |
|-|-|-|-|
| 199 small regions | 50,000 or 100,000 | 1.8 s | 225 ms |
| 199 grids of the whole map | 50,000 | 7.2 s | 225 ms |
| 199 grids of the whole map | 100,000 | 14.4 s | 225 ms |

If that runs past the 30 s limit, the fetch gets a 503, and the next one goes on from where the
clerk has got to. The clerk works for one of an organization's grants at a time, and for up to 16
organizations at once. They share the cores, and any others wait for a batch to end.

Warnings wait only for recent sightings to be judged. With 200 pairs and 100,000 sightings, old or
recent, a full first page took from 225 ms to 1.8 s. Recent records that get no warning are waited
for once, as in the table.

Crossing strips are the most ragged grants that were tried. After 100 of them and 91 other pairs, a
first fetch past 50,000 delayed records took up to 7.2 s, and another organization's warnings took
about 0.25 s meanwhile. After 140 strips and 59 grids, a preview's page of 200 took half a second.

A box with few sightings has to wait for the whole list to be judged, and again only once. With
100,000 sightings, that took 0.9 s under a first grant, 3.6 s after 199 small regions and 14.4 s
after 199 grids of the whole map. Later requests took 225 ms, and 64 at once took 0.4 s. The server
runs 512 requests at once. Past that it may cancel some, with 504, before their time is up.

**Each live grant can take 22 MB of memory on a full store, or 44 MB with warnings,** once its whole
list has been judged, as one request with a small box does. That's freed within seconds of its end.
Disclosures stay for good. Nothing more is saved once three quarters of `STET_MEMORY` is in use, so
512 MB holds about six such grants with warnings, among all organizations. Past that, requests that
need judging get 503 until a grant ends.

**An empty page for a box records nothing,** though it tells that no area overlaps the box. An
organization that knows of a sighting can rule areas out that way. It gets no closer than the area
that it would be sent, but the disclosures then understate what it knows.

**Expiry and delays trust the machine's clock.** Setting it back revives an expired grant, and
setting it forward releases delayed records, which can't be undone.

**`/healthz` doesn't show whether data can be saved.** It gives 200 even while the disk or the
memory is full.

**Stop the server before you restore a backup.** Otherwise it may accept a grant that's missing
after the next start.

Data from earlier releases opens as it is, but they can't open it afterward. A `next` for a list of
disclosures from before there were warnings starts again at the top.
