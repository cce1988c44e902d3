# Blurred Wildlife Locations

An HTTP service that shares snow leopard sightings at a coarseness suited to each recipient, and
sees to it that old and new grants together don't pinpoint a den.

Researchers report exact sightings. A steward gives an organization a *grant*, which names a region,
a period and a grid size. The organization gets each sighting as a rectangle. If that would leave
too few habitat cells possible, the record is coarsened, delayed or withheld, and the steward is
told why. A grant may also have *warnings*, which tell of a recent sighting at once, in a wider area
if its record is delayed.

## Running it

    stet build
    export STEWARD=$(python3 -c 'import secrets; print(secrets.token_hex())')
    STEWARD_TOKENS=aigul:$STEWARD SURVEY=examples/survey.json tmp/main &

Once it says that it's ready:

    call() { curl -s -H "Authorization: Bearer $1" "127.0.0.1:8080$2" "${@:3}"; echo; }

    PLANNERS=$(call $STEWARD /organizations --json '{"name": "planners"}' | cut -d'"' -f8)
    call $STEWARD /sightings --json '{"sightings": [
      {"date": "2026-06-01", "latitude": 41.0752, "longitude": 78.1239}]}'
    call $STEWARD /organizations/planners/grants --json '{
      "region": {"west": 78, "south": 41, "east": 78.16, "north": 41.08},
      "grid": 4,
      "period": {"first_day": "2026-01-01", "last_day": "2026-12-31"},
      "expires_at": "2035-01-01T00:00:00Z"}'
    call $PLANNERS /grants/1/fetch -X POST
    call $PLANNERS '/grants/1/fetch?box=78.1,41.06,78.125,41.08' -X POST
    call $STEWARD /organizations/planners/grants/1/review

The planners get an area of two grid squares, and the same one for the box. The review explains:
"Its grid square would leave 2 habitat cells possible, and the minimum is 5."

| Setting | Meaning |
|-|-|
| `STEWARD_TOKENS`, `RESEARCHER_TOKENS` | `name:token` pairs, separated by commas. The second is optional |
| `SURVEY` | A file like [examples/survey.json](examples/survey.json). It's needed at the first start, and can't change after the first grant |
| `DATA`, `HOST`, `PORT`, `HOSTS` | The data's folder (`data`), where to listen (127.0.0.1:8080), and the names to answer to |

A survey has the map's south-west corner, the side of a cell in degrees, and its `rows` from north
to south, with `#` for habitat. `minimum_cells` is how many habitat cells must stay possible.
`recent` sets a larger minimum for a sighting's first days, and `"days": 0` turns that off.

The data's folder holds exact places unencrypted, and the server speaks plain HTTP. So encrypt the
disk, and put a TLS proxy in front.

## Routes

| Who | Route | What it does |
|-|-|-|
| Researcher, steward | `POST /sightings` | Saves up to 500 sightings, or none if one is wrong |
| Steward | `GET /sightings`, `DELETE /sightings/:id` | Lists exact sightings, or withdraws one |
| | `POST /organizations`, `GET /organizations` | Adds an organization and shows its token once, or lists them |
| | `POST /organizations/:name/token` | Replaces its token |
| | `POST /organizations/:name/preview` | Reviews a grant without making it. Do this first, since a grant counts as known for good |
| | `POST /organizations/:name/grants`, `GET …/grants` | Makes a grant, or lists them. `grid` is a square's side, in cells. `"warnings": true`, here or in a preview, turns warnings on |
| | `DELETE /organizations/:name/grants/:number` | Revokes a grant |
| | `GET /organizations/:name/grants/:number/review` | Gives each covered sighting's `outcome`, `area` and `reasons`, and a `warning_area` if it's warned of today |
| | `GET /organizations/:name/disclosures` | Lists every area that the organization has been sent, with its `kind`: `fetch` or `warning` |
| Organization | `GET /grants` | Lists its grants |
| | `POST /grants/:number/fetch` | Gives each sighting's `id`, `date` and `area`, and records them |
| | `POST /grants/:number/warnings` | The same for warnings of recent sightings. A grant without the option gets 403 `no_warnings` |

Lists other than those of grants come in pages. Pass `?limit=` (up to 200) and `?from=` the last
page's `next`, until that is null.

To narrow a fetch or its warnings to one pasture, add `?box=west,south,east,north` in degrees, and
pass the same box with each `from`. The list then has each sighting whose *area* overlaps the box,
and only those go on record. So it has all that are really in the box, and may have some that are
outside it. Going by exact places would let a caller shrink a box onto a den. Areas aren't trimmed,
and one that only shares an edge with the box is left out. A bad box gets 400, with the field `box`.

A fetch's time could give a place away. So it's answered after 225 ms, or if it needs longer, after
450 ms, 900 ms and so on. So is a list of warnings.

| Outcome | Reason | Meaning |
|-|-|-|
| `as_granted` | | The area is the sighting's grid square |
| `coarsened` | `sparse_habitat`, `grant_border`, `earlier_grants` | That is what leaves its square too few cells |
| | `shields_neighbor` | It shares an area with such a square |
| `delayed` | `recent_sighting` | It waits until `delayed_until`, when the usual minimum applies |
| | `no_safe_warning` | This comes last, if the grant has warnings and there's none for this record |
| `withheld` | `small_region`, `earlier_grants` | Even the whole region would leave too few cells |
| | `telling_absence` | A known sighting just beyond the border would be exposed by being left out |
| | `off_habitat` | The map says that its cell isn't habitat |

## How it blurs

Growing a box around a sighting until it's large enough would give the place away, since anyone with
the map can see which square needed growing. So the service cuts each region along the grid into
blocks, *without looking at any sighting*, and only where each side keeps enough possible cells or
has none. A sighting is shown as its block. A later grant can only subdivide what earlier ones left
possible, under the same condition. Start reading at [src/blur.stet](src/blur.stet).

## Warnings

A recent sighting that a fetch would send is warned of with the fetch's area. A delayed one gets an
area around the one that a fetch will give, in either of two ways:
- **From the cuts.** The region is cut for the usual minimum and for the larger one, for as long as
  both choose the same line. The warning is the area at which they part ways. That's often a few
  blocks, but it can be the whole region if they differ at the first cut.
- **From earlier warnings.** The overlap of those that the organization's earlier regions and grids
  would give is repeated, grown to whole squares, whether or not those grants had warnings on.

Either way, a warning only tells apart cells that both minimums do. So it's safe now and after the
delay, and no fetch has to change. See [src/blur_warnings.stet](src/blur_warnings.stet).

**A delayed record gets no warning** if both ways fail:
- The cuts fail if the larger minimum would withhold the record, because the region's border leaves
  too few possible cells on one side. They also fail if earlier grants have left different cells
  possible under the two minimums, in the area at which the cuts part ways. That's usual where an
  earlier grant delays records.
- Earlier warnings fail if there were none for its cell, or if the region's border cuts their
  overlap.

So under an organization's first region and grid, only a region with fewer habitat cells than the
larger minimum gives none. Take care with such a region, since it can also cost warnings under later
ones that take it in, even far from it. A preview shows that. A finer grid that comes later seldom
narrows a delayed record's warning.

## What the clock tells

Judging a sighting takes a time that depends on where it is. So no request of an organization does
that. One task, the [clerk](src/clerk.stet), judges each sighting once for a grant, when a fetch
first needs it, and saves a *clearance*: the area, and whether it has to wait while it's recent. A
fetch reads only the clearances that are due, and passes over no record that's held back.

Under a grant with warnings, that same judging finds the warning's area too, whichever route first
needs it. So what's said of a fetch here goes for a list of warnings.

A box changes nothing that the clerk does for a sighting. Its request reads the list without the
box, a full page at a time, and drops the areas that miss it.

These limits are left:
- **The one judging can be timed.** It comes at a grant's first fetch, at a page that's further on
  than any before, and at the first fetch after a report. The fetch's wait hides it unless it runs
  past a step, but other requests may be slower meanwhile. That's one measurement for each sighting
  and grant, so a busy den or many renewals give more. It can also show that something was reported.
- **A batch is judged again** if the server stops before it's all saved.
- **Held-back records are in the same store as the rest.** So they add to its size, which slightly
  changes the time of a lookup and of the store's upkeep. With 20,000 delayed records under one grant
  and none under another, 100 tries of 64 fetches at once showed no difference.

## What's proved, and what's tested

The proofs hold for every map and series of grants. They cover the calls that return, and take the
store library's word for what its tables do. The main ones are in
[src/promises.stet](src/promises.stet).

**Proved of what a grant shows:**
- Once a sighting is shown, at least the minimum number of habitat cells would have had just the
  same area, or none, from every one of the organization's stored grants on every day. That includes
  grants that have ended or that leave it out, and so a delay tells nothing more.
- While the sighting is recent, the same is true with the larger minimum.
- No later grant changes the area that a region and grid give, or what they withhold.
- An area contains the sighting's exact place. It's made of whole grid squares, cut only by the
  region's border.
- A sighting is shown only if it's in the grant's region and period.

**Proved of what it holds back:**
- A covered sighting is withheld only if it's off habitat, or if the region's border would leave too
  few possible cells on one side. A cell stays possible unless an earlier region and grid answer
  differently for it, whatever that grant's period was.
- Any line of the grid that crosses a shown area would leave too few possible cells on one side.
- A record is delayed only until it's no longer recent, and only if blurring with the larger minimum
  would give another area or leave other cells possible. That can delay one that would be safe.
- A review's entry has the outcome and area that a fetch would decide on, and a reason unless it's
  `as_granted`. The code that's chosen for a coarsening or for too few cells names a real cause, and
  its count is the true one. Putting those into words and into the reply is only tested, as is the
  reason for a delay.

**Proved of warnings,** with more in [src/warning_laws.stet](src/warning_laws.stet):
- Once a sighting is shown or warned of, the cells that stay possible above would have had just the
  same warning, or none, from every one of the organization's grants too. They number at least the
  larger minimum while it's recent, and the usual one for good.
- A grant's option changes no area or delay that it decides on. Other grants count only its region
  and grid.
- No later grant changes a warning, and grants with the same region and grid give the same one.
- Only a recent sighting that's shown or delayed is warned of. The area contains the fetch's, is
  made of whole squares as that is, and is the same one unless the record is delayed.
- The first region and grid warn of every recent sighting on habitat, if the region has the larger
  minimum. A later one warns of each that an earlier one would with an area inside its region, and
  stays within that area, grown to whole squares.
- A review's entry has that warning's area. If the grant has warnings, a delayed entry without one
  ends with `no_safe_warning`.

That the areas are small enough to be of use is only tested.

**Proved of a fetch, and of a list of warnings:**
- It decides by the caller's own grant, and counts all of that organization's grants in their order.
  It refuses a grant that has expired or been revoked, both when it decides and when it records,
  and refuses warnings under a grant without the option.
- Each item that it decides on is a stored sighting, with the area of a clearance that's saved for
  that grant. That a delayed one is due, or that a warned one is recent, is checked on every
  call.
- Each item that it sends has the area that's on record. It records only the areas that it decided
  on, and only where there was no record yet.
- It reads the clearances and waits for the clerk before a wait on the exact timer.

**Proved of a box:**
- The test that it puts to an area passes just if the rectangle that's sent overlaps the box, in
  degrees. If a sighting's exact place is in the box, its area and its warning's both pass.
- Each item that a request decides on has passed that test, for the caller's own box. Of the rows
  that it reads, it drops none that pass, unless it has enough for the page.

That it reads on through the whole list, and how the box's text is read, are only tested.

**Proved of the clerk:**
- Only the clerk, a report and the steward's review or preview find out which cell a sighting is in.
  That doesn't cover code that would compare a place's degrees for itself.
- Only the clerk saves clearances. Each is the one that the sighting would get if it were judged
  alone, under that grant and all of the organization's others.
- A clearance gives the same area, delay and warning as the review would on any day, whatever is
  granted since.
- A batch has no sighting that the grant's saved progress counts as judged, and adding to that
  progress forgets none.

No one proof follows a clearance from the clerk through the store to a later fetch. That's only
tested, as is that a record from an earlier fetch is what this one would decide. So are the length
of the wait, and that the progress counts just the sightings that were judged. So is paging: that no
sighting is left off, and that `next` says nothing of the records that are held back.

**Proved of every route, and checked at every change too:** a recorded disclosure is never altered
or removed, and nor are a grant's terms or its place in the order. A sighting is never edited, comes
with a new report's number, and gets no new disclosure once it's withdrawn. An organization is never
removed, and the survey is fixed after the first grant.

**Only checked at every change:** the areas on record for one organization and sighting overlap on
enough habitat, and its warnings on the larger minimum. A withdrawn sighting has no clearance, and
the limits on sightings and grants below are kept.

**Also only tested:** that a record is on disk before its area is sent, through crashes and races;
that the server blurs by the saved survey's map, and takes today's date from Kyrgyzstan; who a token
belongs to, and who may call what; and that no other route tells a recipient anything about a
sighting. [src/attacks.tests](src/attacks.tests) attacks the running server with a sighting in every
cell, and [src/reviews.tests](src/reviews.tests) checks the reasons by counting cells one at a time.
[test/crowding.stet](test/crowding.stet) times the built server. Run the scripts by `stet test
--thorough --scripts`, since a development build may miss their deadlines. A longer run takes seven
minutes:

    stet build && stet build slow/timing.stet -o tmp/timing
    (built=$PWD/tmp; cd "$(mktemp -d)" &&
      PROGRAM=$built/main PORT=8090 URL=http://127.0.0.1:8090 $built/timing 2>log)

**Not covered:** organizations that pool what they know, guesses from sightings in different cells
or from where cats are likelier to be, and the limits under "What the clock tells". Restoring an
older backup forgets the grants made since, so make them again, in their order, before any other.

## Limits

A map has up to 2,000 by 2,000 cells, and the service holds 100,000 sightings. An organization has
up to 1,000 grants, with 200 different pairs of a region and a grid. On a full map and store, with
200 pairs and four cores, a page of 200 was answered in the first step, in 90 MB.

A fetch waits for the held-back records before the end of its page to be judged, but only once:

| Earlier pairs | Delayed records, in different cells | First fetch | Later ones |
|-|-|-|-|
| 199 small regions | 50,000 or 100,000 | 1.8 s | 225 ms |
| 199 grids of the whole map | 50,000 | 7.2 s | 225 ms |
| 199 grids of the whole map | 100,000 | 14.4 s | 225 ms |

If that runs past the 30 s limit, the fetch gets a 503, and the next one goes on from where the
clerk has got to. The clerk works for one grant at a time, and organizations take turns by the batch.

Warnings wait only for recent sightings to be judged. With 200 pairs and 100,000 sightings, old or
recent, a full first page took from 225 ms to 1.8 s. Recent records that get no warning are waited
for once, as in the table. A review takes up to about twice as long if its grant has warnings.

A box with few sightings has to wait for the whole list to be judged, and again only once. With
100,000 sightings, that took 0.9 s under a first grant, 3.6 s after 199 small regions and 14.4 s
after 199 grids of the whole map. Later requests took 225 ms, and 64 at once took 0.4 s.

A clearance takes a few hundred bytes of memory, and is kept until its sighting is withdrawn, even once
its grant has ended. A warning takes as much again. Data from earlier releases opens as it is, but
they can't open it afterward, and their `next` for a list of disclosures starts again at the top.
