# Blurred Wildlife Locations

This HTTP service shares snow leopard sightings without giving away where the animals live.

Researchers report exact sightings. A *steward*, who looks after the data, gives an organization a
*grant*, which names a region, a period and a grid size. The organization then fetches each sighting
as a rectangle, called its *area*. If old and new grants together would narrow a sighting down too
far, the service coarsens, delays or withholds it, and tells the steward why.

## Try it

Run this in Bash, from the project's top folder. It grants the example map at a grid of 4 cells, and
fetches one sighting.

```bash
stet build
STEWARD=$(python3 -c 'import secrets; print(secrets.token_hex())')
STEWARD_TOKENS=aigul:$STEWARD SURVEY=examples/survey.json DATA=$(mktemp -d) tmp/main &
curl -s --retry 10 --retry-connrefused -o /dev/null 127.0.0.1:8080/healthz

call() { curl -s -H "Authorization: Bearer $1" "127.0.0.1:8080$2" "${@:3}"; echo; }
PLANNERS=$(call $STEWARD /organizations --json '{"name": "planners"}' | cut -d'"' -f8)
call $STEWARD /sightings --json '{"sightings": [
  {"date": "2026-06-01", "latitude": 41.0752, "longitude": 78.1239}]}'
call $STEWARD /organizations/planners/grants --json '{
  "region": {"west": 78, "south": 41, "east": 78.16, "north": 41.08},
  "grid": 4,
  "period": {"first_day": "2026-01-01", "last_day": "2026-12-31"},
  "expires_at": "2099-01-01T00:00:00Z"}'
call $PLANNERS /grants/1/fetch -X POST
call $STEWARD /organizations/planners/grants/1/review
kill $!
```

The planners get an area of two grid squares, from 78.08 to 78.16 east and 41.04 to 41.08 north. The
steward's review calls it `coarsened`, and explains: "Its grid square would leave 2 habitat cells
possible, and the minimum is 5."

## How it works

The *survey* is a map of square *cells*, some of which are habitat. A habitat cell is *possible* for
a sighting if the organization's grants would answer just the same had the sighting been there. The
survey sets a *minimum* number of cells that must stay possible, and a *larger minimum* for a
sighting's first days, while it's *recent*.

The service cuts a grant's region along its grid into areas, without looking at any sighting, and
only where each side keeps enough possible cells or has none. A later grant can only divide what
earlier ones left possible, so a grant counts for good, even once it has ended. What matters of a
grant for this is its *pair*, which is its region and its grid. The code calls that a lens.

A recent sighting is delayed if the larger minimum would blur it differently. A grant may have
*warnings*, which tell of a recent sighting at once. A delayed one is warned of with a wider area,
if one is found that's safe under both minimums.

Working out what a grant does with a sighting is called *judging* it, and its time depends on where
the sighting is. So a background task, the *clerk*, judges each sighting once for a grant, when a
request first needs it. It saves the outcome as a *clearance*, and requests only read those. To hide
any wait, a fetch or a list of warnings is answered in *steps*: after 225 ms, or else 450 ms, 900 ms
and so on. Another task, the *sweeper*, drops a grant's clearances once it has ended.

## Settings

| Setting | Meaning |
|-|-|
| `STEWARD_TOKENS`, `RESEARCHER_TOKENS` | These are `name:token` entries, separated by commas. The second is optional. |
| `SURVEY` | This names a file like [examples/survey.json](examples/survey.json). It's needed at the first start, and can't change after the first grant. |
| `DATA`, `HOST`, `PORT`, `HOSTS` | These give the data's folder (`data`), where to listen (127.0.0.1:8080), and the names to answer to. |
| `STET_MEMORY` | This limits the server's memory, as in `512M`. |

A survey has the map's south-west corner, the side of a cell in degrees, and its `rows` from north
to south, with `#` for habitat. `minimum_cells` is the minimum. `recent` has the larger minimum and
how many `days` it lasts, and 0 days turns it off.

## Routes

| Who | Route | What it does |
|-|-|-|
| Researcher, steward | `POST /sightings` | Saves 1 to 500 sightings, or none if one is wrong |
| Steward | `GET /sightings`, `DELETE /sightings/:id` | Lists exact sightings, or withdraws one so that it's no longer shown |
| | `POST /organizations`, `GET /organizations` | Adds an organization and shows its token once, or lists them |
| | `POST /organizations/:name/token` | Replaces its token |
| | `POST /organizations/:name/preview` | Reviews a grant without making it |
| | `POST /organizations/:name/grants`, `GET …/grants` | Makes a grant, or lists them. `"warnings": true` turns warnings on |
| | `DELETE /organizations/:name/grants/:number` | Revokes a grant |
| | `GET /organizations/:name/grants/:number/review` | Gives each covered sighting's `outcome`, `area` and `reasons`, and a `warning_area` if it's warned of today |
| | `GET /organizations/:name/disclosures` | Lists every area that the organization has been sent, with its `kind`: `fetch` or `warning` |
| Organization | `GET /grants` | Lists its grants |
| | `POST /grants/:number/fetch` | Gives each sighting's `id`, `date` and `area`, and records them as disclosures |
| | `POST /grants/:number/warnings` | Does the same for warnings. A grant without them gets 403 `no_warnings` |

Lists other than those of grants come in pages. Pass `?limit=` (up to 200) and `?from=` the last
page's `next`, until that is null.

To narrow a fetch or its warnings to one pasture, add `?box=west,south,east,north` in degrees to
each page's request. The list then has each sighting whose area overlaps the box, so it has all that
are really in the box, and may have others. A full page of a box always has a `next`, so the last
page may be empty.

A review gives these outcomes and reasons:

| Outcome | Reason | Meaning |
|-|-|-|
| `as_granted` | | The area is the sighting's grid square. |
| `coarsened` | `sparse_habitat`, `grant_border`, `earlier_grants` | That cause leaves its square too few cells. |
| | `shields_neighbor` | It shares an area with such a square. |
| `delayed` | `recent_sighting` | It waits until `delayed_until`. |
| | `no_safe_warning` | The grant has warnings, but there's none for this record. |
| `withheld` | `small_region`, `earlier_grants` | Even the whole region would leave too few cells. |
| | `telling_absence` | A known sighting just beyond the border would be exposed by being left out. |
| | `off_habitat` | The map says that its cell isn't habitat. |

## What's proved, and what's tested

The blur is written twice. The *model*, in the files named `*_model.stet`, takes one sighting at a
time, and the server never runs it. The server judges many at once, and it's proved that each gets
what the model gives it. To read the code, start with [src/blur.stet](src/blur.stet), and then
[src/promises.stet](src/promises.stet), which states the main proofs.

**These things are proved of what's decided for a sighting,** for every map and series of grants:
- Once it's shown or warned of, the minimum stays possible under all of the organization's grants
  together, including those that have ended, delay it or leave it out. So does the larger minimum
  while it's recent.
- An area contains the exact place, and is made of whole grid squares, cut only by the region's
  border. Only a sighting in the grant's region and period gets one.
- No later grant changes the area or the warning that a pair gives, or what it withholds.
- No line of the grid could safely make an area smaller. A sighting is withheld only if it's off
  habitat, or the region's border would leave too few possible cells on one side. It's delayed only
  while it's recent and the larger minimum would blur it differently.
- Turning warnings on changes no area or delay. Only a recent sighting that's shown or delayed is
  warned of, with the fetch's area, or with one around that if it's delayed.
- An organization's first pair warns of every recent sighting that it covers on habitat, if the
  region has the larger minimum. A later pair repeats or narrows each earlier warning that's wholly
  inside its region, grown to whole squares.

**These things are proved of the server's steps:**
- A request goes by the caller's own grant, and is refused if that has ended, even while the request
  ran, or if it asks for warnings that the grant doesn't have.
- It sends only stored sightings, with the areas that are on record. It records only its own page's
  areas, as the clerk saved them. It finds the page before the pause that hides its time.
- With a box, each saved area that's sent overlaps it, and an area counts as overlapping if its
  sighting is in the box. The search drops no such area that it reads, unless the page is full. A
  page has a `next` just if it's full, and that's made from its last item alone.
- No organization's request looks up a sighting's cell, though that wouldn't catch code that
  compared degrees for itself. Only the clerk saves clearances, and it counts all of the
  organization's grants and picks no sighting that's saved as judged. The sweeper drops only those
  of grants that have ended.
- Of the sightings that a review looks at, just those that the grant covers get an entry. It has the
  outcome, area and warning that were decided, and a reason unless it's `as_granted`. A reason for
  coarsening or for too few cells is a real cause, with the true count.
- No route changes or removes a disclosure or a grant's terms, edits a sighting, records a withdrawn
  one, removes an organization, or changes the survey after the first grant.

**The proofs make some assumptions.** They cover the calls that return, and so not those that panic
or run out of memory or time. They take the word of Stet's libraries, as for what the store's tables
do. They also assume that two arguments in [src/warn_many.stet](src/warn_many.stet) could be worked
out, though they exist only for the proofs and nothing ever computes them. One is `others`, the
pairs that have been looked through so far. The other is `model`, which is how the model has a cell
after those pairs.

**These things are only checked as the server runs.** The areas on record for one organization and
sighting overlap on enough habitat. A delayed record isn't sent early, and a warning is of a recent
sighting. A withdrawn sighting has no clearance, and the limits on sightings and grants are kept.

**The rest is only tested.** Above all, no proof follows an area or a delay through the store, so
it's only tested that a reply has just what was decided. So are these:
- Pages miss no sighting, and a `next` tells nothing of those that are held back. So it rests on
  tests that a herder's box misses nothing, and that shrinking a box can't find a den.
- A review counts the right organization's grants, looks at every sighting of the period, and words
  its reasons correctly.
- Grants are saved and revoked as the steward asks, and each token reaches only its own routes.
- A disclosure is on disk before its area is sent, through crashes and races.
- The clerk judges each sighting just once, the sweeper drops all that it should, and the steps have
  the right length.
- The server uses the saved survey and Kyrgyzstan's date, and reads a box's text correctly.
- Warnings are small enough to be of use, and the server keeps to the times and memory below.

Run `stet prove --thorough` and then `stet test --thorough --scripts` to check all this. The scripts
in slow/ take from one to seven minutes each, and need the machine to themselves. Run one like this:

```bash
stet build && stet build slow/timed_out_fetches_go_on.stet -o tmp/script
(built=$PWD/tmp; cd "$(mktemp -d)" &&
  PROGRAM=$built/main PORT=8090 URL=http://127.0.0.1:8090 $built/script 2>log)
```

## Limits for a steward

- **Preview each grant before you make it,** since it counts for good, whatever its period. A
  preview shows what earlier grants cost this one, but not what this one will cost later ones.
- **One fine grant delays recent records under later ones,** however coarse they are, even if it was
  revoked unfetched. Warnings are the only way to tell of those records sooner, and a finer grid
  seldom narrows them.
- **One small grant can end an organization's warnings of delayed records for good.** A region with
  fewer habitat cells than the larger minimum gives none, and can also cost those of later regions
  that take it in, even far from it.
- **A border that cuts across earlier warnings can lose most of them.** In one trial, a district
  warned of all 690 sightings as a first grant, but of 130 after a grant of the whole map.
- **A cat that's off habitat is never shown or warned of,** even if it has come down to a pasture.
  The map can't be corrected after the first grant.
- **A box may narrow nothing,** since it goes by areas, and a warning's can be the whole region.
- **An empty page for a box records nothing,** though it tells that no area overlaps the box. An
  organization that knows of a sighting can rule areas out that way. It gets no closer than the area
  that it would be sent, but the disclosures then understate what it knows.
- **Each organization is counted alone,** so enroll partners that share their data as one. Nothing
  guards against guesses from sightings in different cells, or from where cats are likelier to be.
- **The one judging of a sighting can be timed,** as can the dropping of a grant's clearances. The
  steps hide that unless it runs past one, but other requests may be slower meanwhile. So a very
  busy den or many renewals can show, and so can the fact that something was reported. Some judging
  is done again if the server stops partway, or the clock revives a grant. Held-back records also
  add to the store's size, though timing 20,000 of them showed no difference.

## Limits for an operator

- **The data's folder holds exact places unencrypted, and the server speaks plain HTTP.** Encrypt
  the disk, and put a TLS proxy in front.
- **Lost grants can pinpoint a den, and the server starts all the same.** An older backup forgets
  the grants made since, and so can a data file that's cut short after a crash. Keep a list of the
  grants elsewhere, and make the lost ones again, in their order, before any other.
- **Stop the server before you restore a backup,** or it may accept a grant and then lose it.
- **Expiry and delays trust the machine's clock.** Setting it back revives an expired grant, and
  setting it forward releases delayed records, which can't be undone.
- **`/healthz` gives 200 even while nothing can be saved,** as when the disk or the memory is full.
  On a full disk, even revoking a grant or replacing a token may get 507.
- **Sizes are limited.** A map has up to 2,000 by 2,000 cells, and the service holds 100,000
  sightings. An organization has up to 1,000 grants, with 200 different pairs.
- **Live grants use memory.** A full store takes about 90 MB. Each live grant adds up to 22 MB, or
  44 MB with warnings, until it ends, and disclosures stay for good. Nothing more is saved once
  three quarters of `STET_MEMORY` is in use, so 512 MB holds about six such grants with warnings,
  among all organizations. Past that, requests that need judging get 503 until a grant ends.
- **A first request can be slow,** since it waits for every sighting up to the end of its page to be
  judged, and with a small box that's the whole list. On a full store with four cores, that took up
  to 3.6 s after 199 small regions, and 14.4 s after 199 grids of the whole map. Later requests took
  225 ms. After 30 s a request gets 503, and the next one goes on from where the clerk has got to.
  Warnings wait only for recent sightings.
- **The clerk works for up to 16 organizations at once,** and for one grant of each. Others wait
  their turn. Past 512 requests at once, the server may cancel some early, with 504.
- **Data from earlier releases opens as it is,** but a release from before the sweeper can't open it
  afterward. A `next` for disclosures from before there were warnings starts again at the top.
