# Blurred Wildlife Locations

An HTTP service that shares snow leopard sightings at a coarseness suited to each recipient, and
sees to it that old and new grants together don't pinpoint a den.

Researchers report exact sightings. A steward gives an organization a *grant*, which names a region,
a period and a grid size. The organization gets each sighting as a rectangle. If that would leave
too few habitat cells possible, the record is coarsened, delayed or withheld, and the steward is
told why.

## Running it

    stet build
    export STEWARD=$(python3 -c 'import secrets; print(secrets.token_hex())')
    STEWARD_TOKENS=aigul:$STEWARD SURVEY=examples/survey.json tmp/main &

Once it says that it's ready:

    call() { curl -s -H "Authorization: Bearer $1" "127.0.0.1:8080$2" "${@:3}"; echo; }

    PLANNERS=$(call $STEWARD /organizations --json '{"name": "planners"}' | cut -d'"' -f8)
    call $STEWARD /sightings --json '{"sightings": [
      {"date": "2026-06-01", "latitude": 41.0752, "longitude": 78.1239}]}'
    call $STEWARD /organizations/planners/grants --json '{
      "region": {"west": 78, "south": 41, "east": 78.16, "north": 41.08},
      "grid": 4,
      "period": {"first_day": "2026-01-01", "last_day": "2026-12-31"},
      "expires_at": "2035-01-01T00:00:00Z"}'
    call $PLANNERS /grants/1/fetch -X POST
    call $STEWARD /organizations/planners/grants/1/review

The planners get an area of two grid squares. The review explains: "Its grid square would leave 2
habitat cells possible, and the minimum is 5."

| Setting | Meaning |
|-|-|
| `STEWARD_TOKENS`, `RESEARCHER_TOKENS` | `name:token` pairs, separated by commas. The second is optional |
| `SURVEY` | A file like [examples/survey.json](examples/survey.json). It's needed at the first start, and can't change after the first grant |
| `DATA`, `HOST`, `PORT`, `HOSTS` | The data's folder (`data`), where to listen (127.0.0.1:8080), and the names to answer to |

A survey has the map's south-west corner, the side of a cell in degrees, and its `rows` from north
to south, with `#` for habitat. `minimum_cells` is how many habitat cells must stay possible.
`recent` sets a larger minimum for a sighting's first days, and `"days": 0` turns that off.

The data's folder holds exact places unencrypted, and the server speaks plain HTTP. So encrypt the
disk, and put a TLS proxy in front.

## Routes

| Who | Route | What it does |
|-|-|-|
| Researcher, steward | `POST /sightings` | Saves up to 500 sightings, or none if one is wrong |
| Steward | `GET /sightings`, `DELETE /sightings/:id` | Lists exact sightings, or withdraws one |
| | `POST /organizations`, `GET /organizations` | Adds an organization and shows its token once, or lists them |
| | `POST /organizations/:name/token` | Replaces its token |
| | `POST /organizations/:name/preview` | Reviews a grant without making it. Do this first, since a grant counts as known for good |
| | `POST /organizations/:name/grants`, `GET …/grants` | Makes a grant, or lists them. `grid` is a square's side, in cells |
| | `DELETE /organizations/:name/grants/:number` | Revokes a grant |
| | `GET /organizations/:name/grants/:number/review` | Gives each covered sighting's `outcome`, `area` and `reasons` |
| | `GET /organizations/:name/disclosures` | Lists every area that the organization has been sent |
| Organization | `GET /grants` | Lists its grants |
| | `POST /grants/:number/fetch` | Gives each sighting's `id`, `date` and `area`, and records them |

Lists other than those of grants come in pages. Pass `?limit=` (up to 200) and `?from=` the last
page's `next`.

| Outcome | Reason | Meaning |
|-|-|-|
| `as_granted` | | The area is the sighting's grid square |
| `coarsened` | `sparse_habitat`, `grant_border`, `earlier_grants` | That is what leaves its square too few cells |
| | `shields_neighbor` | It shares an area with such a square |
| `delayed` | `recent_sighting` | It waits until `delayed_until`, when the usual minimum applies |
| `withheld` | `small_region`, `earlier_grants` | Even the whole region would leave too few cells |
| | `telling_absence` | A known sighting just beyond the border would be exposed by being left out |
| | `off_habitat` | The map says that its cell isn't habitat |

## How it blurs

Growing a box around a sighting until it's large enough would give the place away, since anyone with
the map can see which square needed growing. So the service cuts each region along the grid into
blocks, *without looking at any sighting*, and only where each side keeps enough possible cells or
has none. A sighting is shown as its block. A later grant can only subdivide what earlier ones left
possible, under the same condition. Start reading at [src/blur.stet](src/blur.stet).

## What's proved, and what's tested

**Proved** of the code that decides what a grant shows, for every map and series of grants, whenever
it returns:
- Once a sighting is shown, at least the minimum number of habitat cells would have had just the
  same answer from every one of the grants, including those that leave it out.
- No later grant changes the area that an earlier region and grid give, or what they withhold.
- An area contains the sighting. It's made of whole grid squares, cut only by the region's border.
- A sighting is shown only if it's in the grant's region and period.
- The check that a fetch makes accepts a grant only if it's neither expired nor revoked.

**Checked at every change:** a recorded disclosure and a grant's terms are never altered or removed,
the survey is fixed after the first grant, and the areas on record for one organization and sighting
overlap on enough habitat.

**Only tested:** that the routes give that code all of an organization's grants, ended ones too, and
send what it decides; that an area is on record before it's sent, through crashes and races; reading
the survey; delays, and that they give nothing away; the steward's reasons; who may call what; and
that a block is cut whenever that's safe.

**Not covered:** organizations that pool what they know, guesses from sightings in different cells
or from where cats are likelier to be, and how long a reply takes.

## Limits

A map has up to 2,000 by 2,000 cells, and the service holds 100,000 sightings. An organization has
up to 1,000 grants, with 200 different pairs of a region and a grid. On a full map and store, a page
of 200 took 25 ms with 20 such pairs and 0.6 s with 200, in 85 MB.

A fetch also works through the held-back records that it passes over. 50,000 delayed records in a
row took 8 s with 20 pairs. With 200 they ran past the 30 s limit, and the fetch got a 503.
