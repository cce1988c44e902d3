// The routes for making, listing and revoking grants.
import error
import json { Json }
import server/http { Request, Response }
import server/verbs { Verbs }
import ./access { Recipient, Steward }
import ./blur { Lens }
import ./calendar { Period }
import ./cuts { GridSize }
import ./degrees { Bounds }
import ./state { database, Grant, GrantStatus, State, Terms }
import ./survey { Terrain }

pub fn add_routes(edit router: http.Router<Text>) {
  router.write("POST /organizations/:name/grants", add)
  router.read("GET /organizations/:name/grants", list)
  router.write("DELETE /organizations/:name/grants/:number", revoke)
  router.read("GET /grants", list_own)
}

pub data Proposal is Json {
  region: Bounds,
  grid: GridSize,
  period: Period,
  expires_at: Moment,
  warnings: Bool = false,
}

pub fn Proposal.terms(self, terrain: Terrain, now: Moment) -> Terms {
  region = terrain.cells_inside(@region)
  if region.is_empty() {
    fail error.new(422, "The region has no whole cell of the map.", code: "empty_region")
  }

  if @expires_at <= now {
    fail error.new(422, "expires_at has passed.", code: "already_expired")
  }

  lens = Lens { region, grid: @grid }
  Terms { lens, period: @period, expires_at: @expires_at, has_warnings: @warnings }
}

data GrantView is Json {
  number: Int,
  region: Bounds,
  grid: GridSize,
  period: Period,
  expires_at: Moment,
  warnings: Bool,
  status: GrantStatus,
}

fn view_of(number: Int, grant: Grant, terrain: Terrain, now: Moment) -> GrantView {
  Terms { lens, period, expires_at, has_warnings } = grant.terms
  region = terrain.bounds_of(lens.region)
  GrantView {
    number,
    region,
    grid: lens.grid,
    period,
    expires_at,
    warnings: has_warnings,
    status: grant.status(now),
  }
}

fn add(steward: Steward, request: Request, name: Str, proposal: Proposal) -> Response {
  terrain = Terrain.current()
  database.write(request, steward, (state, tx) => {
    if not state.organizations.has(name) { fail error.not_found() }
    grant = Grant { terms: proposal.terms(terrain, tx.now) }
    number = state.grants.count_under(name) + 1
    state.grants.insert((name, number), grant)
    http.json_of(201, view_of(number, grant, terrain, tx.now))
  })
}

data GrantList is Json { grants: List<GrantView> }

fn list(_: Steward, request: Request, name: Str) -> GrantList { grants_of(request, name) }

fn list_own(recipient: Recipient, request: Request) -> GrantList {
  grants_of(request, recipient.organization)
}

fn grants_of(request: Request, name: Str) -> GrantList {
  (terrain, now) = (Terrain.current(), Clock.now())
  database.read(request, state => {
    if not state.organizations.has(name) { fail error.not_found() }
    rows = state.grants_of(name)
    GrantList { grants: rows.map((((_, number), grant)) => view_of(number, grant, terrain, now)) }
  })
}

fn revoke(steward: Steward, request: Request, name: Str, number: Int) -> Response {
  database.write(request, steward, (state, _) => {
    was_found = state.grants.update((name, number), grant => { grant.is_revoked = true })
    if not was_found { fail error.not_found() }
    http.empty(204)
  })
}
