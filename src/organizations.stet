// The routes by which a steward manages the organizations that receive sightings.
import codec
import error
import json { Json }
import server/auth
import server/http { Request, Response }
import server/verbs { Verbs }
import ./access { Steward }
import ./paging { Wanted }
import ./state { database, Organization, OrganizationName }

pub fn add_routes(edit router: http.Router<Text>) {
  router.write("POST /organizations", add)
  router.read("GET /organizations", list)
  router.write("POST /organizations/:name/token", replace_token)
}

data Named is Json { name: OrganizationName }

fn add(steward: Steward, request: Request, new: Named) -> Response {
  token = auth.new_token()
  database.write(request, steward, (state, _) => {
    if state.organizations.has(new.name) { fail error.conflict(code: "name_taken") }
    state.organizations.insert(new.name, Organization { token_hash: codec.hex(token.hash) })
    http.json_of(201, new).with_token("token", token)
  })
}

data Names { organizations: List<Text>, next: Text? }
Names is Json { writes_null = true }

fn list(_: Steward, request: Request, wanted: Wanted) -> Names {
  database.read(request, state => {
    page = state.organizations.all().page(wanted.from, wanted.limit, (name, _) => some(copy name))
    Names { organizations: page.items, next: page.next }
  })
}

// This is for a lost or leaked token. Adding the organization again, under another name, would
// forget what it knows.
fn replace_token(steward: Steward, request: Request, name: OrganizationName) -> Response {
  token = auth.new_token()
  database.write(request, steward, (state, _) => {
    was_found = state.organizations.update(name, it => { it.token_hash = codec.hex(token.hash) })
    if not was_found { fail error.not_found() }
    http.json_of(200, Named { name }).with_token("token", token)
  })
}
