// The routes by which a steward manages the organizations that receive sightings.
import codec
import error
import json { Json }
import server/auth
import server/http { Request, Response }
import server/verbs { Verbs }
import ./access { Steward }
import ./state { database, Organization, OrganizationName }

pub fn add_routes(edit router: http.Router<Text>) { router.write("POST /organizations", add) }

data Named is Json { name: OrganizationName }

fn add(steward: Steward, request: Request, new: Named) -> Response {
  token = auth.new_token()
  database.write(request, steward, (state, _) => {
    if state.organizations.has(new.name) { fail error.conflict(code: "name_taken") }
    state.organizations.insert(new.name, Organization { token_hash: codec.hex(token.hash) })
    http.json_of(201, new).with_token("token", token)
  })
}
