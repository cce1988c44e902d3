// Who is calling. Stewards have tokens in the server's settings, and they issue a token to each
// organization that receives sightings.
import codec
import server/auth
import server/config
import server/http
import ./state { database }

const recipient_role = 0
pub const steward_role = 2

// This keeps an organization from sharing an id with a person of the same name.
const recipient_prefix = "organization:"

pub type Steward = http.Staff<Text>

pub type People { stewards: config.Tokens }

pub fn People.from_settings() -> People {
  People { stewards: config.tokens_from_env("STEWARD_TOKENS") }
}

pub fn sign_in(people: People, request: http.SignInRequest) -> auth.SignIn<Text> {
  if auth.verify_token(request.bearer(), people.stewards) is some(steward) {
    return auth.by_proof(steward, steward_role)
  }

  auth.by_hash(request.bearer(), hash => {
    found = database.state().organizations.find(it => it.token_hash, codec.hex(hash))
    (name, _) = found else return :unknown
    :found("{recipient_prefix}{name}", recipient_role)
  })
}
