// Who is calling. Stewards and researchers have tokens in the server's settings, and a steward
// issues a token to each organization that receives sightings.
import codec
import error
import settings
import server/auth
import server/config
import server/http
import server/verbs
import ./state { database }

const recipient_role = 0
const researcher_role = 1
pub const steward_role = 2

// This keeps an organization from sharing an id with a person of the same name.
const recipient_prefix = "organization:"

pub type Steward = http.Staff<Text>

// A steward counts as one too.
pub type Researcher = verbs.HasRole<Text, researcher_role>

// An organization, which can only ever ask about its own grants.
pub check Recipient { pub readonly caller: http.SignedIn<Text>, pub readonly organization: Text }

pub Recipient is verbs.Caller<Text> {
  checks = ["recipient"]

  fn admit(take by: http.SignedIn<Text>, _given: (), edit _tx: verbs.NoDatabase) -> Recipient {
    if by.role != recipient_role { fail error.forbidden(code: "not_a_recipient") }
    organization: Text = by.id.trim_prefix(recipient_prefix)
    Recipient { caller: by, organization }
  }
}

pub type People { stewards: config.Tokens, researchers: config.Tokens }

pub fn People.from_settings() -> People {
  researchers = if settings.has("RESEARCHER_TOKENS") {
    config.tokens_from_env("RESEARCHER_TOKENS")
  } else {
    config.empty_tokens()
  }

  People { stewards: config.tokens_from_env("STEWARD_TOKENS"), researchers }
}

pub fn sign_in(people: People, request: http.SignInRequest) -> auth.SignIn<Text> {
  if auth.verify_token(request.bearer(), people.stewards) is some(steward) {
    return auth.by_proof(steward, steward_role)
  }

  if auth.verify_token(request.bearer(), people.researchers) is some(researcher) {
    return auth.by_proof(researcher, researcher_role)
  }

  auth.by_hash(request.bearer(), hash => {
    found = database.state().organizations.find(it => it.token_hash, codec.hex(hash))
    (name, _) = found else return :unknown
    :found("{recipient_prefix}{name}", recipient_role)
  })
}
