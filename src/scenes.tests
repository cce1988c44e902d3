// What the tests of the running server share.
import json
import server/scenarios { TestClient, as_user }

pub const variables: [Str] = ["STEWARD_TOKENS=aigul:a-token-for-the-steward", "SURVEY=survey.json"]

// Its cells are 0.01 degrees, from 78 east and 41 north, and at least 5 have to stay possible.
pub const survey_file: [u8] = embed "../examples/survey.json"

pub fn bearing(name: Str, token: Str) -> TestClient {
  as_user(name).with_header("authorization", "Bearer {token}")
}

pub fn steward() -> TestClient { bearing("aigul", "a-token-for-the-steward") }

// Adds an organization, and returns a client that has its token.
pub fn enroll(name: Str) -> TestClient {
  added = steward().post("/organizations", json.object().put("name", name).finish())
  bearing(name, added.text_at("token"))
}
