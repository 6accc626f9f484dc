// Making accounts and signing in.
import json
import server/scenarios { Reply, TestClient, anonymous, as_user }

// Every account begins with this one.
pub const first_password = "a long one"

pub fn credentials(name: Str, password: Str = first_password) -> Text {
  json.object().put("name", name).put("password", password).finish()
}

pub fn join(name: Str, password: Str = first_password) -> Reply {
  anonymous().post("/join", credentials(name, password))
}

pub fn log_in(name: Str, password: Str = first_password) -> Reply {
  anonymous().post("/login", credentials(name, password))
}

// A new member, who is signed in.
pub fn sign_up(name: Str) -> TestClient { as_user(name).with_login(join(name)) }

pub fn is_signed_in(client: TestClient) -> Bool {
  status = client.get("/competitions").status()
  expect status is 200 | 401
  status == 200
}

pub fn under_key(client: TestClient, key: Str) -> TestClient {
  client.with_header("idempotency-key", key)
}
