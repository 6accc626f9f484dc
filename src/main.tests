// These tests run the real server on a simulated network, disk and clock.
import json
import server/access_test { Customer }
import server/request_search
import server/scenarios { Reply, TestClient, anonymous, as_user, day, kill, start }

fn with_server(scene: fn()) { scenarios.run(main, scene) }

fn sign_up(name: Str) -> TestClient {
  as_user(name).with_login(anonymous().post("/join", "name={name}&password={name}+password", :form))
}

// Scenes begin on the morning of 2027-03-01.
fn announcement(closes_at: Str = "2027-03-02T00:00:00Z") -> Text {
  json.object().put("title", "New school").put("closes_at", closes_at).finish()
}

test "a member announces a competition that closes in the future" with scenarios {
  with_server(() => {
    town = sign_up("town")
    expect town.post("/competitions", announcement()).status() == 201
    expect anonymous().post("/competitions", announcement()).status() == 401

    too_late = town.post("/competitions", announcement(closes_at: "2027-03-01T09:00:00Z"))
    expect too_late.status() == 400 and too_late.text_at("field") == "closes_at"
  })
}

fn set_up_customer(name: Str) -> Customer {
  organizer = sign_up(name)
  expect organizer.post("/competitions", announcement()).status() == 201
  Customer { people: [organizer] }
}

// This sends thousands of generated requests, and fails if one breaks a rule in state.stet, causes
// a panic or gets a 500.
test "no sequence of requests breaks a rule" (seed: request_search.Seed) with scenarios {
  request_search.run(with_server, seed, set_up_customer)
}
