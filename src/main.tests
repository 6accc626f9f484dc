// How a test runs the real server, on a simulated network, disk and clock. The tests of each
// subject are in scenes/, and the one here sends requests of every kind.
import server/access_test { Customer }
import server/request_search
import server/scenarios { wait }
import ./scenes/support/contest { Contest, announcement, open_contest }

pub fn with_server(scene: fn()) { scenarios.run(main, scene) }

pub fn with_stopped_server(scene: fn()) { scenarios.run(main, autostart: false, scene) }

// Takes one competition from its announcement to its results, and leaves a second one open. The
// search's replays don't get as far as a ballot, so state.tests has generated steps for the jury.
fn set_up_customer(name: Str) -> Customer {
  contest = open_contest(prefix: name, closes_at: Clock.now() + 1m, round_seconds: 0)
  jury = contest.enter_plans("ABCO", prefix: name)
  architects = jury.architects
  wait(2m)
  expect architects.map(it => contest.code_of(it)) == jury.codes
  jury.cast(1, "A A A")
  jury.cast(2, "B B")
  expect jury.close(2).status() == 204
  contest.sign_by_two()

  id = contest.town.post("/competitions", announcement(["{name}jo"])).text_at("id")
  expect Contest { ..contest, path: "/competitions/{id}" }.enter(architects[0], name).status()
    == 200
  Customer { people: [contest.town, architects[0]] + contest.jurors }
}

// This sends thousands of generated requests, and fails if one breaks a rule in state.stet, causes
// a panic or gets a 500.
test "no sequence of requests breaks a rule" (seed: request_search.Seed) with scenarios {
  set_time_limit(5m)
  request_search.run(with_server, seed, set_up_customer)
}
